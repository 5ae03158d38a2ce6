const ntsc = Timebase { sample_rate: 48_000, frame_rate: FrameRate { nominal: 30, is_ntsc: true } }

test "reads frame rates as editors and probes write them" {
  expect FrameRate.read(each("25", "25/1")) == FrameRate { nominal: 25 }
  expect FrameRate.read(each("29.97", "30000/1001")) == ntsc.frame_rate
  expect FrameRate.read(each("23.976", "23.98")) == FrameRate { nominal: 24, is_ntsc: true }
  expect FrameRate.read("59.94") == FrameRate { nominal: 60, is_ntsc: true }
}

test "refuses other frame rates" {
  expect FrameRate.read(each("", "0", "241", "29.9", "-25", "000/1001", "25/2")) is none
}

test "a printed frame rate reads back" (rate: FrameRate) { expect FrameRate.read("{rate}") == rate }

test "at 29.97, five frames are 8,008 samples" {
  expect [0, 1, 2, 3, 4, 5].map(frames => ntsc.samples_in(frames))
    == [0, 1601, 3203, 4804, 6406, 8008]
  expect ntsc.frames_covering(8008) == 5 and ntsc.frames_covering(8009) == 6
  expect [1600, 1601, 8007, 8008].map(samples => ntsc.whole_frames_in(samples)) == [0, 1, 4, 5]
}

test "a time between two samples is rounded as asked" {
  time = Elapsed { micros: 1_000_010 }
  expect ntsc.sample_at(time, :floor) == 48_000
  expect ntsc.sample_at(time, :ceiling) == 48_001
  expect ntsc.milliseconds_in(48_001, :ceiling) == 1001
}
