import ./timebase { FrameRate }

const pal = Timebase { sample_rate: 48_000, frame_rate: FrameRate { nominal: 25 } }
const ntsc = Timebase { sample_rate: 48_000, frame_rate: FrameRate { nominal: 30, is_ntsc: true } }

test "a pause can spare the whole frames beyond the minimum" {
  second = Pause { first_frame: 7, frames: 25 }
  expect CutList(pal, 19_200).spare_frames(second) == 15
  expect CutList(pal, 19_201).spare_frames(second) == 14
  expect CutList(pal, each(48_000, 96_000)).spare_frames(second) == 0
  expect CutList(pal, 0).spare_frames(second) == 23
}

test "the cut is in the middle of the pause" {
  var list = CutList(pal, 19_200)
  expect list.add(Pause { first_frame: 100, frames: 25 }, 5)
    == Cut { first_frame: 110, frames: 5, first_sample: 211_200, samples: 9600 }
}

test "a thousand cuts at 29.97 don't drift" {
  var list = CutList(ntsc, 24_000)
  for index in 0..1000 {
    expect list.add(Pause { first_frame: index * 100, frames: 30 }, 1).samples is 1601 | 1602
  }

  expect list.samples == 1_601_600
}
