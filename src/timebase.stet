// Converts between times, samples and video frames. Throughout the program, a "frame" is a video
// frame, and a "sample" is one instant of sound on all channels.
import ./elapsed { Elapsed, micros_per_second }

pub type SampleRate = Int where 1000 <= it <= 768_000
pub type NominalRate = Int where 1 <= it <= 240

// An NTSC rate runs at 1000/1001 of its nominal rate, so 30 becomes 29.97.
pub data FrameRate { nominal: NominalRate, is_ntsc: Bool = false }

pub FrameRate is Shown {
  fn text(self) -> Text {
    if @is_ntsc { "{@nominal}000/1001" } else { "{@nominal}" }
  }
}

pub FrameRate is FromText {
  misfit = "must be a frame rate, such as 25, 29.97 or 30000/1001"

  fn read(text: Str) -> FrameRate? {
    ntsc_digits: Str? = match text {
      "23.976" | "23.98" => "24"
      "29.97" => "30"
      "59.94" => "60"
      else => text.strip_suffix("000/1001")
    }

    nominal = try (ntsc_digits else text.trim_suffix("/1")).parse_digits(10)
    FrameRate { nominal: try NominalRate.of(nominal), is_ntsc: ntsc_digits is not none }
  }
}

pub data Timebase { sample_rate: SampleRate, frame_rate: FrameRate }

// A period is 1,000 seconds, or 1,001 at an NTSC rate, so it holds whole frames and whole samples.
pub fn Timebase.period_frames(self) -> Int { @frame_rate.nominal * 1000 }

pub fn Timebase.period_samples(self) -> Int {
  if @frame_rate.is_ntsc { @sample_rate * 1001 } else { @sample_rate * 1000 }
}

pub fn Timebase.has_even_frames(self) -> Bool { @period_samples() % @period_frames() == 0 }

// The samples last as long as the frames, or less than one sample short of that.
pub spec fn Timebase.in_step(self, frames: Int, samples: Int) -> Bool {
  samples * @period_frames() <= frames * @period_samples() < (samples + 1) * @period_frames()
}

// This is `samples_in` for claims, with no limit on the size of its numbers.
pub spec fn Timebase.start_of(self, frame: Int) -> Int {
  frame * @period_samples() / @period_frames()
}

// A run of frames has the same length wherever it starts, or one sample more if frames are uneven.
pub proof fn run_length(timebase: Timebase, first: Int, frames: Int) {
  require first >= 0, frames >= 0

  spec length = timebase.start_of(first + frames) - timebase.start_of(first)
  claim timebase.start_of(frames) <= length <= timebase.start_of(frames) + 1
  claim if timebase.has_even_frames() { length == timebase.start_of(frames) }
  claim timebase.start_of(frames) >= 4 * frames
}

// The length of this many frames, rounded down. It's also where the frame of that number starts.
pub fn Timebase.samples_in(self, frames: Size) -> Size {
  claim result == @start_of(frames) and @in_step(frames, result)

  frames * @period_samples() / @period_frames()
}

// The fewest frames whose length is at least `samples`.
pub fn Timebase.frames_covering(self, samples: Size) -> Size {
  claim @start_of(result) >= samples
  claim every frames in 0..result { @start_of(frames) < samples }

  (samples * @period_frames()).ceil_div(@period_samples())
}

// How many frames end within this many samples.
pub fn Timebase.whole_frames_in(self, samples: Size) -> Size {
  claim @start_of(result) <= samples < @start_of(result + 1)

  @frames_covering(samples + 1) - 1
}

pub fn Timebase.sample_at(self, time: Elapsed, rounding: Round) -> Size {
  time.micros.mul_div(@sample_rate, micros_per_second, rounding)
    else panic("a time has fewer samples than microseconds")
}

pub fn Timebase.milliseconds_in(self, samples: Size, rounding: Round) -> Int {
  samples.mul_div(1000, @sample_rate, rounding)
    else panic("a time has no more milliseconds than samples")
}
