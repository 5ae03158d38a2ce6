// Converts between times, samples and video frames. Throughout the program, a "frame" is a video
// frame, and a "sample" is one instant of sound on all channels.
import ./elapsed { Elapsed, micros_per_second }

pub type SampleRate = Int where 1000 <= it <= 768_000
pub type NominalRate = Int where 1 <= it <= 240

// An NTSC rate runs at 1000/1001 of its nominal rate, so 30 becomes 29.97.
pub data FrameRate { nominal: NominalRate, is_ntsc: Bool = false }

pub FrameRate is Shown {
  fn text(self) -> Text {
    if @is_ntsc { "{@nominal}000/1001" } else { "{@nominal}" }
  }
}

pub FrameRate is FromText {
  misfit = "must be a frame rate, such as 25, 29.97 or 30000/1001"

  fn read(text: Str) -> FrameRate? {
    ntsc_digits: Str? = match text {
      "23.976" | "23.98" => "24"
      "29.97" => "30"
      "59.94" => "60"
      else => text.strip_suffix("000/1001")
    }

    nominal = try (ntsc_digits else text.trim_suffix("/1")).parse_digits(10)
    FrameRate { nominal: try NominalRate.of(nominal), is_ntsc: ntsc_digits is not none }
  }
}

pub data Timebase { sample_rate: SampleRate, frame_rate: FrameRate }

// A period is 1,000 seconds, or 1,001 at an NTSC rate, so it holds whole frames and whole samples.
pub fn Timebase.period_frames(self) -> Int { @frame_rate.nominal * 1000 }

pub fn Timebase.period_samples(self) -> Int {
  if @frame_rate.is_ntsc { @sample_rate * 1001 } else { @sample_rate * 1000 }
}

// The length of this many frames, rounded down. It's also where the frame of that number starts.
pub fn Timebase.samples_in(self, frames: Size) -> Size {
  claim result * @period_frames() <= frames * @period_samples() < (result + 1) * @period_frames()

  frames * @period_samples() / @period_frames()
}

// The fewest frames whose length is at least `samples`.
pub fn Timebase.frames_covering(self, samples: Size) -> Size {
  claim @samples_in(result) >= samples
  claim if result > 0 { @samples_in(result - 1) < samples }

  (samples * @period_frames()).ceil_div(@period_samples())
}

// The most frames whose length is at most `samples`.
pub fn Timebase.frames_within(self, samples: Size) -> Size {
  claim @samples_in(result) <= samples < @samples_in(result + 1)

  @frames_covering(samples + 1) - 1
}

pub fn Timebase.sample_at(self, time: Elapsed, rounding: Round) -> Size {
  time.micros.mul_div(@sample_rate, micros_per_second, rounding)
    else panic("a time has fewer samples than microseconds")
}

pub fn Timebase.milliseconds_in(self, samples: Size, rounding: Round) -> Int {
  samples.mul_div(1000, @sample_rate, rounding)
    else panic("a time has no more milliseconds than samples")
}
