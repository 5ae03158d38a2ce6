// SMPTE timecode, which labels each frame as HH:MM:SS:FF.
import ./timebase { FrameRate }

// How the frames of a run are labeled.
pub type Timecodes { rate: FrameRate, pub readonly is_drop_frame: Bool }

// At 29.97 and 59.94 they're drop-frame.
pub fn Timecodes.new(rate: FrameRate) -> Timecodes {
  Timecodes { rate, is_drop_frame: has_drop_frame(rate) }
}

fn has_drop_frame(rate: FrameRate) -> Bool { rate.is_ntsc and rate.nominal is 30 | 60 }

// A semicolon marks drop-frame.
pub fn Timecodes.from_zero(self, frame: Size) -> Text {
  nominal = @rate.nominal
  label = if @is_drop_frame { frame + dropped_labels(frame, nominal) } else { frame }
  seconds = label / nominal
  clock = [seconds / 3600, seconds / 60 % 60, seconds % 60].map(field => field.zero_pad(2))
  separator = if @is_drop_frame { ";" } else { ":" }
  "{clock.join(":")}{separator}{(label % nominal).zero_pad(2)}"
}

// Drop-frame timecode skips the first two labels of each minute (four at 59.94), but for every
// tenth minute.
fn dropped_labels(frame: Size, nominal: Int) -> Int {
  skipped = nominal / 15
  short_minute = 60 * nominal - skipped
  ten_minutes = 10 * short_minute + skipped
  short_minutes = 9 * (frame / ten_minutes) + max(frame % ten_minutes - skipped, 0) / short_minute
  skipped * short_minutes
}
