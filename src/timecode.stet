// SMPTE timecode, which labels each frame as HH:MM:SS:FF.
import ./timebase { FrameRate }

const seconds_per_day = 24 * 3600

// How the frames of a run are labeled.
pub type Timecodes {
  rate: FrameRate,
  pub readonly is_drop_frame: Bool,
  // The frames from midnight to the first frame, if the camera's time is known.
  start: Size? = none,
}

pub table Problem | message: Str {
  misshapen       | "must be written as HH:MM:SS:FF, or HH:MM:SS;FF for drop-frame"
  out_of_range    | "has a field that's out of range at this frame rate"
  no_drop_frame   | "has a semicolon, but only 29.97 and 59.94 have drop-frame timecode"
  skipped         | "is a label that drop-frame timecode skips"
}

// At 29.97 and 59.94 they're drop-frame.
pub fn Timecodes.new(rate: FrameRate) -> Timecodes {
  Timecodes { rate, is_drop_frame: has_drop_frame(rate) }
}

fn has_drop_frame(rate: FrameRate) -> Bool { rate.is_ntsc and rate.nominal is 30 | 60 }

// Reads the camera's timecode at the first frame. A semicolon before the frames means drop-frame.
pub fn starting_at(text: Str, rate: FrameRate) -> Timecodes {
  is_drop_frame = text.has(';')
  (clock, some(last)) =
    text.cut_last(if is_drop_frame { ';' } else { ':' }) else fail Problem.misshapen
  [hours, minutes, seconds] =
    clock.split(':').map(field => read_field(field)) else fail Problem.misshapen
  frames = read_field(last, max_digits: if rate.nominal > 100 { 3 } else { 2 })
  if is_drop_frame and not has_drop_frame(rate) { fail Problem.no_drop_frame }
  if hours >= 24 or minutes >= 60 or seconds >= 60 or frames >= rate.nominal {
    fail Problem.out_of_range
  }

  skipped = if is_drop_frame { skipped_labels(rate.nominal) } else { 0 }
  minute = 60 * hours + minutes
  if minute % 10 != 0 and seconds == 0 and frames < skipped { fail Problem.skipped }
  label = (60 * minute + seconds) * rate.nominal + frames
  Timecodes { rate, is_drop_frame, start: label - skipped * (minute - minute / 10) }
}

fn read_field(digits: Str, max_digits: Int = 2) -> Int {
  if not (2 <= digits.size <= max_digits) { fail Problem.misshapen }
  Int(digits.parse_digits(10) else fail Problem.misshapen)
}

// A frame of the recording, as the camera labeled it. The camera's clock wraps at midnight.
pub fn Timecodes.in_recording(self, frame: Size) -> Text {
  start = @start else return @from_zero(frame)
  @text(@label(start + frame) % (seconds_per_day * @rate.nominal))
}

pub fn Timecodes.from_zero(self, frame: Size) -> Text { @text(@label(frame)) }

// How many labels come before this frame's, counting those that are skipped.
fn Timecodes.label(self, frame: Size) -> Int {
  if @is_drop_frame { frame + dropped_labels(frame, @rate.nominal) } else { frame }
}

fn Timecodes.text(self, label: Int) -> Text {
  nominal = @rate.nominal
  seconds = label / nominal
  clock = [seconds / 3600, seconds / 60 % 60, seconds % 60].map(field => field.zero_pad(2))
  separator = if @is_drop_frame { ";" } else { ":" }
  "{clock.join(":")}{separator}{(label % nominal).zero_pad(2)}"
}

// Drop-frame timecode skips the first two labels of each minute (four at 59.94), but for every
// tenth minute.
fn skipped_labels(nominal: Int) -> Int { nominal / 15 }

fn dropped_labels(frame: Size, nominal: Int) -> Int {
  skipped = skipped_labels(nominal)
  short_minute = 60 * nominal - skipped
  ten_minutes = 10 * short_minute + skipped
  short_minutes = 9 * (frame / ten_minutes) + max(frame % ten_minutes - skipped, 0) / short_minute
  skipped * short_minutes
}
