// Times as a person writes them, on the command line and in a cue sheet.

pub const micros_per_second = 1_000_000

// Under 1,000 hours, so that a time multiplied by a sample rate fits in an Int.
pub type Micros = Int where 0 <= it < 1000 * 3600 * micros_per_second

// A running time, or a position counted from the start of the recording.
pub data Elapsed { micros: Micros }

pub Elapsed is Shown {
  fn text(self) -> Text { clock_text(@micros / 1000) }
}

pub Elapsed is FromText {
  misfit = "must be a time, such as 58:30, 1:02:03.5 or 0.5"

  // Reads SECONDS, MINUTES:SECONDS or HOURS:MINUTES:SECONDS, with up to six decimal places.
  fn read(text: Str) -> Elapsed? {
    (whole, fraction) = text.cut('.')
    seconds = try read_seconds(whole)
    micros = try read_fraction(fraction else "0")
    Elapsed { micros: try Micros.of(i128(seconds) * micros_per_second + micros) }
  }
}

fn read_seconds(text: Str) -> Int? {
  fields = text.split(':').list()
  if fields.size > 3 { return none }

  var seconds = 0
  for index, field in fields {
    number = try u32.of(try field.parse_digits(10))
    if index > 0 and (field.size != 2 or number >= 60) { return none }
    seconds = seconds * 60 + number
  }

  seconds
}

fn read_fraction(digits: Str) -> Int? {
  if not (1 <= digits.size <= 6) { return none }
  Int(try digits.pad_end(6, '0').parse_digits(10))
}

// Writes a time as H:MM:SS.mmm.
pub fn clock_text(ms: Int) -> Text {
  seconds = ms / 1000
  minutes = seconds / 60
  "{minutes / 60}:{(minutes % 60).zero_pad(2)}:{(seconds % 60).zero_pad(2)}"
    + ".{(ms % 1000).zero_pad(3)}"
}
