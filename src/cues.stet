// Reads the cue sheet, which marks the passages that mustn't be touched.
import ./elapsed { Elapsed, micros_per_second }
import ./protection { Protection, Span }
import ./timebase { Timebase }

const kinds: List<Text> = ["prayer", "hymn", "music", "silence"]
const byte_order_mark = "\u{feff}"

// An editor may show these as ending a line, so a cue after one could hide in a title or a comment.
const other_breaks: List<Text> = ["\u{b}", "\u{c}", "\u{85}", "\u{2028}", "\u{2029}"]

pub data Cue { start: Elapsed, end: Elapsed }

pub table Problem | message: Str {
  incomplete      | "expected START END KIND, as in `12:30 14:05 prayer`"
  bad_time        | "expected a time, such as 12:30 or 1:02:03.5"
  unclear_time    | "a time like 12.30 is unclear, so write 12:30 or 0:12.30"
  unknown_kind    | "the kind has to be prayer, hymn, music or silence"
  second_cue      | "the title holds another cue, so put each on its own line"
  backwards       | "the cue has to end after it starts"
  past_the_end    | "the cue starts after the running time, but times count from 0:00"
  other_break     | "it has a soft line break or a page break, so use Return there"
}

pub data BadLine { line_number: Size, problem: Problem }

spec fn lines_of(sheet: [u8]) -> [[u8]] {
  text = if sheet.starts_with(byte_order_mark) { sheet[byte_order_mark.size..] } else { sheet }
  text.split_where(byte => byte is '\r' | '\n')
}

spec fn is_blank_or_comment(line: [u8]) -> Bool {
  words = line.word_list()
  words.size == 0 or words[0].starts_with("#")
}

// The line's first two words are times, and the span takes in all that's between them.
spec fn includes_line(span: Span, line: [u8], timebase: Timebase) -> Bool {
  words = line.word_list()
  words.size >= 2
    and read_time(words[0]) returns start
    and read_time(words[1]) returns end
    and span.start * micros_per_second <= start.micros * timebase.sample_rate
    and span.end * micros_per_second >= end.micros * timebase.sample_rate
}

// Each line of the sheet that isn't blank or a comment has its passage.
pub spec fn follows_sheet(protection: Protection, sheet: [u8], timebase: Timebase) -> Bool {
  every line in lines_of(sheet) {
    is_blank_or_comment(line)
      or any passage in protection.passages { includes_line(passage, line, timebase) }
  }
}

// Reads a whole sheet, and refuses it if any line is bad.
pub fn read_sheet(sheet: [u8], running_time: Elapsed, timebase: Timebase) -> Protection {
  claim if succeeds { follows_sheet(result, sheet, timebase) }

  text = sheet.strip_prefix(byte_order_mark) else sheet
  var passages = List<Span>(), line_number = 1, at = 0
  lines = text.split_where(byte => byte is '\r' | '\n')
  for index, line in lines {
    invariant every done in lines[..index] {
      is_blank_or_comment(done)
        or any passage in passages { includes_line(passage, done, timebase) }
    }

    if other_breaks.any(other => line.trim().contains(other)) {
      fail BadLine { line_number, problem: :other_break }
    }

    found = read_line(line, running_time) catch problem { fail BadLine { line_number, problem } }
    if found is some(cue) { passages.push(cue.span(timebase)) }

    // CR LF is counted once, at its LF.
    if not text[at + line.size..].starts_with("\r\n") { line_number += 1 }
    at += line.size + 1
  }

  Protection(passages)
}

// Reads `START END KIND [TITLE]`, and returns none for a comment or a blank line. The title is only
// searched for another cue, so it may be in any encoding.
fn read_line(line: [u8], running_time: Elapsed) -> Cue? {
  claim if is_blank_or_comment(line) { succeeds and result is none }
  claim if succeeds and not is_blank_or_comment(line) {
    words = line.word_list()
    result is some(cue) and cue.start == read_time(words[0]) and cue.end == read_time(words[1])
  }

  words = line.words().list()
  if words.is_empty() or words[0].starts_with("#") { return none }

  [start, end, kind, ..] = words else fail Problem.incomplete
  cue = Cue { start: read_time(start), end: read_time(end) }
  if is_unclear(start) or is_unclear(end) { fail Problem.unclear_time }
  if not is_kind(kind) { fail Problem.unknown_kind }
  if holds_cue(words[3..]) { fail Problem.second_cue }
  if cue.end.micros <= cue.start.micros { fail Problem.backwards }

  // Such a sheet was probably timed by another clock, and would leave its prayers unprotected.
  if cue.start.micros >= running_time.micros { fail Problem.past_the_end }
  cue
}

fn read_time(word: [u8]) -> Elapsed { Elapsed.read(word.utf8_lossy()) else fail Problem.bad_time }

fn is_time(word: [u8]) -> Bool { Elapsed.read(word.utf8_lossy()) is not none }
fn is_kind(word: [u8]) -> Bool { kinds.any(known => word.equals_no_case_ascii(known)) }

// 12.30 would be read as seconds, but it's also how many people write 12:30.
fn is_unclear(time: [u8]) -> Bool { not time.has(':') and time.cut('.').1?.size == 2 }

// Where sheets were joined with no newline between them, a cue's start may be the end of another
// word, and its kind may run into the next sheet's opening comment.
fn holds_cue(title: [[u8]]) -> Bool {
  for at in 2..title.size {
    ends_in_digit = title[at - 2].last() is some('0'..='9')
    kind = title[at].cut('#').0.cut_bytes(byte_order_mark).0
    if ends_in_digit and is_time(title[at - 1]) and is_kind(kind) { return true }
  }

  false
}

pub fn Cue.span(self, timebase: Timebase) -> Span {
  // Rounding never leaves out any of the passage.
  claim result.start * micros_per_second <= @start.micros * timebase.sample_rate
  claim result.end * micros_per_second >= @end.micros * timebase.sample_rate

  Span { start: timebase.sample_at(@start, :floor), end: timebase.sample_at(@end, :ceiling) }
}
