import ./timebase { FrameRate }

const hour = Elapsed { micros: 3_600_000_000 }
const in_milliseconds = Timebase { sample_rate: 1000, frame_rate: FrameRate { nominal: 25 } }

test "reads a cue, with or without a title" {
  line = each("12:30 14:05.5 prayer", " 750\t845.5  Hymn  #304, Be Thou My Vision")
  expect read_line(line, hour)
    == Cue { start: Elapsed { micros: 750_000_000 }, end: Elapsed { micros: 845_500_000 } }
}

test "skips comments and blank lines" {
  expect read_line(each("", "  ", "# 1:00 2:00 hymn", " #note"), hour) is none
}

test "says what's wrong with a line" {
  expect read_line("1:00 2:00", hour) fails :incomplete
  expect read_line("1:00 2:0 hymn", hour) fails :bad_time
  expect read_line(each("12.30 14:05 prayer", "12:30 845.00 prayer"), hour) fails :unclear_time
  expect read_line("1:00 2:00 sermon", hour) fails :unknown_kind
  expect read_line("0:00 4:00 hymn 12:30 14:05 prayer", hour) fails :second_cue
  expect read_line(each("2:00 1:00 hymn", "2:00 2:00 hymn"), hour) fails :backwards
  expect read_line("10:05:00 10:08:00 prayer", hour) fails :past_the_end
}

test "a cue in a title is found though a comment is joined onto it" {
  line = "0:00 0:10 prayer Opening0:20 0:30 prayer{each("", byte_order_mark)}# Hymns"
  expect read_line(line, hour) fails :second_cue
}

test "the last cue may run past the end" {
  expect read_line("58:00 1:02:00 music", hour) is not none
}

test "every cue is read, however the lines end" {
  lines = ["# Sunday", "9 12 hymn Abide with Me", "", "1 2.5 prayer"]
  ending = each("\n", "\r\n", "\r")
  sheet = "{each("", "\u{feff}")}{lines.join(ending)}{each("", ending)}"
  expect read_sheet(sheet, hour, in_milliseconds).passages
    == [Span { start: 1000, end: 2500 }, Span { start: 9000, end: 12_000 }]
}

// Every mandatory line break in Unicode (UAX #14).
table Break           | text: Str  | is_plain: Bool {
  lf                  | "\n"       | true
  cr                  | "\r"       | true
  cr_lf               | "\r\n"     | true
  vertical_tab        | "\u{b}"    | false
  form_feed           | "\u{c}"    | false
  next_line           | "\u{85}"   | false
  line_separator      | "\u{2028}" | false
  paragraph_separator | "\u{2029}" | false
}

type Line = blank | comment | cue | titled_cue

test "every cue that shows on a line of its own is protected, or else the sheet is refused" (
  lines: List<(Line, Break)>,
) {
  var sheet = "", shown = List<Span>()
  for index, (line, ending) in lines {
    match line {
      :blank => {}
      :comment => sheet.add("# Sunday")
      :cue => sheet.add("{index} {index + 1} prayer")
      :titled_cue => sheet.add("{index} {index + 1} hymn Ein’ feste Burg… Å")
    }

    if line is :cue | :titled_cue {
      shown.push(Span { start: 1000 * index, end: 1000 * index + 1000 })
    }

    sheet.add(ending.text)
  }

  protection = read_sheet(sheet, hour, in_milliseconds) catch _ {
    expect lines.any(((_, ending)) => not ending.is_plain)
    return
  }

  expect protection.passages == shown
}

// The ways that someone might write twelve and a half minutes.
type Spelling = clock | clock_with_hundredths | dotted_clock | seconds | tenths | millionths

fn Spelling.write(self, seconds: Int) -> Text {
  match self {
    :clock => "{seconds / 60}:{(seconds % 60).zero_pad(2)}"
    :clock_with_hundredths => "{seconds / 60}:{(seconds % 60).zero_pad(2)}.00"
    :dotted_clock => "{seconds / 60}.{(seconds % 60).zero_pad(2)}"
    :seconds => "{seconds}"
    :tenths => "{seconds}.0"
    :millionths => "{seconds}.000000"
  }
}

table Wording | text: Str {
  plain       | "prayer"
  capitals    | "SILENCE"
  numbered    | "Hymn #304"
  verses      | "music Psalm 23 1 4"
  timed_title | "prayer at 12.30 in silence"
}

data Written { start: Spelling, end: Spelling, wording: Wording, shares_line: Bool }
type WrittenCues = List<Written> where it.size <= 5

test "a sheet protects just what its writer meant, or its first unclear line is refused" (
  cues: WrittenCues,
) {
  var lines: List<Text> = ["# 12.30 14.05 prayer"], meant = List<Span>(), unclear = List<Int>()
  for index, cue in cues {
    start = 750 + 100 * index
    text = "{cue.start.write(start)} {cue.end.write(start + 95)} {cue.wording.text}"
    is_second = cue.shares_line and index > 0
    if is_second { lines[lines.size - 1].add("\t{text}") } else { lines.push(text) }
    if is_second or cue.start is :dotted_clock or cue.end is :dotted_clock {
      unclear.push(lines.size)
    }

    meant.push(Span { start: 1000 * start, end: 1000 * (start + 95) })
  }

  protection = read_sheet(lines.join("\n"), hour, in_milliseconds) catch bad {
    expect bad.line_number == unclear.first()
    return
  }

  expect protection.passages == meant and unclear.is_empty()
}

table Title   | text: Str {
  untitled    | ""
  word        | " Opening"
  accented    | " Å"
  punctuated  | " Rejoice!"
  number      | " Psalm 23"
  verse       | " John 3:16"
  verse_first | " John 3:16 prayer"
}

// A sheet of one line, which is a comment if it has no cue.
data Sheet { cue: (Spelling, Title)?, has_mark: Bool, has_newline: Bool }
type Sheets = List<Sheet> where it.size <= 4

test "sheets that are joined lose no cue but to a comment, or else they're refused" (
  sheets: Sheets,
) {
  var joined = "", meant = List<Span>(), is_plain = true
  for index, sheet in sheets {
    line_so_far = copy joined.trim_prefix(byte_order_mark).split('\n').last() else ""
    if index > 0 and (sheet.has_mark or not line_so_far.is_empty()) { is_plain = false }
    if sheet.has_mark { joined.add(byte_order_mark) }
    if sheet.cue is some((spelling, title)) {
      start = 750 + 100 * index
      joined.add("{spelling.write(start)} {spelling.write(start + 95)} prayer{title.text}")
      if spelling is :dotted_clock { is_plain = false }
      if not line_so_far.starts_with("#") {
        meant.push(Span { start: 1000 * start, end: 1000 * (start + 95) })
      }
    } else {
      joined.add("# Sunday")
    }

    if sheet.has_newline { joined.add("\n") }
  }

  protection = read_sheet(joined, hour, in_milliseconds) catch _ {
    expect not is_plain
    return
  }

  expect protection.passages == meant
}

test "a page break between lines hides nothing, and is allowed" {
  expect read_sheet("1 2 hymn\n\u{c}3 4 prayer\n\u{c}", hour, in_milliseconds).passages.size == 2
}

test "a bad line is numbered as an editor would show it" {
  sheet = ["1 2 hymn", "", "# next", "3 4 sermon"].join(each("\n", "\r\n", "\r"))
  expect read_sheet(sheet, hour, in_milliseconds) fails BadLine {
    line_number: 4,
    problem: :unknown_kind,
  }
}

test "a sheet in UTF-16 is refused, and not taken for an empty one" {
  sheet = "# Sunday\n1 2 hymn\n".bytes.flat_map(byte => [byte, 0].list())
  expect read_sheet(concat([[0xff, 0xfe], sheet]), hour, in_milliseconds) fails BadLine { .. }
}
