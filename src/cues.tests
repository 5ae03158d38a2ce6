const hour = Elapsed { micros: 3_600_000_000 }

test "reads a cue, with or without a title" {
  line = each("12:30 14:05.5 prayer", " 750\t845.5  Hymn  #304, Be Thou My Vision")
  expect read_line(line, hour)
    == Cue { start: Elapsed { micros: 750_000_000 }, end: Elapsed { micros: 845_500_000 } }
}

test "skips comments and blank lines" {
  expect read_line(each("", "  ", "# 1:00 2:00 hymn", " #note"), hour) is none
}

test "says what's wrong with a line" {
  expect read_line("1:00 2:00", hour) fails :incomplete
  expect read_line("1:00 2:0 hymn", hour) fails :bad_time
  expect read_line("1:00 2:00 sermon", hour) fails :unknown_kind
  expect read_line(each("2:00 1:00 hymn", "2:00 2:00 hymn"), hour) fails :backwards
  expect read_line("10:05:00 10:08:00 prayer", hour) fails :past_the_end
}

test "the last cue may run past the end" {
  expect read_line("58:00 1:02:00 music", hour) is not none
}

fn span_between(ends: (u8, u8)) -> Span {
  Span { start: min(ends.0, ends.1), end: Int(max(ends.0, ends.1)) + 1 }
}

test "unsorted and overlapping passages match a count of each sample" (
  marked: List<(u8, u8)>,
  asked: (u8, u8),
) {
  passages = marked.map(span_between)
  span = span_between(asked)
  var unprotected = 0
  for sample in span.start..span.end {
    if not passages.any(passage => passage.start <= sample < passage.end) { unprotected += 1 }
  }

  protection = Protection(passages)
  expect protection.unprotected_samples(span) == unprotected
  expect protection.touches(span) == (unprotected < span.end - span.start)
}
