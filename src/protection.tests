fn span_between(ends: (u8, u8)) -> Span {
  Span { start: min(ends.0, ends.1), end: Int(max(ends.0, ends.1)) + 1 }
}

test "unsorted and overlapping passages match a count of each sample" (
  marked: List<(u8, u8)>,
  asked: (u8, u8),
) {
  passages = marked.map(span_between)
  span = span_between(asked)
  var unprotected = 0
  for sample in span.start..span.end {
    if not passages.any(passage => passage.start <= sample < passage.end) { unprotected += 1 }
  }

  protection = Protection(passages)
  expect protection.unprotected_samples(span) == unprotected
  expect protection.touches(span) == (unprotected < span.end - span.start)
}
