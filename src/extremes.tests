type FewValues = Int where 1 <= it <= 8

test "both match a search of the last values" (values: List<i8>, span: FewValues) {
  var lowest = Lowest(span), highest = Highest(span)
  for index, value in values {
    recent = values[..index + 1].last_items(span)
    expect lowest.push(F64(value)) == recent.min().map(found => F64(found))
    expect highest.push(F64(value)) == recent.max().map(found => F64(found))
  }
}

test "a skipped turn has no value, but still pushes out an old one" (
  turns: List<i8?>,
  span: FewValues,
) {
  var lowest = Lowest(span)
  for index, turn in turns {
    if turn is some(value) { _ = lowest.push(F64(value)) } else { lowest.skip() }
    recent = turns[..index + 1].last_items(span).filter_map(each => each)
    expect lowest.value() == recent.min().map(value => F64(value))
  }
}
