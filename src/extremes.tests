type FewValues = Int where 1 <= it <= 8

test "both match a search of the last values" (values: List<i8>, span: FewValues) {
  var lowest = Lowest(span), highest = Highest(span)
  for index, value in values {
    recent = values[..index + 1].last_items(span)
    expect lowest.push(F64(value)) == recent.min().map(found => F64(found))
    expect highest.push(F64(value)) == recent.max().map(found => F64(found))
  }
}
