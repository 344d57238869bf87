test "a filter tells nearby tags apart, and forgets them as time passes" (tag: i32) {
  var filter = TagFilter()
  filter.add(5, Int(tag) + 1)
  filter.add(6, tag)
  expect filter.may_have(6, tag) and not filter.may_have(7, tag)
  for gap in 1..1024 { expect not filter.may_have(6, tag + gap) }
}
