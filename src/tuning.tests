fn layout_for(times: [Int]) -> Layout {
  var spacing = Spacing(times.min() else 0)
  for time in times { spacing.add(time) }
  spacing.best_layout()
}

test "evenly spaced events get 16 to 64 for each day" {
  gap = each(1, 3, 1000, 1 << 40)
  layout = layout_for(List.filled_by(each(100, 1024, 5000), i => i * gap))
  expect 16 * gap <= layout.width() <= 64 * gap
}

test "distant events don't stretch the day" {
  near = List.filled_by(1000, i => i * 10)
  distant = List.filled_by(2000, i => (1 << 50) + (i << 30))
  expect layout_for(near + distant).width() <= 64 * 10
}

test "the width stops at one tick, and at the largest power of two" {
  expect layout_for(List.filled(1000, 7)).width() == 1
  expect layout_for([Int.min_value(), Int.max_value()]).width() == 1 << 62
}

test "a new layout is neither full nor sparse" {
  size = each(0, 1, 63, 64, 127, 128, 129, 4095, 4096)
  layout = layout_for(List.filled(size, 0))
  expect min_size(layout) <= size - size / 2 and size + size / 2 <= max_size(layout)
}

test "the pace of departures gives 16 to 32 for each day" {
  gap = each(1, 3, 1000, 1 << 40)
  expect width_for_pace(1000, -5, 1000 * gap - 5) is some(bits)
    and 16 * gap <= 1 << bits <= 32 * gap
  expect width_for_pace(3, 0, gap) is none and width_for_pace(1000, gap, 0) is none
  expect width_for_pace(64, Int.min_value(), Int.max_value()) == 62
}
