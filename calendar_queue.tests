test "timers that are canceled before they're due don't pile up" {
  var queue = CalendarQueue<Int>()
  for time in 0..100 { queue.schedule(time, time) }
  for timer in 0..10_000 {
    queue.schedule(1000 + timer, 0, tag: timer)
    queue.cancel(timer)
    expect queue.size() + queue.stats().stale_entries <= 2 * 100 + 33
  }

  for time in 0..100 { expect queue.pop()?.value == time }
  expect queue.size() == 0 and queue.stats().stale_entries == 0
}

test "timers that are put off again and again leave nothing behind" {
  var queue = CalendarQueue<Int>()
  for time in 0..100 { queue.schedule(time, 0) }
  for timer in 0..100 { queue.schedule(1_000_000, 0, tag: timer) }

  for reset in 0..3000 {
    (timer, time) = (reset % 100, 2_000_000 + reset)
    match reset % 3 {
      0 => expect queue.move(timer, time) == 1
      1 => expect queue.shift(timer, 1) == 1
      else => {
        expect queue.cancel(timer).size == 1
        queue.schedule(time, 0, tag: timer)
      }
    }
  }

  expect queue.stats().stale_entries == 0
}
