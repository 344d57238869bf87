test "timers that are canceled before they're due don't pile up" {
  var queue = CalendarQueue<Int>()
  for time in 0..100 { queue.schedule(time, time) }
  for timer in 0..10_000 {
    queue.schedule(1000 + timer, 0, tag: timer)
    queue.cancel(timer)
    expect queue.ring.size + queue.ring.stale <= 2 * 100 + 33
  }

  for time in 0..100 { expect queue.pop()?.value == time }
  expect queue.ring.size == 0 and queue.ring.stale == 0
}
