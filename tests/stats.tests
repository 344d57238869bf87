import calendar_queue { CalendarQueue }
import random

test "statistics count pending events, and stale entries apart from them" {
  var queue = CalendarQueue<Int>()
  for time in [1, 1, 3, 9] { queue.schedule(time, 0) }
  queue.schedule(4, 0, tag: 1)
  queue.cancel(1)

  stats = queue.stats()
  expect stats.bucket_sizes == [0, 3, 0, 1, 0, 0, 0, 0] and stats.stale_entries == 1
  expect "{stats}"
    == "4 events in 8 buckets of 1 tick (6 empty, 3 in the fullest), after 0 resizes and 0 retunes"
}

test "the width follows the spacing both ways, while the size stays the same" {
  var queue = CalendarQueue<Int>()
  for time in 0..1000 { queue.schedule(time, 0) }

  for i in 0..20_000 {
    _ = queue.pop()
    queue.schedule(1000 + i * 1_000_000, 0)
  }

  expect 8_000_000 <= queue.stats().bucket_width <= 128_000_000

  for i in 0..20_000 {
    _ = queue.pop()
    queue.schedule(30_000_000_000 + i * 10, 0)
  }

  expect 80 <= queue.stats().bucket_width <= 1280
  expect queue.stats().fullest_bucket() <= 128
}

test "bursts of timers don't keep retuning a queue that has many later events" {
  set_time_limit(120s)
  var queue = CalendarQueue<Int>(), rng = random.new(1)
  for _ in 0..10_000 { queue.schedule(1_000_000_000_000 + rng.below(100_000), 0) }

  before = queue.stats().retunes
  for _ in 0..30 {
    for timer in 0..50 { queue.schedule_after(1 + timer, 0, tag: timer) }
    for timer in 0..50 { expect queue.pop()?.tag == timer }
  }

  expect queue.stats().retunes - before <= 4
}
