// Events that tie are kept in crowds, which have limits of their own. None of them may show.
import calendar_queue { CalendarQueue }
import random
import ./helpers { drain }

// Schedules an event for each time, and expects them all back in order of time and arrival.
fn expect_order(times: [Int]) {
  var queue = CalendarQueue<Int>()
  for arrival, time in times { queue.schedule(time, arrival) }
  expect queue.size() == times.size and queue.stats().bucket_sizes.sum() == times.size

  for arrival in times.sorted_indexes((a, b) => a < b) {
    expect queue.pop() is some(event)
      and (event.time, event.arrival, event.value) == (times[arrival], arrival, arrival)
  }

  expect queue.is_empty()
}

test "ties that arrive far apart keep their arrivals" {
  set_time_limit(120s)
  between = List.filled(each(65_534, 65_535), 9)
  expect_order(List.filled(each(1, 2), 5) + between + [5, 5])
}

test "thousands of crowds can gather at once" {
  set_time_limit(120s)
  var rng = random.new(1)
  expect_order(List.filled_by(20_000, _ => rng.below(3000)))
}

test "a crowd that's partly gone stays ahead of its own reactions" {
  var queue = CalendarQueue<Text>()
  for name in ["a", "b", "c", "d"] { queue.schedule(1, name) }
  _ = queue.pop()
  for name in ["e", "f"] { queue.schedule(1, name) }
  expect drain(edit queue) == "b@1.0 c@1.0 d@1.0 e@1.1 f@1.1"
}

test "an event doesn't follow one that was canceled with its instant" {
  var queue = CalendarQueue<Text>()
  for _ in 0..each(1, 3) { queue.schedule(0, "canceled") }
  queue.cancel_instant()
  queue.schedule(9, "later")
  queue.schedule(0, "now")
  expect drain(edit queue) == "now@0.0 later@9.0"
}
