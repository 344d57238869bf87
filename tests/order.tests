import calendar_queue { CalendarQueue }
import ./helpers { drain }

test "events leave by time, then phase, then arrival" {
  var queue = CalendarQueue<Text>()
  queue.schedule(9, "late")
  queue.schedule(5, "third", phase: 1)
  queue.schedule(5, "first")
  queue.schedule(5, "second")
  queue.schedule(0, "early", phase: 7)
  expect queue.size() == 5
  expect drain(edit queue) == "early@0.0 first@5.0 second@5.0 third@5.0 late@9.0"
  expect queue.is_empty() and queue.now() == 9
}

test "a reaction joins this round only if its phase is still to come" {
  var queue = CalendarQueue<Text>()
  queue.schedule(5, "cause", phase: 1)
  queue.schedule(5, "sibling", phase: 1)
  queue.schedule(5, "bystander", phase: 3)
  _ = queue.pop()
  queue.schedule(5, "same", phase: 1)
  queue.schedule(5, "lower", phase: 0)
  queue.schedule(5, "higher", phase: 2)
  queue.schedule(6, "future", phase: 0)
  expect drain(edit queue) == "sibling@5.0 higher@5.0 bystander@5.0 lower@5.1 same@5.1 future@6.0"
}

test "peeking leaves the clock alone, so earlier events can still be added" {
  var queue = CalendarQueue<Text>()
  expect queue.peek() is none and queue.pop() is none
  queue.schedule(1_000_000, "distant")
  expect queue.peek()?.value == "distant" and queue.now() == 0
  queue.schedule(1, "near")
  expect drain(edit queue) == "near@1.0 distant@1000000.0"
}

test "the past is refused" {
  var queue = CalendarQueue<Text>(start: -5)
  expect queue.schedule(-6, "x") fails :in_past(-6, -5)
  queue.schedule_after(15, "a")
  expect drain(edit queue) == "a@10.0"
  expect queue.schedule(9, "x") fails :in_past(9, 10)
  expect queue.schedule_after(-1, "x") fails :in_past(9, 10)
  expect queue.schedule_after(Int.max_value(), "x") fails :out_of_range
  expect queue.is_empty()
}

test "every Int is a time" {
  times = [Int.min_value(), -1, 0, Int.max_value()]
  var queue = CalendarQueue<Int>(start: Int.min_value())
  for _ in 0..100 {
    for time in reverse times { queue.schedule(time, 0) }
  }

  for time in times {
    for _ in 0..100 { expect queue.pop()?.time == time }
  }
}
