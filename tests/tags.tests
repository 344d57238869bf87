import calendar_queue { CalendarQueue, Stalled }
import ./helpers { drain }

test "canceling a tag returns its events in order, and leaves the rest" {
  var queue = CalendarQueue<Text>()
  queue.schedule(9, "c", tag: 1)
  queue.schedule(1, "a", tag: 1)
  queue.schedule(2, "other", tag: 2)
  queue.schedule(3, "untagged")
  queue.schedule_after(4, "b", tag: 1)
  expect queue.cancel(1).map(event => event.value) == ["a", "b", "c"]
  expect queue.cancel(1).is_empty() and queue.cancel(0).is_empty()
  expect queue.size() == 2 and queue.peek()?.value == "other"
  expect drain(edit queue) == "other@2.0 untagged@3.0"
}

test "an event that has left is no longer in its group" {
  var queue = CalendarQueue<Text>()
  for time in 1..=3 { queue.schedule(time, "{time}", tag: 1) }
  _ = queue.pop()
  queue.schedule(4, "newcomer")
  expect queue.cancel(1).map(event => event.value) == ["2", "3"]
  expect drain(edit queue) == "newcomer@4.0"
}

test "a new event doesn't leave at the time of a canceled one" {
  var queue = CalendarQueue<Text>()
  queue.schedule(1, "first")
  queue.schedule(2, "canceled", tag: 1)
  queue.schedule(3, "second")
  queue.cancel(1)
  queue.schedule(4, "third", tag: 1)
  expect drain(edit queue) == "first@1.0 second@3.0 third@4.0"
}

test "canceled events neither stall an instant nor appear in a stall" {
  var queue = CalendarQueue<Text>(round_limit: 1)
  queue.schedule(1, "cause")
  _ = queue.pop()
  queue.schedule(1, "a", tag: 1)
  queue.schedule(1, "b", tag: 2)
  queue.cancel(2)
  queue.schedule(2, "later")
  expect queue.pop() fails Stalled { circulating: [_], .. }
  queue.cancel(1)
  expect drain(edit queue) == "later@2.0"
}
