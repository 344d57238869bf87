import calendar_queue { CalendarQueue, Stalled }
import ./helpers { described, drain, pop_all }

test "canceling a tag returns its events in order, and leaves the rest" {
  var queue = CalendarQueue<Text>()
  queue.schedule(9, "c", tag: 1)
  queue.schedule(1, "a", tag: 1)
  queue.schedule(2, "other", tag: 2)
  queue.schedule(3, "untagged")
  queue.schedule_after(4, "b", tag: 1)
  expect queue.cancel(1).map(event => event.value) == ["a", "b", "c"]
  expect queue.cancel(1).is_empty() and queue.cancel(0).is_empty()
  expect queue.size() == 2 and queue.peek()?.value == "other"
  expect drain(edit queue) == "other@2.0 untagged@3.0"
}

test "listing a tag gives its events in order, and leaves them pending" {
  var queue = CalendarQueue<Text>()
  queue.schedule(9, "b", tag: 1)
  queue.schedule(1, "a", tag: 1)
  queue.schedule(2, "other", tag: 2)
  queue.schedule(3, "untagged")
  expect queue.events_of(1).map(event => event.value) == ["a", "b"]
  expect queue.events_of(0).is_empty()
  expect drain(edit queue) == "a@1.0 other@2.0 untagged@3.0 b@9.0"
}

test "a timer that was just moved is listed at its new time" {
  var queue = CalendarQueue<Text>()
  for timer in 0..100 { queue.schedule(1000 * timer, "{timer}", tag: timer) }
  for timer in 0..100 {
    queue.move(timer, 1_000_000 + timer)
    listed = queue.events_of(timer).map(event => (event.time, event.arrival))
    expect listed == [(1_000_000 + timer, 100 + timer)]
  }
}

test "an event that has left is no longer in its group" {
  var queue = CalendarQueue<Text>()
  for time in 1..=3 { queue.schedule(time, "{time}", tag: 1) }
  _ = queue.pop()
  queue.schedule(4, "newcomer")
  expect queue.cancel(1).map(event => event.value) == ["2", "3"]
  expect drain(edit queue) == "newcomer@4.0"
}

test "a new event doesn't leave at the time of a canceled one" {
  var queue = CalendarQueue<Text>()
  queue.schedule(1, "first")
  queue.schedule(2, "canceled", tag: 1)
  queue.schedule(3, "second")
  queue.cancel(1)
  queue.schedule(4, "third", tag: 1)
  expect drain(edit queue) == "first@1.0 second@3.0 third@4.0"
}

test "canceled events neither stall an instant nor appear in a stall" {
  var queue = CalendarQueue<Text>(round_limit: 1)
  queue.schedule(1, "cause")
  _ = queue.pop()
  queue.schedule(1, "a", tag: 1)
  queue.schedule(1, "b", tag: 2)
  queue.cancel(2)
  queue.schedule(2, "later")
  expect queue.pop() fails Stalled { circulating: [_], .. }
  queue.cancel(1)
  expect drain(edit queue) == "later@2.0"
}

fn queue_with_group() -> CalendarQueue<Text> {
  var queue = CalendarQueue<Text>(start: 10)
  queue.schedule(30, "b", tag: 1)
  queue.schedule(20, "a", tag: 1)
  queue.schedule(30, "other", tag: 2)
  queue
}

test "moved events keep their order, behind those that were already there" {
  var queue = queue_with_group()
  expect queue.move(1, 30) == 2 and queue.move(3, 30) == 0
  expect drain(edit queue) == "other@30.0 a@30.0 b@30.0"
}

test "shifted events keep their spacing and their tag" {
  var queue = queue_with_group()
  expect queue.shift(1, 100) == 2 and queue.shift(1, -110) == 2 and queue.shift(3, -99) == 0
  expect drain(edit queue) == "a@10.0 b@20.0 other@30.0"
}

test "a shift of nothing, or a move or shift that's refused, changes nothing" {
  var queue = queue_with_group()
  expect queue.shift(1, 0) == 2
  expect queue.move(1, 9) fails :in_past(9, 10)
  expect queue.shift(1, -11) fails :in_past(9, 10)
  expect queue.shift(1, Int.max_value() - 25) fails :out_of_range
  expect drain(edit queue) == "a@20.0 b@30.0 other@30.0"
}

test "a call that's refused, or finds no events, uses up no arrival" {
  var queue = CalendarQueue<Text>(start: 10)
  queue.schedule(20, "a")
  expect queue.move(7, 9) fails :in_past(9, 10)
  expect queue.move(7, 10) == 0 and queue.shift(7, -100) == 0
  expect queue.schedule(9, "x") fails :in_past(9, 10)
  queue.schedule(20, "b")
  expect pop_all(edit queue).map(event => (event.value, event.arrival)) == [("a", 0), ("b", 1)]
}

test "moved events arrive in their old order, and leave by phase" {
  var queue = CalendarQueue<Text>()
  queue.schedule(10, "a", phase: 2, tag: 1)
  queue.schedule(20, "b", tag: 1)
  queue.schedule(30, "c", phase: 2, tag: 1)
  queue.schedule(40, "d", phase: 2)
  expect queue.move(1, 40) == 3

  events = pop_all(edit queue)
  expect described(events) == "b@40.0 d@40.0 a@40.0 c@40.0"
  expect events.map(event => event.arrival) == [5, 3, 4, 6]
}

test "an event that's moved to the present follows the one that's running" {
  var queue = queue_with_group()
  queue.schedule(15, "cause", phase: 3)
  _ = queue.pop()
  queue.move(2, 15)
  queue.shift(1, -5)
  expect drain(edit queue) == "other@15.1 a@15.1 b@25.0"
}

test "moving a loop to a later time ends the stall" {
  var queue = CalendarQueue<Text>(round_limit: 1)
  queue.schedule(1, "cause")
  _ = queue.pop()
  queue.schedule(1, "echo", tag: 1)
  queue.move(1, 1)
  expect queue.pop() fails Stalled { .. }
  queue.shift(1, 1)
  expect drain(edit queue) == "echo@2.0"
}

// Such a move isn't carried out at once, which mustn't show in whatever is asked next.
test "a timer that was just moved far ahead is seen at its new time" {
  var queue = CalendarQueue<Text>(round_limit: 1)
  queue.schedule(0, "cause")
  queue.schedule(500, "later")
  _ = queue.pop()
  queue.schedule(0, "stuck", tag: 1)
  queue.schedule(each(0, 900, 500_000, 900_000), "timer", tag: 2)
  expect queue.move(2, 700_001) == 1

  match each(0..5) {
    0 => expect queue.pop() fails Stalled { circulating: [_], .. }
    1 => expect queue.shift(2, -700_002) fails :in_past(-1, 0)
    2 => expect queue.shift(2, 9) == 1 and queue.shift(2, -9) == 1
    3 => {
      stats = queue.stats()
      var sizes = List.filled(stats.bucket_count(), 0)
      for time in [0, 500, 700_001] { sizes[time / stats.bucket_width % sizes.size] += 1 }
      expect stats.bucket_sizes == sizes
    }
    else => {
      expect queue.cancel(2).map(event => event.time) == [700_001]
      queue.schedule(700_001, "timer")
    }
  }

  queue.cancel(1)
  expect drain(edit queue) == "later@500.0 timer@700001.0"
}
