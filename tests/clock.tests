import calendar_queue { BadTime, CalendarQueue, EventDue }
import ./helpers { drain, listing, next_stall }

test "commands at the end of a step count from there" {
  var queue = CalendarQueue<Text>()
  queue.schedule(10, "a")
  queue.schedule(100, "job", tag: 1)
  expect queue.pop()?.value == "a"
  queue.advance_to(60)
  expect queue.now() == 60 and queue.size() == 1
  expect queue.peek()?.value == "job" and queue.peek()?.time == 100

  queue.pause(1)
  expect queue.paused_since(1) == 60
  queue.schedule_after(5, "inspect")
  expect drain(edit queue) == "inspect@65.0"
  queue.advance_to(300)
  expect queue.resume(1) == 1
  expect drain(edit queue) == "job@340.0"
}

test "times before the one that was advanced to are in the past" {
  var queue = CalendarQueue<Text>()
  queue.schedule(70, "b", tag: 1)
  queue.advance_to(60)

  expect "{BadTime.in_past(59, 60)}" == "time 59 is in the past, since it's now 60"
  expect queue.schedule(59, "a") fails BadTime.in_past(59, 60)
  expect queue.move(1, 59) fails BadTime.in_past(59, 60)
  expect queue.shift(1, -11) fails BadTime.in_past(59, 60)
  expect queue.advance_to(59) fails BadTime.in_past(59, 60)
  expect queue.now() == 60

  expect queue.shift(1, -10) == 1
  expect drain(edit queue) == "b@60.0"
}

test "an instant that's advanced to stays in round 0 until an event leaves" {
  var queue = CalendarQueue<Text>()
  queue.schedule(5, "a", phase: 9)
  queue.schedule(8, "b", phase: 2)
  expect queue.pop()?.value == "a"
  queue.advance_to(8)
  queue.schedule(queue.now(), "c", phase: 2)
  queue.schedule(queue.now(), "d")
  expect drain(edit queue) == "d@8.0 b@8.0 c@8.0"

  queue.schedule(queue.now(), "e")
  expect drain(edit queue) == "e@8.1"
}

test "commands at the end of a step count toward neither limit" {
  var queue = CalendarQueue<Text>(round_limit: 1, reaction_limit: 1)
  queue.schedule(5, "a")
  expect queue.pop()?.value == "a"
  queue.advance_to(8)
  for value in ["b", "c", "d"] { queue.schedule(queue.now(), value) }
  expect drain(edit queue) == "b@8.0 c@8.0 d@8.0"
}

test "events that are moved, shifted or resumed to a fresh instant are no reactions either" {
  var queue = CalendarQueue<Text>(round_limit: 1, reaction_limit: 1)
  queue.schedule(5, "a", phase: 9)
  for (tag, time, value) in [(1, 20, "moved"), (2, 20, "shifted"), (3, 0, "resumed")] {
    queue.schedule(time, value, tag: tag)
  }

  queue.pause(3)
  expect queue.pop()?.value == "a"
  queue.advance_to(8)
  queue.move(1, 8)
  queue.shift(2, -12)
  queue.resume(3)
  expect drain(edit queue) == "moved@8.0 shifted@8.0 resumed@8.0"
}

test "a stopped clock stays where it is" {
  var queue = CalendarQueue<Text>()
  queue.schedule(20, "b", tag: 1)
  queue.advance_to(5)
  queue.pause(1)
  queue.advance_to(50)
  expect queue.held() == 1 and queue.paused_since(1) == 5
  expect queue.events_of(1).map(event => "{event.value}@{event.time}") == ["b@20"]
  expect queue.resume(1) == 1
  expect drain(edit queue) == "b@65.0"
}

test "an empty queue can go from the first time to the last" {
  var queue = CalendarQueue<Text>(Int.min_value())
  queue.advance_to(Int.max_value())
  expect queue.pop() is none
  expect queue.now() == Int.max_value()
  expect queue.schedule_after(1, "z") fails :out_of_range
  queue.schedule_after(0, "a")
  expect drain(edit queue) == "a@{Int.max_value()}.0"
}

test "a held event keeps its ticks left, even if they then don't fit" {
  var queue = CalendarQueue<Text>(Int.min_value())
  queue.schedule_after(3, "a", tag: 1)
  queue.schedule_after(4, "b", tag: 2)
  for tag in [1, 2] { queue.pause(tag) }
  queue.advance_to(Int.max_value() - 3)
  expect queue.resume(1) == 1
  expect queue.resume(2) fails :out_of_range
  expect queue.events_of(2)[0].time == Int.min_value() + 4
  expect drain(edit queue) == "a@{Int.max_value()}.0"
}

test "the clock can't pass a pending event" {
  var queue = CalendarQueue<Text>()
  queue.schedule(50, "a")
  queue.schedule(55, "b")
  expect queue.advance_to(60) fails EventDue { time: 60, due: 50 }
  expect queue.advance_to(51) fails EventDue { time: 51, due: 50 }
  expect "{EventDue { time: 60, due: 50 }}" == "can't advance to 60, since an event is due at 50"
  expect queue.now() == 0
  expect drain(edit queue) == "a@50.0 b@55.0"
}

test "the clock can pass the old time of an event that was canceled or put off" {
  var queue = CalendarQueue<Text>()
  for tag in 1..=3 { queue.schedule(10 * tag, "{tag}", tag: tag) }
  queue.move(3, 1000)
  queue.shift(2, 100)
  queue.cancel(1)
  queue.advance_to(60)
  expect drain(edit queue) == "2@120.0 3@1000.0"
}

test "advancing to now doesn't let a reaction pass what was already waiting" {
  var queue = CalendarQueue<Text>()
  queue.schedule(5, "cause", phase: 1)
  queue.schedule(5, "waiting", phase: 2)
  expect queue.pop()?.value == "cause"
  queue.advance_to(5)
  queue.schedule(5, "reaction")
  expect drain(edit queue) == "waiting@5.0 reaction@5.1"
}

test "a loop that advances to now is still stopped, and the clock can't leave it behind" {
  var queue = CalendarQueue<Text>(round_limit: 3)
  queue.schedule(5, "a")
  for _ in 0..3 {
    expect queue.pop()?.value == "a"
    queue.advance_to(5)
    queue.schedule(5, "a")
  }

  queue.advance_to(5)
  expect queue.advance_to(6) fails EventDue { time: 6, due: 5 }
  stall = next_stall(edit queue)
  expect stall.passed == :rounds(3) and listing(stall) == "a.3"

  queue.cancel_instant()
  queue.advance_to(6)
  queue.schedule(6, "b")
  expect drain(edit queue) == "b@6.0"
}

test "advancing to now doesn't forget reactions" {
  var queue = CalendarQueue<Text>(reaction_limit: 1)
  queue.schedule(5, "a")
  expect queue.pop()?.value == "a"
  for value in ["b", "c"] {
    queue.advance_to(5)
    queue.schedule(5, value)
  }

  expect next_stall(edit queue).passed == :reactions(1)
}
