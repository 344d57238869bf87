import calendar_queue { CalendarQueue }
import ./helpers { described, drain, listing, next_stall, pop_all }

test "a broken machine's work waits for its repair, with what was booked meanwhile" {
  var queue = CalendarQueue<Text>()
  queue.schedule(30, "finish", tag: 1)
  queue.schedule(10, "down")
  queue.schedule(12, "order")
  queue.schedule(50, "repaired")
  expect described(queue.events_of(1)) == "finish@30.0"
  expect queue.pop()?.value == "down"
  expect queue.pause(1) == 1 and queue.size() == 2 and queue.held() == 1

  expect queue.pop()?.value == "order"
  queue.schedule_after(5, "setup", tag: 1)
  expect described(queue.events_of(1)) == "setup@15.0 finish@30.0"
  expect queue.pop()?.value == "repaired"
  expect queue.resume(1) == 2
  expect drain(edit queue) == "setup@55.0 finish@70.0"
}

test "pauses nest, and the clock stays where the first one stopped it" {
  var queue = CalendarQueue<Text>()
  queue.schedule(20, "job", tag: 1)
  for (time, value) in [(5, "a"), (8, "b"), (40, "c"), (100, "d")] { queue.schedule(time, value) }
  expect queue.pop()?.value == "a"
  queue.pause(1)
  expect queue.pop()?.value == "b"
  expect queue.pause(1) == 1 and queue.paused_since(1) == 5
  expect queue.pop()?.value == "c"
  expect queue.resume(1) == 0
  expect queue.pop()?.value == "d"

  expect queue.pop() is none
  expect queue.is_empty() and queue.held() == 1 and queue.paused_tags() == [1]
  expect queue.resume(1) == 1
  expect queue.resume(1) == 0 and queue.paused_since(1) is none
  expect drain(edit queue) == "job@115.0"
}

test "resumed events arrive anew, even if no time has passed" {
  var queue = CalendarQueue<Text>()
  queue.schedule(5, "a", phase: 1)
  queue.schedule(5, "b", phase: 1, tag: 1)
  queue.schedule(5, "c", phase: 2, tag: 1)
  queue.schedule(5, "d", phase: 2)
  expect queue.pop()?.value == "a"
  expect queue.pause(1) == 2
  expect queue.resume(1) == 2
  expect drain(edit queue) == "d@5.0 c@5.0 b@5.1"
}

test "pausing can end a stall, and resuming can begin one" {
  var queue = CalendarQueue<Text>(reaction_limit: 1)
  queue.schedule(5, "a")
  queue.schedule(9, "z")
  expect queue.pop()?.value == "a"
  queue.schedule(5, "b", tag: 1)
  queue.schedule(5, "c", tag: 1)
  queue.schedule(5, "d")
  first = next_stall(edit queue)
  expect first.passed == :reactions(1) and listing(first) == "b.1 c.1 d.1"

  expect queue.pause(1) == 2 and described(queue.events_of(1)) == "b@5.0 c@5.0"
  expect queue.pop()?.value == "d"
  expect queue.cancel_instant().is_empty()
  expect queue.pop()?.value == "z"

  expect queue.resume(1) == 2
  second = next_stall(edit queue)
  expect second.passed == :reactions(1) and described(second.circulating) == "b@9.1 c@9.1"
}

test "held events are shifted by the stopped clock, and moved by the running one" {
  var queue = CalendarQueue<Text>()
  queue.schedule(10, "a")
  queue.schedule(100, "z")
  queue.schedule(14, "b", tag: 1)
  queue.schedule(20, "c", tag: 1)
  expect queue.pop()?.value == "a"
  queue.pause(1)
  expect queue.pop()?.value == "z"

  expect ("{queue.shift(1, -5)}" catch e { "{e}" }) == "time 9 is in the past, since it's now 10"
  expect queue.shift(1, -4) == 2 and described(queue.events_of(1)) == "b@10.0 c@16.0"
  expect ("{queue.move(1, 99)}" catch e { "{e}" }) == "time 99 is in the past, since it's now 100"
  expect queue.move(1, 103) == 2 and described(queue.events_of(1)) == "b@13.0 c@13.0"
  expect queue.resume(1) == 2
  expect drain(edit queue) == "b@103.0 c@103.0"
}

test "held events arrive anew in their order when they're moved, but not for a shift of 0" {
  var queue = CalendarQueue<Text>()
  queue.pause(1)
  queue.schedule(9, "b", tag: 1)
  queue.schedule(3, "a", tag: 1)
  expect queue.shift(1, 0) == 2 and queue.events_of(1).map(event => event.arrival) == [1, 0]
  expect queue.move(1, 5) == 2 and queue.events_of(1).map(event => event.arrival) == [2, 3]
  expect described(queue.cancel(1)) == "a@5.0 b@5.0"
}

test "a resume that's out of range changes nothing" {
  var queue = CalendarQueue<Text>(Int.min_value())
  queue.schedule(Int.max_value(), "a", tag: 1)
  expect queue.pause(1) == 1
  expect queue.resume(1) == 1
  queue.pause(1)
  queue.schedule_after(1, "z")
  expect queue.pop()?.value == "z"
  expect queue.resume(1) fails :out_of_range
  expect queue.paused_since(1) == Int.min_value()

  // A pause inside that one can still end, since no event comes back.
  queue.pause(1)
  expect queue.resume(1) == 0

  expect queue.shift(1, -1) == 1
  expect queue.resume(1) == 1
  expect drain(edit queue) == "a@{Int.max_value()}.0"
}

test "a tag with no events can be paused, and canceling doesn't end that" {
  var queue = CalendarQueue<Text>()
  expect queue.pause(3) == 0 and queue.pause(-7) == 0
  queue.schedule(4, "a", tag: 3)
  expect queue.peek() is none
  expect described(queue.cancel(3)) == "a@4.0"
  expect queue.paused_tags() == [-7, 3]

  queue.schedule(6, "b", tag: 3)
  queue.schedule(10, "z")
  expect queue.pop()?.value == "z"
  expect queue.resume(3) == 1
  expect drain(edit queue) == "b@16.0"
}

test "a loop that goes through a pause is still stopped" {
  var queue = CalendarQueue<Text>(round_limit: 3)
  queue.schedule(5, "a")
  for _ in 0..3 {
    expect queue.pop()?.value == "a"
    queue.pause(1)
    queue.schedule(queue.now(), "a", tag: 1)
    queue.resume(1)
  }

  stall = next_stall(edit queue)
  expect stall.passed == :rounds(3) and listing(stall) == "a.3"
}

test "held events forget their rounds, and keep their arrivals" {
  var queue = CalendarQueue<Text>()
  queue.schedule(5, "cause", phase: 1)
  queue.schedule(5, "this round", phase: 2, tag: 1)
  _ = queue.pop()
  queue.schedule(5, "next round", phase: 0, tag: 1)
  expect described(queue.events_of(1)) == "this round@5.0 next round@5.1"

  queue.pause(1)
  expect described(queue.events_of(1)) == "next round@5.0 this round@5.0"
  expect queue.events_of(1).map(event => event.arrival) == [2, 1]
}

test "a clock can be stopped for more ticks than an Int can hold" {
  var queue = CalendarQueue<Text>(Int.min_value())
  queue.pause(1)
  queue.schedule(Int.max_value() - 5, "z")
  _ = queue.pop()
  queue.schedule(Int.max_value(), "a", tag: 1)
  expect queue.events_of(1)[0].time == Int.min_value() + 5
  expect queue.schedule_after(6, "b", tag: 1) fails :out_of_range
  expect queue.schedule(0, "c", tag: 1) fails :in_past(0, _)

  expect queue.resume(1) == 1
  expect queue.pop()?.time == Int.max_value()
}

test "the last of many pauses keep their events as the others end" {
  var queue = CalendarQueue<Text>()
  for tag in 0..1000 {
    queue.pause(tag)
    queue.schedule(tag, "{tag}", tag: tag)
  }

  for tag in 0..998 {
    expect queue.resume(tag) == 1 and queue.pop()?.value == "{tag}"
  }

  expect queue.paused_tags() == [998, 999] and queue.held() == 2
  expect described(queue.events_of(999)) == "999@999.0"
}

test "canceling an instant spares the held events, even of the highest tag" {
  var queue = CalendarQueue<Text>()
  (lowest, highest) = (Int.min_value(), Int.max_value())
  queue.schedule(0, "a", tag: lowest)
  queue.schedule(0, "b", tag: highest)
  queue.schedule(0, "c")
  queue.schedule(1, "d", tag: lowest)
  expect queue.pause(highest) == 1
  expect described(queue.cancel_instant()) == "a@0.0 c@0.0" and queue.held() == 1
  expect queue.resume(highest) == 1

  events = pop_all(edit queue)
  expect described(events) == "b@0.0 d@1.0" and events[0].arrival == 4
}

test "a shift that's refused for one held event changes none" {
  var queue = CalendarQueue<Text>()
  queue.schedule(12, "a", tag: 1)
  queue.schedule(14, "b", tag: 1)
  queue.advance_to(10)
  queue.pause(1)
  queue.advance_to(50)
  expect queue.shift(1, -5) fails :in_past(7, 10)
  expect queue.shift(1, Int.max_value() - 13) fails :out_of_range

  held = queue.events_of(1)
  expect described(held) == "a@12.0 b@14.0" and held.map(event => event.arrival) == [0, 1]
  expect queue.resume(1) == 2
  expect drain(edit queue) == "a@52.0 b@54.0"
}
