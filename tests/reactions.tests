import calendar_queue { CalendarQueue, Phase, Stalled }
import ./helpers { drain, listing, next_stall }

fn answer(edit queue: CalendarQueue<Text>, cause: Str, replies: Str, phase: Phase = 0) {
  expect queue.pop()?.value == cause
  for reply in replies.words() { queue.schedule_after(0, reply, phase) }
}

test "a queue's limit of reactions can be read" {
  expect CalendarQueue<Text>().reaction_limit == 10_000_000
  expect CalendarQueue<Text>(reaction_limit: 1).reaction_limit == 1
}

test "both limits are written with commas" {
  var stall: Stalled<Text> = Stalled {
    time: 5000,
    passed: :rounds(1000),
    round_limit: 1000,
    circulating: [],
  }

  expect "{stall}" == "time 5000 didn't settle in 1,000 rounds, with 0 events circulating"
  stall.passed = :reactions(2000)
  expect "{stall}" == "time 5000 has more than 2,000 reactions waiting, with 0 events circulating"
}

test "a loop that doubles its events is stopped" {
  var queue = CalendarQueue<Text>(reaction_limit: 3)
  queue.schedule(5, "a")
  queue.schedule(6, "z")
  answer(edit queue, "a", "b c")
  answer(edit queue, "b", "d e")
  answer(edit queue, "c", "f g")

  stall = next_stall(edit queue)
  expect stall.passed == :reactions(3) and listing(stall) == "d.2 e.2 f.2 g.2"
  expect "{stall}" == "time 5 has more than 3 reactions waiting, with 4 events circulating"
  expect next_stall(edit queue) == stall and queue.peek()?.value == "d"
  expect queue.cancel_instant() == stall.circulating
  expect drain(edit queue) == "z@6.0"
}

test "a loop that doubles its events within one round is stopped" {
  var queue = CalendarQueue<Text>(round_limit: 1, reaction_limit: 3)
  queue.schedule(5, "a")
  queue.schedule(6, "z")
  answer(edit queue, "a", "b c", phase: 1)
  answer(edit queue, "b", "d e", phase: 2)
  answer(edit queue, "c", "f g", phase: 2)

  stall = next_stall(edit queue)
  expect stall.passed == :reactions(3) and listing(stall) == "d.0 e.0 f.0 g.0"
}

test "events that were booked before their instant began are no reactions" {
  var queue = CalendarQueue<Text>(reaction_limit: 1)
  for value in ["a", "b", "c"] { queue.schedule(0, value) }
  expect queue.pop()?.value == "a"
  for value in ["d", "e", "f"] { queue.schedule(7, value) }
  expect drain(edit queue) == "b@0.0 c@0.0 d@7.0 e@7.0 f@7.0"
}

test "nor are those that are moved to the starting time before the first pop" {
  var queue = CalendarQueue<Text>(reaction_limit: 1)
  for value in ["a", "b", "c"] { queue.schedule(7, value, tag: 1) }
  if each(true, false) { queue.move(1, 0) } else { queue.shift(1, -7) }
  expect drain(edit queue) == "a@0.0 b@0.0 c@0.0"
}

test "a stall names the limit of rounds if both were passed" {
  var queue = CalendarQueue<Text>(round_limit: 5, reaction_limit: 1)
  queue.schedule(5, "a")
  for _ in 0..5 { answer(edit queue, "a", "a") }
  expect next_stall(edit queue).passed == :rounds(5)

  queue.schedule_after(0, "b")
  stall = next_stall(edit queue)
  expect stall.passed == :rounds(5)
  expect "{stall}" == "time 5 didn't settle in 5 rounds, with 2 events circulating"
}

test "a stall names the limit of rounds only once the next event is beyond it" {
  var queue = CalendarQueue<Text>(round_limit: 1, reaction_limit: 1)
  queue.schedule(5, "a", phase: 1)
  expect queue.pop()?.value == "a"
  queue.schedule(5, "b", phase: 2, tag: 1)
  queue.schedule(5, "c")
  first = next_stall(edit queue)
  expect first.passed == :reactions(1) and listing(first) == "b.0 c.1"

  queue.cancel(1)
  second = next_stall(edit queue)
  expect second.passed == :rounds(1) and listing(second) == "c.1"
}

test "moving or shifting an event to now makes it a reaction, until it's put off" {
  var queue = CalendarQueue<Text>(reaction_limit: 2)
  queue.schedule(5, "a")
  queue.schedule(9, "b", tag: 1)
  queue.schedule(9, "c", tag: 1)
  queue.schedule(12, "d", tag: 1)
  expect queue.pop()?.value == "a"
  expect queue.shift(1, -4) == 3
  answer(edit queue, "b", "e")
  expect queue.move(1, 5) == 2

  stall = next_stall(edit queue)
  expect stall.passed == :reactions(2) and listing(stall) == "e.2 c.2 d.2"
  expect queue.shift(1, 1) == 2
  expect drain(edit queue) == "e@5.2 c@6.0 d@6.0"
}

test "a stall lists booked events too, and ends once enough reactions are gone" {
  var queue = CalendarQueue<Text>(reaction_limit: 1)
  queue.schedule(5, "a")
  queue.schedule(5, "r", phase: 2)
  expect queue.pop()?.value == "a"
  queue.schedule_after(0, "b", tag: 1)
  queue.schedule_after(0, "c", tag: 2)

  stall = next_stall(edit queue)
  expect listing(stall) == "r.0 b.1 c.1"
  expect "{stall}" == "time 5 has more than 1 reaction waiting, with 3 events circulating"

  if each(true, false) {
    queue.cancel(1)
    expect drain(edit queue) == "r@5.0 c@5.1"
  } else {
    queue.move(1, 900)
    expect drain(edit queue) == "r@5.0 c@5.1 b@900.0"
  }
}

test "a move from now to now makes reactions, and a shift of 0 doesn't" {
  var queue = CalendarQueue<Text>(reaction_limit: 1)
  queue.schedule(5, "a")
  queue.schedule(5, "b", tag: 1)
  queue.schedule(5, "c", tag: 1)
  expect queue.pop()?.value == "a"

  if each(true, false) {
    expect queue.move(1, 5) == 2
    stall = next_stall(edit queue)
    expect stall.passed == :reactions(1) and listing(stall) == "b.1 c.1"
  } else {
    expect queue.shift(1, 0) == 2
    expect drain(edit queue) == "b@5.0 c@5.0"
  }
}
