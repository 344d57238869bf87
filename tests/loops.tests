import calendar_queue { CalendarQueue, Event, Phase, RoundLimit, Stalled, Tag }
import ./helpers { described, drain, listing, next_stall }

// Runs a queue in which every "echo" schedules another at once, and returns the stall that ends it.
fn run_echoes(edit queue: CalendarQueue<Text>) -> Stalled<Text> {
  loop {
    event = (queue.pop() catch stall { return stall }) else panic("the echoes never end")
    if event.value == "echo" { queue.schedule_after(0, "echo", event.phase) }
  }
}

test "a loop stops at the limit, with the events that are still circulating" {
  var queue = CalendarQueue<Text>(round_limit: 3)
  queue.schedule(7, "echo", phase: 2)
  queue.schedule(7, "quiet")
  queue.schedule(7, "echo", phase: 1)
  queue.schedule(8, "later")

  stall = run_echoes(edit queue)
  expect stall.time == 7 and stall.passed == :rounds(3) and stall.round_limit == 3
  expect stall.circulating.map(event => (event.round, event.phase)) == [(3, 1), (3, 2)]
  expect "{stall}" == "time 7 didn't settle in 3 rounds, with 2 events circulating"

  // The queue stays stopped until the loop is broken.
  expect run_echoes(edit queue) == stall and queue.size() == 3
  expect queue.cancel_instant() == stall.circulating
  expect drain(edit queue) == "later@8.0"
}

test "every instant may use all of its rounds" {
  limit: RoundLimit = each(1, 2, 50)
  var queue = CalendarQueue<Text>(round_limit: limit)
  for time in 0..3 {
    for round in 0..Int(limit) {
      queue.schedule(time, "x")
      expect drain(edit queue) == "x@{time}.{round}"
    }
  }

  queue.schedule(2, "one too many")
  expect queue.pop() fails Stalled { time: 2, .. }
}

test "canceling an instant doesn't give it its rounds back" {
  var queue = CalendarQueue<Text>(round_limit: 2)
  for value in ["a", "b"] {
    queue.schedule(5, value)
    expect queue.pop()?.value == value
  }

  for value in ["c", "d"] {
    queue.schedule(5, value)
    stall = next_stall(edit queue)
    expect stall.passed == :rounds(2) and listing(stall) == "{value}.2"
    expect described(queue.cancel_instant()) == "{value}@5.2"
  }

  queue.schedule(5, "e", phase: 1)
  expect drain(edit queue) == "e@5.1"
}

test "a loop can't escape by climbing through the phases" {
  var queue = CalendarQueue<Text>(round_limit: 1)
  for phase in 0..=65_535 {
    queue.schedule(0, "x", Phase(phase))
    expect queue.pop()?.round == 0
  }

  queue.schedule(0, "x", each(0, 65_535))
  expect queue.pop() fails Stalled { .. }
}

test "a stall lists a crowd in full, across resizes" {
  var queue = CalendarQueue<Text>(round_limit: 2)
  for i in 0..2000 { queue.schedule(1 + i % 2, "echo") }
  stall = run_echoes(edit queue)
  expect stall.circulating.map(event => event.arrival) == List.filled_by(1000, i => 3000 + i)
}

// A way to get one more event into the present instant, this many phases after its cause.
data Reply { route: Route, phase_step: Phase }
type Route = scheduled(Tag?) | moved(Tag) | shifted(Tag) | resumed(Tag)
type Replies = List<Reply> where it.size >= 1

fn Reply.send(self, edit queue: CalendarQueue<Text>, cause: Event<Text>) {
  phase = cause.phase +% @phase_step
  match @route {
    :scheduled(tag) => queue.schedule_after(0, "reply", phase, tag)
    :moved(tag) => {
      queue.schedule_after(1, "reply", phase, tag)
      queue.move(tag, queue.now())
    }
    :shifted(tag) => {
      queue.shift(tag, 1)  // Or its other events would be shifted into the past.
      queue.schedule_after(1, "reply", phase, tag)
      queue.shift(tag, -1)
    }
    :resumed(tag) => {
      queue.pause(tag)
      queue.schedule_after(0, "reply", phase, tag)
      queue.resume(tag)
    }
  }
}

test "any loop is stopped before it outgrows the limit" (replies: Replies, extra: u8) {
  var queue = CalendarQueue<Text>(round_limit: 3, reaction_limit: 1 + Int(extra))
  queue.schedule(5, "cause", phase: 65_000)  // A lone reply soon runs out of phases.
  queue.schedule(6, "later")

  loop {
    cause = queue.pop() catch stall {
      expect stall.time == 5 and stall.circulating == queue.cancel_instant()
      break
    }

    for reply in replies {
      reply.send(edit queue, cause else panic("the replies never end"))
    }

    expect queue.size() - 1 <= queue.reaction_limit + replies.size
  }

  expect drain(edit queue) == "later@6.0"
}

test "no number of events that were booked in advance stops an instant" (booked: u8, extra: u8) {
  var queue = CalendarQueue<Text>(reaction_limit: 1 + Int(extra))
  for time in 0..3 {
    for _ in 0..=Int(booked) { queue.schedule(time, "booked") }
  }

  for time in 0..3 {
    expect queue.pop()?.time == time
    for _ in 0..queue.reaction_limit { queue.schedule(time, "reply") }
    for _ in 0..booked + queue.reaction_limit { expect queue.pop()?.time == time }
  }

  expect queue.is_empty()
}
