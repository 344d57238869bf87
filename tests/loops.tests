import calendar_queue { CalendarQueue, Phase, RoundLimit, Stalled }
import ./helpers { drain }

// Runs a queue in which every "echo" schedules another at once, and returns the stall that ends it.
fn run_echoes(edit queue: CalendarQueue<Text>) -> Stalled<Text> {
  loop {
    event = (queue.pop() catch stall { return stall }) else panic("the echoes never end")
    if event.value == "echo" { queue.schedule_after(0, "echo", event.phase) }
  }
}

test "a loop stops at the limit, with the events that are still circulating" {
  var queue = CalendarQueue<Text>(round_limit: 3)
  queue.schedule(7, "echo", phase: 2)
  queue.schedule(7, "quiet")
  queue.schedule(7, "echo", phase: 1)
  queue.schedule(8, "later")

  stall = run_echoes(edit queue)
  expect stall.time == 7 and stall.passed == :rounds(3) and stall.round_limit == 3
  expect stall.circulating.map(event => (event.round, event.phase)) == [(3, 1), (3, 2)]
  expect "{stall}" == "time 7 didn't settle in 3 rounds, with 2 events circulating"

  // The queue stays stopped until the loop is broken.
  expect run_echoes(edit queue) == stall and queue.size() == 3
  expect queue.cancel_instant() == stall.circulating
  expect drain(edit queue) == "later@8.0"
}

test "every instant may use all of its rounds" {
  limit: RoundLimit = each(1, 2, 50)
  var queue = CalendarQueue<Text>(round_limit: limit)
  for time in 0..3 {
    for round in 0..Int(limit) {
      queue.schedule(time, "x")
      expect drain(edit queue) == "x@{time}.{round}"
    }
  }

  queue.schedule(2, "one too many")
  expect queue.pop() fails Stalled { time: 2, .. }
}

test "a loop can't escape by climbing through the phases" {
  var queue = CalendarQueue<Text>(round_limit: 1)
  for phase in 0..=65_535 {
    queue.schedule(0, "x", Phase(phase))
    expect queue.pop()?.round == 0
  }

  queue.schedule(0, "x", each(0, 65_535))
  expect queue.pop() fails Stalled { .. }
}

test "a stall lists a crowd in full, across resizes" {
  var queue = CalendarQueue<Text>(round_limit: 2)
  for i in 0..2000 { queue.schedule(1 + i % 2, "echo") }
  stall = run_echoes(edit queue)
  expect stall.circulating.map(event => event.arrival) == List.filled_by(1000, i => 3000 + i)
}
