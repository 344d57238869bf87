// Runs loops that multiply their events, in queues that have the default limits.
import calendar_queue { CalendarQueue, Phase }

fn main() {
  expect_stall(replies: 2, phase_step: 0, pops: 10_000_000, circulating: 10_000_001)
  expect_stall(replies: 47, phase_step: 0, pops: 217_392, circulating: 10_000_033)
  expect_stall(replies: 2, phase_step: 1, pops: 10_000_000, circulating: 10_000_001)
}

// Answers each event with several for the same instant, and expects just this many to leave.
fn expect_stall(replies: Int, phase_step: Phase, pops: Int, circulating: Int) {
  var queue = CalendarQueue<Int>()
  queue.schedule(5, 0)
  for _ in 0..pops {
    event = queue.pop() else panic("an event was lost")
    for reply in 0..replies { queue.schedule_after(0, reply, event.phase + phase_step) }
  }

  _ = queue.pop() catch stall {
    if stall.circulating.size != circulating { panic("a storm's stall lists the wrong events") }
    return
  }

  panic("a storm wasn't stopped")
}
