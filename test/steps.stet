// Takes a million steps, with a command in each, while a million later events wait.
import calendar_queue { CalendarQueue }

fn main() {
  var queue = CalendarQueue<Text>()
  for time in 2_000_001..=3_000_000 { queue.schedule(time, "later") }
  for time in 1..=1_000_000 {
    queue.advance_to(time)
    queue.schedule(queue.now(), "x")
    expect_next(edit queue, time, "x")
  }

  for time in 2_000_001..=3_000_000 { expect_next(edit queue, time, "later") }
  if not queue.is_empty() { panic("an event was repeated") }
}

fn expect_next(edit queue: CalendarQueue<Text>, time: Int, value: Str) {
  event = queue.pop() else panic("an event was lost")
  if event.time != time or event.round != 0 or event.value != value {
    panic("the wrong event left, when one was due at {time}")
  }
}
