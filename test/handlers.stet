// Makes every call on a queue whose values are bare functions.
//
// The package is proved again for each type of value that this project uses, and the prover finds a
// function harder than most. So `stet prove` fails here if such an importer's release would.
import calendar_queue { CalendarQueue }

fn double(time: Int) -> Int { 2 * time }

fn negate(time: Int) -> Int { -time }

fn main() {
  var queue = CalendarQueue<fn(Int) -> Int>()
  queue.schedule(10, double, tag: 1)
  queue.schedule(20, negate, tag: 2)
  queue.schedule_after(30, double, tag: 3)
  queue.move(2, 12)
  queue.pause(1)
  queue.shift(1, 5)
  queue.cancel(3)
  queue.advance_to(4)
  if queue.paused_tags() != [1] or queue.paused_since(1) != 0 { panic("the wrong tag is paused") }
  if queue.held() != 1 or queue.events_of(1).size != 1 { panic("the wrong events are held") }

  queue.resume(1)
  queue.cancel_instant()
  if queue.stats().size != 2 or queue.peek()?.time != 12 { panic("the wrong events are pending") }

  var answers = List<Int>()
  while queue.pop() is some(event) { answers.push((event.value)(event.time)) }
  if answers != [-12, 38] { panic("the handlers gave the wrong answers") }
}
