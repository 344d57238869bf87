// Loads that simulations put on a queue, including those that defeat a classic calendar queue. Each
// checks the order of everything that it pops.
import calendar_queue { CalendarQueue, Event }
import random

pub table Workload | description: Str {
  uniform          | "delays are spread evenly"
  skewed           | "delays range over twelve powers of ten"
  clocked          | "every event is at the same instant"
  bursts           | "tight clusters are far apart"
  changing         | "the spacing changes a millionfold, back and forth"
  timers           | "each step also cancels and sets a timeout"
  shifts           | "every tenth step also shifts a group of ten"
}

// Fills a queue to `size`, replaces its first event `steps` times, and empties it.
pub fn run(workload: Workload, size: Size, steps: Size) {
  var rng = random.new(1), queue = CalendarQueue<Int>(), checker = Checker {}
  for id in 0..size { schedule(edit queue, edit rng, workload, id, size, 0) }

  for step in 0..steps {
    event = queue.pop() else panic("an event was lost")
    checker.check(event)
    schedule(edit queue, edit rng, workload, event.value, size, step)
    if workload is :timers {
      id = rng.below(size)
      queue.cancel(id)
      schedule(edit queue, edit rng, workload, id, size, step)
    }

    if workload is :shifts and step % 10 == 0 { queue.shift(rng.below(size) / 10, size * 100) }
  }

  while queue.pop() is some(event) { checker.check(event) }
  if checker.count != size + steps { panic("{checker.count} events left, of {size + steps}") }
}

fn schedule(
  edit queue: CalendarQueue<Int>,
  edit rng: random.Rng,
  workload: Workload,
  id: Int,
  size: Int,
  step: Int,
) {
  delay = match workload {
    :uniform | :timers | :shifts => 1 + rng.below(size * 1000)
    :skewed => 1 + rng.below(1 << rng.below(40))
    :clocked => 1000
    :bursts => ((1 + rng.below(size / 100 + 1)) << 30) - queue.now() % (1 << 30) + rng.below(100)
    :changing => 1 + rng.below(if step / (2 * size) % 2 == 0 { size } else { size << 20 })
  }

  tag: Int? = if workload is :timers { id } else if workload is :shifts { id / 10 } else { none }
  queue.schedule_after(delay, id, tag: tag)
}

type Checker { count: Int = 0, last: (Int, Int) = (-1, -1) }

// No workload schedules for the present or uses phases, so time and arrival give the whole order.
fn Checker.check(edit self, event: Event<Int>) {
  if (event.time, event.arrival) <= @last { panic("an event left out of order") }
  @last = (event.time, event.arrival)
  @count += 1
}
