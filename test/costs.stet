// Runs loads in pairs that differ in something which shouldn't matter, and compares their costs.
import calendar_queue { CalendarQueue }
import unix { Process }

fn main() {
  expect_alike("a period of 800 ms", cost_of_period(800_000_000), cost_of_period(1_000_000_000))
}

// Two jobs are due at each of the next thousand beats of a clock.
fn cost_of_period(period: Int) -> Int {
  var queue = CalendarQueue<Int>()
  for job in 0..2000 { queue.schedule(job / 2 * period, job) }

  start = cpu_time()
  for job in 0..100_000 {
    _ = queue.pop()
    queue.schedule_after(1000 * period, job)
  }

  cpu_time() - start
}

// The margin is wide, since caches and other programs affect the times. A slip that this is meant
// to catch costs hundreds of times as much.
fn expect_alike(what: Str, cost: Int, usual: Int) {
  if cost > 30 * usual {
    Log.line("{what} costs {cost / usual} times as much as usual")
    panic("a load is far too slow")
  }
}

// Unlike the clock, this doesn't run while other scripts have the processor.
fn cpu_time() -> Int { Process.read_clock(:thread) }
