// Runs loads that should need little memory, and checks their peaks. A peak never falls, so each
// load gets a process of its own, whose argument is its number.
import calendar_queue { CalendarQueue }
import exec
import unix { Process }

const megabyte = 1_000_000
const load_count = 2

fn main() {
  if Env.args() is [number] {
    return run(number.to_int() else panic("a load has a number"))
  }

  :ok(path) = Process.program_path() else panic("the script can't find itself")
  for number in 0..load_count { _ = exec.output("{exec.any_program(path)} {number}") }
}

fn run(number: Int) {
  match number {
    0 => machines_take_turns(1000)
    else => machines_take_turns(10_000)
  }
}

// Each machine has two standing events under its tag, and works through one batch of jobs.
fn machines_take_turns(batch: Int) {
  var queue = CalendarQueue<Int>()
  for machine in 0..10_000 {
    for time in [1_000_000_000, 2_000_000_000] { queue.schedule(time + machine, 0, tag: machine) }
  }

  for machine in 0..10_000 {
    for delay in 1..=batch { queue.schedule_after(delay, 0, tag: machine) }
    for job in 1..=batch {
      if queue.pop()?.time != machine * batch + job { panic("a job left at the wrong time") }
    }
  }

  if queue.now() != 10_000 * batch or queue.size() != 20_000 { panic("the batches ended wrongly") }
  if queue.cancel(7).map(event => event.time) != [1_000_000_007, 2_000_000_007] {
    panic("a machine lost its standing events")
  }

  expect_peak("batches of {batch}", 20 * megabyte)
}

fn expect_peak(what: Str, limit: Int) {
  :ok(_, _, peak) = Process.resource_usage() else panic("the peak of memory isn't known")
  if peak >= limit {
    Log.line("{what} took {peak / megabyte} MB, and should take under {limit / megabyte}")
    panic("a load takes too much memory")
  }
}
