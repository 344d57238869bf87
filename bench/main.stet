// Times each workload. The argument is the number of pending events, and defaults to a million.
import ./workloads { Workload }

fn main() -> u8 {
  size = parse_size() else {
    Log.line("usage: bench [EVENTS], where EVENTS is from 1 to 100000000")
    return 2
  }

  steps = max(4 * size, 4_000_000)
  for workload in Workload.all {
    start = Clock.monotonic()
    workloads.run(workload, size, steps)
    nanoseconds = (Clock.monotonic() - start).micros() * 1000 / (size + steps)
    cost = "{nanoseconds}".pad_start(5)
    Console.print("{workload.name.pad_end(9)}{cost} ns an event: {workload.description}")
  }

  0
}

// The upper limit is already some 10 GB of events.
fn parse_size() -> Size? {
  match Env.args() {
    [] => 1_000_000
    [text] if text.to_int() is some(size) and 1 <= size <= 100_000_000 => size
    else => none
  }
}
