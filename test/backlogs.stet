// Runs short jobs in front of later events that they never touch, and compares what that costs.
import calendar_queue { CalendarQueue }
import unix { Process }

fn main() {
  compare_splits(1_000_000, 300_000, [500_000, 520_000, 526_000, 640_000])
  compare_splits(2_000_000, 600_000, [1_052_000])
}

fn compare_splits(orders: Int, usual_split: Int, splits: [Int]) {
  usual = cost_of_split(orders, usual_split)
  for split in splits {
    expect_within(5, "a split of {split} in {orders}", cost_of_split(orders, split), usual)
  }
}

// The orders wait at two later times, while four times as many jobs run.
fn cost_of_split(orders: Int, split: Int) -> Int {
  start = cpu_time()
  var queue = CalendarQueue<Int>()
  for order in 0..orders {
    due = if order < split { 5 * orders } else { 10 * orders }
    queue.schedule(due, order, phase: u16(order % 2), tag: order)
  }

  for step in 0..orders / 5 {
    for delay in 1..=20 { queue.schedule_after(delay, 0) }
    for job in 1..=20 {
      if next_time(edit queue) != 20 * step + job { panic("a job left at the wrong time") }
    }
  }

  if queue.size() != orders { panic("an order was lost") }
  cpu_time() - start
}

fn next_time(edit queue: CalendarQueue<Int>) -> Int {
  (queue.pop() catch _ { panic("a load stalled") })?.time else panic("a job was lost")
}

fn expect_within(factor: Int, what: Str, cost: Int, usual: Int) {
  if cost > factor * usual {
    Log.line("{what} costs {cost / usual} times as much as usual")
    panic("a backlog makes its load far too slow")
  }
}

// Unlike the clock, this doesn't run while other scripts have the processor.
fn cpu_time() -> Int { Process.read_clock(:thread) }
