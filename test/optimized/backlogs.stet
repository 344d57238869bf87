// Runs short jobs in front of later events that they never touch, and compares what that costs.
//
// This catches a backlog that has the ring rebuilt again and again. That only shows in a long load,
// and may cost under ten times as much, so the margins are narrow and need an optimized build. The
// jobs are only scheduled and popped. test/costs.stet makes the other calls in front of backlogs.
import calendar_queue { CalendarQueue, Phase, Tag }
import random
import ../support/timing { cpu_time, expect_within }

// A drawn load runs many more jobs than its backlog has events, so that what it costs to deal with
// that backlog once or twice doesn't count.
const cluster_size = 30_000
const jobs_in_a_load = 400_000

fn main() {
  compare_splits(1_000_000, 300_000, [500_000, 520_000, 526_000, 640_000])
  compare_splits(2_000_000, 600_000, [1_052_000])
  for seed in 0..150 { try_drawn_backlog(seed) }
  for size in 1000..=cluster_size by 1000 { try_bursts_of_timers(size) }
}

fn compare_splits(orders: Int, usual_split: Int, splits: [Int]) {
  usual = cost_of_split(orders, usual_split)
  for split in splits {
    expect_within(5, "a split of {split} in {orders}", cost_of_split(orders, split), usual)
  }
}

// The orders wait at two later times, while four times as many jobs run.
fn cost_of_split(orders: Int, split: Int) -> Int {
  start = cpu_time()
  var queue = CalendarQueue<Int>()
  for order in 0..orders {
    due = if order < split { 5 * orders } else { 10 * orders }
    queue.schedule(due, order, phase: u16(order % 2), tag: order)
  }

  for step in 0..orders / 5 {
    for delay in 1..=20 { queue.schedule_after(delay, 0) }
    for job in 1..=20 {
      if next_time(edit queue) != 20 * step + job { panic("a job left at the wrong time") }
    }
  }

  if queue.size() != orders { panic("an order was lost") }
  cpu_time() - start
}

// Some of a backlog. It starts this many sixteenths of the load's length after that load has ended.
data Cluster { size: Int, lateness: Int, spread: Int, phases: Int, tags: Int }

// Some jobs that are booked together. This many of them book another as they leave.
data JobBurst { size: Int, span: Int, repeats: Int, tags: Int }

fn try_drawn_backlog(seed: Int) {
  var rng = random.new(seed)
  backlog = List.filled_by(1 + rng.below(3), _ => Cluster {
    size: 1 + rng.below(cluster_size),
    lateness: rng.below(1 << rng.below(16)),
    spread: if rng.below(2) == 0 { 1 } else { 1 << rng.below(50) },
    phases: rng.choice([1, 2, 100, 65_536]) else 1,
    tags: rng.choice([0, 1, 1000, cluster_size]) else 0,
  })

  load = List.filled_by(1 + rng.below(2), _ => JobBurst {
    size: 1 + rng.below(1 << rng.below(15)),
    span: 1 << rng.below(24),
    repeats: if rng.below(2) == 0 { 0 } else { rng.below(1 << rng.below(17)) },
    tags: rng.choice([0, 0, 1, cluster_size]) else 0,
  })

  expect_no_slowing("load {seed} with its backlog", backlog, load)
}

// Each burst needs more homes for its tags than the backlog does.
fn try_bursts_of_timers(size: Int) {
  backlog = [Cluster { size: 2 * cluster_size, lateness: 0, spread: 1, phases: 2, tags: 1000 }]
  load = [JobBurst { size, span: 100_000, repeats: 0, tags: size }]
  expect_no_slowing("bursts of {size} timers", backlog, load)
}

// Behind a backlog, a load may take a few times as long as it does alone. These runs are so short
// that other programs can upset one, so a load that seems slower than that is timed again.
fn expect_no_slowing(what: Str, backlog: [Cluster], load: [JobBurst]) {
  usual = cost_of_jobs([], load)
  var cost = cost_of_jobs(backlog, load)
  for _ in 0..3 {
    if cost > 7 * usual { cost = min(cost, cost_of_jobs(backlog, load)) }
  }

  expect_within(7, what, cost, usual)
}

// The load's bursts come round again and again, and each time their jobs all leave. The cost leaves
// out booking the backlog, which is never popped.
fn cost_of_jobs(backlog: [Cluster], load: [JobBurst]) -> Int {
  var rng = random.new(1), queue = CalendarQueue<Int>()
  cycles = jobs_in_a_load / load.sum(burst => burst.size + burst.repeats)
  end = cycles * load.sum(burst => burst.span * (1 + burst.repeats.ceil_div(burst.size)))
  for number, cluster in backlog {
    for i in 0..cluster.size {
      time = end + 1 + end / 16 * cluster.lateness + rng.below(cluster.spread)
      tag = tag_among(cluster.tags, i).map(tag => number * cluster_size + tag)
      queue.schedule(time, 0, Phase(i % cluster.phases), tag)
    }
  }

  (start, waiting) = (cpu_time(), queue.size())
  for _ in 0..cycles {
    for burst in load {
      for i in 0..burst.size + burst.repeats {
        if i >= burst.size { _ = next_time(edit queue) }
        tag = tag_among(burst.tags, i).map(tag => -1 - tag)
        queue.schedule_after(1 + rng.below(burst.span), 0, tag: tag)
      }

      while queue.size() > waiting { _ = next_time(edit queue) }
    }
  }

  if queue.now() > end { panic("a load ran into its backlog") }
  cpu_time() - start
}

fn tag_among(tags: Int, index: Int) -> Tag? {
  if tags > 0 { index % tags } else { none }
}

fn next_time(edit queue: CalendarQueue<Int>) -> Int {
  (queue.pop() catch _ { panic("a load stalled") })?.time else panic("a job was lost")
}
