// Runs loads in pairs that differ in something which shouldn't matter, and compares their costs.
import calendar_queue { CalendarQueue, Tag }
import random
import unix { Process }

const backlog_size = 50_000
const calls_in_a_load = 50_000

// The value of an event that schedules itself again for the same instant.
const looping = -1

fn main() {
  expect_alike("a period of 800 ms", cost_of_period(800_000_000), cost_of_period(1_000_000_000))
  expect_alike("a stall before many deadlines", cost_of_stalls(100_000), cost_of_stalls(10))
  for seed in 0..300 { try_with_backlog(seed) }
}

// Two jobs are due at each of the next thousand beats of a clock.
fn cost_of_period(period: Int) -> Int {
  var queue = CalendarQueue<Int>()
  for job in 0..2000 { queue.schedule(job / 2 * period, job) }

  start = cpu_time()
  for job in 0..100_000 {
    _ = queue.pop()
    queue.schedule_after(1000 * period, job)
  }

  cpu_time() - start
}

// Many jobs have the same distant deadline. Meanwhile one loop after another has to be stopped.
fn cost_of_stalls(deadlines: Int) -> Int {
  var queue = CalendarQueue<Int>(round_limit: 10)
  for job in 0..deadlines { queue.schedule(1_000_000_000, job, tag: job) }

  start = cpu_time()
  for _ in 0..10_000 { stall(edit queue, 1, deadlines) }
  cpu_time() - start
}

// Starts a loop, runs the queue until that stalls, and cancels it.
fn stall(edit queue: CalendarQueue<Int>, delay: Int, tag: Tag?) {
  queue.schedule_after(delay, looping, tag: tag)
  while (queue.pop() catch _ { none }) is some(event) {
    if event.value == looping { queue.schedule_after(0, looping, tag: tag) }
  }

  queue.cancel_instant()
}

// Draws a load, and a backlog of later events that it never touches. The two together should cost
// about as much as they do apart.
fn try_with_backlog(seed: Int) {
  var rng = random.new(seed)
  backlog = draw_backlog(edit rng)
  load = List.filled_by(1 + rng.below(5), _ => draw_burst(edit rng))
  apart = cost_of(backlog, []) + cost_of([], load)
  expect_alike("load {seed} with its backlog", cost_of(backlog, load), apart)
}

data Booking { time: Int, tag: Tag? }

// Many calls of one kind, for evenly spaced times and tags.
data Burst { call: Call, size: Int, delay: Int, gap: Int, tag_step: Int }

type Call = schedule | schedule_tagged | cancel | move | shift | pop | stall | stall_tagged

// No load gets as far as 2^42.
fn draw_backlog(edit rng: random.Rng) -> List<Booking> {
  (start, spread) = (1 << rng.between(42, 50), 1 << rng.below(40))
  (is_shuffled, tags) = (rng.below(2) == 0, rng.choice([0, 0, 1, backlog_size]) else 0)
  List.filled_by(backlog_size, i => Booking {
    time: start + if is_shuffled { rng.below(spread) } else { i * spread / backlog_size },
    tag: if tags > 0 { -1 - i % tags } else { none },
  })
}

fn draw_burst(edit rng: random.Rng) -> Burst {
  Burst {
    call: Call.all[rng.below(Call.all.size)],
    size: 1 + rng.below(1 << rng.below(11)),
    delay: 1 + rng.below(1 << rng.below(20)),
    gap: rng.below(1 << rng.below(14)),
    tag_step: rng.choice([0, 1, 1, 7919]) else 1,
  }
}

// The load's bursts come round again and again, and each time their events all leave.
fn cost_of(backlog: [Booking], load: [Burst]) -> Int {
  start = cpu_time()
  var queue = CalendarQueue<Int>(round_limit: 2)
  for booking in backlog { queue.schedule(booking.time, 0, tag: booking.tag) }

  for _ in 0..calls_in_a_load / max(load.sum(burst => burst.size), 1) {
    for burst in load { burst.run(edit queue, backlog.size) }
    while queue.size() > backlog.size { _ = queue.pop() }
  }

  while queue.pop() is not none {}
  cpu_time() - start
}

fn Burst.run(self, edit queue: CalendarQueue<Int>, waiting: Int) {
  for i in 0..@size {
    (delay, tag) = (@delay + i * @gap, i * @tag_step)

    // A burst for one tag would take the square of its size to move that group each time.
    is_new_tag = i == 0 or @tag_step > 0
    match @call {
      :schedule => queue.schedule_after(delay, 0)
      :schedule_tagged => queue.schedule_after(delay, 0, tag: tag)
      :cancel => _ = queue.cancel(tag)
      :move => if is_new_tag { _ = queue.move(tag, queue.now() + delay) }
      :shift => if is_new_tag { _ = queue.shift(tag, delay) }
      :pop => if queue.size() > waiting { _ = queue.pop() }
      :stall => stall(edit queue, @delay, none)
      :stall_tagged => stall(edit queue, @delay, tag)
    }
  }
}

// The margin is wide, since caches and other programs affect the times. A slip that this is meant
// to catch costs hundreds of times as much.
fn expect_alike(what: Str, cost: Int, usual: Int) {
  if cost > 30 * usual {
    Log.line("{what} costs {cost / usual} times as much as usual")
    panic("a load is far too slow")
  }
}

// Unlike the clock, this doesn't run while other scripts have the processor.
fn cpu_time() -> Int { Process.read_clock(:thread) }
