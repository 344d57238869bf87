// Runs loads in pairs that differ in something which shouldn't matter, and compares their costs.
//
// This covers every kind of call, and catches one that visits events which it has no need to, as
// when each stall reads a whole backlog. Its loads are short and its margin is wide, so it misses a
// ring that's rebuilt a few times too often. test/optimized/backlogs.stet catches that.
import calendar_queue { CalendarQueue, Tag }
import random
import ./support/timing { cpu_time, expect_within }

const backlog_size = 50_000
const calls_in_a_load = 50_000
const million = 1_000_000

// The value of an event that schedules itself again for the same instant.
const looping = -1

fn main() {
  expect_alike("a period of 800 ms", cost_of_period(800_000_000), cost_of_period(1_000_000_000))
  expect_alike("a stall before many deadlines", cost_of_stalls(100_000), cost_of_stalls(10))
  for seed in 0..300 {
    try_with_backlog(seed, Call.all.filter(call => call is not :interrupt))
  }

  for seed in 300..350 { try_with_backlog(seed, [:schedule_tagged, :interrupt, :pop]) }
  for tags in [1, 100_000] {
    expect_alike(
      "a million held by {tags}",
      cost_beside_held(million, tags),
      cost_beside_held(1, 1),
    )
    compare_with_shifting(tags)
  }

  for stride in [1, 1 << 40] { compare_with_popping(stride) }
}

// A million events are pending, and as many are held. This makes a million calls that set the
// clock, then as many in steps with commands, and then as many pops.
fn compare_with_popping(stride: Int) {
  var queue = CalendarQueue<Int>()
  for i in 0..million {
    queue.schedule(3 * million * stride + i, i)
    queue.schedule(i, i, tag: i % 100_000)
  }

  for tag in 0..100_000 { queue.pause(tag) }

  start = cpu_time()
  for step in 0..million { queue.advance_to(step * stride) }
  advanced = cpu_time()
  for step in 0..million / 5 {
    queue.advance_to((million + step) * stride)
    for tag in [-1, -2] { queue.schedule_after(0, 0, tag: tag) }
    while queue.size() > million { _ = queue.pop() }
  }

  stepped = cpu_time()
  while queue.pop() is not none {}
  usual = cpu_time() - stepped
  expect_alike("advancing by {stride}", advanced - start, usual)
  expect_alike("a step of {stride} with commands", stepped - advanced, usual)
}

// Makes every call that needn't touch all of a paused group, while these events are held.
fn cost_beside_held(held: Int, tags: Int) -> Int {
  var rng = random.new(1), queue = CalendarQueue<Int>(round_limit: 2)
  for i in 0..held { queue.schedule(rng.below(million), i, tag: i % tags) }
  for tag in 0..tags { queue.pause(tag) }

  start = cpu_time()
  for step in 0..calls_in_a_load {
    (paused, running) = (rng.below(tags), -1 - step % 100)
    queue.schedule_after(rng.below(million), 0, tag: paused)
    queue.pause(paused)
    queue.resume(paused)
    queue.shift(paused, 0)
    if queue.paused_since(paused) != 0 or queue.held() != held + step + 1 {
      panic("a pause was lost")
    }

    queue.schedule_after(5, 0, tag: running)
    queue.move(running, queue.now() + 10)
    queue.pause(running)
    queue.shift(running, 1)
    queue.resume(running)
    if queue.events_of(running).size != queue.stats().size { panic("a held event was counted") }
    stall(edit queue, 1, none)
    queue.cancel(running)
  }

  cpu_time() - start
}

// A million events are shared among the tags, and each call is made for every tag in turn.
fn compare_with_shifting(tags: Int) {
  var rng = random.new(1), queue = CalendarQueue<Int>()
  for i in 0..million { queue.schedule(rng.below(1000 * million), i, tag: i % tags) }

  usual = cost_for_each(tags, tag => queue.shift(tag, 1))
  expect_alike("listing", cost_for_each(tags, tag => queue.events_of(tag).size), usual)
  expect_alike("pausing", cost_for_each(tags, tag => queue.pause(tag)), usual)
  expect_alike("listing if held", cost_for_each(tags, tag => queue.events_of(tag).size), usual)
  expect_alike("shifting if held", cost_for_each(tags, tag => queue.shift(tag, 1)), usual)
  expect_alike("resuming", cost_for_each(tags, tag => queue.resume(tag)), usual)
}

fn cost_for_each<E>(tags: Int, count_of: fn(Tag) -> Int fails E) -> Int fails E {
  start = cpu_time()
  for tag in 0..tags {
    if count_of(tag) != million / tags { panic("a call missed some of a tag's events") }
  }

  cpu_time() - start
}

// Two jobs are due at each of the next thousand beats of a clock.
fn cost_of_period(period: Int) -> Int {
  var queue = CalendarQueue<Int>()
  for job in 0..2000 { queue.schedule(job / 2 * period, job) }

  start = cpu_time()
  for job in 0..100_000 {
    _ = queue.pop()
    queue.schedule_after(1000 * period, job)
  }

  cpu_time() - start
}

// Many jobs have the same distant deadline. Meanwhile one loop after another has to be stopped.
fn cost_of_stalls(deadlines: Int) -> Int {
  var queue = CalendarQueue<Int>(round_limit: 10)
  for job in 0..deadlines { queue.schedule(1_000_000_000, job, tag: job) }

  start = cpu_time()
  for _ in 0..10_000 { stall(edit queue, 1, deadlines) }
  cpu_time() - start
}

// Starts a loop, runs the queue until that stalls, and cancels it.
fn stall(edit queue: CalendarQueue<Int>, delay: Int, tag: Tag?) {
  queue.schedule_after(delay, looping, tag: tag)
  while (queue.pop() catch _ { none }) is some(event) {
    if event.value == looping { queue.schedule_after(0, looping, tag: tag) }
  }

  queue.cancel_instant()
}

// Draws a load, and a backlog of later events that it never touches. The two together should cost
// about as much as they do apart.
fn try_with_backlog(seed: Int, calls: [Call]) {
  var rng = random.new(seed)
  backlog = draw_backlog(edit rng)
  load = List.filled_by(1 + rng.below(5), _ => draw_burst(edit rng, calls))
  apart = cost_of_calls(backlog, []) + cost_of_calls([], load)
  expect_alike("load {seed} with its backlog", cost_of_calls(backlog, load), apart)
}

data Booking { time: Int, tag: Tag? }

// Many calls of one kind, for evenly spaced times and tags.
data CallBurst { call: Call, size: Int, delay: Int, gap: Int, tag_step: Int }

type Call =
  | schedule
  | schedule_tagged
  | cancel
  | move
  | shift
  | pop
  | stall
  | stall_tagged
  | interrupt

// No load gets as far as 2^42.
fn draw_backlog(edit rng: random.Rng) -> List<Booking> {
  (start, spread) = (1 << rng.between(42, 50), 1 << rng.below(40))
  (is_shuffled, tags) = (rng.below(2) == 0, rng.choice([0, 0, 1, backlog_size]) else 0)
  List.filled_by(backlog_size, i => Booking {
    time: start + if is_shuffled { rng.below(spread) } else { i * spread / backlog_size },
    tag: if tags > 0 { -1 - i % tags } else { none },
  })
}

fn draw_burst(edit rng: random.Rng, calls: [Call]) -> CallBurst {
  CallBurst {
    call: calls[rng.below(calls.size)],
    size: 1 + rng.below(1 << rng.below(11)),
    delay: 1 + rng.below(1 << rng.below(20)),
    gap: rng.below(1 << rng.below(14)),
    tag_step: rng.choice([0, 1, 1, 7919]) else 1,
  }
}

// The load's bursts come round again and again, and each time their events all leave. The cost
// includes booking the backlog and popping it.
fn cost_of_calls(backlog: [Booking], load: [CallBurst]) -> Int {
  start = cpu_time()
  var queue = CalendarQueue<Int>(round_limit: 2)
  for booking in backlog { queue.schedule(booking.time, 0, tag: booking.tag) }

  for _ in 0..calls_in_a_load / max(load.sum(burst => burst.size), 1) {
    for burst in load { burst.run(edit queue, backlog.size) }
    while queue.size() > backlog.size { _ = queue.pop() }
  }

  while queue.pop() is not none {}
  cpu_time() - start
}

fn CallBurst.run(self, edit queue: CalendarQueue<Int>, waiting: Int) {
  for i in 0..@size {
    (delay, tag) = (@delay + i * @gap, i * @tag_step)

    // A burst for one tag would take the square of its size to move that group each time.
    is_new_tag = i == 0 or @tag_step > 0
    match @call {
      :schedule => queue.schedule_after(delay, 0)
      :schedule_tagged => queue.schedule_after(delay, 0, tag: tag)
      :cancel => _ = queue.cancel(tag)
      :move => if is_new_tag { _ = queue.move(tag, queue.now() + delay) }
      :shift => if is_new_tag { _ = queue.shift(tag, delay) }
      :pop => if queue.size() > waiting { _ = queue.pop() }
      :stall => stall(edit queue, @delay, none)
      :stall_tagged => stall(edit queue, @delay, tag)
      :interrupt => if is_new_tag {
        queue.pause(tag)
        queue.schedule_after(delay, 0, tag: tag)
        queue.resume(tag)
      }
    }
  }
}

// The margin is wide, since caches and other programs affect the times. A slip that this is meant
// to catch costs hundreds of times as much.
fn expect_alike(what: Str, cost: Int, usual: Int) { expect_within(30, what, cost, usual) }
