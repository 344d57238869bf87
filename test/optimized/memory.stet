// Runs loads that should need little memory, and checks their peaks. A peak never falls, so each
// load gets a process of its own, whose arguments are its name and any seed.
//
// These are the peaks of a program that uses `unix` and `exec`, and some limits depend on that. One
// that imports only the package can take tens of megabytes more for the same load, and
// test/large_values.sh measures that kind.
import calendar_queue { CalendarQueue, Phase, Tag }
import exec
import random
import unix { Process }

const megabyte = 1_000_000

// The loads that aren't drawn. Only slow/memory.sh runs the slow ones.
table Load                 | is_slow: Bool {
  small_batches            | false
  large_batches            | true
  pairs_among_small_crowds | false
  pairs_among_large_crowds | false
  two_to_a_tag             | false
  too_many_ties_at_once    | false
  stall_with_two_to_a_tag  | true
}

// A drawn load has this many turns, each of this many ticks.
const turns = 1000
const turn_ticks = 10_000

fn main() {
  match Env.args() {
    [] => {
      for load in Load.all.filter(load => not load.is_slow) { run_apart([load.name]) }
      for seed in 2..=99 { run_apart(["drawn_with_tags", "{seed}"]) }
      for seed in 102..=179 { run_apart(["drawn_with_large_values", "{seed}"]) }
    }
    ["slow"] => for load in Load.all.filter(load => load.is_slow) { run_apart([load.name]) }
    [name] if Load.from_name("{name}") is some(load) => run(load)
    ["drawn_with_tags", text] if text.to_int() is some(seed) =>
      try_drawn_load(seed, 0, 8, [:by_turn, :by_turn, :by_turn, :fixed, :by_event])
    ["drawn_with_large_values", text] if text.to_int() is some(seed) =>
      try_drawn_load(seed, [0; 32], 256, List.filled(7, Tags.untagged) + [:by_turn])
    else =>
      panic("usage: memory [slow | LOAD | drawn_with_tags SEED | drawn_with_large_values SEED]")
  }
}

fn run_apart(arguments: List<Text>) {
  :ok(path) = Process.program_path() else panic("the script can't find itself")
  _ = exec.output(exec.any_program(path, arguments))
}

fn run(load: Load) {
  match load {
    :small_batches => machines_take_turns(1000)
    :large_batches => machines_take_turns(10_000)
    :pairs_among_small_crowds => pairs_wait_among_crowds(1000)
    :pairs_among_large_crowds => pairs_wait_among_crowds(2000)
    :two_to_a_tag => two_to_a_tag()
    :too_many_ties_at_once => too_many_ties_at_once()
    :stall_with_two_to_a_tag => stall_with_two_to_a_tag()
  }
}

// Each machine has two standing events under its tag, and works through one batch of jobs.
fn machines_take_turns(batch: Int) {
  var queue = CalendarQueue<Int>()
  for machine in 0..10_000 {
    for time in [1_000_000_000, 2_000_000_000] { queue.schedule(time + machine, 0, tag: machine) }
  }

  for machine in 0..10_000 {
    for delay in 1..=batch { queue.schedule_after(delay, 0, tag: machine) }
    for job in 1..=batch {
      if queue.pop()?.time != machine * batch + job { panic("a job left at the wrong time") }
    }
  }

  if queue.now() != 10_000 * batch or queue.size() != 20_000 { panic("the batches ended wrongly") }
  if queue.cancel(7).map(event => event.time) != [1_000_000_007, 2_000_000_007] {
    panic("a machine lost its standing events")
  }

  expect_peak("batches of {batch}", 20 * megabyte)
}

// Each step books two large values for much later, and many for the next tick.
fn pairs_wait_among_crowds(crowd: Int) {
  var queue = CalendarQueue<[Int; 32]>()
  for step in 1..=20_000 {
    for _ in 0..2 { queue.schedule_after(1000, [step; 32], phase: 1) }
    for _ in 0..crowd { queue.schedule_after(1, [step; 32]) }
    pop_before(edit queue, step + 1)
  }

  if queue.now() != 20_000 or queue.size() != 1998 { panic("the steps ended wrongly") }
  expect_peak("pairs among crowds of {crowd}", 20 * megabyte)
}

// The limits of these three loads are README.md's figures.
fn two_to_a_tag() {
  var rng = random.new(1), queue = CalendarQueue<Int>()
  for i in 0..1_200_000 { queue.schedule(rng.below(1_000_000_000), i, tag: i / 2) }
  expect_peak("two events to a tag", queue.size() * (8 + 270))
}

fn too_many_ties_at_once() {
  var rng = random.new(1), queue = CalendarQueue<Int>()
  for i in 0..10_000_000 { queue.schedule(rng.below(10_000), i) }
  expect_peak("10,000 ties", queue.size() * (8 + 50))
}

fn stall_with_two_to_a_tag() {
  var queue = CalendarQueue<Int>(), tag = 0
  queue.schedule(5, 0)
  while (queue.pop() catch _ { none }) is not none {
    for _ in 0..2 { queue.schedule_after(0, 0, tag: tag) }
    tag += 1
  }

  if queue.size() != 10_000_001 { panic("a loop stalled at the wrong size") }
  expect_peak("a stall with two reactions to a tag", 3000 * megabyte)
}

// Some events that are booked at the start of each turn, and how they end.
data Batch { size: Int, turns_ahead: Int, gap: Int, phase: Phase, tags: Tags, fate: Fate }

// The whole turn may share a tag, or every turn may, or each event may have its own.
type Tags = untagged | by_turn | fixed | by_event

type Fate = popped | canceled | shifted | interrupted | canceled_while_held

// Draws a load in which a few events stay for many turns, while many come and go. Its memory has to
// follow the most events that it has had at once, and not the number that have left.
fn try_drawn_load<T: Owned + Copy>(seed: Int, value: T, value_bytes: Int, tags: [Tags]) {
  var rng = random.new(seed), queue = CalendarQueue<T>(), most = 0
  standing = Batch { ..draw_batch(edit rng, 4, tags), turns_ahead: turns, fate: :popped }
  var batches = List.filled_by(1 + rng.below(2), _ => draw_batch(edit rng, 2000, tags)) + [standing]
  dwindles = rng.below(3) == 0
  rng.shuffle(edit batches)

  for turn in 0..turns {
    for batch in batches {
      size = if dwindles { (10 * batch.size).ceil_div(10 + turn) } else { batch.size }
      for i in 0..size {
        delay = batch.turns_ahead * turn_ticks + 1 + i * batch.gap
        queue.schedule_after(delay, value, batch.phase, batch.tag(turn, i))
      }

      most = max(most, queue.size())
      for i in 0..if batch.tags is :by_event { size } else { 1 } {
        if batch.tag(turn, i) is some(tag) { meet_fate(edit queue, batch.fate, tag) }
      }
    }

    end = (turn + 1) * turn_ticks
    pop_before(edit queue, end)
    queue.advance_to(end)
  }

  // This is three times the most that an event should take, and a little for the program itself.
  expect_peak("load {seed}", 4 * megabyte + most * 3 * (value_bytes + 250))
}

fn draw_batch(edit rng: random.Rng, most: Int, tags: [Tags]) -> Batch {
  Batch {
    size: 2 + rng.below(most),
    turns_ahead: 0,
    gap: rng.choice([0, 0, 1]) else 0,
    phase: Phase(rng.below(2)),
    tags: rng.choice(tags) else :untagged,
    fate: if rng.below(2) == 0 { :popped } else { rng.choice(Fate.all) else :popped },
  }
}

fn Batch.tag(self, turn: Int, index: Int) -> Tag? {
  match @tags {
    :untagged => none
    :by_turn => turn
    :fixed => -1 - Int(@turns_ahead > 0)
    :by_event => (turn + 1) * 10_000 + index
  }
}

fn meet_fate<T: Owned>(edit queue: CalendarQueue<T>, fate: Fate, tag: Tag) {
  if fate is :interrupted | :canceled_while_held { queue.pause(tag) }
  if fate is :canceled | :canceled_while_held { _ = queue.cancel(tag) }
  if fate is :shifted { queue.shift(tag, 1) }
  queue.resume(tag)
}

fn pop_before<T: Owned + Copy>(edit queue: CalendarQueue<T>, end: Int) {
  while queue.peek() is some(next) and next.time < end {
    _ = queue.pop() catch _ { panic("a load stalled") }
  }
}

fn expect_peak(what: Str, limit: Int) {
  :ok(_, _, peak) = Process.resource_usage() else panic("the peak of memory isn't known")
  if peak >= limit {
    Log.line("{what} took {peak / megabyte} MB, and should take under {limit / megabyte}")
    panic("a load takes too much memory")
  }
}
