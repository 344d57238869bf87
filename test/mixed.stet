// Runs long mixtures of every call, with values that own memory, on queues too large for the plain
// list in tests/model.tests. The checksum comes from the package before it was tuned.
import calendar_queue { CalendarQueue, Event, Phase }
import random

const expected: u64 = 0x0c57_3d86_978c_20e9

fn main() {
  var checksum: u64 = 0
  for seed in 0..12 { checksum = checksum *% 31 +% run(seed) }
  if checksum != expected { panic("the checksum is {checksum.hex(16)}") }
}

type Run { queue: CalendarQueue<Text>, rng: random.Rng, checksum: u64 = 0 }

// What the calls are like for a while.
data Season { size: Int, spread: Int, grain: Int, phases: Int, tags: Int, stride: Int, tagged: Int }

fn run(seed: Int) -> u64 {
  start = [0, -5000, Int.min_value(), Int.max_value() - (1 << 40)][seed % 4]
  var run = Run { queue: CalendarQueue<Text>(start, 5), rng: random.new(seed) }
  for _ in 0..8 {
    season = run.choose_season()
    for _ in 0..2000 + 5 * season.size { run.step(season) }
    run.check_stats()
  }

  while not run.queue.is_empty() { run.pop() }
  run.checksum
}

fn Run.choose_season(edit self) -> Season {
  size = 1 << @rng.below(17)
  Season {
    size,
    spread: 1 << @rng.below(30),
    grain: @rng.choice([1, 1, 10, 1 << 20]) else 1,
    phases: @rng.choice([1, 4, 65_536]) else 1,
    tags: 1 + size / (1 << @rng.below(4)),
    stride: @rng.choice([1, 1, 1, -3, 1 << 32, 8191 * 127]) else 1,
    tagged: @rng.choice([0, 2, 50, 100]) else 0,
  }
}

fn Run.step(edit self, season: Season) {
  tag = season.stride * @rng.below(season.tags)
  floor = if @rng.below(2) == 0 { 0 } else { season.spread }
  delay = if @rng.below(6) == 0 { 0 } else { season.grain * (floor + @rng.below(season.spread)) }
  @call(season, tag, delay) catch _ { @note(-1) }
  @note(@queue.size())
  @note(@queue.peek()?.arrival else -1)
}

fn Run.call(edit self, season: Season, tag: Int, delay: Int) {
  phase = Phase(@rng.below(season.phases))
  if @rng.below(2 * season.size) >= @queue.size() {
    is_tagged = @rng.below(100) < season.tagged
    @queue.schedule_after(delay, "{@checksum}", phase, if is_tagged { tag } else { none })
    return
  }

  match @rng.below(1000) {
    0 => @note_all(@queue.cancel_instant())
    1..=20 => @note_all(@queue.cancel(tag))
    21..=120 => {
      @note_all(@queue.cancel(tag))
      @queue.schedule_after(delay, "reset", phase, tag)
    }
    121..=300 => @note(@queue.move(tag, @queue.now().checked_add(delay) else Int.min_value()))
    301..=350 => @note(@queue.shift(tag, delay - season.spread / 4))
    else => @pop()
  }
}

fn Run.pop(edit self) {
  event = @queue.pop() catch stall {
    @note_all(stall.circulating)
    @note_all(@queue.cancel_instant())
    return
  }

  if event is some(popped) { @note_all([popped]) }
}

// The layout may differ from the old one, so the buckets are compared with a copy's events.
fn Run.check_stats(self) {
  stats = @queue.stats()
  var sizes = List.filled(stats.bucket_count(), 0), rest = copy @queue
  while not rest.is_empty() {
    events = (rest.pop().map(event => [event].list()) else []) catch _ { rest.cancel_instant() }
    for event in events {
      sizes[event.time.floor_div(stats.bucket_width).floor_mod(sizes.size)] += 1
    }
  }

  if sizes != stats.bucket_sizes { panic("the buckets are miscounted") }
}

fn Run.note_all(edit self, events: [Event<Text>]) {
  for event in events {
    for n in [event.time, Int(event.round), Int(event.phase), event.arrival, event.tag else -7] {
      @note(n)
    }

    for byte in event.value.bytes { @note(byte) }
  }
}

fn Run.note(edit self, n: Int) {
  @checksum = (@checksum ^ u64.wrap(n)).rotate_left(5) *% 0x9e37_79b9
}
