// Runs long mixtures of every call beside the plain queue, at sizes that are too large for the list
// in tests/model.tests.
import calendar_queue { Phase, ReactionLimit }
import random
import ./plain/pair { Pair }

fn main() {
  for seed in 0..12 { run(seed, 10_000_000) }
  for seed, reaction_limit in [1, 10, 100, 3000] { run(seed, reaction_limit) }
  for seed in 12..20 {
    run(seed, if seed < 16 { 10_000_000 } else { 100 }, is_pausing: true)
  }

  for seed in 20..28 {
    run(seed, if seed < 24 { 10_000_000 } else { 10 }, is_pausing: true, is_advancing: true)
  }
}

type Run { pair: Pair, rng: random.Rng }

// What the calls are like for a while.
data Season { size: Int, spread: Int, grain: Int, phases: Int, tags: Int, stride: Int, tagged: Int }

fn run(
  seed: Int,
  reaction_limit: ReactionLimit,
  is_pausing: Bool = false,
  is_advancing: Bool = false,
) {
  start = [0, -5000, Int.min_value(), Int.max_value() - (1 << 40)][seed % 4]
  var run = Run { pair: Pair(start, reaction_limit: reaction_limit), rng: random.new(seed) }
  for _ in 0..8 {
    season = run.choose_season()
    for _ in 0..2000 + 5 * season.size {
      run.step(season)
      if is_pausing { run.interrupt(season) }
      if is_advancing { run.advance() }
    }

    run.pair.compare_stats()
  }

  run.pair.drain()
}

fn Run.choose_season(edit self) -> Season {
  size = 1 << @rng.below(17)
  Season {
    size,
    spread: 1 << @rng.below(30),
    grain: @rng.choice([1, 1, 10, 1 << 20]) else 1,
    phases: @rng.choice([1, 4, 65_536]) else 1,
    tags: 1 + size / (1 << @rng.below(4)),
    stride: @rng.choice([1, 1, 1, -3, 1 << 32, 8191 * 127]) else 1,
    tagged: @rng.choice([0, 2, 50, 100]) else 0,
  }
}

fn Run.step(edit self, season: Season) {
  tag = season.stride * @rng.below(season.tags)
  floor = if @rng.below(2) == 0 { 0 } else { season.spread }
  delay = if @rng.below(6) == 0 { 0 } else { season.grain * (floor + @rng.below(season.spread)) }
  phase = Phase(@rng.below(season.phases))
  if @rng.below(2 * season.size) >= @pair.real.size() {
    is_tagged = @rng.below(100) < season.tagged
    @pair.run(:schedule(delay, phase, if is_tagged { tag } else { none }))
    return
  }

  match @rng.below(1000) {
    0 => @pair.run(:cancel_instant)
    1..=20 => @pair.run(:cancel(tag))
    21..=120 => {
      @pair.run(:cancel(tag))
      @pair.run(:schedule(delay, phase, tag))
    }
    121..=300 => @pair.run(:move(tag, @pair.real.now().checked_add(delay) else Int.min_value()))
    301..=350 => @pair.run(:shift(tag, delay - season.spread / 4))
    else => @pair.run(:pop)
  }
}

// A tag is resumed more often than it's paused, so about a third of them are paused at a time.
fn Run.interrupt(edit self, season: Season) {
  tag = season.stride * @rng.below(season.tags)
  match @rng.below(10) {
    0 => @pair.run(:pause(tag))
    1..=3 => @pair.run(:resume(tag))
    4 => @pair.run(:look(tag))
    else => {}
  }
}

// Sets the clock to the next event's time or part of the way there, or tries to go too far or back.
fn Run.advance(edit self) {
  now = @pair.real.now()
  next = @pair.real.peek()?.time else now
  match @rng.below(16) {
    0 => @pair.run(:advance_to(next))
    1..=2 => @pair.run(:advance_to(now + ((next - now) >> @rng.between(1, 8))))
    3 => @pair.run(:advance_to(next.checked_add(1) else next))
    4 => @pair.run(:advance_to(now.checked_sub(1) else now))
    else => {}
  }
}
