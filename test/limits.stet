// Goes past the limits that only large or long runs reach, beside the plain queue.
import calendar_queue { Phase }
import random
import ./plain/pair { Pair }

fn main() {
  more_crowds_than_a_link_can_number()
  more_groups_than_a_home_can_count()
  more_weeks_than_a_visit_can_tell_apart(300, 600_000)
  more_weeks_than_a_visit_can_tell_apart(1_100_000, 2_000_000)
}

// A link has room for 524,288 numbers. A tagged tie closes each crowd, since few may be open.
fn more_crowds_than_a_link_can_number() {
  var pair = Pair()
  for time in 1..=530_000 {
    for _ in 0..3 { pair.run(:schedule(time, 0, none)) }
    pair.run(:schedule(time, 0, time))
    pair.run(:cancel(time))
  }

  pair.drain()
}

// A home counts up to 15 groups. These tags share one while there are 7, 13, 31, 61 or 127 homes.
fn more_groups_than_a_home_can_count() {
  var pair = Pair(), rng = random.new(1)
  for step in 0..200_000 {
    tag = 7 * 13 * 31 * 61 * 127 * rng.below(40)
    delay = 1 + rng.below(1_000_000)
    is_filling = step / 500 % 2 == 0
    pair.run(match rng.below(if is_filling { 8 } else { 4 }) {
      0 => :pop
      1 => :cancel(tag)
      2 => :move(tag, pair.real.now() + delay)
      3 => :shift(tag, delay)
      else => :schedule(delay, 0, tag)
    })
  }

  pair.drain()
}

// Visits are counted in a cycle of 16,384. A small queue goes round it many times, and a large one
// has so many weeks in a year that they're counted in larger units. Timers are set again for both
// earlier and later times, so only some can reuse their stale homes.
fn more_weeks_than_a_visit_can_tell_apart(size: Int, steps: Int) {
  var pair = Pair(), rng = random.new(2)
  for tag in 0..size { pair.run(:schedule(rng.below(size << 10), 0, tag)) }

  for _ in 0..steps / 4 {
    (tag, delay) = (rng.below(size), rng.below(size << rng.between(6, 16)))
    pair.run(:cancel(tag))
    pair.run(:schedule(delay, Phase(rng.below(2)), tag))
    pair.run(:move(rng.below(size), pair.real.now() + delay))
    if pair.real.peek()?.tag is some(due) { pair.run(:schedule(delay, 0, due)) }
    pair.run(:pop)
  }

  pair.drain()
}
