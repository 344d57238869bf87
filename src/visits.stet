// Says, in the few bits that a link has spare, when the ring will come to a stale slot.
//
// That's always within a year. So it's enough to keep the number of its week modulo a longer cycle.
// If a year has too many weeks for that, they're counted in larger units, and rounded up.
import ./layouts { Exponent, Layout }

const cycle_bits = 14
const cycle = 1 << cycle_bits

pub type Visit = Int where 0 <= it < 2 * cycle

pub const not_stale: Visit = 0
pub const unknown_visit: Visit = 1

pub type Visits { week_bits: Exponent, unit_bits: Exponent, weeks_per_year: Size }

pub fn Visits.new(layout: Layout) -> Visits {
  week_bits = layout.week_bits()
  unit_bits = (layout.width_bits + layout.count_bits - (cycle_bits - 1)).clamp(week_bits, 62)
  Visits { week_bits, unit_bits, weeks_per_year: layout.weeks_per_year() }
}

// The latest visit to the slot of an event that's after the present week. It's by the event's own
// week, and also within a year.
pub inline fn Visits.latest(self, week_end: Int, time: Int) -> Visit {
  week = week_end >> @week_bits
  weeks_between = min((time >> @week_bits) - week, @weeks_per_year) - 1
  unit = ((week + weeks_between) >> (@unit_bits - @week_bits)) + 1
  cycle | (unit & (cycle - 1))
}

// Whether a visit that's still to come is no later than a time's week.
pub inline fn Visits.is_in_time(self, visit: Visit, week_end: Int, time: Int) -> Bool {
  unit = week_end >> @unit_bits
  visit >= cycle and time >> @unit_bits >= unit + ((visit - (unit & (cycle - 1))) & (cycle - 1))
}
