// Says, in the few bits that a link has spare, when the ring will come to a stale slot.
//
// That's always within a year. So it's enough to keep the number of its week modulo a longer cycle.
// If a year has too many weeks for that, they're counted in larger units, and rounded up.
import ./layouts { Exponent, Layout }

const cycle_bits = 14
const cycle = 1 << cycle_bits

pub type Visit = Int where 0 <= it < 2 * cycle

pub const not_stale: Visit = 0
pub const unknown_visit: Visit = 1

pub type Visits { week_bits: Exponent, unit_bits: Exponent, weeks_per_year: Int }
  claim @week_bits <= @unit_bits and @weeks_per_year >= 1

pub fn Visits.new(layout: Layout) -> Visits {
  week_bits = layout.week_bits()
  unit_bits = (layout.width_bits + layout.count_bits - (cycle_bits - 1)).clamp(week_bits, 62)
  Visits { week_bits, unit_bits, weeks_per_year: layout.weeks_per_year() }
}

// The latest visit to the slot of an event that's after the present week. It's by the event's own
// week, and also within a year.
pub inline fn Visits.latest(self, week_end: Int, time: Int) -> Visit {
  proved require @has_long_weeks() and week_end <= time
  claim result == cycle + @latest_unit(week_end, time).floor_mod(cycle)

  week = week_end >> @week_bits
  weeks_between = min((time >> @week_bits) - week, @weeks_per_year) - 1
  unit = ((week + weeks_between) >> (@unit_bits - @week_bits)) + 1
  cycle | (unit & (cycle - 1))
}

// Whether a visit that's still to come is no later than a time's week.
pub inline fn Visits.is_in_time(self, visit: Visit, week_end: Int, time: Int) -> Bool {
  proved require @has_long_weeks()

  unit = week_end >> @unit_bits
  visit >= cycle and time >> @unit_bits >= unit + ((visit - (unit & (cycle - 1))) & (cycle - 1))
}

// The claims are written in these terms.

// With a week of one tick, the distance between two weeks might not fit in an Int.
pub spec fn Visits.has_long_weeks(self) -> Bool { @week_bits >= 1 }

pub spec fn Visits.latest_unit(self, week_end: Int, time: Int) -> Int {
  week = week_end >> @week_bits
  last = week + min((time >> @week_bits) - week, @weeks_per_year) - 1
  (last >> (@unit_bits - @week_bits)) + 1
}

pub spec fn is_known(visit: Visit) -> Bool { visit >= cycle }

// Whether a bucket will be opened by the time that a visit gives.
pub spec fn is_kept(visit: Visit, layout: Layout, bucket: Int, week_end: Int) -> Bool {
  opaque

  visits = Visits(layout)
  now = week_end >> visits.unit_bits
  unit = now + ((visit - now) & (cycle - 1))
  layout.next_opening(bucket, week_end) <= unit << (visits.unit_bits - visits.week_bits)
}

pub proof fn latest_is_kept(layout: Layout, bucket: Int, week_end: Int, time: Int) {
  require Int.min_value() <= week_end, time <= Int.max_value()
  require layout.is_in_time(bucket, week_end, time), Visits(layout).has_long_weeks()
  claim if Visits(layout).latest(week_end, time) returns visit {
    is_kept(visit, layout, bucket, week_end)
  }

  // The noted unit starts no sooner than the bucket is opened. It's less than a cycle ahead, so it
  // can be read back from its remainder.
  visits = Visits(layout)
  finer_bits = visits.unit_bits - visits.week_bits
  week = layout.week_of(week_end)
  last = week + min(layout.week_of(time) - week, layout.year()) - 1
  unit = (last >> finer_bits) + 1
  now = week_end >> visits.unit_bits
  prove layout.next_opening(bucket, week_end) <= last + 1 <= unit << finer_bits
  layouts.shifts_add(week_end, visits.week_bits, finer_bits)
  layouts.shifts_add(time, visits.week_bits, finer_bits)
  prove now < unit
  if visits.unit_bits == 62 {
    prove last >> finer_bits <= time >> 62
  } else {
    prove layout.year() <= (cycle / 2) << finer_bits
    prove last >> finer_bits <= now + cycle / 2
  }

  prove unit == visits.latest_unit(week_end, time)
  prove now + ((cycle + unit.floor_mod(cycle) - now) & (cycle - 1)) == unit
}

// However often the cycle has come round, a stale slot is never reused for a time before its visit.
pub proof fn reuse_is_in_time(visit: Visit, layout: Layout, bucket: Int, week_end: Int, time: Int) {
  require Visits(layout).has_long_weeks()
  require is_kept(visit, layout, bucket, week_end), Visits(layout).is_in_time(visit, week_end, time)
  claim layout.is_in_time(bucket, week_end, time)

  // The visit's unit is no later than the time's, so it starts no later than the time's week.
  visits = Visits(layout)
  finer_bits = visits.unit_bits - visits.week_bits
  now = week_end >> visits.unit_bits
  unit = now + ((visit - now) & (cycle - 1))
  layouts.shifts_add(time, visits.week_bits, finer_bits)
  prove unit <= layout.week_of(time) >> finer_bits
  prove unit << finer_bits <= layout.week_of(time)
}

pub proof fn visit_stays_kept(
  visit: Visit,
  layout: Layout,
  bucket: Int,
  week_end: Int,
  later: Int,
) {
  require is_kept(visit, layout, bucket, week_end), week_end <= later
  require layout.next_opening(bucket, later) == layout.next_opening(bucket, week_end)
  claim is_kept(visit, layout, bucket, later)
}
