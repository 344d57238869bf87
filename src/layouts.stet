// The shape of the calendar: how long a day is, and which bucket each day falls in.

// Both measures are powers of two, so that filing a slot takes a shift and a mask and no
// division. They're kept as exponents, up to the largest power that an Int holds.
pub type Exponent = Int where 0 <= it <= 62

// The days of a week are opened together, and cut into minutes. A week has at most 4,096 of those,
// so that two levels of 64-bit words can say which are busy.
pub const max_days_per_week = 16
const minutes_per_day_bits = 8

pub data Layout { width_bits: Exponent, count_bits: Exponent }

// The number of ticks in a day.
pub fn Layout.width(self) -> Int { 1 << @width_bits }

// The number of buckets, which is the number of days in a year.
pub fn Layout.bucket_count(self) -> Int { 1 << @count_bits }

pub fn Layout.day_of(self, time: Int) -> Int { time >> @width_bits }

pub fn Layout.bucket_of(self, day: Int) -> Int {
  claim 0 <= result < @bucket_count()

  day & (@bucket_count() - 1)
}

pub fn Layout.bucket_for(self, time: Int) -> Int { @bucket_of(@day_of(time)) }

// A week is at most a quarter of the year, and no longer than an Int can say.
pub fn Layout.week_bits(self) -> Exponent {
  days_bits = (@count_bits - 2).clamp(0, max_days_per_week.trailing_zeros())
  min(@width_bits + days_bits, 62)
}

// The bits of a time that give its place in the week.
pub fn Layout.week_mask(self) -> Int { (1 << @week_bits()) - 1 }

pub fn Layout.days_per_week(self) -> Size { 1 << (@week_bits() - @width_bits) }

pub fn Layout.weeks_per_year(self) -> Int { 1 << (@count_bits - (@week_bits() - @width_bits)) }

// The smallest rings have fewer minutes, so that they're quick to make.
pub fn Layout.minute_bits(self) -> Exponent {
  max(@width_bits - min(minutes_per_day_bits, @count_bits + 3), 0)
}

pub fn Layout.minutes_per_week(self) -> Size { 1 << (@week_bits() - @minute_bits()) }

// The claims are written in these terms.

pub spec fn Layout.week_of(self, time: Int) -> Int { time >> @week_bits() }

pub spec fn Layout.is_week_end(self, time: Int) -> Bool { time == time | @week_mask() }

pub spec fn Layout.days_bits(self) -> Int { @week_bits() - @width_bits }

// The number of weeks in a year.
pub spec fn Layout.year(self) -> Int {
  claim result >= 1 and result == @weeks_per_year()

  1 << (@count_bits - @days_bits())
}

// The number of the next week in which a bucket is opened, after the one that has this end.
pub spec fn Layout.next_opening(self, bucket: Int, week_end: Int) -> Int {
  opaque

  claim @week_of(week_end) < result <= @week_of(week_end) + @year()

  next_like(bucket >> @days_bits(), @week_of(week_end), @year())
}

// Whether a bucket will be opened no later than a time's week.
pub spec fn Layout.is_in_time(self, bucket: Int, week_end: Int, time: Int) -> Bool {
  opaque

  claim if result { time > week_end }

  @next_opening(bucket, week_end) <= @week_of(time)
}

pub proof fn own_bucket_is_in_time(layout: Layout, week_end: Int, time: Int) {
  require Int.min_value() <= week_end < time <= Int.max_value(), layout.is_week_end(week_end)
  claim layout.is_in_time(layout.bucket_for(time), week_end, time)

  week_follows(layout.week_bits(), week_end)
  prove layout.week_of(week_end) < layout.week_of(time)
  bucket_gives_week(layout, time)
  next_like_is_first(layout.week_of(time), layout.week_of(week_end), layout.year())
}

pub proof fn later_is_in_time(layout: Layout, bucket: Int, week_end: Int, time: Int, later: Int) {
  require layout.is_in_time(bucket, week_end, time), time <= later
  claim layout.is_in_time(bucket, week_end, later)
}

// Starting the next week changes nothing for the buckets that it doesn't open.
pub proof fn others_keep_their_opening(layout: Layout, bucket: Int, week_end: Int, next_end: Int) {
  spec monday = layout.bucket_for(week_end + 1)

  require Int.min_value() <= week_end < Int.max_value(), layout.is_week_end(week_end)
  require next_end == (week_end + 1) | layout.week_mask()
  require 0 <= bucket < layout.bucket_count()
  require not (monday <= bucket < monday + layout.days_per_week())

  claim layout.next_opening(bucket, next_end) == layout.next_opening(bucket, week_end)

  week_follows(layout.week_bits(), week_end)
  bucket_gives_week(layout, week_end + 1)
  week_has_its_days(layout, bucket, week_end)
  next_like_stays(bucket >> layout.days_bits(), layout.week_of(week_end), layout.year())
}

// A week's buckets don't run past the end of the ring.
pub proof fn weeks_fill_the_year(layout: Layout, monday: Int, week_end: Int) {
  spec days = layout.days_per_week()

  require Int.min_value() <= week_end < Int.max_value(), layout.is_week_end(week_end)
  require monday == layout.bucket_for(week_end + 1)

  claim monday + days <= layout.bucket_count() by bits
}

// The first week after `now` that has this place in the year.
spec fn next_like(place: Int, now: Int, year: Int) -> Int {
  opaque

  require year >= 1
  claim now < result <= now + year

  now + 1 + (place - now - 1).floor_mod(year)
}

proof fn next_like_is_first(week: Int, now: Int, year: Int) {
  require year >= 1, now < week
  claim next_like(week.floor_mod(year), now, year) <= week
}

proof fn next_like_stays(place: Int, now: Int, year: Int) {
  require 0 <= place < year, place != (now + 1).floor_mod(year)
  claim next_like(place, now + 1, year) == next_like(place, now, year)
}

proof fn week_follows(bits: Exponent, end: Int) {
  require Int.min_value() <= end < Int.max_value(), end == end | ((1 << bits) - 1)
  claim (end + 1) >> bits == (end >> bits) + 1 by bits
  claim ((end + 1) | ((1 << bits) - 1)) >> bits == (end >> bits) + 1 by bits
}

proof fn bucket_gives_week(layout: Layout, time: Int) {
  require Int.min_value() <= time <= Int.max_value()
  claim layout.bucket_for(time) >> layout.days_bits()
    == layout.week_of(time).floor_mod(layout.year())

  prove layout.bucket_for(time) >> layout.days_bits()
    == layout.week_of(time) & (layout.year() - 1) by bits
}

proof fn week_has_its_days(layout: Layout, bucket: Int, week_end: Int) {
  spec monday = layout.bucket_for(week_end + 1)

  require Int.min_value() <= week_end < Int.max_value(), layout.is_week_end(week_end)
  require 0 <= bucket < layout.bucket_count()

  claim 0 <= bucket >> layout.days_bits() < layout.year() by bits
  claim if bucket >> layout.days_bits() == monday >> layout.days_bits() {
    monday <= bucket < monday + layout.days_per_week()
  } by {
    prove monday & (layout.days_per_week() - 1) == 0 by bits
  }
}

// Two shifts to the right are the same as one by their sum.
pub proof fn shifts_add(n: Int, a: Exponent, b: Exponent) {
  require Int.min_value() <= n <= Int.max_value(), a + b <= 62
  claim (n >> a) >> b == n >> (a + b) by bits
}
