// The shape of the calendar: how long a day is, and which bucket each day falls in.

// Both measures are powers of two, so that filing a ticket takes a shift and a mask and no
// division. They're kept as exponents, up to the largest power that an Int holds.
pub type Exponent = Int where 0 <= it <= 62

// The days of a week are opened together, and cut into minutes. A week has at most 4,096 of those,
// so that two levels of 64-bit words can say which are busy.
pub const max_days_per_week = 16
const minutes_per_day_bits = 8

pub data Layout { width_bits: Exponent, count_bits: Exponent }

// The number of ticks in a day.
pub fn Layout.width(self) -> Int { 1 << @width_bits }

// The number of buckets, which is the number of days in a year.
pub fn Layout.bucket_count(self) -> Int { 1 << @count_bits }

pub fn Layout.day_of(self, time: Int) -> Int { time >> @width_bits }

pub fn Layout.bucket_of(self, day: Int) -> Int {
  claim 0 <= result < @bucket_count()

  day & (@bucket_count() - 1)
}

pub fn Layout.bucket_for(self, time: Int) -> Int { @bucket_of(@day_of(time)) }

// A week is at most a quarter of the year, and no longer than an Int can say.
pub fn Layout.week_bits(self) -> Exponent {
  days_bits = (@count_bits - 2).clamp(0, max_days_per_week.trailing_zeros())
  min(@width_bits + days_bits, 62)
}

// The bits of a time that give its place in the week.
pub fn Layout.week_mask(self) -> Int { (1 << @week_bits()) - 1 }

pub fn Layout.days_per_week(self) -> Size { 1 << (@week_bits() - @width_bits) }

pub fn Layout.weeks_per_year(self) -> Size { @bucket_count() >> (@week_bits() - @width_bits) }

// The smallest rings have fewer minutes, so that they're quick to make.
pub fn Layout.minute_bits(self) -> Exponent {
  max(@width_bits - min(minutes_per_day_bits, @count_bits + 3), 0)
}

pub fn Layout.minutes_per_week(self) -> Size { 1 << (@week_bits() - @minute_bits()) }
