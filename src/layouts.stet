// The shape of the calendar: how long a day is, and which bucket each day falls in.

// Both measures are powers of two, so that filing a ticket takes a shift and a mask and no
// division. They're kept as exponents, up to the largest power that an Int holds.
pub type Exponent = Int where 0 <= it <= 62

pub data Layout { width_bits: Exponent, count_bits: Exponent }

// The number of ticks in a day.
pub fn Layout.width(self) -> Int { 1 << @width_bits }

// The number of buckets, which is the number of days in a year.
pub fn Layout.bucket_count(self) -> Int { 1 << @count_bits }

pub fn Layout.day_of(self, time: Int) -> Int { time >> @width_bits }

pub fn Layout.bucket_of(self, day: Int) -> Int {
  claim 0 <= result < @bucket_count()

  day & (@bucket_count() - 1)
}

pub fn Layout.bucket_for(self, time: Int) -> Int { @bucket_of(@day_of(time)) }
