// Chooses a layout that suits the number of events and their spacing.
import ./layouts { Exponent, Layout }

// A day should have about 16 to 32 events. The classic calendar queue aims for about three, since
// it keeps each bucket sorted. Here a week's minutes do the sorting, so the ring can be smaller.
const events_per_day_bits = 4
pub const events_per_day = 1 << events_per_day_bits

pub const smallest_layout = Layout { width_bits: 0, count_bits: 3 }

// Whether a layout is one that could be chosen.
pub spec fn is_usable(layout: Layout) -> Bool {
  smallest_layout.count_bits <= layout.count_bits <= 44
}

// The fewest events that a ring may have before it gives up some buckets.
pub fn min_size(layout: Layout) -> Int {
  if layout.count_bits > smallest_layout.count_bits { layout.bucket_count() / 2 } else { 0 }
}

pub fn max_size(layout: Layout) -> Int {
  proved require is_usable(layout)
  claim result >= 0

  layout.bucket_count() * 8
}

// A review may visit every slot, so it waits until several times that many visits have been wasted.
pub fn patience(layout: Layout, slots: Size) -> Int {
  proved require is_usable(layout)

  2 * (slots + layout.bucket_count()) + 256
}

// What it costs to rebuild a ring for the events in front of a backlog, and then to return to that
// backlog and sort some of it again. It's the number of events that would lose as much time by
// going through the agenda, as measured with 30,000 and a million waiting.
pub fn price_of_turning_back(slots: Size, sorted: Size) -> Int { slots + 3 * sorted }

// Whether a width is near enough to the best one that refiling every event wouldn't pay.
pub fn is_close(width_bits: Exponent, best: Exponent) -> Bool { (width_bits - best).abs() <= 1 }

// With no events to go by, the width stays as it is.
pub fn empty_layout(layout: Layout) -> Layout {
  Layout { ..layout, count_bits: smallest_layout.count_bits }
}

// The width that suits the rate at which events have been leaving, if there were enough to tell.
pub fn width_for_pace(departures: Int, start: Int, end: Int) -> Exponent? {
  if departures < 4 * events_per_day or end < start { return none }

  span = (i128(end) - i128(start)) * events_per_day / departures
  Int(min(span, 1 << 61)).bit_width()
}

// A histogram of how far events are from a time that none is before.
pub type Spacing {
  pub readonly earliest: Int,
  pub readonly size: Size = 0,
  counts: [Int; 65] = [0; 65],  // This is indexed by the number of bits in a distance.
}
  claim @size == @counts.sum() and @size <= 1 << 44
  claim every count in @counts { 0 <= count <= @size }

pub fn Spacing.new(earliest: Int) -> Spacing {
  claim result.earliest == earliest and result.size == 0

  Spacing { earliest }
}

pub fn Spacing.add(edit self, time: Int) {
  proved require @earliest <= time and @size < 1 << 44
  claim @size == old @size + 1

  @counts[u64(i128(time) - i128(@earliest)).bit_width()] += 1
  @size += 1
}

// Returns a layout with 2 to 4 events for each bucket, well away from both limits on resizing.
pub fn Spacing.best_layout(self) -> Layout {
  claim is_usable(result)

  count_bits = max((@size / 4).bit_width(), smallest_layout.count_bits)
  Layout { width_bits: @best_width_bits(), count_bits }
}

// Fits the width to the earliest quarter of the events. Distant ones, such as timeouts, then can't
// stretch it. And since that quarter falls within a year, it pays for the next search of the ring.
fn Spacing.best_width_bits(self) -> Exponent {
  wanted = max(@size / 4, min(@size, events_per_day))
  var span_bits = 0, near = @counts[0]
  while near < wanted {
    invariant 0 <= span_bits < 65 and near == @counts[..span_bits + 1].sum()

    span_bits += 1
    near += @counts[span_bits]
  }

  // This is span / near * events_per_day, rounded up to a power of two. A day can't be shorter
  // than a tick, or longer than an Int can say.
  (span_bits - (near.bit_width() - 1) + events_per_day_bits).clamp(0, 62)
}
