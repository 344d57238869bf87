// Chooses a layout that suits the number of tickets and their spacing.
import ./layouts { Exponent, Layout }
import ./tickets { Ticket }

// A day should hold about 16 to 32 tickets. The classic calendar queue aims for about three, but
// with a million events, sorting a short list costs less than fetching more buckets from memory.
const tickets_per_day_bits = 4
const tickets_per_day = 1 << tickets_per_day_bits

pub const smallest_layout = Layout { width_bits: 0, count_bits: 3 }

// Whether a ring has few enough tickets that a year's days can hold them.
pub fn has_room(layout: Layout, size: Size) -> Bool {
  size / tickets_per_day < layout.bucket_count()
}

// Whether a ring has so few tickets that it should give up some buckets.
pub fn is_sparse(layout: Layout, size: Size) -> Bool {
  layout.count_bits > smallest_layout.count_bits and size / 2 < layout.bucket_count()
}

// Whether a layout is near enough to the best one that refiling every ticket wouldn't pay.
pub fn is_close(layout: Layout, best: Layout) -> Bool {
  (layout.width_bits - best.width_bits).abs() <= 1
}

// A histogram of how far tickets are from the earliest one.
pub type Spacing {
  earliest: Int,
  size: Size = 0,
  counts: [Int; 65] = [0; 65],  // This is indexed by the number of bits in a distance.
}

pub fn Spacing.new(earliest: Int) -> Spacing { Spacing { earliest } }

pub fn Spacing.add(edit self, tickets: [Ticket]) {
  for ticket in tickets {
    distance = u64(i128(ticket.time) - i128(@earliest))
    @counts[64 - distance.leading_zeros()] += 1
  }

  @size += tickets.size
}

// Returns a layout with 4 to 8 tickets for each bucket, well away from both limits on resizing.
pub fn Spacing.best_layout(self) -> Layout {
  count_bits = max((@size / 8).bit_width(), smallest_layout.count_bits)
  Layout { width_bits: @best_width_bits(), count_bits }
}

// Fits the width to the earliest quarter of the tickets. Distant ones, such as timeouts, then can't
// stretch it. And since that quarter falls within a year, it pays for the next search of the ring.
fn Spacing.best_width_bits(self) -> Exponent {
  wanted = max(@size / 4, min(@size, tickets_per_day))
  var span_bits = 0, near = @counts[0]
  while near < wanted {
    span_bits += 1
    near += @counts[span_bits]
  }

  // This is span / near * tickets_per_day, rounded up to a power of two. A day can't be shorter
  // than a tick, or longer than an Int can say.
  (span_bits - (near.bit_width() - 1) + tickets_per_day_bits).clamp(0, 62)
}
