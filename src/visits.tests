type CountBits = Int where 3 <= it <= 40

test "a stale slot is never reused for a time before its visit" (
  width_bits: Exponent,
  count_bits: CountBits,
  times: [Int; 4],
) {
  layout = Layout { width_bits, count_bits }
  visits = Visits(layout)
  [canceled_at, reused_at, _, old_time] = times.sorted() else return
  (first_end, last_end) = (canceled_at | layout.week_mask(), reused_at | layout.week_mask())
  weeks = (old_time >> layout.week_bits()) - i128(first_end >> layout.week_bits())
  due = (first_end >> layout.week_bits()) + min(weeks, layout.weeks_per_year())
  if due <= last_end >> layout.week_bits() { return }

  for time in times {
    if visits.is_in_time(visits.latest(first_end, old_time), last_end, time) {
      expect time >> layout.week_bits() >= due
    }
  }
}

test "a timer that's more than a year ahead can reuse its slot, however long the year is" {
  layout = Layout { width_bits: 4, count_bits: each(3, 18, 19, 30) }
  (visits, end, year) = (Visits(layout), layout.week_mask(), 16 * layout.bucket_count())
  visit = visits.latest(end, 3 * year)
  expect visits.is_in_time(visit, end, 2 * year) and not visits.is_in_time(visit, end, year - 1)
}
