// What always holds of a ring between calls. Only claims use this.

part of ring

// Whether every event is filed just once, where it will be found in time, and the first is first.
pub fn Ring.is_sound<T: Owned>(self, store: Store<T>) -> Bool {
  if @buckets.size != @layout.bucket_count() or not @week.is_sound(store, @layout) { return false }

  var filed = @week.slots(store)
  for index, first in @buckets {
    for slot in store.list_from(first) {
      filed.push(slot)
      if not @is_found_in_time(store, slot, index) { return false }
    }
  }

  for letter in @mail {
    if letter.slot == no_slot { continue }
    filed.push(letter.slot)
    if not @is_found_in_time(store, letter.slot, letter.bucket) { return false }
  }

  if @first != no_slot { filed.push(@first) }
  store.is_sound(filed)
    and @size() == filed.count(slot => store.get(slot) is not none)
    and (@size() == 0 or @first_time <= @week.end)
    and (store.delayed.home == no_slot or @can_delay(store.delayed.home, store.delayed.time))
    and @stale == filed.size - @size()
    and (store.get(@first) is none) == (@size() == 0)
    and @first_time == (store.get(@first)?.time else Int.max_value())
    and filed.all(slot => store.is_no_earlier(slot, @first))
}

fn Ring.is_found_in_time<T: Owned>(self, store: Store<T>, slot: Slot, bucket: Size) -> Bool {
  tomorrow = i128(@layout.day_of(@week.end)) + 1
  day = tomorrow + ((bucket - tomorrow) & (@buckets.size - 1))
  week_start = (day - (day & (@layout.days_per_week() - 1))) * @layout.width()
  if store.get(slot) is some(event) { return week_start <= event.time }

  // A stale home mustn't be reused for a time before the week in which it's visited.
  too_early = Int.of(week_start - 1) else return false
  not store.is_home(slot) or not @can_reuse(store.visit_to(slot), too_early)
}
