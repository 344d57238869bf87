// What follows from a ring's rules. Only proofs use this.

part of ring

// A sweep may move the first event, but its time is still the earliest.
proof fn Ring.keeps_earliest<T: Owned>(self, before: Store<T>, store: Store<T>) {
  require @is_steady(before), @first != no_slot, identical(store.stored, before.stored)
  require before.delayed.home == no_slot, store.delayed.home == no_slot
  claim is_earliest(@first_time, store)

  first = before.events[@first]
  store.can_find(first)
  prove every slot: Slot {
    @first_time <= (store.events.get(slot)?.time else @first_time)
  } by {
    if store.current(slot) is some(event) {
      before.can_find(event)
      prove is_no_later(before.events, @first, before.slot_for(event.arrival))
    }
  }
}

// Once the next week's buckets have been emptied, the others are as much in time as they were.
proof fn stay_in_time<T: Owned>(
  layout: Layout,
  end: Int,
  next_end: Int,
  chains: Chains,
  events: SpecMap<Slot, Event<T>>,
  stale: SpecMap<Slot, Visit>,
) {
  spec monday = layout.bucket_for(end + 1)

  require Int.min_value() <= end < Int.max_value(), layout.is_week_end(end)
  require next_end == (end + 1) | layout.week_mask(), end < next_end
  require are_in_time(layout, end, chains, events, stale)
  require every slot: Slot {
    if bucket_in(chains.place(slot)) is some(bucket) {
      0 <= bucket < layout.bucket_count()
        and not (monday <= bucket < monday + layout.days_per_week())
    }
  }

  claim are_in_time(layout, next_end, chains, events, stale)

  prove every slot: Slot {
    if bucket_in(chains.place(slot)) is some(bucket) {
      layout.next_opening(bucket, next_end) == layout.next_opening(bucket, end)
    }
  } by {
    layouts.others_keep_their_opening(layout, bucket_in(chains.place(slot)) else 0, end, next_end)
  }

  prove every slot: Slot {
    if bucket_in(chains.place(slot)) is some(bucket) and stale.get(slot) is some(visit) {
      not is_kept(visit, layout, bucket, end) or is_kept(visit, layout, bucket, next_end)
    }
  } by {
    // A bucket that wasn't opened keeps its next opening, and so its slots keep their visits.
    visits.visit_stays_kept(
      stale[slot],
      layout,
      bucket_in(chains.place(slot)) else 0,
      end,
      next_end,
    )
  }
}

// If no event is in this week, then one is after it.
proof fn Ring.has_later_week<T: Owned>(self, store: Store<T>) {
  require @is_searching(store), @week.is_blank(), @count() > 0
  claim @week.end < Int.max_value()

  @week.is_unused_when_blank(store)
  prove store.events[store.some_slot()].time > @week.end
}

proof fn Ring.has_event_this_week<T: Owned>(self, store: Store<T>, time: Int) {
  require @is_filed(store), only_in_hand(no_slot, no_slot, store.chains)
  require has_event_at(time, store), time <= @week.end
  claim not @week.is_blank()

  if @week.is_blank() { @week.is_unused_when_blank(store) }
}

// Filing doesn't depend on a slot that's in hand or unused, and a filed slot may lose its event. In
// a bucket, it may also get any event for which that's in time.
proof fn Ring.stays_filed<T: Owned>(self, before: Store<T>, store: Store<T>, slot: Slot) {
  spec place = store.place(slot)

  require @is_filed(before), store.has_same_lists_but(slot, before)
  require every other: Slot {
    other == slot
      or (identical(store.events.get(other), before.events.get(other))
        and store.stale.get(other) == before.stale.get(other))
  }

  require not is_known(store.stale.get(slot) else unknown_visit)
  require (not is_filed_in(place) and not is_filed_in(before.place(slot)))
    or (store.chains.spot(slot) == before.chains.spot(slot)
      and (not store.events.has(slot)
        or (bucket_in(place) is some(bucket)
          and @layout.is_in_time(bucket, @week.end, store.events[slot].time))))

  claim @is_filed(store)

  @week.stays_sound(before, store)
}

// The buckets don't mind when a slot leaves the week.
proof fn Ring.buckets_stay_sound<T: Owned>(self, before: Store<T>, store: Store<T>, slot: Slot) {
  require @has_sound_buckets(before), week.has_moved_only(slot, store.chains, before.chains)
  require identical(store.events, before.events), identical(store.stale, before.stale)
  require is_in_week(before.place(slot)), store.place(slot) == :loose
  claim @has_sound_buckets(store)
}

// What comes first in the week comes before all that's in the buckets.
proof fn Ring.week_comes_first<T: Owned>(self, store: Store<T>, slot: Slot) {
  require @has_sound_buckets(store),
    only_in_hand(@first, slot, store.chains),
    leads_week(store, slot)
  require (store.events.get(slot)?.time else @week.end) <= @week.end
  claim is_first_but(@first, slot, store.events) by {
    // Any other event is either in the week, which the slot leads, or after it.
    prove every other: Slot {
      if store.events.get(other) is some(event) and other != @first and other != slot {
        is_in_week(store.place(other)) or event.time > @week.end
      }
    }
  }
}

pub proof fn Ring.starts_sound<T: Owned>(self, store: Store<T>) {
  require @is_cleared(), @count() == 0, @first == no_slot, @first_time == Int.max_value()
  require store.is_unfiled(), store.events.is_empty(), store.stale.is_empty()
  require store.delayed.home == no_slot, store.regrouping is none
  claim @is_sound(store)

  @week.is_sound_when_blank(store)
}

// A slot that has just been given an event can be added.
pub proof fn Ring.admits<T: Owned>(
  self,
  before: Store<T>,
  store: Store<T>,
  slot: Slot,
  event: Event<T>,
) {
  require @is_sound(before), store.has_filled(slot, event, before)
  require store.delayed == before.delayed, store.regrouping is none
  claim @can_add(store, slot, event.time)

  @stays_filed(before, store, slot)
}

// No stored event comes before the first, which is in this week.
pub proof fn Ring.leads<T: Owned>(self, store: Store<T>) {
  require @is_sound(store)
  claim if @first == no_slot {
    @first_time == Int.max_value()
  } else {
    store.events.get(@first) is some(first)
      and store.contains(first)
      and first.time == @first_time
      and first.time <= @week_end()
      and @first != store.delayed.home
  }

  claim every event: Event<T> {
    if store.contains(event) {
      store.events.get(@first) is some(first)
        and (identical(first, event) or rank(first) < rank(event))
    }
  } by {
    store.can_find(event)
    prove is_no_later(store.events, @first, store.slot_for(event.arrival))
  }
}

// An event that's after this week is in a bucket, which is also in time for any later one.
proof fn Ring.bucket_will_do<T: Owned>(self, store: Store<T>, slot: Slot, later: Int) {
  require @is_steady(store)
  require store.events.get(slot) is some(event) and @week.end < event.time <= later
  claim bucket_in(store.place(slot)) is some(bucket)
    and @layout.is_in_time(bucket, @week.end, later)

  bucket = bucket_in(store.place(slot)) else 0
  layouts.later_is_in_time(@layout, bucket, @week.end, store.events[slot].time, later)
}
