// The terms of the claims about a ring.

part of ring

// What holds between calls. Every event is filed where it will be found in time, and the first is
// first.
pub spec fn Ring.is_sound<T: Owned>(self, store: Store<T>) -> Bool {
  @is_steady(store)
    and store.regrouping is none
    and (@first != no_slot or (store.events.is_empty() and @is_blank(store)))
}

// The same, except that the first event may have been removed, and the next not yet found.
pub spec fn Ring.is_steady<T: Owned>(self, store: Store<T>) -> Bool {
  @is_steady_but(no_slot, store) and @has_counted(store, 0)
}

// Whether the ring would be sound without a loose slot that has just been given an event.
pub spec fn Ring.can_add<T: Owned>(self, store: Store<T>, slot: Slot, time: Int) -> Bool {
  @is_steady_but(slot, store)
    and @has_counted(store, 1)
    and store.regrouping is none
    and store.place(slot) == :loose
    and store.events.get(slot)?.time == time
    and slot != @first
    and slot != store.delayed.home
    and (@first != no_slot
      or (@is_blank(store) and every other: Slot { other == slot or not store.events.has(other) }))
}

// The last tick of the week.
pub spec fn Ring.week_end(self) -> Int { @week.end }

// The number of slots that have events.
pub spec fn Ring.count(self) -> Int { @added - @departed }

// Whether nothing at all is filed.
pub spec fn Ring.is_cleared(self) -> Bool {
  @stale == 0
    and @week.is_blank()
    and (every bucket in @buckets { bucket == no_slot })
    and every at in 0..mail_delay { @mail[at].slot == no_slot }
}

spec fn Ring.is_blank<T: Owned>(self, store: Store<T>) -> Bool {
  store.stale.is_empty() and @first_time == Int.max_value()
}

spec fn Ring.has_counted<T: Owned>(self, store: Store<T>, uncounted: Int) -> Bool {
  @count() + uncounted == store.events.size() and @stale == store.stale.size()
}

spec fn Ring.is_steady_but<T: Owned>(self, slot: Slot, store: Store<T>) -> Bool {
  @is_filed(store)
    and holds_only(@first, slot, store.chains)
    and (@first == no_slot or @is_led_but(slot, store))
    and (store.delayed.home == no_slot or @can_delay(store.delayed.home, store.delayed.time))
}

spec fn Ring.is_led_but<T: Owned>(self, slot: Slot, store: Store<T>) -> Bool {
  store.place(@first) == :loose
    and store.events.get(@first)?.time == @first_time
    and @first_time <= @week.end
    and is_first_but(slot, @first, store.events)
}

// Whether each slot that's filed at all is filed rightly.
spec fn Ring.is_filed<T: Owned>(self, store: Store<T>) -> Bool {
  @week.is_sound(store) and @has_sound_buckets(store)
}

spec fn Ring.has_sound_buckets<T: Owned>(self, store: Store<T>) -> Bool {
  head_buckets(@buckets, store.chains)
    and are_posted(@mail, @buckets.size, store.chains)
    and are_in_time(@layout, @week.end, store.chains, store.events, store.stale)
}

spec fn Ring.can_file<T: Owned>(self, store: Store<T>, slot: Slot, time: Int) -> Bool {
  @is_filed(store) and store.place(slot) == :loose and store.events.get(slot)?.time == time
}

// Whether the week is being filled, and these tickets are waiting for its empty agenda.
spec fn Ring.is_filling<T: Owned>(self, store: Store<T>, crowded_out: [Ticket]) -> Bool {
  @is_filed(store)
    and are_crowded_out(crowded_out, store, @week.end)
    and every slot: Slot { store.place(slot) != :agenda }
}

// Whether the ring is looking for its first event, and no move is delayed.
spec fn Ring.is_searching<T: Owned>(self, store: Store<T>) -> Bool {
  @is_steady(store)
    and @first == no_slot
    and store.delayed.home == no_slot
    and store.regrouping is none
}

// Whether this slot has just been taken from the week. It's stale, or else has the next event.
spec fn Ring.is_up_next<T: Owned>(self, slot: Slot, store: Store<T>) -> Bool {
  @is_filed(store)
    and holds_only(@first, slot, store.chains)
    and slot != @first
    and store.place(slot) == :loose
    and (store.events.get(slot)?.time else @week.end) <= @week.end
    and is_first_but(@first, slot, store.events)
}

// A slot that has just lost its event is stale, and still where it was filed for that event's time.
spec fn Ring.can_unfile<T: Owned>(self, store: Store<T>, slot: Slot, time: Int) -> Bool {
  @is_filed(store)
    and holds_only(@first, no_slot, store.chains)
    and (@first == no_slot or @first == slot or @is_led_but(no_slot, store))
    and (store.delayed.home == no_slot or @can_delay(store.delayed.home, store.delayed.time))
    and @count() - 1 == store.events.size()
    and @stale + 1 == store.stale.size()
    and store.stale.get(slot) == unknown_visit
    and (slot != @first or store.place(slot) == :loose)
    and (time <= @week.end
      or (bucket_in(store.place(slot)) is some(bucket)
        and @layout.is_in_time(bucket, @week.end, time)))
}

// Whether a slot in this place is between being taken out and being filed.
spec fn is_in_hand(place: Place) -> Bool { place is :loose | :lane(_) | :crowded_out }

spec fn bucket_in(place: Place) -> Int? {
  match place {
    :bucket(bucket) | :letter(_, bucket) => bucket
    else => none
  }
}

// Whether no other slots than these two are in hand.
spec fn holds_only(first: Slot, second: Slot, chains: Chains) -> Bool {
  opaque

  every slot: Slot {
    slot == first or slot == second or not is_in_hand(chains.place(slot))
  }
}

spec fn is_first_but<T: Owned>(slot: Slot, first: Slot, events: SpecMap<Slot, Event<T>>) -> Bool {
  opaque

  every other: Slot { other == slot or is_no_later(events, first, other) }
}

spec fn head_buckets(buckets: [Slot], chains: Chains) -> Bool {
  opaque

  every bucket: Int {
    (buckets.get(bucket) else no_slot) == chains.head(:bucket(bucket))
  }
}

spec fn are_posted(mail: [Letter; mail_delay], bucket_count: Int, chains: Chains) -> Bool {
  opaque

  (every at in 0..mail_delay {
    Letter { slot, bucket } = mail[at]
    slot == no_slot or (chains.place(slot) == :letter(at, bucket) and 0 <= bucket < bucket_count)
  })
    and every slot: Slot {
      if chains.place(slot) is :letter(at, _) { 0 <= at < mail_delay and mail[at].slot == slot }
    }
}

// Whether each bucket will be opened in time for its events, and for its stale slots' visits.
spec fn are_in_time<T: Owned>(
  layout: Layout,
  week_end: Int,
  chains: Chains,
  events: SpecMap<Slot, Event<T>>,
  stale: SpecMap<Slot, Visit>,
) -> Bool {
  opaque

  (every slot: Slot {
    if bucket_in(chains.place(slot)) is some(bucket) and events.get(slot) is some(event) {
      layout.is_in_time(bucket, week_end, event.time)
    }
  })
    and every slot: Slot {
      if stale.get(slot) is some(visit) and is_known(visit) {
        is_in_hand(chains.place(slot))
          or (bucket_in(chains.place(slot)) is some(bucket)
            and is_kept(visit, layout, bucket, week_end))
      }
    }
}

// Whether only this slot has changed places, apart from letters that have been delivered.
spec fn has_filed_only(slot: Slot, chains: Chains, before: Chains) -> Bool {
  (every other: Slot {
    other == slot
      or chains.place(other) == before.place(other)
      or (before.place(other) is :letter(_, bucket) and chains.place(other) == :bucket(bucket))
  }) and every lane: Int { chains.head(:lane(lane)) == before.head(:lane(lane)) }
}

// Whether a ticket is that of a slot's event, which is at this time and isn't about to move.
pub spec fn is_due<T: Owned>(ticket: Ticket, time: Int, store: Store<T>) -> Bool {
  store.ticket(ticket.slot) == ticket and ticket.time == time and ticket.slot != store.delayed.home
}

spec fn none_is_before<T: Owned>(time: Int, store: Store<T>) -> Bool {
  every slot: Slot { time <= (store.events.get(slot)?.time else time) }
}

spec fn has_event_at<T: Owned>(time: Int, store: Store<T>) -> Bool {
  any slot: Slot { store.events.get(slot)?.time == time }
}

spec fn is_earliest<T: Owned>(time: Int, store: Store<T>) -> Bool {
  none_is_before(time, store) and has_event_at(time, store)
}

// What follows from those.

// A sweep may move the first event, but its time is still the earliest.
proof fn Ring.keeps_earliest<T: Owned>(self, before: Store<T>, store: Store<T>) {
  require @is_steady(before), @first != no_slot, identical(store.held, before.held)
  require before.delayed.home == no_slot, store.delayed.home == no_slot
  claim is_earliest(@first_time, store)

  first = before.events[@first]
  store.can_find(first)
  prove store.events.get(store.slot_for(first.arrival))?.time == @first_time
  prove every slot: Slot {
    @first_time <= (store.events.get(slot)?.time else @first_time)
  } by {
    if store.current(slot) is some(event) {
      before.can_find(event)
      prove is_no_later(before.events, @first, before.slot_for(event.arrival))
    }
  }
}

// Once the next week's buckets have been emptied, the others are as much in time as they were.
proof fn stay_in_time<T: Owned>(
  layout: Layout,
  end: Int,
  next_end: Int,
  chains: Chains,
  events: SpecMap<Slot, Event<T>>,
  stale: SpecMap<Slot, Visit>,
) {
  spec monday = layout.bucket_for(end + 1)

  require Int.min_value() <= end < Int.max_value(), layout.is_week_end(end)
  require next_end == (end + 1) | layout.week_mask(), end < next_end
  require are_in_time(layout, end, chains, events, stale)
  require every slot: Slot {
    if bucket_in(chains.place(slot)) is some(bucket) {
      0 <= bucket < layout.bucket_count()
        and not (monday <= bucket < monday + layout.days_per_week())
    }
  }

  claim are_in_time(layout, next_end, chains, events, stale)

  prove every slot: Slot {
    if bucket_in(chains.place(slot)) is some(bucket) {
      layout.next_opening(bucket, next_end) == layout.next_opening(bucket, end)
    }
  } by {
    layouts.others_keep_their_opening(layout, bucket_in(chains.place(slot)) else 0, end, next_end)
  }

  prove every slot: Slot {
    if bucket_in(chains.place(slot)) is some(bucket) and stale.get(slot) is some(visit) {
      not is_kept(visit, layout, bucket, end) or is_kept(visit, layout, bucket, next_end)
    }
  } by {
    visits.visit_stays_kept(
      stale[slot],
      layout,
      bucket_in(chains.place(slot)) else 0,
      end,
      next_end,
    )
  }
}

// If no event is in this week, then one is after it.
proof fn Ring.has_later_week<T: Owned>(self, store: Store<T>) {
  require @is_searching(store), @week.is_blank(), @count() > 0
  claim @week.end < Int.max_value()

  @week.is_unused_when_blank(store)
  prove store.events[store.some_slot()].time > @week.end
}

proof fn Ring.has_event_this_week<T: Owned>(self, store: Store<T>, time: Int) {
  require @is_filed(store), holds_only(no_slot, no_slot, store.chains)
  require has_event_at(time, store), time <= @week.end
  claim not @week.is_blank()

  if @week.is_blank() { @week.is_unused_when_blank(store) }
}

// Filing doesn't depend on a slot that's in hand or unused, and a filed slot may lose its event. In
// a bucket, it may also get any event for which that's in time.
proof fn Ring.stays_filed<T: Owned>(self, before: Store<T>, store: Store<T>, slot: Slot) {
  spec place = store.place(slot)

  require @is_filed(before), store.has_same_lists_but(slot, before)
  require every other: Slot {
    other == slot
      or (identical(store.events.get(other), before.events.get(other))
        and store.stale.get(other) == before.stale.get(other))
  }

  require not is_known(store.stale.get(slot) else unknown_visit)
  require (not is_filed_in(place) and not is_filed_in(before.place(slot)))
    or (store.chains.spot(slot) == before.chains.spot(slot)
      and (not store.events.has(slot)
        or (bucket_in(place) is some(bucket)
          and @layout.is_in_time(bucket, @week.end, store.events[slot].time))))

  claim @is_filed(store)

  @week.stays_sound(before, store)
}

// The buckets don't mind when a slot leaves the week.
proof fn Ring.buckets_stay_sound<T: Owned>(self, before: Store<T>, store: Store<T>, slot: Slot) {
  require @has_sound_buckets(before), week.has_moved_only(slot, store.chains, before.chains)
  require identical(store.events, before.events), identical(store.stale, before.stale)
  require is_in_week(before.place(slot)), store.place(slot) == :loose
  claim @has_sound_buckets(store)
}

// What comes first in the week comes before all that's in the buckets.
proof fn Ring.week_comes_first<T: Owned>(self, store: Store<T>, slot: Slot) {
  require @has_sound_buckets(store), holds_only(@first, slot, store.chains), leads_week(store, slot)
  require (store.events.get(slot)?.time else @week.end) <= @week.end
  claim is_first_but(@first, slot, store.events) by {
    prove every other: Slot {
      if store.events.get(other) is some(event) and other != @first and other != slot {
        is_in_week(store.place(other)) or event.time > @week.end
      }
    }
  }
}

spec fn is_filed_in(place: Place) -> Bool { is_in_week(place) or bucket_in(place) is not none }

pub proof fn Ring.starts_sound<T: Owned>(self, store: Store<T>) {
  require @is_cleared(), @count() == 0, @first == no_slot, @first_time == Int.max_value()
  require store.is_unfiled(), store.events.is_empty(), store.stale.is_empty()
  require store.delayed.home == no_slot, store.regrouping is none
  claim @is_sound(store)

  @week.is_sound_when_blank(store)
}

// A slot that has just been given an event can be added.
pub proof fn Ring.admits<T: Owned>(
  self,
  before: Store<T>,
  store: Store<T>,
  slot: Slot,
  event: Event<T>,
) {
  require @is_sound(before), store.has_filled(slot, event, before)
  require store.delayed == before.delayed, store.regrouping is none
  claim @can_add(store, slot, event.time)

  @stays_filed(before, store, slot)
}

// No event that's held comes before the first, which is in this week.
pub proof fn Ring.leads<T: Owned>(self, store: Store<T>) {
  require @is_sound(store)
  claim if @first == no_slot {
    @first_time == Int.max_value()
  } else {
    store.events.get(@first) is some(first)
      and store.holds(first)
      and first.time == @first_time
      and first.time <= @week_end()
      and @first != store.delayed.home
  }

  claim every event: Event<T> {
    if store.holds(event) {
      store.events.get(@first) is some(first)
        and (identical(first, event) or rank(first) < rank(event))
    }
  } by {
    store.can_find(event)
    prove is_no_later(store.events, @first, store.slot_for(event.arrival))
  }
}
