// The terms of the claims about a ring.

part of ring

// What holds between calls. Every event is filed where it will be found in time, and the first is
// first.
pub spec fn Ring.is_sound<T: Owned>(self, store: Store<T>) -> Bool {
  @is_steady(store)
    and store.regrouping is none
    and (@first != no_slot or (store.events.is_empty() and @is_blank(store)))
}

// The same, except that the first event may have been removed, and the next not yet found.
pub spec fn Ring.is_steady<T: Owned>(self, store: Store<T>) -> Bool {
  @is_steady_but(no_slot, store) and @has_counted(store, 0)
}

// Whether the ring would be sound without a loose slot that has just been given an event.
pub spec fn Ring.can_add<T: Owned>(self, store: Store<T>, slot: Slot, time: Int) -> Bool {
  @is_steady_but(slot, store)
    and @has_counted(store, 1)
    and store.regrouping is none
    and store.place(slot) == :loose
    and store.events.get(slot)?.time == time
    and slot != @first
    and slot != store.delayed.home
    and (@first != no_slot
      or (@is_blank(store) and every other: Slot { other == slot or not store.events.has(other) }))
}

// The last tick of the week.
pub spec fn Ring.week_end(self) -> Int { @week.end }

// The number of slots that have events.
pub spec fn Ring.count(self) -> Int { @added - @departed }

// Whether nothing at all is filed.
pub spec fn Ring.is_cleared(self) -> Bool {
  @stale == 0
    and @week.is_blank()
    and (every bucket in @buckets { bucket == no_slot })
    and every at in 0..mail_delay { @mail[at].slot == no_slot }
}

spec fn Ring.is_blank<T: Owned>(self, store: Store<T>) -> Bool {
  store.stale.is_empty() and @first_time == Int.max_value()
}

spec fn Ring.has_counted<T: Owned>(self, store: Store<T>, uncounted: Int) -> Bool {
  @count() + uncounted == store.events.size() and @stale == store.stale.size()
}

spec fn Ring.is_steady_but<T: Owned>(self, slot: Slot, store: Store<T>) -> Bool {
  @is_filed(store)
    and only_in_hand(@first, slot, store.chains)
    and (@first == no_slot or @is_led_but(slot, store))
    and (store.delayed.home == no_slot or @can_delay(store.delayed.home, store.delayed.time))
}

spec fn Ring.is_led_but<T: Owned>(self, slot: Slot, store: Store<T>) -> Bool {
  store.place(@first) == :loose
    and store.events.get(@first)?.time == @first_time
    and @first_time <= @week.end
    and is_first_but(slot, @first, store.events)
}

// Whether each slot that's filed at all is filed rightly.
spec fn Ring.is_filed<T: Owned>(self, store: Store<T>) -> Bool {
  @week.is_sound(store) and @has_sound_buckets(store)
}

spec fn Ring.has_sound_buckets<T: Owned>(self, store: Store<T>) -> Bool {
  head_buckets(@buckets, store.chains)
    and are_posted(@mail, @buckets.size, store.chains)
    and are_in_time(@layout, @week.end, store.chains, store.events, store.stale)
}

spec fn Ring.can_file<T: Owned>(self, store: Store<T>, slot: Slot, time: Int) -> Bool {
  @is_filed(store) and store.place(slot) == :loose and store.events.get(slot)?.time == time
}

// Whether the week is being filled, and these tickets are waiting for its empty agenda.
spec fn Ring.is_filling<T: Owned>(self, store: Store<T>, crowded_out: [Ticket]) -> Bool {
  @is_filed(store)
    and are_crowded_out(crowded_out, store, @week.end)
    and every slot: Slot { store.place(slot) != :agenda }
}

// Whether the ring is looking for its first event, and no move is delayed.
spec fn Ring.is_searching<T: Owned>(self, store: Store<T>) -> Bool {
  @is_steady(store)
    and @first == no_slot
    and store.delayed.home == no_slot
    and store.regrouping is none
}

// Whether this slot has just been taken from the week. It's stale, or else has the next event.
spec fn Ring.is_up_next<T: Owned>(self, slot: Slot, store: Store<T>) -> Bool {
  @is_filed(store)
    and only_in_hand(@first, slot, store.chains)
    and slot != @first
    and store.place(slot) == :loose
    and (store.events.get(slot)?.time else @week.end) <= @week.end
    and is_first_but(@first, slot, store.events)
}

// A slot that has just lost its event is stale, and still where it was filed for that event's time.
spec fn Ring.can_unfile<T: Owned>(self, store: Store<T>, slot: Slot, time: Int) -> Bool {
  @is_filed(store)
    and only_in_hand(@first, no_slot, store.chains)
    and (@first == no_slot or @first == slot or @is_led_but(no_slot, store))
    and (store.delayed.home == no_slot or @can_delay(store.delayed.home, store.delayed.time))
    and @count() - 1 == store.events.size()
    and @stale + 1 == store.stale.size()
    and store.stale.get(slot) == unknown_visit
    and (slot != @first or store.place(slot) == :loose)
    and (time <= @week.end
      or (bucket_in(store.place(slot)) is some(bucket)
        and @layout.is_in_time(bucket, @week.end, time)))
}

// Whether a slot in this place is between being taken out and being filed.
spec fn is_in_hand(place: Place) -> Bool { place is :loose | :lane(_) | :crowded_out }

spec fn is_filed_in(place: Place) -> Bool { is_in_week(place) or bucket_in(place) is not none }

spec fn bucket_in(place: Place) -> Int? {
  match place {
    :bucket(bucket) | :letter(_, bucket) => bucket
    else => none
  }
}

// Whether no other slots than these two are in hand.
spec fn only_in_hand(first: Slot, second: Slot, chains: Chains) -> Bool {
  opaque

  every slot: Slot {
    slot == first or slot == second or not is_in_hand(chains.place(slot))
  }
}

spec fn is_first_but<T: Owned>(slot: Slot, first: Slot, events: SpecMap<Slot, Event<T>>) -> Bool {
  opaque

  every other: Slot { other == slot or is_no_later(events, first, other) }
}

spec fn head_buckets(buckets: [Slot], chains: Chains) -> Bool {
  opaque

  every bucket: Int {
    (buckets.get(bucket) else no_slot) == chains.head(:bucket(bucket))
  }
}

spec fn are_posted(mail: [Letter; mail_delay], bucket_count: Int, chains: Chains) -> Bool {
  opaque

  (every at in 0..mail_delay {
    Letter { slot, bucket } = mail[at]
    slot == no_slot or (chains.place(slot) == :letter(at, bucket) and 0 <= bucket < bucket_count)
  })
    and every slot: Slot {
      if chains.place(slot) is :letter(at, _) { 0 <= at < mail_delay and mail[at].slot == slot }
    }
}

// Whether each bucket will be opened in time for its events, and for its stale slots' visits.
spec fn are_in_time<T: Owned>(
  layout: Layout,
  week_end: Int,
  chains: Chains,
  events: SpecMap<Slot, Event<T>>,
  stale: SpecMap<Slot, Visit>,
) -> Bool {
  opaque

  (every slot: Slot {
    if bucket_in(chains.place(slot)) is some(bucket) and events.get(slot) is some(event) {
      layout.is_in_time(bucket, week_end, event.time)
    }
  })
    and every slot: Slot {
      if stale.get(slot) is some(visit) and is_known(visit) {
        is_in_hand(chains.place(slot))
          or (bucket_in(chains.place(slot)) is some(bucket)
            and is_kept(visit, layout, bucket, week_end))
      }
    }
}

// Whether only this slot has changed places, apart from letters that have been delivered.
spec fn has_filed_only(slot: Slot, chains: Chains, before: Chains) -> Bool {
  (every other: Slot {
    other == slot
      or chains.place(other) == before.place(other)
      or (before.place(other) is :letter(_, bucket) and chains.place(other) == :bucket(bucket))
  }) and every lane: Int { chains.head(:lane(lane)) == before.head(:lane(lane)) }
}

// Whether a ticket is that of a slot's event, which is at this time and isn't about to move.
pub spec fn is_due<T: Owned>(ticket: Ticket, time: Int, store: Store<T>) -> Bool {
  store.ticket(ticket.slot) == ticket and ticket.time == time and ticket.slot != store.delayed.home
}

spec fn none_is_before<T: Owned>(time: Int, store: Store<T>) -> Bool {
  every slot: Slot { time <= (store.events.get(slot)?.time else time) }
}

spec fn has_event_at<T: Owned>(time: Int, store: Store<T>) -> Bool {
  any slot: Slot { store.events.get(slot)?.time == time }
}

spec fn is_earliest<T: Owned>(time: Int, store: Store<T>) -> Bool {
  none_is_before(time, store) and has_event_at(time, store)
}
