// Keeps a store's slots in the order of their events, in a ring of buckets like days on a calendar.
//
// A bucket is an unsorted list, and stands for its day in every future year. When a week comes up,
// the slots that are due move from its buckets to its minutes. The layout affects only the speed.
//
// A slot may be in the bucket of another day than its event's, so long as that day's week is no
// later, and is filed again when it comes up. So a timer can be put off any number of times without
// touching a list.
import ./chains { Chains, Place }
import ./events { Event, Tag, rank }
import ./layouts { Layout, max_days_per_week }
import ./links { Slot, no_slot }
import ./overflow { counted }
import ./reviews { Reviews }
import ./store { Move, Store, postponed }
import ./tickets { Ticket, is_before }
import ./tuning { Spacing }
import ./visits { Visit, Visits, is_kept, is_known, unknown_visit }
import ./walks { Walk }
import ./week { Week, are_crowded_out, is_in_week, is_no_later, leads_week }

part ring_filing, ring_search, ring_tags, ring_layout, ring_rules, ring_lemmas

// What it costs to use the agenda, as a number of wasted visits to a slot.
const agenda_cost = 8

// A ring with more slots than this may not fit in the processor's cache.
const cached_slots = 1 << 13

// With fewer lists, the scout would come back to a slot before it had arrived from memory.
const min_scouted_lists = 4

// A slot on its way into a bucket.
data Letter { slot: Slot = no_slot, bucket: Int = 0 }

const mail_delay = 8

type MailIndex = Int where 0 <= it < mail_delay

pub type Ring {
  pub readonly layout: Layout,
  visits: Visits,
  added: Int = 0,  // The number of events that were ever filed, less those that were canceled.
  departed: Int = 0,
  pub readonly stale: Int = 0,
  // The first event is never after this week, and its slot is in no list.
  pub readonly first: Slot = no_slot,
  pub readonly first_time: Int = Int.max_value(),
  week: Week,           // The other slots up to the end of this week.
  buckets: List<Slot>,  // The slots after it.
  // In a large ring, a bucket has to be fetched from memory. So a new slot waits here meanwhile.
  mail: [Letter; mail_delay] = [Letter {}; mail_delay],
  next_letter: MailIndex = 0,
  // This walks next week's lists, a step at each pop, only to bring them into the cache.
  scout: Walk = Walk(),
  added_when_full: Int = 0,  // Its size isn't looked at again until more than this many are added.
  reviews: Reviews,
  pub readonly resizes: Int = 0,
  pub readonly retunes: Int = 0,
}
  claim @visits == Visits(@layout) and @week.layout == @layout
  claim @buckets.size == @layout.bucket_count() and tuning.is_usable(@layout)
  claim @departed >= 0

pub fn Ring.new(start: Int, layout: Layout = tuning.smallest_layout) -> Ring {
  proved require tuning.is_usable(layout)
  claim result.is_cleared() and result.count() == 0
  claim result.first == no_slot and result.first_time == Int.max_value()

  buckets = List.filled(layout.bucket_count(), no_slot)
  var ring = Ring {
    layout,
    visits: Visits(layout),
    week: Week(layout, start),
    buckets,
    reviews: Reviews(start),
  }

  ring.start_period(0)
  ring
}

// The number of slots that have events.
pub fn Ring.size(self) -> Int {
  proved require @count() >= 0
  claim result == @count()

  @added - @departed
}

// Returns the tickets for a time that no event is before, in no particular order.
pub fn Ring.tickets_at<T: Owned>(self, store: Store<T>, time: Int) -> List<Ticket> {
  proved require @is_sound(store) and time <= @first_time
  claim every ticket: Ticket { result.has(ticket) == is_due(ticket, time, store) }

  if time != @first_time { return [] }

  slots = @week.slots_near(store, @first_time) + [@first]
  prove every slot: Slot {
    if store.events.get(slot)?.time == time { slots.has(slot) }
  }

  var tickets = List<Ticket>()
  for index, slot in slots {
    invariant every ticket: Ticket {
      tickets.has(ticket) == (slots[..index].has(ticket.slot) and is_due(ticket, time, store))
    }

    ticket = store.ticket_in(slot) else continue
    if ticket.time == time and slot != store.delayed.home { tickets.push(ticket) }
  }

  tickets
}

// Files a slot that has just been given an event for this time.
pub inline fn Ring.add<T: Owned>(edit self, edit store: Store<T>, slot: Slot, time: Int) {
  proved require @can_add(store, slot, time)
  claim @is_sound(store) and store.has_same_events(old store)

  if time <= @first_time and @goes_first(store, slot, time) {
    @put_first(edit store, slot, time)
  } else {
    @file(edit store, slot, time)
    prove only_in_hand(@first, no_slot, store.chains)
      and is_first_but(no_slot, @first, store.events)
    prove @is_steady_but(no_slot, store)
  }

  @added += 1
  if @added > @added_when_full { @grow_if_full(edit store) }
}

// Removes the first event, unless there's none, it leads a crowd or it's beyond the limit of
// rounds.
pub inline fn Ring.pop<T: Owned>(edit self, edit store: Store<T>, round_limit: Int) -> Event<T>? {
  spec first = old @first

  proved require @is_sound(store)
  claim @is_sound(store)
  claim if (old store).events.get(first) is some(event)
      and event.round < round_limit
      and not (old store).is_leader(first) {
    identical(result, some(event)) and store.has_lost(event, old store)
  } else {
    result is none and identical(self, old self) and identical(store, old store)
  }

  leaving = @first
  if not store.is_ready(leaving, round_limit) { return none }

  @departed += 1
  if @scout.list_count() >= min_scouted_lists { _ = @scout.step(store) }
  slot = @pop_week_quickly(edit store)
  if store.get(slot)?.time is some(time) and slot != store.delayed.home {
    (@first, @first_time) = (slot, time)
    return @depart(edit store, leaving, proof_only(slot))
  }

  event = @depart(edit store, leaving, proof_only(slot))
  @first = no_slot
  @search_past(edit store, slot)
  event
}

// Removes an event that has a tag. Call `settle` afterward.
pub inline fn Ring.remove<T: Owned>(edit self, edit store: Store<T>, slot: Slot) -> Event<T> {
  proved require @is_steady(store)
  proved require store.events.get(slot)?.tag is not none and slot != store.delayed.home
  claim @is_steady(store) and @week_end() == (old self).week_end()
  claim identical(some(result), (old store).events.get(slot)) and store.has_lost(result, old store)
  claim identical(store.events, (old store.events).without(slot))

  event = store.remove(slot)
  proof @stays_filed(old store, store, slot)
  @unfile(edit store, slot, event.time)
  event
}

// Deals with a slot that has just lost its event, which was filed for this time.
inline fn Ring.unfile<T: Owned>(edit self, edit store: Store<T>, slot: Slot, time: Int) {
  proved require @can_unfile(store, slot, time)
  claim @is_steady(store) and @week.end == old @week.end
  claim @first == if slot == old @first { no_slot } else { old @first }

  @added -= 1
  if slot == @first {
    @first = no_slot
    @release(edit store, slot)
  } else if time <= @week.end and @week.remove(edit store, slot, time) {
    @release(edit store, slot)
  } else {
    // Finding it in a bucket would be slow. It stays until its day comes up, or until there are
    // enough like it to pay for a sweep.
    @stale += 1
    if time > @week.end {
      visit = @visits.latest(@week.end, time)
      proof visits.latest_is_kept(@layout, bucket_in(store.place(slot)) else 0, @week.end, time)
      store.mark_stale(slot, visit)
    }
  }
}

// Finds the first event again after a removal, and sweeps the ring if that's due.
pub inline fn Ring.settle<T: Owned>(edit self, edit store: Store<T>) {
  proved require @is_steady(store) and store.regrouping is none
  claim @is_sound(store) and store.has_same_events(old store)

  if @first == no_slot { @search_past(edit store, no_slot) }
  if @is_cluttered() { @rebuild(edit store) }
}

// Takes the event that was first. The next slot, if that has been found, is the only other in hand.
inline fn Ring.depart<T: Owned>(
  self,
  edit store: Store<T>,
  leaving: Slot,
  next: ProofOnly<Slot>,
) -> Event<T>? {
  proved require @is_filed(store) and only_in_hand(leaving, next, store.chains) and leaving != next
  proved require store.events.has(leaving) and store.place(leaving) == :loose
  proved require not store.is_leader(leaving) and leaving != store.delayed.home
  proved require store.regrouping is none
  proved require next == no_slot
    or (store.place(next) == :loose and is_first_but(leaving, next, store.events))
  claim identical(result, (old store).events.get(leaving))
  claim result is some(event) and store.has_lost(event, old store)
  claim identical(store.events, (old store.events).without(leaving))
  claim @is_filed(store)
    and only_in_hand(no_slot, next, store.chains)
    and only_in_hand(next, no_slot, store.chains)
  claim next == no_slot
    or (store.place(next) == :loose and is_first_but(no_slot, next, store.events))

  event = store.depart(leaving)
  proof @stays_filed(old store, store, leaving)
  event
}

// Whether there are enough stale slots to pay for a sweep.
fn Ring.is_cluttered(self) -> Bool {
  proved require @count() >= 0 and @stale >= 0

  @stale - 32 > @size()
}
