// Keeps a store's slots in the order of their events, in a ring of buckets like days on a calendar.
//
// A bucket is an unsorted list, and holds its day of every future year. When a week comes up, the
// slots that are due move from its buckets to its minutes. The layout affects only the speed.
//
// A slot may be in the bucket of another day than its event's, so long as that day's week is no
// later, and is filed again when it comes up. So a timer can be put off any number of times without
// touching a list.
import ./chains { Chains, Place }
import ./events { Event, Tag, rank }
import ./layouts { Layout, max_days_per_week }
import ./links { Slot, no_slot }
import ./room { counted }
import ./store { Move, Store, postponed }
import ./tickets { Ticket, is_before }
import ./tuning { Spacing }
import ./visits { Visit, Visits, is_kept, is_known, unknown_visit }
import ./walks { Walk }
import ./week { Week, are_crowded_out, is_in_week, is_no_later, leads_week }

part ring_tags, ring_layout, ring_rules

// What it costs to use the agenda, as a number of wasted visits to a slot.
const agenda_cost = 8

// A ring with more slots than this may not fit in the processor's cache.
const cached_slots = 1 << 13

// With fewer lists, the scout would come back to a slot before it had arrived from memory.
const min_scouted_lists = 4

// A slot on its way into a bucket.
data Letter { slot: Slot = no_slot, bucket: Int = 0 }

const mail_delay = 8

type MailIndex = Int where 0 <= it < mail_delay

pub type Ring {
  pub readonly layout: Layout,
  visits: Visits,
  added: Int = 0,  // The number of events that were ever filed, less those that were canceled.
  departed: Int = 0,
  pub readonly stale: Int = 0,
  // The first event is never after this week, and its slot is in no list.
  pub readonly first: Slot = no_slot,
  pub readonly first_time: Int = Int.max_value(),
  week: Week,           // The other slots up to the end of this week.
  buckets: List<Slot>,  // The slots after it.
  // In a large ring, a bucket has to be fetched from memory. So a new slot waits here meanwhile.
  mail: [Letter; mail_delay] = [Letter {}; mail_delay],
  next_letter: MailIndex = 0,
  // This walks next week's lists, a step at each pop, only to bring them into the cache.
  scout: Walk = Walk(),
  full_at: Int = 0,   // The ring has room until more than this many have been added.
  patience: Int = 0,  // How many more visits may be wasted before the layout is reviewed.
  reviewed_at: Int,   // The first event's time when it last was.
  departed_at_review: Int = 0,
  pub readonly resizes: Int = 0,
  pub readonly retunes: Int = 0,
}
  claim @visits == Visits(@layout) and @week.layout == @layout
  claim @buckets.size == @layout.bucket_count() and tuning.is_usable(@layout)
  claim @departed >= 0 and @departed_at_review >= 0

pub fn Ring.new(start: Int, layout: Layout = tuning.smallest_layout) -> Ring {
  proved require tuning.is_usable(layout)
  claim result.is_cleared() and result.count() == 0
  claim result.first == no_slot and result.first_time == Int.max_value()

  buckets = List.filled(layout.bucket_count(), no_slot)
  var ring = Ring {
    layout,
    visits: Visits(layout),
    week: Week(layout, start),
    buckets,
    reviewed_at: start,
  }

  ring.start_period(0)
  ring
}

// The number of slots that have events.
pub fn Ring.size(self) -> Int {
  proved require @count() >= 0
  claim result == @count()

  @added - @departed
}

// Returns the tickets for a time that no event is before, in no particular order.
pub fn Ring.tickets_at<T: Owned>(self, store: Store<T>, time: Int) -> List<Ticket> {
  proved require @is_sound(store) and time <= @first_time
  claim every ticket: Ticket { result.has(ticket) == is_due(ticket, time, store) }

  if time != @first_time { return [] }

  slots = @week.slots_near(store, @first_time) + [@first]
  prove every slot: Slot {
    if store.events.get(slot)?.time == time { slots.has(slot) }
  }

  var tickets = List<Ticket>()
  for index, slot in slots {
    invariant every ticket: Ticket {
      tickets.has(ticket) == (slots[..index].has(ticket.slot) and is_due(ticket, time, store))
    }

    ticket = store.ticket_in(slot) else continue
    if ticket.time == time and slot != store.delayed.home { tickets.push(ticket) }
  }

  tickets
}

// Files a slot that has just been given an event for this time.
pub inline fn Ring.add<T: Owned>(edit self, edit store: Store<T>, slot: Slot, time: Int) {
  proved require @can_add(store, slot, time)
  claim @is_sound(store) and store.has_same_events(old store)

  if time <= @first_time and @goes_first(store, slot, time) {
    @put_first(edit store, slot, time)
  } else {
    @file(edit store, slot, time)
  }

  @added += 1
  if @added > @full_at { @make_room(edit store) }
}

// Removes the first event, unless there's none, it leads a crowd or it's beyond the limit of
// rounds.
pub inline fn Ring.pop<T: Owned>(edit self, edit store: Store<T>, round_limit: Int) -> Event<T>? {
  spec first = old @first

  proved require @is_sound(store)
  claim @is_sound(store)
  claim if (old store).events.get(first) is some(event)
      and event.round < round_limit
      and not (old store).is_leader(first) {
    identical(result, some(event)) and store.has_lost(event, old store)
  } else {
    result is none and identical(self, old self) and identical(store, old store)
  }

  leaving = @first
  if not store.is_ready(leaving, round_limit) { return none }

  @departed += 1
  if @scout.list_count() >= min_scouted_lists { _ = @scout.step(store) }
  slot = @pop_week_quickly(edit store)
  if store.get(slot)?.time is some(time) and slot != store.delayed.home {
    (@first, @first_time) = (slot, time)
    return @depart(edit store, leaving, slot)
  }

  event = @depart(edit store, leaving, slot)
  @first = no_slot
  @search_past(edit store, slot)
  event
}

// Removes any event. Call `settle` afterward.
pub inline fn Ring.remove<T: Owned>(edit self, edit store: Store<T>, slot: Slot) -> Event<T> {
  proved require @is_steady(store)
  proved require store.events.get(slot)?.tag is not none and slot != store.delayed.home
  claim @is_steady(store) and @week_end() == (old self).week_end()
  claim identical(some(result), (old store).events.get(slot)) and store.has_lost(result, old store)
  claim identical(store.events, (old store.events).without(slot))

  event = store.remove(slot)
  proof @stays_filed(old store, store, slot)
  @unfile(edit store, slot, event.time)
  event
}

// Deals with a slot that has just lost its event, which was filed for this time.
inline fn Ring.unfile<T: Owned>(edit self, edit store: Store<T>, slot: Slot, time: Int) {
  proved require @can_unfile(store, slot, time)
  claim @is_steady(store) and @week.end == old @week.end
  claim @first == if slot == old @first { no_slot } else { old @first }

  @added -= 1
  if slot == @first {
    @first = no_slot
    @release(edit store, slot)
  } else if time <= @week.end and @week.remove(edit store, slot, time) {
    @release(edit store, slot)
  } else {
    // Finding it in a bucket would be slow. It stays until its day comes up, or until there are
    // enough like it to pay for a sweep.
    @stale += 1
    if time > @week.end {
      visit = @visits.latest(@week.end, time)
      proof visits.latest_is_kept(@layout, bucket_in(store.place(slot)) else 0, @week.end, time)
      store.mark_stale(slot, visit)
    }
  }
}

// Finds the first event again after a removal, and sweeps the ring if that's due.
pub inline fn Ring.settle<T: Owned>(edit self, edit store: Store<T>) {
  proved require @is_steady(store) and store.regrouping is none
  claim @is_sound(store) and store.has_same_events(old store)

  if @first == no_slot { @search_past(edit store, no_slot) }
  if @is_cluttered() { @rebuild(edit store) }
}

inline fn Ring.pop_week<T: Owned>(edit self, edit store: Store<T>) -> Slot {
  proved require not @week.is_blank()
  proved require @is_filed(store)
    and @first == no_slot
    and holds_only(@first, no_slot, store.chains)
  claim @is_up_next(result, store)

  slot = @week.pop(edit store)
  proof @buckets_stay_sound(old store, store, slot)
  proof @week_comes_first(store, slot)
  slot
}

inline fn Ring.pop_week_quickly<T: Owned>(edit self, edit store: Store<T>) -> Slot {
  proved require @is_filed(store) and holds_only(@first, no_slot, store.chains)
  proved require store.place(@first) == :loose
  claim store.place(@first) == :loose
  claim if result == no_slot {
    @is_filed(store) and holds_only(@first, no_slot, store.chains)
  } else {
    @is_up_next(result, store)
  }

  claim store.is_leader(@first) == (old store).is_leader(@first)

  slot = @week.pop_quickly(edit store) else return no_slot
  proof @buckets_stay_sound(old store, store, slot)
  proof @week_comes_first(store, slot)
  slot
}

// Takes the event that was first. The next slot, if that has been found, is the only other in hand.
inline fn Ring.depart<T: Owned>(
  self,
  edit store: Store<T>,
  leaving: Slot,
  _next: Slot,
) -> Event<T>? {
  proved require @is_filed(store) and holds_only(leaving, _next, store.chains) and leaving != _next
  proved require store.events.has(leaving) and store.place(leaving) == :loose
  proved require not store.is_leader(leaving) and leaving != store.delayed.home
  proved require store.regrouping is none
  proved require _next == no_slot
    or (store.place(_next) == :loose and is_first_but(leaving, _next, store.events))
  claim identical(result, (old store).events.get(leaving))
  claim result is some(event) and store.has_lost(event, old store)
  claim identical(store.events, (old store.events).without(leaving))
  claim @is_filed(store)
    and holds_only(no_slot, _next, store.chains)
    and holds_only(_next, no_slot, store.chains)
  claim _next == no_slot
    or (store.place(_next) == :loose and is_first_but(no_slot, _next, store.events))

  event = store.depart(leaving)
  proof @stays_filed(old store, store, leaving)
  event
}

// Whether there are enough stale slots to pay for a sweep.
fn Ring.is_cluttered(self) -> Bool {
  proved require @count() >= 0 and @stale >= 0

  @stale - 32 > @size()
}

fn Ring.goes_first<T: Owned>(self, store: Store<T>, slot: Slot, time: Int) -> Bool {
  proved require store.events.get(slot)?.time == time and time <= @first_time
  proved require @first == no_slot or store.events.get(@first)?.time == @first_time
  claim result == (@first == no_slot or not is_no_later(store.events, @first, slot))

  if time < @first_time { return true }
  first = store.ticket_in(@first) else return true
  store.ticket_in(slot) is some(ticket) and is_before(ticket, first)
}

inline fn Ring.put_first<T: Owned>(edit self, edit store: Store<T>, slot: Slot, time: Int) {
  proved require @can_add(store, slot, time)
  proved require @first == no_slot or not is_no_later(store.events, @first, slot)
  claim @first == slot and @is_steady_but(no_slot, store)

  if @first != no_slot {
    @week.file_first(edit store, @first, @first_time)
    prove @is_filed(store)
  } else {
    prove every other: Slot { other == slot or not store.place(other).is_in_use() }
    proof @week.is_blank_when_unused(store)
    @week.move_to(@layout, time)
    proof @week.is_sound_when_blank(store)
    prove @is_filed(store)
  }

  (@first, @first_time) = (slot, time)
}

inline fn Ring.file<T: Owned>(edit self, edit store: Store<T>, slot: Slot, time: Int) {
  proved require @can_file(store, slot, time)
  claim @is_filed(store) and has_filed_only(slot, store.chains, old store.chains)
  claim is_filed_in(store.place(slot)) and store.has_same_crowds(old store)

  if time > @week.end {
    @file_in_bucket(edit store, slot, time)
  } else if not @file_in_week(edit store, slot, time) {
    @add_to_agenda(edit store, slot)
  }
}

inline fn Ring.file_in_bucket<T: Owned>(edit self, edit store: Store<T>, slot: Slot, time: Int) {
  proved require @can_file(store, slot, time) and time > @week.end
  claim @is_filed(store) and has_filed_only(slot, store.chains, old store.chains)
  claim store.place(slot) is :letter(_, _)

  bucket = @layout.day_of(time) & (@buckets.size - 1)
  proof layouts.own_bucket_is_in_time(@layout, @week.end, time)
  prove bucket == @layout.bucket_for(time)
  @post(edit store, slot, bucket)
}

inline fn Ring.post<T: Owned>(edit self, edit store: Store<T>, slot: Slot, bucket: Int) {
  proved require store.events.get(slot)?.time is some(time)
    and @can_file(store, slot, time)
    and @layout.is_in_time(bucket, @week.end, time)
  proved require 0 <= bucket < @buckets.size
  claim @is_filed(store) and has_filed_only(slot, store.chains, old store.chains)
  claim store.place(slot) is :letter(_, _)

  @buckets.prefetch(bucket)
  at = @next_letter
  @next_letter = (at + 1) & (mail_delay - 1)
  @deliver(edit store, at)
  spec delivered = store
  @mail[at] = Letter { slot, bucket }
  store.note_place(slot, :letter(at, bucket))
  proof @week.stays_sound(delivered, store)
  prove are_posted(@mail, @buckets.size, store.chains)
}

inline fn Ring.deliver<T: Owned>(edit self, edit store: Store<T>, at: MailIndex) {
  proved require @is_filed(store)
  claim @is_filed(store) and has_filed_only(no_slot, store.chains, old store.chains)
  claim every each in 0..mail_delay {
    @mail[each].slot == if each == at { no_slot } else { (old @mail)[each].slot }
  }

  Letter { slot, bucket } = replace(edit @mail[at], Letter {})
  if slot == no_slot { return }

  store.note_place(slot, :loose)
  store.push(slot, edit @buckets[bucket], :bucket(bucket))
  proof @week.stays_sound(old store, store)
}

fn Ring.deliver_all<T: Owned>(edit self, edit store: Store<T>) {
  proved require @is_filed(store)
  claim @is_filed(store) and has_filed_only(no_slot, store.chains, old store.chains)
  claim every slot: Slot { store.place(slot) is not :letter(_, _) }

  for at in 0..mail_delay {
    invariant @is_filed(store) and has_filed_only(no_slot, store.chains, old store.chains)
    invariant every done in 0..at { @mail[done].slot == no_slot }

    @deliver(edit store, at)
  }
}

// Returns false if the slot needs to go in the agenda instead.
inline fn Ring.file_in_week<T: Owned>(
  edit self,
  edit store: Store<T>,
  slot: Slot,
  time: Int,
) -> Bool {
  proved require @can_file(store, slot, time) and time <= @week.end
  claim @is_filed(store) and has_filed_only(slot, store.chains, old store.chains)
  claim if result { store.place(slot) is :minute(_) } else { store.place(slot) == :loose }

  @week.file_alone(edit store, slot, time) or @file_in_shared_minute(edit store, slot, time)
}

fn Ring.file_in_shared_minute<T: Owned>(
  edit self,
  edit store: Store<T>,
  slot: Slot,
  time: Int,
) -> Bool {
  proved require @week.can_file(store, slot, time) and @week.is_busy_at(time)
  claim @week.is_sound(store) and week.has_moved_only(slot, store.chains, old store.chains)
  claim if result { store.place(slot) is :minute(_) } else { store.place(slot) == :loose }

  steps = @week.file_in_order(edit store, slot, time)
  @patience = counted(@patience, -(steps else agenda_cost))
  steps is not none
}

fn Ring.add_to_agenda<T: Owned>(edit self, edit store: Store<T>, slot: Slot) {
  proved require store.events.get(slot) is some(event)
    and @can_file(store, slot, event.time)
    and event.time <= @week.end
  claim @is_filed(store) and has_filed_only(slot, store.chains, old store.chains)
  claim store.place(slot) == :agenda and store.has_same_crowds(old store)

  store.watch_for_ties()
  @week.add_to_agenda(edit store, ticket_of(store, slot))
}

// Finds the first event, when the slot that was just popped, if any, is stale or due to be moved.
// This happens at least once a week, so it's also when the layout is reviewed.
fn Ring.search_past<T: Owned>(edit self, edit store: Store<T>, popped: Slot) {
  proved require @first == no_slot and @is_steady_but(popped, store) and @has_counted(store, 0)
  proved require popped == no_slot or @is_up_next(popped, store)
  proved require store.regrouping is none
  claim @is_sound(store) and store.has_same_events(old store)

  if store.get(popped)?.time is some(time) {
    @week.file_first(edit store, popped, time)
  } else if popped != no_slot {
    @release_stale(edit store, popped)
  }

  prove @is_steady(store)
  @finish_move(edit store)
  @find_first(edit store)
  if @size() < tuning.min_size(@layout) or @is_cluttered() {
    @rebuild(edit store)
  } else if @patience < 0 {
    @review(edit store)
  }
}

inline fn Ring.release_stale<T: Owned>(edit self, edit store: Store<T>, slot: Slot) {
  proved require @is_filed(store) and store.stale.has(slot) and store.place(slot) == :loose
  claim @is_filed(store) and store.has_released(slot, old store)
  claim @stale - store.stale.size() == old @stale - old store.stale.size()

  @release(edit store, slot)
  @stale -= 1
}

inline fn Ring.release<T: Owned>(self, edit store: Store<T>, slot: Slot) {
  proved require @is_filed(store) and store.stale.has(slot) and store.place(slot) == :loose
  claim @is_filed(store) and store.has_released(slot, old store)
  claim identical(store.stale, (old store.stale).without(slot))

  store.release(slot)
  proof @stays_filed(old store, store, slot)
}

inline fn Ring.find_first<T: Owned>(edit self, edit store: Store<T>) {
  proved require @is_searching(store)
  claim @is_sound(store) and store.has_same_events(old store)

  while @size() > 0 {
    invariant @is_searching(store) and store.has_same_events(old store)

    if @week.is_empty() {
      @open_next_busy_week(edit store)
      if @first != no_slot { return }
    }

    slot = @pop_week(edit store)
    if store.get(slot) is some(event) {
      (@first, @first_time) = (slot, event.time)
      return
    }

    @release_stale(edit store, slot)
  }

  @first_time = Int.max_value()
  if @stale > 0 { @rebuild(edit store) }
}

fn Ring.open_next_busy_week<T: Owned>(edit self, edit store: Store<T>) {
  proved require @is_searching(store) and @week.is_blank() and @count() > 0
  claim @is_steady(store) and store.has_same_events(old store) and store.delayed.home == no_slot
  claim @first != no_slot or not @week.is_blank()

  for _ in 0..@layout.weeks_per_year() {
    invariant @count() > 0
    invariant @is_searching(store) and @week.is_blank() and store.has_same_events(old store)

    proof @has_later_week(store)
    @open_next_week(edit store)
    if not @week.is_empty() { return }
  }

  // A whole year was empty, and there may be billions more like it.
  @rebuild(edit store)
}

// Starts the next week, and moves the slots that are due in it out of their buckets.
inline fn Ring.open_next_week<T: Owned>(edit self, edit store: Store<T>) {
  proved require @is_searching(store) and @week.is_blank() and @week.end < Int.max_value()
  claim @is_searching(store) and store.has_same_events(old store)

  proof @week.is_unused_when_blank(store)
  @deliver_all(edit store)
  days = @layout.days_per_week()
  monday = @layout.bucket_for(@week.end + 1)
  @patience = counted(@patience, -(days / 4 + 1))
  var walk = @take_buckets(edit store, monday, days), crowded_out = List<Ticket>()
  while walk.list_count() > 0 {
    invariant @is_filling(store, crowded_out) and @has_counted(store, 0)
    invariant walk.has_lanes(store.chains) and walk.list_count() <= max_days_per_week
    invariant every slot: Slot { store.place(slot) != :loose }

    slot = walk.take_slot(edit store)
    prove @is_filling(store, crowded_out)
    if store.get(slot)?.time is some(time) {
      @refile(edit store, slot, time, edit crowded_out)
    } else {
      @release_stale(edit store, slot)
    }
  }

  proof walk.has_ended(store.chains)
  if not crowded_out.is_empty() {
    store.watch_for_ties()
    @set_agenda(edit store, crowded_out)
  }

  prove @is_searching(store)
  @scout.clear()
  if store.end() > cached_slots { @send_scout(store, monday) }
}

// Starts the scout on next week's buckets, given the first of this week's.
inline fn Ring.send_scout<T: Owned>(edit self, store: Store<T>, monday: Int) {
  proved require 0 <= monday < @buckets.size

  days = @layout.days_per_week()
  for day in days..2 * days {
    @scout.add(store, @buckets[(monday + day) & (@buckets.size - 1)])
  }
}

fn Ring.set_agenda<T: Owned>(edit self, edit store: Store<T>, take crowded_out: List<Ticket>) {
  proved require @is_filling(store, crowded_out)
  proved require every slot: Slot { store.place(slot) is not :loose | :lane(_) }
  claim @is_filed(store) and holds_only(no_slot, no_slot, store.chains)

  @week.set_agenda(edit store, crowded_out)
}

// Moves on to the next week, whose buckets these are, and returns a walk of their lists.
inline fn Ring.take_buckets<T: Owned>(
  edit self,
  edit store: Store<T>,
  monday: Int,
  days: Size,
) -> Walk {
  proved require @is_filed(store) and @week.is_blank() and @week.end < Int.max_value()
  proved require monday == @layout.bucket_for(@week.end + 1) and days == @layout.days_per_week()
  proved require every slot: Slot {
    not store.place(slot).is_in_use() or store.place(slot) is :bucket(_)
  }

  claim @is_filed(store) and result.has_lanes(store.chains)
  claim result.list_count() <= max_days_per_week
  claim every slot: Slot {
    not store.place(slot).is_in_use() or store.place(slot) is :bucket(_) | :lane(_)
  }

  proof layouts.weeks_fill_the_year(@layout, monday, @week.end)
  var walk = Walk()
  for bucket in monday..monday + days {
    invariant @is_filed(store) and walk.has_lanes(store.chains)
    invariant walk.list_count() <= bucket - monday
    invariant every slot: Slot {
      match store.place(slot) {
        :bucket(other) => not (monday <= other < bucket)
        :lane(_) | :free | :vacant => true
        else => false
      }
    }

    walk.take_over(edit store, replace(edit @buckets[bucket], no_slot), bucket)
  }

  spec old_end = @week.end
  proof @week.is_unused_when_blank(store)
  @week.move_to(@layout, @week.end + 1)
  proof @week.is_sound_when_blank(store)
  proof stay_in_time(@layout, old_end, @week.end, store.chains, store.events, store.stale)
  walk
}

inline fn Ring.refile<T: Owned>(
  edit self,
  edit store: Store<T>,
  slot: Slot,
  time: Int,
  edit crowded_out: List<Ticket>,
) {
  proved require @is_filling(store, crowded_out) and @can_file(store, slot, time)
  claim @is_filling(store, crowded_out) and has_filed_only(slot, store.chains, old store.chains)
  claim store.place(slot) is :letter(_, _) | :minute(_) | :crowded_out

  if time > @week.end {
    @file_in_bucket(edit store, slot, time)
    @patience -= 1
  } else if not @file_in_week(edit store, slot, time) {
    @crowd_out(edit store, slot, edit crowded_out)
  }
}

inline fn Ring.crowd_out<T: Owned>(
  self,
  edit store: Store<T>,
  slot: Slot,
  edit crowded_out: List<Ticket>,
) {
  proved require @is_filling(store, crowded_out) and store.place(slot) == :loose
  proved require store.events.get(slot) is some(event) and event.time <= @week.end
  claim @is_filling(store, crowded_out) and has_filed_only(slot, store.chains, old store.chains)
  claim store.place(slot) == :crowded_out

  crowded_out.push(ticket_of(store, slot))
  store.note_place(slot, :crowded_out)
  proof @stays_filed(old store, store, slot)
}

fn ticket_of<T: Owned>(store: Store<T>, slot: Slot) -> Ticket {
  proved require store.events.has(slot)

  store.ticket_in(slot) else never
}
