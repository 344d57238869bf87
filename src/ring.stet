// Keeps a store's slots in the order of their events, in a ring of buckets like days on a calendar.
//
// A bucket is an unsorted list, and holds its day of every future year. When a week comes up, the
// slots that are due move from its buckets to its minutes. The layout affects only the speed.
//
// A slot may be in the bucket of another day than its event's, so long as that day's week is no
// later, and is filed again when it comes up. So a timer can be put off any number of times without
// touching a list.
import ./events { Event, Tag }
import ./layouts { Layout }
import ./links { Slot, no_slot }
import ./store { Move, Store }
import ./tickets { Ticket, is_before }
import ./tuning { Spacing }
import ./visits { Visit, Visits }
import ./walks { Walk }
import ./week { Week }

part ring_tags, ring_layout

// What it costs to use the agenda, as a number of wasted visits to a slot.
const agenda_cost = 8

// A ring with more slots than this may not fit in the processor's cache.
const cached_slots = 1 << 13

// With fewer lists, the scout would come back to a slot before it had arrived from memory.
const min_scouted_lists = 4

// A slot on its way into a bucket.
data Letter { slot: Slot = no_slot, bucket: Int = 0 }

const mail_delay = 8

type MailIndex = Int where 0 <= it < mail_delay

pub type Ring {
  pub readonly layout: Layout,
  visits: Visits,
  added: Int = 0,  // The number of events that were ever filed, less those that were canceled.
  departed: Int = 0,
  pub readonly stale: Int = 0,
  // The first event is never after this week, and its slot is in no list.
  pub readonly first: Slot = no_slot,
  pub readonly first_time: Int = Int.max_value(),
  week: Week,           // The other slots up to the end of this week.
  buckets: List<Slot>,  // The slots after it.
  // In a large ring, a bucket has to be fetched from memory. So a new slot waits here meanwhile.
  mail: [Letter; mail_delay] = [Letter {}; mail_delay],
  next_letter: MailIndex = 0,
  // This walks next week's lists, a step at each pop, only to bring them into the cache.
  scout: Walk = Walk(),
  full_at: Int = 0,   // The ring has room until more than this many have been added.
  patience: Int = 0,  // How many more visits may be wasted before the layout is reviewed.
  reviewed_at: Int,   // The first event's time when it last was.
  departed_at_review: Int = 0,
  pub readonly resizes: Int = 0,
  pub readonly retunes: Int = 0,
}

pub fn Ring.new(start: Int, layout: Layout = tuning.smallest_layout) -> Ring {
  buckets = List.filled(layout.bucket_count(), no_slot)
  var ring = Ring {
    layout,
    visits: Visits(layout),
    week: Week(layout, start),
    buckets,
    reviewed_at: start,
  }

  ring.start_period(0)
  ring
}

// The number of slots that have events.
pub fn Ring.size(self) -> Int { @added - @departed }

// Returns the tickets for a time that no event is before, in no particular order.
pub fn Ring.tickets_at<T: Owned>(self, store: Store<T>, time: Int) -> List<Ticket> {
  if time != @first_time { return [] }

  slots = @week.slots_near(store, @first_time) + [@first]
  tickets = slots.filter_map(slot => store.ticket_in(slot))
  tickets.filter(ticket => ticket.time == time and ticket.slot != store.delayed.home)
}

// Files a slot that has just been given an event for this time.
pub inline fn Ring.add<T: Owned>(edit self, edit store: Store<T>, slot: Slot, time: Int) {
  if time <= @first_time and @goes_first(store, slot, time) {
    if @first != no_slot {
      @week.file_first(edit store, @first, @first_time)
    } else {
      @week.move_to(@layout, time)
    }

    (@first, @first_time) = (slot, time)
  } else if time > @week.end {
    @file_in_bucket(edit store, slot, time)
  } else if not @file_in_week(edit store, slot, time) {
    @add_to_agenda(edit store, slot)
  }

  @added += 1
  if @added > @full_at { @make_room(edit store) }
}

// Removes the first event, unless there's none, it leads a crowd or it's beyond the limit of
// rounds.
pub inline fn Ring.pop<T: Owned>(edit self, edit store: Store<T>, round_limit: Int) -> Event<T>? {
  leaving = @first
  if not store.is_ready(leaving, round_limit) { return none }

  @departed += 1
  if @scout.list_count() >= min_scouted_lists { _ = @scout.step(store) }
  slot = @week.pop_quickly(edit store) else no_slot
  if store.get(slot)?.time is some(time) and slot != store.delayed.home {
    (@first, @first_time) = (slot, time)
    return store.depart(leaving)
  }

  event = store.depart(leaving)
  @first = no_slot
  @search_past(edit store, slot)
  event
}

// Removes any event. Call `settle` afterward.
pub inline fn Ring.remove<T: Owned>(edit self, edit store: Store<T>, slot: Slot) -> Event<T> {
  event = store.remove(slot)
  @unfile(edit store, slot, event.time)
  event
}

// Deals with a slot that has just lost its event, which was filed for this time.
inline fn Ring.unfile<T: Owned>(edit self, edit store: Store<T>, slot: Slot, time: Int) {
  @added -= 1
  if slot == @first {
    @first = no_slot
    store.release(slot)
  } else if time <= @week.end and @week.remove(edit store, slot, time) {
    store.release(slot)
  } else {
    // Finding it in a bucket would be slow. It stays until its day comes up, or until there are
    // enough like it to pay for a sweep.
    @stale += 1
    if time > @week.end { store.mark_stale(slot, @visits.latest(@week.end, time)) }
  }
}

// Finds the first event again after a removal, and sweeps the ring if that's due.
pub inline fn Ring.settle<T: Owned>(edit self, edit store: Store<T>) {
  if @first == no_slot { @search_past(edit store, no_slot) }
  if @stale > @size() + 32 { @rebuild(edit store) }
}

fn Ring.goes_first<T: Owned>(self, store: Store<T>, slot: Slot, time: Int) -> Bool {
  if time < @first_time { return true }
  first = store.ticket_in(@first) else return true
  store.ticket_in(slot) is some(ticket) and is_before(ticket, first)
}

inline fn Ring.file_in_bucket<T: Owned>(edit self, edit store: Store<T>, slot: Slot, time: Int) {
  bucket = @layout.day_of(time) & (@buckets.size - 1)
  @buckets.prefetch(bucket)
  at = @next_letter
  @next_letter = (at + 1) & (mail_delay - 1)
  @deliver(edit store, at)
  @mail[at] = Letter { slot, bucket }
  store.note_place(slot, :letter(at, bucket))
}

inline fn Ring.deliver<T: Owned>(edit self, edit store: Store<T>, at: MailIndex) {
  Letter { slot, bucket } = replace(edit @mail[at], Letter {})
  if slot == no_slot { return }

  store.note_place(slot, :loose)
  store.push(slot, edit @buckets[bucket], :bucket(bucket))
}

fn Ring.deliver_all<T: Owned>(edit self, edit store: Store<T>) {
  for at in 0..mail_delay { @deliver(edit store, at) }
}

// Returns false if the slot needs to go in the agenda instead.
inline fn Ring.file_in_week<T: Owned>(
  edit self,
  edit store: Store<T>,
  slot: Slot,
  time: Int,
) -> Bool {
  @week.file_alone(edit store, slot, time) or @file_in_shared_minute(edit store, slot, time)
}

fn Ring.file_in_shared_minute<T: Owned>(
  edit self,
  edit store: Store<T>,
  slot: Slot,
  time: Int,
) -> Bool {
  steps = @week.file_in_order(edit store, slot, time)
  @patience -= steps else agenda_cost
  steps is not none
}

fn Ring.add_to_agenda<T: Owned>(edit self, edit store: Store<T>, slot: Slot) {
  store.watch_for_ties()
  @week.add_to_agenda(edit store, ticket_of(store, slot))
}

// Finds the first event, when the slot that was just popped, if any, is stale or due to be moved.
// This happens at least once a week, so it's also when the layout is reviewed.
fn Ring.search_past<T: Owned>(edit self, edit store: Store<T>, popped: Slot) {
  if store.get(popped)?.time is some(time) {
    @week.file_first(edit store, popped, time)
  } else if popped != no_slot {
    @release_stale(edit store, popped)
  }

  @finish_move(edit store)
  @find_first(edit store)
  if @size() < tuning.min_size(@layout) or @stale > @size() + 32 {
    @rebuild(edit store)
  } else if @patience < 0 {
    @review(edit store)
  }
}

inline fn Ring.release_stale<T: Owned>(edit self, edit store: Store<T>, slot: Slot) {
  store.release(slot)
  @stale -= 1
}

inline fn Ring.find_first<T: Owned>(edit self, edit store: Store<T>) {
  while @size() > 0 {
    if @week.is_empty() {
      @open_next_busy_week(edit store)
      if @first != no_slot { return }
    }

    slot = @week.pop(edit store)
    if store.get(slot) is some(event) {
      (@first, @first_time) = (slot, event.time)
      return
    }

    @release_stale(edit store, slot)
  }

  @first_time = Int.max_value()
  if @stale > 0 { @rebuild(edit store) }
}

fn Ring.open_next_busy_week<T: Owned>(edit self, edit store: Store<T>) {
  for _ in 0..@layout.weeks_per_year() {
    @open(edit store, @week.end + 1)
    if not @week.is_empty() { return }
  }

  // A whole year was empty, and there may be billions more like it.
  @rebuild(edit store)
}

// Starts a week, and moves the slots that are due in it out of their buckets.
inline fn Ring.open<T: Owned>(edit self, edit store: Store<T>, start: Int) {
  @deliver_all(edit store)
  @week.move_to(@layout, start)
  days = @layout.days_per_week()
  monday = @layout.bucket_for(start)
  @patience -= days / 4 + 1

  var walk = Walk(), crowded_out = List<Ticket>()
  for bucket in monday..monday + days {
    walk.take_over(edit store, replace(edit @buckets[bucket], no_slot), bucket)
  }

  while walk.list_count() > 0 {
    slot = walk.take_slot(edit store)
    if store.get(slot)?.time is some(time) {
      @refile(edit store, slot, time, edit crowded_out)
    } else {
      @release_stale(edit store, slot)
    }
  }

  if not crowded_out.is_empty() {
    store.watch_for_ties()
    @week.set_agenda(edit store, crowded_out)
  }

  @scout.clear()
  if store.end() > cached_slots {
    next_monday = (monday + days) & (@buckets.size - 1)
    for bucket in @buckets[next_monday..next_monday + days] { @scout.add(store, bucket) }
  }
}

inline fn Ring.refile<T: Owned>(
  edit self,
  edit store: Store<T>,
  slot: Slot,
  time: Int,
  edit crowded_out: List<Ticket>,
) {
  if time > @week.end {
    @file_in_bucket(edit store, slot, time)
    @patience -= 1
  } else if not @file_in_week(edit store, slot, time) {
    crowded_out.push(ticket_of(store, slot))
    store.note_place(slot, :crowded_out)
  }
}

fn ticket_of<T: Owned>(store: Store<T>, slot: Slot) -> Ticket {
  store.ticket_in(slot) else panic("a stale slot is never filed")
}
