// Keeps a store's slots in the order of their events, in a ring of buckets like days on a calendar.
//
// A bucket is an unsorted list, and holds its day of every future year. When a week comes up, the
// slots that are due move from its buckets to its minutes. The layout affects only the speed.
//
// A slot may be in the bucket of another day than its event's, so long as that day's week is no
// later, and is filed again when it comes up. So a timer can be put off any number of times without
// touching a list.
import ./layouts { Layout }
import ./links { Slot, no_slot }
import ./store { Event, Move, Store, Tag }
import ./tickets { Ticket, is_before }
import ./tuning { Spacing }
import ./visits { Visit, Visits, unknown_visit }
import ./walks { Walk }
import ./week { Week }

// What it costs to use the agenda, as a number of wasted visits to a slot.
const agenda_cost = 8

// A slot on its way into a bucket.
data Letter { slot: Slot = no_slot, bucket: Int = 0 }

// A ring with more slots than this may not fit in the processor's cache.
const cached_slots = 1 << 13

// With fewer lists, the scout would come back to a slot before it had arrived from memory.
const min_scouted_lists = 4

const mail_delay = 8

type MailIndex = Int where 0 <= it < mail_delay

pub type Ring {
  pub readonly layout: Layout,
  visits: Visits,
  added: Int = 0,  // The number of events that were ever filed, less those that were canceled.
  departed: Int = 0,
  pub readonly stale: Int = 0,
  pub readonly first: Slot = no_slot,
  pub readonly first_time: Int = Int.max_value(),
  week: Week,           // The other slots up to the end of this week.
  buckets: List<Slot>,  // The slots after it.
  // In a large ring, a bucket has to be fetched from memory. So a new slot waits here meanwhile.
  mail: [Letter; mail_delay] = [Letter {}; mail_delay],
  next_letter: MailIndex = 0,
  // This walks next week's lists, a step at each pop, only to bring them into the cache.
  scout: Walk = Walk(),
  full_at: Int = 0,   // The ring has room until more than this many have been added.
  patience: Int = 0,  // How many more visits may be wasted before the layout is reviewed.
  reviewed_at: Int,   // The first event's time when it last was.
  departed_at_review: Int = 0,
  pub readonly resizes: Int = 0,
  pub readonly retunes: Int = 0,
}

pub fn Ring.new(start: Int, layout: Layout = tuning.smallest_layout) -> Ring {
  buckets = List.filled(layout.bucket_count(), no_slot)
  var ring = Ring {
    layout,
    visits: Visits(layout),
    week: Week(layout, start),
    buckets,
    reviewed_at: start,
  }

  ring.start_period(0)
  ring
}

// The number of slots that have events.
pub fn Ring.size(self) -> Int { @added - @departed }

// Returns the tickets for a time that no event is before, in no particular order.
pub fn Ring.tickets_at<T: Owned>(self, store: Store<T>, time: Int) -> List<Ticket> {
  if time != @first_time { return [] }

  slots = @week.slots_near(store, @first_time) + [@first]
  tickets = slots.filter_map(slot => store.ticket_in(slot))
  tickets.filter(ticket => ticket.time == time and ticket.slot != store.delayed.home)
}

// Files a slot that has just been given an event for this time.
pub inline fn Ring.add<T: Owned>(edit self, edit store: Store<T>, slot: Slot, time: Int) {
  if time <= @first_time and @goes_first(store, slot, time) {
    if @first != no_slot {
      @week.file_first(edit store, @first, @first_time)
    } else {
      @week.move_to(@layout, time)
    }

    (@first, @first_time) = (slot, time)
  } else if time > @week.end {
    @file_in_bucket(edit store, slot, time)
  } else if not @file_in_week(edit store, slot, time) {
    @add_to_agenda(edit store, slot)
  }

  @added += 1
  if @added > @full_at { @make_room(edit store) }
}

// Stores and files an event that has a tag, whose home mustn't have a delayed move.
pub inline fn Ring.add_tagged<T: Owned>(
  edit self,
  edit store: Store<T>,
  home: Slot,
  tag: Tag,
  take event: Event<T>,
) {
  time = event.time
  if @can_reuse(store.visit_to(home), time) {
    @reuse(edit store, home, tag, event)
  } else if store.is_vacant(home) {
    store.insert_at_home(home, tag, event)
    @add(edit store, home, time)
  } else {
    @add_to_group(edit store, tag, event)
  }
}

// Carries out the store's delayed move, if it has one.
//
// A move is only delayed if its event isn't first, and its new time is after this week. So it can
// wait until that event would be first, or the week ends.
pub inline fn Ring.finish_move<T: Owned>(edit self, edit store: Store<T>) {
  if store.delayed.home == no_slot { return }

  move = store.take_delayed()
  if store.get(move.home) is some(event) and @can_postpone(event.time, move.time) {
    store.postpone(move.home, move.time, move.arrival)
  } else {
    @move_to_another_list(edit store, move)
  }
}

// Whether an event can be given a new time while its slot stays where it is.
pub fn Ring.can_postpone(self, time: Int, new_time: Int) -> Bool { @week.end < time <= new_time }

// Whether a move of this slot to this time can be delayed.
pub fn Ring.can_delay(self, slot: Slot, time: Int) -> Bool { slot != @first and time > @week.end }

// Whether a slot is stale, and will be visited in time for an event.
inline fn Ring.can_reuse(self, visit: Visit, time: Int) -> Bool {
  @visits.is_in_time(visit, @week.end, time)
}

// Removes the first event, unless there's none, it leads a crowd or it's beyond the limit of
// rounds.
pub inline fn Ring.pop<T: Owned>(edit self, edit store: Store<T>, round_limit: Int) -> Event<T>? {
  leaving = @first
  if not store.is_ready(leaving, round_limit) { return none }

  @departed += 1
  if @scout.list_count() >= min_scouted_lists { _ = @scout.step(store) }
  slot = @week.pop_quickly(store) else no_slot
  if store.get(slot)?.time is some(time) and slot != store.delayed.home {
    (@first, @first_time) = (slot, time)
    return store.depart(leaving)
  }

  event = store.depart(leaving)
  @search_past(edit store, slot)
  event
}

// Removes any event. Call `settle` afterward.
pub inline fn Ring.remove<T: Owned>(edit self, edit store: Store<T>, slot: Slot) -> Event<T> {
  event = store.remove(slot)
  @added -= 1
  if slot == @first {
    @first = no_slot
    store.release(slot)
  } else if event.time <= @week.end and @week.remove(edit store, slot, event.time) {
    store.release(slot)
  } else {
    // Finding it in a bucket would be slow. It stays until its day comes up, or until there are
    // enough like it to pay for a sweep.
    @stale += 1
    is_in_bucket = event.time > @week.end
    store.mark_stale(
      slot,
      if is_in_bucket { @visits.latest(@week.end, event.time) } else { unknown_visit },
    )
  }

  event
}

// Finds the first event again after a removal, and sweeps the ring if that's due.
pub inline fn Ring.settle<T: Owned>(edit self, edit store: Store<T>) {
  if @first == no_slot { @search_past(edit store, no_slot) }
  if @stale > @size() + 32 { @rebuild(edit store) }
}

inline fn Ring.reuse<T: Owned>(
  edit self,
  edit store: Store<T>,
  home: Slot,
  tag: Tag,
  take event: Event<T>,
) {
  store.insert_at_home(home, tag, event)
  (@added, @stale) = (@added + 1, @stale - 1)
}

fn Ring.add_to_group<T: Owned>(edit self, edit store: Store<T>, tag: Tag, take event: Event<T>) {
  time = event.time
  @add(edit store, store.insert_in_group(tag, event), time)
  if store.is_short_of_homes() { @rebuild(edit store) }
}

fn Ring.move_to_another_list<T: Owned>(edit self, edit store: Store<T>, move: Move) {
  var event = @remove(edit store, move.home)
  (event.time, event.round, event.arrival) = (move.time, 0, move.arrival)
  tag = event.tag else panic("a home's event has a tag")
  if @can_reuse(store.visit_to(move.home), move.time) {
    @reuse(edit store, move.home, tag, event)
    return
  }

  var slot = move.home
  if store.is_vacant(slot) {
    store.insert_at_home(slot, tag, event)
  } else {
    slot = store.insert_in_group(tag, event)
  }

  @file_in_bucket(edit store, slot, move.time)
  @added += 1
}

fn Ring.goes_first<T: Owned>(self, store: Store<T>, slot: Slot, time: Int) -> Bool {
  if time < @first_time { return true }
  first = store.ticket_in(@first) else return true
  store.ticket_in(slot) is some(ticket) and is_before(ticket, first)
}

inline fn Ring.file_in_bucket<T: Owned>(edit self, edit store: Store<T>, slot: Slot, time: Int) {
  bucket = @layout.day_of(time) & (@buckets.size - 1)
  @buckets.prefetch(bucket)
  at = @next_letter
  @next_letter = (at + 1) & (mail_delay - 1)
  @deliver(edit store, replace(edit @mail[at], Letter { slot, bucket }))
}

inline fn Ring.deliver<T: Owned>(edit self, edit store: Store<T>, letter: Letter) {
  if letter.slot == no_slot { return }
  store.set_next(letter.slot, replace(edit @buckets[letter.bucket], letter.slot))
}

fn Ring.deliver_all<T: Owned>(edit self, edit store: Store<T>) {
  for at in 0..mail_delay { @deliver(edit store, replace(edit @mail[at], Letter {})) }
}

// Returns false if the slot needs to go in the agenda instead.
inline fn Ring.file_in_week<T: Owned>(
  edit self,
  edit store: Store<T>,
  slot: Slot,
  time: Int,
) -> Bool {
  @week.file_alone(edit store, slot, time) or @file_in_shared_minute(edit store, slot, time)
}

fn Ring.file_in_shared_minute<T: Owned>(
  edit self,
  edit store: Store<T>,
  slot: Slot,
  time: Int,
) -> Bool {
  steps = @week.file_in_order(edit store, slot, time)
  @patience -= steps else agenda_cost
  steps is not none
}

fn Ring.add_to_agenda<T: Owned>(edit self, edit store: Store<T>, slot: Slot) {
  store.watch_for_ties()
  @week.add_to_agenda(ticket_of(store, slot))
}

fn Ring.make_room<T: Owned>(edit self, edit store: Store<T>) {
  @full_at = @departed + tuning.max_size(@layout)
  if @added > @full_at { @rebuild(edit store) }
}

// Finds the first event, when the slot that was just popped, if any, is stale or due to be moved.
// This happens at least once a week, so it's also when the layout is reviewed.
fn Ring.search_past<T: Owned>(edit self, edit store: Store<T>, popped: Slot) {
  @first = no_slot
  if store.get(popped)?.time is some(time) {
    @week.file_first(edit store, popped, time)
  } else if popped != no_slot {
    @release_stale(edit store, popped)
  }

  @finish_move(edit store)
  @find_first(edit store)
  if @size() < tuning.min_size(@layout) or @stale > @size() + 32 {
    @rebuild(edit store)
  } else if @patience < 0 {
    @review(edit store)
  }
}

inline fn Ring.release_stale<T: Owned>(edit self, edit store: Store<T>, slot: Slot) {
  store.release(slot)
  @stale -= 1
}

inline fn Ring.find_first<T: Owned>(edit self, edit store: Store<T>) {
  while @size() > 0 {
    if @week.is_empty() {
      @open_next_busy_week(edit store)
      if @first != no_slot { return }
    }

    slot = @week.pop(store)
    if store.get(slot) is some(event) {
      (@first, @first_time) = (slot, event.time)
      return
    }

    @release_stale(edit store, slot)
  }

  @first_time = Int.max_value()
  if @stale > 0 { @rebuild(edit store) }
}

fn Ring.open_next_busy_week<T: Owned>(edit self, edit store: Store<T>) {
  for _ in 0..@layout.weeks_per_year() {
    @open(edit store, @week.end + 1)
    if not @week.is_empty() { return }
  }

  // A whole year was empty, and there may be billions more like it.
  @rebuild(edit store)
}

// Starts a week, and moves the slots that are due in it out of their buckets.
inline fn Ring.open<T: Owned>(edit self, edit store: Store<T>, start: Int) {
  @deliver_all(edit store)
  @week.move_to(@layout, start)
  days = @layout.days_per_week()
  monday = @layout.bucket_for(start)
  @patience -= days / 4 + 1

  var walk = Walk(), crowded_out = List<Ticket>()
  for edit bucket in @buckets[monday..monday + days] {
    walk.add(store, replace(edit bucket, no_slot))
  }

  while walk.list_count() > 0 {
    slot = walk.step(store)
    if store.get(slot)?.time is some(time) {
      @refile(edit store, slot, time, edit crowded_out)
    } else {
      @release_stale(edit store, slot)
    }
  }

  if not crowded_out.is_empty() {
    store.watch_for_ties()
    @week.set_agenda(crowded_out)
  }

  @scout.clear()
  if store.end() > cached_slots {
    next_monday = (monday + days) & (@buckets.size - 1)
    for bucket in @buckets[next_monday..next_monday + days] { @scout.add(store, bucket) }
  }
}

inline fn Ring.refile<T: Owned>(
  edit self,
  edit store: Store<T>,
  slot: Slot,
  time: Int,
  edit crowded_out: List<Ticket>,
) {
  if time > @week.end {
    @file_in_bucket(edit store, slot, time)
    @patience -= 1
  } else if not @file_in_week(edit store, slot, time) {
    crowded_out.push(ticket_of(store, slot))
  }
}

// Rebuilds the ring if the spacing of its events has changed.
fn Ring.review<T: Owned>(edit self, edit store: Store<T>) {
  // If the week jumped ahead to a distant event, all that were added since are in its first minute.
  has_run_ahead = @first_time < @week.start
  if has_run_ahead or not @is_well_tuned(store) {
    @rebuild(edit store)
  } else {
    @start_period(store.end())
  }
}

fn Ring.is_well_tuned<T: Owned>(self, store: Store<T>) -> Bool {
  // This spares a steady load from having all of its events visited.
  if @pace(@first_time) is some(bits) and tuning.is_close(@layout.width_bits, bits) { return true }
  tuning.is_close(@layout.width_bits, @best_layout(store, @first_time).width_bits)
}

// Refiles every event under the layout that now suits them best.
fn Ring.rebuild<T: Owned>(edit self, edit store: Store<T>) {
  @finish_move(edit store)
  store.sweep(@size())
  earliest = if @first != no_slot { @first_time } else { earliest_time(store) }
  layout = if @size() > 0 { @best_layout(store, earliest) } else { tuning.empty_layout(@layout) }
  if layout.count_bits != @layout.count_bits { @resizes += 1 }
  if layout.width_bits != @layout.width_bits { @retunes += 1 }

  (@layout, @visits) = (layout, Visits(layout))
  @week = Week(layout, if @size() > 0 { earliest } else { @week.start })
  @mail = [Letter {}; mail_delay]
  @scout.clear()
  @buckets.clear()
  @buckets.shrink_to_fit()
  @buckets = List.filled(layout.bucket_count(), no_slot)
  var crowded_out = List<Ticket>()
  for slot in 0..store.end() {
    if store.get(slot)?.time is some(time) { @refile(edit store, slot, time, edit crowded_out) }
  }

  @week.set_agenda(crowded_out)
  @stale = 0
  @first = if @size() > 0 { @week.pop(store) } else { no_slot }
  @first_time = store.get(@first)?.time else Int.max_value()
  @start_period(store.end())
}

fn Ring.start_period(edit self, slots: Size) {
  @full_at = @departed + tuning.max_size(@layout)
  @patience = tuning.patience(@layout, slots)
  if @size() > 0 { @reviewed_at = @first_time }
  @departed_at_review = @departed
}

fn Ring.best_layout<T: Owned>(self, store: Store<T>, earliest: Int) -> Layout {
  // A few events say little about their spacing, so the empty stretch before them counts too.
  var spacing =
    Spacing(if @size() < tuning.events_per_day { min(@week.end, earliest) } else { earliest })
  for slot in 0..store.end() {
    if store.get(slot) is some(event) { spacing.add(event.time) }
  }

  // Events that are short-lived are a small part of those pending, but most of those that leave.
  layout = spacing.best_layout()
  Layout { ..layout, width_bits: min(layout.width_bits, @pace(earliest) else layout.width_bits) }
}

fn Ring.pace(self, earliest: Int) -> layouts.Exponent? {
  tuning.width_for_pace(@departed - @departed_at_review, @reviewed_at, earliest)
}

fn earliest_time<T: Owned>(store: Store<T>) -> Int {
  var earliest = Int.max_value()
  for slot in 0..store.end() {
    if store.get(slot) is some(event) { earliest = min(earliest, event.time) }
  }

  earliest
}

fn ticket_of<T: Owned>(store: Store<T>, slot: Slot) -> Ticket {
  store.ticket_in(slot) else panic("a stale slot is never filed")
}

// The claims are written in these terms.

// Whether every event is filed just once, where it will be found in time, and the first is first.
pub fn Ring.is_sound<T: Owned>(self, store: Store<T>) -> Bool {
  if @buckets.size != @layout.bucket_count() or not @week.is_sound(store, @layout) { return false }

  var filed = @week.slots(store)
  for index, first in @buckets {
    for slot in store.list_from(first) {
      filed.push(slot)
      if not @is_found_in_time(store, slot, index) { return false }
    }
  }

  for letter in @mail {
    if letter.slot == no_slot { continue }
    filed.push(letter.slot)
    if not @is_found_in_time(store, letter.slot, letter.bucket) { return false }
  }

  if @first != no_slot { filed.push(@first) }
  store.is_sound(filed)
    and @size() == filed.count(slot => store.get(slot) is not none)
    and (@size() == 0 or @first_time <= @week.end)
    and (store.delayed.home == no_slot or @can_delay(store.delayed.home, store.delayed.time))
    and @stale == filed.size - @size()
    and (store.get(@first) is none) == (@size() == 0)
    and @first_time == (store.get(@first)?.time else Int.max_value())
    and filed.all(slot => store.is_no_earlier(slot, @first))
}

fn Ring.is_found_in_time<T: Owned>(self, store: Store<T>, slot: Slot, bucket: Size) -> Bool {
  tomorrow = i128(@layout.day_of(@week.end)) + 1
  day = tomorrow + ((bucket - tomorrow) & (@buckets.size - 1))
  week_start = (day - (day & (@layout.days_per_week() - 1))) * @layout.width()
  if store.get(slot) is some(event) { return week_start <= event.time }

  // A stale home mustn't be reused for a time before the week in which it's visited.
  too_early = Int.of(week_start - 1) else return false
  not store.is_home(slot) or not @can_reuse(store.visit_to(slot), too_early)
}
