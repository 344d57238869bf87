// The events that are due soonest, kept in order.
//
// A week is cut into minutes, which are so short that most have one event or none. Each has a
// sorted list, and a bit that says whether it's empty. So filing an event or finding the first
// usually takes no comparison at all. What a crowded minute can't take quickly goes to the agenda.
import ./agenda { Agenda, count_for }
import ./busy_minutes { BusyMinutes, Minute }
import ./chains { Chains, Place }
import ./events { Event, rank, ticket_for }
import ./layouts { Exponent, Layout }
import ./links { Slot, no_slot }
import ./store { Store }
import ./tickets { Ticket, is_before }

part week_rules

// How far a minute's list is searched before the agenda is the quicker way.
const max_steps = 8

pub type Week {
  pub readonly start: Int,
  pub readonly end: Int,  // This is the week's last tick.
  minute_bits: Exponent,
  last_minute: Minute,
  minutes: List<Slot>,  // Where each minute's list starts.
  busy: BusyMinutes,
  agenda: Agenda,
  has_agenda: Bool,
  pub readonly layout: ProofOnly<Layout>,
}
  claim fits(@layout, @start, @end, @minute_bits, @last_minute)
  claim @minutes.size == @last_minute + 1 and @has_agenda != @agenda.is_empty()
  claim every minute: Minute { @busy.has(minute) == (head_at(@minutes, minute) != no_slot) }

pub fn Week.new(layout: Layout, time: Int) -> Week {
  claim result.layout == layout and result.is_blank() and time <= result.end

  proof week_fits(layout, time)
  minutes = List.filled(layout.minutes_per_week(), no_slot)
  Week {
    start: time & ~layout.week_mask(),
    end: time | layout.week_mask(),
    minute_bits: layout.minute_bits(),
    last_minute: minutes.size - 1,
    minutes,
    busy: BusyMinutes(),
    agenda: Agenda([]),
    has_agenda: false,
    layout: proof_only(layout),
  }
}

// Turns an empty week into the one that includes a time.
pub fn Week.move_to(edit self, layout: Layout, time: Int) {
  proved require layout == @layout and @is_blank()
  claim @is_blank() and @end == time | layout.week_mask() and time <= @end

  proof week_fits(layout, time)
  @start = time & ~layout.week_mask()
  @end = time | layout.week_mask()
}

pub fn Week.is_empty(self) -> Bool {
  claim result == @is_blank()

  @busy.is_empty() and not @has_agenda
}

// How many of the tickets that were sorted when the week was opened are still waiting.
pub fn Week.batch_size(self) -> Size { @agenda.batch_size() }

// Returns some slots, which include all that have this time. It skips the later events, since any
// number of those may share its minute or the agenda.
pub fn Week.slots_near<T: Owned>(self, store: Store<T>, time: Int) -> List<Slot> {
  proved require @is_sound(store)
  claim every slot in result { slot < store.end() }
  claim every slot: Slot {
    if is_in_week(store.place(slot)) and store.events.get(slot)?.time == time { result.has(slot) }
  }

  minute = @minute_of(time)
  @list_until(store, minute, time) + @agenda.tickets_until(time).map(ticket => ticket.slot)
}

// Returns the slots of a minute that come before its first event after a time.
fn Week.list_until<T: Owned>(self, store: Store<T>, minute: Minute, time: Int) -> List<Slot> {
  spec list = Place.minute(minute)

  proved require @is_sound(store) and minute < @minutes.size
  claim every slot in result { slot < store.end() }
  claim every slot: Slot {
    if store.place(slot) == list and store.events.get(slot)?.time == time { result.has(slot) }
  }

  var slots = List<Slot>(), next = @minutes[minute]
  while next != no_slot and (store.get(next)?.time else time) <= time {
    invariant next == no_slot or store.place(next) == list
    invariant every slot: Slot {
      slots.has(slot)
        == (store.place(slot) == list
          and (next == no_slot or store.chains.depth(slot) > store.chains.depth(next)))
    }

    slots.push(next)
    next = store.next(next)
  }

  slots
}

// Files a slot in its minute, and returns true, if that's empty.
pub inline fn Week.file_alone<T: Owned>(
  edit self,
  edit store: Store<T>,
  slot: Slot,
  time: Int,
) -> Bool {
  proved require @can_file(store, slot, time)
  claim @is_sound(store) and has_moved_only(slot, store.chains, old store.chains)
  claim if result {
    store.place(slot) is :minute(_)
  } else {
    identical(store.chains, old store.chains)
  }

  claim result or @is_busy_at(time)

  minute = @minute_of(time)
  if @minutes[minute] != no_slot { return false }

  store.push(slot, edit @minutes[minute], :minute(minute))
  @busy.add(minute)
  true
}

// Files a slot in a minute that has others, and returns how many it had to pass. Returns none, and
// doesn't file it, if there are too many.
pub inline fn Week.file_in_order<T: Owned>(
  edit self,
  edit store: Store<T>,
  slot: Slot,
  time: Int,
) -> Size? {
  proved require @can_file(store, slot, time) and @is_busy_at(time)
  claim @is_sound(store) and has_moved_only(slot, store.chains, old store.chains)
  claim if result is none { store.place(slot) == :loose } else { store.place(slot) is :minute(_) }

  minute = @minute_of(time)
  var previous = no_slot, next = @minutes[minute], steps: Size = 0
  while next != no_slot and not goes_before(store, slot, time, next) {
    invariant follows(store.chains, :minute(minute), previous, next)
    invariant every passed: Slot {
      if previous != no_slot
          and store.place(passed) == :minute(minute)
          and store.chains.depth(passed) >= store.chains.depth(previous) {
        is_no_later(store.events, passed, slot)
      }
    }

    if steps == max_steps { return none }
    (previous, next, steps) = (next, store.next(next), steps + 1)
  }

  if previous == no_slot {
    store.push(slot, edit @minutes[minute], :minute(minute))
  } else {
    store.link_between(previous, slot, next)
  }

  steps
}

// Files a slot whose event comes before all the others.
pub fn Week.file_first<T: Owned>(edit self, edit store: Store<T>, slot: Slot, time: Int) {
  proved require @can_file(store, slot, time) and leads_week(store, slot)
  claim @is_sound(store) and has_moved_only(slot, store.chains, old store.chains)
  claim store.place(slot) is :minute(_)

  minute = @minute_of(time)
  store.push(slot, edit @minutes[minute], :minute(minute))
  @busy.add(minute)
}

pub fn Week.add_to_agenda<T: Owned>(edit self, edit store: Store<T>, ticket: Ticket) {
  proved require @can_file(store, ticket.slot, ticket.time) and store.ticket(ticket.slot) == ticket
  claim @is_sound(store) and has_moved_only(ticket.slot, store.chains, old store.chains)
  claim store.place(ticket.slot) == :agenda

  store.note_place(ticket.slot, :agenda)
  @agenda.add(ticket)
  @has_agenda = true
}

// Replaces an empty agenda. Sorting a batch is quicker than adding its tickets one at a time.
pub fn Week.set_agenda<T: Owned>(edit self, edit store: Store<T>, take tickets: List<Ticket>) {
  proved require @is_sound(store) and are_crowded_out(tickets, store, @end)
  proved require every slot: Slot { store.place(slot) != :agenda }
  claim @is_sound(store)
  claim identical(store.chains, (old store.chains).renamed(:crowded_out, :agenda))

  store.note_handover(:crowded_out, :agenda)
  @has_agenda = not tickets.is_empty()
  @agenda = Agenda(tickets)
}

// Removes the slot that has the first event, or else a stale one. The week mustn't be empty.
pub fn Week.pop<T: Owned>(edit self, edit store: Store<T>) -> Slot {
  proved require @is_sound(store) and not @is_blank()
  claim @has_popped(result, store, old store.chains)

  if @has_agenda and @pop_agenda(edit store) is some(slot) { return slot }
  @pop_minutes(edit store) else never
}

// The same, but returns none unless that's simply the first slot of the first busy minute.
pub inline fn Week.pop_quickly<T: Owned>(edit self, edit store: Store<T>) -> Slot? {
  proved require @is_sound(store)
  claim if result is some(slot) { @has_popped(slot, store, old store.chains) }
  claim if result is none {
    identical(self, old self) and identical(store.chains, old store.chains)
  }

  if @has_agenda { none } else { @pop_minutes(edit store) }
}

inline fn Week.pop_minutes<T: Owned>(edit self, edit store: Store<T>) -> Slot? {
  proved require @is_sound(store) and @may_pop_minutes(store)
  claim if result is some(slot) { @has_popped(slot, store, old store.chains) }
  claim if result is none {
    identical(self, old self) and identical(store.chains, old store.chains)
  }

  claim (result is none) == (old @busy).is_empty()

  if @busy.is_empty() { return none }

  minute = @busy.first()
  prove leads_minutes(store, @minutes[minute])
  edit first = @minutes[minute]
  slot = store.pop(edit first, :minute(minute))
  @busy.remove_first_if(first == no_slot)
  proof @stays_sound_without(old self, old store, store, slot)
  slot
}

// Takes a slot out of its minute, and returns true, if it can be found quickly.
pub fn Week.remove<T: Owned>(edit self, edit store: Store<T>, slot: Slot, time: Int) -> Bool {
  proved require @is_sound(store) and slot != no_slot
  claim @is_sound(store) and has_moved_only(slot, store.chains, old store.chains)
  claim store.place(slot) == if result { :loose } else { (old store).place(slot) }
  claim if result { (old store).place(slot) is :minute(_) }

  minute = @minute_of(time)
  var previous = @minutes[minute]
  if previous == slot {
    _ = store.pop(edit @minutes[minute], :minute(minute))
    if @minutes[minute] == no_slot { @busy.remove(minute) }
    return true
  }

  for _ in 0..max_steps {
    invariant previous == no_slot or store.place(previous) == :minute(minute)

    if previous == no_slot { break }
    if store.next(previous) == slot {
      store.unlink(previous, slot)
      return true
    }

    previous = store.next(previous)
  }

  false
}

// The week runs ahead of the clock to find the first event. Its first minute takes any that are
// then scheduled for an earlier time.
fn Week.minute_of(self, time: Int) -> Minute {
  claim result == minute_for(time, @start, @minute_bits, @last_minute)

  (max(time, @start) >> @minute_bits) & @last_minute
}

// Whether a slot's event, which has this time, comes before another slot's. A stale one is passed.
inline fn goes_before<T: Owned>(store: Store<T>, slot: Slot, time: Int, other: Slot) -> Bool {
  proved require store.events.get(slot)?.time == time and other < store.end()
  claim result == not is_no_later(store.events, other, slot)

  rival = store.get(other) else return false
  if time != rival.time { return time < rival.time }
  event = store.get(slot) else never
  (event.round, event.phase, event.arrival) < (rival.round, rival.phase, rival.arrival)
}

// Removes the agenda's first slot, unless one from the minutes should go first.
fn Week.pop_agenda<T: Owned>(edit self, edit store: Store<T>) -> Slot? {
  proved require @is_sound(store)
  claim if result is some(slot) { @has_popped(slot, store, old store.chains) }
  claim if result is none {
    identical(self, old self) and identical(store.chains, old store.chains)
  }

  claim if result is none {
    @may_pop_minutes(store) and not (@has_agenda and @busy.is_empty())
  }

  first = try @agenda.first()
  if not @busy.is_empty() {
    rival = try store.ticket_in(@minutes[@busy.first()])
    if is_before(rival, first) { return none }
    prove leads_minutes(store, rival.slot)
  }

  if @agenda.upcoming(8) is some(upcoming) { store.prefetch(upcoming.slot) }
  @agenda.remove_first()
  @has_agenda = not @agenda.is_empty()
  store.note_place(first.slot, :loose)
  first.slot
}
