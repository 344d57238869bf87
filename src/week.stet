// The events that are due soonest, kept in order.
//
// A week is cut into minutes, which are so short that most have one event or none. Each has a
// sorted list, and a bit that says whether it's empty. So filing an event or finding the first
// usually takes no comparison at all. What a crowded minute can't take quickly goes to the agenda.
import ./agenda { Agenda }
import ./layouts { Exponent, Layout }
import ./links { Slot, no_slot }
import ./store { Store }
import ./tickets { Ticket, is_before }

// How far a minute's list is searched before the agenda is the quicker way.
const max_steps = 8

type Minute = Int where 0 <= it < 64 * 64

pub type Week {
  pub readonly start: Int = 0,
  pub readonly end: Int = 0,  // This is the week's last tick.
  minute_bits: Exponent,
  last_minute: Minute,
  minutes: List<Slot>,  // Where each minute's list starts.
  busy_minutes: [u64; 64] = [0; 64],
  busy_words: u64 = 0,  // Each bit says whether a word of busy_minutes has any bits.
  agenda: Agenda = Agenda([]),
  has_agenda: Bool = false,
}

pub fn Week.new(layout: Layout, time: Int) -> Week {
  minutes = List.filled(layout.minutes_per_week(), no_slot)
  var week = Week { minute_bits: layout.minute_bits(), last_minute: minutes.size - 1, minutes }
  week.move_to(layout, time)
  week
}

// Turns an empty week into the one that includes a time.
pub fn Week.move_to(edit self, layout: Layout, time: Int) {
  @start = time & ~layout.week_mask()
  @end = time | layout.week_mask()
}

pub fn Week.is_empty(self) -> Bool { @busy_words == 0 and not @has_agenda }

// Returns some slots, which include all that have this time.
pub fn Week.slots_near<T: Owned>(self, store: Store<T>, time: Int) -> List<Slot> {
  store.list_from(@minutes[@minute_of(time)]) + @agenda.tickets().map(ticket => ticket.slot)
}

// Files a slot in its minute, and returns true, if that's empty.
pub inline fn Week.file_alone<T: Owned>(
  edit self,
  edit store: Store<T>,
  slot: Slot,
  time: Int,
) -> Bool {
  minute = @minute_of(time)
  edit first = @minutes[minute]
  if first != no_slot { return false }

  first = slot
  store.set_next(slot, no_slot)
  @mark_busy(minute)
  true
}

// Files a slot in a minute that has others, and returns how many it had to pass. Returns none, and
// doesn't file it, if there are too many.
pub inline fn Week.file_in_order<T: Owned>(
  edit self,
  edit store: Store<T>,
  slot: Slot,
  time: Int,
) -> Size? {
  edit first = @minutes[@minute_of(time)]
  var previous = no_slot, next = first, steps: Size = 0
  while next != no_slot and not goes_before(store, slot, time, next) {
    if steps == max_steps { return none }
    (previous, next, steps) = (next, store.next(next), steps + 1)
  }

  store.set_next(slot, next)
  if previous == no_slot { first = slot } else { store.set_next(previous, slot) }
  steps
}

// Files a slot whose event comes before all the others.
pub fn Week.file_first<T: Owned>(edit self, edit store: Store<T>, slot: Slot, time: Int) {
  minute = @minute_of(time)
  store.set_next(slot, replace(edit @minutes[minute], slot))
  @mark_busy(minute)
}

pub fn Week.add_to_agenda(edit self, ticket: Ticket) {
  @agenda.add(ticket)
  @has_agenda = true
}

// Replaces an empty agenda. Sorting a batch is quicker than adding its tickets one at a time.
pub fn Week.set_agenda(edit self, take tickets: List<Ticket>) {
  @has_agenda = not tickets.is_empty()
  @agenda = Agenda(tickets)
}

// Removes the slot that has the first event, or else a stale one. The week mustn't be empty.
pub fn Week.pop<T: Owned>(edit self, store: Store<T>) -> Slot {
  if @has_agenda and @pop_agenda(store) is some(slot) { return slot }
  @pop_minutes(store) else panic("a week that isn't empty has a busy minute")
}

// The same, but returns none unless that's simply the first slot of the first busy minute.
pub inline fn Week.pop_quickly<T: Owned>(edit self, store: Store<T>) -> Slot? {
  if @has_agenda { none } else { @pop_minutes(store) }
}

inline fn Week.pop_minutes<T: Owned>(edit self, store: Store<T>) -> Slot? {
  words = @busy_words
  if words == 0 { return none }

  word = words.trailing_zeros()
  bits = @busy_minutes[word]
  if bits == 0 { panic("a busy word has a busy minute") }

  // Whether a minute has another event is unpredictable, so this avoids a branch on it.
  edit first = @minutes[word * 64 + bits.trailing_zeros()]
  slot = first
  first = store.next(slot)
  remaining = bits & (bits - u64(first == no_slot))
  @busy_minutes[word] = remaining
  @busy_words = words & (words - u64(remaining == 0))
  slot
}

// Takes a slot out of its minute, and returns true, if it can be found quickly.
pub fn Week.remove<T: Owned>(edit self, edit store: Store<T>, slot: Slot, time: Int) -> Bool {
  minute = @minute_of(time)
  var previous = @minutes[minute]
  if previous == slot {
    @minutes[minute] = store.next(slot)
    if @minutes[minute] == no_slot { @mark_idle(minute) }
    return true
  }

  for _ in 0..max_steps {
    if previous == no_slot { break }
    if store.next(previous) == slot {
      store.set_next(previous, store.next(slot))
      return true
    }

    previous = store.next(previous)
  }

  false
}

// The week runs ahead of the clock to find the first event. Its first minute takes any that are
// then scheduled for an earlier time.
fn Week.minute_of(self, time: Int) -> Minute { (max(time, @start) >> @minute_bits) & @last_minute }

fn Week.mark_busy(edit self, minute: Minute) {
  @busy_minutes[minute / 64] |= u64(1) << (minute % 64)
  @busy_words |= u64(1) << (minute / 64)
}

fn Week.mark_idle(edit self, minute: Minute) {
  @busy_minutes[minute / 64] &= ~(u64(1) << (minute % 64))
  if @busy_minutes[minute / 64] == 0 { @busy_words &= ~(u64(1) << (minute / 64)) }
}

// Whether a slot's event, which has this time, comes before another slot's. A stale one is passed.
inline fn goes_before<T: Owned>(store: Store<T>, slot: Slot, time: Int, other: Slot) -> Bool {
  rival = store.get(other) else return false
  if time != rival.time { return time < rival.time }
  event = store.get(slot) else panic("a stale slot is never filed")
  (event.round, event.phase, event.arrival) < (rival.round, rival.phase, rival.arrival)
}

// Removes the agenda's first slot, unless one from the minutes should go first.
fn Week.pop_agenda<T: Owned>(edit self, store: Store<T>) -> Slot? {
  first = try @agenda.first()
  if @busy_words != 0 {
    word = @busy_words.trailing_zeros()
    rival = try store.ticket_in(@minutes[word * 64 + @busy_minutes[word].trailing_zeros()])
    if is_before(rival, first) { return none }
  }

  if @agenda.upcoming(8) is some(upcoming) { store.prefetch(upcoming.slot) }
  @agenda.remove_first()
  @has_agenda = not @agenda.is_empty()
  first.slot
}

// The claims are written in these terms.

pub fn Week.slots<T: Owned>(self, store: Store<T>) -> List<Slot> {
  @minutes.flat_map(first => store.list_from(first)) + @agenda.tickets().map(ticket => ticket.slot)
}

// Whether each minute has its own events, in order, and is marked if it has any.
pub fn Week.is_sound<T: Owned>(self, store: Store<T>, layout: Layout) -> Bool {
  var marks = Week(layout, @start)
  for minute, first in @minutes {
    if first == no_slot { continue }
    marks.mark_busy(minute)
    tickets = store.list_from(first).filter_map(slot => store.ticket_in(slot))
    if tickets.any(ticket => ticket.time > @end or @minute_of(ticket.time) != minute) {
      return false
    }

    if tickets.size.any_below(i => i > 0 and is_before(tickets[i], tickets[i - 1])) { return false }
  }

  (@start, @end, @minute_bits) == (marks.start, marks.end, marks.minute_bits)
    and (@minutes.size, @last_minute) == (marks.minutes.size, marks.last_minute)
    and (@busy_minutes, @busy_words) == (marks.busy_minutes, marks.busy_words)
    and @has_agenda != @agenda.is_empty()
    and @agenda.tickets().all(ticket => (store.ticket_in(ticket.slot) else ticket) == ticket)
}
