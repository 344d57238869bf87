// The events that are due soonest, kept in order.
//
// A week is cut into minutes, which are so short that most have one event or none. Each has a
// sorted list, and a bit that says whether it's empty. So filing an event or finding the first
// usually takes no comparison at all. What a crowded minute can't take quickly goes to the agenda.
import hint
import ./agenda { Agenda }
import ./layouts { Exponent, Layout }
import ./store { Store, no_slot }
import ./tickets { Ticket, is_before }

// How far a minute's list is searched before the agenda is the quicker way.
const max_steps = 8

pub type Week {
  pub readonly start: Int = 0,
  pub readonly end: Int = 0,  // This is the week's last tick.
  minute_bits: Exponent,
  minutes: List<Size>,  // Where each minute's list starts.
  busy_minutes: [u64; 64] = [0; 64],
  busy_words: u64 = 0,  // Each bit says whether a word of busy_minutes has any bits.
  agenda: Agenda = Agenda([]),
  has_agenda: Bool = false,
}

pub fn Week.new(layout: Layout, time: Int) -> Week {
  minutes = List.filled(layout.minutes_per_week(), no_slot)
  var week = Week { minute_bits: layout.minute_bits(), minutes }
  week.move_to(layout, time)
  week
}

// Turns an empty week into the one that includes a time.
pub fn Week.move_to(edit self, layout: Layout, time: Int) {
  @start = time & ~layout.week_mask()
  @end = time | layout.week_mask()
}

pub fn Week.is_empty(self) -> Bool { @busy_words == 0 and not @has_agenda }

// Returns some slots, which include all that have this time.
pub fn Week.slots_near<T: Owned>(self, store: Store<T>, time: Int) -> List<Size> {
  store.list_from(@minutes[@minute_of(time)]) + @agenda.tickets().map(ticket => ticket.slot)
}

// Files a slot in its minute, and returns how many others it had to pass. Returns none, and doesn't
// file it, if there are too many.
pub inline fn Week.file<T: Owned>(edit self, edit store: Store<T>, slot: Size, time: Int) -> Size? {
  minute = @minute_of(time)
  if @minutes[minute] != no_slot { return @file_in_order(edit store, slot, minute) }

  @push(edit store, slot, minute)
  0
}

// Files a slot whose event comes before all the others.
pub fn Week.file_first<T: Owned>(edit self, edit store: Store<T>, slot: Size, time: Int) {
  @push(edit store, slot, @minute_of(time))
}

pub fn Week.add_to_agenda(edit self, ticket: Ticket) {
  @agenda.add(ticket)
  @has_agenda = true
}

// Replaces an empty agenda. Sorting a batch is quicker than adding its tickets one at a time.
pub fn Week.set_agenda(edit self, take tickets: List<Ticket>) {
  @has_agenda = not tickets.is_empty()
  @agenda = Agenda(tickets)
}

// Removes the slot that has the first event, or else a stale one. The week mustn't be empty.
pub inline fn Week.pop<T: Owned>(edit self, store: Store<T>) -> Size {
  if @has_agenda and @pop_agenda(store) is some(slot) { return slot }

  // Whether a minute has another event is unpredictable, so this avoids a branch on it.
  word = @busy_words.trailing_zeros()
  bits = @busy_minutes[word]
  minute = word * 64 + bits.trailing_zeros()
  slot = @minutes[minute]
  next = store.next(slot)
  @minutes[minute] = next
  remaining = bits & (bits - u64(next == no_slot))
  @busy_minutes[word] = remaining
  @busy_words &= @busy_words - u64(remaining == 0)
  slot
}

// Takes a slot out of its minute, and returns true, if it can be found quickly.
pub fn Week.remove<T: Owned>(edit self, edit store: Store<T>, slot: Size, time: Int) -> Bool {
  minute = @minute_of(time)
  var previous = @minutes[minute]
  if previous == slot {
    @minutes[minute] = store.next(slot)
    if @minutes[minute] == no_slot { @mark_idle(minute) }
    return true
  }

  for _ in 0..max_steps {
    if previous == no_slot { break }
    if store.next(previous) == slot {
      store.set_next(previous, store.next(slot))
      return true
    }

    previous = store.next(previous)
  }

  false
}

// The week runs ahead of the clock to find the first event. Its first minute takes any that are
// then scheduled for an earlier time.
fn Week.minute_of(self, time: Int) -> Size { (max(time, @start) - @start) >> @minute_bits }

inline fn Week.push<T: Owned>(edit self, edit store: Store<T>, slot: Size, minute: Size) {
  store.set_next(slot, @minutes[minute])
  @minutes[minute] = slot
  @mark_busy(minute)
}

fn Week.mark_busy(edit self, minute: Size) {
  @busy_minutes[minute / 64] |= u64(1) << (minute % 64)
  @busy_words |= u64(1) << (minute / 64)
}

fn Week.mark_idle(edit self, minute: Size) {
  @busy_minutes[minute / 64] &= ~(u64(1) << (minute % 64))
  if @busy_minutes[minute / 64] == 0 { @busy_words &= ~(u64(1) << (minute / 64)) }
}

fn Week.file_in_order<T: Owned>(
  edit self,
  edit store: Store<T>,
  slot: Size,
  minute: Size,
) -> Size? {
  ticket = store.ticket_in(slot) else panic("a stale slot is never filed")
  var previous: Size = no_slot, next = @minutes[minute], steps: Size = 0
  while next != no_slot
      and not (store.ticket_in(next) is some(other) and is_before(ticket, other)) {
    if steps == max_steps { return none }
    (previous, next, steps) = (next, store.next(next), steps + 1)
  }

  store.set_next(slot, next)
  if previous == no_slot { @minutes[minute] = slot } else { store.set_next(previous, slot) }
  steps
}

// Removes the agenda's first slot, unless one from the minutes should go first.
fn Week.pop_agenda<T: Owned>(edit self, store: Store<T>) -> Size? {
  hint.no_inline()
  first = try @agenda.first()
  if @busy_words != 0 {
    word = @busy_words.trailing_zeros()
    rival = try store.ticket_in(@minutes[word * 64 + @busy_minutes[word].trailing_zeros()])
    if is_before(rival, first) { return none }
  }

  if @agenda.upcoming(8) is some(upcoming) { store.prefetch(upcoming.slot) }
  @agenda.remove_first()
  @has_agenda = not @agenda.is_empty()
  first.slot
}

// The claims are written in these terms.

pub fn Week.slots<T: Owned>(self, store: Store<T>) -> List<Size> {
  @minutes.flat_map(first => store.list_from(first)) + @agenda.tickets().map(ticket => ticket.slot)
}

// Whether each minute has its own events, in order, and is marked if it has any.
pub fn Week.is_sound<T: Owned>(self, store: Store<T>, layout: Layout) -> Bool {
  var marks = Week(layout, @start)
  for minute, first in @minutes {
    if first == no_slot { continue }
    marks.mark_busy(minute)
    tickets = store.list_from(first).filter_map(slot => store.ticket_in(slot))
    if tickets.any(ticket => ticket.time > @end or @minute_of(ticket.time) != minute) {
      return false
    }

    if tickets.size.any_below(i => i > 0 and is_before(tickets[i], tickets[i - 1])) { return false }
  }

  (@start, @end, @minute_bits) == (marks.start, marks.end, marks.minute_bits)
    and @minutes.size == marks.minutes.size
    and (@busy_minutes, @busy_words) == (marks.busy_minutes, marks.busy_words)
    and @has_agenda != @agenda.is_empty()
    and @agenda.tickets().all(ticket => (store.ticket_in(ticket.slot) else ticket) == ticket)
}
