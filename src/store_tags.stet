// How the store finds a tag's events, in its home and its group.

part of store

pub fn Store.home_of(self, tag: Tag) -> Slot { home_for(tag, @home_count) }

pub fn Store.is_home(self, slot: Slot) -> Bool { slot <= @home_count }

pub fn Store.is_vacant(self, home: Slot) -> Bool {
  @slots[home].event is none and @visit_to(home) == not_stale
}

pub fn Store.visit_to(self, home: Slot) -> Visit { @slots[home].link.visit() }

// Whether a tag's only event, if it has any, is in its home.
pub fn Store.is_alone(self, home: Slot, tag: Tag) -> Bool {
  @slots[home].link.groups() == 0 or @has_no_group(tag)
}

// Returns the tickets of a tag's events, in order.
pub fn Store.group(self, tag: Tag) -> List<Ticket> {
  members = @groups.members(tag)
  var tickets = List<Ticket>()
  tickets.reserve(members.size + 1)
  home = @home_of(tag)
  if @get(home)?.tag == tag and @ticket_in(home) is some(ticket) {
    moved = Ticket { ..ticket, time: @delayed.time, round: 0, arrival: @delayed.arrival }
    tickets.push(if home == @delayed.home { moved } else { ticket })
  }

  for member in members {
    if remains(@slots, member) and @ticket_in(member.slot) is some(ticket) { tickets.push(ticket) }
  }

  tickets.sort_with(is_before)
  tickets
}

// Stores the latest event to arrive in its tag's home, which is vacant or stale.
pub inline fn Store.insert_at_home(edit self, home: Slot, tag: Tag, take event: Event<T>) {
  @crowds.pass_by(key_of(event))
  edit cell = @slots[home]
  cell.event = event
  cell.link.set_visit(not_stale)
  @homes_taken += 1
  if cell.link.groups() == 0 { @mark_sole(home, tag) }
}

// Stores the latest event to arrive in an ordinary slot, which it returns.
pub fn Store.insert_in_group(edit self, tag: Tag, take event: Event<T>) -> Slot {
  @crowds.pass_by(key_of(event))
  arrival = event.arrival
  slot = @insert(event)
  @join_group(tag, Member { slot, arrival })
  slot
}

// Gives a tagged event a new arrival, and a new time that isn't the present.
pub inline fn Store.postpone(edit self, slot: Slot, time: Int, arrival: Int) {
  edit event = @slots[slot].event else panic("only an event is postponed")
  (event.time, event.round, event.arrival) = (time, 0, arrival)
  @crowds.pass_by(key_of(event))
}

// Returns a tag's home if that has its only event, and can be moved without being read.
pub inline fn Store.sole_home(self, tag: Tag) -> Slot? {
  if @crowds.is_watching or not (0 <= tag < @home_count) { return none }
  if @is_marked_sole(tag) { tag + 1 } else { none }
}

// Starts to fetch a home from memory, and keeps its move for later. No other may be waiting.
pub inline fn Store.delay(edit self, move: Move) {
  @prefetch(move.home)
  @delayed = move
}

pub fn Store.take_delayed(edit self) -> Move { replace(edit @delayed, Move {}) }

// Call this after all of a group have been postponed or removed, with those that were postponed.
pub fn Store.set_members(edit self, tag: Tag, take members: List<Member>) {
  if not members.is_empty() {
    @groups.replace(tag, members)
  } else if @groups.disband(tag) {
    @forget_group(tag)
  }
}

// Notes that an empty slot is still in a list.
pub fn Store.mark_stale(edit self, slot: Slot, visit: Visit) {
  if @is_home(slot) { @slots[slot].link.set_visit(visit) }
}

fn Store.has_no_group(self, tag: Tag) -> Bool { @groups.members(tag).is_empty() }

fn Store.join_group(edit self, tag: Tag, member: Member) {
  home = @home_of(tag)
  if @groups.join(tag, member) { @slots[home].link.add_group() }
  @unmark_sole(home)
}

// Call this after one of a group has been removed.
fn Store.leave_group(edit self, tag: Tag, slot: Slot) {
  if @groups.leave(tag, slot, member => remains(@slots, member)) { @forget_group(tag) }
}

fn Store.forget_group(edit self, tag: Tag) { @slots[@home_of(tag)].link.remove_group() }

// A member's slot may have been reused, but arrivals never are.
fn remains<T: Owned>(slots: [Cell<T>], member: Member) -> Bool {
  slots[member.slot].event?.arrival == member.arrival
}

inline fn Store.leave_home(edit self, home: Slot) {
  @homes_taken -= 1
  @unmark_sole(home)
}

fn Store.is_marked_sole(self, tag: Tag) -> Bool { @sole_tags.is_marked(tag) }

inline fn Store.mark_sole(edit self, home: Slot, tag: Tag) {
  if tag == home - 1 { @sole_tags.mark(tag) }
}

inline fn Store.unmark_sole(edit self, home: Slot) { @sole_tags.unmark(home - 1) }
