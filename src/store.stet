// Holds the pending events, each in a numbered slot that its ticket names, and knows which slots
// each tag has.
import ./tickets { Phase, Round, Ticket, is_before }

pub type Tag = Int

// An event, with the four numbers that give its place in the order.
pub data Event<T: Owned> {
  time: Int,
  round: Round,
  phase: Phase,
  arrival: Int,  // This counts up from 0, and no two events of one queue share it.
  tag: Tag?,
  value: T,
}

// A slot's number, or no_slot. An optional would take twice the room.
type Link = Int where no_slot <= it <= 1 << 56

const no_slot = -1

// The slots of one tag's events are linked in both directions.
type Slot<T: Owned> { event: Event<T>?, older: Link, newer: Link }

pub type Store<T: Owned> {
  slots: List<Slot<T>>,
  vacant: List<Size>,
  newest: Map<Tag, Link>,  // Where each tag's list starts. A tag is only here while it has events.
}

pub fn Store.new() -> Store<T> { Store { slots: [], vacant: [], newest: Map() } }

pub fn Store.size(self) -> Int { @slots.size - @vacant.size }

pub fn Store.get(self, slot: Size) -> read Event<T>? { try (try @slots.get(slot)).event }

pub fn Store.prefetch(self, slot: Size) { @slots.prefetch(slot) }

// Whether a ticket's event is still here. Its slot may have been reused, but arrivals never are.
pub fn Store.honors(self, ticket: Ticket) -> Bool {
  @get(ticket.slot) is some(event) and event.arrival == ticket.arrival
}

// Returns the tickets of a tag's events, in order.
pub fn Store.group(self, tag: Tag) -> List<Ticket> {
  var group = List<Ticket>(), slot = @newest.get(tag) else no_slot
  while slot != no_slot {
    event = @get(slot) else panic("a group has no vacant slots")
    group.push(ticket_for(event, slot))
    slot = @slots[slot].older
  }

  group.sort_with(is_before)
  group
}

// Stores an event, and returns the ticket for it.
pub fn Store.insert(edit self, take event: Event<T>) -> Ticket {
  slot = @vacant.pop() else { @add_slot() }
  ticket = ticket_for(event, slot)
  older = if event.tag is some(tag) { @join_group(tag, slot) } else { no_slot }
  @slots[slot] = Slot { event, older, newer: no_slot }
  ticket
}

pub fn Store.remove(edit self, slot: Size) -> Event<T> {
  event = @slots[slot].event.take() else panic("only a slot that holds an event is removed")
  if event.tag is some(tag) { @leave_group(tag, @slots[slot].older, @slots[slot].newer) }
  @vacant.push(slot)
  event
}

fn Store.add_slot(edit self) -> Size {
  @slots.push(Slot { event: none, older: no_slot, newer: no_slot })
  @slots.size - 1
}

// Makes a slot the newest of its group, and returns the one that was.
fn Store.join_group(edit self, tag: Tag, slot: Size) -> Link {
  older = replace(edit @newest.get_or_insert(tag, no_slot), slot)
  if older != no_slot { @slots[older].newer = slot }
  older
}

// Closes the gap between the neighbors of a slot that's leaving its group.
fn Store.leave_group(edit self, tag: Tag, older: Link, newer: Link) {
  if older != no_slot { @slots[older].newer = newer }
  if newer != no_slot {
    @slots[newer].older = older
  } else if older != no_slot {
    @newest[tag] = older
  } else {
    @newest.swap_remove(tag)
  }
}

fn ticket_for<T: Owned>(event: Event<T>, slot: Size) -> Ticket {
  Ticket { time: event.time, round: event.round, phase: event.phase, arrival: event.arrival, slot }
}
