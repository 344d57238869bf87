// Holds the pending events, each in a numbered slot that its ticket names, and knows which slots
// each tag has.
import ./tickets { Phase, Round, Ticket, is_before }

pub type Tag = Int

// An event, with the four numbers that give its place in the order.
pub data Event<T: Owned> {
  time: Int,
  round: Round,
  phase: Phase,
  arrival: Int,  // This counts up from 0, and no two events of one queue share it.
  tag: Tag?,
  value: T,
}

// If the event has a tag, `place` is this slot's index in the tag's group.
type Slot<T: Owned> { event: Event<T>?, place: Size }

pub type Store<T: Owned> {
  slots: List<Slot<T>>,
  vacant: List<Size>,
  groups: Map<Tag, List<Size>>,  // A tag is only here while it has events.
}

pub fn Store.new() -> Store<T> { Store { slots: [], vacant: [], groups: Map() } }

pub fn Store.size(self) -> Int { @slots.size - @vacant.size }

pub fn Store.get(self, slot: Size) -> read Event<T>? { try (try @slots.get(slot)).event }

pub fn Store.prefetch(self, slot: Size) { @slots.prefetch(slot) }

// Whether a ticket's event is still here. Its slot may have been reused, but arrivals never are.
pub fn Store.honors(self, ticket: Ticket) -> Bool {
  @get(ticket.slot) is some(event) and event.arrival == ticket.arrival
}

// Returns the tickets of a tag's events, in order.
pub fn Store.group(self, tag: Tag) -> List<Ticket> {
  slots = @groups.get(tag) else return []
  var group =
    slots.map(slot => ticket_for(@get(slot) else panic("a group has no vacant slots"), slot))
  group.sort_with(is_before)
  group
}

// Stores an event, and returns the ticket for it.
pub fn Store.insert(edit self, take event: Event<T>) -> Ticket {
  slot = @vacant.pop() else { @add_slot() }
  ticket = ticket_for(event, slot)
  place = if event.tag is some(tag) { @join_group(tag, slot) } else { 0 }
  @slots[slot] = Slot { event, place }
  ticket
}

pub fn Store.remove(edit self, slot: Size) -> Event<T> {
  event = @slots[slot].event.take() else panic("only a slot that holds an event is removed")
  if event.tag is some(tag) { @leave_group(tag, @slots[slot].place) }
  @vacant.push(slot)
  event
}

fn Store.add_slot(edit self) -> Size {
  @slots.push(Slot { event: none, place: 0 })
  @slots.size - 1
}

// Adds a slot to a group, and returns its place there.
fn Store.join_group(edit self, tag: Tag, slot: Size) -> Size {
  edit group = @groups.get_or_insert(tag, [])
  group.push(slot)
  group.size - 1
}

fn Store.leave_group(edit self, tag: Tag, place: Size) {
  edit group = @groups.get(tag) else panic("a tagged event is in its group")
  group.swap_remove(place)
  if place < group.size { @slots[group[place]].place = place }
  if group.is_empty() { @groups.swap_remove(tag) }
}

fn ticket_for<T: Owned>(event: Event<T>, slot: Size) -> Ticket {
  Ticket { time: event.time, round: event.round, phase: event.phase, arrival: event.arrival, slot }
}
