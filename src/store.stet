// Holds the pending events, each in a numbered slot that its ticket names.
import ./tickets { Phase, Round, Ticket }

// An event, with the four numbers that give its place in the order.
pub data Event<T: Owned> {
  time: Int,
  round: Round,
  phase: Phase,
  arrival: Int,  // This counts up from 0, and no two events of one queue share it.
  value: T,
}

pub type Store<T: Owned> { slots: List<Event<T>?>, vacant: List<Size> }

pub fn Store.new() -> Store<T> { Store { slots: [], vacant: [] } }

pub fn Store.size(self) -> Int { @slots.size - @vacant.size }

pub fn Store.get(self, slot: Size) -> read Event<T>? { try (try @slots.get(slot)) }

// Stores an event, and returns the ticket for it.
pub fn Store.insert(edit self, take event: Event<T>) -> Ticket {
  slot = @vacant.pop() else { @add_slot() }
  ticket = ticket_for(event, slot)
  @slots[slot] = event
  ticket
}

pub fn Store.remove(edit self, slot: Size) -> Event<T> {
  event = @slots[slot].take() else panic("only a slot that holds an event is removed")
  @vacant.push(slot)
  event
}

fn Store.add_slot(edit self) -> Size {
  @slots.push(none)
  @slots.size - 1
}

fn ticket_for<T: Owned>(event: Event<T>, slot: Size) -> Ticket {
  Ticket { time: event.time, round: event.round, phase: event.phase, arrival: event.arrival, slot }
}
