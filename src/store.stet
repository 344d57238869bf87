// Holds the pending events, each in a numbered slot that its ticket names, and knows which slots
// each tag has.
import ./tickets { Phase, Round, Ticket, is_before }

pub type Tag = Int

// An event, with the four numbers that give its place in the order.
pub data Event<T: Owned> {
  time: Int,
  round: Round,
  phase: Phase,
  arrival: Int,  // This counts up from 0, and no two events of one queue share it.
  tag: Tag?,
  value: T,
}

// A slot's number, or no_slot. An optional would take twice the room.
type Link = Int where no_slot <= it <= 1 << 56

const no_slot = -1

// The slots of one tag's events are linked in both directions.
type Slot<T: Owned> { event: Event<T>?, older: Link, newer: Link }

pub type Store<T: Owned> {
  slots: List<Slot<T>>,
  vacant: List<Size>,
  newest: Map<Tag, Link>,  // Where each tag's list starts. A tag is only here while it has events.
}

pub fn Store.new() -> Store<T> {
  claim result.is_valid() and result.size() == 0
  claim every slot: Size { result.get(slot) is none }

  Store { slots: [], vacant: [], newest: Map() }
}

pub fn Store.size(self) -> Int { @slots.size - @vacant.size }

pub fn Store.get(self, slot: Size) -> read Event<T>? { try (try @slots.get(slot)).event }

pub fn Store.prefetch(self, slot: Size) { @slots.prefetch(slot) }

// Whether a ticket's event is still here. Its slot may have been reused, but arrivals never are.
pub fn Store.honors(self, ticket: Ticket) -> Bool {
  @get(ticket.slot) is some(event) and event.arrival == ticket.arrival
}

// Returns the tickets of a tag's events, in order.
pub fn Store.group(self, tag: Tag) -> List<Ticket> {
  proved require @is_valid()
  claim every ticket in result {
    @ticket_in(ticket.slot) == ticket and @is_in(tag, ticket.slot)
  }

  claim every slot: Size {
    if @is_in(tag, slot) {
      any ticket in result { ticket.slot == slot }
    }
  }

  var group = List<Ticket>(), slot = @newest.get(tag) else no_slot
  while slot != no_slot {
    invariant slot == no_slot or @is_in(tag, slot)
    invariant every ticket in group {
      @ticket_in(ticket.slot) == ticket and @is_in(tag, ticket.slot)
    }

    invariant every other: Size {
      if @is_in(tag, other) {
        @is_as_new(slot, other) or any ticket in group { ticket.slot == other }
      }
    }

    event = @get(slot) else panic("a group has no vacant slots")
    group.push(ticket_for(event, slot))
    slot = @slots[slot].older
  }

  group.sort_with(is_before)
  group
}

// Stores an event, and returns the ticket for it.
pub fn Store.insert(edit self, take event: Event<T>) -> Ticket {
  proved require @is_valid()
  proved require every slot: Size {
    if @get(slot) is some(other) { other.arrival < event.arrival }
  }

  claim @is_valid() and @size() == (old self).size() + 1
  claim result == ticket_for(old event, result.slot)
  claim (old self).get(result.slot) is none and identical(@get(result.slot), some(old event))
  claim every slot: Size {
    slot == result.slot or identical(@get(slot), (old self).get(slot))
  }

  slot = @vacant.pop() else { @add_slot() }
  ticket = ticket_for(event, slot)
  older = if event.tag is some(tag) { @join_group(tag, slot) } else { no_slot }
  @slots[slot] = Slot { event, older, newer: no_slot }
  ticket
}

pub fn Store.remove(edit self, slot: Size) -> Event<T> {
  proved require @is_valid()
  claim @is_valid() and @size() == (old self).size() - 1
  claim identical((old self).get(slot), some(result)) and @get(slot) is none
  claim every other: Size {
    other == slot or identical(@get(other), (old self).get(other))
  }

  event = @slots[slot].event.take() else panic("only a slot that holds an event is removed")
  if event.tag is some(tag) { @leave_group(tag, @slots[slot].older, @slots[slot].newer) }
  @vacant.push(slot)
  event
}

fn Store.add_slot(edit self) -> Size {
  @slots.push(Slot { event: none, older: no_slot, newer: no_slot })
  @slots.size - 1
}

// Makes a slot the newest of its group, and returns the one that was.
fn Store.join_group(edit self, tag: Tag, slot: Size) -> Link {
  older = replace(edit @newest.get_or_insert(tag, no_slot), slot)
  if older != no_slot { @slots[older].newer = slot }
  older
}

// Closes the gap between the neighbors of a slot that's leaving its group.
fn Store.leave_group(edit self, tag: Tag, older: Link, newer: Link) {
  if older != no_slot { @slots[older].newer = newer }
  if newer != no_slot {
    @slots[newer].older = older
  } else if older != no_slot {
    @newest[tag] = older
  } else {
    @newest.swap_remove(tag)
  }
}

fn ticket_for<T: Owned>(event: Event<T>, slot: Size) -> Ticket {
  Ticket { time: event.time, round: event.round, phase: event.phase, arrival: event.arrival, slot }
}

// The claims above are written in these terms.

pub spec fn Store.ticket_in(self, slot: Size) -> Ticket? { ticket_for(try @get(slot), slot) }

pub spec fn Store.is_in(self, tag: Tag, slot: Int) -> Bool {
  0 <= slot < @slots.size and @slots[slot].event is some(event) and event.tag == tag
}

pub spec fn Store.is_valid(self) -> Bool { @has_sound_vacancies() and @has_sound_links() }

// The vacant list has only slots that are empty, and has none of them twice.
spec fn Store.has_sound_vacancies(self) -> Bool {
  (every slot in @vacant { slot < @slots.size and @slots[slot].event is none })
    and every j in 0..@vacant.size {
      every i in 0..j { @vacant[i] != @vacant[j] }
    }
}

spec fn Store.arrival_in(self, slot: Int) -> Int? { (try (try @slots.get(slot)).event).arrival }

spec fn Store.is_as_new(self, slot: Int, other: Int) -> Bool {
  @arrival_in(slot) is some(a) and @arrival_in(other) is some(b) and (a > b or slot == other)
}

// Each tag's list has all of its events and no others, from the newest to the oldest.
spec fn Store.has_sound_links(self) -> Bool {
  (every tag: Tag {
    if @newest.get(tag) is some(slot) { @is_in(tag, slot) and @slots[slot].newer == no_slot }
  })
    and every slot in 0..@slots.size {
      if @slots[slot].event is some(event) and event.tag is some(tag) { @is_linked(tag, slot) }
    }
}

// A slot's neighbors link back to it, and no event of the tag falls between it and the older one.
spec fn Store.is_linked(self, tag: Tag, slot: Int) -> Bool {
  Slot { older, newer, .. } = @slots.get(slot) else return false
  newest = @newest.get(tag) else return false
  is_older_sound = older == no_slot
    or (older != slot
      and @is_in(tag, older)
      and @is_as_new(slot, older)
      and @slots[older].newer == slot)
  is_newer_sound = if newer == no_slot {
    newest == slot
  } else {
    newer != slot and @is_in(tag, newer) and @slots[newer].older == slot
  }

  is_older_sound and is_newer_sound and @is_as_new(newest, slot) and every other in 0..@slots.size {
    if @is_in(tag, other) { @is_as_new(other, slot) or @is_as_new(older, other) }
  }
}
