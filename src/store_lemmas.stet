// What follows from a store's rules. Only proofs use this.

part of store

// Each event is in a slot, or follows one that is.
pub proof fn Store.can_find(self, event: Event<T>) {
  spec slot = @slot_for(event.arrival)

  require @contains(event)

  claim identical(@current(slot), some(event))
    or (@is_leader(slot)
      and slot != @delayed.home
      and event.tag is none
      and spans(@line_in(slot), event)
      and identical(@current(slot), @line_in(slot).first())
      and @line_in(slot).any(each => identical(each, event)))
}

// A slot's line is stored and in order, and no other slot's event falls inside it.
pub proof fn Store.has_line(self, slot: Slot) {
  spec line = @line_in(slot)

  require @events.has(slot), slot != @delayed.home

  claim identical(@events.get(slot), line.first()) and every event in line { @contains(event) }
  claim every event in line { ties(event, line[0]) }
  claim line.size == 1 or is_line(line)
  claim every other: Slot {
    if @current(other) is some(event) { not spans(line, event) }
  }
}

// Two crowds never overlap.
proof fn Store.spans_no_other_crowd(self, slot: Slot) {
  spec own = link_at(@slots, slot).crowd()

  require @is_leader(slot)

  claim every number: Size {
    every event in @crowds.line(number) { number == own or not spans(@line_in(slot), event) }
  } by {
    (line, other) = (@line_in(slot), @crowds.line(number))
    other_slot = @slot_of.get(other[0].arrival) else no_slot
    prove other_slot != slot and identical(@line_in(other_slot), other)
    @has_line(slot)
    @has_line(other_slot)
    prove identical(@current(slot), some(line[0]))
      and identical(@current(other_slot), some(other[0]))
    prove line[0].arrival != other[0].arrival
  }
}

// The events that a line spans are just its followers.
pub proof fn Store.spans_only_followers(self, slot: Slot, event: Event<T>) {
  require @is_leader(slot), @contains(event), spans(@line_in(slot), event)
  claim @line_in(slot).any(each => identical(each, event))

  @can_find(event)
  @has_line(slot)
}

// A crowd's events have no tags, and it can only be split by one that falls between two of them.
pub proof fn Store.can_take_new(self, event: Event<T>) {
  require not @stored.has(event.arrival)
  require (every other: Event<T> {
    if @contains(other) and other.tag is none { other.arrival < event.arrival }
  })
    or every other: Event<T> {
      if @contains(other) and ties(other, event) { event.arrival < other.arrival }
    }

  claim @can_take(event)
}

// A move is only delayed for a tag's only event.
pub proof fn Store.delays_only_sole(self, tag: Tag, group: [Ticket]) {
  require @is_group(tag, group)
  claim group.size == 1 or every ticket in group { ticket.slot != @delayed.home }

  if @events.get(@delayed.home)?.tag == tag and group.size > 1 {
    prove @is_only_at_home(tag)
    prove group[0].slot == group[1].slot
  }
}

pub proof fn Store.has_few_events(self) {
  claim @events.size() <= 1 << 44

  pigeonhole_in_range(@events.keys(), slot => slot, 0, 1 << 44)
}

// Any slot that has an event, if there is one.
pub spec fn Store.some_slot(self) -> Slot {
  opaque

  claim @events.is_empty() or @events.has(result)

  @events.keys().first() else no_slot
}
