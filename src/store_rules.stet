// The terms of the claims about a store.

part of store

// What a store contains.

// The number of events, with the crowds' followers.
pub spec fn Store.size(self) -> Int { @events.size() + @crowds.headcount() }

pub spec fn Store.contains(self, event: Event<T>) -> Bool {
  identical(@stored.get(event.arrival), some(event))
}

pub spec fn Store.place(self, slot: Slot) -> Place { @chains.place(slot) }

pub spec fn Store.ticket(self, slot: Slot) -> Ticket? {
  if @events.get(slot) is some(event) { ticket_for(event, slot) } else { none }
}

// A slot's event as it will be once any delayed move is carried out.
pub spec fn Store.current(self, slot: Slot) -> Event<T>? { current(@events, @delayed, slot) }

pub spec fn Store.is_leader(self, slot: Slot) -> Bool { link_at(@slots, slot).crowd() is not none }

// A slot's event and its followers.
pub spec fn Store.line_in(self, slot: Slot) -> [Event<T>] {
  event = @events.get(slot) else return []
  if link_at(@slots, slot).crowd() is some(number) { @crowds.line(number) } else { [event] }
}

// The slot of an event that's stored, or else of its leader.
pub spec fn Store.slot_for(self, arrival: Int) -> Slot {
  own = @slot_of.get(arrival) else no_slot
  if @current(own)?.arrival == arrival { return own }
  leader = @crowds.line(@crowd_numbers.get(arrival) else 0).first() else return no_slot
  @slot_of.get(leader.arrival) else no_slot
}

pub spec fn postponed<T: Owned>(event: Event<T>, time: Int, arrival: Int) -> Event<T> {
  Event { ..event, time, round: 0, arrival }
}

// Whether an event comes after a line's first, but no later than its last.
pub spec fn spans<T: Owned>(line: [Event<T>], event: Event<T>) -> Bool {
  not line.is_empty()
    and ties(line[0], event)
    and line[0].arrival < event.arrival <= line[line.size - 1].arrival
}

pub spec fn Store.is_only_at_home(self, tag: Tag) -> Bool {
  every slot: Slot { @events.get(slot)?.tag != tag or slot == @home_of(tag) }
}

pub spec fn Store.is_ticket_of(self, tag: Tag, ticket: Ticket) -> Bool {
  @current(ticket.slot) is some(event)
    and event.tag == tag
    and ticket == ticket_for(event, ticket.slot)
}

// Whether these are the tickets of all of a tag's events, in order and once each.
pub spec fn Store.is_group(self, tag: Tag, group: [Ticket]) -> Bool {
  are_sorted(group)
    and (every ticket in group { @is_ticket_of(tag, ticket) })
    and every slot: Slot {
      if @current(slot) is some(event) and event.tag == tag { group.has(ticket_for(event, slot)) }
    }
}

// Whether these are a tag's events that aren't at home.
pub spec fn Store.are_members(self, tag: Tag, members: [Member]) -> Bool {
  (every member in members {
    member.slot > @home_count and @events.get(member.slot)?.tag == tag
  })
    and every slot: Slot {
      if slot > @home_count and @events.get(slot) is some(event) and event.tag == tag {
        members.has(Member { slot, arrival: event.arrival })
      }
    }
}

// Whether the slots that have events are loose, and no others are in use.
pub spec fn Store.is_unfiled(self) -> Bool {
  (every slot: Slot {
    if @events.has(slot) { @place(slot) == :loose } else { not @place(slot).is_in_use() }
  }) and every list: Place { list == :vacant or @chains.head(list) == no_slot }
}

// What its calls need.

pub spec fn Store.is_latest(self, arrival: Int) -> Bool {
  arrival >= 0 and every other: Int {
    if @stored.has(other) { other < arrival }
  }
}

// Whether an event has an arrival of its own, which isn't in the middle of a crowd.
pub spec fn Store.can_take(self, event: Event<T>) -> Bool {
  not @stored.has(event.arrival) and every number: Size { not spans(@crowds.line(number), event) }
}

pub spec fn Store.can_delay(self, home: Slot) -> Bool {
  not @crowds.is_watching and is_sole(home, @events, @groups, @home_count)
}

// Whether a place is one of the ring's lists.
pub spec fn is_rings(place: Place) -> Bool { place.is_list() and place != :vacant }

// What its calls change.

pub spec fn Store.has_same_events(self, before: Store<T>) -> Bool {
  @size() == before.size()
    and every arrival: Int { identical(@stored.get(arrival), before.stored.get(arrival)) }
}

pub spec fn Store.has_gained(self, event: Event<T>, before: Store<T>) -> Bool {
  @size() == before.size() + 1 and every arrival: Int {
    identical(
      @stored.get(arrival),
      if arrival == event.arrival { event } else { before.stored.get(arrival) },
    )
  }
}

pub spec fn Store.has_lost(self, event: Event<T>, before: Store<T>) -> Bool {
  before.has_gained(event, self) and not @stored.has(event.arrival)
}

pub spec fn Store.has_postponed(
  self,
  event: Event<T>,
  time: Int,
  arrival: Int,
  before: Store<T>,
) -> Bool {
  @size() == before.size()
    and identical(
      @stored,
      before.stored.without(event.arrival).with_entry(arrival, postponed(event, time, arrival)),
    )
}

pub spec fn Store.has_leader_for(self, follower: Event<T>) -> Bool {
  @current(@slot_for(follower.arrival)) is some(leader)
    and ties(leader, follower)
    and leader.arrival < follower.arrival
}

pub spec fn Store.has_same_crowds(self, before: Store<T>) -> Bool {
  identical(@crowds.lines, before.crowds.lines) and @crowds.headcount() == before.crowds.headcount()
}

pub spec fn Store.has_emptied(self, slot: Slot, before: Store<T>) -> Bool {
  identical(@events, before.events.without(slot))
    and identical(@stale, before.stale.with_entry(slot, unknown_visit))
    and @size() == before.size() - 1
    and before.events.get(slot) is some(event)
    and @can_take(event)
}

pub spec fn Store.has_filled(self, slot: Slot, event: Event<T>, before: Store<T>) -> Bool {
  not before.place(slot).is_in_use()
    and @place(slot) == :loose
    and identical(@events, before.events.with_entry(slot, event))
    and identical(@stale, before.stale)
    and @has_same_lists_but(slot, before)
}

pub spec fn Store.has_released(self, slot: Slot, before: Store<T>) -> Bool {
  not @place(slot).is_in_use() and @has_same_lists_but(slot, before)
}

pub spec fn Store.has_same_lists(self, before: Store<T>) -> Bool {
  @has_same_lists_but(no_slot, before)
}

pub spec fn Store.has_same_lists_but(self, slot: Slot, before: Store<T>) -> Bool {
  (every list: Place {
    list == :vacant or @chains.head(list) == before.chains.head(list)
  })
    and every other: Slot {
      if other != slot and (@place(other).is_in_use() or before.place(other).is_in_use()) {
        @chains.spot(other) == before.chains.spot(other)
      }
    }
}

// What always holds of its slots.

spec fn are_linked<T: Owned>(slots: [Cell<T>], chains: Chains) -> Bool {
  opaque

  every slot: Slot {
    if chains.place(slot).is_list() { link_at(slots, slot).next() == chains.next(slot) }
  }
}

spec fn are_in_use<T: Owned>(
  chains: Chains,
  events: SpecMap<Slot, Event<T>>,
  stale: SpecMap<Slot, Visit>,
  home_count: HomeCount,
) -> Bool {
  every slot: Slot {
    chains.place(slot).is_in_use() == (events.has(slot) or stale.has(slot))
      and not (events.has(slot) and stale.has(slot))
      and (chains.place(slot) != :vacant or slot > home_count)
      and (chains.place(slot) != :free or slot <= home_count or slot >= chains.size())
      and stale.get(slot) != not_stale
  }
}

spec fn have_visits<T: Owned>(
  slots: [Cell<T>],
  stale: SpecMap<Slot, Visit>,
  home_count: HomeCount,
) -> Bool {
  opaque

  every home: Slot {
    if 1 <= home <= home_count {
      link_at(slots, home).visit() == (stale.get(home) else not_stale)
    }
  }
}

// What always holds of its tags.

spec fn are_at_home<T: Owned>(events: SpecMap<Slot, Event<T>>, home_count: HomeCount) -> Bool {
  opaque

  every home: Slot {
    if home <= home_count and events.get(home) is some(event) {
      event.tag is some(tag) and home_for(tag, home_count) == home
    }
  }
}

spec fn are_taken<T: Owned>(
  taken: SpecSet<Slot>,
  events: SpecMap<Slot, Event<T>>,
  home_count: HomeCount,
) -> Bool {
  opaque

  every home: Slot { taken.has(home) == (home <= home_count and events.has(home)) }
}

spec fn are_grouped<T: Owned>(
  events: SpecMap<Slot, Event<T>>,
  groups: Groups,
  home_count: HomeCount,
  regrouping: Tag?,
) -> Bool {
  opaque

  every slot: Slot {
    if slot > home_count and events.get(slot) is some(event) {
      is_grouped(event, slot, groups, regrouping)
    }
  }
}

spec fn is_grouped<T: Owned>(
  event: Event<T>,
  slot: Slot,
  groups: Groups,
  regrouping: Tag?,
) -> Bool {
  tag = event.tag else return true
  groups.counts(tag, slot)
    and (tag == regrouping or groups.lists(tag, Member { slot, arrival: event.arrival }))
}

spec fn count_groups<T: Owned>(slots: [Cell<T>], groups: Groups, home_count: HomeCount) -> Bool {
  opaque

  every home: Slot {
    if 1 <= home <= home_count {
      link_at(slots, home).groups() >= min(groups.count_at(home, home_count), many_groups)
    }
  }
}

spec fn are_sole<T: Owned>(
  sole_tags: SoleTags,
  events: SpecMap<Slot, Event<T>>,
  groups: Groups,
  home_count: HomeCount,
) -> Bool {
  opaque

  every tag: Size {
    if sole_tags.has(tag) {
      tag < home_count and events.get(tag + 1)?.tag == tag and not groups.has(tag)
    }
  }
}

spec fn is_sole<T: Owned>(
  home: Slot,
  events: SpecMap<Slot, Event<T>>,
  groups: Groups,
  home_count: HomeCount,
) -> Bool {
  home <= home_count and events.get(home)?.tag is some(tag) and not groups.has(tag)
}

// What always holds of its events.

spec fn current<T: Owned>(events: SpecMap<Slot, Event<T>>, delayed: Move, slot: Slot) -> Event<T>? {
  event = events.get(slot) else return none
  if slot == delayed.home { postponed(event, delayed.time, delayed.arrival) } else { event }
}

// Whether each slot's event is stored, and no two share an arrival.
spec fn are_stored<T: Owned>(
  events: SpecMap<Slot, Event<T>>,
  delayed: Move,
  slot_of: SpecMap<Int, Slot>,
  stored: SpecMap<Int, Event<T>>,
) -> Bool {
  opaque

  every slot: Slot {
    if current(events, delayed, slot) is some(event) {
      identical(stored.get(event.arrival), some(event)) and slot_of.get(event.arrival) == slot
    }
  }
}

// Whether each crowd's events are stored.
spec fn are_lined_up<T: Owned>(
  lines: [List<Event<T>>],
  crowd_numbers: SpecMap<Int, Size>,
  stored: SpecMap<Int, Event<T>>,
) -> Bool {
  opaque

  every number: Size {
    every at, event in line_at(lines, number) {
      identical(stored.get(event.arrival), some(event))
        and (at == 0 or crowd_numbers.get(event.arrival) == number)
    }
  }
}

// Whether each event that's stored is in a slot or follows one that is.
spec fn are_all_found<T: Owned>(
  stored: SpecMap<Int, Event<T>>,
  events: SpecMap<Slot, Event<T>>,
  delayed: Move,
  slot_of: SpecMap<Int, Slot>,
  lines: [List<Event<T>>],
  crowd_numbers: SpecMap<Int, Size>,
) -> Bool {
  opaque

  every arrival: Int {
    if stored.get(arrival) is some(event) {
      line = line_at(lines, crowd_numbers.get(arrival) else 0)
      event.arrival == arrival
        and (identical(current(events, delayed, slot_of.get(arrival) else no_slot), some(event))
          or (spans(line, event) and line.any(each => each.arrival == arrival)))
    }
  }
}

// Whether crowds and the slots that lead them match.
spec fn are_led<T: Owned>(
  slots: [Cell<T>],
  events: SpecMap<Slot, Event<T>>,
  slot_of: SpecMap<Int, Slot>,
  lines: [List<Event<T>>],
) -> Bool {
  opaque

  (every slot: Slot {
    if link_at(slots, slot).crowd() is some(number) {
      events.has(slot) and identical(events.get(slot), line_at(lines, number).first())
    }
  })
    and every number: Size {
      if line_at(lines, number).first() is some(leader) {
        link_at(slots, slot_of.get(leader.arrival) else no_slot).crowd() == number
      }
    }
}

// Whether no slot's event belongs between two of a crowd.
spec fn split_no_crowd<T: Owned>(
  events: SpecMap<Slot, Event<T>>,
  delayed: Move,
  lines: [List<Event<T>>],
) -> Bool {
  opaque

  every slot: Slot {
    every number: Size {
      if current(events, delayed, slot) is some(event) { not spans(line_at(lines, number), event) }
    }
  }
}

// Whether no slot's event has arrived since the one that a new tie would follow.
spec fn are_noted<T: Owned>(
  events: SpecMap<Slot, Event<T>>,
  delayed: Move,
  crowds: Crowds<T>,
) -> Bool {
  opaque

  every slot: Slot {
    if current(events, delayed, slot) is some(event) { is_noted(event, crowds) }
  }
}

spec fn is_noted<T: Owned>(event: Event<T>, crowds: Crowds<T>) -> Bool {
  event.arrival <= (crowds.latest(key_of(event)) else event.arrival)
}
