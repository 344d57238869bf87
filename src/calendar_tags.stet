// How the calendar adds, finds and removes the events that have tags.

part of calendar

// Returns the tickets of a tag's events, which are those of the group.
pub fn Calendar.tickets_of(self, tag: Tag, group: ProofOnly<List<Event<T>>>) -> List<Ticket> {
  proved require @is_sound() and @is_group(tag, group)
  claim @are_tickets(result, group) and @store.is_group(tag, result)

  tickets = @store.group(tag)
  proof @group_has_tickets(tag, tickets, group)
  tickets
}

// Returns copies of a tag's events, which are those of the group.
pub fn Calendar.events_of<T: Owned + Copy>(
  self,
  tag: Tag,
  group: ProofOnly<List<Event<T>>>,
) -> List<Event<T>> {
  proved require @is_sound() and @is_group(tag, group)
  claim identical(result, group)

  // A ticket knows of a delayed move, and the event in the slot doesn't.
  @tickets_of(tag, group).map(ticket => {
    event = @store.get(ticket.slot) else never
    Event { ..event, time: ticket.time, round: ticket.round, arrival: ticket.arrival }
  })
}

// Removes a tag's events, and returns them in order.
pub fn Calendar.remove_tagged(edit self, tag: Tag) -> List<Event<T>> {
  proved require @is_sound()
  claim @has_lost_group(tag, result, old self)

  home = @settled_home(tag)
  if not @store.is_alone(home, tag) { return @remove_group(tag) }

  proof @finds_tagged(tag)
  if @store.get(home)?.tag != tag { return [] }

  event = @ring.remove(edit @store, home)
  @ring.settle(edit @store)
  [event]
}

fn Calendar.remove_group(edit self, tag: Tag) -> List<Event<T>> {
  proved require @is_sound() and @store.home_of(tag) != @store.delayed.home
  claim @has_lost_group(tag, result, old self)

  tickets = @store.group(tag)
  spec group = @events_with(tickets)
  proof @tickets_have_group(tag, tickets)
  var removed = List<Event<T>>()
  removed.reserve(tickets.size)
  for index, ticket in tickets {
    invariant @ring.is_steady(@store) and @store.size() == (old @store).size() - index
    invariant identical(removed, group[..index])
    invariant every event: Event<T> {
      @store.contains(event)
        == ((old @store).contains(event) and not includes(group[..index], event))
    }

    invariant every later in index..tickets.size {
      identical(@store.events.get(tickets[later].slot), some(group[later]))
    }

    removed.push(@ring.remove(edit @store, ticket.slot))
  }

  prove every slot: Slot { @store.events.get(slot)?.tag != tag } by {
    if @store.current(slot) is some(event) { prove @store.contains(event) }
  }

  @store.set_members(tag, [])
  @ring.settle(edit @store)
  removed
}

simd fn Calendar.add_tagged(edit self, tag: Tag, take event: Event<T>) {
  proved require @can_add(event) and event.tag == tag
  claim @has_gained(event, old self)

  home = @settled_home(tag)
  proof @ring.leads(@store)
  proof @store.can_take_new(event)
  spec added = event
  may_pass_front = event.time <= @ring.first_time
  @ring.add_tagged(edit @store, home, tag, event)
  if may_pass_front { @demote_front_if_passed(proof_only(added)) }
}

// Returns a tag's home, once that has no delayed move.
inline fn Calendar.settled_home(edit self, tag: Tag) -> Slot {
  proved require @is_sound()
  claim @is_sound() and @has_same_events(old self)
  claim result == @store.home_of(tag) and result != @store.delayed.home

  home = @store.home_of(tag)
  if home == @store.delayed.home { @finish_move() }
  home
}

fn Calendar.finish_move(edit self) {
  proved require @is_sound()
  claim @is_sound() and @has_same_events(old self) and @store.delayed.home == no_slot

  @ring.finish_move(edit @store)
}
