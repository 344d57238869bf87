// How the store keeps the untagged events that tie in crowds.

part of store

// Whether untagged events have to be offered to crowds.
pub fn Store.is_watching(self) -> Bool { @crowds.is_watching }

pub inline fn Store.look_for_ties(edit self, time: Int) {
  claim @has_same_crowds(old self)

  @crowds.look_for_ties(time)
}

pub fn Store.watch_for_ties(edit self) {
  claim @has_same_crowds(old self)

  @crowds.watch()
}

// Gives the value back unless its event, which has no tag, could follow a crowd at once.
pub inline fn Store.follow_quickly(
  edit self,
  key: Key,
  arrival: Int,
  take value: T,
  event: ProofOnly<Event<T>>,
) -> T? {
  proved require key == key_of(event) and arrival == event.arrival and identical(value, event.value)
  proved require event.tag is none and @is_latest(arrival) and @is_watching()
  claim if result is some(refused) { identical(refused, value) and identical(self, old self) }
  claim if result is none { @has_gained(event, old self) and @has_leader_for(event) }

  spec number = @crowds.number_for(key)
  if @crowds.join_quickly(key, arrival, value) is some(refused) { return refused }
  @stored = proof_only(@stored.with_entry(arrival, event))
  @crowd_numbers = proof_only(@crowd_numbers.with_entry(arrival, number))
  none
}

// Stores the latest event to arrive, which has no tag and may tie. Returns its slot, or none if it
// follows one that's already filed.
pub fn Store.insert_or_follow(edit self, take event: Event<T>) -> Slot? {
  proved require event.tag is none and @is_latest(event.arrival) and @is_watching()
  claim @has_gained(event, old self)
  claim if result is some(slot) { @has_filled(slot, event, old self) }
  claim if result is none {
    @has_leader_for(event) and identical(@events, old @events) and identical(@chains, old @chains)
  }

  (key, arrival) = (key_of(event), event.arrival)
  at = @crowds.find(key)
  if @crowds.can_join(at, key, arrival) {
    @join_crowd(at, event)
    return none
  }

  if @crowds.loner(at, key, arrival) is some((loner, its_arrival))
      and @can_lead(loner, key, its_arrival) {
    @start_crowd(at, loner, event)
    return none
  }

  slot = @next_vacant()
  @crowds.remember(at, key, arrival, slot)
  @fill_vacant(event)
}

pub fn Store.follower_count(self) -> Int {
  claim result == @size() - @events.size()

  @crowds.follower_count()
}

// The events behind a slot's own.
pub fn Store.followers(self, slot: Slot) -> [Follower<T>] {
  proved require slot < @end()
  claim if @is_leader(slot) { spells(@line_in(slot), result) } else { result.is_empty() }

  crowd = @crowd_of(slot) else return []
  @crowds.followers(crowd, key_of(@get(slot) else never))
}

// Returns copies of the events that have these tickets, each with its followers.
pub fn Store.events_of<T: Owned + Copy>(self, tickets: [Ticket]) -> List<Event<T>> {
  proved require are_sorted(tickets)
  proved require every ticket in tickets {
    @ticket(ticket.slot) == ticket and ticket.slot != @delayed.home
  }

  claim are_in_order(result)
  claim every event in result {
    @contains(event) and any ticket in tickets { ticket.time == event.time }
  }

  claim every ticket in tickets {
    every event in @line_in(ticket.slot) { includes(result, event) }
  }

  var events = List<Event<T>>()
  for index, ticket in tickets {
    invariant are_in_order(events)

    // So far the list has only pending events at the tickets' times.
    invariant every event in events {
      @contains(event) and any each in tickets { each.time == event.time }
    }

    invariant every done in 0..index {
      every event in @line_in(tickets[done].slot) { includes(events, event) }
    }

    invariant every later in index..tickets.size {
      if events.last() is some(last) { rank(last) < rank(@events[tickets[later].slot]) }
    }

    proof @has_line(ticket.slot)
    events.append(@events_in(ticket.slot))
  }

  events
}

fn Store.events_in<T: Owned + Copy>(self, slot: Slot) -> List<Event<T>> {
  proved require slot < @end()
  claim identical(result, @line_in(slot))

  leader = @get(slot) else return []
  var events: List<Event<T>> = [leader], arrival = leader.arrival
  for index, follower in @followers(slot) {
    invariant index < @line_in(slot).size and identical(events, @line_in(slot)[..index + 1])
    invariant arrival == @line_in(slot)[index].arrival

    arrival += follower.gap
    events.push(Event { ..leader, arrival, value: follower.value })
  }

  events
}

// Takes the followers of a leader that's about to leave.
pub fn Store.take_followers(edit self, slot: Slot) -> Followers<T> {
  spec line = (old self).line_in(slot)

  proved require @is_leader(slot)
  claim spells(line, result.list) and is_line(line) and identical(@events.get(slot), some(line[0]))
  claim not @is_leader(slot) and @size() == (old self).size() - result.list.size
  claim every arrival: Int {
    identical(
      @stored.get(arrival),
      if (old @stored).get(arrival) is some(event) and not spans(line, event) {
        event
      } else {
        none
      },
    )
  }

  crowd = @crowd_of(slot) else return Followers {}
  key = key_of(@get(slot) else never)
  spec events = @crowds.line(crowd)
  proof @spans_no_other_crowd(slot)
  @stored = proof_only(@stored.filter((_, event) => not spans(events, event)))
  @slots[slot].link.set_crowd(none)
  @crowds.remove(crowd, key)
}

pub fn Store.recycle(edit self, take emptied: Followers<T>) {
  proved require emptied.list.is_empty()
  claim @has_same_crowds(old self)

  @crowds.recycle(emptied)
}

fn Store.crowd_of(self, slot: Slot) -> Size? {
  proved require slot < @end()

  @slots[slot].link.crowd()
}

inline fn Store.join_crowd(edit self, at: Size, take event: Event<T>) {
  proved require event.tag is none and @is_latest(event.arrival)
  proved require @crowds.is_open_at(at, key_of(event)) and @crowds.is_near(at, event.arrival)
  claim @has_gained(event, old self) and @has_leader_for(event)

  (key, arrival) = (key_of(event), event.arrival)
  @stored = proof_only(@stored.with_entry(arrival, event))
  @crowd_numbers = proof_only(@crowd_numbers.with_entry(arrival, @crowds.number_for(key)))
  @crowds.join(at, key, arrival, take event.value)
}

// Whether a loner is still in its slot.
fn Store.can_lead(self, slot: Size, key: Key, arrival: Int) -> Bool {
  @slots.get(slot) is some(cell)
    and cell.event is some(event)
    and (key_of(event), event.arrival, event.tag) == (key, arrival, none)
    and cell.link.crowd() is none
}

inline fn Store.start_crowd(edit self, at: Size, loner: Slot, take event: Event<T>) {
  spec key = key_of(old event)

  proved require event.tag is none and @is_latest(event.arrival)
  proved require @crowds.can_gather_at(at, key) and @crowds.is_place_for(at, key)
  proved require @crowds.is_near(at, event.arrival)
  proved require @crowds.latest(key) is some(arrival) and @can_lead(loner, key, arrival)
  claim @has_gained(event, old self) and @has_leader_for(event)

  arrival = event.arrival
  @stored = proof_only(@stored.with_entry(arrival, event))
  crowd = @crowds.gather(at, proof_only(@events[loner]), arrival, take event.value)
  @crowd_numbers = proof_only(@crowd_numbers.with_entry(arrival, crowd))
  @slots[loner].link.set_crowd(crowd)
}
