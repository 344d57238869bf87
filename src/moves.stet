// What a call of `move` or `shift` asks for.
import ./events {
  Event, Tag, are_in_order, arrive_in_turn, includes, with_events, with_tag, without_tag,
}
import ./overflow { counted }
import ./present { Present }
import ./tickets { Round, Ticket }

pub type Change = to(Int) | by(Int)

// A tag's events arrive anew, in order and starting at `arrival`.
pub data Request { tag: Tag, change: Change, present: Present, arrival: Int }

// Returns the new time for an event, if it fits in an Int.
pub inline fn Change.applied_to(self, time: Int) -> Int? {
  claim result == Int.of(@new_time(time))

  match self {
    :to(fixed) => fixed
    :by(ticks) => time.checked_add(ticks)
  }
}

// Returns what becomes of the event that has this position among the tag's.
pub fn Request.applied_to<T: Owned>(self, take event: Event<T>, index: Size) -> Event<T> {
  proved require @can_move(event)
  claim @gives(result, event, index)

  time = @change.applied_to(event.time) else never
  round = @present.round_for(time, event.phase)
  (event.time, event.round, event.arrival) = (time, round, counted(@arrival, index))
  event
}

// Returns how many more reactions there are once a group is moved, given its events' tickets.
pub fn Request.reactions_gained<T: Owned>(
  self,
  tickets: [Ticket],
  group: ProofOnly<List<Event<T>>>,
) -> Int {
  proved require tickets.size == group.size and every index in 0..group.size {
    tickets[index].time == group[index].time and tickets[index].arrival == group[index].arrival
  }

  proved require every event in group { @can_move(event) }
  claim result == @reactions_made(group) - @present.reactions_in(group)

  var gained = 0
  for index, ticket in tickets {
    // An event that's moved from now to now may be in both counts.
    invariant gained == @reactions_made(group[..index]) - @present.reactions_in(group[..index])

    time = @change.applied_to(ticket.time) else never
    if @present.is_reaction(ticket.time, ticket.arrival) { gained -= 1 }
    if @present.is_reaction(time, @arrival) { gained += 1 }
  }

  gained
}

// The claims are written in these terms.

pub spec fn Change.new_time(self, time: Int) -> Int {
  match self {
    :to(fixed) => fixed
    :by(ticks) => time + ticks
  }
}

// Whether `moved` is what becomes of the event that has this position among the tag's.
pub spec fn Request.gives<T: Owned>(self, moved: Event<T>, event: Event<T>, index: Int) -> Bool {
  moved.time == @change.new_time(event.time)
    and moved.round == @present.round_at(moved.time, event.phase)
    and moved.phase == event.phase
    and moved.arrival == @arrival + index
    and moved.tag == event.tag
    and identical(moved.value, event.value)
}

// Whether an event is what becomes of any of the tag's, which are these.
pub spec fn Request.makes<T: Owned>(self, moved: Event<T>, group: [Event<T>]) -> Bool {
  index = moved.arrival - @arrival
  0 <= index < group.size and @gives(moved, group[index], index)
}

pub spec fn Request.can_move<T: Owned>(self, event: Event<T>) -> Bool {
  @present.round < Round.max_value()
    and @present.time <= @change.new_time(event.time) <= Int.max_value()
}

// Whether the numbers of a group's events still fit once they're moved.
pub spec fn Request.fits<T: Owned>(self, group: [Event<T>]) -> Bool {
  group.size <= Size.max_items()
    and @arrival + group.size <= Int.max_value()
    and every event in group { @can_move(event) }
}

// What becomes of a whole group, in its old order.
spec fn Request.results<T: Owned>(self, group: [Event<T>]) -> [Event<T>] {
  opaque

  require @fits(group)
  claim result.size == group.size
  claim every index in 0..group.size { @gives(result[index], group[index], index) }
  claim every event: Event<T> { includes(result, event) == @makes(event, group) }

  range_list(0, group.size).map(index => {
    time = @change.new_time(group[index].time)
    round = Round(@present.round_at(time, group[index].phase))
    Event { ..group[index], time, round, arrival: @arrival + index }
  })
}

// What becomes of all the pending events. The tag's are taken out, and then put back one by one.
pub spec fn Request.reordered<T: Owned>(self, pending: [Event<T>]) -> [Event<T>] {
  opaque
  spec group = with_tag(pending, @tag)

  require @fits(group)

  claim result.size == pending.size
  claim every event: Event<T> {
    includes(result, event)
      == ((includes(pending, event) and event.tag != @tag) or @makes(event, group))
  }

  claim every event: Event<T> {
    event.tag == @tag or includes(result, event) == includes(pending, event)
  }

  claim every event in result {
    if event.tag == @tag {
      any original in pending {
        original.tag == @tag and event.time == @change.new_time(original.time)
      }
    }
  }

  claim every turn in 0..group.size {
    any event in result { @gives(event, group[turn], turn) }
  }

  claim if are_in_order(pending) and every event in pending { event.arrival < @arrival } {
    are_in_order(result)
  }

  // The moved events keep the tag, and arrive after all the others.
  (tagged, others) = (with_tag(pending, @tag), without_tag(pending, @tag))
  moved = @results(tagged)
  prove every original in tagged { original.tag == @tag and includes(pending, original) }
  prove every event in moved { event.tag == @tag }
  prove if every event in pending { event.arrival < @arrival } {
    arrive_in_turn(others, moved)
  } by {
    prove every event in others { includes(pending, event) }
  }

  with_events(others, moved)
}

// How many of a group's events are reactions once they're moved.
pub spec fn Request.reactions_made<T: Owned>(self, group: [Event<T>]) -> Int {
  opaque

  group.count(event => {
    @change.new_time(event.time) == @present.time and @arrival >= @present.reactions_from
  })
}

pub proof fn Request.counts_moved<T: Owned>(self, pending: [Event<T>]) {
  spec group = with_tag(pending, @tag)

  require @fits(group), @present.is_sound(@arrival)

  claim @present.reactions_in(@reordered(pending))
    == @present.reactions_in(pending) - @present.reactions_in(group) + @reactions_made(group)

  @present.counts_canceled(pending, @tag)
  @present.counts_all_added(without_tag(pending, @tag), @results(group))
  @counts_results(group, group.size)
}

proof fn Request.counts_results<T: Owned>(self, group: [Event<T>], count: Int) {
  require @fits(group), @present.is_sound(@arrival), 0 <= count <= group.size
  decreases count
  claim @present.reactions_in(@results(group)[..count]) == @reactions_made(group[..count])

  if count > 0 { @counts_results(group, count - 1) }
}
