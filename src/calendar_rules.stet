// The terms of the claims about a calendar.

part of calendar

// What a calendar contains.

pub spec fn Calendar.contains(self, event: Event<T>) -> Bool {
  @store.contains(event) or includes(@front.line, event)
}

pub spec fn Calendar.count(self) -> Int { @front.line.size + @store.size() }

pub spec fn Calendar.earliest(self) -> Event<T>? {
  if @front.next is some(next) { next } else { @store.events.get(@ring.first) }
}

// The first event, if it's in front and has followers there.
pub spec fn Calendar.crowd_in_front(self) -> Event<T>? {
  if @front.line.size > 1 { @front.line[0] } else { none }
}

// Whether these are all of a tag's events, in order.
pub spec fn Calendar.is_group(self, tag: Tag, group: [Event<T>]) -> Bool {
  are_in_order(group)
    and (every event in group { @contains(event) and event.tag == tag })
    and every event: Event<T> {
      if @contains(event) and event.tag == tag { includes(group, event) }
    }
}

pub spec fn Calendar.are_tickets(self, tickets: [Ticket], group: [Event<T>]) -> Bool {
  tickets.size == group.size and every index in 0..group.size {
    identical(@store.current(tickets[index].slot), some(group[index]))
      and tickets[index] == ticket_for(group[index], tickets[index].slot)
  }
}

// What holds between calls.

pub spec fn Calendar.is_sound(self) -> Bool {
  @ring.is_sound(@store) and every event: Event<T> {
    if @store.contains(event) { @is_behind_front(event) }
  }
}

spec fn Calendar.is_behind_front(self, event: Event<T>) -> Bool {
  every ahead in @front.line { rank(ahead) < rank(event) and ahead.arrival != event.arrival }
}

// What its calls need.

pub spec fn Calendar.is_latest(self, arrival: Int) -> Bool {
  arrival >= 0 and every event: Event<T> {
    if @contains(event) { event.arrival < arrival }
  }
}

// Whether no event is before a time.
pub spec fn Calendar.starts_at(self, time: Int) -> Bool {
  every event: Event<T> {
    if @contains(event) { time <= event.time }
  }
}

// Whether an event has an arrival of its own, after any that could be in a crowd, and isn't ahead
// of a crowd that has started to leave.
pub spec fn Calendar.can_add(self, event: Event<T>) -> Bool {
  @is_sound()
    and (every other: Event<T> {
      if @contains(other) {
        other.arrival < event.arrival or (other.arrival > event.arrival and other.tag is not none)
      }
    })
    and not (@crowd_in_front() is some(first) and rank(event) < rank(first))
}

pub spec fn Calendar.can_start(self, request: Request, group: [Event<T>]) -> Bool {
  @is_sound()
    and @is_group(request.tag, group)
    and @is_latest(request.arrival)
    and @starts_at(request.present.time)
    and (if @crowd_in_front() is some(first) { request.present.is_at(first) } else { true })
}

// Whether the front comes before all that's stored, except perhaps for one that has just arrived.
spec fn Calendar.leads_all_but(self, added: Event<T>) -> Bool {
  @store.contains(added)
    and (every ahead in @front.line { ahead.arrival < added.arrival })
    and not (@crowd_in_front() is some(first) and rank(added) < rank(first))
    and every event: Event<T> {
      if @store.contains(event) { identical(event, added) or @is_behind_front(event) }
    }
}

// What its calls change.

pub spec fn Calendar.has_same_events(self, before: Calendar<T>) -> Bool {
  @count() == before.count()
    and identical(@crowd_in_front(), before.crowd_in_front())
    and every event: Event<T> { @contains(event) == before.contains(event) }
}

pub spec fn Calendar.has_gained(self, added: Event<T>, before: Calendar<T>) -> Bool {
  @is_sound()
    and @count() == before.count() + 1
    and identical(@crowd_in_front(), before.crowd_in_front())
    and every event: Event<T> {
      @contains(event) == (before.contains(event) or identical(event, added))
    }
}

pub spec fn Calendar.has_lost_first(self, first: Event<T>, before: Calendar<T>) -> Bool {
  @is_sound()
    and identical(before.earliest(), some(first))
    and @count() == before.count() - 1
    and (if @crowd_in_front() is some(next) { ties(next, first) } else { true })
    and every event: Event<T> {
      @contains(event) == (before.contains(event) and not identical(event, first))
    }
}

pub spec fn Calendar.has_popped(
  self,
  popped: Event<T>?,
  round_limit: Int,
  before: Calendar<T>,
) -> Bool {
  if before.earliest() is some(first) and first.round < round_limit {
    identical(popped, some(first)) and @has_lost_first(first, before)
  } else {
    popped is none and identical(self, before)
  }
}

pub spec fn Calendar.has_lost_group(
  self,
  tag: Tag,
  group: [Event<T>],
  before: Calendar<T>,
) -> Bool {
  @is_sound()
    and before.is_group(tag, group)
    and @count() == before.count() - group.size
    and identical(@crowd_in_front(), before.crowd_in_front())
    and every event: Event<T> {
      @contains(event) == (before.contains(event) and event.tag != tag)
    }
}

pub spec fn Calendar.has_moved(
  self,
  request: Request,
  group: [Event<T>],
  before: Calendar<T>,
) -> Bool {
  @is_sound()
    and @count() == before.count()
    and identical(@crowd_in_front(), before.crowd_in_front())
    and every event: Event<T> {
      @contains(event)
        == ((before.contains(event) and event.tag != request.tag) or request.makes(event, group))
    }
}

pub spec fn Calendar.has_moved_alone(
  self,
  did: Bool,
  request: Request,
  group: [Event<T>],
  before: Calendar<T>,
) -> Bool {
  if not did { return @is_sound() and @has_same_events(before) }
  group.size == 1
    and request.present.time < request.change.new_time(group[0].time) <= Int.max_value()
    and @has_moved(request, group, before)
}

// Whether a move is complete but for adding these events.
spec fn Calendar.has_moved_but(
  self,
  leaving: [Event<T>],
  request: Request,
  group: [Event<T>],
  before: Calendar<T>,
) -> Bool {
  @is_sound()
    and are_leaving(leaving, request, group, group.size)
    and @count() + leaving.size == before.count()
    and identical(@crowd_in_front(), before.crowd_in_front())
    and every event: Event<T> {
      @contains(event)
        == ((before.contains(event) and event.tag != request.tag)
          or (request.makes(event, group) and not includes(leaving, event)))
    }
}

// Whether a move has dealt with this many of a group, in a store that was `start` before it.
spec fn Calendar.is_moving(
  self,
  count: Int,
  staying: [Member],
  leaving: [Event<T>],
  request: Request,
  group: [Event<T>],
  start: Store<T>,
) -> Bool {
  are_leaving(leaving, request, group, count)
    and has_got_to(count, @store, start, leaving, request, group)
    and are_staying(staying, @store, request)
    and are_after(@ring.week_end(), @store, request)
}

// Whether these are what becomes of some of a group's first events, in order of arrival.
spec fn are_leaving<T: Owned>(
  leaving: [Event<T>],
  request: Request,
  group: [Event<T>],
  count: Int,
) -> Bool {
  (every event in leaving {
    request.makes(event, group) and event.arrival < request.arrival + count
  })
    and every j in 0..leaving.size {
      every i in 0..j { leaving[i].arrival < leaving[j].arrival }
    }
}

// Whether this many of a group have been moved or taken out.
spec fn has_got_to<T: Owned>(
  count: Int,
  store: Store<T>,
  before: Store<T>,
  leaving: [Event<T>],
  request: Request,
  group: [Event<T>],
) -> Bool {
  0 <= count <= group.size and every event: Event<T> {
    store.contains(event)
      == if event.arrival < request.arrival {
        before.contains(event) and not includes(group[..count], event)
      } else {
        event.arrival < request.arrival + count
          and request.makes(event, group)
          and not includes(leaving, event)
      }
  }
}

// Whether these are the events that have been moved in ordinary slots.
spec fn are_staying<T: Owned>(staying: [Member], store: Store<T>, request: Request) -> Bool {
  (every member in staying {
    not store.is_home(member.slot)
      and store.events.get(member.slot) is some(event)
      and event.tag == request.tag
      and event.arrival >= request.arrival
  })
    and every slot: Slot {
      if not store.is_home(slot) and store.events.get(slot) is some(event) {
        event.arrival < request.arrival or staying.has(Member { slot, arrival: event.arrival })
      }
    }
}

// Whether the events that have been moved in their slots are all after a time.
spec fn are_after<T: Owned>(time: Int, store: Store<T>, request: Request) -> Bool {
  every event: Event<T> {
    if store.contains(event) and event.arrival >= request.arrival { event.time > time }
  }
}
