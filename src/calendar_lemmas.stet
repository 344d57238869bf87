// What follows from a calendar's rules. Only proofs use this.

part of calendar

pub proof fn Calendar.earliest_is_first(self) {
  require @is_sound()
  claim if @earliest() is some(first) { @contains(first) }
  claim every event: Event<T> {
    if @contains(event) {
      @earliest() is some(first) and (identical(first, event) or rank(first) < rank(event))
    }
  }

  @ring.leads(@store)
}

pub proof fn Calendar.group_has_own_arrivals(self, tag: Tag, group: [Event<T>]) {
  require @is_group(tag, group)
  claim events.have_own_arrivals(group)
}

proof fn Calendar.store_is_earlier(self, arrival: Int) {
  require @is_latest(arrival)
  claim @store.is_latest(arrival)
}

// A new follower is behind its leader, and so behind the front.
proof fn Calendar.has_taken_follower(self, before: Calendar<T>, added: Event<T>) {
  require before.is_sound(), before.is_latest(added.arrival), @ring.is_sound(@store)
  require identical(@front, before.front), @store.has_gained(added, before.store)
  require @store.has_leader_for(added)
  claim @has_gained(added, before)

  if @store.current(@store.slot_for(added.arrival)) is some(leader) {
    prove before.store.contains(leader)
  }

  prove @is_behind_front(added)
}

// An event that has a tag is in a slot of its own.
proof fn Calendar.finds_tagged(self, tag: Tag) {
  claim every event: Event<T> {
    if @contains(event) and event.tag == tag {
      identical(@store.current(@store.slot_for(event.arrival)), some(event))
    }
  }

  claim every slot: Slot {
    if @store.current(slot) is some(event) { @store.contains(event) }
  }
}

spec fn Calendar.events_with(self, tickets: [Ticket]) -> [Event<T>] {
  opaque

  require every ticket in tickets { @store.events.has(ticket.slot) }
  claim result.size == tickets.size
  claim every index in 0..tickets.size {
    identical(@store.current(tickets[index].slot), some(result[index]))
  }

  tickets.map(ticket => @store.current(ticket.slot) else never)
}

proof fn Calendar.tickets_have_group(self, tag: Tag, tickets: [Ticket]) {
  require @store.is_group(tag, tickets)
  claim @is_group(tag, @events_with(tickets)) and @are_tickets(tickets, @events_with(tickets))

  @finds_tagged(tag)
}

proof fn Calendar.group_has_tickets(self, tag: Tag, tickets: [Ticket], group: [Event<T>]) {
  require @store.is_group(tag, tickets), @is_group(tag, group)
  claim @are_tickets(tickets, group)

  @tickets_have_group(tag, tickets)
  events.order_is_unique(@events_with(tickets), group)
}

// Putting off a tag's only event until after this week is all that a request asks for.
proof fn Calendar.has_put_off(
  self,
  before: Calendar<T>,
  request: Request,
  group: [Event<T>],
  home: Slot,
  time: Int,
) {
  require before.can_start(request, group), @ring.is_sound(@store), identical(@front, before.front)
  require home == before.store.home_of(request.tag), home != before.store.delayed.home
  require before.store.is_only_at_home(request.tag),
    before.ring.week_end() < time <= Int.max_value()
  require request.arrival <= Int.max_value()
  require before.store.events.get(home) is some(event)
    and event.tag == request.tag
    and time == request.change.new_time(event.time)
    and @store.has_postponed(event, time, request.arrival, before.store)
  claim @has_moved_alone(true, request, group, before)
  claim before.store.events.get(home)?.time == group[0].time
  claim request.present.time <= before.ring.first_time <= min(group[0].time, before.ring.week_end())

  event = before.store.events[home]
  moved = store.postponed(event, time, request.arrival)
  before.finds_tagged(request.tag)
  before.ring.leads(before.store)
  events.order_is_unique(group, [event])
  prove request.present.time < time
  prove every each: Event<T> { request.makes(each, group) == identical(each, moved) }
  prove every each: Event<T> {
    @store.contains(each)
      == (identical(each, moved) or (before.store.contains(each) and each.tag != request.tag))
  }
}

// Once each of a group has been moved in its slot or taken out, only the latter are left to add.
proof fn Calendar.has_got_through(
  self,
  before: Calendar<T>,
  leaving: [Event<T>],
  request: Request,
  group: [Event<T>],
) {
  require before.can_start(request, group), @ring.is_sound(@store), identical(@front, before.front)
  require has_got_to(group.size, @store, before.store, leaving, request, group)
  require are_leaving(leaving, request, group, group.size)
  require are_after(before.ring.week_end(), @store, request)
  require @store.size() + leaving.size == before.store.size()
  claim @has_moved_but(leaving, request, group, before)

  before.ring.leads(before.store)
  prove every event: Event<T> {
    if @store.contains(event) { @is_behind_front(event) }
  } by {
    if event.arrival < request.arrival {
      prove before.store.contains(event) and before.is_behind_front(event)
    } else {
      prove before.store.contains(group[event.arrival - request.arrival])
      prove before.store.events.get(before.ring.first) is some(first)
        and before.is_behind_front(first)
      prove every ahead in @front.line { before.contains(ahead) }
    }
  }
}
