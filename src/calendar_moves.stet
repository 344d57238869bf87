// How the calendar gives a tag's events new times. In each call, `group` is those events in order.

part of calendar

// Moves a tag's only event to a time, and returns true, if that's known to be simple without
// reading the event.
//
// In a large queue, that read would have to wait for memory. So it's put off until the next move.
// But an event that might be a reaction is read at once, since the caller has to count those.
pub inline fn Calendar.move_unread(
  edit self,
  request: Request,
  time: Int,
  may_be_reaction: Bool,
  group: ProofOnly<List<Event<T>>>,
) -> Bool {
  proved require @can_start(request, group) and request.change == :to(time)
  claim @has_moved_alone(result, request, group, old self)
  claim if result and may_be_reaction { group[0].time != request.present.time }

  @ring.finish_move(edit @store)
  prove @is_sound() and @has_same_events(old self)
  home = @store.sole_home(request.tag) else return false
  if not @ring.can_delay(home, time) { return false }

  now = request.present.time
  if may_be_reaction and @ring.first_time == now and @store.get(home)?.time == now { return false }

  spec before = self
  proof @store_is_earlier(request.arrival)
  @ring.delay(edit @store, Move { home, time, arrival: request.arrival })
  proof @has_put_off(before, request, group, home, time)
  true
}

// Moves a tag's only event, and returns true, if it can stay in the list that it's in.
pub inline fn Calendar.postpone(
  edit self,
  request: Request,
  group: ProofOnly<List<Event<T>>>,
) -> Bool {
  proved require @can_start(request, group)
  claim @has_moved_alone(result, request, group, old self)
  claim result or identical(self, old self)
  claim if result { group[0].time != request.present.time }

  home = @store.home_of(request.tag)
  event = @store.get(home) else return false
  if event.tag != request.tag or not @store.is_alone(home, request.tag) { return false }
  if home == @store.delayed.home { return false }

  time = request.change.applied_to(event.time) else return false
  if not @ring.can_postpone(event.time, time) { return false }

  proof @store_is_earlier(request.arrival)
  @ring.postpone(edit @store, home, time, request.arrival)
  proof @has_put_off(old self, request, group, home, time)
  true
}

// Moves all of a tag's events, whose tickets these are.
pub fn Calendar.reschedule(
  edit self,
  request: Request,
  tickets: [Ticket],
  group: ProofOnly<List<Event<T>>>,
) {
  proved require @can_start(request, group) and @are_tickets(tickets, group)
  proved require @store.is_group(request.tag, tickets)
  proved require every event in group { request.can_move(event) }

  claim @has_moved(request, group, old self)

  // A delayed move may have to put its event in another slot, so that one is taken out and added.
  is_delayed = tickets.size == 1 and tickets[0].slot == @store.delayed.home
  leaving = if is_delayed {
    @take_out(request, group)
  } else {
    @move_or_take_out(request, tickets, group)
  }

  @add_all(request, leaving, group)
}

// Takes out a tag's only event, and returns what becomes of it.
fn Calendar.take_out(
  edit self,
  request: Request,
  group: ProofOnly<List<Event<T>>>,
) -> List<Event<T>> {
  proved require @can_start(request, group) and group.size == 1 and request.can_move(group[0])
  claim @has_moved_but(result, request, group, old self)

  var removed = @remove_tagged(request.tag)
  proof events.order_is_unique(removed, group)
  event = removed.pop() else never
  removed.push(request.applied_to(event, 0))
  removed
}

// Moves the events that can stay in their slots. It takes out the rest, and returns what becomes of
// those.
fn Calendar.move_or_take_out(
  edit self,
  request: Request,
  tickets: [Ticket],
  group: ProofOnly<List<Event<T>>>,
) -> List<Event<T>> {
  proved require @can_start(request, group) and @are_tickets(tickets, group)
  proved require @store.is_group(request.tag, tickets)
  proved require every event in group { request.can_move(event) }
  proved require not (tickets.size == 1 and tickets[0].slot == @store.delayed.home)
  claim @has_moved_but(result, request, group, old self)

  proof @ring.leads(@store)
  proof @store.delays_only_sole(request.tag, tickets)
  @store.start_regrouping(request.tag)
  var staying = List<Member>(), leaving = List<Event<T>>()
  staying.reserve(tickets.size)
  for index, ticket in tickets {
    invariant @ring.is_steady(@store) and @ring.week_end() == (old @ring).week_end()
    invariant @store.size() + leaving.size == (old @store).size()
    invariant @is_moving(index, staying, leaving, request, group, old @store)
    invariant every later in index..tickets.size {
      identical(@store.events.get(tickets[later].slot), some(group[later]))
    }

    @move_member(request, ticket, index, edit staying, edit leaving, group, proof_only(old @store))
  }

  prove @store.are_members(request.tag, staying)
  @store.set_members(request.tag, staying)
  @ring.settle(edit @store)
  proof @has_got_through(old self, leaving, request, group)
  leaving
}

// Moves the next of a group in its slot, or else takes it out.
//
// This is apart from its loop so that each proof is short, whatever an importer's type of value.
fn Calendar.move_member(
  edit self,
  request: Request,
  ticket: Ticket,
  index: Size,
  edit staying: List<Member>,
  edit leaving: List<Event<T>>,
  group: ProofOnly<List<Event<T>>>,
  start: ProofOnly<Store<T>>,
) {
  proved require @ring.is_steady(@store) and @store.regrouping == request.tag
  proved require index < group.size and are_in_order(group) and request.can_move(group[index])
  proved require identical(@store.events.get(ticket.slot), some(group[index]))
  proved require ticket.time == group[index].time and ticket.slot != @store.delayed.home
  proved require group[index].tag == request.tag and group[index].arrival < request.arrival
  proved require request.arrival >= 0 and request.present.time <= @ring.week_end()
  proved require @is_moving(index, staying, leaving, request, group, start)
  claim @ring.is_steady(@store) and @ring.week_end() == (old @ring).week_end()
  claim @store.size() + leaving.size == (old @store).size() + old leaving.size
  claim @is_moving(index + 1, staying, leaving, request, group, start)
  claim every other: Slot {
    other == ticket.slot or identical(@store.events.get(other), (old @store).events.get(other))
  }

  time = request.change.applied_to(ticket.time) else never
  arrival = counted(request.arrival, index)
  if @ring.can_postpone(ticket.time, time) {
    prove @store.is_latest(arrival)  // This keeps the search short for an importer's type.
    @ring.postpone(edit @store, ticket.slot, time, arrival)
    if not @store.is_home(ticket.slot) { staying.push(Member { slot: ticket.slot, arrival }) }
  } else {
    leaving.push(request.applied_to(@ring.remove(edit @store, ticket.slot), index))
  }
}

// Adds the events of a group that had to be taken out.
fn Calendar.add_all(
  edit self,
  request: Request,
  take leaving: List<Event<T>>,
  group: ProofOnly<List<Event<T>>>,
) {
  proved require @is_sound() and are_leaving(leaving, request, group, group.size)
  proved require every event in leaving { event.tag == request.tag and @can_add(event) }
  claim @is_sound() and @count() == (old self).count() + leaving.size
  claim identical(@crowd_in_front(), (old self).crowd_in_front())
  claim every event: Event<T> {
    @contains(event) == ((old self).contains(event) or includes(leaving, event))
  }

  spec all = leaving
  for index, event in take leaving {
    invariant @is_sound() and @count() == (old self).count() + index
    invariant identical(@crowd_in_front(), (old self).crowd_in_front())
    invariant every each: Event<T> {
      @contains(each) == ((old self).contains(each) or includes(all[..index], each))
    }

    @add_tagged(request.tag, event)
  }
}
