// Keeps events in order, and finds them by tag. It has no clock, and only needs to know that an
// event which is added is the latest to arrive, and comes after the last that left.
//
// Only a crowd's part of adding and removing is inlined. If a caller's loop took in the rest, the
// compiler would stop inlining the caller's own helpers. A `simd fn` is never inlined, and also
// gets the newer instructions for shifting and counting bits.
import ./entries { Key }
import ./events { Event, Tag, are_in_order, includes, rank, ticket_for, ties }
import ./front { Front }
import ./groups { Member }
import ./links { Slot, no_slot }
import ./moves { Request }
import ./overflow { counted }
import ./ring { Ring }
import ./store { Move, Store }
import ./tickets { Phase, Round, Ticket, in_order }

part calendar_tags, calendar_moves, calendar_rules, calendar_lemmas

pub type Calendar<T: Owned> { front: Front<T>, store: Store<T>, pub readonly ring: Ring }

pub fn Calendar.new(start: Int) -> Calendar<T> {
  claim result.is_sound() and result.count() == 0 and result.crowd_in_front() is none
  claim every event: Event<T> { not result.contains(event) }

  (store, ring) = (Store<T>(), Ring(start))
  proof ring.starts_sound(store)
  Calendar { front: Front<T>(), store, ring }
}

pub fn Calendar.size(self) -> Int {
  proved require @is_sound() and @count() <= Int.max_value()
  claim result == @count()

  proof @store.has_few_events()
  @front.size() + @ring.size() + @store.follower_count()
}

pub inline fn Calendar.first(self) -> read Event<T>? {
  proved require @is_sound()
  claim identical(result, @earliest())

  if @front.next is some(next) { next } else { @store.get(@ring.first) }
}

// Returns copies of the events at the first event's time, in order.
pub fn Calendar.events_at<T: Owned + Copy>(self, time: Int) -> List<Event<T>> {
  proved require @is_sound() and @earliest()?.time == time
  claim are_in_order(result)
  claim every event: Event<T> {
    includes(result, event) == (@contains(event) and event.time == time)
  }

  proof @ring.leads(@store)
  tickets = in_order(@ring.tickets_at(@store, time))
  var events = @store.events_of(tickets)
  prove every event: Event<T> {
    includes(events, event) == (@store.contains(event) and event.time == time)
  } by {
    if @store.contains(event) {
      @store.can_find(event)
      slot = @store.slot_for(event.arrival)
      if event.time == time and @store.ticket(slot) is some(ticket) { prove tickets.has(ticket) }
    }
  }

  events.replace_range(0, 0, @front.events())
  events
}

pub fn Calendar.count_by_bucket(self) -> List<Int> {
  proved require @is_sound()

  layout = @ring.layout
  var counts = List.filled(layout.bucket_count(), 0)
  if @front.next is some(next) { counts[layout.bucket_for(next.time)] = @front.size() }
  for slot in 0..@store.end() {
    if @store.get(slot) is some(event) {
      time = if slot == @store.delayed.home { @store.delayed.time } else { event.time }
      edit count = counts[layout.bucket_for(time)]
      count = counted(count, 1 + @store.followers(slot).size)
    }
  }

  counts
}

pub inline fn Calendar.add(edit self, take event: Event<T>) {
  proved require @can_add(event) and @is_latest(event.arrival)
  claim @has_gained(event, old self)

  spec whole = event
  Event { time, round, phase, arrival, tag, value } = take event
  if tag is some(number) {
    @add_tagged(number, Event { time, round, phase, arrival, tag, value })
  } else if not @store.is_watching() {
    @add_untagged(time, round, phase, arrival, value)
  } else if @follow_quickly(Key(time, round, phase), arrival, value, proof_only(whole))
      is some(refused) {
    @add_possible_tie(time, round, phase, arrival, refused)
  }
}

// Removes the first event if it's in the same crowd as the last that left, and doesn't end it.
pub inline fn Calendar.remove_follower(edit self) -> Event<T>? {
  proved require @is_sound()
  claim identical(result, (old self).crowd_in_front())
  claim if result is some(event) {
    @has_lost_first(event, old self)
  } else {
    identical(self, old self)
  }

  @front.advance()
}

// Removes the first event, unless there's none or it's beyond the limit of rounds. Call it only
// after `remove_follower` has returned none.
pub inline fn Calendar.remove_first(edit self, round_limit: Int) -> Event<T>? {
  proved require @is_sound() and @crowd_in_front() is none
  claim @has_popped(result, round_limit, old self)

  if not @front.is_empty { return @front.take_within(round_limit) }

  @ring.pop(edit @store, round_limit) else @remove_leader(round_limit)
}

// Removes the events at a time that none is before, and returns them in order.
pub fn Calendar.remove_at(edit self, time: Int) -> List<Event<T>> {
  proved require @is_sound() and @starts_at(time) and (@crowd_in_front()?.time else time) == time
  claim @is_sound() and @crowd_in_front() is none and @count() == (old self).count() - result.size
  claim are_in_order(result)
  claim every event: Event<T> {
    includes(result, event) == ((old self).contains(event) and event.time == time)
  }

  claim every event: Event<T> {
    @contains(event) == ((old self).contains(event) and event.time != time)
  }

  var removed = List<Event<T>>()
  while @first()?.time == time {
    invariant @is_sound() and (@crowd_in_front()?.time else time) == time
    invariant are_in_order(removed) and @count() == (old self).count() - removed.size
    invariant every event in removed { event.time == time and (old self).contains(event) }
    invariant every event: Event<T> {
      @contains(event) == ((old self).contains(event) and not includes(removed, event))
    }

    invariant every event: Event<T> {
      if @contains(event) and removed.last() is some(last) { rank(last) < rank(event) }
    }

    proof @earliest_is_first()
    event = @remove_follower() else @remove_first(Int.max_value())
    removed.push(event else never)
  }

  proof @earliest_is_first()
  removed
}

inline fn Calendar.follow_quickly(
  edit self,
  key: Key,
  arrival: Int,
  take value: T,
  event: ProofOnly<Event<T>>,
) -> T? {
  proved require key == entries.key_of(event) and arrival == event.arrival
  proved require identical(value, event.value) and event.tag is none
  proved require @is_sound() and @is_latest(arrival) and @store.is_watching()
  claim if result is some(refused) { identical(refused, value) and identical(self, old self) }
  claim if result is none { @has_gained(event, old self) }

  if @store.follow_quickly(key, arrival, value, event) is some(refused) { return refused }
  proof @has_taken_follower(old self, event)
  none
}

// This takes the event in parts, since those go in registers.
simd fn Calendar.add_untagged(
  edit self,
  time: Int,
  round: Round,
  phase: Phase,
  arrival: Int,
  take value: T,
) {
  spec added = Event { time, round, phase, arrival, tag: none, value: old value }

  proved require @can_add(added) and @is_latest(arrival)
  claim @has_gained(added, old self)

  @store.look_for_ties(time)
  proof @ring.leads(@store)
  event = Event { time, round, phase, arrival, tag: none, value }
  if time < @ring.first_time and @front.is_empty {
    @front.put(event)
  } else {
    spec (before, whole) = (@store, event)
    slot = @store.insert(event)
    proof @ring.admits(before, @store, slot, whole)
    @file(slot, time, proof_only(whole))
  }
}

simd fn Calendar.add_possible_tie(
  edit self,
  time: Int,
  round: Round,
  phase: Phase,
  arrival: Int,
  take value: T,
) {
  spec added = Event { time, round, phase, arrival, tag: none, value: old value }

  proved require @can_add(added) and @is_latest(arrival) and @store.is_watching()
  claim @has_gained(added, old self)

  proof @ring.leads(@store)
  event = Event { time, round, phase, arrival, tag: none, value }
  spec whole = event
  if @store.insert_or_follow(event) is some(slot) {
    proof @ring.admits(old @store, @store, slot, whole)
    @file(slot, time, proof_only(whole))
  } else {
    proof @has_taken_follower(old self, whole)
  }
}

// Files the slot of an event that has just been stored.
inline fn Calendar.file(edit self, slot: Slot, time: Int, event: ProofOnly<Event<T>>) {
  proved require @ring.can_add(@store, slot, time) and time == event.time
  proved require @leads_all_but(event)
  proved require (@front.next?.time else @ring.first_time) <= @ring.first_time
  claim @is_sound() and @has_same_events(old self)

  may_pass_front = time <= @ring.first_time
  @ring.add(edit @store, slot, time)
  if may_pass_front { @demote_front_if_passed(event) }
}

// A new event may be earlier than the one in front, which then needs a slot after all.
fn Calendar.demote_front_if_passed(edit self, added: ProofOnly<Event<T>>) {
  proved require @ring.is_sound(@store) and @leads_all_but(added)
  claim @is_sound() and @has_same_events(old self)

  proof @ring.leads(@store)
  next = @front.next else return
  first = @store.get(@ring.first) else return
  if (first.time, first.round, first.phase) >= (next.time, next.round, next.phase) { return }

  proof @store.can_take_new(next)
  event = @front.take_last() else return
  spec (before, demoted) = (@store, event)
  time = event.time
  slot = @store.insert(event)
  proof @ring.admits(before, @store, slot, demoted)
  @ring.add(edit @store, slot, time)
}

// Like `remove_first`, if that event leads a crowd. Its followers then go in front.
fn Calendar.remove_leader(edit self, round_limit: Int) -> Event<T>? {
  proved require @is_sound() and @front.is_empty
  proved require @store.is_leader(@ring.first)
    or not (@earliest() is some(first) and first.round < round_limit)
  claim @has_popped(result, round_limit, old self)

  proof @ring.leads(@store)
  if (try @store.get(@ring.first)).round >= round_limit { return none }

  @store.recycle(@front.take_list())
  spec crowd = @store.line_in(@ring.first)
  proof @store.has_line(@ring.first)
  prove every event: Event<T> {
    if @store.contains(event) and store.spans(crowd, event) { includes(crowd[1..], event) }
  } by {
    @store.spans_only_followers(@ring.first, event)
  }

  followers = @store.take_followers(@ring.first)
  leader = try @ring.pop(edit @store, round_limit)
  prove every event: Event<T> {
    @store.contains(event) == ((old @store).contains(event) and not includes(crowd, event))
  }

  @front.line_up(leader, followers, proof_only(crowd))
  leader
}
