// Keeps events in order, and finds them by tag. It knows nothing of the clock or of rounds, except
// that an event which is added is the latest to arrive, and comes after the last that left.
//
// Only a crowd's part of adding and removing is inlined. If a caller's loop took in the rest, the
// compiler would stop inlining the caller's own helpers. A `simd fn` is never inlined, and also
// gets the newer instructions for shifting and counting bits.
import ./entries { Key }
import ./events { Event, Tag }
import ./front { Front }
import ./groups { Member }
import ./links { Slot }
import ./ring { Ring }
import ./store { Move, Store }
import ./tickets { Phase, Round, Ticket, is_before }

pub type Calendar<T: Owned> { front: Front<T>, store: Store<T>, pub readonly ring: Ring }

pub fn Calendar.new(start: Int) -> Calendar<T> {
  Calendar { front: Front<T>(), store: Store<T>(), ring: Ring(start) }
}

pub fn Calendar.size(self) -> Int { @front.size() + @ring.size() + @store.follower_count() }

pub inline fn Calendar.first(self) -> read Event<T>? {
  if @front.next is some(next) { next } else { @store.get(@ring.first) }
}

// Returns copies of the events at a time that none is before, in order. The front mustn't have
// followers, which it never does in a stall.
pub fn Calendar.events_at<T: Owned + Copy>(self, time: Int) -> List<Event<T>> {
  var tickets = @ring.tickets_at(@store, time)
  tickets.sort_with(is_before)
  var events = tickets.flat_map(ticket => @store.events_in(ticket.slot))
  if @front.next is some(next) { events.insert(0, next) }
  events
}

pub fn Calendar.count_by_bucket(self) -> List<Int> {
  layout = @ring.layout
  var counts = List.filled(layout.bucket_count(), 0)
  if @front.next is some(next) { counts[layout.bucket_for(next.time)] = @front.size() }
  for slot in 0..@store.end() {
    if @store.get(slot) is some(event) {
      time = if slot == @store.delayed.home { @store.delayed.time } else { event.time }
      counts[layout.bucket_for(time)] += 1 + @store.followers(slot).size
    }
  }

  counts
}

// Returns the tickets of a tag's events, in order.
pub fn Calendar.group(self, tag: Tag) -> List<Ticket> { @store.group(tag) }

pub inline fn Calendar.add(edit self, take event: Event<T>) {
  Event { time, round, phase, arrival, tag, value } = take event
  if tag is some(number) {
    @add_tagged(number, Event { time, round, phase, arrival, tag, value })
  } else if not @store.is_watching() {
    @add_untagged(time, round, phase, arrival, value)
  } else {
    spec whole = Event { time, round, phase, arrival, tag, value }
    key = Key(time, round, phase)
    if @store.follow_quickly(key, arrival, value, proof_only(whole)) is some(refused) {
      @add_possible_tie(time, round, phase, arrival, refused)
    }
  }
}

// Removes the first event if it's in the same crowd as the last that left, and doesn't end it.
pub inline fn Calendar.remove_follower(edit self) -> Event<T>? { @front.advance() }

// Removes the first event, unless there's none or it's beyond the limit of rounds. Call it only
// after `remove_follower` has returned none.
pub inline fn Calendar.remove_first(edit self, round_limit: Int) -> Event<T>? {
  if not @front.is_empty { return @front.take_within(round_limit) }

  @ring.pop(edit @store, round_limit) else @remove_leader(round_limit)
}

// Removes the events at a time that none is before, and returns them in order.
pub fn Calendar.remove_at(edit self, time: Int) -> List<Event<T>> {
  var removed = List<Event<T>>()
  while @first()?.time == time {
    event = @remove_follower() else @remove_first(Int.max_value())
    removed.push(event else panic("the first event can be removed"))
  }

  removed
}

// Removes a tag's events, and returns them in order.
pub fn Calendar.remove_tagged(edit self, tag: Tag) -> List<Event<T>> {
  home = @settled_home(tag)
  if not @store.is_alone(home, tag) { return @remove_group(tag) }
  if @store.get(home)?.tag != tag { return [] }

  event = @ring.remove(edit @store, home)
  @ring.settle(edit @store)
  [event]
}

fn Calendar.remove_group(edit self, tag: Tag) -> List<Event<T>> {
  group = @group(tag)
  var removed = List<Event<T>>()
  removed.reserve(group.size)
  for ticket in group { removed.push(@ring.remove(edit @store, ticket.slot)) }
  @store.set_members(tag, [])
  @ring.settle(edit @store)
  removed
}

// Gives a tag's only event a new arrival and a new time, and returns true, if that's known to be
// simple without reading the event. The time then isn't the present.
//
// In a large queue, that read would have to wait for memory. So it's put off until the next move.
pub inline fn Calendar.move_unread(edit self, tag: Tag, arrival: Int, time: Int) -> Bool {
  @ring.finish_move(edit @store)
  home = @store.sole_home(tag) else return false
  if not @ring.can_delay(home, time) { return false }

  @store.delay(Move { home, time, arrival })
  true
}

// Gives a tag's only event a new arrival and a time that's no earlier, and returns true, if it can
// stay in the list that it's in. The time then isn't the present.
pub fn Calendar.postpone(edit self, tag: Tag, arrival: Int, new_time: fn(Int) -> Int?) -> Bool {
  home = @store.home_of(tag)
  event = @store.get(home) else return false
  if event.tag != tag or not @store.is_alone(home, tag) or home == @store.delayed.home {
    return false
  }

  time = new_time(event.time) else return false
  if not @ring.can_postpone(event.time, time) { return false }

  @store.postpone(home, time, arrival)
  true
}

// Gives each of a tag's events, whose tickets these are, the time and round that `place` returns.
// They arrive anew, in order and starting at `arrival`.
pub fn Calendar.reschedule(
  edit self,
  tag: Tag,
  group: [Ticket],
  arrival: Int,
  place: fn(Ticket) -> (Int, Round),
) {
  // A delayed move may have to put its event in another slot, so that one is taken out and added.
  if group.size == 1 and group[0].slot == @store.delayed.home {
    (time, round) = place(group[0])
    for event in take @remove_tagged(tag) { @add_tagged(tag, placed(event, time, round, arrival)) }
    return
  }

  @store.start_regrouping(tag)
  var staying = List<Member>(), leaving = List<Event<T>>()
  staying.reserve(group.size)
  for index, ticket in group {
    (time, round) = place(ticket)
    if @ring.can_postpone(ticket.time, time) {
      @store.postpone(ticket.slot, time, arrival + index)
      if not @store.is_home(ticket.slot) {
        staying.push(Member { slot: ticket.slot, arrival: arrival + index })
      }
    } else {
      leaving.push(placed(@ring.remove(edit @store, ticket.slot), time, round, arrival + index))
    }
  }

  @store.set_members(tag, staying)
  @ring.settle(edit @store)
  for event in take leaving { @add_tagged(tag, event) }
}

// Returns a tag's home, once that has no delayed move.
inline fn Calendar.settled_home(edit self, tag: Tag) -> Slot {
  home = @store.home_of(tag)
  if home == @store.delayed.home { @finish_move() }
  home
}

fn Calendar.finish_move(edit self) { @ring.finish_move(edit @store) }

// This takes the event in parts, since those go in registers.
simd fn Calendar.add_untagged(
  edit self,
  time: Int,
  round: Round,
  phase: Phase,
  arrival: Int,
  take value: T,
) {
  @store.look_for_ties(time)
  if time < @ring.first_time and @front.is_empty {
    @front.hold(Event { time, round, phase, arrival, tag: none, value })
  } else {
    @file(@store.insert(Event { time, round, phase, arrival, tag: none, value }), time)
  }
}

simd fn Calendar.add_possible_tie(
  edit self,
  time: Int,
  round: Round,
  phase: Phase,
  arrival: Int,
  take value: T,
) {
  event = Event { time, round, phase, arrival, tag: none, value }
  if @store.insert_or_follow(event) is some(slot) { @file(slot, time) }
}

simd fn Calendar.add_tagged(edit self, tag: Tag, take event: Event<T>) {
  home = @settled_home(tag)
  may_pass_front = event.time <= @ring.first_time
  @ring.add_tagged(edit @store, home, tag, event)
  if may_pass_front { @demote_front_if_passed() }
}

inline fn Calendar.file(edit self, slot: Slot, time: Int) {
  may_pass_front = time <= @ring.first_time
  @ring.add(edit @store, slot, time)
  if may_pass_front { @demote_front_if_passed() }
}

// A new event may be earlier than the one in front, which then needs a slot after all.
fn Calendar.demote_front_if_passed(edit self) {
  next = @front.next else return
  first = @store.get(@ring.first) else return
  if (first.time, first.round, first.phase) >= (next.time, next.round, next.phase) { return }

  time = next.time
  if @front.take_last() is some(event) { @ring.add(edit @store, @store.insert(event), time) }
}

// Like `remove_first`, if that event leads a crowd. Its followers then go in front.
fn Calendar.remove_leader(edit self, round_limit: Int) -> Event<T>? {
  if (try @store.get(@ring.first)).round >= round_limit { return none }

  spec crowd = @store.line_in(@ring.first)
  followers = @store.take_followers(@ring.first)
  leader = try @ring.pop(edit @store, round_limit)
  @store.recycle(@front.line_up(leader, followers, proof_only(crowd)))
  leader
}

fn placed<T: Owned>(take event: Event<T>, time: Int, round: Round, arrival: Int) -> Event<T> {
  (event.time, event.round, event.arrival) = (time, round, arrival)
  event
}

// The claims are written in these terms.

// The events, in no particular order.
pub spec fn Calendar.all(self) -> List<Event<T>> { @front.all() + @store.all() }

pub spec fn Calendar.is_sound(self) -> Bool { @has_sound_front() }

pub spec fn Calendar.has_follower_first(self) -> Bool { @front.has_followers() }

spec fn Calendar.has_sound_front(self) -> Bool {
  if @front.is_empty != (@front.next is none) { return false }
  last = @front.all().last() else return @front.size() == 0
  first = @store.get(@ring.first) else return last.tag is none
  last.tag is none
    and (last.time, last.round, last.phase, last.arrival)
      < (first.time, first.round, first.phase, first.arrival)
}
