// A queue of simulation events, which leave in order of time, round, phase and arrival.
//
// Time is a whole number of ticks, in any unit. An instant runs its phases from lowest to highest,
// and that's one round. An event that's scheduled for the present instant joins this round if its
// phase is still to come, and otherwise the next, so a reaction always follows its cause.

pub module

import ./src/present { Present }
import ./src/ring { Ring }
import ./src/store { Store }
import ./src/tickets { Ticket }

pub type Event<T: Owned> = store.Event<T>
pub type Tag = store.Tag
pub type Phase = tickets.Phase
pub type Round = tickets.Round
pub type RoundLimit = Round where it >= 1

// Why a time was refused. A call that's refused changes nothing.
pub type BadTime = in_past(time: Int, now: Int) | out_of_range

BadTime is Shown {
  fn text(self) -> Text {
    match self {
      :in_past(time, now) => "time {time} is in the past, since it's now {now}"
      :out_of_range => "the time doesn't fit in 64 bits"
    }
  }
}

// An instant has used all of its rounds, and still has events.
pub data Stalled<T: Owned> {
  time: Int,
  round_limit: RoundLimit,
  circulating: List<Event<T>>,  // Copies of the instant's pending events, in order.
}

Stalled<T: Owned> is Shown {
  fn text(self) -> Text {
    rounds = Int(@round_limit).with_noun("round")
    "time {@time} didn't settle in {rounds}, with {@circulating.size.with_noun("event")} circulating"
  }
}

// How the pending events are spread over the buckets. None of this affects their order.
pub data Stats {
  size: Int,
  bucket_width: Int,        // In ticks. A time belongs to bucket floor(time / width) mod the count.
  bucket_sizes: List<Int>,  // The number of pending events in each bucket.
  stale_entries: Int,       // What canceled or moved events have left behind, until the next sweep.
  resizes: Int,             // How many times the number of buckets has changed.
  retunes: Int,             // How many times their width has changed.
}

pub fn Stats.bucket_count(self) -> Int { @bucket_sizes.size }

pub fn Stats.empty_buckets(self) -> Int { @bucket_sizes.count(size => size == 0) }

pub fn Stats.fullest_bucket(self) -> Int { @bucket_sizes.max() else 0 }

Stats is Shown {
  fn text(self) -> Text {
    "{@size.with_noun("event")} in {@bucket_count().with_noun("bucket")} of "
      + "{@bucket_width.with_noun("tick")} ({@empty_buckets().with_commas()} empty, "
      + "{@fullest_bucket().with_commas()} in the fullest), after "
      + "{@resizes.with_noun("resize")} and {@retunes.with_noun("retune")}"
  }
}

pub type CalendarQueue<T: Owned> {
  pub readonly round_limit: RoundLimit,
  present: Present,
  arrivals: Int,
  events: Store<T>,
  // This has a ticket for each event. It may also have stale tickets, whose events were canceled or
  // moved, but the first is never one of those.
  ring: Ring,
}
  claim @ring.is_valid() and @events.is_valid()
  claim tickets_match(@ring, @events) and starts_fresh(@ring, @events)
  claim every ticket: Ticket {
    if @ring.holds(ticket) { ticket.arrival < @arrivals }
  }
  claim every a: Ticket {
    every b: Ticket {
      if @ring.holds(a) and @ring.holds(b) and a.arrival == b.arrival { a == b }
    }
  }
  claim if @present.running is some(running) { running.round < @round_limit }
  // Nothing is pending in the past, or ahead of the last event that left.
  claim every slot: Size {
    if @events.get(slot) is some(event) { is_to_come(event, @present) }
  }

// Returns an empty queue whose clock reads `start`. Each instant may run `round_limit` rounds,
// which are numbered from 0.
pub fn CalendarQueue.new(start: Int = 0, round_limit: RoundLimit = 1000) -> CalendarQueue<T> {
  claim result.now() == start and result.round_limit == round_limit
  claim every event: Event<T> { not result.is_pending(event) }

  present = Present { start }
  CalendarQueue { round_limit, present, arrivals: 0, events: Store<T>(), ring: Ring() }
}

// The time of the last event that left, or else the time that the queue started at.
pub fn CalendarQueue.now(self) -> Int { @present.time() }

// The number of events that are pending.
pub fn CalendarQueue.size(self) -> Int { @events.size() }

pub fn CalendarQueue.is_empty(self) -> Bool { @size() == 0 }

// Adds an event for the given time, which may be now but no earlier. Any number of events may share
// a tag, and are then canceled, moved or shifted together.
pub fn CalendarQueue.schedule(
  edit self,
  time: Int,
  take value: T,
  phase: Phase = 0,
  tag: Tag? = none,
) fails BadTime {
  claim fails == (time < (old self).now())
  claim if fails { identical(self, old self) }
  claim @present == old @present
  claim if succeeds {
    every event: Event<T> {
      @is_pending(event)
        == ((old self).is_pending(event) or (old self).is_new(event, time, old value, phase, tag))
    }
  }

  @refuse_past(time)
  @add(time, value, phase, tag)
}

// Adds an event for `delay` ticks from now.
pub fn CalendarQueue.schedule_after(
  edit self,
  delay: Int,
  take value: T,
  phase: Phase = 0,
  tag: Tag? = none,
) fails BadTime {
  claim succeeds == (0 <= delay <= Int.max_value() - (old self).now())
  claim if fails { identical(self, old self) }
  claim @present == old @present
  claim if succeeds {
    every event: Event<T> {
      @is_pending(event)
        == ((old self).is_pending(event)
          or (old self).is_new(event, @now() + delay, old value, phase, tag))
    }
  }

  @schedule(offset(@now(), delay), value, phase, tag)
}

// Returns the event that's next in order, without removing it or advancing the clock.
pub fn CalendarQueue.peek(self) -> read Event<T>? {
  claim if result is some(next) { @is_pending(next) }
  claim every event: Event<T> {
    if @is_pending(event) {
      result is some(next) and (identical(next, event) or rank(next) < rank(event))
    }
  }

  @events.get((try @ring.first()).slot)
}

// Removes the next event and advances the clock to it, or returns none if the queue is empty.
//
// If that event would exceed the limit of rounds, this fails and changes nothing. It goes on
// failing until the circulating events are canceled or moved.
pub fn CalendarQueue.pop<T: Owned + Copy>(edit self) -> Event<T>? fails Stalled<T> {
  claim fails == ((old self).peek() is some(next) and next.round >= @round_limit)
  claim if fails { identical(self, old self) }
  claim if fails Stalled { circulating, .. } {
    every event: Event<T> {
      circulating.any(each => identical(each, event))
        == (@is_pending(event) and event.time == @now())
    }
  }

  claim if succeeds { identical(result, (old self).peek()) }
  claim if succeeds and result is some(event) {
    @has_lost_only(event, old self)
      and @now() == event.time
      and @now() >= (old self).now()
      and is_to_come(event, old @present)
      and @present.running is some(running)
      and rank(event) == (running.time, running.round, running.phase, running.arrival)
  }

  ticket = try @ring.first()
  if ticket.round >= @round_limit {
    fail Stalled { time: @now(), round_limit: @round_limit, circulating: @circulating() }
  }

  event = @remove_first(ticket)
  @present.running = ticket
  event
}

// Cancels the pending events that have a tag, and returns them in order.
pub fn CalendarQueue.cancel(edit self, tag: Tag) -> ignorable List<Event<T>> {
  claim @present == old @present
  claim every event: Event<T> {
    @is_pending(event) == ((old self).is_pending(event) and event.tag != tag)
  }

  @remove_all(@events.group(tag))
}

// Moves all of a tag's events to one time, and returns how many there are. It's as if they were
// canceled, and then scheduled again in the order in which they would have left.
pub fn CalendarQueue.move(edit self, tag: Tag, time: Int) -> ignorable Int fails BadTime {
  claim fails == (time < (old self).now())
  claim if fails { identical(self, old self) }
  claim @present == old @present
    and @size() == (old self).size()
    and @has_kept_others(tag, old self)
  claim every event: Event<T> {
    if succeeds and (old self).is_pending(event) and event.tag == tag { @has_copy_at(time, event) }
  }

  claim every event: Event<T> {
    if succeeds and @is_pending(event) and event.tag == tag { event.time == time }
  }

  @refuse_past(time)
  group = @events.group(tag)
  removed = @remove_all(group)
  spec all = removed
  for index, event in take removed {
    invariant @present == old @present and @size() == (old self).size() - all.size + index
    invariant every done in all[..index] { @has_copy_at(time, done) }

    @add(time, take event.value, event.phase, tag)
  }

  group.size
}

// Like `move`, but adds `ticks` to each event's own time. If any would land in the past, none is
// shifted. A shift of 0 changes nothing.
pub fn CalendarQueue.shift(edit self, tag: Tag, ticks: Int) -> ignorable Int fails BadTime {
  claim fails == any event: Event<T> {
    (old self).is_pending(event)
      and event.tag == tag
      and not (@now() <= event.time + ticks <= Int.max_value())
  }

  claim if fails { identical(self, old self) }
  claim @present == old @present
    and @size() == (old self).size()
    and @has_kept_others(tag, old self)
  claim every event: Event<T> {
    if succeeds and (old self).is_pending(event) and event.tag == tag {
      @has_copy_at(event.time + ticks, event)
    }
  }

  group = @events.group(tag)
  if ticks == 0 { return group.size }

  for ticket in group { @refuse_past(offset(ticket.time, ticks)) }
  removed = @remove_all(group)
  spec all = removed
  for index, event in take removed {
    invariant @present == old @present and @size() == (old self).size() - all.size + index
    invariant every done in all[..index] { @has_copy_at(done.time + ticks, done) }

    @add(event.time + ticks, take event.value, event.phase, tag)
  }

  group.size
}

// Cancels every event that's pending at the present instant, and returns them in order. After a
// stall, this lets the rest of the simulation go on.
pub fn CalendarQueue.cancel_instant(edit self) -> ignorable List<Event<T>> {
  claim @present == old @present
  claim every event: Event<T> {
    @is_pending(event) == ((old self).is_pending(event) and event.time != @now())
  }

  var canceled = List<Event<T>>()
  while @ring.first() is some(ticket) and ticket.time == @now() {
    invariant every event: Event<T> {
      if @is_pending(event) { (old self).is_pending(event) }
    }

    invariant every event: Event<T> {
      if (old self).is_pending(event) and event.time != @now() { @is_pending(event) }
    }

    canceled.push(@remove_first(ticket))
  }

  canceled
}

// Counts the events in each bucket, which takes time in proportion to the queue's size.
pub fn CalendarQueue.stats(self) -> Stats {
  Stats {
    size: @size(),
    bucket_width: @ring.layout.width(),
    bucket_sizes: @ring.count_by_bucket(ticket => @events.honors(ticket)),
    stale_entries: @ring.size - @size(),
    resizes: @ring.resizes,
    retunes: @ring.retunes,
  }
}

fn CalendarQueue.circulating<T: Owned + Copy>(self) -> List<Event<T>> {
  proved require @ring.first() is some(first) and first.time == @now()
  claim every event in result { @is_pending(event) and event.time == @now() }
  claim every event: Event<T> {
    if @is_pending(event) and event.time == @now() { result.any(each => identical(each, event)) }
  }

  current = @ring.first_instant().filter(ticket => @events.honors(ticket))
  events: List<Event<T>> =
    current.map(ticket => @events.get(ticket.slot) else panic("an honored ticket has an event"))
  prove every slot: Size {
    if @events.ticket_in(slot) is some(ticket) and ticket.time == @now() { current.has(ticket) }
  }

  events
}

fn CalendarQueue.add(edit self, time: Int, take value: T, phase: Phase, tag: Tag?) {
  proved require time >= @now()
  claim @present == old @present and @size() == (old self).size() + 1
  claim every event: Event<T> {
    @is_pending(event)
      == ((old self).is_pending(event) or (old self).is_new(event, time, old value, phase, tag))
  }

  round = @present.round_for(time, phase)
  ticket = @events.insert(Event { time, round, phase, arrival: @arrivals, tag, value })
  @ring.add(ticket)
  prove @ring.first() == ticket or @ring.first() == (old @ring).first()
  @arrivals += 1
}

fn CalendarQueue.remove_all(edit self, group: [Ticket]) -> List<Event<T>> {
  claim @present == old @present
  claim every slot: Size {
    identical(
      @events.get(slot),
      if group.any(ticket => ticket.slot == slot) { none } else { (old @events).get(slot) },
    )
  }

  claim result.size == group.size and @size() == (old self).size() - group.size
  claim every index, event in result {
    identical(some(event), (old @events).get(group[index].slot))
  }

  var removed = List<Event<T>>()
  for index, ticket in group {
    invariant @events.is_valid()
      and removed.size == index
      and @events.size() == (old self).size() - index
    invariant every slot: Size {
      identical(
        @events.get(slot),
        if group[..index].any(done => done.slot == slot) { none } else { (old @events).get(slot) },
      )
    }

    invariant every at, event in removed {
      identical(some(event), (old @events).get(group[at].slot))
    }

    removed.push(@events.remove(ticket.slot))
  }

  discard_stale_tickets(edit @ring, @events)
  removed
}

fn CalendarQueue.remove_first(edit self, first: Ticket) -> Event<T> {
  proved require @ring.first() == first
  claim @present == old @present and identical(some(result), (old self).peek())
  claim @has_lost_only(result, old self)

  // In a large queue, most of a pop's time would go on waiting for the event to come from memory.
  if @ring.upcoming(4) is some(upcoming) { @events.prefetch(upcoming.slot) }
  @ring.remove_first()
  event = @events.remove(first.slot)
  discard_stale_tickets(edit @ring, @events)
  event
}

// Finding one ticket in a crowded bucket would be slow. So a stale ticket stays until it comes
// first, or until there are enough of them to pay for a sweep of the ring.
fn discard_stale_tickets<T: Owned>(edit ring: Ring, events: Store<T>) {
  proved require ring.is_valid() and tickets_match(ring, events)
  claim ring.is_valid() and tickets_match(ring, events) and starts_fresh(ring, events)
  claim every ticket: Ticket {
    if ring.holds(ticket) { (old ring).holds(ticket) }
  }

  if ring.size / 2 > events.size() + 16 { ring.retain(ticket => events.honors(ticket)) }
  while ring.first() is some(first) and not events.honors(first) { ring.remove_first() }
}

fn CalendarQueue.refuse_past(self, time: Int) fails BadTime {
  if time < @now() { fail :in_past(time, @now()) }
}

fn offset(time: Int, ticks: Int) -> Int fails BadTime {
  time.checked_add(ticks) else fail :out_of_range
}

// The claims above are written in these terms.

pub spec fn CalendarQueue.is_pending(self, event: Event<T>) -> Bool {
  any slot: Size { identical(@events.get(slot), some(event)) }
}

// Events leave in order of rank.
pub spec fn rank<T: Owned>(event: Event<T>) -> (Int, Int, Int, Int) {
  (event.time, Int(event.round), Int(event.phase), event.arrival)
}

spec fn CalendarQueue.has_lost_only(self, lost: Event<T>, before: CalendarQueue<T>) -> Bool {
  @size() == before.size() - 1 and every event: Event<T> {
    @is_pending(event) == (before.is_pending(event) and not identical(event, lost))
  }
}

spec fn CalendarQueue.is_new(
  self,
  event: Event<T>,
  time: Int,
  value: T,
  phase: Phase,
  tag: Tag?,
) -> Bool {
  event.time == time
    and event.phase == phase
    and event.tag == tag
    and identical(event.value, value)
    and event.arrival == @arrivals
    and event.round == @present.round_for(time, phase)
}

spec fn CalendarQueue.has_kept_others(self, tag: Tag, before: CalendarQueue<T>) -> Bool {
  every event: Event<T> {
    event.tag == tag or @is_pending(event) == before.is_pending(event)
  }
}

spec fn CalendarQueue.has_copy_at(self, time: Int, original: Event<T>) -> Bool {
  any event: Event<T> {
    @is_pending(event)
      and event.time == time
      and event.phase == original.phase
      and event.tag == original.tag
      and identical(event.value, original.value)
  }
}

spec fn is_to_come<T: Owned>(event: Event<T>, present: Present) -> Bool {
  last = present.running else return event.time >= present.start and event.round == 0
  rank(event) > (last.time, Int(last.round), Int(last.phase), last.arrival)
    and event.round <= if event.time == last.time { last.round + 1 } else { 0 }
}

// Each event has its ticket in the ring, and any other ticket there is stale.
spec fn tickets_match<T: Owned>(ring: Ring, events: Store<T>) -> Bool {
  (every slot: Size {
    if events.ticket_in(slot) is some(ticket) { ring.holds(ticket) }
  })
    and every ticket: Ticket {
      if ring.holds(ticket) and events.honors(ticket) { events.ticket_in(ticket.slot) == ticket }
    }
}

spec fn starts_fresh<T: Owned>(ring: Ring, events: Store<T>) -> Bool {
  if ring.first() is some(first) { events.honors(first) }
}
