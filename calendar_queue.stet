// A queue of simulation events, which leave in order of time, round, phase and arrival.
//
// Time is a whole number of ticks, in any unit. An instant runs its phases from lowest to highest,
// and that's one round. An event that's scheduled for the present instant joins this round if its
// phase is still to come, and otherwise the next, so a reaction always follows its cause.

pub module

import ./src/present { Present }
import ./src/ring { Ring }
import ./src/store { Store }
import ./src/tickets { Ticket }

pub type Event<T: Owned> = store.Event<T>
pub type Tag = store.Tag
pub type Phase = tickets.Phase
pub type Round = tickets.Round
pub type RoundLimit = Round where it >= 1

// Why a time was refused. A call that's refused changes nothing.
pub type BadTime = in_past(time: Int, now: Int) | out_of_range

BadTime is Shown {
  fn text(self) -> Text {
    match self {
      :in_past(time, now) => "time {time} is in the past, since it's now {now}"
      :out_of_range => "the time doesn't fit in 64 bits"
    }
  }
}

// An instant has used all of its rounds, and still has events.
pub data Stalled<T: Owned> {
  time: Int,
  round_limit: RoundLimit,
  circulating: List<Event<T>>,  // Copies of the instant's pending events, in order.
}

Stalled<T: Owned> is Shown {
  fn text(self) -> Text {
    rounds = Int(@round_limit).with_noun("round")
    "time {@time} didn't settle in {rounds}, with {@circulating.size.with_noun("event")} circulating"
  }
}

// How the pending events are spread over the buckets. None of this affects their order.
pub data Stats {
  size: Int,
  bucket_width: Int,        // In ticks. A time belongs to bucket floor(time / width) mod the count.
  bucket_sizes: List<Int>,  // The number of pending events in each bucket.
  stale_entries: Int,       // What canceled or moved events have left behind, until the next sweep.
  resizes: Int,             // How many times the number of buckets has changed.
  retunes: Int,             // How many times their width has changed.
}

pub fn Stats.bucket_count(self) -> Int { @bucket_sizes.size }

pub fn Stats.empty_buckets(self) -> Int { @bucket_sizes.count(size => size == 0) }

pub fn Stats.fullest_bucket(self) -> Int { @bucket_sizes.max() else 0 }

Stats is Shown {
  fn text(self) -> Text {
    "{@size.with_noun("event")} in {@bucket_count().with_noun("bucket")} of "
      + "{@bucket_width.with_noun("tick")} ({@empty_buckets().with_commas()} empty, "
      + "{@fullest_bucket().with_commas()} in the fullest), after "
      + "{@resizes.with_noun("resize")} and {@retunes.with_noun("retune")}"
  }
}

pub type CalendarQueue<T: Owned> {
  pub readonly round_limit: RoundLimit,
  present: Present,
  arrivals: Int,
  events: Store<T>,
  // This has a ticket for each event. It may also have stale tickets, whose events were canceled or
  // moved, but the first is never one of those.
  ring: Ring,
}
  claim @ring.is_valid() and @events.is_valid()
  claim every slot: Size {
    if @events.get(slot) is some(event) { event.arrival < @arrivals }
  }

// Returns an empty queue whose clock reads `start`. Each instant may run `round_limit` rounds,
// which are numbered from 0.
pub fn CalendarQueue.new(start: Int = 0, round_limit: RoundLimit = 1000) -> CalendarQueue<T> {
  present = Present { time: start }
  CalendarQueue { round_limit, present, arrivals: 0, events: Store<T>(), ring: Ring() }
}

// The time of the last event that left, or else the time that the queue started at.
pub fn CalendarQueue.now(self) -> Int { @present.time }

// The number of events that are pending.
pub fn CalendarQueue.size(self) -> Int { @events.size() }

pub fn CalendarQueue.is_empty(self) -> Bool { @size() == 0 }

// Adds an event for the given time, which may be now but no earlier. Any number of events may share
// a tag, and are then canceled, moved or shifted together.
pub fn CalendarQueue.schedule(
  edit self,
  time: Int,
  take value: T,
  phase: Phase = 0,
  tag: Tag? = none,
) fails BadTime {
  @refuse_past(time)
  @add(time, value, phase, tag)
}

// Adds an event for `delay` ticks from now.
pub fn CalendarQueue.schedule_after(
  edit self,
  delay: Int,
  take value: T,
  phase: Phase = 0,
  tag: Tag? = none,
) fails BadTime {
  @schedule(offset(@now(), delay), value, phase, tag)
}

// Returns the event that's next in order, without removing it or advancing the clock.
pub fn CalendarQueue.peek(self) -> read Event<T>? { @events.get((try @ring.first()).slot) }

// Removes the next event and advances the clock to it, or returns none if the queue is empty.
//
// If that event would exceed the limit of rounds, this fails and changes nothing. It goes on
// failing until the circulating events are canceled or moved.
pub fn CalendarQueue.pop<T: Owned + Copy>(edit self) -> Event<T>? fails Stalled<T> {
  ticket = try @ring.first()
  if ticket.round >= @round_limit {
    fail Stalled { time: @now(), round_limit: @round_limit, circulating: @circulating() }
  }

  @present = Present.at(ticket)
  @remove_first(ticket)
}

// Cancels the pending events that have a tag, and returns them in order.
pub fn CalendarQueue.cancel(edit self, tag: Tag) -> ignorable List<Event<T>> {
  @remove_all(@events.group(tag))
}

// Moves all of a tag's events to one time, and returns how many there are. It's as if they were
// canceled, and then scheduled again in the order in which they would have left.
pub fn CalendarQueue.move(edit self, tag: Tag, time: Int) -> ignorable Int fails BadTime {
  @refuse_past(time)
  group = @events.group(tag)
  for event in take @remove_all(group) { @add(time, take event.value, event.phase, tag) }
  group.size
}

// Like `move`, but adds `ticks` to each event's own time. If any would land in the past, none is
// shifted. A shift of 0 changes nothing.
pub fn CalendarQueue.shift(edit self, tag: Tag, ticks: Int) -> ignorable Int fails BadTime {
  group = @events.group(tag)
  if ticks == 0 { return group.size }

  for ticket in group { @refuse_past(offset(ticket.time, ticks)) }
  for event in take @remove_all(group) {
    @add(event.time + ticks, take event.value, event.phase, tag)
  }

  group.size
}

// Cancels every event that's pending at the present instant, and returns them in order. After a
// stall, this lets the rest of the simulation go on.
pub fn CalendarQueue.cancel_instant(edit self) -> ignorable List<Event<T>> {
  var canceled = List<Event<T>>()
  while @ring.first() is some(ticket) and ticket.time == @now() {
    canceled.push(@remove_first(ticket))
  }

  canceled
}

// Counts the events in each bucket, which takes time in proportion to the queue's size.
pub fn CalendarQueue.stats(self) -> Stats {
  Stats {
    size: @size(),
    bucket_width: @ring.layout.width(),
    bucket_sizes: @ring.count_by_bucket(ticket => @events.honors(ticket)),
    stale_entries: @ring.size - @size(),
    resizes: @ring.resizes,
    retunes: @ring.retunes,
  }
}

fn CalendarQueue.circulating<T: Owned + Copy>(self) -> List<Event<T>> {
  current = @ring.first_instant().filter(ticket => @events.honors(ticket))
  current.filter_map(ticket => @events.get(ticket.slot))
}

fn CalendarQueue.add(edit self, time: Int, take value: T, phase: Phase, tag: Tag?) {
  round = @present.round_for(time, phase)
  @ring.add(@events.insert(Event { time, round, phase, arrival: @arrivals, tag, value }))
  @arrivals += 1
}

fn CalendarQueue.remove_all(edit self, group: [Ticket]) -> List<Event<T>> {
  var removed = List<Event<T>>()
  for ticket in group { removed.push(@events.remove(ticket.slot)) }
  @discard_stale_tickets()
  removed
}

fn CalendarQueue.remove_first(edit self, first: Ticket) -> Event<T> {
  // In a large queue, most of a pop's time would go on waiting for the event to come from memory.
  if @ring.upcoming(4) is some(upcoming) { @events.prefetch(upcoming.slot) }
  @ring.remove_first()
  event = @events.remove(first.slot)
  @discard_stale_tickets()
  event
}

// Finding one ticket in a crowded bucket would be slow. So a stale ticket stays until it comes
// first, or until there are enough of them to pay for a sweep of the ring.
fn CalendarQueue.discard_stale_tickets(edit self) {
  if @ring.size / 2 > @size() + 16 { @ring.retain(ticket => @events.honors(ticket)) }
  while @ring.first() is some(ticket) and not @events.honors(ticket) { @ring.remove_first() }
}

fn CalendarQueue.refuse_past(self, time: Int) fails BadTime {
  if time < @now() { fail :in_past(time, @now()) }
}

fn offset(time: Int, ticks: Int) -> Int fails BadTime {
  time.checked_add(ticks) else fail :out_of_range
}
