// A queue of simulation events, which leave in order of time, round, phase and arrival.
//
// Time is a whole number of ticks, in any unit. An instant runs its phases from lowest to highest,
// and that's one round. An event that's scheduled for the present instant joins this round if its
// phase is still to come, and otherwise the next, so a reaction always follows its cause.

pub module

import ./src/calendar { Calendar }
import ./src/events
import ./src/present { Present }
import ./src/tickets { Ticket }

pub type Event<T: Owned> = events.Event<T>
pub type Tag = events.Tag
pub type Phase = tickets.Phase
pub type Round = tickets.Round
pub type RoundLimit = Round where it >= 1

// Why a time was refused. A call that's refused changes nothing.
pub type BadTime = in_past(time: Int, now: Int) | out_of_range

BadTime is Shown {
  fn text(self) -> Text {
    match self {
      :in_past(time, now) => "time {time} is in the past, since it's now {now}"
      :out_of_range => "the time doesn't fit in 64 bits"
    }
  }
}

// An instant has used all of its rounds, and still has events.
pub data Stalled<T: Owned> {
  time: Int,
  round_limit: RoundLimit,
  circulating: List<Event<T>>,  // Copies of the instant's pending events, in order.
}

Stalled<T: Owned> is Shown {
  fn text(self) -> Text {
    rounds = Int(@round_limit).with_noun("round")
    "time {@time} didn't settle in {rounds}, with {@circulating.size.with_noun("event")} circulating"
  }
}

// How the pending events are spread over the buckets. None of this affects their order.
pub data Stats {
  size: Int,
  bucket_width: Int,        // In ticks. A time belongs to bucket floor(time / width) mod the count.
  bucket_sizes: List<Int>,  // The number of pending events in each bucket.
  stale_entries: Int,       // What canceled or moved events have left behind, until the next sweep.
  resizes: Int,             // How many times the number of buckets has changed.
  retunes: Int,             // How many times their width has changed.
}

pub fn Stats.bucket_count(self) -> Int { @bucket_sizes.size }

pub fn Stats.empty_buckets(self) -> Int { @bucket_sizes.count(size => size == 0) }

pub fn Stats.fullest_bucket(self) -> Int { @bucket_sizes.max() else 0 }

Stats is Shown {
  fn text(self) -> Text {
    "{@size.with_noun("event")} in {@bucket_count().with_noun("bucket")} of "
      + "{@bucket_width.with_noun("tick")} ({@empty_buckets().with_commas()} empty, "
      + "{@fullest_bucket().with_commas()} in the fullest), after "
      + "{@resizes.with_noun("resize")} and {@retunes.with_noun("retune")}"
  }
}

pub type CalendarQueue<T: Owned> {
  pub readonly round_limit: RoundLimit,
  present: Present,
  arrivals: Int,
  events: Calendar<T>,
}
  tested claim @events.is_sound() and have_distinct_arrivals(@events.all(), @arrivals)
  tested claim if @events.has_follower_first() {
    @events.first() is some(first) and present_at(first) == @present
  }
  claim @present.round < @round_limit
  // Nothing is pending in the past, or ahead of the last event that left.
  tested claim every event in @events.all() { is_to_come(event, @present) }

// Returns an empty queue whose clock reads `start`. Each instant may run `round_limit` rounds,
// which are numbered from 0.
pub fn CalendarQueue.new(start: Int = 0, round_limit: RoundLimit = 1000) -> CalendarQueue<T> {
  claim result.now() == start and result.round_limit == round_limit
  tested claim result.pending().is_empty()

  present = Present { time: start }
  CalendarQueue { round_limit, present, arrivals: 0, events: Calendar<T>(start) }
}

// The time of the last event that left, or else the time that the queue started at.
pub fn CalendarQueue.now(self) -> Int { @present.time }

// The number of events that are pending.
pub fn CalendarQueue.size(self) -> Int { @events.size() }

pub fn CalendarQueue.is_empty(self) -> Bool { @size() == 0 }

// Adds an event for the given time, which may be now but no earlier. Any number of events may share
// a tag, and are then canceled, moved or shifted together.
pub inline fn CalendarQueue.schedule(
  edit self,
  time: Int,
  take value: T,
  phase: Phase = 0,
  tag: Tag? = none,
) fails BadTime {
  claim fails == (time < (old self).now())
  claim if fails { identical(self, old self) }
  claim @present == old @present
  tested claim if succeeds { @has_gained_only(time, old value, phase, tag, old self) }

  @refuse_past(time)
  @add(time, value, phase, tag)
}

// Adds an event for `delay` ticks from now.
pub inline fn CalendarQueue.schedule_after(
  edit self,
  delay: Int,
  take value: T,
  phase: Phase = 0,
  tag: Tag? = none,
) fails BadTime {
  claim succeeds == (0 <= delay <= Int.max_value() - (old self).now())
  claim if fails { identical(self, old self) }
  claim @present == old @present
  tested claim if succeeds {
    @has_gained_only(@now() + delay, old value, phase, tag, old self)
  }

  time = offset(@now(), delay)
  @refuse_past(time)
  @add(time, value, phase, tag)
}

// Returns the event that's next in order, without removing it or advancing the clock.
pub fn CalendarQueue.peek(self) -> read Event<T>? {
  tested claim if result is some(next) { @is_pending(next) }
  tested claim every event in @pending() {
    result is some(next) and (identical(next, event) or rank(next) < rank(event))
  }

  @events.first()
}

// Removes the next event and advances the clock to it, or returns none if the queue is empty.
//
// If that event would exceed the limit of rounds, this fails and changes nothing. It goes on
// failing until the circulating events are canceled or moved.
pub inline fn CalendarQueue.pop<T: Owned + Copy>(edit self) -> Event<T>? fails Stalled<T> {
  tested claim fails == ((old self).peek() is some(next) and next.round >= @round_limit)
  tested claim if fails { identical(self, old self) }
  tested claim if fails Stalled { circulating, .. } {
    are_same(circulating, @pending().filter(event => event.time == @now()))
  }

  tested claim if succeeds { identical(result, (old self).peek()) }
  tested claim if succeeds and result is some(event) {
    are_same(@pending() + [event], (old self).pending())
      and @now() >= (old self).now()
      and is_to_come(event, old @present)
      and @present == Present { time: event.time, round: event.round, phase: event.phase }
  }

  // A follower has the time, round and phase of the event that left before it.
  if @events.remove_follower() is some(event) { return event }
  @pop_and_advance()
}

// Cancels the pending events that have a tag, and returns them in order.
pub fn CalendarQueue.cancel(edit self, tag: Tag) -> ignorable List<Event<T>> {
  claim @present == old @present
  tested claim are_same(@pending(), (old self).pending().filter(event => event.tag != tag))

  @events.remove_tagged(tag)
}

// Moves all of a tag's events to one time, and returns how many there are. It's as if they were
// canceled, and then scheduled again in the order in which they would have left.
pub fn CalendarQueue.move(edit self, tag: Tag, time: Int) -> ignorable Int fails BadTime {
  claim fails == (time < (old self).now())
  claim if fails { identical(self, old self) }
  claim @present == old @present
  tested claim @size() == (old self).size() and @has_kept_others(tag, old self)
  tested claim every event in (old self).pending() {
    if succeeds and event.tag == tag { @has_copy_at(time, event) }
  }

  tested claim every event in @pending() {
    if succeeds and event.tag == tag { event.time == time }
  }

  @refuse_past(time)
  if @events.move_unread(tag, @arrivals, time) or @events.postpone(tag, @arrivals, _ => time) {
    @arrivals += 1
    return 1
  }

  @reschedule(tag, @events.group(tag), _ => time)
}

// Like `move`, but adds `ticks` to each event's own time. If any would land in the past, none is
// shifted. A shift of 0 changes nothing.
pub fn CalendarQueue.shift(edit self, tag: Tag, ticks: Int) -> ignorable Int fails BadTime {
  tested claim fails == any event in (old self).pending() {
    event.tag == tag and not (@now() <= event.time + ticks <= Int.max_value())
  }

  claim if fails { identical(self, old self) }
  claim @present == old @present
  tested claim @size() == (old self).size() and @has_kept_others(tag, old self)
  tested claim every event in (old self).pending() {
    if succeeds and event.tag == tag { @has_copy_at(event.time + ticks, event) }
  }

  if ticks > 0 and @events.postpone(tag, @arrivals, time => time.checked_add(ticks)) {
    @arrivals += 1
    return 1
  }

  group = @events.group(tag)
  if ticks == 0 { return group.size }

  for ticket in group { @refuse_past(offset(ticket.time, ticks)) }
  @reschedule(tag, group, time => time + ticks)
}

// Cancels every event that's pending at the present instant, and returns them in order. After a
// stall, this lets the rest of the simulation go on.
pub fn CalendarQueue.cancel_instant(edit self) -> ignorable List<Event<T>> {
  claim @present == old @present
  tested claim are_same(@pending(), (old self).pending().filter(event => event.time != @now()))

  @events.remove_at(@now())
}

// Counts the events in each bucket, which takes time in proportion to the queue's size.
pub fn CalendarQueue.stats(self) -> Stats {
  ring = @events.ring
  Stats {
    size: @size(),
    bucket_width: ring.layout.width(),
    bucket_sizes: @events.count_by_bucket(),
    stale_entries: ring.stale,
    resizes: ring.resizes,
    retunes: ring.retunes,
  }
}

// This is `simd` for the reasons that src/calendar.stet gives.
simd fn CalendarQueue.pop_and_advance<T: Owned + Copy>(edit self) -> Event<T>? fails Stalled<T> {
  event = @events.remove_first(@round_limit) else {
    if @is_empty() { return none }
    fail @stall()
  }

  @present = present_at(event)
  event
}

fn CalendarQueue.stall<T: Owned + Copy>(self) -> Stalled<T> {
  Stalled { time: @now(), round_limit: @round_limit, circulating: @events.events_at(@now()) }
}

inline fn CalendarQueue.add(edit self, time: Int, take value: T, phase: Phase, tag: Tag?) {
  round = @present.round_for(time, phase)
  @events.add(Event { time, round, phase, arrival: @arrivals, tag, value })
  @arrivals += 1
}

// Gives new times to a tag's events, whose tickets these are, and returns how many there are.
fn CalendarQueue.reschedule(edit self, tag: Tag, group: [Ticket], new_time: fn(Int) -> Int) -> Int {
  present = @present
  @events.reschedule(tag, group, @arrivals, ticket => {
    time = new_time(ticket.time)
    (time, present.round_for(time, ticket.phase))
  })

  @arrivals += group.size
  group.size
}

fn CalendarQueue.refuse_past(self, time: Int) fails BadTime {
  if time < @now() { fail :in_past(time, @now()) }
}

fn present_at<T: Owned>(event: Event<T>) -> Present {
  Present { time: event.time, round: event.round, phase: event.phase }
}

fn offset(time: Int, ticks: Int) -> Int fails BadTime {
  time.checked_add(ticks) else fail :out_of_range
}

// The claims above are written in these terms.

pub spec fn CalendarQueue.is_pending(self, event: Event<T>) -> Bool {
  @pending().any(each => identical(each, event))
}

// Events leave in order of rank.
pub spec fn rank<T: Owned>(event: Event<T>) -> (Int, Int, Int, Int) {
  (event.time, Int(event.round), Int(event.phase), event.arrival)
}

// The pending events, in no particular order.
spec fn CalendarQueue.pending(self) -> List<Event<T>> { @events.all() }

spec fn have_distinct_arrivals<T: Owned>(events: [Event<T>], next: Int) -> Bool {
  events.all(event => event.arrival < next)
    and Set.of(events.map(event => event.arrival)).size == events.size
}

spec fn are_same<T: Owned>(these: [Event<T>], those: [Event<T>]) -> Bool {
  these.size == those.size
    and these.all(event => those.any(each => identical(each, event)))
    and those.all(event => these.any(each => identical(each, event)))
}

spec fn CalendarQueue.has_gained_only(
  self,
  time: Int,
  value: T,
  phase: Phase,
  tag: Tag?,
  before: CalendarQueue<T>,
) -> Bool {
  round = before.present.round_for(time, phase)
  event = Event { time, round, phase, arrival: before.arrivals, tag, value }
  are_same(@pending(), before.pending() + [event])
}

spec fn CalendarQueue.has_kept_others(self, tag: Tag, before: CalendarQueue<T>) -> Bool {
  are_same(
    @pending().filter(event => event.tag != tag),
    before.pending().filter(event => event.tag != tag),
  )
}

spec fn CalendarQueue.has_copy_at(self, time: Int, original: Event<T>) -> Bool {
  any event in @pending() {
    event.time == time
      and event.phase == original.phase
      and event.tag == original.tag
      and identical(event.value, original.value)
  }
}

spec fn is_to_come<T: Owned>(event: Event<T>, present: Present) -> Bool {
  (event.time, Int(event.round), Int(event.phase))
      >= (present.time, Int(present.round), Int(present.phase))
    and event.round <= if event.time == present.time { present.round + 1 } else { 0 }
}
