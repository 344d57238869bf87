// A queue of simulation events, which leave in order of time, round, phase and arrival.
//
// Time is a whole number of ticks, in any unit. An instant runs its phases from lowest to highest,
// and that's one round. An event that's scheduled for the present instant joins this round if its
// phase is still to come, and otherwise the next, so a reaction always follows its cause.
//
// A tag can be paused, which stops its clock. Its events are then held, and aren't pending.

pub module

import ./src/calendar { Calendar }
import ./src/events {
  are_in_order, at_other_times, at_time, includes, with_event, with_tag, without_tag,
}
import ./src/moves { Change, Request }
import ./src/pauses { Pauses, are_moved, translated }
import ./src/overflow { counted }
import ./src/present { Present }
import ./src/tag_filter { TagFilter }
import ./src/tickets { Ticket }

part src/queue_rules

pub type Event<T: Owned> = events.Event<T>
pub type Tag = events.Tag
pub type Phase = tickets.Phase
pub type Round = tickets.Round
pub type RoundLimit = Round where it >= 1
pub type ReactionLimit = Int where it >= 1

// Why a time was refused. A call that's refused changes nothing.
pub type BadTime = in_past(time: Int, now: Int) | out_of_range

BadTime is Shown {
  fn text(self) -> Text {
    match self {
      :in_past(time, now) => "time {time} is in the past, since it's now {now}"
      :out_of_range => "the time doesn't fit in 64 bits"
    }
  }
}

// The clock can't be set to `time`, since the next event is `due` before then.
//
// This isn't a case of BadTime, so that a program which never sets the clock needn't match it.
pub data EventDue { time: Int, due: Int }

EventDue is Shown {
  fn text(self) -> Text { "can't advance to {@time}, since an event is due at {@due}" }
}

// One of an instant's two limits, with its value.
pub type Limit = rounds(RoundLimit) | reactions(ReactionLimit)

// An instant needs more rounds than it may run, or has more reactions than may wait.
pub data Stalled<T: Owned> {
  time: Int,
  passed: Limit,                // If both were passed, this is the limit of rounds.
  round_limit: RoundLimit,      // The queue's, whichever was passed.
  circulating: List<Event<T>>,  // Copies of the instant's pending events, in order.
}

Stalled<T: Owned> is Shown {
  fn text(self) -> Text {
    problem = match @passed {
      :rounds(limit) => "didn't settle in {Int(limit).with_noun("round")}"
      :reactions(limit) => "has more than {limit.with_noun("reaction")} waiting"
    }

    "time {@time} {problem}, with {@circulating.size.with_noun("event")} circulating"
  }
}

// How the pending events are spread over the buckets. None of this affects their order.
pub data Stats {
  size: Int,
  bucket_width: Int,        // In ticks. A time belongs to bucket floor(time / width) mod the count.
  bucket_sizes: List<Int>,  // The number of pending events in each bucket.
  stale_entries: Int,       // What canceled or moved events have left behind, until the next sweep.
  resizes: Int,             // How many times the number of buckets has changed.
  retunes: Int,             // How many times their width has changed.
}

pub fn Stats.bucket_count(self) -> Int { @bucket_sizes.size }

pub fn Stats.empty_buckets(self) -> Int { @bucket_sizes.count(size => size == 0) }

pub fn Stats.fullest_bucket(self) -> Int { @bucket_sizes.max() else 0 }

Stats is Shown {
  fn text(self) -> Text {
    "{@size.with_noun("event")} in {@bucket_count().with_noun("bucket")} of "
      + "{@bucket_width.with_noun("tick")} ({@empty_buckets().with_commas()} empty, "
      + "{@fullest_bucket().with_commas()} in the fullest), after "
      + "{@resizes.with_noun("resize")} and {@retunes.with_noun("retune")}"
  }
}

pub type CalendarQueue<T: Owned> {
  pub readonly round_limit: RoundLimit,
  pub readonly reaction_limit: ReactionLimit,
  present: Present,
  arrivals: Int,
  reactions: Int,            // How many of the pending events are reactions.
  reaction_tags: TagFilter,  // Their tags, so that `move` needn't read any other timer.
  events: Calendar<T>,
  pauses: Pauses<T>,
  order: ProofOnly<List<Event<T>>>,  // The pending events, as they will leave.
  last_arrival: ProofOnly<Int>,      // That of the last event that left, or -1 if none has now.
}
  // The calendar contains just the pending events, once each, and their order is by rank.
  claim @events.is_sound() and @events.count() == @order.size and are_in_order(@order)
  claim every event: Event<T> { @events.contains(event) == includes(@order, event) }
  claim @events.is_latest(@arrivals) and @order.size <= @arrivals
  claim if @events.crowd_in_front() is some(first) { @present.is_at(first) }
  claim @present.round < @round_limit
  // Nothing is pending in the past, or ahead of the last event that left.
  claim every event in @order { is_to_come(event, @present, @last_arrival) }
  claim @present.is_sound(@arrivals) and @reactions == @present.reactions_in(@order)
  claim every event in @order {
    if @present.is_reaction(event.time, event.arrival) and event.tag is some(tag) {
      @reaction_tags.has(event.time, tag)
    }
  }
  // No event is pending while its tag is paused.
  claim every event in @order { not @is_paused(event.tag) }
  claim @pauses.are_before(@present.time, @arrivals)
  claim every pub method { @has_right_reactions(old self) }
  claim every pub method {
    @round_limit == old @round_limit and @reaction_limit == old @reaction_limit
  }

// Returns an empty queue whose clock reads `start`. Each instant may run `round_limit` rounds,
// which are numbered from 0, and may have `reaction_limit` reactions waiting at once.
pub fn CalendarQueue.new(
  start: Int = 0,
  round_limit: RoundLimit = 1000,
  reaction_limit: ReactionLimit = 10_000_000,
) -> CalendarQueue<T> {
  claim result.round_limit == round_limit and result.reaction_limit == reaction_limit
  claim result.now() == start and result.pending().is_empty()
  claim every tag: Tag { not result.is_paused(tag) }

  // No phase has run yet, so every event for the starting time goes in round 0.
  claim result.last_rank() == (start, 0, -1, -1)

  CalendarQueue {
    round_limit,
    reaction_limit,
    present: Present { time: start },
    arrivals: 0,
    reactions: 0,
    reaction_tags: TagFilter(),
    events: Calendar<T>(start),
    pauses: Pauses<T>(),
    order: proof_only([]),
    last_arrival: proof_only(-1),
  }
}

// The time on the clock, which only `pop` and `advance_to` move.
pub fn CalendarQueue.now(self) -> Int { @present.time }

// The number of events that are pending.
pub fn CalendarQueue.size(self) -> Int {
  claim result == @pending().size

  @events.size()
}

pub fn CalendarQueue.is_empty(self) -> Bool {
  claim result == @pending().is_empty()

  @size() == 0
}

// Adds an event for the given time, which may be now but no earlier. Any number of events may share
// a tag, and are then canceled, moved, shifted or paused together. If the tag is paused, the event
// is held, with as many ticks left as its time is from now.
pub inline fn CalendarQueue.schedule(
  edit self,
  time: Int,
  take value: T,
  phase: Phase = 0,
  tag: Tag? = none,
) fails BadTime {
  claim fails == (time < (old self).now())
  claim if fails { identical(self, old self) }
  claim @last_rank() == (old self).last_rank()
  claim if succeeds { @has_added(time, old value, phase, tag, old self) }

  refuse_past(time, @now())
  @add(time, value, phase, tag)
}

// Adds an event for `delay` ticks from now.
pub inline fn CalendarQueue.schedule_after(
  edit self,
  delay: Int,
  take value: T,
  phase: Phase = 0,
  tag: Tag? = none,
) fails BadTime {
  claim succeeds == (0 <= delay <= Int.max_value() - (old self).now())
  claim if fails { identical(self, old self) }
  claim @last_rank() == (old self).last_rank()
  claim if succeeds { @has_added(@now() + delay, old value, phase, tag, old self) }

  time = offset(@now(), delay)
  refuse_past(time, @now())
  @add(time, value, phase, tag)
}

// Returns the event that's next in order, without removing it or advancing the clock.
pub fn CalendarQueue.peek(self) -> read Event<T>? {
  claim identical(result, @pending().first())
  claim every event in @pending() {
    result is some(next) and (identical(next, event) or rank(next) < rank(event))
  }

  proof @knows_first()
  @events.first()
}

// Removes the next event and advances the clock to it, or returns none if the queue is empty.
//
// If that event would exceed the limit of rounds, or too many reactions are waiting, this fails and
// changes nothing. It goes on failing until enough of the circulating events are canceled or moved.
pub inline fn CalendarQueue.pop<T: Owned + Copy>(edit self) -> Event<T>? fails Stalled<T> {
  claim fails == ((old self).is_out_of_rounds() or (old self).reaction_count() > @reaction_limit)
  claim if fails { identical(self, old self) }
  claim if fails Stalled(stall) { @is_described_by(stall) }

  claim if succeeds { identical(result, (old self).pending().first()) }
  claim if succeeds and result is none { identical(self, old self) }
  claim if succeeds and result is some(event) { @has_popped(event, old self) }

  // Whatever was done in between, each event that leaves comes after the one before.
  claim if succeeds and result is some(event) {
    rank(event) > (old self).last_rank() and @now() >= (old self).now()
  }

  // No event leaves while its tag is paused, and no stopped clock moves.
  claim if succeeds and result is some(event) { not @is_paused(event.tag) }
  claim identical(@pauses, old @pauses)

  // Nothing that was booked in advance counts against an instant.
  claim if @now() != (old self).now() or (old self).present.phase < 0 { @reaction_count() == 0 }

  proof @knows_first()
  proof @present.counts_popped(@order, @arrivals)
  if @reactions > @reaction_limit { fail @stall() }

  // A follower has the time, round and phase of the event that left before it.
  if @events.remove_follower() is some(event) {
    if @present.is_reaction(@present.time, event.arrival) { @reactions -= 1 }
    (@order, @last_arrival) = (proof_only(@order[1..]), proof_only(event.arrival))
    return event
  }

  @pop_and_advance()
}

// Sets the clock forward without popping anything. The new instant starts fresh, so until an event
// leaves, whatever comes to it goes in round 0 and is no reaction.
//
// Events may be pending at that time, but not before it. Advancing to now changes nothing, so an
// instant that has begun keeps its rounds and reactions.
pub fn CalendarQueue.advance_to(edit self, time: Int) fails BadTime | EventDue {
  claim fails
    == (time < (old self).now() or any event in (old self).pending() { event.time < time })
  claim (fails BadTime(_)) == (time < (old self).now())
  claim if fails EventDue(refusal) {
    refusal.time == time and @pending().first()?.time == refusal.due
  }

  claim if fails or time == (old self).now() { identical(self, old self) }
  claim if succeeds { @now() == time }

  // A later instant starts as a new queue's does.
  claim if succeeds and time > (old self).now() {
    @last_rank() == (time, 0, -1, -1)
      and @reaction_count() == 0
      and every event in @pending() { event.round == 0 }
  }

  // No event changes, and no stopped clock moves.
  claim identical(@pending(), (old self).pending()) and identical(@pauses, old @pauses)

  // No event is left in the past, and none can come to leave ahead of one that has left.
  claim every event in @pending() { event.time >= @now() }
  claim @last_rank() >= (old self).last_rank()

  refuse_past(time, @now())
  if time == @now() { return }
  if @peek() is some(next) and next.time < time { fail EventDue { time, due: next.time } }

  // No reaction is waiting, since the instant that ends has no events left.
  (@present, @last_arrival) = (Present { time }, proof_only(-1))
}

// Cancels a tag's events, whether pending or held, and returns them in order.
pub fn CalendarQueue.cancel(edit self, tag: Tag) -> ignorable List<Event<T>> {
  claim @last_rank() == (old self).last_rank()
  claim identical(result, (old self).group(tag))
  claim identical(@pending(), without_tag((old self).pending(), tag))
  claim @held_events(tag).is_empty() and @pauses.has_changed_only_events(tag, old @pauses)

  if @pauses.has(tag) {
    proof events.order_is_unique(@order, without_tag(@order, tag))
    return @pauses.remove_events(tag)
  }

  canceled = @events.remove_tagged(tag)
  proof events.order_is_unique(canceled, with_tag(@order, tag))
  proof @present.counts_canceled(@order, tag)
  @reactions -= canceled.count(event => @present.is_reaction(event.time, event.arrival))
  @order = proof_only(without_tag(@order, tag))
  canceled
}

// Moves all of a tag's events to one time, and returns how many there are. It's as if they were
// canceled, and then scheduled again in the order in which they would have left. So held events
// stay held, with as many ticks left as the time is from now.
pub fn CalendarQueue.move(edit self, tag: Tag, time: Int) -> ignorable Int fails BadTime {
  claim fails == (time < (old self).now())
  claim if fails { identical(self, old self) }
  claim @last_rank() == (old self).last_rank()
  claim if succeeds { result == (old self).group(tag).size }
  claim if succeeds and @is_paused(tag) {
    Int.of(@clock(tag) + (time - @now())) is some(stopped)
      and @has_moved_held(tag, :to(stopped), old self)
  }

  claim (old self).is_paused(tag) == @is_paused(tag)
  claim @is_paused(tag) or identical(@pauses, old @pauses)
  claim if succeeds and not @is_paused(tag) { @has_moved(tag, :to(time), old self) }
  claim if succeeds and not @is_paused(tag) {
    @has_kept_others(tag, old self) and @has_kept_turns(tag, :to(time), old self)
  }

  // None of the tag's events is left at another time.
  claim every event in @pending() {
    if succeeds and event.tag == tag { event.time == time }
  }

  refuse_past(time, @now())
  if @pauses.get(tag) is some(pause) {
    return @move_held(tag, :to(translated(time, @now(), pause.since) else never))
  }

  count = @move_pending(tag, :to(time))
  proof @keeps_turns(tag, :to(time), old self)
  count
}

// Like `move`, but adds `ticks` to each event's own time. If any would land in the past, none is
// shifted. A shift of 0 changes nothing. A paused tag's times and past are on its stopped clock.
pub fn CalendarQueue.shift(edit self, tag: Tag, ticks: Int) -> ignorable Int fails BadTime {
  claim fails == not (old self).can_shift(tag, ticks)
  claim if fails { identical(self, old self) }
  claim @last_rank() == (old self).last_rank()
  claim if succeeds { result == (old self).group(tag).size }
  claim if ticks == 0 { identical(self, old self) }
  claim if succeeds and ticks != 0 and @is_paused(tag) {
    @has_moved_held(tag, :by(ticks), old self)
  }

  claim (old self).is_paused(tag) == @is_paused(tag)
  claim @is_paused(tag) or identical(@pauses, old @pauses)
  claim if succeeds and ticks != 0 and not @is_paused(tag) { @has_moved(tag, :by(ticks), old self) }
  claim if succeeds and ticks != 0 and not @is_paused(tag) {
    @has_kept_others(tag, old self) and @has_kept_turns(tag, :by(ticks), old self)
  }

  // None of the tag's events is left at another time.
  claim every event in @pending() {
    if succeeds and event.tag == tag {
      any original in (old self).pending() {
        original.tag == tag and event.time == original.time + ticks
      }
    }
  }

  if @pauses.has(tag) { return @shift_held(tag, ticks) }
  if ticks == 0 {
    return @events.tickets_of(tag, proof_only(with_tag(@order, tag))).size
  }

  count = @move_pending(tag, :by(ticks))
  proof @keeps_turns(tag, :by(ticks), old self)
  count
}

// Cancels every event that's pending at the present instant, and returns them in order. After a
// stall, this lets the rest of the simulation go on.
pub fn CalendarQueue.cancel_instant(edit self) -> ignorable List<Event<T>> {
  claim @last_rank() == (old self).last_rank()
  claim identical(result, at_time((old self).pending(), @now()))
  claim identical(@pending(), at_other_times((old self).pending(), @now()))
  claim identical(@pauses, old @pauses)

  // No stall outlasts this.
  claim @reaction_count() == 0 and not @is_out_of_rounds()

  now = @now()
  canceled = @events.remove_at(now)
  proof events.order_is_unique(canceled, at_time(@order, now))
  @reactions = 0
  @order = proof_only(at_other_times(@order, now))
  canceled
}

// Stops a tag's clock and holds its events, and returns how many there are. Pauses nest, and the
// clock stays where the first one stopped it.
pub fn CalendarQueue.pause(edit self, tag: Tag) -> ignorable Int {
  claim @last_rank() == (old self).last_rank() and @pauses.has_changed_only(tag, old @pauses)
  claim @pause_count(tag) == (old self).pause_count(tag) + 1
  claim @clock(tag) == (old self).clock(tag)
  claim identical(@pending(), without_tag((old self).pending(), tag))
  claim result == (old self).group(tag).size and result == @held_events(tag).size
  claim every event in (old self).group(tag) {
    includes(@held_events(tag), Event { ..event, round: 0 })
  }

  if @pauses.has(tag) {
    proof events.order_is_unique(@order, without_tag(@order, tag))
    @pauses.nest(tag, 1)
  } else {
    proof @events.group_has_own_arrivals(tag, with_tag(@order, tag))
    group = @cancel(tag)
    @pauses.begin(tag, @now(), group)
  }

  (@pauses.get(tag) else never).events.size
}

// Ends one of a tag's pauses, if it has any, and returns how many events come back. The last
// one schedules the held events again in their order, each for now plus the ticks that it has left.
pub fn CalendarQueue.resume(edit self, tag: Tag) -> ignorable Int fails BadTime {
  spec pauses_before = (old self).pause_count(tag)

  claim fails
    == (pauses_before == 1 and any event in (old self).held_events(tag) {
      @now() + (event.time - (old self).clock(tag)) > Int.max_value()
    })

  claim if fails or pauses_before == 0 { identical(self, old self) }
  claim @last_rank() == (old self).last_rank() and @pauses.has_changed_only(tag, old @pauses)
  claim if succeeds { @pause_count(tag) == max(pauses_before - 1, 0) }
  claim if succeeds {
    result == if pauses_before == 1 { (old self).group(tag).size } else { 0 }
  }

  claim if succeeds and pauses_before == 1 {
    are_resumed(@pending(), (old self).held_events(tag), (old self).clock(tag), old self)
  }

  claim if pauses_before > 1 {
    identical(@pending(), (old self).pending())
      and identical(@held_events(tag), (old self).held_events(tag))
      and @clock(tag) == (old self).clock(tag)
  }

  pause = @pauses.get(tag) else return 0
  if pause.depth > 1 {
    @pauses.nest(tag, -1)
    return 0
  }

  if not pause.can_end(@now()) { fail :out_of_range }

  (since, count) = (pause.since, pause.events.size)
  group = @pauses.end(tag)
  @schedule_held(group, since)
  count
}

// The time at which a tag's clock was stopped, if it's paused.
pub fn CalendarQueue.paused_since(self, tag: Tag) -> Int? {
  claim result == if @is_paused(tag) { some(@clock(tag)) } else { none }

  @pauses.get(tag)?.since
}

// The tags that are paused, lowest first.
pub fn CalendarQueue.paused_tags(self) -> List<Tag> {
  claim every tag: Tag { result.has(tag) == @is_paused(tag) }
  claim every j in 0..result.size {
    every i in 0..j { result[i] < result[j] }
  }

  @pauses.tags()
}

// The number of events that are held, under all tags.
pub fn CalendarQueue.held(self) -> Int {
  claim result == @paused_tags().sum(tag => @held_events(tag).size)

  @pauses.event_count
}

// Returns copies of a tag's events, whether pending or held, in order. A held event has round 0,
// and its time is on the stopped clock.
pub fn CalendarQueue.events_of<T: Owned + Copy>(self, tag: Tag) -> List<Event<T>> {
  claim identical(result, @group(tag))

  if @pauses.get(tag) is some(pause) { return pause.listed() }
  @events.events_of(tag, proof_only(with_tag(@order, tag)))
}

// Counts the events in each bucket, which takes time in proportion to the queue's size.
pub fn CalendarQueue.stats(self) -> Stats {
  ring = @events.ring
  Stats {
    size: @size(),
    bucket_width: ring.layout.width(),
    bucket_sizes: @events.count_by_bucket(),
    stale_entries: ring.stale,
    resizes: ring.resizes,
    retunes: ring.retunes,
  }
}

// This is `simd` for the reasons that src/calendar.stet gives.
simd fn CalendarQueue.pop_and_advance<T: Owned + Copy>(edit self) -> Event<T>? fails Stalled<T> {
  proved require @events.crowd_in_front() is none
  claim fails == (old self).is_out_of_rounds()
  claim if fails or result is none { identical(self, old self) }
  claim if fails Stalled(stall) { @is_described_by(stall) }

  claim if succeeds { identical(result, (old self).pending().first()) }
  claim if succeeds and result is some(event) { @has_popped(event, old self) }
  claim @has_right_reactions(old self) and identical(@pauses, old @pauses)

  proof @knows_first()
  proof @present.counts_popped(@order, @arrivals)
  event = @events.remove_first(@round_limit) else {
    if @is_empty() { return none }
    fail @stall()
  }

  @reactions -= Int(@present.is_reaction(event.time, event.arrival))
  @present = @present.after(event, @arrivals)
  (@order, @last_arrival) = (proof_only(@order[1..]), proof_only(event.arrival))
  event
}

fn CalendarQueue.stall<T: Owned + Copy>(self) -> Stalled<T> {
  proved require @events.earliest()?.time == @now()
  claim @is_described_by(result)

  circulating = @events.events_at(@now())
  proof events.order_is_unique(circulating, at_time(@order, @now()))
  passed: Limit = if circulating[0].round >= @round_limit {
    :rounds(@round_limit)
  } else {
    :reactions(@reaction_limit)
  }

  Stalled { time: @now(), passed, round_limit: @round_limit, circulating }
}

inline fn CalendarQueue.add(edit self, time: Int, take value: T, phase: Phase, tag: Tag?) {
  proved require time >= @now()
  claim @has_added(time, value, phase, tag, old self)

  if tag is some(number) and @pauses.has(number) {
    @pauses.hold(number, Event { time, round: 0, phase, arrival: @arrivals, tag, value }, @now())
    @arrivals += 1
  } else {
    @add_pending(time, value, phase, tag)
  }
}

inline fn CalendarQueue.add_pending(edit self, time: Int, take value: T, phase: Phase, tag: Tag?) {
  proved require time >= @now() and not @is_paused(tag)
  claim @has_gained_only(time, value, phase, tag, old self) and identical(@pauses, old @pauses)
  claim @arrivals == old @arrivals + 1

  round = @present.round_for(time, phase)
  if @present.is_reaction(time, @arrivals) {
    @reactions += 1
    if tag is some(number) { @reaction_tags.add(time, number) }
  }

  event = Event { time, round, phase, arrival: @arrivals, tag, value }
  proof @present.counts_added(@order, event)
  @order = proof_only(with_event(@order, event))
  @events.add(event)
  @arrivals += 1
}

// Schedules the events that were held by a clock which was stopped at `since`.
fn CalendarQueue.schedule_held(edit self, take group: List<Event<T>>, since: Int) {
  proved require every event in group {
    not @is_paused(event.tag) and 0 <= event.time - since <= Int.max_value() - @now()
  }

  claim are_resumed(@pending(), old group, since, old self) and @has_right_reactions(old self)
  claim @last_rank() == (old self).last_rank() and identical(@pauses, old @pauses)

  spec all = group
  for turn, event in take group {
    invariant identical(@pauses, old @pauses) and @arrivals == old @arrivals + turn
    invariant @present == old @present and @last_rank() == (old self).last_rank()
    invariant are_resumed(@order, all[..turn], since, old self)
    invariant every each in @order { includes(old @order, each) or each.arrival >= old @arrivals }

    time = translated(event.time, since, @now()) else never
    @add_pending(time, event.value, event.phase, event.tag)
  }
}

// Moves or shifts the events of a tag that isn't paused. This is inlined, so that each caller keeps
// only the code for its own kind of change.
inline fn CalendarQueue.move_pending(edit self, tag: Tag, change: Change) -> Int fails BadTime {
  proved require not @is_paused(tag)
  proved require if change is :to(time) { time >= @now() }
  claim fails == (change is :by(ticks) and not (old self).can_shift(tag, ticks))
  claim if fails { identical(self, old self) }
  claim if succeeds {
    result == (old self).group(tag).size and @has_moved(tag, change, old self)
  }

  claim @last_rank() == (old self).last_rank() and @has_right_reactions(old self)
  claim identical(@pauses, old @pauses)

  prove every event in @order { event.arrival < @arrivals }
  request = @request(tag, change)
  spec group = with_tag(@order, tag)

  // A timer that's only put off is no reaction before or after, and needs no ticket.
  was_put_off = match change {
    :to(time) => {
      may_be_reaction = @reactions > 0 and @reaction_tags.may_have(@now(), tag)
      @events.move_unread(request, time, may_be_reaction, proof_only(group))
        or @events.postpone(request, proof_only(group))
    }
    :by(ticks) => ticks > 0 and @events.postpone(request, proof_only(group))
  }

  count = if was_put_off {
    1
  } else {
    tickets = @events.tickets_of(tag, proof_only(group))
    if change is :by(ticks) {
      for ticket in tickets { refuse_past(offset(ticket.time, ticks), @now()) }
    }

    @events.reschedule(request, tickets, proof_only(group))
    @reactions = counted(@reactions, request.reactions_gained<T>(tickets, proof_only(group)))
    @reaction_tags.add(@present.time, tag)
    tickets.size
  }

  @arrivals = counted(@arrivals, count)
  proof request.counts_moved(@order)
  @order = proof_only(request.reordered(@order))
  prove every event in @order { event.tag == tag or includes(old @order, event) }
  count
}

fn CalendarQueue.shift_held(edit self, tag: Tag, ticks: Int) -> Int fails BadTime {
  proved require @is_paused(tag)
  claim fails == not (old self).can_shift(tag, ticks)
  claim if fails or ticks == 0 { identical(self, old self) }
  claim if succeeds { result == (old self).held_events(tag).size }
  claim if succeeds and ticks != 0 { @has_moved_held(tag, :by(ticks), old self) }

  pause = @pauses.get(tag) else never
  if ticks == 0 { return pause.events.size }

  if pause.span() is some((earliest, latest)) {
    for time in [earliest, latest] { refuse_past(offset(time, ticks), pause.since) }
  }

  @move_held(tag, :by(ticks))
}

// The change is in terms of the tag's stopped clock.
fn CalendarQueue.move_held(edit self, tag: Tag, change: Change) -> Int {
  proved require @is_paused(tag) and every event in @held_events(tag) {
    @clock(tag) <= change.new_time(event.time) <= Int.max_value()
  }

  claim result == (old self).held_events(tag).size and @has_moved_held(tag, change, old self)

  count = (@pauses.get(tag) else never).events.size
  @pauses.reschedule(tag, change, @arrivals)
  @arrivals = counted(@arrivals, count)
  count
}

fn CalendarQueue.request(self, tag: Tag, change: Change) -> Request {
  Request { tag, change, present: @present, arrival: @arrivals }
}

fn refuse_past(time: Int, now: Int) fails BadTime {
  if time < now { fail :in_past(time, now) }
}

fn offset(time: Int, ticks: Int) -> Int fails BadTime {
  time.checked_add(ticks) else fail :out_of_range
}
