// The terms of the claims about a queue. A user's own claims may use those that are `pub`.

part of calendar_queue

// The pending events, in order of rank.
pub spec fn CalendarQueue.pending(self) -> [Event<T>] {
  claim every j in 0..result.size {
    every i in 0..j { rank(result[i]) < rank(result[j]) }
  }

  @order
}

pub spec fn CalendarQueue.is_pending(self, event: Event<T>) -> Bool { includes(@pending(), event) }

// How many of a tag's pauses are still to be resumed.
pub spec fn CalendarQueue.pause_count(self, tag: Tag) -> Int { @pauses.depth(tag) }

pub spec fn CalendarQueue.is_paused(self, tag: Tag?) -> Bool {
  tag is some(number) and @pause_count(number) > 0
}

// A tag's held events, in order of rank. It has none unless it's paused.
pub spec fn CalendarQueue.held_events(self, tag: Tag) -> [Event<T>] {
  claim every event in result { event.tag == tag and event.round == 0 }
  claim are_in_order(result)

  @pauses.held(tag)
}

// All of a tag's events, in order of rank.
pub spec fn CalendarQueue.group(self, tag: Tag) -> [Event<T>] {
  if @is_paused(tag) { @held_events(tag) } else { with_tag(@pending(), tag) }
}

// The time on a tag's clock, which is now unless it's stopped.
pub spec fn CalendarQueue.clock(self, tag: Tag) -> Int { @pauses.since(tag) else @present.time }

// Events leave in order of rank.
pub spec fn rank<T: Owned>(event: Event<T>) -> (Int, Int, Int, Int) {
  (event.time, Int(event.round), Int(event.phase), event.arrival)
}

// The rank of the last event that left. If none has at this instant, it's just below all its ranks.
pub spec fn CalendarQueue.last_rank(self) -> (Int, Int, Int, Int) {
  (@present.time, Int(@present.round), Int(@present.phase), @last_arrival)
}

// Whether a pending event is a reaction. `has_right_reactions` says which those are.
pub spec fn CalendarQueue.is_reaction(self, event: Event<T>) -> Bool {
  event.time == @present.time and event.arrival >= @present.reactions_from
}

pub spec fn CalendarQueue.reaction_count(self) -> Int {
  claim result == @pending().count(event => @is_reaction(event))

  @present.reactions_in(@order)
}

// An event that's new, moved or shifted is a reaction if it's for now and an event has left. Any
// other stays what it was.
spec fn CalendarQueue.has_right_reactions(self, before: CalendarQueue<T>) -> Bool {
  every event in @pending() {
    @is_reaction(event)
      == if before.is_pending(event) {
        before.is_reaction(event)
      } else {
        event.time == @now() and before.present.phase >= 0
      }
  }
}

spec fn CalendarQueue.is_out_of_rounds(self) -> Bool {
  @pending().first() is some(next) and next.round >= @round_limit
}

spec fn CalendarQueue.is_described_by(self, stall: Stalled<T>) -> Bool {
  passed: Limit = if @is_out_of_rounds() {
    :rounds(@round_limit)
  } else {
    :reactions(@reaction_limit)
  }

  (stall.time, stall.passed, stall.round_limit) == (@now(), passed, @round_limit)
    and identical(stall.circulating, at_time(@pending(), @now()))
}

// Whether just one event has been added, which is held if its tag is paused.
spec fn CalendarQueue.has_added(
  self,
  time: Int,
  value: T,
  phase: Phase,
  tag: Tag?,
  before: CalendarQueue<T>,
) -> Bool {
  if tag is some(number) and before.is_paused(number) {
    @has_held_only(time - before.now(), value, phase, number, before)
  } else {
    @has_gained_only(time, value, phase, tag, before) and identical(@pauses, before.pauses)
  }
}

// Whether just one more event is held. It's the latest to arrive.
spec fn CalendarQueue.has_held_only(
  self,
  ticks_left: Int,
  value: T,
  phase: Phase,
  tag: Tag,
  before: CalendarQueue<T>,
) -> Bool {
  time = Int.of(before.clock(tag) + ticks_left) else return false
  event = Event { time, round: 0, phase, arrival: before.arrivals, tag, value }
  identical(@held_events(tag), with_event(before.held_events(tag), event))
    and @has_changed_only_held(tag, before)
    and every other in before.held_events(tag) { other.arrival < event.arrival }
}

spec fn CalendarQueue.has_moved_held(
  self,
  tag: Tag,
  change: Change,
  before: CalendarQueue<T>,
) -> Bool {
  are_moved(@held_events(tag), before.held_events(tag), change, before.arrivals)
    and @has_changed_only_held(tag, before)
}

spec fn CalendarQueue.has_changed_only_held(self, tag: Tag, before: CalendarQueue<T>) -> Bool {
  identical(@pending(), before.pending()) and @pauses.has_changed_only_events(tag, before.pauses)
}

// Whether the pending events have gained just these, from a clock that was stopped at `since`. Each
// has the ticks that it had left, and has arrived in turn after all others.
spec fn are_resumed<T: Owned>(
  pending: [Event<T>],
  held: [Event<T>],
  since: Int,
  before: CalendarQueue<T>,
) -> Bool {
  pending.size == before.order.size + held.size
    and (every event in before.order {
      includes(pending, event) and event.arrival < before.arrivals
    })
    and every turn, original in held {
      any event in pending {
        event.time - before.present.time == original.time - since
          and event.round == before.present.round_at(event.time, event.phase)
          and event.arrival == before.arrivals + turn
          and (event.phase, event.tag) == (original.phase, original.tag)
          and identical(event.value, original.value)
      }
    }
}

// Whether each of a tag's events would still fit, and not be in the past by the tag's clock.
spec fn CalendarQueue.can_shift(self, tag: Tag, ticks: Int) -> Bool {
  every event in @group(tag) { @clock(tag) <= event.time + ticks <= Int.max_value() }
}

// Whether just one event has become pending. It's the latest to arrive, and has the first round in
// which it follows the last event that left.
spec fn CalendarQueue.has_gained_only(
  self,
  time: Int,
  value: T,
  phase: Phase,
  tag: Tag?,
  before: CalendarQueue<T>,
) -> Bool {
  round = before.present.round_for(time, phase)
  event = Event { time, round, phase, arrival: before.arrivals, tag, value }
  identical(@pending(), with_event(before.pending(), event))
    and before.present.is_followed_by(time, round, phase)
    and every other in before.pending() { other.arrival < event.arrival }
}

spec fn CalendarQueue.has_popped(self, event: Event<T>, before: CalendarQueue<T>) -> Bool {
  identical([event] + @pending(), before.pending()) and @last_rank() == rank(event)
}

// Whether a tag's events have been taken out, and then scheduled again in order.
spec fn CalendarQueue.has_moved(self, tag: Tag, change: Change, before: CalendarQueue<T>) -> Bool {
  request = before.request(tag, change)
  request.fits(with_tag(before.pending(), tag))
    and identical(@pending(), request.reordered(before.pending()))
}

spec fn CalendarQueue.has_kept_others(self, tag: Tag, before: CalendarQueue<T>) -> Bool {
  @pending().size == before.pending().size and every event: Event<T> {
    event.tag == tag or @is_pending(event) == before.is_pending(event)
  }
}

// Whether each of a tag's events is now at its new time, having arrived in turn after all others.
spec fn CalendarQueue.has_kept_turns(
  self,
  tag: Tag,
  change: Change,
  before: CalendarQueue<T>,
) -> Bool {
  (every event in before.pending() { event.arrival < before.arrivals })
    and every turn, original in with_tag(before.pending(), tag) {
      any event in @pending() {
        event.time == change.new_time(original.time)
          and event.arrival == before.arrivals + turn
          and (event.phase, event.tag) == (original.phase, original.tag)
          and identical(event.value, original.value)
      }
    }
}

spec fn is_to_come<T: Owned>(event: Event<T>, present: Present, last_arrival: Int) -> Bool {
  rank(event) > (present.time, Int(present.round), Int(present.phase), last_arrival)
    and event.round <= if event.time == present.time { present.round + 1 } else { 0 }
}

proof fn CalendarQueue.knows_first(self) {
  claim identical(@events.earliest(), @order.first())

  @events.earliest_is_first()
}

// This is proved by itself so that the search is short, whatever an importer's type of value.
proof fn CalendarQueue.keeps_turns(self, tag: Tag, change: Change, before: CalendarQueue<T>) {
  require @has_moved(tag, change, before)
  claim @has_kept_turns(tag, change, before)
}
