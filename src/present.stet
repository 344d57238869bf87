// How far the simulation has got, which decides where a new event may go.
import ./events { Event, Tag, are_in_order, with_event, with_events, with_tag, without_tag }
import ./tickets { Phase, Round }

// The time on the clock, with the round and phase of the last event that left. Until one has left
// at this time, the phase is -1.
pub data Present {
  time: Int,
  round: Round = 0,
  phase: RunningPhase = -1,
  // The next arrival after this instant's first event left. Until one has, no arrival is so late.
  reactions_from: Int = Int.max_value(),
}

pub type RunningPhase = Int where -1 <= it <= 65_535

// Returns the first round in which a new event would come after the one that's running. An event
// for the running phase waits for the next round too, or a loop within one phase would go
// uncounted.
pub fn Present.round_for(self, time: Int, phase: Phase) -> Round {
  proved require @round < Round.max_value()
  claim result == @round_at(time, phase)
  claim if time >= @time {
    @is_followed_by(time, result, phase)
      and (result == 0 or not @is_followed_by(time, result - 1, phase))
  }

  if time != @time { return 0 }
  @round + Round(phase <= @phase)
}

// Whether a pending event came to this instant after it had begun.
pub fn Present.is_reaction(self, time: Int, arrival: Int) -> Bool {
  time == @time and arrival >= @reactions_from
}

// Returns how far the simulation has got once an event leaves.
pub fn Present.after<T: Owned>(self, event: Event<T>, next_arrival: Int) -> Present {
  begins_instant = event.time != @time or @phase < 0
  reactions_from = if begins_instant { next_arrival } else { @reactions_from }
  Present { time: event.time, round: event.round, phase: event.phase, reactions_from }
}

// Arrival is left out on purpose. A chain of reactions has to use up phases and rounds, so it ends.
pub spec fn Present.is_followed_by(self, time: Int, round: Int, phase: Int) -> Bool {
  (time, round, phase) > (@time, Int(@round), Int(@phase))
}

pub spec fn Present.round_at(self, time: Int, phase: Int) -> Int {
  if time != @time { 0 } else if phase > @phase { Int(@round) } else { @round + 1 }
}

// Whether an event has the present time, round and phase.
pub spec fn Present.is_at<T: Owned>(self, event: Event<T>) -> Bool {
  event.time == @time and event.round == @round and event.phase == @phase
}

// Whether the arrivals to come are reactions just if they're for now, and an event has left.
pub spec fn Present.is_sound(self, next_arrival: Int) -> Bool {
  if @phase < 0 { @reactions_from == Int.max_value() } else { @reactions_from <= next_arrival }
}

pub spec fn Present.reactions_in<T: Owned>(self, events: [Event<T>]) -> Int {
  opaque

  claim 0 <= result <= events.size
  claim (result == 0)
    == every event in events { event.time != @time or event.arrival < @reactions_from }

  events.count(event => event.time == @time and event.arrival >= @reactions_from)
}

// How that count changes with the pending events.

pub proof fn Present.counts_added<T: Owned>(self, events: [Event<T>], added: Event<T>) {
  claim @reactions_in(with_event(events, added)) == @reactions_in(events) + @reactions_in([added])
}

pub proof fn Present.counts_all_added<T: Owned>(self, events: [Event<T>], added: [Event<T>]) {
  claim @reactions_in(with_events(events, added)) == @reactions_in(events) + @reactions_in(added)

  if added.last() is some(last) { @counts_all_added(events, added[..added.size - 1]) }
}

pub proof fn Present.counts_canceled<T: Owned>(self, events: [Event<T>], tag: Tag) {
  claim @reactions_in(without_tag(events, tag))
    == @reactions_in(events) - @reactions_in(with_tag(events, tag))

  unfold with_tag(events, tag)
  unfold without_tag(events, tag)
}

// An instant has no reactions left when it ends, and the next has none when it begins.
pub proof fn Present.counts_popped<T: Owned>(self, events: [Event<T>], next_arrival: Int) {
  require are_in_order(events), @is_sound(next_arrival), 0 <= next_arrival <= Int.max_value()
  require every event in events { event.time >= @time and event.arrival < next_arrival }
  claim if events.first() is some(first) {
    @after(first, next_arrival).reactions_in(events[1..])
      == @reactions_in(events) - Int(@is_reaction(first.time, first.arrival))
  }
}
