// A queue of simulation events, which leave in order of time, round, phase and arrival.
//
// Time is a whole number of ticks, in any unit. An instant runs its phases from lowest to highest,
// and that's one round. An event that's scheduled for the present instant joins this round if its
// phase is still to come, and otherwise the next, so a reaction always follows its cause.

pub module

import ./src/present { Present }
import ./src/ring { Ring }
import ./src/store { Store }
import ./src/tickets

pub type Event<T: Owned> = store.Event<T>
pub type Phase = tickets.Phase
pub type Round = tickets.Round

// Why a time was refused. A call that's refused changes nothing.
pub type BadTime = in_past(time: Int, now: Int) | out_of_range

BadTime is Shown {
  fn text(self) -> Text {
    match self {
      :in_past(time, now) => "time {time} is in the past, since it's now {now}"
      :out_of_range => "the time doesn't fit in 64 bits"
    }
  }
}

pub type CalendarQueue<T: Owned> { present: Present, arrivals: Int, events: Store<T>, ring: Ring }

// Returns an empty queue whose clock reads `start`.
pub fn CalendarQueue.new(start: Int = 0) -> CalendarQueue<T> {
  CalendarQueue { present: Present { time: start }, arrivals: 0, events: Store<T>(), ring: Ring() }
}

// The time of the last event that left, or else the time that the queue started at.
pub fn CalendarQueue.now(self) -> Int { @present.time }

// The number of events that are pending.
pub fn CalendarQueue.size(self) -> Int { @events.size() }

pub fn CalendarQueue.is_empty(self) -> Bool { @size() == 0 }

// Adds an event for the given time, which may be now but no earlier.
pub fn CalendarQueue.schedule(edit self, time: Int, take value: T, phase: Phase = 0) fails BadTime {
  @refuse_past(time)
  round = @present.round_for(time, phase)
  @ring.add(@events.insert(Event { time, round, phase, arrival: @arrivals, value }))
  @arrivals += 1
}

// Adds an event for `delay` ticks from now.
pub fn CalendarQueue.schedule_after(edit self, delay: Int, take value: T, phase: Phase = 0)
    fails BadTime {
  @schedule(offset(@now(), delay), value, phase)
}

// Returns the event that's next in order, without removing it or advancing the clock.
pub fn CalendarQueue.peek(self) -> read Event<T>? { @events.get((try @ring.first()).slot) }

// Removes the next event and advances the clock to it, or returns none if the queue is empty.
pub fn CalendarQueue.pop(edit self) -> Event<T>? {
  ticket = try @ring.first()
  @ring.remove_first()
  @present = Present.at(ticket)
  @events.remove(ticket.slot)
}

fn CalendarQueue.refuse_past(self, time: Int) fails BadTime {
  if time < @now() { fail :in_past(time, @now()) }
}

fn offset(time: Int, ticks: Int) -> Int fails BadTime {
  time.checked_add(ticks) else fail :out_of_range
}
