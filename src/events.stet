// An event, and the terms in which claims compare two of them.
import ./links { Slot }
import ./tickets { Phase, Round, Ticket }

pub type Tag = Int

// An event, with the four numbers that give its place in the order.
pub data Event<T: Owned> {
  time: Int,
  round: Round,
  phase: Phase,
  arrival: Int,  // This counts up from 0, and no two events of one queue share it.
  tag: Tag?,
  value: T,
}

pub fn ticket_for<T: Owned>(event: Event<T>, slot: Slot) -> Ticket {
  Ticket { time: event.time, round: event.round, phase: event.phase, arrival: event.arrival, slot }
}

// Events leave in order of rank.
pub spec fn rank<T: Owned>(event: Event<T>) -> (Int, Int, Int, Int) {
  (event.time, Int(event.round), Int(event.phase), event.arrival)
}

// Events tie if they differ in rank only by their arrivals.
pub spec fn ties<T: Owned>(a: Event<T>, b: Event<T>) -> Bool {
  a.time == b.time and a.round == b.round and a.phase == b.phase
}

// Whether these are untagged events that tie, in order of arrival.
pub spec fn is_line<T: Owned>(line: [Event<T>]) -> Bool {
  (every i in 0..line.size { line[i].tag is none and ties(line[i], line[0]) })
    and every j in 0..line.size {
      every i in 0..j { line[i].arrival < line[j].arrival }
    }
}

pub spec fn includes<T: Owned>(events: [Event<T>], event: Event<T>) -> Bool {
  any each in events { identical(each, event) }
}

pub spec fn are_in_order<T: Owned>(events: [Event<T>]) -> Bool {
  every j in 0..events.size {
    every i in 0..j { rank(events[i]) < rank(events[j]) }
  }
}

// There's only one way to put some events in order.
pub proof fn order_is_unique<T: Owned>(a: [Event<T>], b: [Event<T>]) {
  require are_in_order(a), are_in_order(b)
  require every event in a { includes(b, event) }
  require every event in b { includes(a, event) }
  decreases a.size
  claim identical(a, b)

  // Each list has the other's first event, so they start alike, and so on for the rest.
  if a.size > 0 {
    prove includes(b, a[0])
    prove includes(a, b[0])
    prove identical(a[0], b[0])
    order_is_unique(a[1..], b[1..])
  } else if b.size > 0 {
    prove includes(a, b[0])
  }
}

// Puts an event in its place among some that are in order.
pub spec fn with_event<T: Owned>(events: [Event<T>], added: Event<T>) -> [Event<T>] {
  opaque

  claim result.size == events.size + 1
  claim every event: Event<T> {
    includes(result, event) == (includes(events, event) or identical(event, added))
  }

  claim if are_in_order(events) and every event in events { event.arrival != added.arrival } {
    are_in_order(result)
  }

  at = events.find_where(event => rank(added) < rank(event)) else events.size
  events[..at] + [added] + events[at..]
}

// The same, for several.
pub spec fn with_events<T: Owned>(events: [Event<T>], added: [Event<T>]) -> [Event<T>] {
  opaque

  claim result.size == events.size + added.size
  claim every event: Event<T> {
    includes(result, event) == (includes(events, event) or includes(added, event))
  }

  claim if are_in_order(events) and arrive_in_turn(events, added) { are_in_order(result) }

  last = added.last() else return events
  with_event(with_events(events, added[..added.size - 1]), last)
}

// Whether each of `added` arrives after all that came before it.
pub spec fn arrive_in_turn<T: Owned>(events: [Event<T>], added: [Event<T>]) -> Bool {
  every j in 0..added.size {
    (every event in events { event.arrival < added[j].arrival })
      and every i in 0..j { added[i].arrival < added[j].arrival }
  }
}

pub spec fn have_own_arrivals<T: Owned>(events: [Event<T>]) -> Bool {
  every j in 0..events.size {
    every i in 0..j { events[i].arrival != events[j].arrival }
  }
}

// Puts some events in order.
pub spec fn arranged<T: Owned>(events: [Event<T>]) -> [Event<T>] {
  opaque

  claim result.size == events.size
  claim every event: Event<T> { includes(result, event) == includes(events, event) }
  claim if have_own_arrivals(events) { are_in_order(result) }

  last = events.last() else return []
  with_event(arranged(events[..events.size - 1]), last)
}

pub spec fn with_tag<T: Owned>(events: [Event<T>], tag: Tag) -> [Event<T>] {
  opaque

  claim every event: Event<T> {
    includes(result, event) == (includes(events, event) and event.tag == tag)
  }

  claim if are_in_order(events) { are_in_order(result) }

  events.filter(event => event.tag == tag)
}

pub spec fn without_tag<T: Owned>(events: [Event<T>], tag: Tag) -> [Event<T>] {
  opaque

  claim every event: Event<T> {
    includes(result, event) == (includes(events, event) and event.tag != tag)
  }

  claim if are_in_order(events) { are_in_order(result) }
  claim result.size == events.size - with_tag(events, tag).size

  events.filter(event => event.tag != tag)
}

pub spec fn at_time<T: Owned>(events: [Event<T>], time: Int) -> [Event<T>] {
  opaque

  claim every event: Event<T> {
    includes(result, event) == (includes(events, event) and event.time == time)
  }

  claim if are_in_order(events) { are_in_order(result) }

  events.filter(event => event.time == time)
}

pub spec fn at_other_times<T: Owned>(events: [Event<T>], time: Int) -> [Event<T>] {
  opaque

  claim every event: Event<T> {
    includes(result, event) == (includes(events, event) and event.time != time)
  }

  claim if are_in_order(events) { are_in_order(result) }
  claim result.size == events.size - at_time(events, time).size

  events.filter(event => event.time != time)
}
