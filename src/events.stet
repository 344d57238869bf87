// An event, and the terms in which claims compare two of them.
import ./links { Slot }
import ./tickets { Phase, Round, Ticket }

pub type Tag = Int

// An event, with the four numbers that give its place in the order.
pub data Event<T: Owned> {
  time: Int,
  round: Round,
  phase: Phase,
  arrival: Int,  // This counts up from 0, and no two events of one queue share it.
  tag: Tag?,
  value: T,
}

pub fn ticket_for<T: Owned>(event: Event<T>, slot: Slot) -> Ticket {
  Ticket { time: event.time, round: event.round, phase: event.phase, arrival: event.arrival, slot }
}

// Events leave in order of rank.
pub spec fn rank<T: Owned>(event: Event<T>) -> (Int, Int, Int, Int) {
  (event.time, Int(event.round), Int(event.phase), event.arrival)
}

// Events tie if they differ in rank only by their arrivals.
pub spec fn ties<T: Owned>(a: Event<T>, b: Event<T>) -> Bool {
  a.time == b.time and a.round == b.round and a.phase == b.phase
}

// Whether these are untagged events that tie, in order of arrival.
pub spec fn is_line<T: Owned>(line: [Event<T>]) -> Bool {
  (every i in 0..line.size { line[i].tag is none and ties(line[i], line[0]) })
    and every j in 0..line.size {
      every i in 0..j { line[i].arrival < line[j].arrival }
    }
}
