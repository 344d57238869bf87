// The order in which events leave.
import ./links { Slot }

// Phases are finite so that every loop within an instant has to start new rounds, which are
// counted.
pub type Phase = u16
pub type Round = u32

// An event's place in line, for sorting it without moving it. The slot says where the event is
// stored, and has no part in the order.
pub data Ticket { time: Int, round: Round, phase: Phase, arrival: Int, slot: Slot }

pub fn is_before(a: Ticket, b: Ticket) -> Bool {
  if a.time != b.time { return a.time < b.time }
  if a.round != b.round { return a.round < b.round }
  if a.phase != b.phase { return a.phase < b.phase }
  a.arrival < b.arrival
}

// Sorts some tickets, and drops any repeats.
pub fn in_order(take tickets: List<Ticket>) -> List<Ticket> {
  proved require every a in tickets {
    every b in tickets { a.arrival != b.arrival or a == b }
  }

  claim are_sorted(result)
  claim every ticket: Ticket { result.has(ticket) == tickets.has(ticket) }

  tickets.sort_with(is_before)
  tickets.dedup()
  tickets
}

pub spec fn are_sorted(tickets: [Ticket]) -> Bool {
  every j in 0..tickets.size {
    every i in 0..j { is_before(tickets[i], tickets[j]) }
  }
}
