// The order in which events leave.
import ./links { Slot }

// Phases are finite so that every loop within an instant has to start new rounds, which are
// counted.
pub type Phase = u16
pub type Round = u32

// An event's place in line, for sorting it without moving it. The slot says where the event is
// stored, and has no part in the order.
pub data Ticket { time: Int, round: Round, phase: Phase, arrival: Int, slot: Slot }

pub fn is_before(a: Ticket, b: Ticket) -> Bool {
  if a.time != b.time { return a.time < b.time }
  if a.round != b.round { return a.round < b.round }
  if a.phase != b.phase { return a.phase < b.phase }
  a.arrival < b.arrival
}
