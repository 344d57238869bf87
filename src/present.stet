// How far the simulation has got, which decides where a new event may go.
import ./tickets { Phase, Round, Ticket }

pub data Present {
  time: Int,
  round: Round = 0,
  phase: Phase? = none,  // This is none until the first event has left.
}

pub fn Present.at(ticket: Ticket) -> Present {
  Present { time: ticket.time, round: ticket.round, phase: ticket.phase }
}

// Returns the first round in which a new event would come after the one that's running. An event
// for the running phase waits for the next round too, or a loop within one phase would go
// uncounted.
pub fn Present.round_for(self, time: Int, phase: Phase) -> Round {
  if time != @time { return 0 }
  if @phase is some(running) and phase <= running { @round + 1 } else { @round }
}
