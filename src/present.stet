// How far the simulation has got, which decides where a new event may go.
import ./tickets { Phase, Round, Ticket }

pub data Present {
  start: Int,
  running: Ticket? = none,  // The ticket of the last event that left.
}

pub fn Present.time(self) -> Int { @running?.time else @start }

// Returns the first round in which a new event would come after the one that's running. An event
// for the running phase waits for the next round too, or a loop within one phase would go
// uncounted.
pub fn Present.round_for(self, time: Int, phase: Phase) -> Round {
  claim if @running is some(cause) and time >= cause.time {
    follows(cause, time, result, phase)
      and (result == 0 or not follows(cause, time, result - 1, phase))
  }

  claim if @running is none { result == 0 }

  running = @running else return 0
  if time != running.time { return 0 }
  if phase > running.phase { running.round } else { running.round + 1 }
}

// Arrival is left out on purpose. A chain of reactions has to use up phases and rounds, so it ends.
spec fn follows(cause: Ticket, time: Int, round: Int, phase: Int) -> Bool {
  (time, round, phase) > (cause.time, Int(cause.round), Int(cause.phase))
}
