// How far the simulation has got, which decides where a new event may go.
import ./tickets { Phase, Round }

// The time, round and phase of the last event that left. Before any has, the phase is -1.
pub data Present { time: Int, round: Round = 0, phase: RunningPhase = -1 }

pub type RunningPhase = Int where -1 <= it <= 65_535

// Returns the first round in which a new event would come after the one that's running. An event
// for the running phase waits for the next round too, or a loop within one phase would go
// uncounted.
pub fn Present.round_for(self, time: Int, phase: Phase) -> Round {
  claim if time >= @time {
    @is_followed_by(time, result, phase)
      and (result == 0 or not @is_followed_by(time, result - 1, phase))
  }

  if time != @time { return 0 }
  @round + Round(phase <= @phase)
}

// Arrival is left out on purpose. A chain of reactions has to use up phases and rounds, so it ends.
spec fn Present.is_followed_by(self, time: Int, round: Int, phase: Int) -> Bool {
  (time, round, phase) > (@time, Int(@round), Int(@phase))
}
