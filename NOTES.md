# Notes

## Open questions
- **Which comes first, round or phase?** SPEC.md says that events at one instant run "by phase and
  then by round", and also that they leave "in exactly the order of time, round, phase and arrival".
  As sort keys, those disagree. The package follows the second, which is the exact one, and reads the
  first as "go through the phases, and then start the next round".
- **Should an instant also have a limit of events?** SPEC.md only limits its rounds. A loop in which
  each event causes two more runs out of memory after some 30 rounds, long before the default limit
  of 1,000. If each causes two in the next phase, even a limit of 1 doesn't stop it. A limit of events
  would turn both into a `Stalled`, but could stop a large instant that would have settled, which
  rule 5 forbids. So there's none.

## Rules that always hold
1. My events leave in exactly the order of time, round, phase and arrival, whatever resizing has
   happened.
2. Every event that I schedule leaves exactly once, unless I cancel it, and then it never does.
3. Time never runs backward. Scheduling, moving or shifting into the past is refused, and a refusal
   changes nothing.
4. A reaction never runs before its cause.
5. A loop that never advances time is stopped at my limit of rounds, and I'm told which events are
   still circulating. An instant that stays within the limit is never stopped.
6. Canceling, moving or shifting a tag affects all of its events, and no others.

## Other rules
- Moving or shifting is like canceling a tag's events and scheduling them again, in the order in which
  they would have left. They get new arrivals and rounds, so they go behind events that were already
  at that time and phase, even if their own time didn't change.
- A shift of 0 is the exception, and changes nothing.
- If a shift would put any of a tag's events in the past or out of range, none is shifted.
- Moving to a past time is refused even if the tag has no events. Otherwise a tag with no events is
  no error.
- Only `pop` advances the clock. The queue can't tell a reaction from any other event for the present
  instant, so both count toward the limit of rounds.
- Before the first `pop`, every event for the starting time goes in round 0.
- The bucket count and width, and the counts of stale entries, resizes and retunes, are the queue's
  own choice, and may differ between versions. A timer that's moved later may leave no stale entry.
