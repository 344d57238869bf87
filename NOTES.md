# Notes

## Open questions
None.

## Rules that always hold
1. My events leave in exactly the order of time, round, phase and arrival, whatever resizing has
   happened.
2. No event is lost or repeated: each is pending, held, canceled, or has left once. One that I cancel
   never leaves.
3. Time never runs backward. Scheduling, moving, shifting or advancing into the past is refused, and a
   refusal changes nothing. For a shift of a paused tag, the past is that of its stopped clock.
4. A reaction never runs before its cause.
5. A loop that never advances time is stopped, however it multiplies, and I'm told which events are
   still circulating. An instant that stays within both my limit of rounds and my limit of reactions
   is never stopped, however many events I booked for it in advance.
6. Canceling, moving, shifting, pausing or resuming a tag affects all of its events, and no others.
7. No event leaves while its tag is paused, and each comes back with exactly the ticks it had left.
8. Setting the clock changes no event's time.
9. A held event keeps its ticks left, however far I set the clock.
10. The queue's memory is bounded by the most events and paused tags that I've had at once. It
    doesn't grow with the events that have left.
11. Later events that I don't touch never make scheduling and popping much slower, however they're
    spread over times, phases and tags.

## Other rules
- Moving or shifting is like canceling a tag's events and scheduling them again, in the order in which
  they would have left. They get new arrivals and rounds, so they go behind events that were already
  at that time and phase, even if their own time didn't change. So do events that are resumed.
- A shift of 0 is the exception, and changes nothing.
- If a shift would put any of a tag's events in the past or out of range, none is shifted.
- Moving to a past time is refused even if the tag has no events. Otherwise a tag with no events is
  no error.
- Pausing forgets rounds. So a tag's events for the present instant come back in order of phase and
  arrival, even if they were waiting for different rounds.
- An event's ticks left may be more than an Int can hold. Only the times have to fit.
- Only the `resume` that ends a tag's last pause can be out of range.
- Only `pop` and `advance_to` move the clock. The queue can't tell what caused an event, so any that
  comes to an instant after one of its events has left counts toward both limits.
- The limit of rounds is only passed once the next event is beyond it. Until then, an instant with too
  many reactions stalls for those, even if some of them are in a round that will never run.
- The starting time, and a later one that I advance to, are fresh. Until an event leaves, whatever
  comes to such an instant goes in round 0 and is no reaction.
- An instant that's unfinished or stalled stands in the way of `advance_to`, like any pending event.
- The bucket count and width, and the counts of stale entries, resizes and retunes, are the queue's
  own choice, and may differ between versions. A timer that's moved later may leave no stale entry.
