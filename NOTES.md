# Notes

## Rules that always hold
1. My events leave in exactly the order of time, round, phase and arrival, whatever resizing has
   happened. So a reaction never runs before its cause.
2. No event is lost or repeated: each is pending, held, canceled, or has left once. One that I cancel
   never leaves.
3. Time never runs backward. Scheduling, moving, shifting or advancing into the past is refused, and a
   refusal changes nothing. For a shift of a paused tag, the past is that of its stopped clock.
4. A loop that never advances time is stopped, however it multiplies, and I'm told which events are
   still circulating. An instant that stays within both my limit of rounds and my limit of reactions
   is never stopped, however many events I booked for it in advance.
5. Canceling, moving, shifting, pausing or resuming a tag affects all of its events, and no others.
6. No event leaves while its tag is paused, and each comes back with exactly the ticks it had left,
   however far I set the clock.
7. Setting the clock changes no event's time.
8. The queue's memory is bounded by the most events and paused tags that I've had at once. It doesn't
   grow with the events that have left.
9. Later events that I don't touch never make scheduling and popping much slower, however they're
   spread over times, phases and tags.

## Other rules
- An event that's moved or resumed gets a new arrival and round, even if its time doesn't change.
- Moving to a past time is refused even if the tag has no events. Otherwise a tag with no events is
  no error.
- An event's ticks left may be more than an Int can hold. Only the times have to fit.
- Until the next event is beyond the limit of rounds, an instant with too many reactions stalls for
  those, even if some of them are in a round that will never run.
- The bucket count and width, and the counts of stale entries, resizes and retunes, are the queue's
  own choice, and may differ between versions. A timer that's moved later may leave no stale entry.
