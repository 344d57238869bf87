# calendar_queue

An event queue for simulations. It files events in a ring of buckets, like days on a calendar, and
adjusts the number and width of the buckets by itself. Events leave in exactly the order of **time,
round, phase and arrival**, and a loop that never advances time is stopped and reported.

Add it to a project with `stet add PATH_TO_THIS_FOLDER sim/calendar_queue`.

```stet
import sim/calendar_queue { CalendarQueue }

fn main() {
  var queue = CalendarQueue<Text>()
  queue.schedule(10, "report", phase: 2)
  queue.schedule(10, "request")
  queue.schedule(50, "timeout", tag: 7)

  while queue.pop() is some(event) {
    Console.print("{event.time}: {event.value}")
    if event.value == "request" { queue.schedule_after(0, "reply", phase: 1) }
    if event.value == "reply" { queue.cancel(7) }
  }
}
```

This prints `10: request`, `10: reply` and `10: report`. demo/main.stet is a longer example, in which
trains are delayed and withdrawn, and the simulation recovers from a loop.

## Time, phases and rounds
Time is any Int, in a unit that you choose. An instant runs its phases, from 0 up to 65,535, and
that's one round. An event for a later time starts in round 0. An event for the present instant joins
the running round if its phase is higher than that of the last event popped, and otherwise waits for
the next round. So a reaction always follows its cause.

An instant may run `round_limit` rounds. If it needs more, `pop` fails with `Stalled`, whose
`circulating` lists the instant's pending events. It keeps failing until you cancel or move them. If
a loop could multiply its events in each round, choose a low limit, or memory will run out first.

## Calls
| Call | What it does |
|-|-|
| `CalendarQueue<T>(start: 0, round_limit: 1000)` | Makes an empty queue. Both arguments are optional. |
| `schedule(time, value, phase: 0, tag: none)` | Adds an event. A tag is any Int, and events may share it. |
| `schedule_after(delay, value, phase: 0, tag: none)` | The same, counting from now. |
| `pop()` | Removes the next event and advances the clock, or returns none. |
| `peek()` | Returns the next event, and leaves the clock alone. |
| `now()`, `size()`, `is_empty()` | Give the clock and the number of pending events. |
| `cancel(tag)` | Removes a tag's events, and returns them in order. |
| `cancel_instant()` | The same, for all the events that are pending now. This ends a stall. |
| `move(tag, time)` | Puts a tag's events at one time, and returns how many there are. |
| `shift(tag, ticks)` | Makes each of them later, or earlier if `ticks` is negative. |
| `stats()` | Gives `bucket_width`, `bucket_sizes`, `stale_entries`, `resizes` and `retunes`. It can be printed, and has `bucket_count()`, `empty_buckets()` and `fullest_bucket()`. |

An `Event<T>` has `time`, `round`, `phase`, `arrival`, `tag` and `value`. A time in the past fails
with `BadTime.in_past`, and one that doesn't fit in an Int with `BadTime.out_of_range`. A call that
fails changes nothing. `T` has to be copyable, but values are only copied to report a stall.

## Speed
`schedule` and `pop` typically take constant time, averaged over the resizes. When events crowd into
one bucket, they take logarithmic time. Canceling, moving or shifting costs about as much as sorting
the group. The queue keeps room for the most events that it has ever held.

bench/main.stet times seven loads (`stet build bench/main.stet -o tmp/bench && tmp/bench`). On one
machine, popping an event and scheduling another took about 60 ns with a thousand events pending,
and 200 to 300 ns with a million.

## What's proved
These hold after any calls and any resizing. The proofs are about calls that return, and are checked
for the types of value that this project uses, such as Int.
- `pop` and `peek` give the pending event that's first by time, round, phase and arrival, and give
  none only if nothing is pending. Each popped event is later in that order than the one before it.
- Scheduling adds just that event, and popping removes just that one.
- Scheduling, moving or shifting is refused exactly when a time would be in the past or overflow, and
  then nothing changes. The clock never runs backward.
- A new event takes the first round in which it follows the last event popped.
- `pop` stalls exactly when the next event is beyond the limit of rounds. It then changes nothing, and
  lists all the events that are pending at that instant, and no others.
- `cancel` and `cancel_instant` remove all the events that they should, and no others.
- For each of a tag's events, `move` and `shift` leave one at the new time with the same value and
  phase. They don't change the number of events, or touch any without that tag.

## What's only tested
Tests compare every call with a plain list, over runs that resize the ring, and run each benchmark
load with a million events. They alone cover:
- what `cancel`, `cancel_instant`, `move` and `shift` return, the details in a failure, and the order
  of a stall's list
- that moved events keep their order, behind those that were already there
- `size`, `is_empty` and `stats`
- the choice of bucket count and width, and so the speed
- that calls end and don't panic. Indexes and sums that aren't proved are checked at run time.
