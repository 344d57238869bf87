# calendar_queue

This package is an event queue for simulations that are written in Stet. You schedule events for
future times, and it always gives you the earliest and moves its clock there. You can also cancel,
move or pause the events that share a tag.

Events leave in exactly the order of **time, round, phase and arrival**, and a loop that never
advances time is stopped and reported. To stay quick with millions of events, the queue files them in
a ring of buckets, like days on a calendar, and adjusts the number and width of the buckets by itself.

## A first simulation
Make a project, and add the package to it.

```sh
stet new my_simulation tool empty
cd my_simulation
stet add PATH_TO_THIS_FOLDER sim/calendar_queue
```

Put this in src/main.stet, and run it with `stet run src/main.stet`.

```stet
import sim/calendar_queue { CalendarQueue }

fn main() {
  var queue = CalendarQueue<Text>()
  queue.schedule(10, "report", phase: 2)
  queue.schedule(10, "request")
  queue.schedule(50, "timeout", tag: 7)

  while queue.pop() is some(event) {
    Console.print("{event.time}: {event.value}")
    if event.value == "request" { queue.schedule_after(0, "reply", phase: 1) }
    if event.value == "reply" { queue.cancel(7) }
  }
}
```

It prints three lines.

```text
10: request
10: reply
10: report
```

The request, the reply and the report all happen at time 10, in the order of their phases. The reply
cancels tag 7, so the timeout never leaves the queue. demo/main.stet is a longer example, in which
trains are delayed and withdrawn, and the simulation recovers from a loop.

## Time, phases and rounds
Time is any Int, in a unit that you choose. An instant runs its phases, from 0 up to 65,535, and
that's one round. An event for a later time starts in round 0. An event for the present instant joins
the running round if its phase is higher than that of the last event popped, and otherwise waits for
the next round. So a reaction always follows its cause. Until an instant's first event leaves, all
that come to it go in round 0.

## Stalls
An instant has two limits, which stop a loop however it multiplies its events.
- It may run `round_limit` rounds, 1,000 by default.
- It may have `reaction_limit` reactions waiting at once, 10,000,000 by default. A *reaction* is a
  pending event that was scheduled, moved or shifted to the present instant, even from that instant,
  after its first event left. Events that were booked before then don't count.

If the next event needs another round, or more reactions are waiting, `pop` fails with `Stalled`. Its
`circulating` lists all of the instant's pending events, and its `passed` is `:rounds(limit)` or
`:reactions(limit)`, the former if both apply. `pop` keeps failing until you cancel or put off enough
events. Other calls still work, though `advance_to` can't pass those events. If an instant really
needs more, raise the limit.

A stall at the default limit of reactions takes 0.5 to 3 GB of memory. These are the peaks with Int
values, including the 400 MB list. Larger values take more, and the list has a copy of each.

| The 10,000,001 reactions | Peak memory |
|-|-|
| Untagged, in one phase | 0.5 GB |
| Untagged, scattered over all phases | 1.6 GB |
| All with one tag, or each with its own that counts up | 2.0 GB |
| Each with its own tag, scattered like hashes | 2.5 GB |
| With a few to each tag, which is worst at two | 3.0 GB |

`cancel_instant` then returns another such list. Neither limit counts the events that a loop books
for later times, or for a paused tag.

## Pausing
`pause(tag)` stops one tag's clock while the rest of the simulation goes on. Here a machine breaks
down, and its work waits for the repair.

```stet
import sim/calendar_queue { CalendarQueue }

const machine = 1

fn main() {
  var queue = CalendarQueue<Text>()
  queue.schedule(30, "finish", tag: machine)
  queue.schedule(10, "down")
  queue.schedule(12, "order")

  while queue.pop() is some(event) {
    Console.print("{event.time}: {event.value}")
    if event.value == "down" {
      queue.pause(machine)
      queue.schedule_after(40, "repaired")  // This has no tag, or it would be held too.
    }

    if event.value == "order" { queue.schedule_after(5, "setup", tag: machine) }
    if event.value == "repaired" { queue.resume(machine) }
  }
}
```

This prints `10: down`, `12: order`, `50: repaired`, `55: setup` and `70: finish`.
- A paused tag's events are *held*, and each keeps its *ticks left*. They aren't pending, so `pop`,
  `peek`, `size`, `is_empty`, `stats`, `cancel_instant` and stalls leave them out. If the queue runs
  dry, `paused_tags()` and `held()` say what's stuck.
- A held event shows round 0, and its time on the stopped clock, which is the time of the pause plus
  its ticks left. Held events are in order of time, phase and arrival.
- `schedule` and `move` still take a time on the running clock, and leave the events held with that
  time minus now as their ticks left. `shift` adds to the ticks left, and is refused by the stopped
  clock. `cancel` removes held events too.
- Pauses nest, and each needs its own `resume`. Nothing else ends one, even if the tag has no events.
- The last `resume` schedules the held events again in order, each for now plus its ticks left. Like
  moved events, they get new arrivals and rounds, and can be reactions. It fails with
  `BadTime.out_of_range` if a time wouldn't fit.

## Running in steps
`advance_to(time)` sets the clock without popping anything. Here each step pops what's due before its
end, sets the clock to that end, and then applies its commands.

```stet
import sim/calendar_queue { CalendarQueue }

const machine = 1

fn main() {
  var queue = CalendarQueue<Text>()
  queue.schedule(10, "start")
  queue.schedule(100, "finish", tag: machine)

  for end in 60..=360 by 60 {
    while queue.peek() is some(next) and next.time < end {
      if queue.pop() is some(event) { Console.print("{event.time}: {event.value}") }
    }

    queue.advance_to(end)
    if end == 60 {
      queue.pause(machine)  // "finish" is held with 40 ticks left.
      queue.schedule_after(5, "inspect")
    }

    if end == 300 { queue.resume(machine) }
  }
}
```

This prints `10: start`, `65: inspect` and `340: finish`.
- Every call that counts from now counts from the new time, and earlier times are in the past. No
  event's time changes, and stopped clocks stay where they are.
- The new instant starts fresh. Until an event leaves, whatever comes to it goes in round 0 and is no
  reaction.
- The clock can reach the next event's time, but can't pass it. That fails with `EventDue`, which has
  the `time` that you asked for and the time that the event is `due`. Held events don't count.
- Advancing to now changes nothing, so it can't hide a loop. That's why the example has `<`, and
  leaves the events at `end` for the next step. With `<=` they would run first, and once one has,
  whatever the commands schedule for `end` is a reaction.

## Calls
| Call | What it does |
|-|-|
| `CalendarQueue<T>(start: 0, round_limit: 1000, reaction_limit: 10_000_000)` | Makes an empty queue. The arguments are optional. Each limit is at least 1, and can be read as a field. |
| `schedule(time, value, phase: 0, tag: none)` | Adds an event. A tag is any Int, and events may share it. |
| `schedule_after(delay, value, phase: 0, tag: none)` | The same, counting from now. |
| `pop()` | Removes the next event and advances the clock, or returns none. |
| `peek()` | Returns the next event, and leaves the clock alone. |
| `advance_to(time)` | Sets the clock forward, as far as the next event's time. |
| `now()`, `size()`, `is_empty()` | Give the clock and the number of pending events. |
| `cancel(tag)` | Removes a tag's events, and returns them in order. |
| `cancel_instant()` | The same, for all the events that are pending now. This ends a stall. |
| `move(tag, time)` | Puts a tag's events at one time, and returns how many there are. |
| `shift(tag, ticks)` | Makes each of them later, or earlier if `ticks` is negative. |
| `pause(tag)` | Stops a tag's clock, and returns how many events it has. |
| `resume(tag)` | Ends one pause, if there is one, and returns how many events came back. |
| `events_of(tag)` | Gives copies of a tag's events in order, whether pending or held. |
| `paused_since(tag)` | Gives the time on a tag's stopped clock, or none. |
| `paused_tags()`, `held()` | Give the paused tags, lowest first, and the number of held events. |
| `stats()` | Gives `bucket_width`, `bucket_sizes`, `stale_entries`, `resizes` and `retunes`. It can be printed, and has `bucket_count()`, `empty_buckets()` and `fullest_bucket()`. |

An `Event<T>` has `time`, `round`, `phase`, `arrival`, `tag` and `value`. A time in the past fails
with `BadTime.in_past`, and one that doesn't fit in an Int with `BadTime.out_of_range`. A call that
fails changes nothing. `T` has to be copyable, as a function is, but values are only copied to
report a stall and by `events_of`.

## Speed
`schedule` and `pop` typically take constant time, averaged over the resizes. When many events fall
very close together without tying, or tie and have tags, they take logarithmic time. Canceling,
moving or shifting costs about as much as sorting the group. It's quickest for a tag with one event,
such as a timer, that's put off to a later time, and above all if tags count up from 0. Reporting a
stall costs about as much as sorting its list. `advance_to` takes constant time, however far it goes.

Pausing, resuming or listing a group also costs about as much as sorting it, though a timer has no
shortcut there. Scheduling for a paused tag takes constant time on average, and so does a pause inside
another. Other calls never read the held events.

Later events that you don't touch can make `schedule` and `pop` several times slower, but no worse,
however they're spread over times, phases and tags. That's over a long run, since a single call may
refile every event.

bench/simulate.stet runs two whole simulations for 20 million pops, as in
`stet build bench/simulate.stet -o tmp/simulate && tmp/simulate network 1000000`. These times are
from a shared machine, where they vary by half, and include the simulation's own work.

| Simulation | Events pending | Time for each pop | Peak memory |
|-|-|-|-|
| A network with timeouts | 1,000,000 | 95 ns | 74 MB |
| | 1,000 | 55 ns | 0.6 MB |
| A clocked circuit | 1,000,000 | 32 ns | 12 MB |
| | 1,000 | 32 ns | 0.4 MB |

bench/main.stet times seven other loads, including those that defeat a classic calendar queue.

## Memory
The queue's memory is bounded by the most events and paused tags that it has had at once, however
many have left. It gives most of that back once it's much smaller. These are its peaks with Int
values, in an optimized build. The ranges are mostly from tables that grow by doubling, so plan for
the top of each.

| The events | Bytes for each, beside its value |
|-|-|
| Untagged | 40 to 50 |
| Untagged, in long ties that fill up to 1,000 at a time | 3 to 4 |
| Each with its own tag, such as timers, if tags count up from 0 | 55 to 110 |
| Five or more to a tag | 55 to 200 |
| Two to four to a tag, or each with its own that's scattered like a hash | 110 to 270 |
| Held | 32 to 80, and about 70 for each paused tag |

A *tie* is the events with one time, round and phase. Its events are only that small if there are
hundreds, none has a tag, and each arrives within 65,535 arrivals of the one before. The queue can
also be filling only 1,024 ties at once. So 10 million events at random times below 1,000 take under
4 bytes each, but at times below 10,000 they take 40.

Spare room is kept for whole events, so large values take more. Allow six times the size of the most
values that you have pending at once, and 40 MB on top. For example, 4,000 untagged values took 37 MB
when each was 256 bytes, and 87 MB when each was 4,096 bytes. Those peaks don't grow as the run goes
on. They're for a program that imports only this package, and one that also uses `unix` and `exec`
may not need the 40 MB.

## How it works
Start with src/calendar.stet. Each event has a slot in the *store*, where a tag's *home* slot is found
by hashing. The *ring* links slots into one bucket for each day. The days that come next make a
*week*, which is cut into minutes so short that most have one event or none. Untagged events that tie
line up in a *crowd* behind the first of them, which alone needs a slot. Held events are kept
apart, in a list for each paused tag (src/pauses.stet).

Claims and `ProofOnly` values cost nothing at run time. The terms that they use are in the files that
end in _rules, and src/chains.stet describes the linked lists. test/README.md says where each kind of
test belongs, and how to run it.

## What's proved
These hold for any run of calls, at any size and through any resizing. The claims are in
calendar_queue.stet and proved.stet.
- **Order.** `pop` and `peek` give the pending event that's first by time, round, phase and arrival,
  and give none only if the queue is empty. Each event that leaves comes after the one before, so the
  clock never runs backward. Only `pop` and `advance_to` move it.
- **Nothing is lost or repeated.** Scheduling adds just that event, as the latest to arrive, and
  popping removes just that one. `size()` counts the pending events, and `held()` the held ones.
- **Reactions.** A pending event that's new, moved, shifted or resumed is a reaction exactly if it's
  for the present instant and an event of that instant has left. No call changes whether any other
  pending event is one, and an instant begins with none, however many events were booked for it.
- **Rounds.** A reaction joins the running round if its phase is higher than that of the last event
  popped, and otherwise the next round. Any other event goes in round 0.
- **Stalls.** `pop` stalls exactly when the next event is beyond the limit of rounds, or more reactions
  are pending than their limit. It then names that limit, or the one of rounds if both were passed,
  and lists that instant's pending events, in order. `cancel_instant` ends any stall, but doesn't
  give the instant its rounds back.
- **Canceling.** `cancel` and `cancel_instant` remove the events that they should and no others, and
  return them in order.
- **Moving.** `move` and `shift` put each of a tag's events at its new time, touch no other event,
  and return how many the tag has. The events keep their values and phases. They arrive anew in their
  old order, so they go behind any that they now tie with.
- **Pausing.** `pause` holds all of a tag's events and no others, each with its ticks left and its
  arrival. No event is pending, or leaves, while its tag is paused. A stopped clock doesn't move, and
  each pause takes one `resume`. Only a call that names the tag changes its held events, and
  scheduling, moving or shifting gives them just the ticks left that were asked for.
- **Resuming.** The last `resume` makes each held event pending once, with its value, phase and tag
  and exactly the ticks that it had left. They arrive anew in their order, and no other event changes.
- **Setting the clock.** `advance_to` makes `now` that time, and changes no event and no stopped clock.
  So a held event keeps its ticks left. A later instant starts like a new queue's, with all its events
  in round 0 and no reactions. Advancing to now changes nothing. The call is refused exactly when the
  time is in the past or an event is pending before it, and an `EventDue` gives the next event's time.
- **Looking.** `events_of` gives just a tag's events, in order. `paused_since` gives its stopped
  clock, and `paused_tags` just the paused tags, lowest first.
- **Refusals.** Scheduling, moving, shifting or resuming is refused exactly when a time would be in
  the past or overflow. A call that fails changes nothing, and nor does a shift of 0, or resuming a
  tag that isn't paused.
- **No panics.** Every index, sum and conversion in the package is safe, unless one of its counts
  passes 2^63 or it needs more than 2^44 slots.

The proofs have three limits.
- They're about calls that end. They say nothing of speed or memory, so a loop could use up the memory
  before it reaches a limit.
- They assume the claims of Stet's standard library, and don't rule out a panic inside it, as when
  a Map would have 2^32 entries.
- They're checked for the types of value that this project uses, which include Int, Text, a record,
  an array and a function.

Your own claims can use `queue.pending()`, which lists the pending events in order, along with
`is_pending(event)`, `is_reaction(event)`, `reaction_count()`, `last_rank()` and `rank(event)`. For a
tag, there are `is_paused`, `pause_count`, `clock`, `held_events` and `group`, which lists its events
of either kind. A claim that a tagged event becomes pending needs to know that its tag isn't paused.
Even if you have no claims, Stet proves the package again for your type of value when you prove or
release your program. That can take several minutes for each type, the first time. Running, testing
and building don't wait for it.

## What's only tested
No proof covers the following, so each is known only for the runs that were tried.
- **Every call ends.** Tests compare long mixtures of calls with a slow, plain queue, at sizes up to
  1.6 million events.
- **The defaults and the messages are as given here.** That covers both default limits and the wording
  of each failure. Loops that multiply are run all the way to the default limit of reactions.
- **A refusal gives the right reason.** It's proved when a call fails with a `BadTime`. Whether that's
  `in_past` or `out_of_range`, and the times that it gives, are only tested.
- **The numbers in `stats` are right.** Tests count the events in each bucket another way, and check
  the other numbers on a few loads.
- **The queue is as quick as described.** Tests time the same calls with and without later events,
  held events or an awkward spacing, and fail if that makes them many times slower. The times in the
  table above were measured by hand.
- **Memory follows the most events at once.** Tests check the peaks of many random loads. They also
  check the figures for two events to a tag, for too many ties at once, for the largest stall and for
  large values. The other figures were measured by hand.
- **Your program can be released.** That's tested for two programs whose values are functions.
