# Reviews

## 2027-01-08, of cef0e2d
One bug, in the use of memory, and two figures in README.md that don't hold. I saw no wrong answer,
lost event or panic.

### Bug: memory grows with the events that have already left
Each machine has two standing events under its tag. The machines then work through a batch each, in
turn, so at most 30,000 events are ever pending.

```stet
import calendar_queue { CalendarQueue }

fn main() {
  var queue = CalendarQueue<Int>()
  for machine in 0..10_000 {
    queue.schedule(1_000_000_000 + machine, 0, tag: machine)
    queue.schedule(2_000_000_000 + machine, 0, tag: machine)
  }

  for machine in 0..10_000 {
    for job in 1..=10_000 { queue.schedule_after(job, job, tag: machine) }
    for _ in 0..10_000 { _ = queue.pop() }
  }
}
```

- **Right answer:** about 5 MB throughout. README.md gives 100 to 130 bytes for an event with a shared
  tag, and says that the queue gives most of its memory back. If the standing events have the tag
  `10_000 + machine` instead, the same run does stay at 6 MB.
- **What it did:** resident memory rose steadily, to 653 MB after 2,500 batches and **2,622 MB** at the
  end, with 20,000 events pending and none held or stale. A million more pops of untagged events gave
  none of it back, though emptying the queue did. Batches of 1,000 reach 175 MB.

### Figures in README.md that don't hold
- "A stall at the default limit of reactions takes 0.5 to 2.4 GB." Answer each pop with two Int events
  for now, and give the nth the tag `n / 2`. The peak was 2.8 GB.
- An untagged event that ties with many others "takes about 2" bytes beside its value. Schedule 10
  million Int events at random times below 10,000, so that each ties with about 1,000. They took 481 MB,
  or 40 bytes beside each value. With times below 500 they took 111 MB, as README.md says.

### For the owner to decide
README.md or NOTES.md names each of these gaps. They work as described, but could hurt.
- **Commands can still count as reactions.** With both limits at 1, schedule a at 60, pop it, advance
  to 60, and schedule b and c for now. The next `pop` stalls. A step that pops "what's due", as the
  ticket puts it, meets this whenever an event falls exactly on its end, and `advance_to` gives no sign.
- **No limit bounds what a loop books for later.** A doubling loop that also books four later events
  with one tag at each pop leaves 40 million of them, and 2.7 GB in use, when it stalls. If that tag is
  paused, it's 1.7 GB. One that books many more could run out of memory before it's reported.
- **A wide loop that doesn't multiply is slow to be stopped.** At the default limits, a million events
  that each repeat for now stalled after 19 s, and 100,000 with their own tags after 28 s.

### What I tried
- 7.6 million random calls in 1,500 runs, against a new model in Python. They used every call, `Text?`
  values, many ties, small limits, colliding tags and both ends of Int, and had 394,000 stalls. Every
  event, count, failure text and bucket size agreed.
- 6,700 timed loads, each a random cycle of calls repeated over a backlog that began at 100,000 events,
  with varied spacing and tags. The slowest took 1.3 s, for 400,000 calls and filling and draining.
- Memory, after draining a million events in 40 ways, and at stalls.
- An importing project whose values hold a NaN, a List and a Map. It ran and released, also under
  `must only panic explicitly`. Its first release took 4.5 minutes on four busy cores.

## 2027-01-08, second review, of 757fb88
Three more bugs: a release that fails, a slow case and a second waste of memory. I saw no wrong answer,
lost event or panic. The code hasn't changed since the first review, so its findings still stand.

### Bug 1: a program whose events are functions can't be released if it shifts them
Add the package to a new project, as README.md says, and run `stet release` on this.

```stet
import sim/calendar_queue { CalendarQueue }

fn ring(time: Int) -> Text { "ring at {time}" }

fn main() {
  var queue = CalendarQueue<fn(Int) -> Text>()
  queue.schedule(10, ring, tag: 1)
  queue.shift(1, 5)
  while queue.pop() is some(event) { Console.print((event.value)(event.time)) }
}
```

- **Right answer:** a release. README.md only asks that `T` be copyable, a handler is a common value
  for an event, and `stet run` prints `ring at 15`.
- **What it did:** `release: FAILED: 3 claims aren't proved`, and built nothing. They're the package's
  own, at src/calendar_moves.stet:109 and 113 and src/pauses.stet:120. A longer program with
  `fn(Int) -> Int` failed at the same three, so it happened on both idle and busy cores. It does
  release without the `shift`, or with the function inside a record that also has a Text.

### Bug 2: some backlogs make a steady load 45 to 70 times slower
A million orders are due at two later times. Meanwhile 4 million short jobs run, and no order is
touched.

```stet
import calendar_queue { CalendarQueue }

const early = 526_000

fn main() {
  var queue = CalendarQueue<Int>()
  for order in 0..1_000_000 {
    due = if order < early { 5_000_000 } else { 10_000_000 }
    queue.schedule(due, order, phase: u16(order % 2), tag: order)
  }

  for _ in 0..200_000 {
    for job in 1..=20 { queue.schedule_after(job, job) }
    for _ in 0..20 { _ = queue.pop() }
  }
}
```

- **Right answer:** about 2 s, however the orders are split. README.md promises constant or logarithmic
  time for `schedule` and `pop`, and says that no backlog of later events makes calls much slower.
- **What it did:** it took **77 s** on idle cores. With twice the orders and steps, and `early` and the
  times doubled too, the steps took **170 s**, against 2.4 s with `early` at 600,000. The slow splits
  lie in bands, which are narrow at their worst:

| `early` | 300,000 | 500,000 | 510,000 | 520,000 | 526,000 | 530,000 | 640,000 |
|-|-|-|-|-|-|-|-|
| Seconds | 1.7 | 5.5 | 8.3 | 17 | 77 | 2.9 | 19 |

### Bug 3: 3,000 untagged events take 330 MB
Make a `CalendarQueue<[Int; 32]>`, whose values take 256 bytes. For each tick from 1 to 20,000, schedule
two events after 1,000 in phase 1, and then 1,000 events after 1. Then pop all that are due by that
tick. No event has a tag, and at most 3,000 are ever pending.
- **Right answer:** about 1 MB, by README.md's 32 bytes beside each value. With one later event at each
  tick in place of two, the same run does take 1 MB.
- **What it did:** it reached **330 MB** and stayed there. Unlike the first review's bug, this needs no
  tags, and stops growing: batches of 2,000 took no more.

### A figure in README.md that doesn't hold
With shared tags, it says to "expect 100 to 130 bytes" beside each value. Give each of 600,000 tags two
Int events, at random times below a billion. They took 272 MB, or about 220 bytes beside each value.

### What I tried
- Releases of importers with eleven other types of value, such as variants, a recursive type, an empty
  record, F64, `Int?`, a tuple and a Frozen. All passed, in 2 to 5 minutes. So did an importer's own
  claims about `pending()` and `last_rank()`.
- The same 3 million random calls with each of eleven types of value, including `Int??`, arrays and
  other queues. Five of them kept going back to copies of the queue. All gave the same answers, and so
  did a tenth of the calls under JavaScript. This compared them with each other, and not with a model.
- Timings, while changing only the split of a backlog, the stride of a million tags, or the values from
  1 byte to 1 MB. Only the first mattered much.
- Memory, while up to 12 million events dwindled and were canceled and booked again. Most came back.
  The figures for held events and paused tags held too.
- README.md's three examples, in an importing project. Each prints what it says.
