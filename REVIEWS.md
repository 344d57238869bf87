# Reviews

## 2027-01-08, of cef0e2d
One bug, in the use of memory, and two figures in README.md that don't hold. I saw no wrong answer,
lost event or panic.

### Bug: memory grows with the events that have already left
Each machine has two standing events under its tag. The machines then work through a batch each, in
turn, so at most 30,000 events are ever pending.

```stet
import calendar_queue { CalendarQueue }

fn main() {
  var queue = CalendarQueue<Int>()
  for machine in 0..10_000 {
    queue.schedule(1_000_000_000 + machine, 0, tag: machine)
    queue.schedule(2_000_000_000 + machine, 0, tag: machine)
  }

  for machine in 0..10_000 {
    for job in 1..=10_000 { queue.schedule_after(job, job, tag: machine) }
    for _ in 0..10_000 { _ = queue.pop() }
  }
}
```

- **Right answer:** about 5 MB throughout. README.md gives 100 to 130 bytes for an event with a shared
  tag, and says that the queue gives most of its memory back. If the standing events have the tag
  `10_000 + machine` instead, the same run does stay at 6 MB.
- **What it did:** resident memory rose steadily, to 653 MB after 2,500 batches and **2,622 MB** at the
  end, with 20,000 events pending and none held or stale. A million more pops of untagged events gave
  none of it back, though emptying the queue did. Batches of 1,000 reach 175 MB.

### Figures in README.md that don't hold
- "A stall at the default limit of reactions takes 0.5 to 2.4 GB." Answer each pop with two Int events
  for now, and give the nth the tag `n / 2`. The peak was 2.8 GB.
- An untagged event that ties with many others "takes about 2" bytes beside its value. Schedule 10
  million Int events at random times below 10,000, so that each ties with about 1,000. They took 481 MB,
  or 40 bytes beside each value. With times below 500 they took 111 MB, as README.md says.

### For the owner to decide
README.md or NOTES.md names each of these gaps. They work as described, but could hurt.
- **Commands can still count as reactions.** With both limits at 1, schedule a at 60, pop it, advance
  to 60, and schedule b and c for now. The next `pop` stalls. A step that pops "what's due", as the
  ticket puts it, meets this whenever an event falls exactly on its end, and `advance_to` gives no sign.
- **No limit bounds what a loop books for later.** A doubling loop that also books four later events
  with one tag at each pop leaves 40 million of them, and 2.7 GB in use, when it stalls. If that tag is
  paused, it's 1.7 GB. One that books many more could run out of memory before it's reported.
- **A wide loop that doesn't multiply is slow to be stopped.** At the default limits, a million events
  that each repeat for now stalled after 19 s, and 100,000 with their own tags after 28 s.

### What I tried
- 7.6 million random calls in 1,500 runs, against a new model in Python. They used every call, `Text?`
  values, many ties, small limits, colliding tags and both ends of Int, and had 394,000 stalls. Every
  event, count, failure text and bucket size agreed.
- 6,700 timed loads, each a random cycle of calls repeated over a backlog that began at 100,000 events,
  with varied spacing and tags. The slowest took 1.3 s, for 400,000 calls and filling and draining.
- Memory, after draining a million events in 40 ways, and at stalls.
- An importing project whose values hold a NaN, a List and a Map. It ran and released, also under
  `must only panic explicitly`. Its first release took 4.5 minutes on four busy cores.
