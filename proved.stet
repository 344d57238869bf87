// No call of the queue can panic, unless a count overflows (src/overflow.stet).
//
// The line is here, and not in calendar_queue.stet, because an importer's release would reject the
// guards in the calls that it inlines.
must only panic explicitly

import ./calendar_queue { CalendarQueue, Phase, Tag }

// However many events leave while a tag is paused, none of them is the tag's. Each of those then
// comes back with its value, and with exactly the ticks that it had left.
pub fn waits_out_a_pause(edit queue: CalendarQueue<Int>, tag: Tag, pops: Size) {
  proved require not queue.is_paused(tag)
  claim if succeeds {
    every event in (old queue).group(tag) {
      any back in queue.pending() {
        (back.tag, back.value) == (event.tag, event.value)
          and back.time - queue.now() == event.time - (old queue).now()
      }
    }
  }

  queue.pause(tag)
  spec held = queue.held_events(tag)
  for _ in 0..pops {
    invariant queue.pause_count(tag) == 1 and queue.clock(tag) == (old queue).now()
    invariant identical(queue.held_events(tag), held)

    event = queue.pop()
    prove event?.tag != tag  // This is the first half of the rule, though no claim needs it.
  }

  queue.resume(tag)
}

// However far and however often the clock is set while a tag is paused, each of its events comes
// back with its value, and with exactly the ticks that it had left.
pub fn waits_out_any_advance(edit queue: CalendarQueue<Int>, tag: Tag, times: [Int]) {
  proved require queue.pause_count(tag) == 1
  claim if succeeds {
    every event in (old queue).held_events(tag) {
      any back in queue.pending() {
        (back.tag, back.value) == (event.tag, event.value)
          and back.time - queue.now() == event.time - (old queue).clock(tag)
      }
    }
  }

  for time in times {
    // Ticks left are a held event's time less its stopped clock, and neither of those moves.
    invariant queue.pause_count(tag) == 1 and queue.clock(tag) == (old queue).clock(tag)

    // Nor does anything else about the events change.
    invariant identical(queue.held_events(tag), (old queue).held_events(tag))

    queue.advance_to(time)
  }

  queue.resume(tag)
}

// However many commands are scheduled for the end of a step, they're all in round 0, and none is a
// reaction. So they can't stall the queue.
pub fn starts_fresh(edit queue: CalendarQueue<Int>, time: Int, phases: [Phase]) {
  proved require time > queue.now() and every event in queue.pending() { event.time >= time }
  claim succeeds

  queue.advance_to(time)
  for phase in phases {
    invariant queue.last_rank() == (time, 0, -1, -1)
    invariant every event in queue.pending() { event.round == 0 and not queue.is_reaction(event) }

    queue.schedule(time, 0, phase)
  }

  _ = queue.pop()
}
