// No call of the queue can panic, unless a count runs out of room (src/room.stet).
//
// The line is here, and not in calendar_queue.stet, because an importer's release would reject the
// guards in the calls that it inlines.
must only panic explicitly

import ./calendar_queue { CalendarQueue, Tag }

// However many events leave while a tag is paused, none of them is the tag's. Each of those then
// comes back with its value, and with exactly the ticks that it had left.
pub fn waits_out_a_pause(edit queue: CalendarQueue<Int>, tag: Tag, pops: Size) {
  proved require not queue.is_paused(tag)
  claim if succeeds {
    every event in (old queue).group(tag) {
      any back in queue.pending() {
        (back.tag, back.value) == (event.tag, event.value)
          and back.time - queue.now() == event.time - (old queue).now()
      }
    }
  }

  queue.pause(tag)
  spec held = queue.held_events(tag)
  for _ in 0..pops {
    invariant queue.pause_count(tag) == 1 and queue.clock(tag) == (old queue).now()
    invariant identical(queue.held_events(tag), held)

    event = queue.pop()
    prove event?.tag != tag  // This is the first half of the rule, though no claim needs it.
  }

  queue.resume(tag)
}
