// Two whole simulations, written as a user of the package would write them. Each returns a checksum
// of every event that it popped, so that two builds can be compared.
import calendar_queue { CalendarQueue, Event, Phase }
import random

data Message { kind: Int, connection: Int, sequence: Int }

const packet = 0
const reply = 1
const timeout = 2
const errand = 3

const reply_phase: Phase = 1
const timeout_phase: Phase = 9

// Half of the events are packets that each schedule the next, and half are timeouts, one for each
// connection. A quarter of the packets cause a reply, which resets the connection's timeout. Ten
// errands share a tag, and are shifted now and then.
pub fn network(size: Size, pops: Size) -> u64 {
  var rng = random.new(1), queue = CalendarQueue<Message>(), checksum: u64 = 0
  connections = max(size / 2, 1)
  errand_tag = connections
  for connection in 0..connections {
    queue.schedule(packet_delay(edit rng), Message { kind: packet, connection, sequence: 0 })
    set_timeout(edit queue, edit rng, connection)
  }

  for sequence in 0..10 {
    message = Message { kind: errand, connection: 0, sequence }
    queue.schedule(timeout_delay(edit rng), message, tag: errand_tag)
  }

  for step in 1..=pops {
    event = next_event(edit queue)
    message = event.value
    checksum = add_to(checksum, event, message.connection + message.sequence)
    if message.kind == packet {
      next = Message { kind: packet, connection: rng.below(connections), sequence: step }
      queue.schedule_after(packet_delay(edit rng), next)
      if rng.below(4) == 0 {
        queue.schedule_after(0, Message { ..message, kind: reply }, reply_phase)
      }
    } else if message.kind == reply {
      if rng.below(2) == 0 {
        queue.move(message.connection, queue.now() + timeout_delay(edit rng))
      } else {
        queue.cancel(message.connection)
        set_timeout(edit queue, edit rng, message.connection)
      }
    } else if message.kind == timeout {
      set_timeout(edit queue, edit rng, message.connection)
    } else {
      queue.schedule_after(timeout_delay(edit rng), message, tag: errand_tag)
    }

    if step % 1000 == 0 { queue.shift(errand_tag, 1 + rng.below(100_000)) }
  }

  checksum
}

fn packet_delay(edit rng: random.Rng) -> Int {
  percent = rng.below(100)
  limit = if percent < 80 { 2_000_000 } else if percent < 98 { 50_000_000 } else { 5_000_000_000 }
  1 + rng.below(limit)
}

fn timeout_delay(edit rng: random.Rng) -> Int { 195_000_000 + rng.below(10_000_000) }

fn set_timeout(edit queue: CalendarQueue<Message>, edit rng: random.Rng, connection: Int) {
  message = Message { kind: timeout, connection, sequence: 0 }
  queue.schedule_after(timeout_delay(edit rng), message, timeout_phase, tag: connection)
}

// Each event causes one more, in one of four phases. Half are for the same instant, and half for
// one of the next eight edges of a clock.
pub fn circuit(size: Size, pops: Size) -> u64 {
  var rng = random.new(2), queue = CalendarQueue<Int>(), checksum: u64 = 0
  for gate in 0..size {
    queue.schedule(edge_delay(edit rng), gate, Phase(rng.below(4)))
  }

  for _ in 0..pops {
    event = next_event(edit queue)
    checksum = add_to(checksum, event, event.value)
    delay = if rng.below(2) == 0 { 0 } else { edge_delay(edit rng) }
    queue.schedule_after(delay, event.value, Phase(rng.below(4)))
  }

  checksum
}

fn edge_delay(edit rng: random.Rng) -> Int { 10 * (1 + rng.below(8)) }

fn next_event<T: Owned + Copy>(edit queue: CalendarQueue<T>) -> Event<T> {
  (queue.pop() catch _ { panic("the simulation stalled") }) else panic("an event was lost")
}

fn add_to<T: Owned>(checksum: u64, event: Event<T>, contents: Int) -> u64 {
  sum = event.time +% event.arrival +% Int(event.round) +% Int(event.phase) +% contents
  checksum *% 31 +% u64.wrap(sum)
}
