import random
import ./layouts
import ./tickets { ticket_at }

// A ring with its store. The ring files slots, and a ticket is just how a test writes an event.
type Rig { ring: Ring, store: Store<Int> }

fn Rig.new(layout: Layout = tuning.smallest_layout) -> Rig {
  Rig { ring: Ring(0, layout), store: Store<Int>() }
}

fn Rig.add(edit self, ticket: Ticket) {
  Ticket { time, round, phase, arrival, .. } = ticket

  // The tag keeps ties from forming crowds, which the ring doesn't see.
  slot = @store.insert_in_group(1, Event { time, round, phase, arrival, tag: 1, value: 0 })
  @ring.add(edit @store, slot, time)
}

fn Rig.pop(edit self) -> Ticket {
  event = @ring.pop(edit @store, 1) else panic("the ring has events")
  ticket_at(event.time, event.arrival)
}

type Step = add_near(i8) | add_anywhere(Int) | remove_first
type SmallExponent = Int where 0 <= it <= 4

// This includes rings that are smaller than any that the queue chooses, or that the proofs cover.
test "events leave in order, whatever the layout" (
  width_bits: layouts.Exponent,
  count_bits: SmallExponent,
  steps: List<Step>,
) {
  var rig = Rig(Layout { width_bits, count_bits }), model = List<Ticket>()
  for arrival, step in steps {
    match step {
      :add_near(time) => add_to_both(edit rig, edit model, ticket_at(time, arrival))
      :add_anywhere(time) => add_to_both(edit rig, edit model, ticket_at(time, arrival))
      :remove_first => if not model.is_empty() { remove_from_both(edit rig, edit model) }
    }

    expect rig.ring.size() == model.size
  }

  while not model.is_empty() { remove_from_both(edit rig, edit model) }
  expect rig.ring.first == no_slot
}

fn add_to_both(edit rig: Rig, edit model: List<Ticket>, ticket: Ticket) {
  rig.add(ticket)
  model.push(ticket)
  model.sort_by(each => each.time)
}

fn remove_from_both(edit rig: Rig, edit model: List<Ticket>) { expect rig.pop() == model.remove(0) }

test "the search crosses all of time without visiting each year" {
  var rig = Rig(Layout { width_bits: 0, count_bits: 2 })
  times = [Int.min_value(), -1, 0, Int.max_value() - 1, Int.max_value()]
  for time in times { rig.add(ticket_at(time)) }
  for time in times { expect rig.pop() == ticket_at(time) }
}

test "the ring grows and shrinks with its events, which stay in order" {
  var rng = random.new(1), rig = Rig()
  spread = each(1, 50, 1 << 20, 1 << 60)
  all = List.filled_by(5000, arrival => ticket_at(rng.below(spread) - spread / 2, arrival))
  for ticket in all { rig.add(ticket) }
  expect 5000 / 8 <= rig.ring.buckets.size <= 5000

  for ticket in all.sorted_by(ticket => ticket.time) { expect rig.pop() == ticket }

  expect rig.ring.size() == 0 and rig.ring.buckets.size == 8
}

// Moves the first event to a later time, again and again. The events end up about `gap` apart.
fn churn(edit rig: Rig, gap: Int, steps: Int) {
  var rng = random.new(2)
  for _ in 0..steps {
    first = rig.pop()
    rig.add(Ticket { ..first, time: first.time + rng.below(2 * gap * rig.ring.size()) })
  }
}

fn rig_of(size: Size, gap: Int) -> Rig {
  var rig = Rig()
  for arrival in 0..size { rig.add(ticket_at(arrival * gap, arrival)) }
  rig
}

test "days that are too short are lengthened" {
  var rig = rig_of(1000, 1)
  churn(edit rig, 1_000_000, 10_000)
  expect 8_000_000 <= rig.ring.layout.width() <= 128_000_000
}

test "days that are too long are shortened" {
  var rig = Rig(Layout { width_bits: 40, count_bits: 7 })
  for arrival in 0..1000 { rig.add(ticket_at(arrival * 10, arrival)) }
  churn(edit rig, 10, 10_000)
  expect 80 <= rig.ring.layout.width() <= 1280 and rig.ring.retunes == 1
}

test "a steady load leaves the layout alone" {
  var rig = rig_of(1000, 100)
  churn(edit rig, 100, 10_000)
  settled = (rig.ring.resizes, rig.ring.retunes)
  churn(edit rig, 100, 30_000)
  expect (rig.ring.resizes, rig.ring.retunes) == settled
}

test "slots return to the buckets after today has jumped ahead of them" {
  var rig = rig_of(1000, 100)
  churn(edit rig, 100, 10_000)
  var ahead = Rig(rig.ring.layout)
  ahead.add(ticket_at(1 << 50))
  for arrival in 0..1000 { ahead.add(ticket_at(arrival * 100, arrival)) }
  expect ahead.ring.week.start == 1 << 50
  churn(edit ahead, 100, 10_000)
  expect ahead.ring.week.start < 1 << 30
}

test "a ring with two events far apart isn't rebuilt for each" {
  var rig = rig_of(2, 1_000_000)
  churn(edit rig, 1_000_000, 100)
  expect rig.ring.layout.width() >= 1_000_000 and rig.ring.reviews.departed_at_start < 10
}
