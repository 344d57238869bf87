import random
import ./layouts
import ./tickets { ticket_at }

type Step = add_near(i8) | add_anywhere(Int) | remove_first
type SmallExponent = Int where 0 <= it <= 4

test "tickets leave in order, whatever the layout" (
  width_bits: layouts.Exponent,
  count_bits: SmallExponent,
  steps: List<Step>,
) {
  var ring = Ring(Layout { width_bits, count_bits }), model = List<Ticket>()
  for arrival, step in steps {
    match step {
      :add_near(time) => add_to_both(edit ring, edit model, ticket_at(time, arrival))
      :add_anywhere(time) => add_to_both(edit ring, edit model, ticket_at(time, arrival))
      :remove_first => if not model.is_empty() { remove_from_both(edit ring, edit model) }
    }

    expect ring.size == model.size
  }

  while not model.is_empty() { remove_from_both(edit ring, edit model) }
  expect ring.first() is none
}

fn add_to_both(edit ring: Ring, edit model: List<Ticket>, ticket: Ticket) {
  ring.add(ticket)
  model.push(ticket)
  model.sort_by(each => each.time)
}

fn remove_from_both(edit ring: Ring, edit model: List<Ticket>) {
  expect ring.first() == model.remove(0)
  ring.remove_first()
}

test "the search crosses all of time without visiting each year" {
  var ring = Ring(Layout { width_bits: 0, count_bits: 2 })
  times = [Int.min_value(), -1, 0, Int.max_value() - 1, Int.max_value()]
  for time in times { ring.add(ticket_at(time)) }
  for time in times {
    expect ring.first() == ticket_at(time)
    ring.remove_first()
  }
}

test "the ring grows and shrinks with its tickets, which stay in order" {
  var rng = random.new(1), ring = Ring()
  spread = each(1, 50, 1 << 20, 1 << 60)
  all = List.filled_by(5000, arrival => ticket_at(rng.below(spread) - spread / 2, arrival))
  for ticket in all { ring.add(ticket) }
  expect 5000 / 16 <= ring.buckets.size <= 5000 / 2

  for ticket in all.sorted_by(ticket => ticket.time) {
    expect ring.first() == ticket
    ring.remove_first()
  }

  expect ring.size == 0 and ring.buckets.size == 8
}

// Moves the first ticket to a later time, again and again. The tickets end up about `gap` apart.
fn hold(edit ring: Ring, gap: Int, steps: Int) {
  var rng = random.new(2)
  for _ in 0..steps {
    first = ring.first() else panic("the ring has tickets")
    ring.remove_first()
    ring.add(Ticket { ..first, time: first.time + rng.below(2 * gap * ring.size) })
  }
}

fn ring_of(size: Size, gap: Int) -> Ring {
  var ring = Ring()
  for arrival in 0..size { ring.add(ticket_at(arrival * gap, arrival)) }
  ring
}

test "days that are too short are lengthened" {
  var ring = ring_of(1000, 1)
  hold(edit ring, 1_000_000, 10_000)
  expect 8_000_000 <= ring.layout.width() <= 128_000_000
}

test "days that are too long are shortened" {
  var ring = Ring(Layout { width_bits: 40, count_bits: 7 })
  for arrival in 0..1000 { ring.add(ticket_at(arrival, arrival)) }
  hold(edit ring, 10, 10_000)
  expect 80 <= ring.layout.width() <= 1280 and ring.retunes == 1
}

test "a steady load leaves the layout alone" {
  var ring = ring_of(1000, 100)
  hold(edit ring, 100, 10_000)
  settled = (ring.resizes, ring.retunes)
  hold(edit ring, 100, 30_000)
  expect (ring.resizes, ring.retunes) == settled
}

test "tickets return to the buckets after today has jumped ahead of them" {
  var ring = ring_of(1000, 100)
  hold(edit ring, 100, 10_000)
  var ahead = Ring(ring.layout)
  ahead.add(ticket_at(1 << 50))
  for arrival in 0..1000 { ahead.add(ticket_at(arrival * 100, arrival)) }
  expect ahead.agenda.size() == 1001
  hold(edit ahead, 100, 10_000)
  expect ahead.agenda.size() < 100
}
