import ./layouts
import ./tickets { ticket_at }

type Step = add_near(i8) | add_anywhere(Int) | remove_first
type SmallExponent = Int where 0 <= it <= 4

test "tickets leave in order, whatever the layout" (
  width_bits: layouts.Exponent,
  count_bits: SmallExponent,
  steps: List<Step>,
) {
  var ring = Ring(Layout { width_bits, count_bits }), model = List<Ticket>()
  for arrival, step in steps {
    match step {
      :add_near(time) => add_to_both(edit ring, edit model, ticket_at(time, arrival))
      :add_anywhere(time) => add_to_both(edit ring, edit model, ticket_at(time, arrival))
      :remove_first => if not model.is_empty() { remove_from_both(edit ring, edit model) }
    }

    expect ring.size == model.size
  }

  while not model.is_empty() { remove_from_both(edit ring, edit model) }
  expect ring.first() is none
}

fn add_to_both(edit ring: Ring, edit model: List<Ticket>, ticket: Ticket) {
  ring.add(ticket)
  model.push(ticket)
  model.sort_by(each => each.time)
}

fn remove_from_both(edit ring: Ring, edit model: List<Ticket>) {
  expect ring.first() == model.remove(0)
  ring.remove_first()
}

test "the search crosses all of time without visiting each year" {
  var ring = Ring(Layout { width_bits: 0, count_bits: 2 })
  times = [Int.min_value(), -1, 0, Int.max_value() - 1, Int.max_value()]
  for time in times { ring.add(ticket_at(time)) }
  for time in times {
    expect ring.first() == ticket_at(time)
    ring.remove_first()
  }
}
