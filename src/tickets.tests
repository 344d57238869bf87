// Returns a ticket for tests in which only time and arrival matter.
pub fn ticket_at(time: Int, arrival: Size = 0) -> Ticket {
  Ticket { time, round: 0, phase: 0, arrival, slot: arrival }
}

// With only two values for each field, every kind of tie comes up.
fn any_ticket() -> Ticket {
  Ticket { time: each(-1, 1), round: each(0, 1), phase: each(0, 1), arrival: each(0, 1), slot: 0 }
}

test "tickets are ordered by time, round, phase and arrival" {
  a = any_ticket()
  b = any_ticket()
  expected = (a.time, a.round, a.phase, a.arrival) < (b.time, b.round, b.phase, b.arrival)
  expect is_before(a, b) == expected
}
