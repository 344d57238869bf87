import ./tickets { ticket_at }

test "the batch and the latecomers leave in one order" (batch: List<u8>, latecomers: List<u8>) {
  times = batch + latecomers
  all = List.filled_by(times.size, arrival => ticket_at(times[arrival], arrival))
  var agenda = Agenda.new(copy all[..batch.size])
  for ticket in all[batch.size..] { agenda.add(ticket) }
  expect agenda.size() == all.size
  for time in times + [0, 255] {
    expect agenda.tickets_until(time).sorted_by(ticket => ticket.arrival)
      == all.filter(ticket => ticket.time <= time)
  }

  for expected in all.sorted_by(ticket => ticket.time) {
    expect agenda.first() == expected
    agenda.remove_first()
  }

  expect agenda.is_empty() and agenda.first() is none
}
