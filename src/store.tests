test "a steady turnover of tags needs no more slots or groups" {
  var store = Store<Int>()
  for tag in 0..1000 {
    ticket = store.insert(Event { time: 0, round: 0, phase: 0, arrival: tag, tag, value: 0 })
    expect store.honors(ticket) and store.group(tag) == [ticket]
    _ = store.remove(ticket.slot)
    expect not store.honors(ticket)
  }

  expect store.slots.size == 1 and store.newest.size == 0
}
