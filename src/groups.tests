import ./store { Event }

test "a steady turnover of tags needs no more slots or groups" {
  var store = Store<Int>(), groups = Groups()
  for tag in 0..1000 {
    slot = store.insert(Event { time: 0, round: 0, phase: 0, arrival: tag, tag, value: 0 })
      else panic("a tagged event has its own slot")
    groups.join(tag, slot, tag)
    expect groups.tickets(store, tag).map(ticket => ticket.slot) == [slot]
    _ = store.remove(slot)
    store.release(slot)
    groups.leave(store, tag)
    expect groups.tickets(store, tag).is_empty()
  }

  expect store.end() == 2 and groups.by_tag.size == 0
}
