test "a steady turnover of tags needs no more slots or groups" {
  var store = Store<Int>()
  for tag in 0..1000 {
    event = Event { time: 0, round: 0, phase: 0, arrival: tag, tag, value: 0 }
    slot = store.insert_in_group(tag, event)
    expect store.group(tag).map(ticket => ticket.slot) == [slot]
    expect store.depart(slot) == event
    expect store.group(tag).is_empty()
  }

  expect store.end() == store.home_count + 2 and store.groups.count() == 0
}

test "the number of homes is the last prime before a power of two" {
  expect [0, 7, 8, 500, 1000, 500_000].map(tags => home_count_for(tags))
    == [7, 7, 13, 509, 1021, 524_287]
}

test "a store that's short of homes gets more" {
  var store = Store<Int>()
  for tag in 0..600 {
    _ = store.insert_in_group(tag, Event {
      time: 0,
      round: 0,
      phase: 0,
      arrival: tag,
      tag,
      value: 0,
    })

    if store.is_short_of_homes() {
      before = store.home_count
      store.sweep(tag + 1)
      expect store.home_count > before and not store.is_short_of_homes()
    }
  }
}
