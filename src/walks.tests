import ./events { Event }

test "a walk takes a slot from each list in turn, until all have ended" {
  var store = Store<Int>(), walk = Walk()
  for length in [3, 0, 1, 2] {
    var first: Slot = no_slot
    for place in reverse 0..length {
      slot = store.insert(Event {
        time: length,
        round: 0,
        phase: 0,
        arrival: 0,
        tag: none,
        value: place,
      })

      store.push(slot, edit first, :bucket(length))
    }

    walk.add(store, first)
  }

  var seen = List<(Int, Int)>()
  while walk.list_count() > 0 and store.get(walk.step(store)) is some(event) {
    seen.push((event.time, event.value))
  }

  expect seen == [(3, 0), (1, 0), (2, 0), (3, 1), (2, 1), (3, 2)]
}
