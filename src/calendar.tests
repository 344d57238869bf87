test "an instant can be listed while its crowds are leaving" {
  var events = List.filled_by(30, i => {
    Event { time: 5, round: 0, phase: Phase(i / 10), arrival: i * i, tag: none, value: "event {i}" }
  })

  var calendar = Calendar<Text>(0)
  for event in events { calendar.add(event) }

  for left in 0..events.size {
    expect calendar.events_at(5) == events[left..]
    _ = calendar.remove_follower() else calendar.remove_first(1)
  }
}
