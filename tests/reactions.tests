import calendar_queue { CalendarQueue, Stalled }

test "a queue's limit of reactions can be read" {
  expect CalendarQueue<Text>().reaction_limit == 10_000_000
  expect CalendarQueue<Text>(reaction_limit: 1).reaction_limit == 1
}

test "both limits are written with commas" {
  var stall: Stalled<Text> = Stalled {
    time: 5000,
    passed: :rounds(1000),
    round_limit: 1000,
    circulating: [],
  }

  expect "{stall}" == "time 5000 didn't settle in 1,000 rounds, with 0 events circulating"
  stall.passed = :reactions(2000)
  expect "{stall}" == "time 5000 has more than 2,000 reactions waiting, with 0 events circulating"
}
