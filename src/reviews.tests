test "a review is due once a period's patience has been wasted" {
  var reviews = Reviews(0)
  reviews.start_period(patience: 10, first_time: 5, departed: 0)
  reviews.waste(10)
  expect not reviews.is_due()
  reviews.waste(1)
  expect reviews.is_due()
}

test "the first turn back is free, and the next waits until it's paid for" {
  var reviews = Reviews(0)
  expect reviews.may_turn_back(0)
  reviews.charge_for_turn(price: 100, departed: 20)
  expect not reviews.may_turn_back(119) and reviews.may_turn_back(120)
}

test "a rebuild can lower what's left to pay, but not raise it" {
  var reviews = Reviews(0)
  reviews.charge_for_turn(price: 100, departed: 0)
  reviews.note_rebuild(first_time: 0, highest_price: 500, departed: 10)
  expect not reviews.may_turn_back(99) and reviews.may_turn_back(100)
  reviews.note_rebuild(first_time: 0, highest_price: 5, departed: 10)
  expect not reviews.may_turn_back(14) and reviews.may_turn_back(15)
}
