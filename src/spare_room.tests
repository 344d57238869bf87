test "room is kept up to four times what's needed, and the allowance" {
  expect not is_too_much_room(4016, 1000, 16) and is_too_much_room(4017, 1000, 16)
  expect not is_too_much_room(64, 0, 64) and is_too_much_room(65, 0, 64)
}
