test "a median is the middle value, or halfway between the middle two" {
  expect median([]) is none
  expect median([9.0, 1.0, 2.0]) == 2.0
  expect median([9.0, 1.0, 2.0, 3.0]) == 2.5
}
