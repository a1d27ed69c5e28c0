expect taking_order([]) == []

test "a line is taken once, and only if it's reached" {
  expect taking_order([[1], [0, 3, 3], [3], [4]]) == [0, 1, 3]
}

test "the earliest line that's waiting is next, whenever it was reached" {
  expect taking_order([[4, 3, 2], [5], [1], [5], [5]]) == [0, 2, 1, 3, 4]
}
