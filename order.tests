fn pairs(exits: [List<Size>]) -> List<(Size, Size)> {
  list_handovers(exits).map(handover => (handover.from, handover.to))
}

expect pairs([]) == []

test "a line is taken once, and only if it's reached" {
  expect pairs([[1], [0, 3, 3], [3], [4]]) == [(0, 1), (1, 0), (1, 3), (1, 3), (3, 4)]
}

test "the earliest line that's waiting is next, whenever it was reached" {
  expect pairs([[4, 3, 2], [5], [1], [5], [5]])
    == [(0, 4), (0, 3), (0, 2), (2, 1), (1, 5), (3, 5), (4, 5)]
}
