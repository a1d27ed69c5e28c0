fn exits_of(lines: [Line<Text>]) -> List<List<Size>> { find_exits(lines) }

test "each kind of line has its own exits" {
  skip = Effect<Text>.new([], []).named("skip")
  expect exits_of([:label("a"), :step(skip), :jump("b"), :abort, :return, :label("b")])
    == [[1], [2], [5], [], [6], [6]]
}

test "a branch goes to its labels in their order, and then to the next line" {
  expect exits_of([:label("a"), :branch(["b", "a", "b"]), :branch([]), :label("b")])
    == [[1], [3, 0, 3, 2], [3], [4]]
}

test "the earliest line with a bad label is blamed, and in a branch, the first such name" {
  expect exits_of([:label("a"), :label("a"), :jump("b")]) fails DuplicateLabel {
    label: "a",
    line: 1,
  }

  expect exits_of([:jump("b"), :label("a"), :label("a")]) fails UndefinedLabel {
    label: "b",
    line: 0,
  }

  expect exits_of([:label("a"), :branch(["a", "c", "b"])]) fails UndefinedLabel {
    label: "c",
    line: 1,
  }
}
