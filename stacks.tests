const int = Slot<Text>.known("int")
const text = Slot<Text>.known("text")

fn Stacks.describe(edit self, stacks: [Stack]) -> List<Slot<T>> {
  @finish()
  @solver.describe_flat(stacks.flat_map(stack => @cells_of(stack)))
}

test "a step leaves a new stack, and narrows the one that it was given" {
  var stacks = Stacks<Text>.new()
  start = stacks.add_free(2)
  end = stacks.run(start, [int, text, :like(2)], 1)
  expect stacks.describe([start, end]) == [:like(0), int, :like(0), text, :like(4)]
  expect stacks.run(end, [int, :like(1)], 2) fails Clash {
    position: 1,
    expected: "int",
    found: "text",
  }
}

test "joining narrows both stacks, and those that share their items" {
  var stacks = Stacks<Text>.new()
  start = stacks.add_free(2)
  swapped = stacks.run(start, [:like(0), :like(1), :like(1), :like(0)], 2)
  taller = stacks.run(swapped, [int], 0)
  stacks.join(start, swapped)
  expect stacks.describe([taller]) == [:like(0), :like(0), int]
}

test "a clash between two stacks is at the deepest position that can't fit" {
  var stacks = Stacks<Text>.new()
  start = stacks.add_free(1)
  first = stacks.run(start, [int, text, int], 0)
  second = stacks.run(start, [text, int, int], 0)
  expect stacks.join(first, second) fails Clash { position: 2, expected: "int", found: "text" }
}

test "deep stacks aren't walked again for each join" {
  count = 100_000
  var stacks = Stacks<Text>.new()
  first = stacks.add_free(count)
  second = stacks.add_free(count)
  for _ in 0..count {
    left = stacks.run(first, [int], 0)
    right = stacks.run(second, [:like(0)], 0)
    stacks.join(left, right)
  }

  slots = stacks.describe([first, second])
  expect slots[..count] == slots[count..]
}
