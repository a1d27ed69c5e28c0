fn with_free_cells(count: Size) -> Solver<Text> {
  var solver = Solver<Text>.new()
  _ = solver.add(slots.free_slots<Text>(count))
  solver
}

test "slots that are added twice get unrelated cells" {
  var solver = Solver<Text>.new()
  expect solver.add([:like(0), :like(0)]) == [0, 1]
  expect solver.add([:like(0), :like(0)]) == [2, 3]
  expect solver.describe([3, 1, 0, 2]) == [:like(0), :like(1), :like(1), :like(0)]
}

test "a type reaches every cell that was joined, whether before or after" {
  var solver = with_free_cells(5)
  int = solver.add([:known("int")])
  solver.unify([2, 1], [3, 2])
  solver.unify(int, [3])
  solver.unify([4], [1])
  expect solver.describe([0, 1, 2, 3, 4]) == [:like(0)] + List.filled(4, Slot<Text>.known("int"))
}

test "a clash gives the two types, and counts its position from the end" {
  var solver = Solver<Text>.new()
  wanted = solver.add([:like(0), :like(0), :like(2)])
  stack = solver.add([:known("int"), :known("text"), :known("flag")])
  expect solver.unify(wanted, stack) fails Clash { position: 1, expected: "int", found: "text" }
}

test "a long chain isn't walked again for each use" {
  count = 200_000
  var solver = with_free_cells(count)
  for cell in reverse 1..count { solver.unify([cell - 1], [cell]) }
  for _ in 0..count { solver.unify([count - 1], [0]) }
  expect solver.describe([count - 1, 0]) == [:like(0), :like(0)]
}

test "a type isn't copied for each placeholder that it passes through" {
  var solver = Solver<Text>.new()
  var top = solver.add([:known("a large record")])
  for _ in 0..100 {
    cells = solver.add([:like(0), :like(0)])
    solver.unify(cells[..1], top)
    top = cells[1..]
  }

  expect solver.describe(top) == [:known("a large record")]
  expect solver.slots.count(slot => slot is :known(_)) == 1
}
