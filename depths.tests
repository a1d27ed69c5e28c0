type Count = Int where 0 <= it <= 4

fn depths_of(steps: [(Count, Count)]) -> Depths {
  var total = Depths.of_step(0, 0)
  for (takes, leaves) in steps { total = total.then(Depths.of_step(takes, leaves)) }
  total
}

// Runs the steps on a stack of the given depth, and returns none if it runs out.
fn walk(start: Size, steps: [(Count, Count)]) -> Depths? {
  var depth = start, greatest = start
  for (takes, leaves) in steps {
    if depth < takes { return none }
    depth += leaves - takes
    greatest = max(greatest, depth)
  }

  Depths { before: start, after: depth, greatest }
}

// The inputs of the last step are underneath while the first three run, so they count too.
expect depths_of([(0, 1), (0, 1), (2, 0), (3, 0)]) == Depths { before: 3, after: 0, greatest: 5 }

test "the depths are those of the shallowest stack that lasts" (steps: List<(Count, Count)>) {
  depths = depths_of(steps)
  expect walk(depths.before, steps) == depths
  expect depths.before == 0 or walk(depths.before - 1, steps) is none
}
