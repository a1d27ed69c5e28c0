// Stet stops a test that takes too many steps, on any machine. These would be far past that limit
// if a small step cost as much as a large one beside it.

import ../stackeffects { Effect, Item, Line, Step, check_routine, compose, merge }
import ./assembler { line_of }
import ./helpers { Kind, parsed }

const count = 100_000

fn numbers(size: Int) -> List<Item<Kind>> { List.filled(size, :known(:number)) }

test "small steps stay cheap, wherever a deep one is among them" {
  small = parsed(each("--", "'a --", "-- number", "'a 'b -- 'b 'a"))
  change = small.depth_change()
  deep = Effect.new(numbers(count), numbers(count + change))
  var steps = List.filled(count, small.named("small"))
  steps.insert(each(0, count / 2, count), deep.named("deep"))

  expect merge(steps) == deep
  expect compose(steps).depth_change() == steps.size * change
}

test "printing stays cheap when many placeholders want one name, and its suffixes are taken" {
  suffixed = Effect.new(List.filled_by(count, at => Item<Kind>.placeholder("x_{at}")), [])
  drops = List.filled(count, parsed("'x --").named("drop"))
  text = "{compose(drops + [suffixed.named("suffixed")])}"
  expect text.contains(" 'x_{count - 1} 'x 'x_{count} ")
  expect text.ends_with(" 'x_{2 * count - 2} -- )")
}

test "labels stay cheap on a deep stack" {
  push = line_of("-- number")
  add = line_of("number number -- number")
  var lines = List.filled(count, push)
  for at in 0..count { lines.extend([:branch(["{at}"]), push, add, :label("{at}")]) }

  report = check_routine(lines + List.filled(count, line_of("'a --")))
  expect report.effect()?.outputs() == [] and report.greatest_depth() == count + 1
  expect report.stack_before(3 * count) == numbers(count)
}

test "deep stacks that were built apart stay cheap, however often they meet" {
  names = List.filled_by(count, at => "{at}")
  var lines: List<Line<Kind>> = [:branch(["other"])]
  lines += List.filled(count, line_of("-- '?a")) + [:branch(names), :abort, :label("other")]
  lines += List.filled(count, line_of("-- number")) + [:branch(names), :abort]
  for name in names { lines.extend([:label(name), :return]) }

  expect check_routine(lines).effect()?.outputs() == numbers(count)
}

test "asking about a line doesn't cost as much as the routine" {
  report = check_routine(List.filled(count, line_of("number -- number")))
  for line in 0..count { expect report.stack_before(line) == numbers(1) }
}
