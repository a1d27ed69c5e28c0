// Stet stops a test that takes too many steps, on any machine. These would be far past that limit
// if a small step cost as much as a large one beside it.

import ../stackeffects { Effect, Item, Step, compose, merge }
import ./helpers { Kind, parsed }

const count = 100_000

fn ints(size: Int) -> List<Item<Kind>> { List.filled(size, :known(:int)) }

test "small steps stay cheap, wherever a deep one is among them" {
  small = parsed(each("--", "'a --", "-- int", "'a 'b -- 'b 'a"))
  change = small.depth_change()
  deep = Effect.new(ints(count), ints(count + change))
  var steps = List.filled(count, small.named("small"))
  steps.insert(each(0, count / 2, count), deep.named("deep"))

  expect merge(steps) == deep
  expect compose(steps).depth_change() == steps.size * change
}
