// Gives the package and the plain checker every short routine, and generated long ones.

import random
import ../stackeffects { Effect, Item, Line, Step, compose }
import ./assembler { lines_of }
import ./helpers { Kind }
import ./plain_routines { Verdict, check_both }

test "every short routine gets the plain checker's answer" {
  set_time_limit(120s)
  choices =
    lines_of("one, yes, drop, swap, add, a:, b:, jump a, branch a, branch b a, return, abort")
  var routines: List<List<Line<Kind>>> = [[]]
  for _ in 0..5 {
    routines = routines.flat_map(routine => choices.map(line => routine + [line]))
    for routine in routines {
      _ = check_both(routine, if routine.size % 2 == 0 { none } else { 1 })
    }
  }
}

// A type is named rarely, so what's known of one has to travel a long way.
fn random_items(edit rng: random.Rng, count: Int) -> List<Item<Kind>> {
  List.filled_by(count, _ => {
    if rng.below(7) == 0 { :known(Kind.all[rng.below(2)]) } else { :placeholder("{rng.below(4)}") }
  })
}

// Some of these steps need room in between, as only one that's made of several can.
pub fn random_step(edit rng: random.Rng, change: Int) -> Step<Kind> {
  kept = rng.below(3)
  inputs = random_items(edit rng, kept + max(-change, 0))
  outputs = random_items(edit rng, kept + max(change, 0))
  spare = random_items(edit rng, if rng.below(4) == 0 { 3 } else { 0 })
  parts = [Effect.new(inputs, outputs), Effect.new([], spare), Effect.new(spare, [])]
  compose(parts.map(part => part.named("part"))).named("{inputs} -- {outputs}")
}

// Each label and the end has a depth, which a step usually brings the stack to before it goes
// there. So most routines get as far as their types.
pub fn random_routine(edit rng: random.Rng) -> List<Line<Kind>> {
  label_count = 1 + rng.below(5)
  depths = List.filled_by(label_count + 1, _ => rng.below(3) - 1)
  var lines = List<Line<Kind>>(), depth = 0
  for place in 0..=label_count {
    for _ in 0..rng.below(4) {
      target = rng.below(label_count)
      twins = List
        .filled_by(2, _ => rng.below(label_count))
        .filter(other => depths[other] == depths[target])
      (line, wanted): (Line<Kind>, Int) = match rng.below(12) {
        0 => (:abort, depth + 1)
        1..=2 => (:return, depths[label_count])
        3 => (:jump("{target}"), depths[target])
        4..=9 => (:branch(([target] + twins).map(label => "{label}")), depths[target])
        else => (:branch([]), depth + rng.below(5) - 2)
      }

      move_to(wanted, edit depth, edit lines, edit rng)
      lines.push(line)
    }

    move_to(depths[place], edit depth, edit lines, edit rng)
    if place < label_count {
      lines.push(:label("{if rng.below(60) == 0 { 0 } else { place }}"))
    }
  }

  lines
}

fn move_to(wanted: Int, edit depth: Int, edit lines: List<Line<Kind>>, edit rng: random.Rng) {
  slip = if rng.below(60) == 0 { 1 } else { 0 }
  if wanted != depth or rng.below(2) == 0 {
    lines.push(:step(random_step(edit rng, wanted - depth + slip)))
  }

  depth = wanted
}

fn try_routine(seed: u64) -> Verdict {
  var rng = random.new(seed)
  lines = random_routine(edit rng)
  check_both(lines, if rng.below(4) == 0 { rng.below(5) } else { none })
}

test "long routines get the plain checker's answer" (seed: u64) { _ = try_routine(seed) }

// The test above would still pass if its routines were all refused for their labels.
test "long routines are accepted with and without an effect, and are refused in every way" {
  set_time_limit(120s)
  var counts = Map<Text, Int>()
  for seed in 0..5000 {
    counts.increment(match try_routine(u64(seed)) {
      :accepted(report) => if report.outputs is none { "endless" } else { "effect" }
      :duplicate(_) => "duplicate"
      :undefined(_) => "undefined"
      :underflow(_) => "underflow"
      :depths(conflict) => if conflict.at is :end { "end depths" } else { "label depths" }
      :mismatch(_) => "mismatch"
      :types(conflict) => if conflict.at is :end { "end types" } else { "label types" }
    })
  }

  expect counts.size == 10 and counts.all((_, count) => count >= 10)
}
