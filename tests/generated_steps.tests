// Gives the package and the plain checker every pair of small steps, and generated programs.

import random
import ./helpers { Shape, Word }
import ./plain_steps { compose_both, merge_both, repeat_both, twin_of }

fn expect_agreement(shapes: [Shape]) {
  steps = shapes.map(twin_of)
  _ = compose_both(steps)
  if steps.is_empty() { return }
  _ = merge_both(steps)
  _ = repeat_both(steps[0])
}

test "any steps get the plain checker's answer" (shapes: List<Shape>) { expect_agreement(shapes) }

test "every pair of small steps gets the plain checker's answer" {
  set_time_limit(120s)
  words: List<Word> = [:number, :text, :a, :b]
  var rows: List<List<Word>> = [[]]
  for first in words {
    rows.push([first])
    for second in words { rows.push([first, second]) }
  }

  shapes = rows.flat_map(inputs => rows.map(outputs => Shape { inputs, outputs }))
  for first in shapes {
    for second in shapes { expect_agreement([first, second]) }
  }
}

// Generated steps usually clash at once. These name a type rarely, so what's known of one has to
// travel a long way.
pub fn sparse_row(edit rng: random.Rng, size: Int) -> List<Word> {
  List.filled_by(
    size,
    _ => Word.all[if rng.below(10) == 0 { rng.below(2) } else { 2 + rng.below(3) }],
  )
}

test "long programs get the plain checker's answer" (seed: u64) {
  var rng = random.new(seed), shapes = List<Shape>()
  for _ in 0..rng.below(40) {
    shapes.push(Shape {
      inputs: sparse_row(edit rng, rng.below(4)),
      outputs: sparse_row(edit rng, rng.below(4)),
    })
  }

  expect_agreement(shapes)
}

test "balanced branches get the plain checker's answer" (seed: u64) {
  var rng = random.new(seed), shapes = List<Shape>()
  taken = rng.below(2)
  left = rng.below(2)
  for _ in 0..=rng.below(4) {
    shared = rng.below(5)
    shapes.push(Shape {
      inputs: sparse_row(edit rng, taken + shared),
      outputs: sparse_row(edit rng, left + shared),
    })
  }

  expect_agreement(shapes)
}
