// A slow, plain checker, which shares no code with the package. It keeps whole stacks, takes inputs
// as it finds that it needs them, and rewrites every item when it learns a placeholder's type.

import random
import ../stackeffects { Effect, Item, Mismatch, Side, Step, Unbalanced, compose, merge, repeat }
import ./helpers { Kind, Shape, Word, item_of, steps_of }

type Row = List<Item<Kind>>

type Outcome =
  | fits(Row, Row, Int)
  | mismatch(Int, Side, Int, Kind, Kind)
  | unbalanced(Int, Int, Int)

data Refused { outcome: Outcome }

// Each rule replaces a placeholder with an item, and they apply in order.
type Model { rules: List<(Item<Kind>, Item<Kind>)> = [], name_count: Int = 0 }

fn Model.fresh(edit self, count: Int) -> Row {
  @name_count += count
  List.filled_by(count, at => Item<Kind>.placeholder("fresh {@name_count - at}"))
}

fn Model.rewrite(self, item: Item<Kind>) -> Item<Kind> {
  var current = item
  for (from, to) in @rules {
    if current == from { current = to }
  }

  current
}

fn Model.equate(edit self, expected: Row, found: Row, index: Int, side: Side) {
  for at in 0..expected.size {
    left = @rewrite(expected[at])
    right = @rewrite(found[at])
    if left is :known(a) and right is :known(b) and a != b {
      fail Refused { outcome: :mismatch(index, side, expected.size - 1 - at, a, b) }
    }

    @rules.push(if left is :placeholder(_) { (left, right) } else { (right, left) })
  }
}

fn Model.run(edit self, stack: Row, shape: Shape, index: Int) -> Row {
  rest = stack.size - shape.inputs.size
  @equate(items_for(shape.inputs, index), stack[rest..], index, :inputs)
  stack[..rest] + items_for(shape.outputs, index)
}

// Names the placeholders as the package says that it does.
fn Model.outcome(self, before: Row, after: Row, greatest: Int) -> Outcome {
  var seen = Row(), items = Row()
  for item in (before + after).map(item => @rewrite(item)) {
    if item is :placeholder(_) { seen.push_unique(item) }
    items.push(if seen.find(item) is some(number) { :placeholder(name_of(number)) } else { item })
  }

  :fits(items[..before.size], items[before.size..], greatest)
}

fn name_of(number: Int) -> Text {
  letter = "abcdefghijklmnopqrstuvwxyz"[number % 26..=number % 26]
  if number < 26 { letter } else { "{letter}{number / 26}" }
}

fn items_for(words: [Word], index: Int) -> Row {
  words.map(word => {
    if word is :int | :text { item_of(word) } else { :placeholder("{word} of step {index}") }
  })
}

fn change_of(shape: Shape) -> Int { shape.outputs.size - shape.inputs.size }

fn plain_compose(shapes: [Shape]) -> Outcome {
  var model = Model {}, before = Row(), stack = Row(), greatest = 0
  for index, shape in shapes {
    while stack.size < shape.inputs.size {
      extra = model.fresh(1)
      before = extra + before
      stack = extra + stack
      greatest += 1
    }

    stack = model.run(stack, shape, index) catch e { return e.outcome }
    greatest = max(greatest, stack.size)
  }

  model.outcome(before, stack, greatest)
}

fn plain_merge(shapes: [Shape]) -> Outcome {
  change = change_of(shapes[0])
  for index, shape in shapes {
    if change_of(shape) != change { return :unbalanced(index, change, change_of(shape)) }
  }

  var model = Model {}
  before = model.fresh(shapes.map(shape => shape.inputs.size).max() else panic("no branches"))
  after = model.run(before, shapes[0], 0)
  for index in 1..shapes.size {
    {
      left = model.run(before, shapes[index], index)
      model.equate(after, left, index, :outputs)
    } catch e {
      return e.outcome
    }
  }

  model.outcome(before, after, max(before.size, after.size))
}

fn plain_repeat(body: Shape) -> Outcome {
  if change_of(body) != 0 { return :unbalanced(0, 0, change_of(body)) }
  var model = Model {}
  stack = items_for(body.inputs, 0)
  model.equate(stack, items_for(body.outputs, 0), 0, :outputs) catch e { return e.outcome }
  model.outcome(stack, stack, stack.size)
}

fn accepted(effect: Effect<Kind>) -> Outcome {
  :fits(effect.inputs(), effect.outputs(), effect.greatest_depth())
}

fn mismatched(problem: Mismatch<Kind>) -> Outcome {
  expect problem.step == "step {problem.index}"
  :mismatch(problem.index, problem.side, problem.position, problem.expected, problem.found)
}

fn unbalanced(problem: Unbalanced) -> Outcome {
  expect problem.step == "step {problem.index}"
  :unbalanced(problem.index, problem.expected, problem.found)
}

fn expect_agreement(shapes: [Shape]) {
  steps = steps_of(shapes)
  expect (accepted(compose(steps)) catch e { mismatched(e) }) == plain_compose(shapes)
  if shapes.is_empty() { return }

  merged = accepted(merge(steps)) catch e {
    match e {
      Mismatch(problem) => mismatched(problem)
      Unbalanced(problem) => unbalanced(problem)
      else => panic("there is a branch")
    }
  }

  expect merged == plain_merge(shapes)

  repeated = accepted(repeat(steps[0])) catch e {
    match e {
      Mismatch(problem) => mismatched(problem)
      Unbalanced(problem) => unbalanced(problem)
    }
  }

  expect repeated == plain_repeat(shapes[0])
}

test "any steps get the plain checker's answer" (shapes: List<Shape>) { expect_agreement(shapes) }

test "every pair of small steps gets the plain checker's answer" {
  set_time_limit(120s)
  words: List<Word> = [:int, :text, :a, :b]
  var rows: List<List<Word>> = [[]]
  for first in words {
    rows.push([first])
    for second in words { rows.push([first, second]) }
  }

  shapes = rows.flat_map(inputs => rows.map(outputs => Shape { inputs, outputs }))
  for first in shapes {
    for second in shapes { expect_agreement([first, second]) }
  }
}

// Generated steps usually clash at once. These name a type rarely, so what's known of one has to
// travel a long way.
fn sparse_row(edit rng: random.Rng, size: Int) -> List<Word> {
  List.filled_by(
    size,
    _ => Word.all[if rng.below(10) == 0 { rng.below(2) } else { 2 + rng.below(3) }],
  )
}

test "long programs get the plain checker's answer" (seed: u64) {
  var rng = random.new(seed), shapes = List<Shape>()
  for _ in 0..rng.below(40) {
    shapes.push(Shape {
      inputs: sparse_row(edit rng, rng.below(4)),
      outputs: sparse_row(edit rng, rng.below(4)),
    })
  }

  expect_agreement(shapes)
}

test "balanced branches get the plain checker's answer" (seed: u64) {
  var rng = random.new(seed), shapes = List<Shape>()
  taken = rng.below(2)
  left = rng.below(2)
  for _ in 0..=rng.below(4) {
    shared = rng.below(5)
    shapes.push(Shape {
      inputs: sparse_row(edit rng, taken + shared),
      outputs: sparse_row(edit rng, left + shared),
    })
  }

  expect_agreement(shapes)
}
