// A slow, plain checker for compose, merge and repeat, which shares no code with the package. It
// keeps whole stacks, takes inputs as it finds that it needs them, and rewrites every item when it
// learns a placeholder's type.

import ../stackeffects { Effect, Item, Mismatch, Side, Step, Unbalanced, compose, merge, repeat }
import ./helpers { Kind, Shape, effect_of, item_of }
import ./plain_names { plain_text, taken_in_choice, taken_in_sequence, with_names_from }

type Row = List<Item<Kind>>

// An effect, as the plain checker keeps it.
pub data PlainStep { inputs: Row, outputs: Row, greatest: Int }

// One effect, as each of the two checkers worked it out for itself. `named_inputs` are the plain
// checker's inputs, with the names that it passes on.
pub data Twin { real: Effect<Kind>, plain: PlainStep, named_inputs: Row }

pub fn twin_of(shape: Shape) -> Twin {
  inputs = shape.inputs.map(item_of)
  outputs = shape.outputs.map(item_of)
  plain = PlainStep { inputs, outputs, greatest: max(inputs.size, outputs.size) }
  Twin { real: effect_of(shape), plain, named_inputs: inputs }
}

type Outcome = fits(PlainStep) | mismatch(Int, Side, Int, Kind, Kind) | unbalanced(Int, Int, Int)

data Refused { outcome: Outcome }

// Each rule replaces a placeholder with an item, and they apply in order.
type Model { rules: List<(Item<Kind>, Item<Kind>)> = [], name_count: Int = 0, greatest: Int = 0 }

fn Model.fresh(edit self, count: Int) -> Row {
  @name_count += count
  List.filled_by(count, at => Item<Kind>.placeholder("fresh {@name_count - at}"))
}

fn Model.rewrite(self, item: Item<Kind>) -> Item<Kind> {
  var current = item
  for (from, to) in @rules {
    if current == from { current = to }
  }

  current
}

fn Model.equate(edit self, expected: Row, found: Row, index: Int, side: Side) {
  for at in 0..expected.size {
    left = @rewrite(expected[at])
    right = @rewrite(found[at])
    if left is :known(a) and right is :known(b) and a != b {
      fail Refused { outcome: :mismatch(index, side, expected.size - 1 - at, a, b) }
    }

    @rules.push(if left is :placeholder(_) { (left, right) } else { (right, left) })
  }
}

fn Model.run(edit self, stack: Row, step: PlainStep, index: Int) -> Row {
  rest = stack.size - step.inputs.size
  @greatest = max(@greatest, rest + step.greatest)
  @equate(items_for(step.inputs, index), stack[rest..], index, :inputs)
  stack[..rest] + items_for(step.outputs, index)
}

// Names the placeholders as the package says that it does.
fn Model.outcome(self, before: Row, after: Row) -> Outcome {
  var seen = Row(), items = Row()
  for item in (before + after).map(item => @rewrite(item)) {
    if item is :placeholder(_) { seen.push_unique(item) }
    items.push(if seen.find(item) is some(number) { :placeholder(name_of(number)) } else { item })
  }

  :fits(PlainStep {
    inputs: items[..before.size],
    outputs: items[before.size..],
    greatest: @greatest,
  })
}

fn name_of(number: Int) -> Text {
  letter = "abcdefghijklmnopqrstuvwxyz"[number % 26..=number % 26]
  if number < 26 { letter } else { "{letter}{number / 26}" }
}

fn items_for(items: Row, index: Int) -> Row {
  items.map(item => {
    if item is :placeholder(name) { :placeholder("{name} of step {index}") } else { item }
  })
}

pub fn PlainStep.change(self) -> Int { @outputs.size - @inputs.size }

fn plain_compose(steps: [PlainStep]) -> Outcome {
  var model = Model {}, before = Row(), stack = Row()
  for index, step in steps {
    while stack.size < step.inputs.size {
      extra = model.fresh(1)
      before = extra + before
      stack = extra + stack
      model.greatest += 1
    }

    stack = model.run(stack, step, index) catch e { return e.outcome }
  }

  model.outcome(before, stack)
}

fn plain_merge(branches: [PlainStep]) -> Outcome {
  change = branches[0].change()
  for index, branch in branches {
    if branch.change() != change { return :unbalanced(index, change, branch.change()) }
  }

  var model = Model {}
  before = model.fresh(branches.map(branch => branch.inputs.size).max() else panic("no branches"))
  after = model.run(before, branches[0], 0)
  for index in 1..branches.size {
    {
      left = model.run(before, branches[index], index)
      model.equate(after, left, index, :outputs)
    } catch e {
      return e.outcome
    }
  }

  model.outcome(before, after)
}

fn plain_repeat(body: PlainStep) -> Outcome {
  if body.change() != 0 { return :unbalanced(0, 0, body.change()) }
  var model = Model { greatest: body.greatest }
  model.equate(body.inputs, body.outputs, 0, :outputs) catch e { return e.outcome }
  model.outcome(body.inputs, body.inputs)
}

fn mismatched(problem: Mismatch<Kind>) -> Outcome {
  expect problem.step == "step {problem.index}"
  :mismatch(problem.index, problem.side, problem.position, problem.expected, problem.found)
}

fn unbalanced(problem: Unbalanced) -> Outcome {
  expect problem.step == "step {problem.index}"
  :unbalanced(problem.index, problem.expected, problem.found)
}

fn refused(real: Outcome, expected: Outcome) -> Twin? {
  expect real == expected
  none
}

fn accepted(real: Effect<Kind>, expected: Outcome, taken: Row) -> Twin? {
  found = PlainStep {
    inputs: real.inputs(),
    outputs: real.outputs(),
    greatest: real.greatest_depth(),
  }

  expect expected == :fits(found)
  :fits(plain) = expected else return none
  items = with_names_from(taken, plain.inputs + plain.outputs)
  expect "{real}" == plain_text(plain.inputs, plain.outputs, items)
  Twin { real, plain, named_inputs: items[..taken.size] }
}

fn real_steps(twins: [Twin]) -> List<Step<Kind>> {
  List.filled_by(twins.size, index => twins[index].real.named("step {index}"))
}

// Each of these three expects one answer from both checkers, and returns none if it's a refusal.
pub fn compose_both(steps: [Twin]) -> Twin? {
  expected = plain_compose(steps.map(step => step.plain))
  taken = taken_in_sequence(steps.map(step => (step.named_inputs, step.plain.outputs.size)))
  accepted(compose(real_steps(steps)), expected, taken) catch e { refused(mismatched(e), expected) }
}

pub fn merge_both(branches: [Twin]) -> Twin? {
  expected = plain_merge(branches.map(branch => branch.plain))
  taken = taken_in_choice(branches.map(branch => branch.named_inputs))
  accepted(merge(real_steps(branches)), expected, taken) catch e {
    match e {
      Mismatch(problem) => refused(mismatched(problem), expected)
      Unbalanced(problem) => refused(unbalanced(problem), expected)
      else => panic("there is a branch")
    }
  }
}

pub fn repeat_both(body: Twin) -> Twin? {
  expected = plain_repeat(body.plain)
  accepted(repeat(body.real.named("step 0")), expected, body.named_inputs) catch e {
    match e {
      Mismatch(problem) => refused(mismatched(problem), expected)
      Unbalanced(problem) => refused(unbalanced(problem), expected)
    }
  }
}
