import ../stackeffects { Effect, Mismatch, Step, compose }
import ./helpers { Kind, Shape, composed, effect_of, parsed, printed, program, steps_of }

expect composed("") == "( -- )"
expect composed("dup, add") == "( number -- number )"
expect composed("add, add") == "( number number number -- number )"
expect composed("one, hello, swap") == "( -- text number )"
expect composed("swap, swap") == "( 'below 'top -- 'below 'top )"
expect composed("rot, rot") == "( 'a 'b 'c -- 'c 'a 'b )"
expect composed("over, over, equal") == "( 'a 'a -- 'a 'a flag )"

// A type that a late step needs reaches back to the inputs, and on to their other copies.
expect composed("over, length") == "( text 'b -- text 'b number )"

// Each use of a step has placeholders of its own.
expect composed("one, dup, hello, dup") == "( -- number number text text )"

// An output that no input determines takes the type that's needed of it, but only one.
expect composed("null, dup, length") == "( -- text number )"
expect composed("null, dup, pad") fails Mismatch { step: "pad", position: 0, .. }

test "the greatest depth counts inputs that only a later step takes" {
  effect = compose(program("one, one, one, add, add, drop, add"))
  expect effect.input_count() == 2 and effect.output_count() == 1 and effect.greatest_depth() == 5
}

test "effects that reach different depths aren't equal" {
  effect = compose(program("dup, drop"))
  expect "{effect}" == "( 'item -- 'item )" and effect != parsed("'a -- 'a")
}

test "a printed effect doesn't keep its greatest depth" {
  effect = compose(program("'a -- 'a 'a, number number -- number"))
  expect printed(effect) == "( number -- number )" and effect.greatest_depth() == 2

  read_back = parsed("{effect}")
  expect read_back.greatest_depth() == 1 and read_back != effect
}

test "a mismatch names the step, the position and the two types" {
  expect composed("one, hello, one, add, drop") fails Mismatch {
    step: "add",
    index: 3,
    side: :inputs,
    position: 1,
    expected: :number,
    found: :text,
  }

  message = composed("one, length") catch e { "{e}" }
  expect message == "length (step 1) needs text at stack position 0, but finds number"
}

test "a placeholder is expected to keep the type that it met first" {
  expect composed("one, hello, equal") fails Mismatch {
    step: "equal",
    index: 2,
    side: :inputs,
    position: 0,
    expected: :number,
    found: :text,
  }
}

test "of several mismatches, the deepest in the first step is reported" {
  expect composed("hello, hello, add, length") fails Mismatch { index: 2, position: 1, .. }
}

type Labeled { id: Int, label: Text }

Labeled is Equal {
  fn equals(self, other: Self) -> Bool { @id == other.id }
}

test "types are compared by their own equals" {
  push = Effect<Labeled>.new([], [:known(Labeled { id: 1, label: "a" })]).named("push")
  same = Effect<Labeled>.new([:known(Labeled { id: 1, label: "b" })], []).named("same")
  other = Effect<Labeled>.new([:known(Labeled { id: 2, label: "a" })], []).named("other")

  effect = compose([push, same])
  expect effect.inputs() == [] and effect.outputs() == [] and effect.greatest_depth() == 1
  expect compose([push, other]) fails Mismatch {
    index: 1,
    position: 0,
    expected: Labeled { id: 2, .. },
    found: Labeled { id: 1, .. },
    ..,
  }
}

test "one step composes to itself" (shape: Shape) {
  expect compose(steps_of([shape])) == effect_of(shape)
}

// Composes each group by itself, and then composes the results.
fn grouped(groups: [List<Step<Kind>>]) -> Effect<Kind>? {
  var steps = List<Step<Kind>>()
  for group in groups {
    steps.push(compose(group).named("group") catch _ { return none })
  }

  compose(steps) catch _ { none }
}

test "composition is associative" (first: Shape, second: Shape, third: Shape) {
  a = steps_of([first])
  b = steps_of([second])
  c = steps_of([third])
  expect grouped([a + b, c]) == grouped([a, b + c])
  expect grouped([a + b, c]) == grouped([a + b + c])
}
