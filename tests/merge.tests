import ../stackeffects { Effect, Mismatch, NoBranches, Step, Unbalanced, compose, merge }
import ./helpers { Kind, Shape, effect_of, parsed, program, steps_of }

fn merged(first: Str, second: Str) -> Text {
  "{merge([parsed(first).named("then"), parsed(second).named("else")])}"
}

expect merged("number -- number", "number -- number") == "( number -- number )"
expect merged("'a text -- 'a", "number 'b -- number") == "( number text -- number )"
expect merged("-- '?a", "-- number") == "( -- number )"

// The result could be either item, so they need the same type.
expect merged("'a 'b -- 'a", "'a 'b -- 'b") == "( 'a 'a -- 'a )"

// A branch that reaches less far leaves the deeper items as they were.
expect merged("--", "number -- number") == "( number -- number )"
expect merged("'a --", "number number -- number") == "( number number -- number )"
expect merged("--", "'a -- text") == "( text -- text )"
expect merged("--", "'a 'b -- 'b 'a") == "( 'a 'a -- 'a 'a )"

test "branches that change the depth by different amounts are refused" {
  expect merged("'a --", "-- number") fails Unbalanced {
    step: "else",
    index: 1,
    expected: -1,
    found: 1,
  }

  message = merged("'a --", "--") catch e { "{e}" }
  expect message == "else (step 1) has to change the depth by -1, but changes it by 0"
}

test "a wrong depth is reported before an earlier wrong type" {
  expect merge(program("one, hello, drop")) fails Unbalanced { step: "drop", index: 2, .. }
}

test "branches can't take different types" {
  expect merged("number 'a --", "text 'a --") fails Mismatch {
    step: "else",
    index: 1,
    side: :inputs,
    position: 1,
    expected: :text,
    found: :number,
  }
}

test "branches can't leave different types" {
  expect merged("-- number flag", "-- text flag") fails Mismatch {
    step: "else",
    index: 1,
    side: :outputs,
    position: 1,
    expected: :number,
    found: :text,
  }

  message = merged("-- number", "-- text") catch e { "{e}" }
  expect message == "else (step 1) has to leave number at stack position 0, but leaves text"
}

test "a branch can be refused for an item that it doesn't touch" {
  expect merged("number flag -- text flag", "flag -- flag") fails Mismatch {
    step: "else",
    index: 1,
    side: :outputs,
    position: 1,
    expected: :text,
    found: :number,
  }
}

test "a branch's inputs are checked before a deeper item that it leaves" {
  expect merged("number number -- text number", "text -- number") fails Mismatch {
    side: :inputs,
    position: 0,
    ..,
  }
}

test "the greatest depth is one branch's rise on top of another's inputs" {
  tall = compose(program("one, one, one, drop, drop, drop")).named("tall")
  deep = compose(program("swap, swap")).named("deep")
  expect merge([tall, deep]).greatest_depth() == 5 and merge([deep, tall]).greatest_depth() == 5
}

test "there has to be a branch" {
  expect merge(program("")) fails NoBranches {}
  expect "{NoBranches {}}" == "there are no branches to merge"
}

test "a branch merges with itself unchanged" (shape: Shape) {
  expect merge(steps_of([shape])) == effect_of(shape)
  expect merge(steps_of([shape, shape])) == effect_of(shape)
}

test "one deep branch doesn't slow down all the others" {
  deep = compose(List.filled(200_000, parsed("'a --").named("drop")))
  untouched = Effect.new(deep.inputs(), deep.inputs())
  shallow = List.filled(200_000, parsed("--").named("skip"))
  expect merge([untouched.named("deep")] + shallow) == untouched
}
