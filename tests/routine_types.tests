// A routine's types, and the effect that it has.

import ../stackeffects { Effect, Mismatch, TypeConflict, check_routine, compose }
import ./assembler { checked, complaint }
import ./helpers { Kind }

fn routine_effect(text: Str, max_inputs: Size? = none) -> Effect<Kind> {
  checked(text, max_inputs).effect() else panic("the end can be reached")
}

fn effect_text(text: Str) -> Text { "{routine_effect(text)}" }

expect routine_effect("") == Effect<Kind>.new([], [])

test "an early return and a loop that's entered in its middle have one effect" {
  early = routine_effect("dup, one, less, test, branch big, drop, one, return, big:, dup, add")
  expect "{early}" == "( number -- number )" and early.greatest_depth() == 3
  expect routine_effect("jump check, body:, one, add, check:, dup, one, less, test, branch body")
    == early
}

test "placeholders are narrowed as far as the ways need, and no further" {
  expect effect_text("top:, swap, branch top") == "( 'a 'a -- 'a 'a )"
  expect effect_text("top:, swap, swap, branch top") == "( 'a 'b -- 'a 'b )"
  expect effect_text("branch other, null, jump end, other:, yes, end:") == "( -- flag )"
  expect effect_text("branch other, null, return, other:, null") == "( -- '?a )"
  expect effect_text("dup, null, swap, drop, drop") == "( 'a -- 'a )"
}

test "a loop's first pass has the types of the others" {
  expect effect_text("top:, drop, one, branch top") == "( number -- number )"
}

test "a way that aborts has a say in the inputs, and lines that can't be reached don't" {
  effect = routine_effect("test, branch ok, one, one, add, add, abort, ok:, return, yes, add")
  expect "{effect}" == "( number flag -- number )" and effect.greatest_depth() == 3
}

test "a routine that never ends is accepted, and has no effect" {
  report = checked("top:, one, add, jump top")
  expect report.effect() is none and report.inputs() == [:known(:number)]
  expect report.greatest_depth() == 2
  expect checked("abort").effect() is none and checked("abort").inputs() == []
  expect checked("swap, abort").inputs() == [:placeholder("a"), :placeholder("b")]
}

test "a limit changes nothing in an effect" {
  routine = "one, branch skip, add, dup, skip:"
  expect effect_text(routine) == "( number -- number number )"
  expect routine_effect(routine).greatest_depth() == 2
  expect routine_effect(routine, max_inputs: each(1, 5)) == routine_effect(routine)
}

test "a routine's effect is a step like any other, and its labels are its own" {
  step = routine_effect("top:, swap, branch top").named("shuffle")
  expect "{compose([step, routine_effect("test").named("test")])}" == "( flag flag -- flag )"
  outer = check_routine<Kind>([:label("top"), :step(step), :step(step), :branch(["top"])])
  expect outer.effect() == step.effect
}

test "every way into a label has to bring the same types" {
  expect checked("branch other, one, jump end, other:, yes, end:") fails TypeConflict {
    at: :label("end"),
    line: 4,
    position: 0,
    expected: :number,
    found: :flag,
  }
}

test "so does every way to the end" {
  expect checked("branch other, one, return, other:, yes") fails TypeConflict {
    at: :end,
    line: 4,
    position: 0,
    expected: :number,
    found: :flag,
  }
}

test "a conflict is at the deepest position that can't fit" {
  expect checked(
    "null, branch other, one, yes, one, return, other:, one, one, yes"
  ) fails TypeConflict { at: :end, line: 9, position: 1, expected: :flag, found: :number }

  // The two nulls have one type, which is that of the deeper item that they meet.
  expect checked("branch other, null, dup, return, other:, yes, one") fails TypeConflict {
    at: :end,
    line: 6,
    position: 0,
    expected: :flag,
    found: :number,
  }
}

test "a step that finds a wrong type is a mismatch, with its line as the index" {
  routine = "jump b, a:, add, return, b:, one, yes, jump a"
  expect checked(routine) fails Mismatch { step: "add", index: 2, side: :inputs, .. }
  expect complaint(routine) == "add (step 2) needs number at stack position 0, but finds flag"
}

test "a line that's reached late is still taken before a later one" {
  expect checked(
    "branch c d, return, b:, yes, add, abort, c:, jump b, d:, one, test, abort"
  ) fails Mismatch { step: "add", index: 4, .. }
}

test "a conflict has a message" {
  expect complaint("one, top:, drop, yes, jump top")
    == "the label top expects number at stack position 0, but line 4 brings flag"
}
