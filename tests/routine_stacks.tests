// The stack that's reported before each line of a routine.

import ../stackeffects { Item }
import ./assembler { checked, complaint }
import ./helpers { Kind }

fn before(line: Size, text: Str) -> Text {
  stack = checked(text).stack_before(line) else return "unreached"
  stack.map(item => "{item}").join(" ")
}

test "a line has the whole stack, for a start with just the inputs" {
  routine = "dup, one, less, test, branch big, drop, one, return, big:, dup, add"
  expect before(0, routine) == "number" and before(3, routine) == "number flag"
  expect before(6, routine) == "" and before(8, routine) == "number"
}

test "a line has all that the whole routine settles about its types" {
  expect before(2, "branch other, null, jump end, other:, yes, end:") == "flag"
  expect before(2, "null, dup, return, yes, add") == "'a 'a"
  expect before(1, "null, branch other, return, other:, test, abort") == "flag"
}

test "a line that can't be reached has no stack" {
  routine = "test, branch ok, one, one, add, add, abort, ok:, return, yes, add"
  expect before(each(9, 10), routine) == "unreached"
  expect before(6, routine) == "number" and before(8, routine) == "number"
}

test "placeholders that the inputs or the effect have keep their names" {
  expect before(3, "dup, null, swap, drop, drop") == "'a 'b 'a"
  expect before(1, "swap, abort") == "'b 'a"

  // The second null is the effect's 'a, so the first is 'b even before the second is pushed.
  routine = "null, null, swap, drop"
  expect before(1, routine) == "'b" and before(2, routine) == "'b 'a"
}

test "other placeholders take the next letters, from the bottom up, afresh for each line" {
  routine = "drop, null, null, swap, drop, drop"
  expect before(3, routine) == "'b 'c" and before(4, routine) == "'b 'c"
  expect before(5, routine) == "'b"
}

test "a limit changes no line's stack" {
  routine = "one, branch skip, add, dup, skip:"
  expect checked(routine, max_inputs: 5).stack_before(2) == checked(routine).stack_before(2)
  expect before(2, routine) == "number number"
}

expect checked("").line_count() == 0 and checked("one, return, drop").line_count() == 3

test "a null has one type, whichever way the routine goes on from it" {
  expect complaint("null, branch x, number --, return, x:, test")
    == "test (step 5) needs flag at stack position 0, but finds number"

  routine = "null, branch x, number --, return, x:, drop"
  expect checked(routine).effect() is some(effect) and "{effect}" == "( -- )"
  expect before(5, routine) == "number"
}

test "a line's own placeholder takes the next name after the alphabet runs out" {
  routine = "drop, ".repeat(27) + "null, drop"
  report = checked(routine)
  letters = "a b c d e f g h i j k l m n o p q r s t u v w x y z a1".words()
  expect report.inputs() == letters.map(letter => Item<Kind>.placeholder(letter))
  expect report.greatest_depth() == 27
  expect before(27, routine) == "" and before(28, routine) == "'b1"
}
