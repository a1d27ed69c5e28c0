// A routine's labels and depths, which are checked before its types.

import ../stackeffects { DepthConflict, DuplicateLabel, UndefinedLabel, Underflow, check_routine }
import ./assembler { checked, complaint, line_of }

// The inputs needed and the greatest depth.
fn room(text: Str, max_inputs: Size? = none) -> (Size, Size) {
  report = checked(text, max_inputs)
  (report.input_count(), report.greatest_depth())
}

expect room("") == (0, 0)
expect room("dup, one, less, test, branch big, drop, one, return, big:, dup, add") == (1, 3)

test "ways that abort or never end count, and lines that can't be reached don't" {
  expect room("test, branch ok, one, one, add, add, abort, ok:, return, yes, add") == (2, 3)
  expect room("top:, one, add, jump top") == (1, 2)
  expect room("return, drop, one, one, top:, one, jump top", max_inputs: 0) == (0, 0)
}

test "inputs that only one way needs lie under the others" {
  expect room("branch deep, one, one, abort, deep:, add, add") == (3, 5)
}

test "labels are checked first, even where they can't be reached" {
  expect checked("yes, add, return, jump nowhere") fails UndefinedLabel {
    label: "nowhere",
    line: 3,
  }

  expect checked("drop, return, a:, a:", max_inputs: 0) fails DuplicateLabel { label: "a", line: 3 }
  expect checked("a:, a:, jump b") fails DuplicateLabel { label: "a", line: 1 }
  expect checked("jump b, a:, a:") fails UndefinedLabel { label: "b", line: 0 }
}

test "a label can have any name" {
  name = each("", " ", "end", "return", "two words", "été")
  lines = [line_of("top:"), :jump(name), line_of("drop"), :label(name), line_of("one")]
  expect check_routine(lines, max_inputs: 0).greatest_depth() == 1
  expect checked("top:, jump Top") fails UndefinedLabel { label: "Top", line: 1 }
}

test "every way into a label has to bring the same depth" {
  expect checked("top:, one, branch top") fails DepthConflict {
    at: :label("top"),
    line: 2,
    expected: 0,
    found: 1,
  }

  expect checked("yes, add, branch end, drop, end:") fails DepthConflict {
    at: :label("end"),
    line: 3,
    expected: 0,
    found: -1,
  }
}

test "so does every way to the end" {
  expect checked("branch other, one, return, other:") fails DepthConflict {
    at: :end,
    line: 3,
    expected: 1,
    found: 0,
  }

  expect checked("branch other, return, other:, drop, return") fails DepthConflict {
    at: :end,
    line: 4,
    expected: 0,
    found: -1,
  }
}

test "a branch hands its stack to its labels in their order, and then to the next line" {
  expect checked("a:, b:, branch c, one, branch b a, c:") fails DepthConflict {
    at: :label("b"),
    line: 4,
    expected: 0,
    found: 1,
  }
}

test "a step can't need more inputs than the limit" {
  routine = "one, branch skip, add, dup, skip:"
  expect checked(routine, max_inputs: 0) fails Underflow {
    step: "add",
    line: 2,
    needed: 2,
    available: 1,
  }

  expect room(routine, max_inputs: each(1, 5, 1 << 56)) == (1, 2) and room(routine) == (1, 2)
  expect checked("drop, drop, add", max_inputs: 3) fails Underflow {
    step: "add",
    line: 2,
    needed: 2,
    available: 1,
  }
}

test "of an underflow and a conflict, the one that's met first is given" {
  expect checked("top:, drop, branch top", max_inputs: 0) fails Underflow { line: 1, .. }
  expect checked("top:, one, branch top, add", max_inputs: 0) fails DepthConflict { line: 2, .. }
}

test "each failure has a message" {
  expect complaint("a:, a:") == "the label a (line 1) is already defined"
  expect complaint("jump b") == "the label b (line 0) isn't defined"
  expect complaint("one, add", max_inputs: 0) == "add (line 1) needs 2 items, but finds 1"
  expect complaint("drop", max_inputs: 0) == "drop (line 0) needs 1 item, but finds 0"
  expect complaint("top:, one, jump top")
    == "the label top expects a change in depth of 0, but line 2 brings 1"
  expect complaint("branch a, return, a:, drop")
    == "the routine's end expects a change in depth of 0, but line 3 brings -1"
}
