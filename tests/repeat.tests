import ../stackeffects { Effect, Mismatch, Step, Unbalanced, compose, merge, repeat }
import ./helpers { Kind, Shape, effect_of, parsed, program }

fn repeated(body: Str) -> Text { "{repeat(parsed(body).named("body"))}" }

expect repeated("--") == "( -- )"
expect repeated("'a number -- 'a number") == "( 'a number -- 'a number )"

// After an unknown number of passes, any of the items could be in any of the places.
expect repeated("'a 'b 'c -- 'b 'c 'a") == "( 'a 'a 'a -- 'a 'a 'a )"

// It takes three passes for the number to reach the bottom.
expect repeated("'a 'b 'c -- 'b 'c number") == "( number number number -- number number number )"

test "a body can't change the depth" {
  expect repeated("-- number") fails Unbalanced { step: "body", index: 0, expected: 0, found: 1 }
  expect repeated("'a 'b --") fails Unbalanced { step: "body", index: 0, expected: 0, found: -2 }
}

test "a body can't leave a type that its next pass would refuse" {
  expect repeated("text 'a -- number 'a") fails Mismatch {
    step: "body",
    index: 0,
    side: :outputs,
    position: 1,
    expected: :text,
    found: :number,
  }
}

test "a body that would only go wrong on its third pass is refused" {
  expect repeated("text 'a -- 'a number") fails Mismatch {
    position: 0,
    expected: :text,
    found: :number,
    ..,
  }
}

test "a loop that runs at least once may start with another type" {
  body = parsed("'a -- text").named("body")
  expect repeat(body) == parsed("text -- text")
  expect compose([body, repeat(body).named("again")]) == parsed("'a -- text")
}

test "a loop is as deep as its body" {
  expect repeat(compose(program("dup, dup, add, add")).named("triple")).greatest_depth() == 3
}

test "a loop is a choice between its body and doing nothing" (shape: Shape) {
  body = effect_of(shape).named("body")
  looped = some(repeat(body)) catch _ { none }
  chosen = some(merge([parsed("--").named("skip"), body])) catch _ { none }
  expect looped == chosen
}

// As README.md shows it.
fn while_loop(condition: Step<Kind>, body: Step<Kind>) -> Effect<Kind> {
  pass = compose([body, condition]).named("pass")
  compose([condition, repeat(pass).named("loop")])
}

test "a loop that takes a flag accepts just the bodies that leave their inputs and a flag" {
  rows = [
    "", "number", "flag", "number number", "number flag", "flag number", "flag flag",
    "number flag flag",
  ]
  taken = rows[each(0..rows.size)]
  left = rows[each(0..rows.size)]
  body = parsed("{taken} -- {left}").named("body")
  looped = some(while_loop(parsed("flag --").named("test"), body)) catch _ { none }
  if left == "{taken} flag".trim() {
    expect looped == parsed("{taken} flag -- {taken}")
  } else {
    expect looped is none
  }
}
