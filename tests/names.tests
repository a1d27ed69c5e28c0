// The names that an effect's placeholders are printed with.

import random
import ../stackeffects { Effect, Item, Line, check_routine, compose, merge, repeat }
import ./helpers { Kind, composed, parsed, printed, program, step_of }

fn placeholders(names: [Text]) -> List<Item<Kind>> { names.map(name => :placeholder(name)) }

fn listed(inputs: [Text], outputs: [Text]) -> Effect<Kind> {
  Effect.new(placeholders(inputs), placeholders(outputs))
}

test "a written effect prints its names, and lists its letters" {
  swap = each(parsed("'below 'top -- 'top 'below"), listed(["below", "top"], ["top", "below"]))
  expect printed(swap) == "( 'below 'top -- 'top 'below )"
  expect swap.inputs() == placeholders(["a", "b"]) and swap.outputs() == placeholders(["b", "a"])
}

test "whatever names the notation takes are printed just as they were written" {
  text = each(
    "( -- '?nothing )",
    "( 'b 'a -- '?d 'a '?c )",
    "( 'x 'x_2 'X 'x -- 'x_2 )",
    "( 'number number -- flag '?flag )",
    "( 'a' ''a '' '-- 'größe -- '?'b '?--- )",
  )

  expect printed(parsed(text)) == text
}

test "a name that the notation can't spell is printed as its letter" {
  odd = each("", " ", "two words", "x ", "x\n", "x\u{a0}y", "x\u{200b}", "?x", "x,", "x)", "x'y")
  expect printed(listed(["kept", odd], [odd, "new"])) == "( 'kept 'b -- 'b '?new )"
  expect printed(listed(["kept"], [odd])) == "( 'kept -- '?b )"
}

test "such a letter never displaces a name" {
  expect printed(listed(["", "a"], ["", "a_2"])) == "( 'a_3 'a -- 'a_3 '?a_2 )"
}

test "an effect with any names reads back" (inputs: List<Text>, outputs: List<Text>) {
  _ = printed(listed(inputs, outputs + inputs))
}

const constant_drop: Effect<Kind> = Effect.new([:placeholder("junk")], [])

test "an effect can be a constant" { expect printed(constant_drop) == "( 'junk -- )" }

test "names don't count when steps are compared, or in the key that README.md suggests" {
  expect parsed("'x --").named("drop") == parsed("'y --").named("drop")

  effects = [parsed("'x --"), parsed("'y --"), parsed("flag --")]
  keys = effects.map(made => (made.inputs(), made.outputs(), made.greatest_depth()))
  expect Set.of(keys).size == 2
}

fn merged(text: Str) -> Text { printed(merge(program(text))) }

test "a placeholder is named by the first step to take its deepest input" {
  expect composed("swap, dup") == "( 'below 'top -- 'top 'below 'below )"
  expect composed("dup, swap") == "( 'item -- 'item 'item )"
  expect composed("drop, swap") == "( 'below 'top 'junk -- 'top 'below )"
  expect composed("dup, drop, 'same 'same --") == "( 'same 'same -- )"
}

test "a combined step passes its names on" {
  group = compose(program("drop, swap")).named("group")
  expect printed(compose([group] + program("negate"))) == "( number 'top 'junk -- 'top number )"
}

test "the first branch to take an item names it" {
  expect merged(each("drop, nip", "nip, drop")) == "( 'old 'old -- 'old )"
  expect merged("dup, 'x 'y -- 'x 'y 'y") == "( 'x 'item -- 'x 'item 'item )"
  expect merged("'x 'y -- 'x 'y 'y, dup") == "( 'x 'y -- 'x 'y 'y )"
  expect merged("skip, swap") == "( 'below 'below -- 'below 'below )"
}

test "a loop has its body's names" {
  expect printed(repeat(step_of("swap"))) == "( 'below 'below -- 'below 'below )"
}

test "in a combined effect, a placeholder that no input has keeps its letter" {
  expect composed("dup, null") == "( 'item -- 'item 'item '?b )"
  expect composed("null") == "( -- '?a )" and merged("null") == "( -- '?a )"
}

test "a routine's effect has letters, and passes them on" {
  report = check_routine(program("swap, dup").map(step => Line<Kind>.step(step)))
  routine = report.effect() else panic("it reaches its end")
  expect printed(routine) == "( 'a 'b -- 'b 'a 'a )"
  expect report.stack_before(1) == placeholders(["b", "a"])

  step = routine.named("routine")
  expect printed(compose(program("drop") + [step])) == "( 'a 'b 'junk -- 'b 'a 'a )"
  expect printed(compose([step] + program("drop, drop, nip"))) == "( 'old 'a 'b -- 'b )"
}

test "two placeholders are never printed with one name" {
  expect composed("drop, drop, drop") == "( 'junk 'junk_2 'junk_3 -- )"
  expect merged("dup, 'item 'y -- 'item 'y 'y") == "( 'item 'item_2 -- 'item 'item_2 'item_2 )"
  expect composed("'b -- 'b, null") == "( 'b -- 'b '?b_2 )"
}

test "a suffix never displaces a name" {
  expect composed("'junk_2 --, drop, drop") == "( 'junk 'junk_3 'junk_2 -- )"
}

test "a suffix is only there while it's needed" {
  group = compose(program("'x -- 'x, 'x 'y -- 'y 'x")).named("group")
  expect printed(group.effect) == "( 'x 'x_2 -- 'x_2 'x )"
  expect printed(compose([group] + program("negate"))) == "( number 'x -- 'x number )"
}

test "how steps are grouped doesn't change what's printed" (seed: u64) {
  var rng = random.new(seed)
  words = program("swap, dup, drop, nip, null, negate, skip, 'b 'b -- 'b, 'a 'junk_2 'top -- 'a")
  steps = List.filled_by(8, _ => words[rng.below(words.size)])
  whole = printed(compose(steps))
  for to in 0..=steps.size {
    for from in 0..=to {
      group = compose(steps[from..to]).named("group")
      expect printed(compose(steps[..from] + [group] + steps[to..])) == whole
    }
  }
}

test "a suffix goes before all of the ' that end a name" {
  expect composed("'x' --, 'x' --") == "( 'x' 'x_2' -- )"
  expect composed("'x' --, 'x_2' --, 'x' --") == "( 'x' 'x_2' 'x_3' -- )"
  expect composed("'x' --, 'x --, 'x' --, 'x --") == "( 'x 'x' 'x_2 'x_2' -- )"
  expect composed("''x'' --, ''x'' --") == "( ''x'' ''x_2'' -- )"
  expect merged("'x' -- 'x', 'x' 'y -- 'x' 'y") == "( 'x' 'x_2' -- 'x' 'x_2' )"
  expect composed("'' --, '' --") == "( '' '_2' -- )"
}

// Every text of up to so many characters, from one of each kind that names treat differently.
fn short_names(size: Size) -> List<Text> {
  if size == 0 { return [""] }
  var names: List<Text> = [""]
  for rest in short_names(size - 1) {
    for c in "a'_2-? é".chars { names.push("{c}{rest}") }
  }

  names
}

test "whatever names clash, a combined effect reads back" {
  for name in short_names(3) {
    drop = listed([name], []).named("drop")
    for other in short_names(1) + ["{name}_2", "_2{name}"] {
      keep = listed([name, other], [name, other]).named("keep")
      choice = merge([listed([name], [name]).named("top"), keep])
      _ = printed(choice)
      _ = printed(repeat(choice.named("body")))
      _ = printed(compose([drop, drop, keep] + program("null")))
    }
  }
}
