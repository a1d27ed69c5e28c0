// The names that an effect's placeholders are printed with.

import ../stackeffects { Effect, Item }
import ./assembler { Kind }

fn effect(text: Str) -> Effect<Kind> { Effect.parse(text, Kind.from_name) }

fn placeholders(names: [Text]) -> List<Item<Kind>> { names.map(name => :placeholder(name)) }

fn listed(inputs: [Text], outputs: [Text]) -> Effect<Kind> {
  Effect.new(placeholders(inputs), placeholders(outputs))
}

// Also expects the text to read back.
fn printed(made: Effect<Kind>) -> Text {
  read_back = effect("{made}")
  expect read_back.inputs() == made.inputs() and read_back.outputs() == made.outputs()
  "{made}"
}

test "a written effect prints its names, and lists its letters" {
  swap = each(effect("'below 'top -- 'top 'below"), listed(["below", "top"], ["top", "below"]))
  expect printed(swap) == "( 'below 'top -- 'top 'below )"
  expect swap.inputs() == placeholders(["a", "b"]) and swap.outputs() == placeholders(["b", "a"])
}

test "whatever names the notation takes are printed just as they were written" {
  text = each(
    "( -- '?nothing )",
    "( 'b 'a -- '?d 'a '?c )",
    "( 'x 'x_2 'X 'x -- 'x_2 )",
    "( 'number number -- flag '?flag )",
    "( 'a' ''a '' '-- 'größe -- '?'b '?--- )",
  )

  expect printed(effect(text)) == text
}

test "a name that the notation can't spell is printed as its letter" {
  odd = each("", " ", "two words", "x ", "x\n", "x\u{a0}y", "x\u{200b}", "?x", "x,", "x)", "x'y")
  expect printed(listed(["kept", odd], [odd, "new"])) == "( 'kept 'b -- 'b '?new )"
  expect printed(listed(["kept"], [odd])) == "( 'kept -- '?b )"
}

test "such a letter never displaces a name" {
  expect printed(listed(["", "a"], ["", "a_2"])) == "( 'a_3 'a -- 'a_3 '?a_2 )"
}

test "an effect with any names reads back" (inputs: List<Text>, outputs: List<Text>) {
  _ = printed(listed(inputs, outputs + inputs))
}

const constant_drop: Effect<Kind> = Effect.new([:placeholder("junk")], [])

test "an effect can be a constant" { expect printed(constant_drop) == "( 'junk -- )" }

test "names don't count when steps are compared, or in the key that README.md suggests" {
  expect effect("'x --").named("drop") == effect("'y --").named("drop")

  effects = [effect("'x --"), effect("'y --"), effect("flag --")]
  keys = effects.map(made => (made.inputs(), made.outputs(), made.greatest_depth()))
  expect Set.of(keys).size == 2
}
