import ../stackeffects { Effect }
import ./helpers { Kind, Shape, effect_of, parsed }

test "an effect is read with or without parentheses, however it's spaced" {
  text = each("'x int -- 'x", "( 'x int -- 'x )", "('x int -- 'x)", " ( 'x\tint\n--  'x )\n")
  expect parsed(text) == Effect<Kind>.new([:placeholder("x"), :known(:int)], [:placeholder("x")])
}

expect parsed("--") == Effect<Kind>.new([], [])
expect parsed("'int -- int") == Effect<Kind>.new([:placeholder("a")], [:known(:int)])

expect parsed("") fails :no_separator
expect parsed("int--int") fails :no_separator
expect parsed("int -- int -- int") fails :second_separator
expect parsed("itn -- int") fails :unknown_type("itn")
expect parsed("'a -- a") fails :unknown_type("a")
expect parsed("' -- ") fails :unknown_type("'")
expect parsed("( int -- int") fails :unknown_type("(")

expect "{parsed("--")}" == "( -- )"
expect "{parsed("'top 'next flag -- 'next text 'new")}" == "( 'a 'b flag -- 'b text 'c )"

test "a printed effect reads back the same" (shape: Shape) {
  effect = effect_of(shape)
  expect parsed("{effect}") == effect
}

fn complaint_about(text: Str) -> Text {
  "{parsed(text)}" catch e { "{e}" }
}

expect complaint_about("int") == "an effect needs -- between its inputs and its outputs"
expect complaint_about("-- --") == "an effect can only have one --"
expect complaint_about("a -- a") == "a isn't a type, and a placeholder is written as in 'a"
