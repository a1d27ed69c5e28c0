// The ? that marks an output whose placeholder no input has.

import ../stackeffects { Effect, Step, compose }

type Kind = number | flag

fn effect(text: Str) -> Effect<Kind> { Effect.parse(text, Kind.from_name) }

fn steps(texts: [Str]) -> List<Step<Kind>> { texts.map(text => effect(text).named(text)) }

fn complaint_about(text: Str) -> Text {
  "{effect(text)}" catch e { "{e}" }
}

test "a marked output fits whichever type is needed" {
  expect effect("-- '?null") == Effect<Kind>.new([], [:placeholder("null")])

  used = compose(steps(["-- '?null", each("number --", "flag --")]))
  expect "{used}" == "( -- )" and used.greatest_depth() == 1
}

test "a marked output has only one type" {
  copied = steps(["-- '?n", "'a -- 'a 'a"])
  message = "{compose(copied + [effect("number flag --").named("use")])}" catch e { "{e}" }
  expect message == "use (step 2) needs flag at stack position 0, but finds number"
}

test "the mark isn't part of a name" {
  expect effect("'x -- '?n 'x '?m '?n").outputs()
    == [:placeholder("b"), :placeholder("a"), :placeholder("c"), :placeholder("b")]
}

test "a mark is refused on an input, and on an output that an input has" {
  expect effect(each("'?a -- '?a", "'?a --", "'a -- '?a")) fails :misplaced_mark("'?a")
}

expect complaint_about("'?a --") == "'?a can't have a ?, which marks an output that no input has"

test "a mark comes once, straight after the first ', and before a good name" {
  word = each("'?", "'??a", "'a?", "'?a,", "''?a", "'?a'b")
  expect effect(each("-- {word}", "{word} --", "'a -- {word}")) fails :bad_placeholder(word)
}

expect effect("-- ?a") fails :unknown_type("?a")
