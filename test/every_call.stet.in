// Makes each of the package's calls. test/release.sh releases this from a separate project, after
// adding a type Kind, and a function `nth` that gives a different Kind for each number.

import local/stackeffects { Effect, Item, Line, Step, check_routine, compose, merge, repeat }

fn look_up(word: Str) -> Kind? { word.to_int().map(number => nth(number)) }

fn step(notation: Str) -> Step<Kind> { Effect<Kind>.parse(notation, look_up).named(notation) }

fn check(about: Str, is_right: Bool) {
  if not is_right { Console.print("wrong: {about}") }
}

fn main() {
  one = Item<Kind>.known(nth(1))
  push = Effect<Kind>.new([], [one]).named("push")
  dup = step("'item -- 'item 'item")
  check("parse", step("-- 1").effect == push.effect and step("-- 2").effect != push.effect)
  check("print", "{push.effect}" == "( -- {one} )" and "{one}" == "{nth(1)}")

  pair = compose([push, dup])
  check("items", pair.inputs().is_empty() and pair.outputs() == [one, one])
  check("counts", pair.input_count() == 0 and pair.output_count() == 2)
  check("depths", pair.depth_change() == 2 and pair.greatest_depth() == 2)
  check("merge", merge([step("-- '?any"), push]) == push.effect)
  check("repeat", repeat(step("'item -- 1")) == step("1 -- 1").effect)

  mismatch = "{compose([push, step("2 --")])}" catch e { "{e}" }
  check("a mismatch", mismatch.ends_with("needs {nth(2)} at stack position 0, but finds {one}"))

  lines: List<Line<Kind>> = [:step(dup), :branch(["out"]), :step(step("1 -- 1")), :label("out")]
  report = check_routine(lines, max_inputs: 1)
  check("a routine's effect", report.effect() == step("1 -- 1 1").effect)
  check("a routine's inputs", report.inputs() == [one] and report.input_count() == 1)
  check("a routine's size", report.greatest_depth() == 2 and report.line_count() == 4)
  check("a line's stack", report.stack_before(1) is some(stack) and stack == [one, one])

  wrong: List<Line<Kind>> = [:label("top"), :step(step("1 -- 2")), :jump("top")]
  conflict = "{check_routine(wrong).input_count()}" catch e { "{e}" }
  check("a conflict", conflict.starts_with("the label top expects {one} at stack position 0"))

  Console.print("done")
}
