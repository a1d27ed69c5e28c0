// A calculator that checks its definitions before it runs them.
import stackeffects { Effect, Line, Step, check_routine, compose, merge, repeat }

type Kind = number | flag

fn word(name: Str, notation: Str) -> Step<Kind> {
  Effect<Kind>.parse(notation, Kind.from_name).named(name)
}

fn report(step: Step<Kind>) {
  effect = step.effect
  depths = "needs {effect.input_count()}, reaches {effect.greatest_depth()}"
  Console.print("{step.name} {effect} {depths}")
}

fn main() {
  dup = word("dup", "'a -- 'a 'a")
  swap = word("swap", "'a 'b -- 'b 'a")
  constant = word("constant", "-- number")
  times = word("*", "number number -- number")
  less = word("<", "number number -- flag")
  branch = word("branch", "flag --")
  nothing = word("nothing", "--")

  square = compose([dup, times]).named("square")
  report(square)

  // dup 0 < if -1 * then
  negate = compose([constant, times]).named("negate")
  condition = compose([dup, constant, less, branch]).named("condition")
  report(compose([condition, merge([negate, nothing]).named("if")]).named("abs"))

  // begin dup 100 < while square repeat
  one_pass = compose([square, condition]).named("pass")
  report(compose([condition, repeat(one_pass).named("while")]).named("grow"))

  // Swapping only sometimes is safe if both items have the same type.
  report(compose([branch, merge([swap, nothing]).named("if")]).named("maybe-swap"))

  _ = compose([less, constant, times]) catch e { Console.print("{e}") }
  _ = merge([negate, times]) catch e { Console.print("{e}") }
  _ = repeat(word("is-zero", "number -- flag")) catch e { Console.print("{e}") }

  // The same abs as bytecode, which returns early.
  var lines: List<Line<Kind>> = [
    :step(condition),
    :branch(["negative"]),
    :return,
    :label("negative"),
    :step(negate),
  ]

  if check_routine(lines, max_inputs: 1).effect() is some(effect) {
    report(effect.named("flat-abs"))
  }

  _ = check_routine(lines, max_inputs: 0) catch e { Console.print("{e}") }
  lines.push(:step(dup))
  _ = check_routine(lines) catch e { Console.print("{e}") }
}
