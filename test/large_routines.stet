// Checks routines of a million lines, in shapes that would take hours if each label cost as much as
// the stack is deep, or if the next line to take were searched for.
import stackeffects { Effect, Line, check_routine }

data WrongAnswer { about: Text }

type Lines = List<Line<Text>>

// The types here are plain texts, so every word names one.
fn step(notation: Str) -> Line<Text> {
  :step(Effect<Text>.parse(notation, word => some(Text(word))).named(notation))
}

fn check(about: Str, is_right: Bool) {
  if not is_right { fail WrongAnswer { about } }
}

fn labels_on_a_deep_stack() {
  one = step("-- number")
  add = step("number number -- number")
  var lines = List.filled(100_000, one)
  for at in 0..200_000 {
    lines.extend([:branch(["L{at}"]), copy one, copy add, :label("L{at}")])
  }

  lines += List.filled(100_000, step("'a --"))

  report = check_routine(lines)
  check("an empty effect", report.effect() is some(effect) and "{effect}" == "( -- )")
  check("a great depth", report.greatest_depth() == 100_001)
  check("a deep line", report.stack_before(500_000) == List.filled(100_000, :known("number")))
}

// Two tall stacks are built apart, and meet at a label for each depth. Only the last is wrong.
fn a_late_conflict() {
  count = 170_000
  var lines: Lines = [:branch(["other"])]
  null = step("-- '?a")
  for depth in 0..count { lines.extend([copy null, :branch(["{depth}"])]) }
  lines.extend([step("-- flag"), :return, :label("other")])
  one = step("-- number")
  for depth in 0..count { lines.extend([copy one, :branch(["{depth}"])]) }
  lines.extend([one, :return])
  last_return = lines.size - 1
  for depth in 0..count { lines.extend([:label("{depth}"), :abort]) }

  complaint = "{check_routine(lines).input_count()}" catch e { "{e}" }
  wanted =
    "the routine's end expects flag at stack position 0, but line {last_return} brings number"
  check("a late conflict", complaint == wanted)
}

// Each block swaps two items, and jumps to the one before it. A branch at the start enters them.
fn blocks_in_reverse(entries: [Text], inputs: Str) {
  var lines: Lines = [:branch(entries), :abort, :label("0"), step("number --"), :return]
  swap = step("'a 'b -- 'b 'a")
  for at in 1..=333_333 { lines.extend([:label("{at}"), copy swap, :jump("{at - 1}")]) }

  found = check_routine(lines).inputs().map(item => "{item}")
  check("blocks in reverse", found.join(" ") == inputs)
}

fn main() {
  labels_on_a_deep_stack()
  a_late_conflict()
  blocks_in_reverse(["333333"], "number 'a")
  blocks_in_reverse(List.filled_by(333_333, at => "{333_333 - at}"), "number number")
}
