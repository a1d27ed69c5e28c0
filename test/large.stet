// Checks programs of a million steps, in shapes that would take hours if each step cost as much as
// the stack is deep.
import stackeffects { Effect, Step, compose, merge, repeat }

const count = 500_000

data WrongAnswer { about: Text }

// The types here are plain texts, so every word names one.
fn step(notation: Str) -> Step<Text> {
  Effect<Text>.parse(notation, word => some(Text(word))).named(notation)
}

fn many(notation: Str) -> List<Step<Text>> { List.filled(count, step(notation)) }

fn check(about: Str, is_right: Bool) {
  if not is_right { fail WrongAnswer { about } }
}

fn main() {
  sum = compose([step("-- int")] + many("-- int") + many("int int -- int"))
  check("a tall stack", "{sum}" == "( -- int )" and sum.greatest_depth() == count + 1)

  // Only the last step says what type all of the inputs have.
  chain = compose(many("'a 'a -- 'a") + [step("int --")])
  check("a deep stack", chain.inputs() == List.filled(count + 1, :known("int")))

  broken = [step("-- text")] + many("-- int") + many("'a 'a -- 'a")
  complaint = "{compose(broken)}" catch e { "{e.index}: {e.expected}, {e.found}" }
  check("a late mismatch", complaint == "1000000: text, int")

  choice = merge(many("'a int -- 'a") + many("text 'a -- text"))
  check("many branches", "{choice}" == "( text int -- text )")

  // Each item moves down one place, so the int reaches all of them.
  names = List.filled_by(count, at => "'item{at}")
  shift = step("{names.join(" ")} -- {names[1..].join(" ")} int")
  check("a wide loop", repeat(shift).outputs() == List.filled(count, :known("int")))

  // Each output has to be looked up among all of the inputs.
  inputs = names.join(" ")
  marked = step("{inputs} -- {inputs.replace("'", "'?new-")} {inputs}").effect
  check("many marks", "{marked}".count("?") == count and step("{marked}").effect == marked)

  // Every placeholder wants the same name.
  drops = compose(many("'junk --") + many("'junk --"))
  text = "{drops}"
  check("one name", text.ends_with(" 'junk_1000000 -- )") and step(text).effect == drops)

  slip = "{step("{inputs} -- {inputs} 'itme").effect}" catch e { "{e}" }
  check("a late slip", slip.starts_with("no input has the placeholder 'itme,"))
}
