// Reads routines such as "top:, swap, branch top", where commas set the lines apart.

import ../stackeffects { Effect, Line, Report, check_routine }
import ./helpers { Kind }

const dictionary: Map<Text, Text> = Map.of_pairs([
  ("one", "-- number"),
  ("yes", "-- flag"),
  ("null", "-- '?a"),
  ("dup", "'a -- 'a 'a"),
  ("drop", "'a --"),
  ("swap", "'a 'b -- 'b 'a"),
  ("add", "number number -- number"),
  ("less", "number number -- flag"),
  ("test", "flag --"),
])

pub fn line_of(text: Str) -> Line<Kind> {
  if text.strip_suffix(":") is some(name) { return :label(name) }
  match text.words().list() {
    ["jump", name] => :jump(name)
    ["branch", ..] => :branch(text.words().list()[1..].map(name => Text(name)))
    ["return"] => :return
    ["abort"] => :abort
    else => :step(Effect<Kind>.parse(dictionary[text], Kind.from_name).named(text))
  }
}

pub fn lines_of(text: Str) -> List<Line<Kind>> {
  if text.is_empty() { [] } else { text.split(',').map(line => line_of(line.trim())) }
}

pub fn checked(text: Str, max_inputs: Size? = none) -> Report<Kind> {
  check_routine(lines_of(text), max_inputs)
}

pub fn complaint(text: Str, max_inputs: Size? = none) -> Text {
  _ = checked(text, max_inputs) catch e { return "{e}" }
  "accepted"
}
