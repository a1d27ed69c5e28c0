// Reads routines such as "top:, swap, branch top", where commas set the lines apart.

import ../stackeffects { Line, Report, check_routine }
import ./helpers { Kind, step_of }

pub fn line_of(text: Str) -> Line<Kind> {
  if text.strip_suffix(":") is some(name) { return :label(name) }
  match text.words().list() {
    ["jump", name] => :jump(name)
    ["branch", ..] => :branch(text.words().list()[1..].map(name => Text(name)))
    ["return"] => :return
    ["abort"] => :abort
    else => :step(step_of(text))
  }
}

pub fn lines_of(text: Str) -> List<Line<Kind>> {
  if text.is_empty() { [] } else { text.split(',').map(line => line_of(line.trim())) }
}

pub fn checked(text: Str, max_inputs: Size? = none) -> Report<Kind> {
  check_routine(lines_of(text), max_inputs)
}

pub fn complaint(text: Str, max_inputs: Size? = none) -> Text {
  _ = checked(text, max_inputs) catch e { return "{e}" }
  "accepted"
}
