part of stackeffects

// Checks a flat list of lines, with labels, jumps and returns.

// What's known about a routine that was accepted.
pub type Report<T: Owned + Copy + Equal> { room: Room }

// What the stack needs on every way through a routine, including those that abort or never end.
type Room { inputs: Size, greatest: Size } where inputs <= greatest

// Checks a routine's labels, and then its depths. It starts at line 0, with at most `max_inputs`
// items if that's given.
pub fn check_routine<T: Owned + Copy + Equal>(
  lines: [Line<T>],
  max_inputs: Size? = none,
) -> Report<T> fails DuplicateLabel | UndefinedLabel | Underflow | DepthConflict {
  exits = find_exits(lines)
  order = taking_order(exits)
  Report { room: check_depths(lines, exits, order, max_inputs) }
}

// The depth that the stack needs to have at the start.
pub fn Report.input_count(self) -> Size { @room.inputs }

// The most items that are ever on a stack that starts with just the inputs.
pub fn Report.greatest_depth(self) -> Size { @room.greatest }

fn check_depths<T: Owned + Copy + Equal>(
  lines: [Line<T>],
  exits: [List<Size>],
  order: [Size],
  max_inputs: Size?,
) -> Room fails Underflow | DepthConflict {
  // How much the depth has changed since the start, just before each line and at the end.
  var changes = List<Int?>.filled(lines.size + 1, none), inputs: Size = 0, rise: Size = 0
  changes[0] = 0
  for line in order {
    var change = changes[line] else panic("a line is reached before it's taken")
    if lines[line] is :step(step) {
      needed = step.effect.input_count()
      if max_inputs is some(limit) and limit + change < needed {
        fail Underflow { step: step.name, line, needed, available: limit + change }
      }

      inputs = checked_depth(max(inputs, needed - change))
      rise = checked_depth(max(rise, change + step.effect.depths.rise()))
      change += step.effect.depth_change()
    }

    for next in exits[line] {
      if changes[next] is some(expected) and expected != change {
        fail DepthConflict { at: junction_at(lines, next), line, expected, found: change }
      }

      changes[next] = change
    }
  }

  Room { inputs, greatest: checked_depth(inputs + rise) }
}
