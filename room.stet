part of stackeffects

// Checks a routine's depths, and knows nothing of its types.

// What the stack needs on every way through a routine, including those that abort or never end.
type Room { inputs: Size, greatest: Size } where inputs <= greatest

// A step has just one handover, so it's checked along with that, here and for its types.
fn check_depths<T: Owned + Copy + Equal>(
  lines: [Line<T>],
  handovers: [Handover],
  max_inputs: Size?,
) -> Room fails Underflow | DepthConflict {
  proved require are_handovers(handovers, lines)

  claim if succeeds {
    is_balanced(lines)
      and is_just_enough(lines, result.inputs, result.greatest)
      and if max_inputs is some(limit) { result.inputs <= limit }
  }

  claim if fails Underflow(problem) { max_inputs is some(limit) and problem.is_about(lines, limit) }
  claim if fails DepthConflict(problem) { problem.is_about(lines) and not is_balanced(lines) }

  // How much the depth has changed since the start, just before each line and at the end.
  var changes = List<Int?>.filled(lines.size + 1, none), inputs: Size = 0, rise: Size = 0
  changes[0] = 0
  proof way_starts(lines)
  for at, handover in handovers {
    invariant has_only_real_visits(lines, changes, inputs, rise)
    invariant every done in handovers[..at] {
      is_measured(done, lines, changes) and has_room(done, lines, changes, inputs, rise)
    }

    Handover { from, to } = handover
    var change = changes[from] else panic("a line is reached before it's taken")
    spec visit = Visit { place: from, change }
    if lines[from] is :step(step) {
      needed = step.effect.input_count()
      if max_inputs is some(limit) and limit + change < needed {
        fail Underflow { step: step.name, line: from, needed, available: limit + change }
      }

      inputs = checked_depth(max(inputs, needed - change))
      rise = checked_depth(max(rise, change + step.effect.depths.rise()))
      change += step.effect.depth_change()
    }

    proof way_continues(lines, visit, Visit { place: to, change })
    if changes[to] is some(expected) and expected != change {
      fail DepthConflict { at: junction_at(lines, to), line: from, expected, found: change }
    }

    changes[to] = change
  }

  proof measures_are_exact(lines, handovers, changes, inputs, rise)
  Room { inputs, greatest: checked_depth(inputs + rise) }
}
