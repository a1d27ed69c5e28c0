part of stackeffects

// Shows that a routine which is the flat form of a sequence, a choice or a loop has the stacks and
// depths that composing, merging or repeating gives.

spec fn is_well_formed<T: Owned + Copy + Equal>(lines: [Line<T>]) -> Bool {
  can_reach(lines, lines.size) and every at in 0..lines.size { has_good_labels(lines, at) }
}

// Whether a routine can have one stack at its start, and another at its end.
spec fn can_go<T: Owned + Copy + Equal>(lines: [Line<T>], before: Row<T>, after: Row<T>) -> Bool {
  any typing: Typing<T> {
    typing.suits(lines) and typing.at(0) == before and typing.at(lines.size) == after
  }
}

spec fn is_outcome_of<T: Owned + Copy + Equal>(found: Effect<T>?, lines: [Line<T>]) -> Bool {
  if found is some(effect) {
    is_balanced(lines)
      and is_just_enough(lines, effect.input_count(), effect.greatest_depth())
      and every before: Row<T>, after: Row<T> {
        if before.types.size == effect.input_count() {
          effect.allows(before, after) == can_go(lines, before, after)
        }
      }
  } else {
    every before: Row<T>, after: Row<T> { not can_go(lines, before, after) }
  }
}

// This has to be a lemma, and not a claim on `routine_outcome`. A program only proves the claims of
// the functions that it reaches, so in one that checks no routine, such as test/large.stet, that
// claim would be unconfirmed, though three laws rest on it.
proof fn routine_outcome_is_exact<T: Owned + Copy + Equal>(lines: [Line<T>]) {
  require is_well_formed(lines)

  claim if routine_outcome(lines) returns flat { is_outcome_of(flat, lines) }

  typings_are_balanced(lines)
}

proof fn outcomes_agree<T: Owned + Copy + Equal>(
  lines: [Line<T>],
  flat: Effect<T>?,
  other: Effect<T>?,
) {
  require is_outcome_of(flat, lines)
  require every before: Row<T>, after: Row<T> {
    (other is some(effect) and effect.allows(before, after)) == can_go(lines, before, after)
  }

  require if flat is some(first) and other is some(second) {
    first.input_count() == second.input_count()
      and first.greatest_depth() == second.greatest_depth()
  }

  claim flat == other

  if flat is some(first) { allows_itself(first) }

  if other is some(second) { allows_itself(second) }

  if flat is some(first) and other is some(second) { same_meaning_is_equal(first, second) }
}

proof fn visits_are_places<T: Owned + Copy + Equal>(lines: [Line<T>]) {
  claim every visit: Visit {
    if can_happen(lines, visit) { 0 <= visit.place <= lines.size }
  }
}

spec fn visit_after<T: Owned + Copy + Equal>(steps: [Step<T>], count: Int) -> Visit {
  require 0 <= count <= steps.size

  Visit { place: count, change: total_change(steps[..count]) }
}

proof fn sequence_has_ways<T: Owned + Copy + Equal>(
  lines: [Line<T>],
  steps: [Step<T>],
  count: Int,
) {
  require is_flat_sequence(lines, steps), 0 <= count <= steps.size

  claim every at in 0..=count {
    can_happen(lines, visit_after(steps, at)) and can_reach(lines, at)
  }

  way_starts(lines)
  if count > 0 {
    sequence_has_ways(lines, steps, count - 1)
    way_continues(lines, visit_after(steps, count - 1), visit_after(steps, count))
  }
}

proof fn sequence_has_runs<T: Owned + Copy + Equal>(lines: [Line<T>], steps: [Step<T>]) {
  require is_flat_sequence(lines, steps)

  claim every before: Row<T>, after: Row<T> {
    can_go(lines, before, after) == can_run(steps, before, after)
  } by {
    sequence_has_ways(lines, steps, steps.size)
    unfold can_run(steps, before, after)
    prove every trace: Trace<T> {
      if trace.follows(steps, before, after) { can_go(lines, before, after) }
    } by {
      prove Typing { stacks: trace.stacks }.suits(lines)
    }

    prove every typing: Typing<T> {
      if typing.suits(lines) and typing.at(0) == before and typing.at(lines.size) == after {
        can_run(steps, before, after)
      }
    } by {
      prove every at, step in steps { step.effect.allows(typing.at(at), typing.at(at + 1)) } by {
        prove can_reach(lines, at) and goes_to(lines, at, at + 1)
      }

      trace = Trace { stacks: range_list(0, steps.size + 1).map(at => typing.at(at)) }
      trace_runs(trace, steps, before, after)
    }
  }
}

proof fn sequence_has_depths<T: Owned + Copy + Equal>(
  lines: [Line<T>],
  steps: [Step<T>],
  inputs: Int,
  greatest: Int,
) {
  require is_flat_sequence(lines, steps),
    is_balanced(lines),
    is_just_enough(lines, inputs, greatest)

  claim inputs == depth_needed(steps) and greatest == inputs + greatest_rise(steps)

  sequence_has_ways(lines, steps, steps.size)
  prove every visit: Visit {
    if can_happen(lines, visit) {
      visit.inputs_needed(lines) <= depth_needed(steps)
        and visit.rise(lines) <= greatest_rise(steps)
    }
  } by {
    prove can_happen(lines, visit_after(steps, visit.place))
  }

  prove every at, step in steps {
    step.effect.input_count() <= inputs + total_change(steps[..at])
      and inputs + total_change(steps[..at]) + step.effect.depths.rise() <= greatest
  } by {
    prove can_happen(lines, visit_after(steps, at))
  }
}

// Which of a choice's branches a line belongs to.
spec fn branch_at(place: Int) -> Int { (place - 1) / 3 }

proof fn choice_has_lines<T: Owned + Copy + Equal>(
  lines: [Line<T>],
  names: [Text],
  branches: [Step<T>],
) {
  require is_flat_choice(lines, names, branches)

  claim every place in 1..lines.size {
    0 <= branch_at(place) < branches.size and match place - 3 * branch_at(place) {
      1 => lines[place].defines(names[branch_at(place)])
      2 => lines[place] == :step(branches[branch_at(place)])
      3 => lines[place] is :return
      else => false
    }
  }
}

proof fn choice_has_ways<T: Owned + Copy + Equal>(
  lines: [Line<T>],
  names: [Text],
  branches: [Step<T>],
) {
  require is_flat_choice(lines, names, branches)

  claim is_well_formed(lines)
  claim every at, branch in branches { has_branch(lines, at, branch) }

  choice_has_lines(lines, names, branches)
  prove every at, branch in branches { has_branch(lines, at, branch) } by {
    change = branch.effect.depth_change()
    way_starts(lines)
    way_continues(
      lines,
      Visit { place: 3 * at + 2, change: 0 },
      Visit { place: 3 * at + 3, change },
    )
  }
}

spec fn has_branch<T: Owned + Copy + Equal>(lines: [Line<T>], at: Int, branch: Step<T>) -> Bool {
  change = branch.effect.depth_change()
  goes_to(lines, 0, 3 * at + 1)
    and can_happen(lines, Visit { place: 3 * at + 1, change: 0 })
    and can_happen(lines, Visit { place: 3 * at + 2, change: 0 })
    and can_happen(lines, Visit { place: 3 * at + 3, change })
    and can_happen(lines, Visit { place: lines.size, change })
}

proof fn choice_has_runs<T: Owned + Copy + Equal>(
  lines: [Line<T>],
  names: [Text],
  branches: [Step<T>],
) {
  require is_flat_choice(lines, names, branches)

  claim every before: Row<T>, after: Row<T> {
    if all_allow(branches, before, after) { can_go(lines, before, after) }
  } by {
    choice_has_lines(lines, names, branches)
    typing = Typing {
      stacks: lines.map(line => if line is :return { after } else { before }) + [after],
    }

    prove typing.suits(lines)
  }

  claim every typing: Typing<T> {
    if typing.suits(lines) { all_allow(branches, typing.at(0), typing.at(lines.size)) }
  } by {
    way_starts(lines)
    choice_has_ways(lines, names, branches)
    prove every at, branch in branches {
      branch.effect.allows(typing.at(0), typing.at(lines.size))
    } by {
      prove has_branch(lines, at, branch)
      follows(lines, typing, Visit { place: 0, change: 0 }, 3 * at + 1)
      follows(lines, typing, Visit { place: 3 * at + 1, change: 0 }, 3 * at + 2)
      follows(lines, typing, Visit { place: 3 * at + 2, change: 0 }, 3 * at + 3)
      follows(
        lines,
        typing,
        Visit { place: 3 * at + 3, change: branch.effect.depth_change() },
        lines.size,
      )
    }
  }
}

proof fn follows<T: Owned + Copy + Equal>(
  lines: [Line<T>],
  typing: Typing<T>,
  visit: Visit,
  to: Int,
) {
  require typing.suits(lines), can_happen(lines, visit), goes_to(lines, visit.place, to)

  claim lines[visit.place].allows(typing.at(visit.place), typing.at(to))
}

proof fn choice_has_depths<T: Owned + Copy + Equal>(
  lines: [Line<T>],
  names: [Text],
  branches: [Step<T>],
  flat: Effect<T>,
  merged: Effect<T>,
) {
  require is_flat_choice(lines, names, branches), is_balanced(lines)
  require is_just_enough(lines, flat.input_count(), flat.greatest_depth())
  require every branch in branches {
    branch.effect.input_count() <= merged.input_count()
      and branch.effect.depths.rise() <= merged.depths.rise()
  }

  require any branch in branches { branch.effect.input_count() == merged.input_count() }
  require any branch in branches { branch.effect.depths.rise() == merged.depths.rise() }

  claim flat.input_count() == merged.input_count() and flat.depths.rise() == merged.depths.rise()

  choice_has_lines(lines, names, branches)
  choice_has_ways(lines, names, branches)
  prove every visit: Visit {
    if can_happen(lines, visit) {
      visit.inputs_needed(lines) <= merged.input_count()
        and visit.rise(lines) <= merged.depths.rise()
    }
  }
}

proof fn loop_has_ways<T: Owned + Copy + Equal>(lines: [Line<T>], body: Step<T>) {
  require is_flat_loop(lines, body)

  spec change = body.effect.depth_change()

  claim is_well_formed(lines)
  claim every place in 0..=5 { place == 3 or can_happen(lines, Visit { place, change: 0 }) }
  claim can_happen(lines, Visit { place: 3, change })

  way_starts(lines)
  way_continues(lines, Visit { place: 1, change: 0 }, Visit { place: 2, change: 0 })
  way_continues(lines, Visit { place: 2, change: 0 }, Visit { place: 3, change })
  way_continues(lines, Visit { place: 4, change: 0 }, Visit { place: 5, change: 0 })
}

proof fn loop_has_runs<T: Owned + Copy + Equal>(lines: [Line<T>], body: Step<T>) {
  require is_flat_loop(lines, body)

  claim every stack: Row<T> {
    if body.effect.allows(stack, stack) { can_go(lines, stack, stack) }
  } by {
    prove Typing { stacks: [stack, stack, stack, stack, stack, stack] }.suits(lines)
  }

  claim every typing: Typing<T> {
    if typing.suits(lines) {
      typing.at(0) == typing.at(5) and body.effect.allows(typing.at(0), typing.at(0))
    }
  } by {
    loop_has_ways(lines, body)
    follows(lines, typing, Visit { place: 0, change: 0 }, 1)
    follows(lines, typing, Visit { place: 2, change: 0 }, 3)
    follows(lines, typing, Visit { place: 3, change: body.effect.depth_change() }, 0)
    follows(lines, typing, Visit { place: 1, change: 0 }, 4)
  }
}

proof fn loop_has_depths<T: Owned + Copy + Equal>(
  lines: [Line<T>],
  body: Step<T>,
  inputs: Int,
  greatest: Int,
) {
  require is_flat_loop(lines, body), is_balanced(lines), is_just_enough(lines, inputs, greatest)

  claim inputs == body.effect.input_count() and greatest == body.effect.greatest_depth()

  visits_are_places(lines)
  loop_has_ways(lines, body)
}
