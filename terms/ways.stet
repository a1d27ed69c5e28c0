part of stackeffects

// What the claims mean by a routine, and by a way through it. None of this is compiled. A place is
// a line, or the routine's end.

spec fn Line.defines(self, label: Text) -> Bool { self is :label(name) and name == label }

// The labels that a line can go to.
spec fn Line.targets(self) -> [Text] {
  match self {
    :jump(name) => [name]
    :branch(names) => names
    else => []
  }
}

spec fn is_defined<T: Owned + Copy + Equal>(lines: [Line<T>], label: Text) -> Bool {
  any line in lines { line.defines(label) }
}

spec fn has_good_labels<T: Owned + Copy + Equal>(lines: [Line<T>], at: Int) -> Bool {
  0 <= at < lines.size
    and (if lines[at] is :label(name) { not is_defined(lines[..at], name) })
    and every label in lines[at].targets() { is_defined(lines, label) }
}

spec fn is_first_bad_line<T: Owned + Copy + Equal>(lines: [Line<T>], at: Int) -> Bool {
  0 <= at < lines.size
    and not has_good_labels(lines, at)
    and every earlier in 0..at { has_good_labels(lines, earlier) }
}

spec fn DuplicateLabel.is_about<T: Owned + Copy + Equal>(self, lines: [Line<T>]) -> Bool {
  is_first_bad_line(lines, @line) and lines[@line].defines(@label)
}

spec fn UndefinedLabel.is_about<T: Owned + Copy + Equal>(self, lines: [Line<T>]) -> Bool {
  is_first_bad_line(lines, @line) and is_first_undefined(lines, lines[@line].targets(), @label)
}

spec fn is_first_undefined<T: Owned + Copy + Equal>(
  lines: [Line<T>],
  names: [Text],
  label: Text,
) -> Bool {
  not is_defined(lines, label) and any at, name in names {
    name == label and every earlier in names[..at] { is_defined(lines, earlier) }
  }
}

spec fn goes_to<T: Owned + Copy + Equal>(lines: [Line<T>], from: Int, to: Int) -> Bool {
  0 <= from < lines.size
    and 0 <= to <= lines.size
    and ((to == from + 1 and lines[from] is :step(_) | :label(_) | :branch(_))
      or (to == lines.size and lines[from] is :return)
      or (lines.get(to) is some(:label(name)) and lines[from].targets().has(name)))
}

// Any line but a step leaves the stack alone.
spec fn depths_at<T: Owned + Copy + Equal>(lines: [Line<T>], place: Int) -> Depths {
  if lines.get(place) is some(:step(step)) {
    step.effect.depths
  } else {
    Depths { before: 0, after: 0, greatest: 0 }
  }
}

// An arrival at a place, with how much the depth has changed since the start.
spec data Visit { place: Int, change: Int }

spec fn Visit.leads_to<T: Owned + Copy + Equal>(self, next: Visit, lines: [Line<T>]) -> Bool {
  goes_to(lines, @place, next.place) and next.change == @change + depths_at(lines, @place).change()
}

spec data Way { visits: List<Visit> }

spec fn Way.ends_with<T: Owned + Copy + Equal>(self, last: Visit, lines: [Line<T>]) -> Bool {
  @visits.size > 0
    and @visits[0] == Visit { place: 0, change: 0 }
    and @visits[@visits.size - 1] == last
    and every at in 1..@visits.size { @visits[at - 1].leads_to(@visits[at], lines) }
}

spec fn can_happen<T: Owned + Copy + Equal>(lines: [Line<T>], visit: Visit) -> Bool {
  opaque

  any way: Way { way.ends_with(visit, lines) }
}

spec fn can_reach<T: Owned + Copy + Equal>(lines: [Line<T>], place: Int) -> Bool {
  any visit: Visit { visit.place == place and can_happen(lines, visit) }
}

// Whether all the ways to a place change the depth by the same amount.
spec fn is_balanced<T: Owned + Copy + Equal>(lines: [Line<T>]) -> Bool {
  every first: Visit, second: Visit {
    if can_happen(lines, first) and can_happen(lines, second) and first.place == second.place {
      first.change == second.change
    }
  }
}

// The fewest inputs with which the visit's line has all that it needs.
spec fn Visit.inputs_needed<T: Owned + Copy + Equal>(self, lines: [Line<T>]) -> Int {
  depths_at(lines, @place).before - @change
}

// How far above the start the stack gets, just before the visit's line or during it.
spec fn Visit.rise<T: Owned + Copy + Equal>(self, lines: [Line<T>]) -> Int {
  @change + depths_at(lines, @place).rise()
}

spec fn has_enough_inputs<T: Owned + Copy + Equal>(lines: [Line<T>], inputs: Int) -> Bool {
  every visit: Visit {
    if can_happen(lines, visit) { visit.inputs_needed(lines) <= inputs }
  }
}

// Whether the stack never runs out or passes the greatest depth, whichever way the routine goes,
// and neither number could be smaller.
spec fn is_just_enough<T: Owned + Copy + Equal>(
  lines: [Line<T>],
  inputs: Int,
  greatest: Int,
) -> Bool {
  (every visit: Visit {
    if can_happen(lines, visit) {
      visit.inputs_needed(lines) <= inputs and inputs + visit.rise(lines) <= greatest
    }
  })
    and (any visit: Visit {
      can_happen(lines, visit) and visit.inputs_needed(lines) == inputs
    })
    and any visit: Visit {
      can_happen(lines, visit) and inputs + visit.rise(lines) == greatest
    }
}

// Whether some way gets to the step with the items that are said to be available, and too few.
spec fn Underflow.is_about<T: Owned + Copy + Equal>(self, lines: [Line<T>], limit: Int) -> Bool {
  lines.get(@line) is some(:step(step))
    and @step == step.name
    and @needed == step.effect.input_count()
    and 0 <= @available < @needed
    and can_happen(lines, Visit { place: @line, change: @available - limit })
}

spec fn Junction.is_at<T: Owned + Copy + Equal>(self, lines: [Line<T>], place: Int) -> Bool {
  match self {
    :label(name) => lines.get(place) is some(line) and line.defines(name)
    :end => place == lines.size
  }
}

// Whether one way to the junction has the expected change, and one through the line has the other.
spec fn DepthConflict.is_about<T: Owned + Copy + Equal>(self, lines: [Line<T>]) -> Bool {
  @expected != @found and any last: Visit, place: Size {
    last.place == @line
      and can_happen(lines, last)
      and last.leads_to(Visit { place, change: @found }, lines)
      and @at.is_at(lines, place)
      and can_happen(lines, Visit { place, change: @expected })
  }
}

// A whole stack of actual types for each place. Only those that can be reached matter.
spec data Typing<T: Owned + Copy + Equal> { stacks: List<Row<T>> }

spec fn Typing.at(self, place: Int) -> Row<T> { @stacks.get(place) else Row { types: [] } }

spec fn Typing.start_depth(self) -> Int { @at(0).types.size }

spec fn Line.allows(self, before: Row<T>, after: Row<T>) -> Bool {
  if self is :step(step) { step.effect.allows(before, after) } else { before == after }
}

// Whether each line that's reached can turn its own stack into that of each place that it goes to.
// Then whichever way the routine goes, every line finds its stack.
spec fn Typing.suits(self, lines: [Line<T>]) -> Bool {
  every from, line in lines {
    every to in 0..=lines.size {
      if can_reach(lines, from) and goes_to(lines, from, to) { line.allows(@at(from), @at(to)) }
    }
  }
}

spec fn Report.reaches(self, place: Int) -> Bool { @layout.before.get(place) is some(some(_)) }

// Whether the typing is one way to fill in the report's placeholders.
spec fn Report.allows(self, typing: Typing<T>) -> Bool { @layout.allows(typing) }

spec fn Report.has_ends_of(self, effect: Effect<T>) -> Bool {
  every before: Row<T>, after: Row<T> {
    (before.types.size == @input_count() and effect.allows(before, after))
      == any typing: Typing<T> {
        @allows(typing) and typing.at(0) == before and typing.at(@line_count()) == after
      }
  }
}

// A typing's stacks at the start, at the end if that can be reached, and before a line.
spec fn Report.types_around(self, typing: Typing<T>, line: Int) -> [Slot<T>] {
  outputs = if @reaches(@line_count()) { typing.at(@line_count()).types } else { [] }
  typing.at(0).types + outputs + typing.at(line).types
}

spec fn Layout.allows(self, typing: Typing<T>) -> Bool {
  any guess: Guess<T> { @shows(guess, typing) }
}

spec fn Layout.shows(self, guess: Guess<T>, typing: Typing<T>) -> Bool {
  guess.solves(@stacks.solver.slots) and every place, known in @before {
    if known is some(stack) { typing.at(place) == @stacks.filled(guess, stack) }
  }
}

// Whether the lines are just the steps, in order.
spec fn is_flat_sequence<T: Owned + Copy + Equal>(lines: [Line<T>], steps: [Step<T>]) -> Bool {
  lines.size == steps.size and every at, step in steps { lines[at] == :step(step) }
}

// A branch to some labels, each of which is followed by a step and a return. The first can be left
// out of the branch's list, since it's the next line.
spec fn is_flat_choice<T: Owned + Copy + Equal>(
  lines: [Line<T>],
  names: [Text],
  branches: [Step<T>],
) -> Bool {
  0 < names.size == branches.size
    and lines.size == 1 + 3 * names.size
    and (every i in 0..names.size, j in 0..i { names[i] != names[j] })
    and lines[0] is :branch(targets)
    and (targets == names or targets == names[1..])
    and every at, branch in branches {
      lines[3 * at + 1].defines(names[at])
        and lines[3 * at + 2] == :step(branch)
        and lines[3 * at + 3] is :return
    }
}

// That's `top:, branch out, body, jump top, out:`, with any two names.
spec fn is_flat_loop<T: Owned + Copy + Equal>(lines: [Line<T>], body: Step<T>) -> Bool {
  lines is [:label(top), :branch(targets), :step(step), :jump(target), :label(out)]
    and top != out
    and targets == [out]
    and step == body
    and target == top
}
