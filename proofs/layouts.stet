part of stackeffects

// Shows that a finished layout allows just the typings that suit its routine.

// Whether it has the start's stack, and some way gets to each of its stacks with that depth.
spec fn Layout.has_real_depths(self, lines: [Line<T>], inputs: Int) -> Bool {
  @before.size == lines.size + 1
    and @before[0] is some(start)
    and @stacks.depth_of(start) == inputs
    and every place, known in @before {
      if known is some(stack) {
        can_happen(lines, Visit { place, change: @stacks.depth_of(stack) - inputs })
      }
    }
}

spec fn Layout.extends(self, earlier: Layout<T>) -> Bool {
  @stacks.extends(earlier.stacks)
    and @before.size == earlier.before.size
    and every place, known in earlier.before { known is none or @before[place] == known }
}

// Whether a line can turn its stack into another place's, however their types are filled in.
spec fn Layout.obeys(self, lines: [Line<T>], from: Int, to: Int) -> Bool {
  lines.get(from) is some(line)
    and @before.get(from) is some(some(given))
    and @before.get(to) is some(some(left))
    and every guess: Guess<T> {
      if guess.solves(@stacks.solver.slots) {
        line.allows(@stacks.filled(guess, given), @stacks.filled(guess, left))
      }
    }
}

// The same as `allows`, for a typing that may have more items underneath.
spec fn Layout.admits(self, typing: Typing<T>) -> Bool {
  any guess: Guess<T> { @shows_top(guess, typing) }
}

spec fn Layout.shows_top(self, guess: Guess<T>, typing: Typing<T>) -> Bool {
  guess.solves(@stacks.solver.slots) and every place, known in @before {
    if known is some(stack) { @stacks.is_top_of(guess, stack, typing.at(place)) }
  }
}

// The same, if one more stack is to be the top of a row.
spec fn Layout.admits_with(self, typing: Typing<T>, stack: Stack, row: Row<T>) -> Bool {
  any guess: Guess<T> {
    @shows_top(guess, typing) and @stacks.is_top_of(guess, stack, row)
  }
}

spec fn Layout.depth_at(self, place: Int) -> Int {
  if @before.get(place) is some(some(stack)) { @stacks.depth_of(stack) } else { 0 }
}

// Whether a line's stack is deep enough, and leaves one as deep as any that's at a place already.
spec fn Layout.has_depths_for(self, lines: [Line<T>], from: Int, to: Int) -> Bool {
  0 <= from < lines.size
    and 0 <= to <= lines.size
    and @before.size == lines.size + 1
    and if @before[from] is not none {
      depths_at(lines, from).before <= @depth_at(from)
        and (@before[to] is none
          or @depth_at(to) == @depth_at(from) + depths_at(lines, from).change())
    }
}

proof fn handover_has_depths<T: Owned + Copy + Equal>(
  layout: Layout<T>,
  lines: [Line<T>],
  inputs: Int,
  handover: Handover,
) {
  require is_balanced(lines), has_enough_inputs(lines, inputs)
  require layout.has_real_depths(lines, inputs), goes_to(lines, handover.from, handover.to)

  spec last = Visit { place: handover.from, change: layout.depth_at(handover.from) - inputs }
  spec next = Visit {
    place: handover.to,
    change: last.change + depths_at(lines, last.place).change(),
  }

  claim layout.has_depths_for(lines, handover.from, handover.to)
  claim if layout.before[handover.from] is not none {
    can_reach(lines, handover.from) and can_happen(lines, next)
  }

  if layout.before[handover.from] is not none { way_continues(lines, last, next) }
}

proof fn typing_has_depths<T: Owned + Copy + Equal>(lines: [Line<T>], typing: Typing<T>) {
  require typing.suits(lines)

  claim every visit: Visit {
    if can_happen(lines, visit) {
      typing.at(visit.place).types.size == typing.start_depth() + visit.change
    }
  } by {
    prove every way: Way {
      if way.ends_with(visit, lines) {
        typing.at(visit.place).types.size == typing.start_depth() + visit.change
      }
    } by {
      way_has_depths(lines, typing, way, visit, way.visits.size - 1)
    }
  }
}

proof fn way_has_depths<T: Owned + Copy + Equal>(
  lines: [Line<T>],
  typing: Typing<T>,
  way: Way,
  last: Visit,
  at: Int,
) {
  require typing.suits(lines), way.ends_with(last, lines), 0 <= at < way.visits.size

  spec visit = way.visits[at]

  claim can_happen(lines, visit)
    and typing.at(visit.place).types.size == typing.start_depth() + visit.change

  way_starts(lines)
  if at > 0 {
    previous = way.visits[at - 1]
    way_has_depths(lines, typing, way, last, at - 1)
    way_continues(lines, previous, visit)
    prove can_reach(lines, previous.place)
  }
}

// A routine that has a typing has no conflict in its depths, and that typing has enough inputs.
proof fn typings_are_balanced<T: Owned + Copy + Equal>(lines: [Line<T>]) {
  claim every typing: Typing<T> {
    if typing.suits(lines) {
      is_balanced(lines) and has_enough_inputs(lines, typing.start_depth())
    }
  } by {
    typing_has_depths(lines, typing)
    prove every visit: Visit {
      if can_happen(lines, visit) { visit.inputs_needed(lines) <= typing.start_depth() }
    } by {
      prove if lines.get(visit.place) is some(:step(step)) {
        can_reach(lines, visit.place)
          and goes_to(lines, visit.place, visit.place + 1)
          and step.effect.allows(typing.at(visit.place), typing.at(visit.place + 1))
      }
    }
  }
}

spec fn Layout.is_exact(self, lines: [Line<T>], inputs: Int) -> Bool {
  (every place, known in @before { (known is not none) == can_reach(lines, place) })
    and (any typing: Typing<T> { @allows(typing) })
    and every typing: Typing<T> {
      @allows(typing) == (typing.suits(lines) and typing.start_depth() == inputs)
    }
}

spec fn Layout.typing(self, guess: Guess<T>) -> Typing<T> {
  opaque

  claim every place, known in @before {
    if known is some(stack) { result.at(place) == @stacks.filled(guess, stack) }
  }

  Typing { stacks: @before.map(known => @stacks.filled(guess, known else 0)) }
}

proof fn layout_is_exact<T: Owned + Copy + Equal>(
  layout: Layout<T>,
  lines: [Line<T>],
  handovers: [Handover],
  inputs: Int,
) {
  require are_handovers(handovers, lines), layout.has_real_depths(lines, inputs)
  require every handover in handovers { layout.obeys(lines, handover.from, handover.to) }
  require every typing: Typing<T> {
    if typing.suits(lines) and typing.start_depth() >= inputs { layout.admits(typing) }
  }

  claim layout.is_exact(lines, inputs)

  handovers_cover(lines, handovers)
  prove every place, known in layout.before { (known is not none) == can_reach(lines, place) }
  example = some_solution(layout.stacks.solver.slots)
  prove layout.shows(example, layout.typing(example)) and layout.allows(layout.typing(example))
  prove every typing: Typing<T>, guess: Guess<T> {
    if layout.shows(guess, typing) { typing.suits(lines) and typing.start_depth() == inputs }
  }

  prove every typing: Typing<T>, guess: Guess<T> {
    if typing.suits(lines) and typing.start_depth() == inputs and layout.shows_top(guess, typing) {
      layout.shows(guess, typing)
    }
  } by {
    typing_has_depths(lines, typing)
  }
}

proof fn finishing_keeps_typings<T: Owned + Copy + Equal>(earlier: Layout<T>, later: Layout<T>) {
  require later.stacks.extends(earlier.stacks), later.before == earlier.before
  require every guess: Guess<T> {
    guess.solves(later.stacks.solver.slots) == guess.solves(earlier.stacks.solver.slots)
  }

  claim every typing: Typing<T> { later.allows(typing) == earlier.allows(typing) }
}
