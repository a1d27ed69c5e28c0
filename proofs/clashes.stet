part of draft

// Turns what the solver claims of a clash, which is about cells, into claims about stacks. In each
// lemma, `cells` are those that the solver has just added for a step's `slots`.

// Whether a guess solves the draft, and a step that has just been added to it.
spec fn Draft.admits(self, guess: Guess<T>, slots: [Slot<T>], cells: [Cell]) -> Bool {
  guess.solves(@solver.slots) and fits(slots, guess.types_of(cells))
}

// What the solver claims when a step's inputs clash with some of the draft's cells.
spec fn Draft.inputs_clash(
  self,
  slots: [Slot<T>],
  cells: [Cell],
  taken: [Cell],
  clash: Clash<T>,
) -> Bool {
  taken.size <= cells.size
    and (any guess: Guess<T> {
      @admits(guess, slots, cells) and guess.reaches(clash, cells[..taken.size], taken)
    })
    and every guess: Guess<T> {
      if @admits(guess, slots, cells) and guess.reaches(clash, cells[..taken.size], taken) {
        clash.is_between(guess.types_of(cells[..taken.size]), guess.types_of(taken))
      }
    }
}

// A guess that reaches the clash gives a stack that the step can take, and that matches `found`
// up to there.
proof fn inputs_reach_clash<T: Owned + Copy + Equal>(
  slots: [Slot<T>],
  cells: [Cell],
  taken: [Cell],
  clash: Clash<T>,
  guess: Guess<T>,
  found: Row<T>,
) {
  require taken.size <= cells.size, fits(slots, guess.types_of(cells))
  require guess.reaches(clash, cells[..taken.size], taken)
  require taken.size <= found.types.size and found.top(taken.size) == guess.types_of(taken)

  claim any expected: Row<T>, left: Row<T> {
    can_turn(slots, taken.size, expected, left)
      and match_below(expected.types, found.types, clash.position)
  }

  untouched = found.types[..found.types.size - taken.size]
  expected = Row { types: untouched + guess.types_of(cells[..taken.size]) }
  left = Row { types: untouched + guess.types_of(cells[taken.size..]) }
  prove expected.top(taken.size) + left.top(slots.size - taken.size) == guess.types_of(cells)
}

// Any two such stacks give a guess that reaches the clash, so they have its types.
proof fn inputs_have_clash<T: Owned + Copy + Equal>(
  draft: Draft<T>,
  slots: [Slot<T>],
  cells: [Cell],
  taken: [Cell],
  clash: Clash<T>,
  guess: Guess<T>,
  found: Row<T>,
  expected: Row<T>,
  left: Row<T>,
) {
  require draft.are_new(cells, slots, taken.size), draft.inputs_clash(slots, cells, taken, clash)
  require guess.solves(draft.solver.slots), every cell in taken { cell < draft.solver.slots.size }
  require taken.size <= found.types.size and found.top(taken.size) == guess.types_of(taken)
  require can_turn(slots, taken.size, expected, left)
  require match_below(expected.types, found.types, clash.position), clash.position < taken.size

  claim clash.is_between(expected.types, found.types)

  types = expected.top(taken.size) + left.top(slots.size - taken.size)
  longer = draft.solver.extended(guess, types)
  extending_keeps(draft, guess, types, cells)
  prove longer.types_of(cells[..taken.size]) == expected.top(taken.size)
  prove longer.types_of(taken) == found.top(taken.size)
}

proof fn input_clash_is_exact<T: Owned + Copy + Equal>(
  draft: Draft<T>,
  source: Source,
  slots: [Slot<T>],
  input_count: Int,
  cells: [Cell],
  clash: Clash<T>,
) {
  spec given = if source is :before { draft.before } else { draft.after }

  require draft.are_new(cells, slots, input_count), clash.position < input_count <= given.size
  require draft.inputs_clash(slots, cells, given[given.size - input_count..], clash)

  claim draft.refuses_inputs(source, slots, input_count, clash)

  taken = given[given.size - input_count..]
  prove every guess: Guess<T> {
    if draft.admits(guess, slots, cells) and guess.reaches(clash, cells[..taken.size], taken) {
      any found: Row<T>, other: Row<T>, expected: Row<T>, left: Row<T> {
        draft.can_give(source, found, other)
          and can_turn(slots, input_count, expected, left)
          and match_below(expected.types, found.types, clash.position)
      }
    }
  } by {
    before = Row { types: guess.types_of(draft.before) }
    after = Row { types: guess.types_of(draft.after) }
    prove draft.shows(guess, before, after) and draft.allows(before, after)
    inputs_reach_clash(slots, cells, taken, clash, guess, Row { types: guess.types_of(given) })
  }

  prove every guess: Guess<T>, found: Row<T>, other: Row<T>, expected: Row<T>, left: Row<T> {
    (before, after) = if source is :before { (found, other) } else { (other, found) }
    if draft.shows(guess, before, after)
        and can_turn(slots, input_count, expected, left)
        and match_below(expected.types, found.types, clash.position) {
      clash.is_between(expected.types, found.types)
    }
  } by {
    inputs_have_clash(draft, slots, cells, taken, clash, guess, found, expected, left)
  }
}

// The cells of the stack that a branch leaves.
spec fn Draft.left_by(self, input_count: Int, cells: [Cell]) -> [Cell] {
  require 0 <= input_count <= min(cells.size, @before.size)

  @before[..@before.size - input_count] + cells[input_count..]
}

// Whether a guess lets a branch take its inputs, and reaches a clash in what it leaves.
spec fn Draft.reaches_outputs(
  self,
  guess: Guess<T>,
  slots: [Slot<T>],
  input_count: Int,
  cells: [Cell],
  clash: Clash<T>,
) -> Bool {
  0 <= input_count <= min(cells.size, @before.size)
    and @admits(guess, slots, cells)
    and guess.types_of(cells[..input_count])
      == guess.types_of(@before[@before.size - input_count..])
    and guess.reaches(clash, @after, @left_by(input_count, cells))
}

proof fn output_clash_is_exact<T: Owned + Copy + Equal>(
  draft: Draft<T>,
  slots: [Slot<T>],
  input_count: Int,
  cells: [Cell],
  clash: Clash<T>,
) {
  require draft.are_new(cells, slots, input_count), input_count <= draft.before.size
  require any guess: Guess<T> {
    draft.reaches_outputs(guess, slots, input_count, cells, clash)
  }

  require every guess: Guess<T> {
    if draft.reaches_outputs(guess, slots, input_count, cells, clash) {
      clash.is_between(
        guess.types_of(draft.after),
        guess.types_of(draft.left_by(input_count, cells)),
      )
    }
  }

  claim draft.refuses_outputs(slots, input_count, clash)

  leaves = draft.left_by(input_count, cells)
  prove every guess: Guess<T> {
    if draft.reaches_outputs(guess, slots, input_count, cells, clash) {
      any before: Row<T>, expected: Row<T>, found: Row<T> {
        draft.allows(before, expected)
          and can_turn(slots, input_count, before, found)
          and match_below(expected.types, found.types, clash.position)
      }
    }
  } by {
    before = Row { types: guess.types_of(draft.before) }
    found = Row { types: guess.types_of(leaves) }
    prove before.top(input_count) + found.top(slots.size - input_count) == guess.types_of(cells)
  }

  prove every guess: Guess<T>, before: Row<T>, expected: Row<T>, found: Row<T> {
    if draft.shows(guess, before, expected)
        and can_turn(slots, input_count, before, found)
        and match_below(expected.types, found.types, clash.position) {
      clash.is_between(expected.types, found.types)
    }
  } by {
    types = before.top(input_count) + found.top(slots.size - input_count)
    longer = draft.solver.extended(guess, types)
    extending_keeps(draft, guess, types, cells)

    // The branch's inputs have the same types as the top of the draft's stack.
    prove longer.types_of(cells[..input_count]) == before.top(input_count)
    prove longer.types_of(draft.before[draft.before.size - input_count..])
      == before.top(input_count)
    prove longer.types_of(leaves) == found.top(leaves.size)
    prove draft.reaches_outputs(longer, slots, input_count, cells, clash)
  }
}
