part of stacks

// Turns the solver's claims, which are about cells, into claims about whole stacks.

spec fn Stacks.are_twins(self, first: Int, second: Int) -> Bool {
  @has(first)
    and @has(second)
    and @rows[first].size == @rows[second].size
    and every guess: Guess<T> {
      if guess.solves(@solver.slots) {
        guess.types_of(@rows[first]) == guess.types_of(@rows[second])
      }
    }
}

// Whether one stack is another without some of its top items.
spec fn Stacks.lies_under(self, lower: Int, upper: Int, count: Int) -> Bool {
  @has(lower)
    and @has(upper)
    and 0 <= count <= @rows[upper].size
    and @rows[lower] == @rows[upper][..@rows[upper].size - count]
}

proof fn tops_decide<T: Owned + Copy + Equal>(
  stacks: Stacks<T>,
  first: Int,
  second: Int,
  under_first: Int,
  under_second: Int,
  first_top: [Cell],
  second_top: [Cell],
) {
  require stacks.are_twins(under_first, under_second)
  require stacks.cells(first) == stacks.cells(under_first) + first_top
  require stacks.cells(second) == stacks.cells(under_second) + second_top

  claim every guess: Guess<T> {
    if guess.solves(stacks.solver.slots) {
      (stacks.filled(guess, first) == stacks.filled(guess, second))
        == (guess.types_of(first_top) == guess.types_of(second_top))
    }
  }
}

proof fn twins_underneath<T: Owned + Copy + Equal>(
  stacks: Stacks<T>,
  first: Int,
  second: Int,
  under_first: Int,
  under_second: Int,
  count: Int,
) {
  require stacks.are_twins(first, second)
  require stacks.lies_under(under_first, first, count)
  require stacks.lies_under(under_second, second, count)

  claim stacks.are_twins(under_first, under_second)
}

// `cells` are those that the solver has just added for a step's `slots`.
proof fn step_can_be_added<T: Owned + Copy + Equal>(
  stacks: Stacks<T>,
  stack: Int,
  untouched: Int,
  taken: [Cell],
  slots: [Slot<T>],
  cells: [Cell],
) {
  require stacks.has(stack) and stacks.has(untouched)
  require stacks.cells(stack) == stacks.cells(untouched) + taken
  require taken.size <= slots.size and cells.size == slots.size
  require every at, cell in cells { cell == stacks.solver.slots.size + at }

  spec left = stacks.cells(untouched) + cells[taken.size..]

  claim every guess: Guess<T> {
    if fits(slots, guess.types_of(cells))
        and guess.types_of(cells[..taken.size]) == guess.types_of(taken) {
      can_turn(slots, taken.size, stacks.filled(guess, stack), Row { types: guess.types_of(left) })
    }
  }

  claim every guess: Guess<T>, before: Row<T>, after: Row<T> {
    if guess.solves(stacks.solver.slots)
        and stacks.is_top_of(guess, stack, before)
        and can_turn(slots, taken.size, before, after) {
      any longer: Guess<T> {
        longer.solves(stacks.solver.slots)
          and stacks.are_alike(longer, guess)
          and fits(slots, longer.types_of(cells))
          and longer.types_of(cells[..taken.size]) == longer.types_of(taken)
          and left.size <= after.types.size
          and after.top(left.size) == longer.types_of(left)
      }
    }
  } by {
    types = before.top(taken.size) + after.top(slots.size - taken.size)
    longer = stacks.solver.extended(guess, types)
    prove longer.solves(stacks.solver.slots) and stacks.are_alike(longer, guess)
    prove longer.types_of(cells) == types
    prove longer.types_of(cells[..taken.size]) == longer.types_of(taken)
    prove after.top(left.size) == longer.types_of(left)
  }
}
