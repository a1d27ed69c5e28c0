part of draft

// Turns the solver's claims, which are about cells, into claims about stacks. In each lemma,
// `cells` are those that the solver has just added for a step's `slots`.

spec fn Draft.are_new(self, cells: [Cell], slots: [Slot<T>], input_count: Int) -> Bool {
  0 <= input_count <= slots.size
    and cells.size == slots.size
    and every at, cell in cells { cell == @solver.slots.size + at }
}

proof fn extending_keeps<T: Owned + Copy + Equal>(
  draft: Draft<T>,
  guess: Guess<T>,
  types: [Slot<T>],
  cells: [Cell],
) {
  require draft.are_new(cells, types, 0), guess.solves(draft.solver.slots)

  claim draft.solver.extended(guess, types).solves(draft.solver.slots)
  claim draft.solver.extended(guess, types).types_of(draft.before) == guess.types_of(draft.before)
  claim draft.solver.extended(guess, types).types_of(draft.after) == guess.types_of(draft.after)
  claim draft.solver.extended(guess, types).types_of(cells) == types
}

// What `run` asks of a guess.
spec fn Draft.shows_run(
  self,
  guess: Guess<T>,
  slots: [Slot<T>],
  input_count: Int,
  cells: [Cell],
  before: Row<T>,
  after: Row<T>,
) -> Bool {
  untouched = @after.size - input_count
  0 <= input_count <= min(cells.size, @after.size)
    and guess.solves(@solver.slots)
    and fits(slots, guess.types_of(cells))
    and guess.types_of(cells[..input_count]) == guess.types_of(@after[untouched..])
    and replaces(
      before,
      guess.types_of(@before),
      after,
      guess.types_of(@after[..untouched] + cells[input_count..]),
    )
}

proof fn run_is_exact<T: Owned + Copy + Equal>(
  draft: Draft<T>,
  slots: [Slot<T>],
  input_count: Int,
  cells: [Cell],
) {
  require draft.are_new(cells, slots, input_count), input_count <= draft.after.size

  claim every before: Row<T>, after: Row<T>, guess: Guess<T> {
    if draft.shows_run(guess, slots, input_count, cells, before, after) {
      any between: Row<T> {
        draft.allows(before, between) and can_turn(slots, input_count, between, after)
      }
    }
  } by {
    run_is_sound(draft, slots, input_count, cells, before, after, guess)
  }

  claim every before: Row<T>, after: Row<T>, between: Row<T>, guess: Guess<T> {
    if draft.shows(guess, before, between) and can_turn(slots, input_count, between, after) {
      any longer: Guess<T> {
        draft.shows_run(longer, slots, input_count, cells, before, after)
      }
    }
  } by {
    run_is_complete(draft, slots, input_count, cells, before, between, after, guess)
  }
}

proof fn run_is_sound<T: Owned + Copy + Equal>(
  draft: Draft<T>,
  slots: [Slot<T>],
  input_count: Int,
  cells: [Cell],
  before: Row<T>,
  after: Row<T>,
  guess: Guess<T>,
) {
  require draft.shows_run(guess, slots, input_count, cells, before, after)

  claim any between: Row<T> {
    draft.allows(before, between) and can_turn(slots, input_count, between, after)
  }

  between = Row {
    types: before.types[..before.types.size - draft.before.size] + guess.types_of(draft.after),
  }

  prove draft.shows(guess, before, between)
  prove differ_only_on_top(between, input_count, after, slots.size - input_count)
  prove between.top(input_count) == guess.types_of(cells[..input_count])
  prove after.top(slots.size - input_count) == guess.types_of(cells[input_count..])
  prove between.top(input_count) + after.top(slots.size - input_count) == guess.types_of(cells)
  prove can_turn(slots, input_count, between, after)
}

proof fn run_is_complete<T: Owned + Copy + Equal>(
  draft: Draft<T>,
  slots: [Slot<T>],
  input_count: Int,
  cells: [Cell],
  before: Row<T>,
  between: Row<T>,
  after: Row<T>,
  guess: Guess<T>,
) {
  require draft.are_new(cells, slots, input_count), input_count <= draft.after.size
  require draft.shows(guess, before, between), can_turn(slots, input_count, between, after)

  claim any longer: Guess<T> {
    draft.shows_run(longer, slots, input_count, cells, before, after)
  }

  untouched = draft.after.size - input_count
  types = between.top(input_count) + after.top(slots.size - input_count)
  longer = draft.solver.extended(guess, types)
  extending_keeps(draft, guess, types, cells)
  prove longer.types_of(cells[..input_count]) == between.top(input_count)
  prove longer.types_of(draft.after[untouched..]) == between.top(input_count)
  prove longer.types_of(draft.after[..untouched] + cells[input_count..])
    == after.top(untouched + slots.size - input_count)
  prove draft.shows_run(longer, slots, input_count, cells, before, after)
}

// What `agree_with` asks of a guess.
spec fn Draft.shows_branch(
  self,
  guess: Guess<T>,
  slots: [Slot<T>],
  input_count: Int,
  cells: [Cell],
  before: Row<T>,
  after: Row<T>,
) -> Bool {
  untouched = @before.size - input_count
  0 <= input_count <= min(cells.size, @before.size)
    and @shows(guess, before, after)
    and fits(slots, guess.types_of(cells))
    and guess.types_of(cells[..input_count]) == guess.types_of(@before[untouched..])
    and guess.types_of(@after) == guess.types_of(@before[..untouched] + cells[input_count..])
}

proof fn agreement_is_exact<T: Owned + Copy + Equal>(
  draft: Draft<T>,
  slots: [Slot<T>],
  input_count: Int,
  cells: [Cell],
) {
  require draft.are_new(cells, slots, input_count), input_count <= draft.before.size
  require draft.before.size - input_count == draft.after.size - (slots.size - input_count)

  claim every before: Row<T>, after: Row<T>, guess: Guess<T> {
    if draft.shows_branch(guess, slots, input_count, cells, before, after) {
      can_turn(slots, input_count, before, after)
    }
  }

  claim every before: Row<T>, after: Row<T>, guess: Guess<T> {
    if draft.shows(guess, before, after) and can_turn(slots, input_count, before, after) {
      any longer: Guess<T> {
        draft.shows_branch(longer, slots, input_count, cells, before, after)
      }
    }
  } by {
    agreement_is_complete(draft, slots, input_count, cells, before, after, guess)
  }
}

proof fn agreement_is_complete<T: Owned + Copy + Equal>(
  draft: Draft<T>,
  slots: [Slot<T>],
  input_count: Int,
  cells: [Cell],
  before: Row<T>,
  after: Row<T>,
  guess: Guess<T>,
) {
  require draft.are_new(cells, slots, input_count), input_count <= draft.before.size
  require draft.shows(guess, before, after), can_turn(slots, input_count, before, after)

  claim any longer: Guess<T> {
    draft.shows_branch(longer, slots, input_count, cells, before, after)
  }

  types = before.top(input_count) + after.top(slots.size - input_count)
  extending_keeps(draft, guess, types, cells)
}

pub proof fn allows_something<T: Owned + Copy + Equal>(draft: Draft<T>) {
  claim any before: Row<T>, after: Row<T> { draft.allows(before, after) }

  guess = some_solution(draft.solver.slots)
  before = Row { types: guess.types_of(draft.before) }
  after = Row { types: guess.types_of(draft.after) }
  prove draft.shows(guess, before, after) and draft.allows(before, after)
}
