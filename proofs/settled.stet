part of draft

// Shows that `agree_with` gets the same answer if it skips the settled items under `start`.

spec fn Draft.can_skip(self, input_count: Int, cells: [Cell], start: Int) -> Bool {
  0 <= input_count <= cells.size
    and @before.size - input_count == @after.size - (cells.size - input_count)
    and 0 <= start <= min(@settled, @before.size - input_count)
}

// The cells of the stack that a branch leaves, from `start` up.
spec fn Draft.left_from(self, input_count: Int, cells: [Cell], start: Int) -> [Cell] {
  require @can_skip(input_count, cells, start)

  @before[start..@before.size - input_count] + cells[input_count..]
}

proof fn settled_items_agree<T: Owned + Copy + Equal>(
  draft: Draft<T>,
  input_count: Int,
  cells: [Cell],
  start: Int,
) {
  require draft.can_skip(input_count, cells, start)

  claim every guess: Guess<T> {
    if guess.solves(draft.solver.slots) {
      (guess.types_of(draft.after) == guess.types_of(draft.left_by(input_count, cells)))
        == (guess.types_of(draft.after[start..])
          == guess.types_of(draft.left_from(input_count, cells, start)))
    }
  }
}

proof fn settled_items_keep_clash<T: Owned + Copy + Equal>(
  draft: Draft<T>,
  input_count: Int,
  cells: [Cell],
  start: Int,
  clash: Clash<T>,
) {
  require draft.can_skip(input_count, cells, start), clash.position < draft.after.size - start

  spec whole = draft.left_by(input_count, cells)
  spec top = draft.left_from(input_count, cells, start)

  claim every guess: Guess<T> {
    if guess.solves(draft.solver.slots) {
      guess.reaches(clash, draft.after, whole) == guess.reaches(clash, draft.after[start..], top)
        and clash.is_between(guess.types_of(draft.after), guess.types_of(whole))
          == clash.is_between(guess.types_of(draft.after[start..]), guess.types_of(top))
    }
  }
}
