part of solver

// Shows that `describe` leaves nothing out, by extending any types that fit its answer to a guess
// for all the cells. `flat` has the slot of each cell's root.

spec fn resolved<T: Owned>(slots: [Slot<T>]) -> [Slot<T>] {
  slots.map(slot => if slot is :like(root) { slots.get(root) else slot } else { slot })
}

proof fn resolving_keeps_solutions<T: Owned + Equal>(slots: [Slot<T>]) {
  require points_back(slots), is_flat(slots)

  claim is_canonical(resolved(slots))
  claim every guess: Guess<T> { guess.solves(resolved(slots)) == guess.solves(slots) }
}

spec fn describes<T: Owned + Equal>(answer: [Slot<T>], flat: [Slot<T>], cells: [Cell]) -> Bool {
  answer.size == cells.size
    and (every cell in cells { cell < flat.size })
    and (every at, cell in cells {
      if flat[cell] is :known(_) { answer[at] == flat[cell] } else { answer[at] is :like(_) }
    })
    and every i, first in cells {
      every j, second in cells {
        if flat[first] == flat[second] { answer[i] == answer[j] }
      }
    }
}

spec fn solution<T: Owned + Equal>(flat: [Slot<T>], cells: [Cell], types: [Slot<T>]) -> Guess<T> {
  Guess { types: flat.map(slot => chosen_for(slot, flat, cells, types)) }
}

spec fn chosen_for<T: Owned + Equal>(
  slot: Slot<T>,
  flat: [Slot<T>],
  cells: [Cell],
  types: [Slot<T>],
) -> Slot<T> {
  if slot is :known(_) { return slot }
  at = cells.find_where(cell => flat.get(cell) == slot) else return slot
  types.get(at) else slot
}

proof fn solution_is_right<T: Owned + Equal>(
  answer: [Slot<T>],
  flat: [Slot<T>],
  cells: [Cell],
  types: [Slot<T>],
) {
  require is_canonical(flat), describes(answer, flat, cells), fits(answer, types)

  claim solution(flat, cells, types).solves(flat)
  claim solution(flat, cells, types).types_of(cells) == types
}

// Until a solver fails, there's always a guess that solves it.
pub spec fn some_solution<T: Owned + Equal>(slots: [Slot<T>]) -> Guess<T> {
  opaque

  require points_back(slots)

  claim result.types.size == slots.size and result.solves(slots)

  last = slots.last() else return Guess { types: [] }
  earlier = some_solution(slots[..slots.size - 1])
  Guess { types: earlier.types + [earlier.fill(last)] }
}

// Returns a guess that's the same for the solver's cells, and has the given types for new ones.
internal spec fn Solver.extended(self, guess: Guess<T>, types: [Slot<T>]) -> Guess<T> {
  opaque

  claim every cell in 0..@slots.size { result.type_of(cell) == guess.type_of(cell) }
  claim every at, kind in types { result.type_of(@slots.size + at) == kind }

  Guess { types: range_list(0, @slots.size).map(cell => guess.type_of(cell)) + types }
}
