// Works out the types of stack items, from facts of the form "these two have the same type".

part proofs/solver

import ./slots { Row, Slot, fits, has_at, is_canonical, match_below, points_back }

// Identifies one item in a Solver.
pub type Cell = Size

// A union-find, with a slot for each cell. Of the cells that share a type, only the root holds it.
pub type Solver<T: Owned + Copy + Equal> { pub readonly slots: List<Slot<T>> }
  claim points_back(@slots)

  // A caller's type may be large, so the solver never keeps more copies than it was given.
  claim every pub method except [add] { type_count(@slots) <= type_count(old @slots) }

// Two rows of cells can't have the same types. The position counts down from their ends.
pub data Clash<T: Owned> { position: Size, expected: T, found: T }

pub fn Solver.new() -> Solver<T> {
  claim result.slots.size == 0

  Solver { slots: [] }
}

// Adds a cell for each slot. They're related to each other as the slots are, and to nothing else.
internal fn Solver.add(edit self, slots: [Slot<T>]) -> List<Cell> {
  proved require points_back(slots)

  claim @slots.size == old @slots.size + slots.size
  claim result.size == slots.size and every at, cell in result { cell == old @slots.size + at }
  claim every guess: Guess<T> {
    guess.solves(@slots) == (guess.solves(old @slots) and fits(slots, guess.types_of(result)))
  }

  start = @slots.size
  for slot in slots {
    @slots.push(match slot {
      :known(kind) => :known(kind)
      :like(at) => :like(start + at)
    })
  }

  List.filled_by(slots.size, at => start + at)
}

// Gives each pair of cells one type, starting from the first pair. If that fails, the earlier
// pairs stay joined.
internal fn Solver.unify(edit self, expected: [Cell], found: [Cell]) fails Clash<T> {
  require expected.size == found.size
  proved require every cell in expected { cell < @slots.size }
  proved require every cell in found { cell < @slots.size }

  claim @slots.size == old @slots.size
  claim every guess: Guess<T> {
    if guess.solves(@slots) { guess.solves(old @slots) }
  }

  claim if fails clash {
    clash.position < expected.size and clash.expected != clash.found
  }

  // The earlier pairs can have the same types, and whenever they do, this pair has the clash's.
  claim if fails clash {
    (any guess: Guess<T> {
      guess.solves(old @slots) and guess.reaches(clash, expected, found)
    })
      and every guess: Guess<T> {
        if guess.solves(old @slots) and guess.reaches(clash, expected, found) {
          clash.is_between(guess.types_of(expected), guess.types_of(found))
        }
      }
  }

  claim every guess: Guess<T> {
    (succeeds and guess.solves(@slots))
      == (guess.solves(old @slots) and guess.types_of(expected) == guess.types_of(found))
  }

  for at in 0..expected.size {
    invariant every guess: Guess<T> {
      guess.solves(@slots)
        == (guess.solves(old @slots)
          and every done in 0..at { guess.type_of(expected[done]) == guess.type_of(found[done]) })
    }

    spec example = some_solution(@slots)
    prove example.solves(old @slots)
    @unify_pair(expected[at], found[at], position: expected.size - 1 - at)
  }
}

fn Solver.unify_pair(edit self, expected: Cell, found: Cell, position: Size) fails Clash<T> {
  proved require expected < @slots.size and found < @slots.size

  claim @slots.size == old @slots.size
  claim every guess: Guess<T> {
    if guess.solves(@slots) { guess.solves(old @slots) }
  }

  claim if fails clash { clash.position == position and clash.expected != clash.found }
  claim if fails clash {
    every guess: Guess<T> {
      if guess.solves(old @slots) {
        guess.type_of(expected) == :known(clash.expected)
          and guess.type_of(found) == :known(clash.found)
      }
    }
  }

  claim every guess: Guess<T> {
    (succeeds and guess.solves(@slots))
      == (guess.solves(old @slots) and guess.type_of(expected) == guess.type_of(found))
  }

  left = @find_root(expected)
  right = @find_root(found)
  if left == right { return }
  if @slots[left] is :known(a) and @slots[right] is :known(b) and a != b {
    fail Clash { position, expected: a, found: b }
  }

  // The earlier cell stays a root, so the later one's type has to move there.
  earlier = min(left, right)
  later = max(left, right)
  if @slots[earlier] is :like(_) and @slots[later] is :known(_) { @slots.swap(earlier, later) }
  @slots[later] = :like(earlier)
}

// Returns the cell that holds this one's type, or else the free cell that it's like.
fn Solver.find_root(edit self, cell: Cell) -> Cell {
  proved require cell < @slots.size

  claim @slots.size == old @slots.size and type_count(@slots) == type_count(old @slots)
  claim every guess: Guess<T> { guess.solves(@slots) == guess.solves(old @slots) }
  claim every guess: Guess<T> {
    if guess.solves(@slots) { guess.type_of(cell) == guess.type_of(result) }
  }

  claim is_root(@slots, result)
  claim every other, slot in old @slots {
    if is_root(old @slots, other) { @slots[other] == slot }
  }

  var at = cell
  while @slots[at] is :like(parent) and parent < at {
    decreases at

    // Halving the path keeps a long chain from being walked again for each of its users.
    if @slots[parent] is :like(grandparent) { @slots[at] = :like(grandparent) }
    at = parent
  }

  at
}

// Returns all that's known about some cells. Each one that has no type yet is like the first of
// them that has to share its type.
internal fn Solver.describe(edit self, cells: [Cell]) -> List<Slot<T>> {
  proved require every cell in cells { cell < @slots.size }

  claim result.size == cells.size and is_canonical(result)
  claim every guess: Guess<T> {
    if guess.solves(old @slots) { fits(result, guess.types_of(cells)) }
  }

  claim every row: Row<T> {
    if fits(result, row.types) {
      any guess: Guess<T> {
        guess.solves(old @slots) and guess.types_of(cells) == row.types
      }
    }
  }

  @flatten()
  @describe_flat(cells)
}

// The same, for a solver that's been flattened, which it doesn't have to change or read all of.
internal fn Solver.describe_flat(self, cells: [Cell]) -> List<Slot<T>> {
  proved require is_flat(@slots)
  proved require every cell in cells { cell < @slots.size }

  claim result.size == cells.size and is_canonical(result)
  claim every guess: Guess<T> {
    if guess.solves(@slots) { fits(result, guess.types_of(cells)) }
  }

  claim every row: Row<T> {
    if fits(result, row.types) {
      any guess: Guess<T> { guess.solves(@slots) and guess.types_of(cells) == row.types }
    }
  }

  spec flat = resolved(@slots)
  proof resolving_keeps_solutions(@slots)
  var slots = List<Slot<T>>(), first_use = Map<Cell, Size>()
  for at, cell in cells {
    invariant slots.size == at
    invariant every free, first in first_use {
      first < at and flat[cells[first]] == :like(free) and slots[first] == :like(first)
    }

    invariant every done in 0..at {
      match flat[cells[done]] {
        :known(_) => slots[done] == flat[cells[done]]
        :like(free) =>
          first_use.get(free) is some(first) and first <= done and slots[done] == :like(first)
      }
    }

    root = if @slots[cell] is :like(parent) { parent } else { cell }
    slots.push(match @slots[root] {
      :known(kind) => :known(kind)
      :like(free) => :like(first_use.get_or_insert(free, at))
    })
  }

  prove describes(slots, flat, cells)
  prove every row: Row<T> {
    if fits(slots, row.types) {
      any guess: Guess<T> { guess.solves(@slots) and guess.types_of(cells) == row.types }
    }
  } by {
    solution_is_right(slots, flat, cells, row.types)
  }

  slots
}

// Points every cell at its root. One pass is enough, since a cell is only ever like an earlier one.
pub fn Solver.flatten(edit self) {
  claim @slots.size == old @slots.size and is_flat(@slots)
  claim type_count(@slots) == type_count(old @slots)
  claim every guess: Guess<T> { guess.solves(@slots) == guess.solves(old @slots) }

  for cell in 0..@slots.size {
    // The earlier cells are done already, so a parent is a root or points at one.
    invariant is_flat(@slots[..cell])

    if @slots[cell] is :like(parent) and @slots[parent] is :like(root) {
      @slots[cell] = :like(root)
    }
  }
}

spec fn type_count<T: Owned>(slots: [Slot<T>]) -> Int { slots.count(slot => slot is :known(_)) }

spec fn is_root<T: Owned>(slots: [Slot<T>], cell: Int) -> Bool {
  0 <= cell < slots.size and if slots[cell] is :like(other) { other == cell }
}

pub spec fn is_flat<T: Owned>(slots: [Slot<T>]) -> Bool {
  every slot in slots {
    if slot is :like(parent) { is_root(slots, parent) }
  }
}

// An actual type for every cell, in claims.
pub spec data Guess<T: Owned + Equal> { types: List<Slot<T>> }

pub spec fn Guess.type_of(self, cell: Int) -> Slot<T> { @types.get(cell) else :like(0) }

pub spec fn Guess.types_of(self, cells: [Cell]) -> [Slot<T>] {
  claim result.size == cells.size
  claim every at, cell in cells { result[at] == @type_of(cell) }

  cells.map(cell => @type_of(cell))
}

pub spec fn Guess.fill(self, slot: Slot<T>) -> Slot<T> {
  if slot is :like(cell) { @type_of(cell) } else { slot }
}

// Whether the guess agrees with all that a solver knows.
pub spec fn Guess.solves(self, slots: [Slot<T>]) -> Bool {
  every cell, slot in slots { @type_of(cell) == @fill(slot) }
}

// Whether the guess gives two rows of cells the same types, up to the place where they clashed.
pub spec fn Guess.reaches(self, clash: Clash<T>, expected: [Cell], found: [Cell]) -> Bool {
  match_below(@types_of(expected), @types_of(found), clash.position)
}

pub spec fn Clash.is_between<T: Owned + Equal>(
  self,
  expected: [Slot<T>],
  found: [Slot<T>],
) -> Bool {
  has_at(expected, @position, @expected) and has_at(found, @position, @found)
}
