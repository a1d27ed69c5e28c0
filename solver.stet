// Works out the types of stack items, from facts of the form "these two have the same type".

import ./slots { Slot }

// Identifies one item in a Solver.
pub type Cell = Size

// A union-find, with a slot for each cell.
pub type Solver<T: Owned + Copy + Equal> { slots: List<Slot<T>> }

// Two rows of cells can't have the same types. The position counts down from their ends.
pub data Clash<T: Owned> { position: Size, expected: T, found: T }

pub fn Solver.new() -> Solver<T> { Solver { slots: [] } }

// Adds a cell for each slot. They're related to each other as the slots are, and to nothing else.
pub fn Solver.add(edit self, slots: [Slot<T>]) -> List<Cell> {
  start = @slots.size
  for slot in slots {
    @slots.push(match slot {
      :known(kind) => :known(kind)
      :like(at) => :like(start + at)
    })
  }

  List.filled_by(slots.size, at => start + at)
}

// Gives each pair of cells one type, starting from the first pair. If that fails, the earlier
// pairs stay joined.
pub fn Solver.unify(edit self, expected: [Cell], found: [Cell]) fails Clash<T> {
  require expected.size == found.size

  for at in 0..expected.size {
    @unify_pair(expected[at], found[at], position: expected.size - 1 - at)
  }
}

fn Solver.unify_pair(edit self, expected: Cell, found: Cell, position: Size) fails Clash<T> {
  left = @resolve(expected)
  right = @resolve(found)
  match (left, right) {
    (:known(a), :known(b)) => if a != b { fail Clash { position, expected: a, found: b } }
    (:known(_), :like(free)) => @slots[free] = left
    (:like(free), :known(_)) => @slots[free] = right
    (:like(a), :like(b)) => @slots[max(a, b)] = :like(min(a, b))
  }
}

// Returns the cell's type, or else the free cell that it's like.
fn Solver.resolve(edit self, cell: Cell) -> Slot<T> {
  var at = cell
  while @slots[at] is :like(parent) and parent != at {
    // Halving the path keeps a long chain from being walked again for each of its users.
    @slots[at] = @slots[parent]
    at = parent
  }

  @slots[at]
}

// Returns all that's known about some cells. Each one that has no type yet is like the first of
// them that has to share its type.
pub fn Solver.describe(edit self, cells: [Cell]) -> List<Slot<T>> {
  @flatten()
  var slots = List<Slot<T>>(), first_use = Map<Cell, Size>()
  for at, cell in cells {
    slots.push(match @slots[cell] {
      :known(kind) => :known(kind)
      :like(free) => :like(first_use.get_or_insert(free, at))
    })
  }

  slots
}

// Resolves every cell. One pass is enough, since a cell is only ever like an earlier one.
fn Solver.flatten(edit self) {
  for cell in 0..@slots.size {
    if @slots[cell] is :like(parent) { @slots[cell] = @slots[parent] }
  }
}
