// Many stacks at once, whose types are still being worked out. Each is a top item on another
// stack, so keeping one costs nothing however deep it is.

import ./slots { Slot, points_back }
import ./solver { Cell, Clash, Solver, is_flat }

// Identifies one stack in a Stacks.
pub type Stack = Size

const empty: Stack = 0

type Node { top: Cell, below: Stack }

pub type Stacks<T: Owned + Copy + Equal> {
  solver: Solver<T>,
  nodes: List<Node>,  // One for each stack. The empty stack's is never read.

  // A union-find of the stacks that have been joined, and so have the same types all the way down.
  twins: List<Stack>,
}

pub fn Stacks.new() -> Stacks<T> {
  Stacks { solver: Solver.new(), nodes: [Node { top: 0, below: empty }], twins: [empty] }
}

// Returns a stack whose items may have any types.
pub fn Stacks.add_free(edit self, depth: Size) -> Stack {
  cells = @solver.add(List.filled_by(depth, at => :like(at)))
  @put_on(empty, cells)
}

// Returns the stack that a step leaves. Its slots are its inputs and then its outputs.
pub fn Stacks.run(edit self, stack: Stack, slots: [Slot<T>], input_count: Size) -> Stack
    fails Clash<T> {
  require input_count <= slots.size
  proved require points_back(slots)

  cells = @solver.add(slots)
  (untouched, taken) = @split(stack, input_count)
  @solver.unify(cells[..input_count], taken)
  @put_on(untouched, cells[input_count..])
}

// Gives two stacks of one depth the same types, starting from the bottom.
pub fn Stacks.join(edit self, expected: Stack, found: Stack) fails Clash<T> {
  // The walk stops at stacks that are twins already. Each pair above those then becomes twins, so
  // all the walks together are no longer than the list of stacks.
  var pairs = List<(Stack, Stack)>(), left = expected, right = found
  while @first_twin(left) != @first_twin(right) {
    pairs.push((left, right))
    left = @nodes[left].below
    right = @nodes[right].below
  }

  @solver.unify(@split(expected, pairs.size).1, @split(found, pairs.size).1)
  for (first, second) in pairs { @make_twins(first, second) }
}

// Gets ready for any number of calls to `describe`.
pub fn Stacks.finish(edit self) { @solver.flatten() }

pub spec fn Stacks.is_finished(self) -> Bool { is_flat(@solver.slots) }

// Returns all that's known about the items of some stacks, as one row.
pub fn Stacks.describe(self, stacks: [Stack]) -> List<Slot<T>> {
  proved require @is_finished()

  @solver.describe_flat(stacks.flat_map(stack => @cells_of(stack)))
}

fn Stacks.put_on(edit self, below: Stack, cells: [Cell]) -> Stack {
  var stack = below
  for top in cells {
    @nodes.push(Node { top, below: stack })
    stack = @twins.size
    @twins.push(stack)
  }

  stack
}

// Returns what's under a stack's top items, and their cells.
fn Stacks.split(self, stack: Stack, count: Size) -> (Stack, List<Cell>) {
  var below = stack, cells = List<Cell>.filled(count, 0)
  for at in reverse 0..count {
    cells[at] = @nodes[below].top
    below = @nodes[below].below
  }

  (below, cells)
}

fn Stacks.cells_of(self, stack: Stack) -> List<Cell> {
  var below = stack, cells = List<Cell>()
  while below != empty {
    cells.push(@nodes[below].top)
    below = @nodes[below].below
  }

  cells.reversed()
}

fn Stacks.first_twin(edit self, stack: Stack) -> Stack {
  var at = stack
  while @twins[at] < at {
    // Halving the path keeps a long chain from being walked again for each of its users.
    @twins[at] = @twins[@twins[at]]
    at = @twins[at]
  }

  at
}

fn Stacks.make_twins(edit self, first: Stack, second: Stack) {
  left = @first_twin(first)
  right = @first_twin(second)
  @twins[max(left, right)] = min(left, right)
}
