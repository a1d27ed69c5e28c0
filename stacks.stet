// Many stacks at once, whose types are still being worked out. Each is a top item on another
// stack, so keeping one costs nothing however deep it is.

part proofs/stacks

import ./slots { Row, Slot, can_turn, fits, free_slots, points_back }
import ./solver { Cell, Clash, Guess, Solver, is_flat }

// Identifies one stack in a Stacks.
pub type Stack = Size

const empty: Stack = 0

type Node { top: Cell, below: Stack }

pub type Stacks<T: Owned + Copy + Equal> {
  pub readonly solver: Solver<T>,
  nodes: List<Node>,  // One for each stack. The empty stack's is never read.

  // A union-find of the stacks that have been joined, and so have the same types all the way down.
  twins: List<Stack>,

  // Each stack's cells, from the bottom up.
  rows: ProofOnly<List<List<Cell>>>,
}
  claim @rows.size == @nodes.size and @twins.size == @nodes.size
  claim @rows.size > 0 and @rows[empty].size == 0
  claim every stack in 1..@nodes.size {
    @nodes[stack].below < stack and @rows[stack] == @rows[@nodes[stack].below] + [@nodes[stack].top]
  }
  claim every row in @rows {
    every cell in row { cell < @solver.slots.size }
  }
  claim every stack, twin in @twins { twin <= stack and @rows[twin].size == @rows[stack].size }
  claim every guess: Guess<T> {
    if guess.solves(@solver.slots) {
      every stack, twin in @twins { guess.types_of(@rows[twin]) == guess.types_of(@rows[stack]) }
    }
  }

pub fn Stacks.new() -> Stacks<T> {
  claim result.solver.slots.size == 0

  Stacks {
    solver: Solver.new(),
    nodes: [Node { top: 0, below: empty }],
    twins: [empty],
    rows: proof_only([[]]),
  }
}

// Returns a stack whose items may have any types.
pub fn Stacks.add_free(edit self, depth: Size) -> Stack {
  claim @extends(old self) and @has(result) and @depth_of(result) == depth
  claim every guess: Guess<T>, row: Row<T> {
    if guess.solves(old @solver.slots) and row.types.size >= depth {
      any longer: Guess<T> {
        longer.solves(@solver.slots) and @is_top_of(longer, result, row)
      }
    }
  }

  cells = @solver.add(free_slots<T>(depth))
  stack = @put_on(empty, cells)
  prove every guess: Guess<T>, row: Row<T> {
    if guess.solves(old @solver.slots) and row.types.size >= depth {
      any longer: Guess<T> {
        longer.solves(@solver.slots) and @is_top_of(longer, stack, row)
      }
    }
  } by {
    longer = (old @solver).extended(guess, row.top(depth))
    prove longer.solves(old @solver.slots) and longer.types_of(cells) == row.top(depth)
  }

  stack
}

// Returns the stack that a step leaves. Its slots are its inputs and then its outputs.
internal fn Stacks.run(edit self, stack: Stack, slots: [Slot<T>], input_count: Size) -> Stack
    fails Clash<T> {
  require input_count <= slots.size
  proved require points_back(slots)
  proved require @has(stack) and input_count <= @depth_of(stack)

  claim @extends(old self)
  claim if succeeds {
    @has(result) and @depth_of(result) == @depth_of(stack) + slots.size - 2 * input_count
  }

  // However the types are filled in, the step can turn the one stack into the other.
  claim if succeeds {
    every guess: Guess<T> {
      if guess.solves(@solver.slots) {
        can_turn(slots, input_count, @filled(guess, stack), @filled(guess, result))
      }
    }
  }

  // Nothing that the step can do is ruled out.
  claim every guess: Guess<T>, before: Row<T>, after: Row<T> {
    if guess.solves(old @solver.slots)
        and (old self).is_top_of(guess, stack, before)
        and can_turn(slots, input_count, before, after) {
      succeeds and any longer: Guess<T> {
        longer.solves(@solver.slots)
          and (old self).are_alike(longer, guess)
          and @is_top_of(longer, result, after)
      }
    }
  }

  (untouched, taken) = @split(stack, input_count)
  cells = @solver.add(slots)
  proof step_can_be_added(old self, stack, untouched, taken, slots, cells)
  @solver.unify(cells[..input_count], taken)
  @put_on(untouched, cells[input_count..])
}

// Gives two stacks of one depth the same types, starting from the bottom.
internal fn Stacks.join(edit self, expected: Stack, found: Stack) fails Clash<T> {
  proved require @has(expected) and @has(found) and @depth_of(expected) == @depth_of(found)

  claim @extends(old self)
  claim every guess: Guess<T> {
    (succeeds and guess.solves(@solver.slots))
      == (guess.solves(old @solver.slots) and @filled(guess, expected) == @filled(guess, found))
  }

  // The walk stops at stacks that are twins already. Each pair above those then becomes twins, so
  // all the walks together are no longer than the list of stacks.
  var pairs = List<(Stack, Stack)>(), left = expected, right = found
  while @first_twin(left) != @first_twin(right) {
    invariant identical(@solver, old @solver) and @rows == old @rows
    invariant @lies_under(left, expected, pairs.size) and @lies_under(right, found, pairs.size)
    invariant every at, (first, second) in pairs {
      @lies_under(first, expected, at) and @lies_under(second, found, at)
    }

    decreases left

    pairs.push((left, right))
    left = @nodes[left].below
    right = @nodes[right].below
  }

  (_, expected_top) = @split(expected, pairs.size)
  (_, found_top) = @split(found, pairs.size)
  proof tops_decide(self, expected, found, left, right, expected_top, found_top)
  @solver.unify(expected_top, found_top)
  spec joined = @solver
  for at, (first, second) in pairs {
    invariant identical(@solver, joined) and @rows == old @rows

    proof twins_underneath(self, expected, found, first, second, at)
    @make_twins(first, second)
  }
}

// Gets the solver ready for any number of calls to `describe_flat`.
pub fn Stacks.finish(edit self) {
  claim @extends(old self) and is_flat(@solver.slots)
  claim every guess: Guess<T> {
    guess.solves(@solver.slots) == guess.solves(old @solver.slots)
  }

  @solver.flatten()
}

// Lists a stack's cells, from the bottom up.
internal fn Stacks.cells_of(self, stack: Stack) -> List<Cell> {
  proved require @has(stack)

  claim result == @cells(stack) and every cell in result { cell < @solver.slots.size }

  var below = stack, cells = List<Cell>()
  while below != empty {
    invariant @has(below) and @rows[below] + cells.reversed() == @rows[stack]
    decreases below

    cells.push(@nodes[below].top)
    below = @nodes[below].below
  }

  cells.reversed()
}

fn Stacks.put_on(edit self, below: Stack, cells: [Cell]) -> Stack {
  proved require @has(below) and every cell in cells { cell < @solver.slots.size }

  claim identical(@solver, old @solver) and @keeps_rows_of(old self)
  claim @has(result) and @rows[result] == (old @rows)[below] + cells

  var stack = below
  for top in cells { stack = @push(stack, top) }

  stack
}

fn Stacks.push(edit self, below: Stack, top: Cell) -> Stack {
  proved require @has(below) and top < @solver.slots.size

  claim identical(@solver, old @solver) and @keeps_rows_of(old self)
  claim @has(result) and @rows[result] == (old @rows)[below] + [top]

  stack = @nodes.size
  @nodes.push(Node { top, below })
  @twins.push(stack)
  @rows = proof_only(@rows + [@rows[below] + [top]])
  stack
}

// Returns what's under a stack's top items, and their cells.
fn Stacks.split(self, stack: Stack, count: Size) -> (Stack, List<Cell>) {
  proved require @has(stack) and count <= @depth_of(stack)

  claim @has(result.0) and result.1.size == count and @rows[result.0] + result.1 == @rows[stack]

  var below = stack, cells = List<Cell>.filled(count, 0)
  for at in reverse 0..count {
    invariant cells.size == count and @has(below) and @rows[below] + cells[at..] == @rows[stack]

    cells[at] = @nodes[below].top
    below = @nodes[below].below
  }

  (below, cells)
}

fn Stacks.first_twin(edit self, stack: Stack) -> Stack {
  proved require @has(stack)

  claim identical(@solver, old @solver) and @rows == old @rows
  claim result <= stack and @are_twins(result, stack)

  var at = stack
  while @twins[at] < at {
    decreases at

    // Halving the path keeps a long chain from being walked again for each of its users.
    @twins[at] = @twins[@twins[at]]
    at = @twins[at]
  }

  at
}

fn Stacks.make_twins(edit self, first: Stack, second: Stack) {
  proved require @are_twins(first, second)

  claim identical(@solver, old @solver) and @rows == old @rows

  left = @first_twin(first)
  right = @first_twin(second)
  @twins[max(left, right)] = min(left, right)
}

pub spec fn Stacks.has(self, stack: Int) -> Bool { 0 <= stack < @rows.size }

pub spec fn Stacks.cells(self, stack: Int) -> [Cell] {
  if @has(stack) { @rows[stack] } else { [] }
}

pub spec fn Stacks.depth_of(self, stack: Int) -> Int { @cells(stack).size }

// The actual types that a guess gives to a stack.
pub spec fn Stacks.filled(self, guess: Guess<T>, stack: Int) -> Row<T> {
  Row { types: guess.types_of(@cells(stack)) }
}

pub spec fn Stacks.is_top_of(self, guess: Guess<T>, stack: Int, row: Row<T>) -> Bool {
  @depth_of(stack) <= row.types.size and row.top(@depth_of(stack)) == @filled(guess, stack).types
}

// Whether two guesses give each stack the same types.
pub spec fn Stacks.are_alike(self, first: Guess<T>, second: Guess<T>) -> Bool {
  every row in @rows { first.types_of(row) == second.types_of(row) }
}

// Whether it has all of the earlier stacks, and knows all that was known about them.
pub spec fn Stacks.extends(self, earlier: Stacks<T>) -> Bool {
  @keeps_rows_of(earlier) and every guess: Guess<T> {
    if guess.solves(@solver.slots) { guess.solves(earlier.solver.slots) }
  }
}

spec fn Stacks.keeps_rows_of(self, earlier: Stacks<T>) -> Bool {
  earlier.rows.size <= @rows.size and every stack, row in earlier.rows { @rows[stack] == row }
}
