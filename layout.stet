part of stackeffects

// Checks the types of a routine whose depths are known to be right.

// The stack just before each line and then at the end, or none where that can't be reached.
type Layout<T: Owned + Copy + Equal> { stacks: Stacks<T>, before: List<Stack?> }
  claim every known in @before {
    if known is some(stack) { @stacks.has(stack) }
  }

fn check_types<T: Owned + Copy + Equal>(
  lines: [Line<T>],
  handovers: [Handover],
  input_count: Size,
) -> Layout<T> fails Mismatch<T> | TypeConflict<T> {
  proved require are_handovers(handovers, lines)
  proved require is_balanced(lines) and has_enough_inputs(lines, input_count)

  claim every typing: Typing<T> {
    if typing.suits(lines) and typing.start_depth() >= input_count { succeeds }
  }

  claim if succeeds {
    result.has_real_depths(lines, input_count) and result.is_exact(lines, input_count)
  }

  var layout = Layout<T>.start(lines.size, input_count)
  proof way_starts(lines)
  for at, handover in handovers {
    // The handovers so far are obeyed.
    invariant every done in handovers[..at] { layout.obeys(lines, done.from, done.to) }

    // No typing that suits the routine has been ruled out.
    invariant every typing: Typing<T> {
      if typing.suits(lines) and typing.start_depth() >= input_count { layout.admits(typing) }
    }

    proof handover_has_depths(layout, lines, input_count, handover)
    layout.follow(lines, handover.from, handover.to)
  }

  proof layout_is_exact(layout, lines, handovers, input_count)
  layout
}

fn Layout.start(line_count: Size, input_count: Size) -> Layout<T> {
  claim result.before.size == line_count + 1
  claim result.before[0] is some(start) and result.stacks.depth_of(start) == input_count
  claim every place in 1..=line_count { result.before[place] is none }
  claim every typing: Typing<T> {
    if typing.start_depth() >= input_count { result.admits(typing) }
  }

  var stacks = Stacks<T>.new(), before = List<Stack?>.filled(line_count + 1, none)
  prove Guess<T> { types: [] }.solves(stacks.solver.slots)
  before[0] = stacks.add_free(input_count)
  Layout { stacks, before }
}

// Narrows the types until a line's stack leads to that of a place that it goes to.
fn Layout.follow(edit self, lines: [Line<T>], from: Size, to: Size)
    fails Mismatch<T> | TypeConflict<T> {
  proved require @has_depths_for(lines, from, to)

  claim @before.size == old @before.size and old @before[from] is not none
  claim if succeeds {
    @extends(old self)
      and @obeys(lines, from, to)
      and @depth_at(to) == (old self).depth_at(from) + depths_at(lines, from).change()
      and every place, known in @before { place == to or known == (old @before)[place] }
  }

  claim every typing: Typing<T> {
    if (old self).admits(typing) and lines[from].allows(typing.at(from), typing.at(to)) {
      succeeds and @admits(typing)
    }
  }

  given = @before[from] else panic("a line is reached before it's taken")
  stack = @run(lines[from], from, given)

  @hand_over(stack, to) catch clash {
    Clash { position, expected, found } = clash
    fail TypeConflict { at: junction_at(lines, to), line: from, position, expected, found }
  }
}

// Returns the stack that a line leaves.
fn Layout.run(edit self, line: Line<T>, index: Size, given: Stack) -> Stack fails Mismatch<T> {
  proved require @before.get(index) == some(given)
  proved require if line is :step(step) { step.effect.input_count() <= @stacks.depth_of(given) }

  claim @stacks.extends(old @stacks) and @before == old @before
  claim if succeeds {
    @stacks.has(result)
      and @stacks.depth_of(result) - @stacks.depth_of(given)
        == if line is :step(step) { step.effect.depth_change() } else { 0 }
  }

  claim if succeeds {
    every guess: Guess<T> {
      if guess.solves(@stacks.solver.slots) {
        line.allows(@stacks.filled(guess, given), @stacks.filled(guess, result))
      }
    }
  }

  claim every typing: Typing<T>, after: Row<T> {
    if (old self).admits(typing) and line.allows(typing.at(index), after) {
      succeeds and @admits_with(typing, result, after)
    }
  }

  :step(step) = line else return given
  @stacks.run(given, step.effect.slots, step.effect.input_count()) catch clash {
    fail mismatch(step.name, index, Misfit { side: :inputs, clash })
  }
}

// The first stack that gets to a place is kept, and any other is joined with it.
fn Layout.hand_over(edit self, stack: Stack, to: Size) fails Clash<T> {
  proved require to < @before.size and @stacks.has(stack)
  proved require @before[to] is none or @depth_at(to) == @stacks.depth_of(stack)

  claim @extends(old self)
  claim every place, known in @before { place == to or known == (old @before)[place] }
  claim if succeeds {
    @before[to] is some(kept)
      and @stacks.depth_of(kept) == @stacks.depth_of(stack)
      and every guess: Guess<T> {
        if guess.solves(@stacks.solver.slots) {
          @stacks.filled(guess, kept) == @stacks.filled(guess, stack)
        }
      }
  }

  claim every typing: Typing<T> {
    if (old self).admits_with(typing, stack, typing.at(to)) { succeeds and @admits(typing) }
  }

  if @before[to] is some(earlier) { @stacks.join(earlier, stack) } else { @before[to] = stack }
}

// The cells of the stack before a line or at the end. There are none if it can't be reached.
fn Layout.cells_at(self, place: Size) -> List<Cell> {
  require place < @before.size

  claim result == @cells(place) and every cell in result { cell < @stacks.solver.slots.size }

  if @before[place] is some(stack) { @stacks.cells_of(stack) } else { [] }
}
