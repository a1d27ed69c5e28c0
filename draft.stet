// The types of an effect that's still being worked out, one step at a time.

part proofs/clashes, proofs/draft, proofs/settled

import ./slots {
  Row, Slot, can_turn, differ_only_on_top, fits, free_slots, is_canonical, match_below, points_back,
}
import ./solver { Cell, Clash, Guess, Solver, some_solution }

// `before` is the stack at the start, and `after` is the stack as the latest step left it.
pub type Draft<T: Owned + Copy + Equal> {
  solver: Solver<T>,
  before: List<Cell>,
  after: List<Cell>,
  settled: Size = 0,  // This many items at the bottom are known to have one type in both stacks.
}
  claim every cell in @before { cell < @solver.slots.size }
  claim every cell in @after { cell < @solver.slots.size }
  claim @settled <= @before.size and @settled <= @after.size
  claim every guess: Guess<T> {
    if guess.solves(@solver.slots) {
      every at in 0..@settled { guess.type_of(@before[at]) == guess.type_of(@after[at]) }
    }
  }

// Whether a clash was in the items that a step takes, or in the stack that it leaves.
pub type Side = inputs | outputs

pub data Misfit<T: Owned> { side: Side, clash: Clash<T> }

// Starts with items of any types, and leaves them as they are. They have to be enough for all the
// steps that will follow.
pub fn Draft.unchanged(depth: Size) -> Draft<T> {
  claim result.depth_before() == depth and result.depth_after() == depth
  claim every before: Row<T>, after: Row<T> {
    result.allows(before, after) == (before.types.size >= depth and before == after)
  }

  var solver = Solver<T>.new()
  cells = solver.add(free_slots<T>(depth))
  draft = Draft { solver, before: cells, after: cells }
  prove every before: Row<T> {
    if before.types.size >= depth { draft.allows(before, before) }
  } by {
    guess = Guess { types: before.types[before.types.size - depth..] }
    prove guess.types_of(draft.before) == guess.types
    prove draft.shows(guess, before, before)
  }

  draft
}

// Starts with items of any types, and ends with any others.
pub fn Draft.unrelated(depth_before: Size, depth_after: Size) -> Draft<T> {
  claim result.depth_before() == depth_before and result.depth_after() == depth_after
  claim every before: Row<T>, after: Row<T> {
    result.allows(before, after) == differ_only_on_top(before, depth_before, after, depth_after)
  }

  var solver = Solver<T>.new()
  start = solver.add(free_slots<T>(depth_before))
  end = solver.add(free_slots<T>(depth_after))
  draft = Draft { solver, before: start, after: end }
  prove every before: Row<T>, after: Row<T> {
    if differ_only_on_top(before, depth_before, after, depth_after) { draft.allows(before, after) }
  } by {
    guess = Guess { types: before.top(depth_before) + after.top(depth_after) }
    prove guess.types_of(draft.before) == before.top(depth_before)
    prove guess.types_of(draft.after) == after.top(depth_after)
    prove draft.shows(guess, before, after)
  }

  draft
}

// Takes one more step, whose slots are its inputs and then its outputs.
internal fn Draft.run(edit self, slots: [Slot<T>], input_count: Size) fails Misfit<T> {
  require input_count <= slots.size and input_count <= @after.size
  proved require points_back(slots)

  claim @depth_before() == (old self).depth_before()
  claim if succeeds {
    @depth_after() == (old self).depth_after() + slots.size - 2 * input_count
  }

  claim if fails misfit {
    misfit.side is :inputs
      and misfit.clash.position < input_count
      and misfit.clash.expected != misfit.clash.found
      and (old self).refuses_inputs(:after, slots, input_count, misfit.clash)
  }

  claim every before: Row<T>, after: Row<T> {
    (succeeds and @allows(before, after)) == any between: Row<T> {
      (old self).allows(before, between) and can_turn(slots, input_count, between, after)
    }
  }

  cells = @solver.add(slots)
  proof run_is_exact(old self, slots, input_count, cells)
  untouched = @after.size - input_count
  @solver.unify(cells[..input_count], @after[untouched..]) catch clash {
    proof input_clash_is_exact(old self, :after, slots, input_count, cells, clash)
    fail Misfit { side: :inputs, clash }
  }

  @after.truncate(untouched)
  @after.extend(cells[input_count..])
  @settled = min(@settled, untouched)
}

// Narrows the types until a branch, too, leads from the stack before to the stack after.
internal fn Draft.agree_with(edit self, slots: [Slot<T>], input_count: Size) fails Misfit<T> {
  require input_count <= slots.size and input_count <= @before.size
  require @before.size - input_count == @after.size - (slots.size - input_count)
  proved require points_back(slots)

  claim @depth_before() == (old self).depth_before() and @depth_after() == (old self).depth_after()
  claim if fails misfit {
    misfit.clash.expected != misfit.clash.found
      and (old self).refuses_branch(slots, input_count, misfit)
  }

  claim every before: Row<T>, after: Row<T> {
    (succeeds and @allows(before, after))
      == ((old self).allows(before, after) and can_turn(slots, input_count, before, after))
  }

  cells = @solver.add(slots)
  proof agreement_is_exact(old self, slots, input_count, cells)
  untouched = @before.size - input_count
  @solver.unify(cells[..input_count], @before[untouched..]) catch clash {
    proof input_clash_is_exact(old self, :before, slots, input_count, cells, clash)
    fail Misfit { side: :inputs, clash }
  }

  // Items that an earlier branch left untouched too don't have to be joined again.
  start = min(@settled, untouched)
  proof settled_items_agree(old self, input_count, cells, start)
  @solver.unify(@after[start..], @before[start..untouched] + cells[input_count..]) catch clash {
    proof settled_items_keep_clash(old self, input_count, cells, start, clash)
    proof output_clash_is_exact(old self, slots, input_count, cells, clash)
    fail Misfit { side: :outputs, clash }
  }

  @settled = max(@settled, untouched)
}

// Returns the inputs and then the outputs.
pub fn Draft.finish(take self) -> List<Slot<T>> {
  claim is_canonical(result) and result.size == @depth_before() + @depth_after()
  claim every before: Row<T>, after: Row<T> {
    can_turn(result, @depth_before(), before, after) == @allows(before, after)
  }

  @solver.describe(@before + @after)
}

pub spec fn Draft.depth_before(self) -> Int { @before.size }

pub spec fn Draft.depth_after(self) -> Int { @after.size }

// Whether the steps so far can turn one whole stack into another.
pub spec fn Draft.allows(self, before: Row<T>, after: Row<T>) -> Bool {
  any guess: Guess<T> { @shows(guess, before, after) }
}

// Which of a draft's stacks some inputs are taken from. A branch takes them from the one before,
// and the next step from the one after.
spec type Source = before | after

// The same as `allows`, where `found` is the source's stack and `other` is the other one.
spec fn Draft.can_give(self, source: Source, found: Row<T>, other: Row<T>) -> Bool {
  if source is :before { @allows(found, other) } else { @allows(other, found) }
}

// Whether a stack that the source can be matches one that a step can take, up to the clash, and all
// such stacks have the clash's types.
spec fn Draft.refuses_inputs(
  self,
  source: Source,
  slots: [Slot<T>],
  input_count: Int,
  clash: Clash<T>,
) -> Bool {
  (any found: Row<T>, other: Row<T>, expected: Row<T>, left: Row<T> {
    @can_give(source, found, other)
      and can_turn(slots, input_count, expected, left)
      and match_below(expected.types, found.types, clash.position)
  })
    and every found: Row<T>, other: Row<T>, expected: Row<T>, left: Row<T> {
      if @can_give(source, found, other)
          and can_turn(slots, input_count, expected, left)
          and match_below(expected.types, found.types, clash.position) {
        clash.is_between(expected.types, found.types)
      }
    }
}

// The same, of the stacks that the draft and a branch can leave, if they start with the same one.
spec fn Draft.refuses_outputs(self, slots: [Slot<T>], input_count: Int, clash: Clash<T>) -> Bool {
  (any before: Row<T>, expected: Row<T>, found: Row<T> {
    @allows(before, expected)
      and can_turn(slots, input_count, before, found)
      and match_below(expected.types, found.types, clash.position)
  })
    and every before: Row<T>, expected: Row<T>, found: Row<T> {
      if @allows(before, expected)
          and can_turn(slots, input_count, before, found)
          and match_below(expected.types, found.types, clash.position) {
        clash.is_between(expected.types, found.types)
      }
    }
}

pub spec fn Draft.refuses_branch(
  self,
  slots: [Slot<T>],
  input_count: Int,
  misfit: Misfit<T>,
) -> Bool {
  match misfit.side {
    :inputs => @refuses_inputs(:before, slots, input_count, misfit.clash)
    :outputs => @refuses_outputs(slots, input_count, misfit.clash)
  }
}

spec fn Draft.shows(self, guess: Guess<T>, before: Row<T>, after: Row<T>) -> Bool {
  guess.solves(@solver.slots)
    and replaces(before, guess.types_of(@before), after, guess.types_of(@after))
}

// Whether two stacks have the given tops, and are the same underneath.
spec fn replaces<T: Owned + Equal>(
  before: Row<T>,
  taken: [Slot<T>],
  after: Row<T>,
  left: [Slot<T>],
) -> Bool {
  differ_only_on_top(before, taken.size, after, left.size)
    and before.top(taken.size) == taken
    and after.top(left.size) == left
}
