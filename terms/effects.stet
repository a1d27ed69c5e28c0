part of stackeffects

// What the claims mean by an effect, and by running steps. None of this is compiled.

// Whether the effect can turn one whole stack of actual types into another.
spec fn Effect.allows(self, before: Row<T>, after: Row<T>) -> Bool {
  can_turn(@slots, @depths.before, before, after)
}

// The same as `allows`, in terms of the items that a caller sees. The stacks have each known type,
// and one type wherever a placeholder is repeated.
spec fn items_allow<T: Owned + Equal>(
  inputs: [Item<T>],
  outputs: [Item<T>],
  before: Row<T>,
  after: Row<T>,
) -> Bool {
  differ_only_on_top(before, inputs.size, after, outputs.size)
    and is_filled_by(inputs + outputs, before.top(inputs.size) + after.top(outputs.size))
}

spec fn is_filled_by<T: Owned + Equal>(items: [Item<T>], types: [Slot<T>]) -> Bool {
  types.size == items.size
    and (every at, item in items {
      if item is :known(kind) { types[at] is :known(same) and same == kind }
    })
    and every i in 0..items.size, j in 0..items.size {
      if items[i] == items[j] { types[i] == types[j] }
    }
}

// The stack before each step, and then the stack at the end.
spec data Trace<T: Owned + Copy + Equal> { stacks: List<Row<T>> }

spec fn Trace.follows(self, steps: [Step<T>], before: Row<T>, after: Row<T>) -> Bool {
  @stacks.size == steps.size + 1
    and @stacks[0] == before
    and @stacks[steps.size] == after
    and every at, step in steps { step.effect.allows(@stacks[at], @stacks[at + 1]) }
}

// Whether each step can be given the stack that the one before it left.
spec fn can_run<T: Owned + Copy + Equal>(steps: [Step<T>], before: Row<T>, after: Row<T>) -> Bool {
  opaque

  any trace: Trace<T> { trace.follows(steps, before, after) }
}

// Some steps, of any number.
spec data Sequence<T: Owned + Copy + Equal> { steps: List<Step<T>> }

spec fn are_passes_of<T: Owned + Copy + Equal>(steps: [Step<T>], body: Step<T>) -> Bool {
  every step in steps { step.effect == body.effect }
}

// Whether every number of passes, including none, can turn one whole stack into another.
spec fn can_always_repeat<T: Owned + Copy + Equal>(
  body: Step<T>,
  before: Row<T>,
  after: Row<T>,
) -> Bool {
  opaque

  every passes: Sequence<T> {
    if are_passes_of(passes.steps, body) { can_run(passes.steps, before, after) }
  }
}

spec fn all_allow<T: Owned + Copy + Equal>(
  branches: [Step<T>],
  before: Row<T>,
  after: Row<T>,
) -> Bool {
  every branch in branches { branch.effect.allows(before, after) }
}

spec fn is_deep_enough<T: Owned + Copy + Equal>(stack: Row<T>, branches: [Step<T>]) -> Bool {
  every branch in branches { branch.effect.input_count() <= stack.types.size }
}

// Whether it names the first step whose change in depth isn't the one given, and has both numbers.
spec fn Unbalanced.is_first_to_differ<T: Owned + Copy + Equal>(
  self,
  steps: [Step<T>],
  change: Int,
) -> Bool {
  steps.find_where(step => step.effect.depth_change() != change) is some(first)
    and @index == first
    and @step == steps[first].name
    and @expected == change
    and @found == steps[first].effect.depth_change()
}

spec fn Mismatch.is_about<T: Owned + Copy + Equal>(self, steps: [Step<T>]) -> Bool {
  @index < steps.size and @step == steps[@index].name and @expected != @found
}

// Whether the steps before the blamed one can leave `found`, that step can take `expected`, and the
// two stacks have the same types underneath the mismatch.
spec fn Mismatch.arises_in_sequence<T: Owned + Copy + Equal>(
  self,
  steps: [Step<T>],
  expected: Row<T>,
  found: Row<T>,
) -> Bool {
  @index < steps.size
    and match_below(expected.types, found.types, @position)
    and (any left: Row<T> { steps[@index].effect.allows(expected, left) })
    and any before: Row<T> {
      before.types.size >= depth_needed(steps) and can_run(steps[..@index], before, found)
    }
}

// The same, of a branch. Among its inputs, the earlier branches can start with `found`, and it can
// take `expected`. Among its outputs, they leave `expected` where it leaves `found`.
spec fn Mismatch.arises_in_choice<T: Owned + Copy + Equal>(
  self,
  branches: [Step<T>],
  expected: Row<T>,
  found: Row<T>,
) -> Bool {
  0 < @index < branches.size
    and match_below(expected.types, found.types, @position)
    and match @side {
      :inputs => is_deep_enough(found, branches)
        and (any after: Row<T> { all_allow(branches[..@index], found, after) })
        and any left: Row<T> { branches[@index].effect.allows(expected, left) }
      :outputs => any before: Row<T> {
        is_deep_enough(before, branches)
          and all_allow(branches[..@index], before, expected)
          and branches[@index].effect.allows(before, found)
      }
    }
}

// The same, of a loop's body, which is given `expected` and leaves `found`.
spec fn Mismatch.arises_in_loop<T: Owned + Copy + Equal>(
  self,
  body: Step<T>,
  expected: Row<T>,
  found: Row<T>,
) -> Bool {
  match_below(expected.types, found.types, @position) and body.effect.allows(expected, found)
}

// Whether two stacks have the mismatch's types at its position.
spec fn Mismatch.is_between<T: Owned + Copy + Equal>(
  self,
  expected: Row<T>,
  found: Row<T>,
) -> Bool {
  has_at(expected.types, @position, @expected) and has_at(found.types, @position, @found)
}

spec fn total_change<T: Owned + Copy + Equal>(steps: [Step<T>]) -> Int {
  steps.sum(step => step.effect.depth_change())
}

// How deep the stack gets during an effect that starts at the given depth.
spec fn Effect.peak_from(self, depth: Int) -> Int { depth - @input_count() + @greatest_depth() }

// The fewest items that a stack can start with, and never run out.
spec fn depth_needed<T: Owned + Copy + Equal>(steps: [Step<T>]) -> Int {
  claim result >= 0 and result + total_change(steps) >= 0
  claim every at, step in steps {
    result + total_change(steps[..at]) >= step.effect.input_count()
  }

  claim steps.size == 0 or any at, step in steps {
    result + total_change(steps[..at]) == step.effect.input_count()
  }

  last = steps.last() else return 0
  earlier = steps[..steps.size - 1]
  max(depth_needed(earlier), last.effect.input_count() - total_change(earlier))
}

// How far the stack ever rises above where it started.
spec fn greatest_rise<T: Owned + Copy + Equal>(steps: [Step<T>]) -> Int {
  claim result >= 0 and result >= total_change(steps)
  claim every at, step in steps {
    total_change(steps[..at]) + step.effect.depths.rise() <= result
  }

  claim steps.size == 0 or any at, step in steps {
    total_change(steps[..at]) + step.effect.depths.rise() == result
  }

  last = steps.last() else return 0
  earlier = steps[..steps.size - 1]
  max(greatest_rise(earlier), total_change(earlier) + last.effect.depths.rise())
}
