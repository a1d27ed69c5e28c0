part of stackeffects

// Turns what a draft claims of a misfit into what the calls claim of a mismatch.

spec fn Mismatch.reports<T: Owned + Copy + Equal>(self, misfit: Misfit<T>) -> Bool {
  @side == misfit.side
    and @position == misfit.clash.position
    and @expected == misfit.clash.expected
    and @found == misfit.clash.found
}

// An effect can start from a stack of any depth that has its inputs, so a first branch always fits.
proof fn runs_at_depth<T: Owned + Copy + Equal>(effect: Effect<T>, depth: Int, depth_after: Int) {
  require effect.input_count() <= depth and depth_after == depth + effect.depth_change()

  claim any before: Row<T>, after: Row<T> {
    differ_only_on_top(before, depth, after, depth_after) and effect.allows(before, after)
  }

  untouched = range_list(0, depth - effect.input_count()).map(_ => Slot<T>.like(0))
  before = Row { types: untouched + effect.own_inputs().types }
  after = Row { types: untouched + effect.own_outputs().types }
  prove before.top(effect.input_count()) + after.top(effect.output_count()) == effect.slots
  prove differ_only_on_top(before, depth, after, depth_after) and effect.allows(before, after)
}

proof fn branch_mismatch_is_exact<T: Owned + Copy + Equal>(
  branches: [Step<T>],
  draft: Draft<T>,
  misfit: Misfit<T>,
  problem: Mismatch<T>,
) {
  require 0 < problem.index < branches.size, problem.reports(misfit)
  require every before: Row<T>, after: Row<T> {
    draft.allows(before, after)
      == (is_deep_enough(before, branches) and all_allow(branches[..problem.index], before, after))
  }

  require draft.refuses_branch(
    branches[problem.index].effect.slots,
    branches[problem.index].effect.input_count(),
    misfit,
  )

  claim any expected: Row<T>, found: Row<T> { problem.arises_in_choice(branches, expected, found) }
  claim every expected: Row<T>, found: Row<T> {
    if problem.arises_in_choice(branches, expected, found) { problem.is_between(expected, found) }
  }
}

// A loop's draft starts with any types at all, so only the body's outputs can be refused.
proof fn loop_mismatch_is_exact<T: Owned + Copy + Equal>(
  body: Step<T>,
  draft: Draft<T>,
  misfit: Misfit<T>,
  problem: Mismatch<T>,
) {
  require problem.reports(misfit), problem.expected != problem.found
  require every before: Row<T>, after: Row<T> {
    draft.allows(before, after)
      == (before.types.size >= body.effect.input_count() and before == after)
  }

  require draft.refuses_branch(body.effect.slots, body.effect.input_count(), misfit)

  claim problem.side is :outputs
  claim any expected: Row<T>, found: Row<T> { problem.arises_in_loop(body, expected, found) }
  claim every expected: Row<T>, found: Row<T> {
    if problem.arises_in_loop(body, expected, found) { problem.is_between(expected, found) }
  }

  // Naming these stacks saves a long search.
  prove every before: Row<T>, after: Row<T> {
    if body.effect.allows(before, after) { draft.allows(before, before) }
  }
}
