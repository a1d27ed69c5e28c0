part of stackeffects

// Makes one effect out of several.

// An effect, with the name that a failure calls it by.
pub data Step<T: Owned + Copy + Equal> { name: Text, effect: Effect<T> }

pub fn Effect.named(take self, name: Str) -> Step<T> {
  claim result.name == name and identical(result.effect, self)

  Step { name, effect: self }
}

// Returns the effect of taking the steps in order, or fails at the first one that doesn't fit.
pub fn compose<T: Owned + Copy + Equal>(steps: [Step<T>]) -> Effect<T> fails Mismatch<T> {
  claim terminates

  // The result allows all that the steps can do and nothing else, and only steps that can't run
  // fail.
  claim every before: Row<T>, after: Row<T> {
    (succeeds and result.allows(before, after)) == can_run(steps, before, after)
  }

  claim if succeeds {
    result.input_count() == depth_needed(steps)
      and result.depth_change() == total_change(steps)
      and result.greatest_depth() == depth_needed(steps) + greatest_rise(steps)
  }

  // The stack never runs out, and never outgrows what's reported.
  claim if succeeds {
    every at, step in steps {
      step.effect.input_count() <= result.input_count() + total_change(steps[..at])
        and result.input_count() + total_change(steps[..=at]) <= result.greatest_depth()
    }
  }

  // That includes the middle of a step that was itself made of several.
  claim if succeeds {
    every at, step in steps {
      step.effect.peak_from(result.input_count() + total_change(steps[..at]))
        <= result.greatest_depth()
    }
  }

  // It needs all of those inputs, and really gets that deep.
  claim if succeeds and steps.size > 0 {
    (any at, step in steps {
      step.effect.input_count() == result.input_count() + total_change(steps[..at])
    })
      and any at, step in steps {
        total_change(steps[..at]) + step.effect.depths.rise() == result.depths.rise()
      }
  }

  // The step that's blamed is the first one that can't run, even on a stack that's deep enough.
  claim if fails problem {
    problem.is_about(steps)
      and problem.side is :inputs
      and (any before: Row<T>, after: Row<T> { can_run(steps[..problem.index], before, after) })
      and every before: Row<T>, after: Row<T> {
        if before.types.size >= depth_needed(steps) {
          not can_run(steps[..problem.index + 1], before, after)
        }
      }
  }

  // A stack that the step is given can match one that it takes, all the way up to the position.
  // Whenever they do, they have the two types there.
  claim if fails problem {
    (any expected: Row<T>, found: Row<T> { problem.arises_in_sequence(steps, expected, found) })
      and every expected: Row<T>, found: Row<T> {
        if problem.arises_in_sequence(steps, expected, found) {
          problem.is_between(expected, found)
        }
      }
  }

  // A placeholder is named by the first step to take its deepest input.
  claim if succeeds {
    result.is_named_by_sequence(steps) and result.only_names_inputs()
  }

  var depths = Depths.of_step(0, 0), taken: List<Size> = [0]
  for at, step in steps {
    invariant depths.before == depth_needed(steps[..at])
      and depths.change() == total_change(steps[..at])
      and depths.rise() == greatest_rise(steps[..at])
    invariant every done, count in taken { count == depth_needed(steps[..done]) }
    invariant every i in 0..taken.size, j in 0..i { taken[j] <= taken[i] }

    depths = depths.then(step.effect.depths)
    taken.push(depths.before)
  }

  var types = Draft<T>.unchanged(depths.before)
  proof short_runs(steps[..0])
  for index, step in steps {
    invariant types.depth_after() == depths.before + total_change(steps[..index])
    invariant every before: Row<T>, after: Row<T> {
      types.allows(before, after)
        == (before.types.size >= depths.before and can_run(steps[..index], before, after))
    }

    proof {
      run_continues(steps, index)
      runs_begin_well(steps, index + 1)
      allows_something(types)
    }

    types.run(step.effect.slots, step.effect.input_count()) catch misfit {
      fail mismatch(step.name, index, misfit)
    }
  }

  proof run_has_depths(steps)
  slots = types.finish()
  names = inherited_names(slots, steps, taken)
  effect = Effect { slots, depths, names }
  proof sequence_has_names(effect, steps, taken)
  effect
}

// Returns an effect that holds whichever one of the branches is taken. Their depths are checked
// before their types.
pub fn merge<T: Owned + Copy + Equal>(branches: [Step<T>]) -> Effect<T>
    fails Mismatch<T> | Unbalanced | NoBranches {
  claim terminates

  // The result allows just what every branch does, and it only fails if they agree on nothing.
  claim every before: Row<T>, after: Row<T> {
    (succeeds and result.allows(before, after))
      == (branches.size > 0 and every branch in branches { branch.effect.allows(before, after) })
  }

  // The branch that's blamed is the first one that can't agree with those before it.
  claim if fails Mismatch(problem) {
    problem.is_about(branches)
      and (any before: Row<T>, after: Row<T> {
        all_allow(branches[..problem.index], before, after)
      })
      and every before: Row<T>, after: Row<T> {
        if is_deep_enough(before, branches) {
          not all_allow(branches[..problem.index + 1], before, after)
        }
      }
  }

  // As in `compose`, the position is the deepest that can't fit, and it has the two types.
  claim if fails Mismatch(problem) {
    (any expected: Row<T>, found: Row<T> { problem.arises_in_choice(branches, expected, found) })
      and every expected: Row<T>, found: Row<T> {
        if problem.arises_in_choice(branches, expected, found) {
          problem.is_between(expected, found)
        }
      }
  }

  claim (fails NoBranches) == (branches.size == 0)
  claim (fails Unbalanced) == any branch in branches {
    branch.effect.depth_change() != branches[0].effect.depth_change()
  }

  claim if fails Unbalanced(problem) {
    problem.is_first_to_differ(branches, branches[0].effect.depth_change())
  }

  // It has enough inputs and enough room for each branch, and no more than some branch needs.
  claim if succeeds {
    (every branch in branches {
      branch.effect.depth_change() == result.depth_change()
        and branch.effect.input_count() <= result.input_count()
        and branch.effect.depths.rise() <= result.depths.rise()
    })
      and (any branch in branches { branch.effect.input_count() == result.input_count() })
      and any branch in branches { branch.effect.depths.rise() == result.depths.rise() }
  }

  // Whichever branch is taken, the stack never outgrows what's reported.
  claim if succeeds {
    every branch in branches {
      branch.effect.peak_from(result.input_count()) <= result.greatest_depth()
    }
  }

  // A placeholder is named by the first branch to take its deepest input.
  claim if succeeds {
    result.is_named_by_choice(branches) and result.only_names_inputs()
  }

  first = branches.first() else fail NoBranches {}
  var depths = first.effect.depths, taken: List<Size> = [0]
  for index, branch in branches {
    invariant every done in branches[..index] {
      done.effect.depth_change() == depths.change()
        and done.effect.input_count() <= depths.before
        and done.effect.depths.rise() <= depths.rise()
    }

    invariant any one in branches { one.effect.input_count() == depths.before }
    invariant if index == 0 { depths == first.effect.depths } else { taken[index] == depths.before }
    invariant every done, count in taken { count == most_inputs(branches[..done]) }

    check_balance(branch, index, expected: depths.change())
    depths = depths.or_else(branch.effect.depths)
    taken.push(depths.before)
  }

  var types = Draft<T>.unrelated(depths.before, depths.after)
  for index, branch in branches {
    invariant every before: Row<T>, after: Row<T> {
      types.allows(before, after)
        == (differ_only_on_top(before, depths.before, after, depths.after)
          and every done in branches[..index] { done.effect.allows(before, after) })
    }

    spec earlier = types
    proof runs_at_depth(branch.effect, depths.before, depths.after)
    types.agree_with(branch.effect.slots, branch.effect.input_count()) catch misfit {
      problem = mismatch(branch.name, index, misfit)
      proof branch_mismatch_is_exact(branches, earlier, misfit, problem)
      fail problem
    }
  }

  slots = types.finish()
  names = inherited_names(slots, branches, taken)
  effect = Effect { slots, depths, names }
  proof allows_itself(effect)
  proof choice_has_names(effect, branches, taken)
  effect
}

// Returns the effect of running a loop's body any number of times, including none. The body has to
// leave the stack with the depth and the types that it found.
pub fn repeat<T: Owned + Copy + Equal>(body: Step<T>) -> Effect<T> fails Mismatch<T> | Unbalanced {
  claim terminates

  // The result allows just the stacks that the body can leave as it found them.
  claim every before: Row<T>, after: Row<T> {
    (succeeds and result.allows(before, after))
      == (before == after and body.effect.allows(before, after))
  }

  // Those are the stacks that it can take and leave however many passes there are.
  claim every before: Row<T>, after: Row<T> {
    (succeeds and result.allows(before, after)) == can_always_repeat(body, before, after)
  }

  // The body can leave the stack as it found it, up to the position. Whenever it does, it was given
  // the expected type there, and leaves the one that's found.
  claim if fails Mismatch(problem) {
    problem.is_about([body])
      and problem.side is :outputs
      and (any expected: Row<T>, found: Row<T> { problem.arises_in_loop(body, expected, found) })
      and every expected: Row<T>, found: Row<T> {
        if problem.arises_in_loop(body, expected, found) { problem.is_between(expected, found) }
      }
  }

  claim (fails Unbalanced) == (body.effect.depth_change() != 0)
  claim if fails Unbalanced(problem) { problem.is_first_to_differ([body], 0) }
  claim if succeeds { result.depths == body.effect.depths }

  // A placeholder has the body's name for its deepest input.
  claim if succeeds {
    every at in 0..result.input_count() { result.is_named_by(at, body.effect, 0) }
  }

  proof repeating_is_exact(body)
  check_balance(body, 0, expected: 0)
  var types = Draft<T>.unchanged(body.effect.input_count())
  spec start = types
  types.agree_with(body.effect.slots, body.effect.input_count()) catch misfit {
    problem = mismatch(body.name, 0, misfit)
    proof loop_mismatch_is_exact(body, start, misfit, problem)
    fail problem
  }

  slots = types.finish()
  var names = List<Text>()
  body.effect.pass_names(edit names, slots, 0, body.effect.input_count())
  effect = Effect { slots, depths: body.effect.depths, names }
  proof allows_itself(effect)
  effect
}

fn check_balance<T: Owned + Copy + Equal>(step: Step<T>, index: Size, expected: Int) {
  found = step.effect.depth_change()
  if found != expected { fail Unbalanced { step: step.name, index, expected, found } }
}
