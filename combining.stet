part of stackeffects

// Makes one effect out of several.

// An effect, with the name that a failure calls it by.
pub data Step<T: Owned + Copy + Equal> { name: Text, effect: Effect<T> }

pub fn Effect.named(take self, name: Str) -> Step<T> { Step { name, effect: self } }

// Returns the effect of taking the steps in order, or fails at the first one that doesn't fit.
pub fn compose<T: Owned + Copy + Equal>(steps: [Step<T>]) -> Effect<T> fails Mismatch<T> {
  var depths = Depths.of_step(0, 0)
  for step in steps { depths = depths.then(step.effect.depths) }

  var types = Draft<T>.unchanged(depths.before)
  for index, step in steps {
    types.run(step.effect.slots, step.effect.input_count()) catch misfit {
      fail mismatch(step.name, index, misfit)
    }
  }

  Effect { slots: types.finish(), depths }
}

// Returns an effect that holds whichever one of the branches is taken. Their depths are checked
// before their types.
pub fn merge<T: Owned + Copy + Equal>(branches: [Step<T>]) -> Effect<T>
    fails Mismatch<T> | Unbalanced | NoBranches {
  first = branches.first() else fail NoBranches {}
  var depths = first.effect.depths
  for index, branch in branches {
    check_balance(branch, index, expected: depths.change())
    depths = depths.or_else(branch.effect.depths)
  }

  var types = Draft<T>.unrelated(depths.before, depths.after)
  for index, branch in branches {
    types.agree_with(branch.effect.slots, branch.effect.input_count()) catch misfit {
      fail mismatch(branch.name, index, misfit)
    }
  }

  Effect { slots: types.finish(), depths }
}

// Returns the effect of running a loop's body any number of times, including none. The body has to
// leave the stack with the depth and the types that it found.
pub fn repeat<T: Owned + Copy + Equal>(body: Step<T>) -> Effect<T> fails Mismatch<T> | Unbalanced {
  check_balance(body, 0, expected: 0)
  var types = Draft<T>.unchanged(body.effect.input_count())
  types.agree_with(body.effect.slots, body.effect.input_count()) catch misfit {
    fail mismatch(body.name, 0, misfit)
  }

  Effect { slots: types.finish(), depths: body.effect.depths }
}

fn check_balance<T: Owned + Copy + Equal>(step: Step<T>, index: Size, expected: Int) {
  found = step.effect.depth_change()
  if found != expected { fail Unbalanced { step: step.name, index, expected, found } }
}
