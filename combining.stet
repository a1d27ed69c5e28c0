part of stackeffects

// Makes one effect out of several.

// An effect, with the name that a failure calls it by.
pub data Step<T: Owned + Copy + Equal> { name: Text, effect: Effect<T> }

pub fn Effect.named(take self, name: Str) -> Step<T> { Step { name, effect: self } }

// Returns the effect of taking the steps in order, or fails at the first one that doesn't fit.
pub fn compose<T: Owned + Copy + Equal>(steps: [Step<T>]) -> Effect<T> fails Mismatch<T> {
  var depths = Depths.of_step(0, 0)
  for step in steps { depths = depths.then(step.effect.depths) }

  var draft = Draft<T>.new(depths.before)
  for index, step in steps {
    draft.run(step.effect.slots, step.effect.input_count()) catch clash {
      fail mismatch(step.name, index, clash)
    }
  }

  Effect { slots: draft.finish(), depths }
}
