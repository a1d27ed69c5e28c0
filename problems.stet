part of stackeffects

// The ways in which steps can fail to fit together.

// One place on the stack would have to have two different types.
pub data Mismatch<T: Owned> {
  step: Text,      // The step's name.
  index: Size,     // Where the step is in the list that was given.
  position: Size,  // How far the item is from the top of the stack, which is 0.
  expected: T,
  found: T,
}

Mismatch<T: Owned + Shown> is Shown {
  fn text(self) -> Text {
    "{@step} (step {@index}) needs {@expected} at stack position {@position}, but finds {@found}"
  }
}

fn mismatch<T: Owned>(step: Str, index: Size, take clash: Clash<T>) -> Mismatch<T> {
  Clash { position, expected, found } = take clash
  Mismatch { step, index, position, expected, found }
}
