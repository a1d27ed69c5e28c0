part of stackeffects

// The ways in which steps can fail to fit together.

// Either `inputs` or `outputs`.
pub type Side = draft.Side

// One place on the stack would have to have two different types.
pub data Mismatch<T: Owned> {
  step: Text,  // The step's name.
  index: Size,  // Where the step is in the list or the routine. A loop's body is step 0.
  side: Side,  // Whether the item is on the stack that the step finds, or the one that it leaves.
  position: Size,  // How far the item is from the top of that stack, which is 0.
  expected: T,
  found: T,
}

Mismatch<T: Owned + Shown> is Shown {
  fn text(self) -> Text {
    step = "{@step} (step {@index})"
    place = "at stack position {@position}"
    match @side {
      :inputs => "{step} needs {@expected} {place}, but finds {@found}"
      :outputs => "{step} has to leave {@expected} {place}, but leaves {@found}"
    }
  }
}

fn mismatch<T: Owned + Copy>(step: Str, index: Size, misfit: Misfit<T>) -> Mismatch<T> {
  Misfit { side, clash } = misfit
  Mismatch {
    step,
    index,
    side,
    position: clash.position,
    expected: clash.expected,
    found: clash.found,
  }
}

// A branch doesn't change the stack's depth as the first branch does, or a loop's body changes it.
pub data Unbalanced { step: Text, index: Size, expected: Int, found: Int }

Unbalanced is Shown {
  fn text(self) -> Text {
    "{@step} (step {@index}) has to change the depth by {@expected}, but changes it by {@found}"
  }
}

// A choice with no branches can't be taken, so it has no effect to report.
pub data NoBranches {}

NoBranches is Shown {
  fn text(self) -> Text { "there are no branches to merge" }
}

// An earlier line of the routine already defines this label.
pub data DuplicateLabel { label: Text, line: Size }

DuplicateLabel is Shown {
  fn text(self) -> Text { "the label {@label} (line {@line}) is already defined" }
}

// A jump or a branch names a label that no line of the routine defines.
pub data UndefinedLabel { label: Text, line: Size }

UndefinedLabel is Shown {
  fn text(self) -> Text { "the label {@label} (line {@line}) isn't defined" }
}

// A step needs more items than there are, if the routine starts with as many as its limit allows.
pub data Underflow { step: Text, line: Size, needed: Size, available: Int }

Underflow is Shown {
  fn text(self) -> Text {
    "{@step} (line {@line}) needs {@needed.with_noun("item", "items")}, but finds {@available}"
  }
}

// A place where several ways through a routine can meet.
pub type Junction = label(Text) | end

Junction is Shown {
  fn text(self) -> Text {
    match self {
      :label(name) => "the label {name}"
      :end => "the routine's end"
    }
  }
}

// Two ways to one place have changed the depth by different amounts since the routine's start.
pub data DepthConflict {
  at: Junction,
  line: Size,     // The line that handed over the later stack.
  expected: Int,  // The change on the way that got there first.
  found: Int,
}

DepthConflict is Shown {
  fn text(self) -> Text {
    "{@at} expects a change in depth of {@expected}, but line {@line} brings {@found}"
  }
}

// Two ways to one place would give one item on the stack two different types.
pub data TypeConflict<T: Owned> {
  at: Junction,
  line: Size,      // The line that handed over the later stack.
  position: Size,  // How far the item is from the top of the stack, which is 0.
  expected: T,     // The type that was there first.
  found: T,
}

TypeConflict<T: Owned + Shown> is Shown {
  fn text(self) -> Text {
    "{@at} expects {@expected} at stack position {@position}, but line {@line} brings {@found}"
  }
}
