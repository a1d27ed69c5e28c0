// The form in which a row of types is stored, with no names for its placeholders.

// `like(at)` has the same type as the slot at an earlier index in its list. A slot that's like
// itself is free to be any type.
pub type Slot<T: Owned> = known(T) | like(Size)

pub fn free_slots<T: Owned>(count: Size) -> List<Slot<T>> { List.filled_by(count, at => :like(at)) }

// The rest of this file defines terms for claims. They use a Slot as an actual type too, where
// `like(n)` is one of the endless types that no step mentions.

pub spec fn points_back<T: Owned>(slots: [Slot<T>]) -> Bool {
  every at, slot in slots {
    if slot is :like(other) { other <= at }
  }
}

// Each placeholder is like its own first appearance.
pub spec fn is_canonical<T: Owned>(slots: [Slot<T>]) -> Bool {
  every at, slot in slots {
    if slot is :like(first) {
      first <= at and slots[first] is :like(again) and again == first
    }
  }
}

// Whether some actual types are one way to fill in the slots.
pub spec fn fits<T: Owned + Equal>(slots: [Slot<T>], types: [Slot<T>]) -> Bool {
  types.size == slots.size and every at, slot in slots {
    match slot {
      :known(_) => types[at] == slot
      :like(other) => other < types.size and types[at] == types[other]
    }
  }
}

// Some actual types, of any number.
pub spec data Row<T: Owned> { types: List<Slot<T>> }

pub spec fn Row.top(self, count: Int) -> [Slot<T>] {
  require 0 <= count <= @types.size

  @types[@types.size - count..]
}

pub spec fn differ_only_on_top<T: Owned + Equal>(
  before: Row<T>,
  taken: Int,
  after: Row<T>,
  left: Int,
) -> Bool {
  untouched = before.types.size - taken
  taken >= 0
    and left >= 0
    and untouched >= 0
    and after.types.size == untouched + left
    and before.types[..untouched] == after.types[..untouched]
}

// Whether two stacks are equally deep, and have the same types underneath a position, which counts
// down from the top.
pub spec fn match_below<T: Owned + Equal>(
  first: [Slot<T>],
  second: [Slot<T>],
  position: Int,
) -> Bool {
  first.size == second.size
    and 0 <= position < first.size
    and every at in 0..first.size - 1 - position { first[at] == second[at] }
}

pub spec fn has_at<T: Owned + Equal>(types: [Slot<T>], position: Int, kind: T) -> Bool {
  0 <= position < types.size and types[types.size - 1 - position] is :known(same) and same == kind
}

// Whether a step can turn one whole stack into another. Its slots are its inputs and then its
// outputs.
pub spec fn can_turn<T: Owned + Equal>(
  slots: [Slot<T>],
  input_count: Int,
  before: Row<T>,
  after: Row<T>,
) -> Bool {
  output_count = slots.size - input_count
  differ_only_on_top(before, input_count, after, output_count)
    and fits(slots, before.top(input_count) + after.top(output_count))
}
