part of stackeffects

// What the claims mean by a placeholder's name. None of this is compiled.

// Whether slots have the items' types, and are alike just where the items have the same
// placeholder.
spec fn stands_for<T: Owned + Equal>(slots: [Slot<T>], items: [Item<T>]) -> Bool {
  slots.size == items.size
    and (every at, item in items {
      if item is :known(kind) {
        slots[at] is :known(same) and same == kind
      } else {
        slots[at] is :like(_)
      }
    })
    and every i in 0..items.size, j in 0..items.size {
      (slots[i] == slots[j]) == (items[i] == items[j])
    }
}

// Whether one list becomes the other if its placeholders are renamed, one for one.
spec fn differ_only_in_names<T: Owned + Equal>(first: [Item<T>], second: [Item<T>]) -> Bool {
  first.size == second.size
    and (every at, item in first {
      if item is :known(_) { second[at] == item } else { second[at] is :placeholder(_) }
    })
    and every i in 0..first.size, j in 0..first.size {
      (first[i] == first[j]) == (second[i] == second[j])
    }
}

// Whether an item has a slot's type, or else its placeholder's name. Those past the end of the
// names have their letters, so with no names, they all do.
spec fn is_named_as<T: Owned + Equal>(
  slots: [Slot<T>],
  names: [Text],
  at: Int,
  item: Item<T>,
) -> Bool {
  0 <= at < slots.size and match slots[at] {
    :known(kind) => item is :known(same) and same == kind
    :like(first) => item is :placeholder(name) and name.bytes == name_at(slots, names, first)
  }
}

// The name of the placeholder that first appears at an index.
spec fn name_at<T: Owned>(slots: [Slot<T>], names: [Text], first: Int) -> [u8] {
  number = placeholders_before(slots, first)
  if number < names.size { names[number].bytes } else { nth_letter(number) }
}

// Whether a placeholder whose deepest input is at `at` has the name that a step has for that item,
// if the step leaves so many items untouched underneath it.
spec fn Effect.is_named_by(self, at: Int, step: Effect<T>, untouched: Int) -> Bool {
  own = at - untouched
  not is_first_appearance(@slots, at)
    or (own < step.input_count()
      and is_first_appearance(step.slots, own)
      and name_at(@slots, @names, at) == name_at(step.slots, step.names, own))
}

spec fn is_first_appearance<T: Owned>(slots: [Slot<T>], at: Int) -> Bool {
  0 <= at < slots.size and slots[at] is :like(first) and first == at
}

// Whether each placeholder that no input has is left with its letter.
spec fn Effect.only_names_inputs(self) -> Bool {
  @names.size == placeholders_before(@slots, @input_count())
}

// Whether each placeholder that an input has is named by the first step to take its deepest one.
spec fn Effect.is_named_by_sequence(self, steps: [Step<T>]) -> Bool {
  every index in 0..steps.size, at in 0..@input_count() {
    if is_first_to_take(steps, index, at) {
      @is_named_by(at, steps[index].effect, untouched_by(steps, index))
    }
  }
}

spec fn Effect.is_named_by_choice(self, branches: [Step<T>]) -> Bool {
  count = @input_count()
  every index in 0..branches.size, at in 0..count {
    untouched = count - branches[index].effect.input_count()
    if untouched <= at
        and every earlier in branches[..index] { count - earlier.effect.input_count() > at } {
      @is_named_by(at, branches[index].effect, untouched)
    }
  }
}

// How many items lie untouched under a step of a sequence that starts with just its inputs.
spec fn untouched_by<T: Owned + Copy + Equal>(steps: [Step<T>], index: Int) -> Int {
  require 0 <= index < steps.size

  depth_needed(steps) + total_change(steps[..index]) - steps[index].effect.input_count()
}

spec fn is_first_to_take<T: Owned + Copy + Equal>(steps: [Step<T>], index: Int, at: Int) -> Bool {
  0 <= index < steps.size
    and untouched_by(steps, index) <= at
    and every earlier in 0..index { untouched_by(steps, earlier) > at }
}

// Whether there's a name for a placeholder that the notation can spell, and no earlier one has.
spec fn is_printable(names: [Text], number: Int) -> Bool {
  names.get(number) is some(name) and is_spellable_name(name) and not names[..number].has(name)
}

spec fn placeholders_before<T: Owned>(slots: [Slot<T>], end: Int) -> Int {
  claim 0 <= result <= max(end, 0)

  if end <= 0 { return 0 }
  is_first = slots.get(end - 1) is some(:like(first)) and first == end - 1
  placeholders_before(slots, end - 1) + if is_first { 1 } else { 0 }
}

spec fn nth_letter(number: Int) -> [u8] {
  require number >= 0

  [u8('a' + number % 26)] + if number < 26 { [] } else { decimal(number / 26) }
}
