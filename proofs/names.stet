part of stackeffects

// Lemmas about the names that `inputs` and `outputs` give to placeholders.

// A name only depends on the slots before it, so the inputs can be named by themselves.
proof fn later_slots_are_ignored<T: Owned>(slots: [Slot<T>], count: Int) {
  require 0 <= count <= slots.size

  claim every end in 0..=count {
    placeholders_before(slots[..count], end) == placeholders_before(slots, end)
  }
}

proof fn names_differ(first: Int, second: Int) {
  require 0 <= first < second

  claim nth_name(first) != nth_name(second)

  decimal_back(first / 26)
  decimal_back(second / 26)
  prove nth_name(first)[0] == 'a' + first % 26 and nth_name(second)[0] == 'a' + second % 26
  prove if first >= 26 { nth_name(first)[1..] == decimal(first / 26) }
  prove if second >= 26 { nth_name(second)[1..] == decimal(second / 26) }
}

proof fn numbers_rise<T: Owned>(slots: [Slot<T>], first: Int, later: Int) {
  require 0 <= first < later <= slots.size, slots[first] is :like(same) and same == first

  claim placeholders_before(slots, first) < placeholders_before(slots, later)

  if later > first + 1 { numbers_rise(slots, first, later - 1) }
}

proof fn listing_is_exact<T: Owned + Equal>(slots: [Slot<T>], items: [Item<T>]) {
  require is_canonical(slots), items.size == slots.size
  require every at, item in items { is_listed_as(slots, at, item) }

  claim stands_for(slots, items)

  prove every i in 0..items.size, j in 0..items.size {
    if slots[i] is :like(first) and slots[j] is :like(later) and first < later {
      items[i] != items[j]
    }
  } by {
    if slots[i] is :like(first) and slots[j] is :like(later) {
      numbers_rise(slots, first, later)
      names_differ(placeholders_before(slots, first), placeholders_before(slots, later))
    }
  }
}

proof fn slots_mean_their_items<T: Owned + Equal>(
  slots: [Slot<T>],
  items: [Item<T>],
  types: [Slot<T>],
) {
  require is_canonical(slots), stands_for(slots, items)

  claim fits(slots, types) == is_filled_by(items, types)
}

proof fn items_mean_the_same<T: Owned + Copy + Equal>(
  effect: Effect<T>,
  inputs: [Item<T>],
  outputs: [Item<T>],
) {
  require inputs.size == effect.input_count(), stands_for(effect.slots, inputs + outputs)

  claim every before: Row<T>, after: Row<T> {
    effect.allows(before, after) == items_allow(inputs, outputs, before, after)
  } by {
    if differ_only_on_top(before, inputs.size, after, outputs.size) {
      slots_mean_their_items(
        effect.slots,
        inputs + outputs,
        before.top(inputs.size) + after.top(outputs.size),
      )
    }
  }
}
