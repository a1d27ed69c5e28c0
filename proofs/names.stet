part of stackeffects

proof fn same_pattern_is_equal<T: Owned + Equal>(
  slots: [Slot<T>],
  items: [Item<T>],
  other_slots: [Slot<T>],
  other_items: [Item<T>],
) {
  require is_canonical(slots), stands_for(slots, items)
  require is_canonical(other_slots), stands_for(other_slots, other_items)

  claim (slots == other_slots) == differ_only_in_names(items, other_items)

  if differ_only_in_names(items, other_items) {
    prove every at, slot in slots { slot == other_slots[at] }
  }
}
