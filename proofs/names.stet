part of stackeffects

// The names that `inputs` and `outputs` give to placeholders lose nothing, since each placeholder
// has a higher number than those before it, and no two numbers have the same name.
proof fn listing_is_exact<T: Owned + Equal>(slots: [Slot<T>], items: [Item<T>]) {
  require is_canonical(slots), items.size == slots.size
  require every at, item in items { is_listed_as(slots, at, item) }

  claim stands_for(slots, items)
}
