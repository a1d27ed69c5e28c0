// The form in which a row of types is stored, with no names for its placeholders.

// `like(at)` has the same type as the slot at an earlier index in its list. A slot that's like
// itself is free to be any type.
pub type Slot<T: Owned> = known(T) | like(Size)
