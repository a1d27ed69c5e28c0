// The half of an effect that only counts items, and knows nothing of their types.

// The depth of the stack before, after and at its deepest, if it starts with just the inputs.
pub data Depths { before: Size, after: Size, greatest: Size }
  where before <= greatest and after <= greatest

// A single step replaces its inputs with its outputs, and needs no room in between.
pub fn Depths.of_step(before: Size, after: Size) -> Depths {
  Depths { before, after, greatest: max(before, after) }
}

pub fn Depths.change(self) -> Int { @after - @before }

// How far the stack ever rises above where it started.
pub fn Depths.rise(self) -> Size { @greatest - @before }

pub fn Depths.then(self, next: Depths) -> Depths {
  claim result.before == max(@before, next.before - @change())
  claim result.change() == @change() + next.change()
  claim result.rise() == max(@rise(), @change() + next.rise())

  between = max(@after, next.before)
  first = @on_top_of(between - @after)
  second = next.on_top_of(between - next.before)
  greatest = max(first.greatest, second.greatest)
  Depths { before: first.before, after: second.after, greatest }
}

// The depths of a choice between two branches.
pub fn Depths.or_else(self, other: Depths) -> Depths {
  require @change() == other.change()

  claim result.before == max(@before, other.before)
  claim result.change() == @change()
  claim result.rise() == max(@rise(), other.rise())

  before = max(@before, other.before)
  first = @on_top_of(before - @before)
  second = other.on_top_of(before - other.before)
  Depths { ..first, greatest: max(first.greatest, second.greatest) }
}

// The same work, with some more items lying untouched underneath.
fn Depths.on_top_of(self, count: Size) -> Depths {
  greatest = checked_depth(@greatest + count)
  Depths { before: @before + count, after: @after + count, greatest }
}

// Each of these items was once in memory, so it would take years of calls to count too many.
pub fn checked_depth(count: Int) -> Size {
  Size.of(count) else panic("a stack is more than 2^56 items deep")
}
