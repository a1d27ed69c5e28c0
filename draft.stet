// The types of an effect that's still being worked out, one step at a time.

import ./slots { Slot, is_canonical, points_back }
import ./solver { Cell, Clash, Solver }

// `before` is the stack at the start, and `after` is the stack as the latest step left it.
pub type Draft<T: Owned + Copy + Equal> { solver: Solver<T>, before: List<Cell>, after: List<Cell> }
  claim every cell in @before { cell < @solver.slots.size }
  claim every cell in @after { cell < @solver.slots.size }

// Whether a clash was in the items that a step takes, or in the stack that it leaves.
pub type Side = inputs | outputs

pub data Misfit<T: Owned> { side: Side, clash: Clash<T> }

// Starts with items of any types, and leaves them as they are. They have to be enough for all the
// steps that will follow.
pub fn Draft.unchanged(depth: Size) -> Draft<T> {
  var solver = Solver<T>.new()
  cells = solver.add(free_slots<T>(depth))
  Draft { solver, before: cells, after: cells }
}

// Starts with items of any types, and ends with any others.
pub fn Draft.unrelated(depth_before: Size, depth_after: Size) -> Draft<T> {
  var solver = Solver<T>.new()
  cells = solver.add(free_slots<T>(depth_before + depth_after))
  Draft { solver, before: cells[..depth_before], after: cells[depth_before..] }
}

fn free_slots<T: Owned>(count: Size) -> List<Slot<T>> { List.filled_by(count, at => :like(at)) }

// Takes one more step, whose slots are its inputs and then its outputs.
pub fn Draft.run(edit self, slots: [Slot<T>], input_count: Size) fails Misfit<T> {
  require input_count <= slots.size and input_count <= @after.size
  proved require points_back(slots)

  cells = @solver.add(slots)
  untouched = @after.size - input_count
  @solver.unify(cells[..input_count], @after[untouched..]) catch clash {
    fail Misfit { side: :inputs, clash }
  }

  @after.truncate(untouched)
  @after.extend(cells[input_count..])
}

// Narrows the types until a branch, too, leads from the stack before to the stack after.
pub fn Draft.agree_with(edit self, slots: [Slot<T>], input_count: Size) fails Misfit<T> {
  require input_count <= slots.size and input_count <= @before.size
  require @before.size - input_count == @after.size - (slots.size - input_count)
  proved require points_back(slots)

  cells = @solver.add(slots)
  untouched = @before.size - input_count
  @solver.unify(cells[..input_count], @before[untouched..]) catch clash {
    fail Misfit { side: :inputs, clash }
  }

  @solver.unify(@after, @before[..untouched] + cells[input_count..]) catch clash {
    fail Misfit { side: :outputs, clash }
  }
}

// Returns the inputs and then the outputs.
pub fn Draft.finish(take self) -> List<Slot<T>> {
  claim is_canonical(result)

  @solver.describe(@before + @after)
}
