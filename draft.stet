// The types of an effect that's still being worked out, one step at a time.

import ./slots { Slot }
import ./solver { Cell, Clash, Solver }

// `before` is the stack at the start, and `after` is the stack as the latest step left it.
pub type Draft<T: Owned + Copy + Equal> { solver: Solver<T>, before: List<Cell>, after: List<Cell> }

// Starts with items of any types, which have to be enough for all the steps that will follow.
pub fn Draft.new(depth: Size) -> Draft<T> {
  var solver = Solver<T>.new()
  cells = solver.add(List.filled_by(depth, at => Slot<T>.like(at)))
  Draft { solver, before: cells, after: cells }
}

// Takes a step, whose slots are its inputs and then its outputs.
pub fn Draft.run(edit self, slots: [Slot<T>], input_count: Size) fails Clash<T> {
  require input_count <= slots.size and input_count <= @after.size

  cells = @solver.add(slots)
  untouched = @after.size - input_count
  @solver.unify(cells[..input_count], @after[untouched..])
  @after.truncate(untouched)
  @after.extend(cells[input_count..])
}

// Returns the inputs and then the outputs.
pub fn Draft.finish(take self) -> List<Slot<T>> { @solver.describe(@before + @after) }
