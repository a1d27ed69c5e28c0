part of stackeffects

// Checks a flat list of lines, with labels, jumps and returns.

// What's known about a routine that was accepted.
pub type Report<T: Owned + Copy + Equal> { room: Room, layout: Layout<T> }
  claim is_flat(@layout.stacks.solver.slots)
  claim @reaches(0) and @layout.depth_at(0) == @room.inputs
  claim every place in 0..@layout.before.size { @layout.depth_at(place) <= @room.greatest }

// Checks a routine's labels, then all of its depths, and then its types. It starts at line 0, with
// at most `max_inputs` items if that's given.
pub fn check_routine<T: Owned + Copy + Equal>(
  lines: [Line<T>],
  max_inputs: Size? = none,
) -> Report<T>
    fails DuplicateLabel | UndefinedLabel | Underflow | DepthConflict | Mismatch<T> | TypeConflict<T> {
  claim terminates

  spec are_labels_good = every at in 0..lines.size { has_good_labels(lines, at) }

  // Whichever way the routine goes, each line finds the stack that's reported for it, and the
  // report rules out no types that would work.
  claim if succeeds {
    (any typing: Typing<T> { result.allows(typing) }) and every typing: Typing<T> {
      result.allows(typing)
        == (typing.suits(lines) and typing.start_depth() == result.input_count())
    }
  }

  claim if succeeds {
    result.line_count() == lines.size
      and every place in 0..=lines.size { result.reaches(place) == can_reach(lines, place) }
  }

  // The stack never runs out or outgrows what's reported, and neither number is too large.
  claim if succeeds {
    is_just_enough(lines, result.input_count(), result.greatest_depth())
  }

  claim if succeeds and max_inputs is some(limit) { result.input_count() <= limit }

  // A routine that could work is never refused.
  claim every typing: Typing<T> {
    if are_labels_good
        and typing.suits(lines)
        and (if max_inputs is some(limit) { typing.start_depth() <= limit }) {
      succeeds
    }
  }

  // Labels are checked first, then all depths, and then types.
  claim are_labels_good == not (fails DuplicateLabel or fails UndefinedLabel)
  claim if fails Mismatch(_) or fails TypeConflict(_) {
    is_balanced(lines) and if max_inputs is some(limit) { has_enough_inputs(lines, limit) }
  }

  claim if fails DuplicateLabel(problem) { problem.is_about(lines) }
  claim if fails UndefinedLabel(problem) { problem.is_about(lines) }
  claim if fails Underflow(problem) { max_inputs is some(limit) and problem.is_about(lines, limit) }
  claim if fails DepthConflict(problem) { problem.is_about(lines) }

  exits = find_exits(lines)
  handovers = list_handovers(exits)
  proof typings_are_balanced(lines)
  room = check_depths(lines, handovers, max_inputs)
  var layout = check_types(lines, handovers, room.inputs)
  spec unfinished = layout
  layout.stacks.finish()
  proof finishing_keeps_typings(unfinished, layout)
  Report { room, layout }
}

// The items that have to be on the stack at the start, named as an effect's are.
pub fn Report.inputs(self) -> List<Item<T>> {
  claim result.size == @input_count()

  lettered_items(@describe(@layout.cells_at(0)))
}

// The depth that the stack needs to have at the start.
pub fn Report.input_count(self) -> Size { @room.inputs }

// The most items that are ever on a stack that starts with just the inputs.
pub fn Report.greatest_depth(self) -> Size { @room.greatest }

// Returns what the routine does to the stack, or none if its end can't be reached.
pub fn Report.effect(self) -> Effect<T>? {
  claim (result is not none) == @reaches(@line_count())
  claim if result is some(effect) {
    effect.input_count() == @input_count() and effect.greatest_depth() == @greatest_depth()
  }

  // It allows just what the report does, at the start and at the end.
  claim if result is some(effect) { @has_ends_of(effect) }

  if @layout.before[@line_count()] is none { return none }
  slots = @describe(@end_cells())
  after = slots.size - @room.inputs
  effect = Effect {
    slots,
    depths: Depths { before: @room.inputs, after, greatest: @room.greatest },
  }

  proof ends_are_exact(self, effect)
  effect
}

pub fn Report.line_count(self) -> Size { @layout.before.size - 1 }

// Returns the whole stack just before a line, for a start with just the inputs, or none if the line
// can't be reached. Placeholders that the inputs or the effect have keep their names, and others
// take the next letters.
pub fn Report.stack_before(self, line: Size) -> List<Item<T>>? {
  require line < @line_count()

  claim (result is not none) == @reaches(line)

  if @layout.before[line] is none { return none }
  ends = @end_cells()
  var items = lettered_items(@describe(ends + @layout.cells_at(line)))
  items.split_off(ends.size)
}

// The cells of the inputs, and then of the outputs.
fn Report.end_cells(self) -> List<Cell> { @layout.cells_at(0) + @layout.cells_at(@line_count()) }

fn Report.describe(self, cells: [Cell]) -> List<Slot<T>> {
  proved require every cell in cells { cell < @layout.stacks.solver.slots.size }

  claim @is_description(result, cells)

  @layout.stacks.solver.describe_flat(cells)
}
