part of stackeffects

// Checks a flat list of lines, with labels, jumps and returns.

// What's known about a routine that was accepted.
pub type Report<T: Owned + Copy + Equal> { room: Room, layout: Layout<T> }
  claim is_flat(@layout.stacks.solver.slots)

// What the stack needs on every way through a routine, including those that abort or never end.
type Room { inputs: Size, greatest: Size } where inputs <= greatest

// The stack just before each line and then at the end, or none where that can't be reached.
type Layout<T: Owned + Copy + Equal> { stacks: Stacks<T>, before: List<Stack?> }

// Checks a routine's labels, then all of its depths, and then its types. It starts at line 0, with
// at most `max_inputs` items if that's given.
pub fn check_routine<T: Owned + Copy + Equal>(
  lines: [Line<T>],
  max_inputs: Size? = none,
) -> Report<T>
    fails DuplicateLabel | UndefinedLabel | Underflow | DepthConflict | Mismatch<T> | TypeConflict<T> {
  handovers = list_handovers(find_exits(lines))
  room = check_depths(lines, handovers, max_inputs)
  Report { room, layout: check_types(lines, handovers, room.inputs) }
}

// The items that have to be on the stack at the start, named as an effect's are.
pub fn Report.inputs(self) -> List<Item<T>> { with_names(@layout.describe(@layout.cells_at(0))) }

// The depth that the stack needs to have at the start.
pub fn Report.input_count(self) -> Size { @room.inputs }

// The most items that are ever on a stack that starts with just the inputs.
pub fn Report.greatest_depth(self) -> Size { @room.greatest }

// Returns what the routine does to the stack, or none if its end can't be reached.
pub fn Report.effect(self) -> Effect<T>? {
  end = @line_count()
  if @layout.before[end] is none { return none }
  slots = @layout.describe(@layout.end_cells())
  after = slots.size - @room.inputs
  Effect { slots, depths: Depths { before: @room.inputs, after, greatest: @room.greatest } }
}

pub fn Report.line_count(self) -> Size { @layout.before.size - 1 }

// Returns the whole stack just before a line, for a start with just the inputs, or none if the line
// can't be reached. Placeholders that the inputs or the effect have keep their names, and others
// take the next letters.
pub fn Report.stack_before(self, line: Size) -> List<Item<T>>? {
  require line < @line_count()

  if @layout.before[line] is none { return none }
  ends = @layout.end_cells()
  var items = with_names(@layout.describe(ends + @layout.cells_at(line)))
  items.split_off(ends.size)
}

// The cells of the stack before a line or at the end. There are none if it can't be reached.
fn Layout.cells_at(self, place: Size) -> List<Cell> {
  if @before[place] is some(stack) { @stacks.cells_of(stack) } else { [] }
}

// The cells of the inputs, and then of the outputs.
fn Layout.end_cells(self) -> List<Cell> { @cells_at(0) + @cells_at(@before.size - 1) }

fn Layout.describe(self, cells: [Cell]) -> List<Slot<T>> { @stacks.solver.describe_flat(cells) }

// A step has just one handover, so it's checked along with that, here and for its types.
fn check_depths<T: Owned + Copy + Equal>(
  lines: [Line<T>],
  handovers: [Handover],
  max_inputs: Size?,
) -> Room fails Underflow | DepthConflict {
  proved require are_handovers(handovers, lines)

  claim if succeeds {
    is_balanced(lines)
      and is_just_enough(lines, result.inputs, result.greatest)
      and if max_inputs is some(limit) { result.inputs <= limit }
  }

  claim if fails Underflow(problem) { max_inputs is some(limit) and problem.is_about(lines, limit) }
  claim if fails DepthConflict(problem) { problem.is_about(lines) and not is_balanced(lines) }

  // How much the depth has changed since the start, just before each line and at the end.
  var changes = List<Int?>.filled(lines.size + 1, none), inputs: Size = 0, rise: Size = 0
  changes[0] = 0
  proof way_starts(lines)
  for at, handover in handovers {
    invariant if max_inputs is some(limit) { inputs <= limit }
    invariant has_only_real_visits(lines, changes, inputs, rise)
    invariant every done in handovers[..at] {
      is_measured(done, lines, changes) and has_room(done, lines, changes, inputs, rise)
    }

    Handover { from, to } = handover
    var change = changes[from] else panic("a line is reached before it's taken")
    spec visit = Visit { place: from, change }
    if lines[from] is :step(step) {
      needed = step.effect.input_count()
      if max_inputs is some(limit) and limit + change < needed {
        fail Underflow { step: step.name, line: from, needed, available: limit + change }
      }

      inputs = checked_depth(max(inputs, needed - change))
      rise = checked_depth(max(rise, change + step.effect.depths.rise()))
      change += step.effect.depth_change()
    }

    proof way_continues(lines, visit, Visit { place: to, change })
    if changes[to] is some(expected) and expected != change {
      fail DepthConflict { at: junction_at(lines, to), line: from, expected, found: change }
    }

    changes[to] = change
  }

  proof measures_are_exact(lines, handovers, changes, inputs, rise)
  Room { inputs, greatest: checked_depth(inputs + rise) }
}

fn check_types<T: Owned + Copy + Equal>(
  lines: [Line<T>],
  handovers: [Handover],
  input_count: Size,
) -> Layout<T> fails Mismatch<T> | TypeConflict<T> {
  var layout = Layout { stacks: Stacks<T>.new(), before: List.filled(lines.size + 1, none) }
  layout.before[0] = layout.stacks.add_free(input_count)
  for handover in handovers { layout.follow(lines, handover.from, handover.to) }
  layout.stacks.finish()
  layout
}

fn Layout.follow(edit self, lines: [Line<T>], from: Size, to: Size)
    fails Mismatch<T> | TypeConflict<T> {
  var stack = @before[from] else panic("a line is reached before it's taken")
  if lines[from] is :step(step) {
    stack = @stacks.run(stack, step.effect.slots, step.effect.input_count()) catch clash {
      fail mismatch(step.name, from, Misfit { side: :inputs, clash })
    }
  }

  if @before[to] is some(earlier) {
    @stacks.join(earlier, stack) catch clash {
      Clash { position, expected, found } = clash
      fail TypeConflict { at: junction_at(lines, to), line: from, position, expected, found }
    }
  } else {
    @before[to] = stack
  }
}
