part of stackeffects

// Checks a flat list of lines, with labels, jumps and returns.

// What's known about a routine that was accepted.
pub type Report<T: Owned + Copy + Equal> { room: Room, layout: Layout<T> }
  claim is_flat(@layout.stacks.solver.slots)
  claim @reaches(0) and @layout.depth_at(0) == @room.inputs
  claim every place in 0..@layout.before.size { @layout.depth_at(place) <= @room.greatest }

// What the stack needs on every way through a routine, including those that abort or never end.
type Room { inputs: Size, greatest: Size } where inputs <= greatest

// The stack just before each line and then at the end, or none where that can't be reached.
type Layout<T: Owned + Copy + Equal> { stacks: Stacks<T>, before: List<Stack?> }
  claim every known in @before {
    if known is some(stack) { @stacks.has(stack) }
  }

// Checks a routine's labels, then all of its depths, and then its types. It starts at line 0, with
// at most `max_inputs` items if that's given.
pub fn check_routine<T: Owned + Copy + Equal>(
  lines: [Line<T>],
  max_inputs: Size? = none,
) -> Report<T>
    fails DuplicateLabel | UndefinedLabel | Underflow | DepthConflict | Mismatch<T> | TypeConflict<T> {
  claim terminates

  spec are_labels_good = every at in 0..lines.size { has_good_labels(lines, at) }

  // Whichever way the routine goes, each line finds the stack that's reported for it, and the
  // report rules out no types that would work.
  claim if succeeds {
    (any typing: Typing<T> { result.allows(typing) }) and every typing: Typing<T> {
      result.allows(typing)
        == (typing.suits(lines) and typing.start_depth() == result.input_count())
    }
  }

  claim if succeeds {
    result.line_count() == lines.size
      and every place in 0..=lines.size { result.reaches(place) == can_reach(lines, place) }
  }

  // The stack never runs out or outgrows what's reported, and neither number is too large.
  claim if succeeds {
    is_just_enough(lines, result.input_count(), result.greatest_depth())
  }

  claim if succeeds and max_inputs is some(limit) { result.input_count() <= limit }

  // A routine that could work is never refused.
  claim every typing: Typing<T> {
    if are_labels_good
        and typing.suits(lines)
        and (if max_inputs is some(limit) { typing.start_depth() <= limit }) {
      succeeds
    }
  }

  // Labels are checked first, then all depths, and then types.
  claim are_labels_good == not (fails DuplicateLabel or fails UndefinedLabel)
  claim if fails Mismatch(_) or fails TypeConflict(_) {
    is_balanced(lines) and if max_inputs is some(limit) { has_enough_inputs(lines, limit) }
  }

  claim if fails DuplicateLabel(problem) { problem.is_about(lines) }
  claim if fails UndefinedLabel(problem) { problem.is_about(lines) }
  claim if fails Underflow(problem) { max_inputs is some(limit) and problem.is_about(lines, limit) }
  claim if fails DepthConflict(problem) { problem.is_about(lines) }

  exits = find_exits(lines)
  handovers = list_handovers(exits)
  proof handovers_follow_lines(lines, exits, handovers)
  proof typings_are_balanced(lines)
  room = check_depths(lines, handovers, max_inputs)
  var layout = check_types(lines, handovers, room.inputs)
  spec unfinished = layout
  layout.stacks.finish()
  proof finishing_keeps_typings(unfinished, layout)
  Report { room, layout }
}

// The items that have to be on the stack at the start, named as an effect's are.
pub fn Report.inputs(self) -> List<Item<T>> { with_names(@describe(@layout.cells_at(0))) }

// The depth that the stack needs to have at the start.
pub fn Report.input_count(self) -> Size { @room.inputs }

// The most items that are ever on a stack that starts with just the inputs.
pub fn Report.greatest_depth(self) -> Size { @room.greatest }

// Returns what the routine does to the stack, or none if its end can't be reached.
pub fn Report.effect(self) -> Effect<T>? {
  end = @line_count()
  if @layout.before[end] is none { return none }
  slots = @describe(@end_cells())
  after = slots.size - @room.inputs
  Effect { slots, depths: Depths { before: @room.inputs, after, greatest: @room.greatest } }
}

pub fn Report.line_count(self) -> Size { @layout.before.size - 1 }

// Returns the whole stack just before a line, for a start with just the inputs, or none if the line
// can't be reached. Placeholders that the inputs or the effect have keep their names, and others
// take the next letters.
pub fn Report.stack_before(self, line: Size) -> List<Item<T>>? {
  require line < @line_count()

  if @layout.before[line] is none { return none }
  ends = @end_cells()
  var items = with_names(@describe(ends + @layout.cells_at(line)))
  items.split_off(ends.size)
}

// The cells of the stack before a line or at the end. There are none if it can't be reached.
fn Layout.cells_at(self, place: Size) -> List<Cell> {
  require place < @before.size

  claim result.size == @depth_at(place)
    and every cell in result { cell < @stacks.solver.slots.size }

  if @before[place] is some(stack) { @stacks.cells_of(stack) } else { [] }
}

// The cells of the inputs, and then of the outputs.
fn Report.end_cells(self) -> List<Cell> { @layout.cells_at(0) + @layout.cells_at(@line_count()) }

fn Report.describe(self, cells: [Cell]) -> List<Slot<T>> {
  proved require every cell in cells { cell < @layout.stacks.solver.slots.size }

  @layout.stacks.solver.describe_flat(cells)
}

// A step has just one handover, so it's checked along with that, here and for its types.
fn check_depths<T: Owned + Copy + Equal>(
  lines: [Line<T>],
  handovers: [Handover],
  max_inputs: Size?,
) -> Room fails Underflow | DepthConflict {
  proved require are_handovers(handovers, lines)

  claim if succeeds {
    is_balanced(lines)
      and is_just_enough(lines, result.inputs, result.greatest)
      and if max_inputs is some(limit) { result.inputs <= limit }
  }

  claim if fails Underflow(problem) { max_inputs is some(limit) and problem.is_about(lines, limit) }
  claim if fails DepthConflict(problem) { problem.is_about(lines) and not is_balanced(lines) }

  // How much the depth has changed since the start, just before each line and at the end.
  var changes = List<Int?>.filled(lines.size + 1, none), inputs: Size = 0, rise: Size = 0
  changes[0] = 0
  proof way_starts(lines)
  for at, handover in handovers {
    invariant if max_inputs is some(limit) { inputs <= limit }
    invariant has_only_real_visits(lines, changes, inputs, rise)
    invariant every done in handovers[..at] {
      is_measured(done, lines, changes) and has_room(done, lines, changes, inputs, rise)
    }

    Handover { from, to } = handover
    var change = changes[from] else panic("a line is reached before it's taken")
    spec visit = Visit { place: from, change }
    if lines[from] is :step(step) {
      needed = step.effect.input_count()
      if max_inputs is some(limit) and limit + change < needed {
        fail Underflow { step: step.name, line: from, needed, available: limit + change }
      }

      inputs = checked_depth(max(inputs, needed - change))
      rise = checked_depth(max(rise, change + step.effect.depths.rise()))
      change += step.effect.depth_change()
    }

    proof way_continues(lines, visit, Visit { place: to, change })
    if changes[to] is some(expected) and expected != change {
      fail DepthConflict { at: junction_at(lines, to), line: from, expected, found: change }
    }

    changes[to] = change
  }

  proof measures_are_exact(lines, handovers, changes, inputs, rise)
  Room { inputs, greatest: checked_depth(inputs + rise) }
}

fn check_types<T: Owned + Copy + Equal>(
  lines: [Line<T>],
  handovers: [Handover],
  input_count: Size,
) -> Layout<T> fails Mismatch<T> | TypeConflict<T> {
  proved require are_handovers(handovers, lines)
  proved require is_balanced(lines) and has_enough_inputs(lines, input_count)

  claim every typing: Typing<T> {
    if typing.suits(lines) and typing.start_depth() >= input_count { succeeds }
  }

  claim if succeeds {
    result.has_real_depths(lines, input_count) and result.is_exact(lines, input_count)
  }

  var layout = Layout<T>.start(lines.size, input_count)
  proof way_starts(lines)
  for at, handover in handovers {
    invariant layout.has_real_depths(lines, input_count)
    invariant every done in handovers[..at] { layout.obeys(lines, done.from, done.to) }
    invariant every typing: Typing<T> {
      if typing.suits(lines) and typing.start_depth() >= input_count { layout.admits(typing) }
    }

    spec earlier = layout
    proof handover_has_depths(layout, lines, input_count, handover)
    layout.follow(lines, handover.from, handover.to)
    proof extending_keeps_rules(earlier, layout, lines)
  }

  proof layout_is_exact(layout, lines, handovers, input_count)
  layout
}

fn Layout.start(line_count: Size, input_count: Size) -> Layout<T> {
  claim result.before.size == line_count + 1
  claim result.before[0] is some(start) and result.stacks.depth_of(start) == input_count
  claim every place in 1..=line_count { result.before[place] is none }
  claim every typing: Typing<T> {
    if typing.start_depth() >= input_count { result.admits(typing) }
  }

  var stacks = Stacks<T>.new(), before = List<Stack?>.filled(line_count + 1, none)
  prove Guess<T> { types: [] }.solves(stacks.solver.slots)
  before[0] = stacks.add_free(input_count)
  Layout { stacks, before }
}

// Narrows the types until a line's stack leads to that of a place that it goes to.
fn Layout.follow(edit self, lines: [Line<T>], from: Size, to: Size)
    fails Mismatch<T> | TypeConflict<T> {
  proved require @has_depths_for(lines, from, to)

  claim @before.size == old @before.size and old @before[from] is not none
  claim if succeeds {
    @extends(old self)
      and @obeys(lines, from, to)
      and @depth_at(to) == (old self).depth_at(from) + depths_at(lines, from).change()
      and every place, known in @before { place == to or known == (old @before)[place] }
  }

  claim every typing: Typing<T> {
    if (old self).admits(typing) and lines[from].allows(typing.at(from), typing.at(to)) {
      succeeds and @admits(typing)
    }
  }

  given = @before[from] else panic("a line is reached before it's taken")
  stack = @run(lines[from], from, given)
  prove every typing: Typing<T> {
    if (old self).admits(typing) and lines[from].allows(typing.at(from), typing.at(to)) {
      @admits_with(typing, stack, typing.at(to))
    }
  }

  @hand_over(stack, to) catch clash {
    Clash { position, expected, found } = clash
    fail TypeConflict { at: junction_at(lines, to), line: from, position, expected, found }
  }
}

// Returns the stack that a line leaves.
fn Layout.run(edit self, line: Line<T>, index: Size, given: Stack) -> Stack fails Mismatch<T> {
  proved require @before.get(index) == some(given)
  proved require if line is :step(step) { step.effect.input_count() <= @stacks.depth_of(given) }

  claim @stacks.extends(old @stacks) and @before == old @before
  claim if succeeds {
    @stacks.has(result)
      and @stacks.depth_of(result) - @stacks.depth_of(given)
        == if line is :step(step) { step.effect.depth_change() } else { 0 }
  }

  claim if succeeds {
    every guess: Guess<T> {
      if guess.solves(@stacks.solver.slots) {
        line.allows(@stacks.filled(guess, given), @stacks.filled(guess, result))
      }
    }
  }

  claim every typing: Typing<T>, after: Row<T> {
    if (old self).admits(typing) and line.allows(typing.at(index), after) {
      succeeds and @admits_with(typing, result, after)
    }
  }

  :step(step) = line else return given
  @stacks.run(given, step.effect.slots, step.effect.input_count()) catch clash {
    fail mismatch(step.name, index, Misfit { side: :inputs, clash })
  }
}

// The first stack that gets to a place is kept, and any other is joined with it.
fn Layout.hand_over(edit self, stack: Stack, to: Size) fails Clash<T> {
  proved require to < @before.size and @stacks.has(stack)
  proved require @before[to] is none or @depth_at(to) == @stacks.depth_of(stack)

  claim @extends(old self)
  claim every place, known in @before { place == to or known == (old @before)[place] }
  claim if succeeds {
    @before[to] is some(kept)
      and @stacks.depth_of(kept) == @stacks.depth_of(stack)
      and every guess: Guess<T> {
        if guess.solves(@stacks.solver.slots) {
          @stacks.filled(guess, kept) == @stacks.filled(guess, stack)
        }
      }
  }

  claim every typing: Typing<T> {
    if (old self).admits_with(typing, stack, typing.at(to)) { succeeds and @admits(typing) }
  }

  if @before[to] is some(earlier) { @stacks.join(earlier, stack) } else { @before[to] = stack }
}
