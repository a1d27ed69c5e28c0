part of stackeffects

// Turns the solver's descriptions, which are of cells, into claims about a report's typings.

spec fn Layout.cells(self, place: Int) -> [Cell] {
  if @before.get(place) is some(some(stack)) { @stacks.cells(stack) } else { [] }
}

spec fn Report.is_description(self, slots: [Slot<T>], cells: [Cell]) -> Bool {
  slots.size == cells.size and is_canonical(slots) and every row: Row<T> {
    fits(slots, row.types) == any guess: Guess<T> {
      guess.solves(@layout.stacks.solver.slots) and guess.types_of(cells) == row.types
    }
  }
}

proof fn ends_are_exact<T: Owned + Copy + Equal>(report: Report<T>, effect: Effect<T>) {
  spec layout = report.layout
  spec end = report.line_count()
  spec cells = layout.cells(0) + layout.cells(end)

  require report.reaches(end), effect.input_count() == report.input_count()
  require report.is_description(effect.slots, cells)

  claim report.has_ends_of(effect)

  prove every before: Row<T>, after: Row<T>, typing: Typing<T>, guess: Guess<T> {
    if layout.shows(guess, typing) and typing.at(0) == before and typing.at(end) == after {
      before.types.size == report.input_count() and effect.allows(before, after)
    }
  } by {
    row = Row { types: before.types + after.types }
    prove guess.types_of(cells) == row.types
  }

  prove every before: Row<T>, after: Row<T> {
    if before.types.size == report.input_count() and effect.allows(before, after) {
      any typing: Typing<T> {
        report.allows(typing) and typing.at(0) == before and typing.at(end) == after
      }
    }
  } by {
    row = Row { types: before.types + after.types }
    prove every guess: Guess<T> {
      if guess.solves(layout.stacks.solver.slots) and guess.types_of(cells) == row.types {
        layout.shows(guess, layout.typing(guess))
          and layout.typing(guess).at(0) == before
          and layout.typing(guess).at(end) == after
      }
    }
  }
}

// Describing more cells changes neither the slots of the earlier ones, nor their names.
proof fn descriptions_agree<T: Owned + Copy + Equal>(
  report: Report<T>,
  cells: [Cell],
  slots: [Slot<T>],
  more_cells: [Cell],
  more_slots: [Slot<T>],
) {
  require report.is_description(slots, cells), report.is_description(more_slots, more_cells)
  require cells.is_prefix_of(more_cells)

  claim every at in 0..slots.size, item: Item<T> {
    if is_named_as(slots, [], at, item) { is_named_as(more_slots, [], at, item) }
  }

  known = report.layout.stacks.solver.slots
  start = more_slots[..slots.size]
  prove fits(slots, Row { types: slots }.types)
    and fits(more_slots, Row { types: more_slots }.types)
  prove every guess: Guess<T> {
    if guess.solves(known) and guess.types_of(cells) == slots { fits(start, slots) }
  } by {
    prove fits(more_slots, Row { types: guess.types_of(more_cells) }.types)
  }

  prove every guess: Guess<T> {
    if guess.solves(known) and guess.types_of(more_cells) == more_slots { fits(slots, start) }
  }
}

proof fn line_is_exact<T: Owned + Copy + Equal>(
  report: Report<T>,
  line: Int,
  slots: [Slot<T>],
  items: [Item<T>],
) {
  spec layout = report.layout
  spec cells = layout.cells(0) + layout.cells(report.line_count()) + layout.cells(line)

  require report.reaches(line), report.is_description(slots, cells)
  require items.size == slots.size, every at, item in items { is_named_as(slots, [], at, item) }

  claim every row: Row<T> {
    is_filled_by(items, row.types) == any typing: Typing<T> {
      report.allows(typing) and row.types == report.types_around(typing, line)
    }
  }

  listing_is_exact(slots, items)
  prove every guess: Guess<T>, typing: Typing<T> {
    if layout.shows(guess, typing) { guess.types_of(cells) == report.types_around(typing, line) }
  }

  prove every guess: Guess<T> {
    if guess.solves(layout.stacks.solver.slots) { layout.shows(guess, layout.typing(guess)) }
  }
}
