part of stackeffects

// Laws that compare several calls. They're only here for their proofs.

// A call's outcome is its effect, or none if it gives none, so that a law can compare two with ==.
fn compose_outcome<T: Owned + Copy + Equal>(steps: [Step<T>]) -> Effect<T>? {
  compose(steps) catch _ { none }
}

fn merge_outcome<T: Owned + Copy + Equal>(branches: [Step<T>]) -> Effect<T>? {
  merge(branches) catch _ { none }
}

fn repeat_outcome<T: Owned + Copy + Equal>(body: Step<T>) -> Effect<T>? {
  repeat(body) catch _ { none }
}

fn routine_outcome<T: Owned + Copy + Equal>(lines: [Line<T>]) -> Effect<T>? {
  report = check_routine(lines) catch _ { return none }
  report.effect()
}

// Two descriptions give equal effects if they differ only in placeholder names, and not otherwise.
pub proof fn names_are_ignored<T: Owned + Copy + Equal>(
  inputs: [Item<T>],
  outputs: [Item<T>],
  other_inputs: [Item<T>],
  other_outputs: [Item<T>],
) {
  claim if Effect.new(inputs, outputs) returns first
      and Effect.new(other_inputs, other_outputs) returns second {
    (first == second)
      == (inputs.size == other_inputs.size
        and differ_only_in_names(inputs + outputs, other_inputs + other_outputs))
  }
}

// An effect allows just the stacks that its listed items describe. So what's claimed of the stacks
// that a result allows is true of its `inputs` and `outputs`.
pub proof fn listed_items_are_exact<T: Owned + Copy + Equal>(effect: Effect<T>) {
  claim if effect.inputs() returns inputs and effect.outputs() returns outputs {
    every before: Row<T>, after: Row<T> {
      effect.allows(before, after) == items_allow(inputs, outputs, before, after)
    }
  }

  if effect.inputs() returns inputs and effect.outputs() returns outputs {
    listing_is_exact(effect.slots, inputs + outputs)
  }
}

// A new effect lists the items that it was given, apart from their placeholders' names.
pub proof fn items_read_back<T: Owned + Copy + Equal>(inputs: [Item<T>], outputs: [Item<T>]) {
  claim if Effect.new(inputs, outputs) returns effect
      and effect.inputs() returns taken
      and effect.outputs() returns left {
    taken.size == inputs.size and differ_only_in_names(inputs + outputs, taken + left)
  }

  if Effect.new(inputs, outputs) returns effect
      and effect.inputs() returns taken
      and effect.outputs() returns left {
    // The listed items stand for the same slots as the given ones do.
    listing_is_exact(effect.slots, taken + left)
  }
}

// However two effects were made, `==` compares just what a caller can read from them.
pub proof fn equality_is_as_listed<T: Owned + Copy + Equal>(first: Effect<T>, second: Effect<T>) {
  claim if first.inputs() returns inputs
      and first.outputs() returns outputs
      and second.inputs() returns other_inputs
      and second.outputs() returns other_outputs {
    (first == second)
      == (inputs == other_inputs
        and outputs == other_outputs
        and first.greatest_depth() == second.greatest_depth())
  }

  if first.inputs() returns inputs
      and first.outputs() returns outputs
      and second.inputs() returns other_inputs
      and second.outputs() returns other_outputs {
    listing_is_exact(first.slots, inputs + outputs)
    listing_is_exact(second.slots, other_inputs + other_outputs)
  }
}

// Composition is associative: any stretch of steps can be replaced with its own composition.
pub proof fn grouping_is_ignored<T: Owned + Copy + Equal>(
  steps: [Step<T>],
  from: Size,
  to: Size,
  group: Step<T>,
  grouped: [Step<T>],
) {
  require from <= to <= steps.size
  require compose(steps[from..to]) returns effect and effect == group.effect
  require grouped == steps[..from] + [group] + steps[to..]

  claim if compose_outcome(grouped) returns first and compose_outcome(steps) returns second {
    first == second
  }

  spliced = steps[..from] + [group] + steps[to..]
  equal_steps_agree(grouped, spliced)
  grouping_keeps_runs(steps, from, to, group, spliced)
  grouping_keeps_depths(steps, from, to, group, spliced)
  if compose(grouped) returns first { allows_itself(first) }
  if compose(steps) returns second { allows_itself(second) }
  if compose(grouped) returns first and compose(steps) returns second {
    same_meaning_is_equal(first, second)
  }
}

// If a stretch of steps is refused, so is any program that has it.
pub proof fn refusal_spreads<T: Owned + Copy + Equal>(steps: [Step<T>], from: Size, to: Size) {
  require from <= to <= steps.size

  claim if compose_outcome(steps[from..to]) returns none and compose_outcome(steps) returns whole {
    whole is none
  }

  if compose(steps) returns effect {
    allows_itself(effect)
    run_splits_in_three(steps, from, to, effect.own_inputs(), effect.own_outputs())
  }
}

// If a loop is accepted, so is any number of passes written out in a row. They can do all that the
// loop does, and one or more of them need just the loop's inputs and reach just its greatest depth.
pub proof fn loops_unroll<T: Owned + Copy + Equal>(body: Step<T>, passes: [Step<T>]) {
  require are_passes_of(passes, body)

  claim if repeat(body) returns looped and compose_outcome(passes) returns composed {
    composed is some(unrolled)
      and (passes.size == 0 or unrolled.depths == looped.depths)
      and every before: Row<T>, after: Row<T> {
        if looped.allows(before, after) { unrolled.allows(before, after) }
      }
  }

  if repeat(body) returns looped {
    allows_itself(looped)
    passes_keep_depths(body, passes)
    prove every before: Row<T>, after: Row<T> {
      if looped.allows(before, after) { can_run(passes, before, after) }
    }
  }
}

fn outputs_of<T: Owned + Copy + Equal>(report: Report<T>) -> List<Item<T>> {
  if report.effect() is some(effect) { effect.outputs() } else { [] }
}

// A report's inputs, its effect's outputs and the stack before a line describe exactly the types
// that it allows there. So a placeholder has one name in all three, and no two share a name.
pub proof fn reported_stacks_are_exact<T: Owned + Copy + Equal>(report: Report<T>, line: Size) {
  require line < report.line_count()

  claim if report.inputs() returns inputs
      and outputs_of(report) returns outputs
      and report.stack_before(line) returns some(stack) {
    every row: Row<T> {
      is_filled_by(inputs + outputs + stack, row.types) == any typing: Typing<T> {
        report.allows(typing) and row.types == report.types_around(typing, line)
      }
    }
  }

  if report.inputs() returns inputs
      and outputs_of(report) returns outputs
      and report.stack_before(line) returns some(stack)
      and report.layout.cells_at(0) returns start
      and report.end_cells() returns ends
      and report.layout.cells_at(line) returns here
      and report.describe(start) returns first
      and report.describe(ends) returns second
      and report.describe(ends + here) returns whole {
    descriptions_agree(report, start, first, ends + here, whole)
    descriptions_agree(report, ends, second, ends + here, whole)
    prove every at, item in inputs { is_named_as(whole, [], at, item) }
    prove every at, item in outputs { is_named_as(whole, [], inputs.size + at, item) }
    line_is_exact(report, line, whole, inputs + outputs + stack)
  }
}

// A routine that only writes out a sequence, a choice or a loop has the effect that composing,
// merging or repeating gives, or both are refused.
pub proof fn sequences_agree<T: Owned + Copy + Equal>(lines: [Line<T>], steps: [Step<T>]) {
  require is_flat_sequence(lines, steps)

  claim if routine_outcome(lines) returns flat and compose_outcome(steps) returns composed {
    flat == composed
  }

  sequence_has_ways(lines, steps, steps.size)
  sequence_has_runs(lines, steps)
  routine_outcome_is_exact(lines)
  if routine_outcome(lines) returns flat and compose_outcome(steps) returns composed {
    if flat is some(first) and composed is some(second) {
      sequence_has_depths(lines, steps, first.input_count(), first.greatest_depth())
    }

    outcomes_agree(lines, flat, composed)
  }
}

pub proof fn choices_agree<T: Owned + Copy + Equal>(
  lines: [Line<T>],
  names: [Text],
  branches: [Step<T>],
) {
  require is_flat_choice(lines, names, branches)

  claim if routine_outcome(lines) returns flat and merge_outcome(branches) returns merged {
    flat == merged
  }

  choice_has_ways(lines, names, branches)
  choice_has_runs(lines, names, branches)
  routine_outcome_is_exact(lines)
  if routine_outcome(lines) returns flat and merge_outcome(branches) returns merged {
    if flat is some(first) and merged is some(second) {
      choice_has_depths(lines, names, branches, first, second)
    }

    outcomes_agree(lines, flat, merged)
  }
}

pub proof fn loops_agree<T: Owned + Copy + Equal>(lines: [Line<T>], body: Step<T>) {
  require is_flat_loop(lines, body)

  claim if routine_outcome(lines) returns flat and repeat_outcome(body) returns repeated {
    flat == repeated
  }

  loop_has_ways(lines, body)
  loop_has_runs(lines, body)
  routine_outcome_is_exact(lines)
  if routine_outcome(lines) returns flat and repeat_outcome(body) returns repeated {
    if flat is some(first) {
      loop_has_depths(lines, body, first.input_count(), first.greatest_depth())
    }

    outcomes_agree(lines, flat, repeated)
  }
}
