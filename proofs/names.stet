part of stackeffects

// The names that `inputs` and `outputs` give to placeholders lose nothing, since each placeholder
// has a higher number than those before it, and no two numbers have the same name.
proof fn listing_is_exact<T: Owned + Equal>(slots: [Slot<T>], items: [Item<T>]) {
  require is_canonical(slots), items.size == slots.size
  require every at, item in items { is_named_as(slots, [], at, item) }

  claim stands_for(slots, items)
}

// Whether the placeholders that first appear in `slots[from..to]` have this step's names.
spec fn Effect.has_passed(self, names: [Text], slots: [Slot<T>], from: Int, to: Int) -> Bool {
  every at in from..to {
    if is_first_appearance(slots, at) {
      names.get(placeholders_before(slots, at)) is some(name)
        and name.bytes == name_at(@slots, @names, at - from)
    }
  }
}

// Items that no step has taken yet are still as they were at the start.
proof fn deep_items_stay<T: Owned + Copy + Equal>(steps: [Step<T>]) {
  claim every before: Row<T>, after: Row<T> {
    if can_run(steps, before, after) {
      differ_only_on_top(
        before,
        depth_needed(steps),
        after,
        depth_needed(steps) + total_change(steps),
      )
    }
  }

  if steps.size > 0 {
    deep_items_stay(steps[..steps.size - 1])
    run_continues(steps, steps.size - 1)
  }
}

// A step that accepts some of an effect's most general inputs has a placeholder's first appearance
// wherever they do.
proof fn step_has_first_appearances<T: Owned + Copy + Equal>(
  whole: Effect<T>,
  step: Effect<T>,
  from: Int,
  to: Int,
) {
  require 0 <= from, to <= whole.input_count()
  require any given: Row<T>, left: Row<T> {
    step.allows(given, left)
      and given.types.size == from + step.input_count()
      and to <= given.types.size
      and every at in from..to { given.types[at] == whole.slots[at] }
  }

  claim every at in from..to {
    if is_first_appearance(whole.slots, at) { is_first_appearance(step.slots, at - from) }
  }
}

// The first step to take a placeholder's deepest input has a placeholder for it too, and so a name.
proof fn first_taker_has_name<T: Owned + Copy + Equal>(
  whole: Effect<T>,
  steps: [Step<T>],
  index: Int,
) {
  require 0 <= index < steps.size, whole.input_count() == depth_needed(steps)
  require can_run(steps, whole.own_inputs(), whole.own_outputs())
  require steps[index].effect.has_passed(
    whole.names,
    whole.slots,
    depth_needed(steps) - depth_needed(steps[..index + 1]),
    depth_needed(steps) - depth_needed(steps[..index]),
  )

  claim every at in 0..whole.input_count() {
    if is_first_to_take(steps, index, at) {
      whole.is_named_by(at, steps[index].effect, untouched_by(steps, index))
    }
  }

  runs_begin_well(steps, index + 1)
  run_continues(steps, index)
  deep_items_stay(steps[..index])
  from = untouched_by(steps, index)
  to = depth_needed(steps) - depth_needed(steps[..index])
  step_has_first_appearances(whole, steps[index].effect, from, to)
}

proof fn sequence_has_names<T: Owned + Copy + Equal>(
  whole: Effect<T>,
  steps: [Step<T>],
  taken: [Size],
) {
  require whole.input_count() == depth_needed(steps), taken.size == steps.size + 1
  require every done, count in taken { count == depth_needed(steps[..done]) }
  require every before: Row<T>, after: Row<T> {
    whole.allows(before, after) == can_run(steps, before, after)
  }

  require every index, step in steps {
    step.effect.has_passed(
      whole.names,
      whole.slots,
      whole.input_count() - taken[index + 1],
      whole.input_count() - taken[index],
    )
  }

  claim whole.is_named_by_sequence(steps)

  prove every index in 0..steps.size, at in 0..whole.input_count() {
    if is_first_to_take(steps, index, at) {
      whole.is_named_by(at, steps[index].effect, untouched_by(steps, index))
    }
  } by {
    first_taker_has_name(whole, steps, index)
  }
}

spec fn most_inputs<T: Owned + Copy + Equal>(branches: [Step<T>]) -> Int {
  claim result == 0 or any branch in branches { branch.effect.input_count() == result }

  last = branches.last() else return 0
  max(most_inputs(branches[..branches.size - 1]), last.effect.input_count())
}

// The same, for a choice.
proof fn choice_has_names<T: Owned + Copy + Equal>(
  whole: Effect<T>,
  branches: [Step<T>],
  taken: [Size],
) {
  require taken.size == branches.size + 1
  require every done, count in taken { count == most_inputs(branches[..done]) }
  require all_allow(branches, whole.own_inputs(), whole.own_outputs())
  require every index, branch in branches {
    branch.effect.has_passed(
      whole.names,
      whole.slots,
      whole.input_count() - taken[index + 1],
      whole.input_count() - taken[index],
    )
  }

  claim whole.is_named_by_choice(branches)
}
