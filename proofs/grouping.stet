part of stackeffects

// Lemmas for associativity. Grouping changes neither what steps can do nor their depths, and those
// two decide how an effect is stored.

// An effect's own slots serve as its most general example, with a different type for each
// placeholder.
spec fn Effect.own_inputs(self) -> Row<T> { Row { types: @slots[..@depths.before] } }

spec fn Effect.own_outputs(self) -> Row<T> { Row { types: @slots[@depths.before..] } }

proof fn allows_itself<T: Owned + Copy + Equal>(effect: Effect<T>) {
  claim effect.allows(effect.own_inputs(), effect.own_outputs())
}

proof fn same_meaning_is_equal<T: Owned + Copy + Equal>(first: Effect<T>, second: Effect<T>) {
  require first.depths == second.depths
  require first.allows(second.own_inputs(), second.own_outputs())
  require second.allows(first.own_inputs(), first.own_outputs())

  claim first == second
}

// Equal steps may still have different names for their placeholders.
proof fn equal_steps_agree<T: Owned + Copy + Equal>(first: [Step<T>], second: [Step<T>]) {
  require first == second

  claim total_change(first) == total_change(second)
  claim depth_needed(first) == depth_needed(second)
  claim greatest_rise(first) == greatest_rise(second)
  claim every before: Row<T>, after: Row<T> {
    can_run(first, before, after) == can_run(second, before, after)
  }

  if first.size > 0 {
    last = first.size - 1
    equal_steps_agree(first[..last], second[..last])
    run_continues(first, last)
    run_continues(second, last)
  }
}

proof fn run_splits_in_three<T: Owned + Copy + Equal>(
  steps: [Step<T>],
  from: Int,
  to: Int,
  before: Row<T>,
  after: Row<T>,
) {
  require 0 <= from <= to <= steps.size

  claim can_run(steps, before, after) == any early: Row<T>, late: Row<T> {
    can_run(steps[..from], before, early)
      and can_run(steps[from..to], early, late)
      and can_run(steps[to..], late, after)
  }

  run_splits(steps, to, before, after)
  prove every late: Row<T> {
    can_run(steps[..to], before, late) == any early: Row<T> {
      can_run(steps[..from], before, early) and can_run(steps[from..to], early, late)
    }
  } by {
    run_splits(steps[..to], from, before, late)
  }
}

proof fn grouping_keeps_runs<T: Owned + Copy + Equal>(
  steps: [Step<T>],
  from: Int,
  to: Int,
  group: Step<T>,
  grouped: [Step<T>],
) {
  require 0 <= from <= to <= steps.size
  require identical(grouped, steps[..from] + [group] + steps[to..])
  require every before: Row<T>, after: Row<T> {
    group.effect.allows(before, after) == can_run(steps[from..to], before, after)
  }

  claim every before: Row<T>, after: Row<T> {
    can_run(grouped, before, after) == can_run(steps, before, after)
  } by {
    short_runs(grouped[from..from + 1])
    run_splits_in_three(steps, from, to, before, after)
    run_splits_in_three(grouped, from, from + 1, before, after)
  }
}

proof fn depths_join<T: Owned + Copy + Equal>(first: [Step<T>], second: [Step<T>]) {
  claim total_change(first + second) == total_change(first) + total_change(second)
  claim depth_needed(first + second)
    == max(depth_needed(first), depth_needed(second) - total_change(first))
  claim greatest_rise(first + second)
    == max(greatest_rise(first), total_change(first) + greatest_rise(second))

  if second.size > 0 { depths_join(first, second[..second.size - 1]) }
}

proof fn grouping_keeps_depths<T: Owned + Copy + Equal>(
  steps: [Step<T>],
  from: Int,
  to: Int,
  group: Step<T>,
  grouped: [Step<T>],
) {
  require 0 <= from <= to <= steps.size
  require identical(grouped, steps[..from] + [group] + steps[to..])
  require group.effect.depth_change() == total_change(steps[from..to])
  require group.effect.input_count() == depth_needed(steps[from..to])
  require group.effect.depths.rise() == greatest_rise(steps[from..to])

  claim total_change(grouped) == total_change(steps)
  claim depth_needed(grouped) == depth_needed(steps)
  claim greatest_rise(grouped) == greatest_rise(steps)

  // Each program is the same front and back, joined to its own middle.
  depths_join(steps[..from], steps[from..to])
  depths_join(steps[..from] + steps[from..to], steps[to..])
  depths_join(steps[..from], [group])
  depths_join(steps[..from] + [group], steps[to..])
}
