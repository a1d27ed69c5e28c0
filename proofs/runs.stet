part of stackeffects

// Lemmas about running steps.

proof fn short_runs<T: Owned + Copy + Equal>(steps: [Step<T>]) {
  claim every before: Row<T>, after: Row<T> {
    if steps.size == 0 { can_run(steps, before, after) == (before == after) }
  } by {
    prove if before == after { Trace { stacks: [before] }.follows(steps, before, after) }
  }

  claim every before: Row<T>, after: Row<T> {
    if steps.size == 1 {
      can_run(steps, before, after) == steps[0].effect.allows(before, after)
    }
  } by {
    prove if steps[0].effect.allows(before, after) {
      Trace { stacks: [before, after] }.follows(steps, before, after)
    }
  }
}

proof fn run_splits<T: Owned + Copy + Equal>(
  steps: [Step<T>],
  at: Int,
  before: Row<T>,
  after: Row<T>,
) {
  require 0 <= at <= steps.size

  claim can_run(steps, before, after) == any between: Row<T> {
    can_run(steps[..at], before, between) and can_run(steps[at..], between, after)
  }

  unfold can_run(steps, before, after)
  prove every trace: Trace<T> {
    if trace.follows(steps, before, after) {
      can_run(steps[..at], before, trace.stacks[at])
        and can_run(steps[at..], trace.stacks[at], after)
    }
  } by {
    trace_runs(Trace { stacks: trace.stacks[..=at] }, steps[..at], before, trace.stacks[at])
    trace_runs(Trace { stacks: trace.stacks[at..] }, steps[at..], trace.stacks[at], after)
  }

  prove every between: Row<T> {
    if can_run(steps[..at], before, between) and can_run(steps[at..], between, after) {
      can_run(steps, before, after)
    }
  } by {
    unfold can_run(steps[..at], before, between)
    unfold can_run(steps[at..], between, after)
    prove every first: Trace<T>, second: Trace<T> {
      if first.follows(steps[..at], before, between)
          and second.follows(steps[at..], between, after) {
        can_run(steps, before, after)
      }
    } by {
      trace_runs(Trace { stacks: first.stacks[..at] + second.stacks }, steps, before, after)
    }
  }
}

proof fn trace_runs<T: Owned + Copy + Equal>(
  trace: Trace<T>,
  steps: [Step<T>],
  before: Row<T>,
  after: Row<T>,
) {
  require trace.follows(steps, before, after)

  claim can_run(steps, before, after)
}

proof fn run_continues<T: Owned + Copy + Equal>(steps: [Step<T>], at: Int) {
  require 0 <= at < steps.size

  claim every before: Row<T>, after: Row<T> {
    can_run(steps[..at + 1], before, after) == any between: Row<T> {
      can_run(steps[..at], before, between) and steps[at].effect.allows(between, after)
    }
  } by {
    run_splits(steps[..at + 1], at, before, after)
    short_runs(steps[..at + 1][at..])
  }
}

proof fn run_has_depths<T: Owned + Copy + Equal>(steps: [Step<T>]) {
  claim every before: Row<T>, after: Row<T> {
    if can_run(steps, before, after) {
      before.types.size >= depth_needed(steps)
        and after.types.size == before.types.size + total_change(steps)
    }
  }

  if steps.size > 0 {
    run_has_depths(steps[..steps.size - 1])
    run_continues(steps, steps.size - 1)
  }
}

// Steps can only run on a stack that's deep enough, and if their first few can.
proof fn runs_begin_well<T: Owned + Copy + Equal>(steps: [Step<T>], count: Int) {
  require 0 <= count <= steps.size

  claim every before: Row<T>, after: Row<T> {
    if can_run(steps, before, after) {
      before.types.size >= depth_needed(steps)
        and any between: Row<T> { can_run(steps[..count], before, between) }
    }
  } by {
    run_has_depths(steps)
    run_splits(steps, count, before, after)
  }
}
