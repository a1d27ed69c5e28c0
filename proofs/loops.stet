part of stackeffects

// Lemmas about several passes of a loop's body.

proof fn passes_run<T: Owned + Copy + Equal>(body: Step<T>, passes: [Step<T>], stack: Row<T>) {
  require are_passes_of(passes, body), body.effect.allows(stack, stack)

  claim can_run(passes, stack, stack)

  trace_runs(Trace { stacks: range_list(0, passes.size + 1).map(_ => stack) }, passes, stack, stack)
}

// If no passes and one pass leave the same stack, so does any other number.
proof fn repeating_is_exact<T: Owned + Copy + Equal>(body: Step<T>) {
  claim every before: Row<T>, after: Row<T> {
    can_always_repeat(body, before, after)
      == (before == after and body.effect.allows(before, after))
  } by {
    unfold can_always_repeat(body, before, after)
    no_pass = Sequence<T> { steps: [] }
    one_pass = Sequence { steps: [body] }
    prove are_passes_of(no_pass.steps, body) and are_passes_of(one_pass.steps, body)
    short_runs(no_pass.steps)
    short_runs(one_pass.steps)
    prove every passes: Sequence<T> {
      if are_passes_of(passes.steps, body) and body.effect.allows(before, before) {
        can_run(passes.steps, before, before)
      }
    } by {
      passes_run(body, passes.steps, before)
    }
  }
}

proof fn passes_keep_depths<T: Owned + Copy + Equal>(body: Step<T>, passes: [Step<T>]) {
  require are_passes_of(passes, body), body.effect.depth_change() == 0

  claim total_change(passes) == 0
  claim if passes.size > 0 {
    depth_needed(passes) == body.effect.input_count()
      and greatest_rise(passes) == body.effect.depths.rise()
  }

  if passes.size > 0 { passes_keep_depths(body, passes[..passes.size - 1]) }
}
