// Holds routines to what compose, merge and repeat say, which share no stacks with them.

import random
import ../stackeffects { Effect, Item, Line, Step, check_routine, compose, merge, repeat }
import ./assembler { lines_of }
import ./generated_routines { random_routine, random_step }
import ./helpers { Kind }
import ./plain_routines { check_both, ways_on }

// Expects that the steps of a way can turn the inputs into a stack, whichever types fill them in.
fn expect_to_find(stack: [Item<Kind>], inputs: [Item<Kind>], way: Effect<Kind>) {
  reported = Effect.new(inputs, stack)
  both = merge([reported.named("reported"), way.named("way")])
  expect both.inputs() == reported.inputs() and both.outputs() == reported.outputs()
}

fn walk_routine(edit rng: random.Rng) {
  lines = random_routine(edit rng)
  report = check_routine(lines) catch _ { return }
  inputs = report.inputs()
  for _ in 0..5 {
    var way = Effect.new(inputs, inputs), at = 0
    for _ in 0..40 {
      expect way.inputs() == inputs and way.greatest_depth() <= report.greatest_depth()
      if at == lines.size {
        expect_to_find(report.effect()?.outputs() else panic("the end was reached"), inputs, way)
        break
      }

      expect_to_find(report.stack_before(at) else panic("the line was reached"), inputs, way)
      if lines[at] is :step(step) { way = compose([way.named("so far"), step]) }
      at = rng.choice(ways_on(lines, at)) else break
    }
  }
}

test "whichever way a routine goes, each line finds the stack that's reported" (seed: u64) {
  var rng = random.new(seed)
  for _ in 0..5 { walk_routine(edit rng) }
}

fn effect_if_accepted(lines: [Line<Kind>]) -> Effect<Kind>? {
  report = check_routine(lines) catch _ { return none }
  report.effect() else panic("the end can be reached")
}

// A few steps that change the depth by a given amount, apart from a slip now and then.
fn random_body(edit rng: random.Rng, change: Int) -> List<Step<Kind>> {
  var steps = List.filled_by(rng.below(3), _ => random_step(edit rng, rng.below(5) - 2))
  rest = change - steps.sum(step => step.effect.depth_change())
  if rng.below(10) > 0 { steps.push(random_step(edit rng, rest)) }
  steps
}

fn as_lines(steps: [Step<Kind>]) -> List<Line<Kind>> { steps.map(step => :step(step)) }

test "a sequence has the effect that composing gives, or the very same mismatch" (seed: u64) {
  var rng = random.new(seed)
  steps = List.filled_by(rng.below(20), _ => random_step(edit rng, rng.below(5) - 2))
  effect = compose(steps) catch problem {
    expect check_both(as_lines(steps), none) == :mismatch(problem)
    return
  }

  expect effect_if_accepted(as_lines(steps)) == effect
}

test "a choice has the effect that merging gives, or both are refused" (seed: u64) {
  var rng = random.new(seed)
  change = rng.below(5) - 2
  bodies = List.filled_by(1 + rng.below(3), _ => random_body(edit rng, change))
  merged: Effect<Kind>? = merge(bodies.map(body => compose(body).named("body"))) catch _ { none }

  leave = lines_of(each("jump end", "return"))
  names = List.filled_by(bodies.size, at => "{at}")
  var lines: List<Line<Kind>> = [:branch(names[1..])]
  for at, body in bodies {
    lines += [Line<Kind>.label(names[at])] + as_lines(body) + leave
  }

  expect effect_if_accepted(lines + lines_of("end:")) == merged
}

test "a loop has the effect that repeating gives, or both are refused" (seed: u64) {
  var rng = random.new(seed)
  body = random_body(edit rng, 0)
  repeated: Effect<Kind>? = repeat(compose(body).named("body")) catch _ { none }

  (opening, closing) = each(
    ("top:, branch end", "jump top, end:"),
    ("jump check, top:", "check:, branch top"),
    ("top:", "branch top"),
  )

  expect effect_if_accepted(lines_of(opening) + as_lines(body) + lines_of(closing)) == repeated
}
