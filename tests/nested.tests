// Builds programs as callers do, with the results of compose, merge and repeat as steps of others.
// Only such a step can get deeper than both its inputs and its outputs.

import random
import ./generated_steps { sparse_row }
import ./helpers { Shape, Word }
import ./plain_steps { Twin, compose_both, merge_both, repeat_both, twin_of }

type Call = compose | merge | repeat

fn call_both(call: Call, parts: [Twin]) -> Twin? {
  match call {
    :compose => compose_both(parts)
    :merge => merge_both(parts)
    :repeat => repeat_both(parts[0])
  }
}

fn numbers(taken: Int, left: Int) -> Twin {
  twin_of(Shape {
    inputs: List.filled(taken, Word.number),
    outputs: List.filled(left, Word.number),
  })
}

test "every pair of steps that need room in between gets the plain checker's depths" {
  var steps = List<Twin>()
  for taken in 0..=3 {
    for left in 0..=3 {
      for greatest in max(taken, left)..=5 {
        step = compose_both([numbers(taken, greatest), numbers(greatest, left)])
          else panic("numbers fit")
        expect step.real.greatest_depth() == greatest
        steps.push(step)
      }
    }
  }

  for first in steps {
    expect (repeat_both(first) is not none) == (first.plain.change() == 0)
    for second in steps {
      expect compose_both([first, second]) is not none
      expect (merge_both([first, second]) is not none)
        == (first.plain.change() == second.plain.change())
    }
  }
}

// A program that was accepted, and the call that made it. A single step has none.
data Program { twin: Twin, made_by: Call? }

// One call that both checkers were given.
data Trial { call: Call, parts: List<Program>, is_accepted: Bool }

fn pick(edit rng: random.Rng, programs: [Program]) -> Program { programs[rng.below(programs.size)] }

// Branches and loop bodies usually get the right change in depth, so that their types are checked.
fn pick_parts(edit rng: random.Rng, call: Call, programs: [Program]) -> List<Program> {
  if call is :compose {
    return List.filled_by(rng.below(5), _ => pick(edit rng, programs))
  }

  change = if call is :repeat { 0 } else { pick(edit rng, programs).twin.plain.change() }
  is_careless = rng.below(8) == 0
  choices = programs.filter(program => is_careless or program.twin.plain.change() == change)
  List.filled_by(if call is :repeat { 1 } else { 2 + rng.below(2) }, _ => pick(edit rng, choices))
}

// Starts from a few single steps, and lets each result be a part of the later calls.
fn build_programs(seed: u64) -> List<Trial> {
  var rng = random.new(seed), trials = List<Trial>()
  var programs: List<Program> = [Program { twin: numbers(0, 0), made_by: none }]
  for _ in 0..8 {
    inputs = sparse_row(edit rng, rng.below(4))
    outputs = sparse_row(edit rng, rng.below(4))
    programs.push(Program { twin: twin_of(Shape { inputs, outputs }), made_by: none })
  }

  for _ in 0..50 {
    call = Call.all[rng.below(Call.all.size)]
    parts = pick_parts(edit rng, call, programs)
    result = call_both(call, parts.map(part => part.twin))
    trials.push(Trial { call, parts, is_accepted: result is not none })
    if result is some(twin) { programs.push(Program { twin, made_by: call }) }
  }

  trials
}

test "nested programs get the plain checker's answer" (seed: u64) { _ = build_programs(seed) }

fn Program.needs_room(self) -> Bool {
  @twin.plain.greatest > max(@twin.plain.inputs.size, @twin.plain.outputs.size)
}

// The test above would still pass if its programs stopped being nested, or were all refused.
test "each call accepts and refuses results of each call that need room" {
  trials = List.filled_by(100, seed => u64(seed)).flat_map(build_programs)
  for outer in Call.all {
    for inner in Call.all {
      nested = trials.filter(trial => {
        trial.call == outer and trial.parts.any(part => part.made_by == inner and part.needs_room())
      })

      // A loop already leaves the stack as it found it, so it can always repeat.
      can_be_refused = not (outer is :repeat and inner is :repeat)
      expect nested.any(trial => trial.is_accepted)
      expect nested.any(trial => not trial.is_accepted) == can_be_refused
    }
  }
}
