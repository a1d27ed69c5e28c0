// A slow, plain checker of routines, written from their rules. It searches for each label and for
// the next line to take, keeps a whole stack for each line, and compares all of it at each meeting.

import ../stackeffects {
  DepthConflict, DuplicateLabel, Item, Junction, Line, Mismatch, TypeConflict, UndefinedLabel,
  Underflow, check_routine,
}
import ./helpers { Kind }

type Row = List<Item<Kind>>

pub data Accepted { inputs: Row, outputs: Row?, greatest: Int, stacks: List<Row?> }

pub type Verdict =
  | accepted(Accepted)
  | duplicate(DuplicateLabel)
  | undefined(UndefinedLabel)
  | underflow(Underflow)
  | depths(DepthConflict)
  | mismatch(Mismatch<Kind>)
  | types(TypeConflict<Kind>)

// Expects one answer from the package and from the plain checker, and returns it.
pub fn check_both(lines: [Line<Kind>], max_inputs: Size?) -> Verdict {
  verdict = real_verdict(lines, max_inputs)
  expect verdict == (Verdict.accepted(plain_check(lines, max_inputs)) catch refusal { refusal })
  verdict
}

fn real_verdict(lines: [Line<Kind>], max_inputs: Size?) -> Verdict {
  report = check_routine(lines, max_inputs) catch e {
    return match e {
      DuplicateLabel(problem) => :duplicate(problem)
      UndefinedLabel(problem) => :undefined(problem)
      Underflow(problem) => :underflow(problem)
      DepthConflict(problem) => :depths(problem)
      Mismatch(problem) => :mismatch(problem)
      TypeConflict(problem) => :types(problem)
    }
  }

  expect report.input_count() == report.inputs().size
  if report.effect() is some(effect) {
    expect effect.inputs() == report.inputs() and effect.greatest_depth() == report.greatest_depth()
  }

  :accepted(Accepted {
    inputs: report.inputs(),
    outputs: report.effect()?.outputs(),
    greatest: report.greatest_depth(),
    stacks: List.filled_by(lines.size, line => report.stack_before(line)),
  })
}

fn names_in(line: Line<Kind>) -> List<Text> {
  match line {
    :jump(name) => [name]
    :branch(names) => names
    else => []
  }
}

pub fn ways_on(lines: [Line<Kind>], at: Int) -> List<Int> {
  labels = names_in(lines[at]).map(name => lines.find(:label(name)) else panic("it's defined"))
  match lines[at] {
    :jump(_) | :abort => labels
    :return => [lines.size]
    else => labels + [at + 1]
  }
}

fn junction(lines: [Line<Kind>], at: Int) -> Junction {
  if lines.get(at) is some(:label(name)) { :label(name) } else { :end }
}

// Takes the earliest line that's been reached and not yet taken.
fn take_next<S: Owned>(reached: [S?], edit taken: List<Int>) -> Int? {
  for at in 0..reached.size - 1 {
    if reached[at] is not none and not taken.has(at) {
      taken.push(at)
      return at
    }
  }

  none
}

fn check_labels(lines: [Line<Kind>]) fails Verdict {
  for line, here in lines {
    if here is :label(label) and lines[..line].has(here) {
      fail :duplicate(DuplicateLabel { label, line })
    }

    for label in names_in(here) {
      if not lines.has(:label(label)) { fail :undefined(UndefinedLabel { label, line }) }
    }
  }
}

fn count_inputs(lines: [Line<Kind>], max_inputs: Size?) -> Int fails Verdict {
  start = max_inputs else 1000
  var depths = List<Int?>.filled(lines.size + 1, none), taken = List<Int>(), lowest = start
  depths[0] = start
  while take_next(depths, edit taken) is some(line) {
    var depth = depths[line] else panic("it's reached")
    if lines[line] is :step(step) {
      needed = step.effect.inputs().size
      if depth < needed {
        fail :underflow(Underflow { step: step.name, line, needed, available: depth })
      }

      lowest = min(lowest, depth - needed)
      depth += step.effect.outputs().size - needed
    }

    for next in ways_on(lines, line) {
      first = depths[next] else depth
      if first != depth {
        at = junction(lines, next)
        fail :depths(DepthConflict { at, line, expected: first - start, found: depth - start })
      }

      depths[next] = depth
    }
  }

  start - lowest
}

// Each rule replaces a placeholder with an item, and they apply in order.
type Rules { list: List<(Item<Kind>, Item<Kind>)> = [] }

fn Rules.rewrite(self, item: Item<Kind>) -> Item<Kind> {
  var current = item
  for (from, to) in @list {
    if current == from { current = to }
  }

  current
}

// Returns the deepest position that can't fit, and its two types.
fn Rules.equate(edit self, expected: Row, found: Row) -> (Int, Kind, Kind)? {
  expect expected.size == found.size
  for at in 0..expected.size {
    left = @rewrite(expected[at])
    right = @rewrite(found[at])
    if left is :known(a) and right is :known(b) and a != b { return (found.size - 1 - at, a, b) }
    if left != right {
      @list.push(if left is :placeholder(_) { (left, right) } else { (right, left) })
    }
  }

  none
}

// Names a row's placeholders for their places among those of `earlier`, and then its own.
fn Rules.listed(self, row: Row, earlier: Row) -> Row {
  var seen = Row()
  for item in (earlier + row).map(item => @rewrite(item)) {
    if item is :placeholder(_) { seen.push_unique(item) }
  }

  row.map(item => {
    number = seen.find(@rewrite(item)) else return @rewrite(item)
    letter = "abcdefghijklmnopqrstuvwxyz"[number % 26..=number % 26]
    :placeholder(if number < 26 { letter } else { "{letter}{number / 26}" })
  })
}

fn items_for(items: Row, line: Int) -> Row {
  items.map(item => if item is :placeholder(name) { :placeholder("{name} {line}") } else { item })
}

fn plain_check(lines: [Line<Kind>], max_inputs: Size?) -> Accepted fails Verdict {
  check_labels(lines)
  start = List.filled_by(count_inputs(lines, max_inputs), at => Item<Kind>.placeholder("{at}"))
  var stacks = List<Row?>.filled(lines.size + 1, none), taken = List<Int>(), rules = Rules {}
  var greatest = start.size
  stacks[0] = start
  while take_next(stacks, edit taken) is some(line) {
    var stack = stacks[line] else panic("it's reached")
    if lines[line] is :step(step) {
      given = stack.split_off(stack.size - step.effect.inputs().size)
      greatest = max(greatest, stack.size + step.effect.greatest_depth())
      if rules.equate(items_for(step.effect.inputs(), line), given) is some((position, a, b)) {
        fail :mismatch(Mismatch {
          step: step.name,
          index: line,
          side: :inputs,
          position,
          expected: a,
          found: b,
        })
      }

      stack += items_for(step.effect.outputs(), line)
    }

    for next in ways_on(lines, line) {
      if stacks[next] is none { stacks[next] = stack }
      if rules.equate(stacks[next] else stack, stack) is some((position, expected, found)) {
        fail :types(TypeConflict { at: junction(lines, next), line, position, expected, found })
      }
    }
  }

  end = stacks[lines.size]
  Accepted {
    inputs: rules.listed(start, []),
    outputs: end.map(row => rules.listed(row, start)),
    greatest,
    stacks: stacks[..lines.size].map(
      stack => stack.map(row => rules.listed(row, start + (end else [])))
    ),
  }
}
