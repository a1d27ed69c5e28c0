part of stackeffects

// What the claims mean by an effect, and by running steps. None of this is compiled.

// Whether slots have the items' types, and are alike just where the items have the same
// placeholder.
spec fn stands_for<T: Owned + Equal>(slots: [Slot<T>], items: [Item<T>]) -> Bool {
  slots.size == items.size
    and (every at, item in items {
      if item is :known(kind) {
        slots[at] is :known(same) and same == kind
      } else {
        slots[at] is :like(_)
      }
    })
    and every i in 0..items.size, j in 0..items.size {
      (slots[i] == slots[j]) == (items[i] == items[j])
    }
}

// Whether one list becomes the other if its placeholders are renamed, one for one.
spec fn differ_only_in_names<T: Owned + Equal>(first: [Item<T>], second: [Item<T>]) -> Bool {
  first.size == second.size
    and (every at, item in first {
      if item is :known(_) { second[at] == item } else { second[at] is :placeholder(_) }
    })
    and every i in 0..first.size, j in 0..first.size {
      (first[i] == first[j]) == (second[i] == second[j])
    }
}

// Whether the effect can turn one whole stack of actual types into another.
spec fn Effect.allows(self, before: Row<T>, after: Row<T>) -> Bool {
  can_turn(@slots, @depths.before, before, after)
}

// The same as `allows`, in terms of the items that a caller sees. The stacks have each known type,
// and one type wherever a placeholder is repeated.
spec fn items_allow<T: Owned + Equal>(
  inputs: [Item<T>],
  outputs: [Item<T>],
  before: Row<T>,
  after: Row<T>,
) -> Bool {
  differ_only_on_top(before, inputs.size, after, outputs.size)
    and is_filled_by(inputs + outputs, before.top(inputs.size) + after.top(outputs.size))
}

spec fn is_filled_by<T: Owned + Equal>(items: [Item<T>], types: [Slot<T>]) -> Bool {
  types.size == items.size
    and (every at, item in items {
      if item is :known(kind) { types[at] is :known(same) and same == kind }
    })
    and every i in 0..items.size, j in 0..items.size {
      if items[i] == items[j] { types[i] == types[j] }
    }
}

// Whether an item has a slot's type, or else its placeholder's name. Those past the end of the
// names have their letters, so with no names, they all do.
spec fn is_named_as<T: Owned + Equal>(
  slots: [Slot<T>],
  names: [Text],
  at: Int,
  item: Item<T>,
) -> Bool {
  0 <= at < slots.size and match slots[at] {
    :known(kind) => item is :known(same) and same == kind
    :like(first) => item is :placeholder(name) and name.bytes == name_at(slots, names, first)
  }
}

// The name of the placeholder that first appears at an index.
spec fn name_at<T: Owned>(slots: [Slot<T>], names: [Text], first: Int) -> [u8] {
  number = placeholders_before(slots, first)
  if number < names.size { names[number].bytes } else { nth_letter(number) }
}

// Whether a placeholder whose deepest input is at `at` has the name that a step has for that item,
// if the step leaves so many items untouched underneath it.
spec fn Effect.is_named_by(self, at: Int, step: Effect<T>, untouched: Int) -> Bool {
  own = at - untouched
  not is_first_appearance(@slots, at)
    or (own < step.input_count()
      and is_first_appearance(step.slots, own)
      and name_at(@slots, @names, at) == name_at(step.slots, step.names, own))
}

spec fn is_first_appearance<T: Owned>(slots: [Slot<T>], at: Int) -> Bool {
  0 <= at < slots.size and slots[at] is :like(first) and first == at
}

// Whether each placeholder that no input has is left with its letter.
spec fn Effect.only_names_inputs(self) -> Bool {
  @names.size == placeholders_before(@slots, @input_count())
}

// Whether each placeholder that an input has is named by the first step to take its deepest one.
spec fn Effect.is_named_by_sequence(self, steps: [Step<T>]) -> Bool {
  every index in 0..steps.size, at in 0..@input_count() {
    if is_first_to_take(steps, index, at) {
      @is_named_by(at, steps[index].effect, untouched_by(steps, index))
    }
  }
}

spec fn Effect.is_named_by_choice(self, branches: [Step<T>]) -> Bool {
  count = @input_count()
  every index in 0..branches.size, at in 0..count {
    untouched = count - branches[index].effect.input_count()
    if untouched <= at
        and every earlier in branches[..index] { count - earlier.effect.input_count() > at } {
      @is_named_by(at, branches[index].effect, untouched)
    }
  }
}

// How many items lie untouched under a step of a sequence that starts with just its inputs.
spec fn untouched_by<T: Owned + Copy + Equal>(steps: [Step<T>], index: Int) -> Int {
  require 0 <= index < steps.size

  depth_needed(steps) + total_change(steps[..index]) - steps[index].effect.input_count()
}

spec fn is_first_to_take<T: Owned + Copy + Equal>(steps: [Step<T>], index: Int, at: Int) -> Bool {
  0 <= index < steps.size
    and untouched_by(steps, index) <= at
    and every earlier in 0..index { untouched_by(steps, earlier) > at }
}

// Whether there's a name for a placeholder that the notation can spell, and no earlier one has.
spec fn is_printable(names: [Text], number: Int) -> Bool {
  names.get(number) is some(name) and is_spellable_name(name) and not names[..number].has(name)
}

spec fn placeholders_before<T: Owned>(slots: [Slot<T>], end: Int) -> Int {
  claim 0 <= result <= max(end, 0)

  if end <= 0 { return 0 }
  is_first = slots.get(end - 1) is some(:like(first)) and first == end - 1
  placeholders_before(slots, end - 1) + if is_first { 1 } else { 0 }
}

spec fn nth_letter(number: Int) -> [u8] {
  require number >= 0

  [u8('a' + number % 26)] + if number < 26 { [] } else { decimal(number / 26) }
}

// Whether a word is a type's name, or else is a ' and a placeholder's name, with a ? between them
// just if it's to be marked.
spec fn spells<T: Owned>(word: Str, item: Item<T>, is_marked: Bool) -> Bool {
  match item {
    :known(_) => word == "'" or not word.starts_with("'")
    :placeholder(name) => word.starts_with("'?") == is_marked
      and word.bytes == (if is_marked { "'?".bytes } else { "'".bytes }) + name.bytes
  }
}

// Whether the first word is just a ( and the last is just a ).
spec fn is_set_apart(words: [Str]) -> Bool {
  words.size >= 2 and words[0] == "(" and words[words.size - 1] == ")"
}

// Whether a word that can't be a placeholder has more of one parenthesis than of the other.
spec fn is_stray(word: Str) -> Bool {
  not word.starts_with("'") and word.count("(") != word.count(")")
}

spec fn can_be_spelled<T: Owned>(item: Item<T>) -> Bool {
  if item is :placeholder(name) { is_spellable_name(name) } else { true }
}

// Whether the words spell the items in order, with or without marks, apart from one in the middle.
spec fn spell_all<T: Owned>(words: [Str], middle: Int, items: [Item<T>]) -> Bool {
  words.size == items.size + 1 and every at, item in items {
    word = words[if at < middle { at } else { at + 1 }]
    spells(word, item, word.starts_with("'?"))
  }
}

// Whether there's a word for each item, on its side of the --, and each output is a type that its
// word names, is marked and unlike every input, or is like an input that has the very same word.
spec fn Effect.is_read_from(self, words: [Str]) -> Bool {
  middle = @input_count()
  words.size == @slots.size + 1 and words[middle] == "--" and every at in middle..@slots.size {
    word = words[at + 1]
    match @slots[at] {
      :known(_) => word == "'" or not word.starts_with("'")
      :like(first) => if word.starts_with("'?") {
        first >= middle
      } else {
        first < middle and words[first] == word
      }
    }
  }
}

// The stack before each step, and then the stack at the end.
spec data Trace<T: Owned + Copy + Equal> { stacks: List<Row<T>> }

spec fn Trace.follows(self, steps: [Step<T>], before: Row<T>, after: Row<T>) -> Bool {
  @stacks.size == steps.size + 1
    and @stacks[0] == before
    and @stacks[steps.size] == after
    and every at, step in steps { step.effect.allows(@stacks[at], @stacks[at + 1]) }
}

// Whether each step can be given the stack that the one before it left.
spec fn can_run<T: Owned + Copy + Equal>(steps: [Step<T>], before: Row<T>, after: Row<T>) -> Bool {
  opaque

  any trace: Trace<T> { trace.follows(steps, before, after) }
}

// Some steps, of any number.
spec data Sequence<T: Owned + Copy + Equal> { steps: List<Step<T>> }

spec fn are_passes_of<T: Owned + Copy + Equal>(steps: [Step<T>], body: Step<T>) -> Bool {
  every step in steps { step.effect == body.effect }
}

// Whether every number of passes, including none, can turn one whole stack into another.
spec fn can_always_repeat<T: Owned + Copy + Equal>(
  body: Step<T>,
  before: Row<T>,
  after: Row<T>,
) -> Bool {
  opaque

  every passes: Sequence<T> {
    if are_passes_of(passes.steps, body) { can_run(passes.steps, before, after) }
  }
}

spec fn all_allow<T: Owned + Copy + Equal>(
  branches: [Step<T>],
  before: Row<T>,
  after: Row<T>,
) -> Bool {
  every branch in branches { branch.effect.allows(before, after) }
}

spec fn is_deep_enough<T: Owned + Copy + Equal>(stack: Row<T>, branches: [Step<T>]) -> Bool {
  every branch in branches { branch.effect.input_count() <= stack.types.size }
}

// Whether it names the first step whose change in depth isn't the one given, and has both numbers.
spec fn Unbalanced.is_first_to_differ<T: Owned + Copy + Equal>(
  self,
  steps: [Step<T>],
  change: Int,
) -> Bool {
  steps.find_where(step => step.effect.depth_change() != change) is some(first)
    and @index == first
    and @step == steps[first].name
    and @expected == change
    and @found == steps[first].effect.depth_change()
}

spec fn Mismatch.is_about<T: Owned + Copy + Equal>(self, steps: [Step<T>]) -> Bool {
  @index < steps.size and @step == steps[@index].name and @expected != @found
}

// Whether the steps before the blamed one can leave `found`, that step can take `expected`, and the
// two stacks have the same types underneath the mismatch.
spec fn Mismatch.arises_in_sequence<T: Owned + Copy + Equal>(
  self,
  steps: [Step<T>],
  expected: Row<T>,
  found: Row<T>,
) -> Bool {
  @index < steps.size
    and match_below(expected.types, found.types, @position)
    and (any left: Row<T> { steps[@index].effect.allows(expected, left) })
    and any before: Row<T> {
      before.types.size >= depth_needed(steps) and can_run(steps[..@index], before, found)
    }
}

// The same, of a branch. Among its inputs, the earlier branches can start with `found`, and it can
// take `expected`. Among its outputs, they leave `expected` where it leaves `found`.
spec fn Mismatch.arises_in_choice<T: Owned + Copy + Equal>(
  self,
  branches: [Step<T>],
  expected: Row<T>,
  found: Row<T>,
) -> Bool {
  0 < @index < branches.size
    and match_below(expected.types, found.types, @position)
    and match @side {
      :inputs => is_deep_enough(found, branches)
        and (any after: Row<T> { all_allow(branches[..@index], found, after) })
        and any left: Row<T> { branches[@index].effect.allows(expected, left) }
      :outputs => any before: Row<T> {
        is_deep_enough(before, branches)
          and all_allow(branches[..@index], before, expected)
          and branches[@index].effect.allows(before, found)
      }
    }
}

// The same, of a loop's body, which is given `expected` and leaves `found`.
spec fn Mismatch.arises_in_loop<T: Owned + Copy + Equal>(
  self,
  body: Step<T>,
  expected: Row<T>,
  found: Row<T>,
) -> Bool {
  match_below(expected.types, found.types, @position) and body.effect.allows(expected, found)
}

// Whether two stacks have the mismatch's types at its position.
spec fn Mismatch.is_between<T: Owned + Copy + Equal>(
  self,
  expected: Row<T>,
  found: Row<T>,
) -> Bool {
  has_at(expected.types, @position, @expected) and has_at(found.types, @position, @found)
}

spec fn total_change<T: Owned + Copy + Equal>(steps: [Step<T>]) -> Int {
  steps.sum(step => step.effect.depth_change())
}

// How deep the stack gets during an effect that starts at the given depth.
spec fn Effect.peak_from(self, depth: Int) -> Int { depth - @input_count() + @greatest_depth() }

// The fewest items that a stack can start with, and never run out.
spec fn depth_needed<T: Owned + Copy + Equal>(steps: [Step<T>]) -> Int {
  claim result >= 0 and result + total_change(steps) >= 0
  claim every at, step in steps {
    result + total_change(steps[..at]) >= step.effect.input_count()
  }

  claim steps.size == 0 or any at, step in steps {
    result + total_change(steps[..at]) == step.effect.input_count()
  }

  last = steps.last() else return 0
  earlier = steps[..steps.size - 1]
  max(depth_needed(earlier), last.effect.input_count() - total_change(earlier))
}

// How far the stack ever rises above where it started.
spec fn greatest_rise<T: Owned + Copy + Equal>(steps: [Step<T>]) -> Int {
  claim result >= 0 and result >= total_change(steps)
  claim every at, step in steps {
    total_change(steps[..at]) + step.effect.depths.rise() <= result
  }

  claim steps.size == 0 or any at, step in steps {
    total_change(steps[..at]) + step.effect.depths.rise() == result
  }

  last = steps.last() else return 0
  earlier = steps[..steps.size - 1]
  max(greatest_rise(earlier), total_change(earlier) + last.effect.depths.rise())
}
