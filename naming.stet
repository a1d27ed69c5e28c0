part of stackeffects

// Takes items apart into slots and names, and puts them together again to be listed or printed.
//
// Placeholders are numbered from 0, in the order in which they first appear, and a list of their
// names is in that order too. A placeholder's letter comes from its number alone.

// Whether a slot is a placeholder's first appearance.
fn is_first_use<T: Owned>(slots: [Slot<T>], at: Size) -> Bool {
  slots.get(at) is some(:like(first)) and first == at
}

// The letters run from a to z, then from a1 to z1, and so on.
fn letter_for(number: Size) -> Text {
  claim result.bytes == nth_letter(number)

  letter = Char('a' + u8(number % 26))
  if number < 26 { "{letter}" } else { "{letter}{number / 26}" }
}

// A placeholder that's past the end of the names has its letter.
fn name_or_letter(names: [Text], number: Size) -> Text { names.get(number) else letter_for(number) }

fn slots_for<T: Owned + Copy + Equal>(items: [Item<T>]) -> List<Slot<T>> {
  claim stands_for(result, items) and is_canonical(result)

  var slots = List<Slot<T>>(), first_use = Map<Text, Size>()
  for at, item in items {
    invariant every name, first in first_use {
      first < at and slots[first] == :like(first) and items[first] == :placeholder(name)
    }

    invariant every done in 0..at {
      if items[done] is :placeholder(name) {
        first_use.get(name) is some(first) and slots[done] == :like(first)
      }
    }

    slots.push(match item {
      :known(kind) => :known(kind)
      :placeholder(name) => :like(first_use.get_or_insert(name, at))
    })
  }

  slots
}

fn written_names<T: Owned + Equal>(items: [Item<T>], slots: [Slot<T>]) -> List<Text> {
  proved require stands_for(slots, items) and is_canonical(slots)

  claim every at, item in items { is_named_as(slots, result, at, item) }
  claim result.size == placeholders_before(slots, slots.size)
  claim every number, name in result {
    items.has(:placeholder(name)) and not result[..number].has(name)
  }

  var names = List<Text>()
  for at, item in items {
    invariant names.size == placeholders_before(slots, at)
    invariant every number, name in names {
      items[..at].has(:placeholder(name)) and not names[..number].has(name)
    }

    invariant every done in 0..at {
      if slots[done] == :like(done) {
        names.get(placeholders_before(slots, done)) is some(name)
          and items[done] == :placeholder(name)
      }
    }

    if item is :placeholder(name) and is_first_use(slots, at) { names.push(name) }
  }

  names
}

fn named_items<T: Owned + Copy + Equal>(slots: [Slot<T>], names: [Text]) -> List<Item<T>> {
  proved require is_canonical(slots)

  claim result.size == slots.size
    and every at, item in result { is_named_as(slots, names, at, item) }

  var items = List<Item<T>>(), name_count = 0
  for at, slot in slots {
    // A name only depends on the slots before it, so `inputs` and `outputs` agree.
    invariant name_count == placeholders_before(slots, at)

    match slot {
      :known(kind) => items.push(:known(kind))
      :like(first) if first < at => items.push(items[first])
      :like(_) => {
        items.push(:placeholder(name_or_letter(names, name_count)))
        name_count += 1
      }
    }
  }

  items
}

// The items as a caller gets them in a list, where each placeholder has its letter.
fn lettered_items<T: Owned + Copy + Equal>(slots: [Slot<T>]) -> List<Item<T>> {
  proved require is_canonical(slots)

  claim result.size == slots.size and every at, item in result { is_named_as(slots, [], at, item) }

  named_items(slots, [])
}

// Names the placeholders among a combined effect's inputs. `taken` has how many of those inputs had
// been taken before each step, from the top down, and then how many there are in all.
fn inherited_names<T: Owned + Copy + Equal>(
  slots: [Slot<T>],
  steps: [Step<T>],
  taken: [Size],
) -> List<Text> {
  proved require taken.size == steps.size + 1 and taken[0] == 0 and taken[steps.size] <= slots.size
  proved require every i in 0..taken.size, j in 0..i { taken[j] <= taken[i] }

  spec total = taken[steps.size]

  claim result.size == placeholders_before(slots, total)
  claim every index, step in steps {
    step.effect.has_passed(result, slots, total - taken[index + 1], total - taken[index])
  }

  input_count = taken[steps.size]
  var names = List<Text>()

  // The deepest inputs are named first, and they were the last to be taken.
  for index, step in reverse steps {
    from = input_count - taken[index + 1]
    step.effect.pass_names(edit names, slots, from, to: input_count - taken[index])
  }

  names
}

// Adds this step's names for the placeholders that first appear in `slots[from..to]`, which are
// inputs of a combined effect. The step's deepest input is the one at `from`.
fn Effect.pass_names(self, edit names: List<Text>, slots: [Slot<T>], from: Size, to: Size) {
  proved require from <= to and names.size == placeholders_before(slots, from)

  claim names.size == placeholders_before(slots, to)
  claim every number, name in old names { names.get(number) == name }
  claim @has_passed(names, slots, from, to)

  var number: Size = 0
  for at in from..to {
    invariant number == placeholders_before(@slots, at - from)

    // Combining only narrows types, so a first appearance there is one in the step too.
    if is_first_use(slots, at) { names.push(name_or_letter(@names, number)) }
    if is_first_use(@slots, at - from) { number += 1 }
  }
}

// The inputs and then the outputs, as they're printed.
fn Effect.printed_items(self) -> List<Item<T>> {
  // Whatever the names are, two items are printed alike just if they have to have one type.
  claim stands_for(@slots, result)

  // A name that can be spelled is printed, unless an earlier placeholder has it too.
  claim every at, slot in @slots {
    if slot is :like(first) and is_printable(@names, placeholders_before(@slots, first)) {
      is_named_as(@slots, @names, at, result[at])
    }
  }

  var count: Size = 0
  for at in 0..@slots.size {
    invariant count == placeholders_before(@slots, at)

    if is_first_use(@slots, at) { count += 1 }
  }

  named_items(@slots, readable_names(@names, count))
}

// What's printed has to read back, so each placeholder needs a name of its own that the notation
// can spell. One that has no such name takes its letter, and a name that's taken gets a suffix.
fn readable_names(given: [Text], count: Size) -> List<Text> {
  claim result.size == count and every i in 0..count, j in 0..i { result[i] != result[j] }
  claim every number, name in result {
    if is_printable(given, number) { name == given[number] }
  }

  // The given names are handed out first, so that no letter or suffix can displace one.
  var owners = Map<Text, Size>()
  for number, name in given {
    invariant every taken, owner in owners { owner < number and given[owner] == taken }
    invariant every done in 0..number {
      if is_printable(given, done) { owners.get(given[done]) == done }
    }

    if is_spellable_name(name) { _ = owners.get_or_insert(name, number) }
  }

  var names = List<Text>(), last_suffixes = Map<Text, Int>()
  for number in 0..count {
    // Each name has one owner, so none is chosen twice.
    invariant every done, chosen in names { owners.get(chosen) == done }
    invariant every other, wanted in given {
      if is_printable(given, other) { owners.get(wanted) == other }
    }

    // So far, each name that can be printed as it was given has been kept.
    invariant every done, chosen in names {
      if is_printable(given, done) { chosen == given[done] }
    }

    stem = match given.get(number) {
      some(name) if is_spellable_name(name) => name
      else => letter_for(number)
    }

    var name: Text = stem
    while owners.get_or_insert(name, number) != number {
      invariant every done, chosen in names { owners.get(chosen) == done }
      invariant every other, wanted in given {
        if is_printable(given, other) { owners.get(wanted) == other }
      }

      invariant if is_printable(given, number) { name == given[number] }

      edit suffix = last_suffixes.get_or_insert(stem, 1)
      suffix += 1
      name = with_suffix(stem, suffix)
    }

    names.push(name)
  }

  names
}

// A ' may only be at a name's ends, so the suffix goes before any that end it, as in x_2'.
fn with_suffix(name: Str, suffix: Int) -> Text {
  start = name.trim_end_chars("'")
  "{start}_{suffix}{name.trim_prefix(start)}"
}
