part of stackeffects

// The lines of a routine, and where each one can go next. The routine's end is numbered as if it
// were a line after the last.

pub type Line<T: Owned + Copy + Equal> =
  | step(Step<T>)
  | label(Text)
  | jump(Text)
  | branch(List<Text>)  // Goes to any of these labels, or on to the next line.
  | return              // Goes to the routine's end, as going past the last line does.
  | abort               // Goes nowhere, whatever is on the stack.

// Returns the lines that each line hands its stack to, in order.
fn find_exits<T: Owned + Copy + Equal>(lines: [Line<T>]) -> List<List<Size>>
    fails DuplicateLabel | UndefinedLabel {
  claim succeeds == every at in 0..lines.size { has_good_labels(lines, at) }
  claim if fails DuplicateLabel(problem) { problem.is_about(lines) }
  claim if fails UndefinedLabel(problem) { problem.is_about(lines) }
  claim if succeeds { result.size == lines.size and are_exits(result, lines) }

  labels = first_definitions(lines)
  var exits = List<List<Size>>()
  for at, line in lines {
    invariant exits.size == at and every done in 0..at { has_good_labels(lines, done) }
    invariant every from, places in exits {
      every to: Size { places.has(to) == goes_to_first(lines, labels, from, to) }
    }

    if line is :label(name) and labels.get(name) != at {
      fail DuplicateLabel { label: name, line: at }
    }

    exits.push(match line {
      :step(_) | :label(_) => [at + 1]
      :jump(name) => look_up(labels, [name], at)
      :branch(names) => look_up(labels, names, at) + [at + 1]
      :return => [lines.size]
      :abort => []
    })
  }

  exits
}

fn first_definitions<T: Owned + Copy + Equal>(lines: [Line<T>]) -> Map<Text, Size> {
  claim are_first_definitions(result, lines)

  var labels = Map<Text, Size>()
  for at, line in lines {
    invariant are_first_definitions(labels, lines[..at])

    if line is :label(name) { _ = labels.get_or_insert(name, at) }
  }

  labels
}

fn look_up(labels: Map<Text, Size>, names: [Text], line: Size) -> List<Size> fails UndefinedLabel {
  claim if succeeds {
    result.size == names.size and every at, name in names { labels.get(name) == result[at] }
  }

  claim if fails problem {
    problem.line == line and not labels.has(problem.label) and any at, name in names {
      name == problem.label and every earlier in names[..at] { labels.has(earlier) }
    }
  }

  var places = List<Size>()
  for label in names {
    places.push(labels.get(label) else fail UndefinedLabel { label, line })
  }

  places
}

// Any other line can only be reached from the one before it.
fn junction_at<T: Owned + Copy + Equal>(lines: [Line<T>], at: Size) -> Junction {
  claim at > lines.size or result.is_at(lines, at)

  match lines.get(at) {
    some(:label(name)) => :label(name)
    some(_) => panic("ways only meet at a label or at the end")
    none => :end
  }
}
