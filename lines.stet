part of stackeffects

// The lines of a routine, and where each one can go next. The routine's end is numbered as if it
// were a line after the last.

pub type Line<T: Owned + Copy + Equal> =
  | step(Step<T>)
  | label(Text)
  | jump(Text)
  | branch(List<Text>)  // Goes to any of these labels, or on to the next line.
  | return              // Goes to the routine's end, as going past the last line does.
  | abort               // Goes nowhere, whatever is on the stack.

// Returns the lines that each line hands its stack to, in order.
fn find_exits<T: Owned + Copy + Equal>(lines: [Line<T>]) -> List<List<Size>>
    fails DuplicateLabel | UndefinedLabel {
  labels = first_definitions(lines)
  var exits = List<List<Size>>()
  for at, line in lines {
    if line is :label(name) and labels.get(name) != at {
      fail DuplicateLabel { label: name, line: at }
    }

    exits.push(match line {
      :step(_) | :label(_) => [at + 1]
      :jump(name) => [look_up(labels, name, at)]
      :branch(names) => names.map(name => look_up(labels, name, at)) + [at + 1]
      :return => [lines.size]
      :abort => []
    })
  }

  exits
}

fn first_definitions<T: Owned + Copy + Equal>(lines: [Line<T>]) -> Map<Str, Size> {
  var labels = Map<Str, Size>()
  for at, line in lines {
    if line is :label(name) { _ = labels.get_or_insert(name, at) }
  }

  labels
}

fn look_up(labels: Map<Str, Size>, label: Str, line: Size) -> Size {
  labels.get(label) else fail UndefinedLabel { label, line }
}

// Any other line can only be reached from the one before it.
fn junction_at<T: Owned + Copy + Equal>(lines: [Line<T>], at: Size) -> Junction {
  match lines.get(at) {
    some(:label(name)) => :label(name)
    some(_) => panic("ways only meet at a label or at the end")
    none => :end
  }
}
