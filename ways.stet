part of stackeffects

// What the claims mean by a routine, and by a way through it. None of this is compiled. A place is
// a line, or the routine's end.

spec fn Line.defines(self, label: Text) -> Bool { self is :label(name) and name == label }

// The labels that a line can go to.
spec fn Line.targets(self) -> [Text] {
  match self {
    :jump(name) => [name]
    :branch(names) => names
    else => []
  }
}

spec fn is_defined<T: Owned + Copy + Equal>(lines: [Line<T>], label: Text) -> Bool {
  any line in lines { line.defines(label) }
}

spec fn has_good_labels<T: Owned + Copy + Equal>(lines: [Line<T>], at: Int) -> Bool {
  0 <= at < lines.size
    and (if lines[at] is :label(name) { not is_defined(lines[..at], name) })
    and every label in lines[at].targets() { is_defined(lines, label) }
}

spec fn is_first_bad_line<T: Owned + Copy + Equal>(lines: [Line<T>], at: Int) -> Bool {
  0 <= at < lines.size
    and not has_good_labels(lines, at)
    and every earlier in 0..at { has_good_labels(lines, earlier) }
}

spec fn DuplicateLabel.is_about<T: Owned + Copy + Equal>(self, lines: [Line<T>]) -> Bool {
  is_first_bad_line(lines, @line) and lines[@line].defines(@label)
}

spec fn UndefinedLabel.is_about<T: Owned + Copy + Equal>(self, lines: [Line<T>]) -> Bool {
  is_first_bad_line(lines, @line) and is_first_undefined(lines, lines[@line].targets(), @label)
}

spec fn is_first_undefined<T: Owned + Copy + Equal>(
  lines: [Line<T>],
  names: [Text],
  label: Text,
) -> Bool {
  not is_defined(lines, label) and any at, name in names {
    name == label and every earlier in names[..at] { is_defined(lines, earlier) }
  }
}

spec fn goes_to<T: Owned + Copy + Equal>(lines: [Line<T>], from: Int, to: Int) -> Bool {
  0 <= from < lines.size
    and 0 <= to <= lines.size
    and ((to == from + 1 and lines[from] is :step(_) | :label(_) | :branch(_))
      or (to == lines.size and lines[from] is :return)
      or (lines.get(to) is some(:label(name)) and lines[from].targets().has(name)))
}
