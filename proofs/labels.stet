part of stackeffects

// What `find_exits` knows about labels. Until it has seen every line, one may be defined twice.

spec fn are_exits<T: Owned + Copy + Equal>(exits: [List<Size>], lines: [Line<T>]) -> Bool {
  every from, places in exits {
    every to: Size { places.has(to) == goes_to(lines, from, to) }
  }
}

spec fn are_first_definitions<T: Owned + Copy + Equal>(
  labels: Map<Text, Size>,
  lines: [Line<T>],
) -> Bool {
  (every name, at in labels { at < lines.size and lines[at].defines(name) })
    and every at, line in lines {
      if line is :label(name) { labels.get(name) is some(first) and first <= at }
    }
}

spec fn goes_to_first<T: Owned + Copy + Equal>(
  lines: [Line<T>],
  labels: Map<Text, Size>,
  from: Int,
  to: Int,
) -> Bool {
  0 <= from < lines.size
    and ((to == from + 1 and lines[from] is :step(_) | :label(_) | :branch(_))
      or (to == lines.size and lines[from] is :return)
      or any name in lines[from].targets() { labels.get(name) is some(first) and first == to })
}
