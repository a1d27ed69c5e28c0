// The order in which a routine's lines are checked, which decides the failure that's met first.

// A line hands its stack to another line, or to the routine's end.
pub data Handover { from: Size, to: Size }

// Lists the exits of the lines that can be reached from line 0. The next line is always the
// earliest that's been reached and not yet taken. An exit past the last line is the routine's end.
pub fn list_handovers(exits: [List<Size>]) -> List<Handover> {
  var handovers = List<Handover>(), waiting = Heap<Size>()
  var is_reached = List.filled(exits.size, false)
  if exits.is_empty() { return handovers }
  is_reached[0] = true
  waiting.push(0, is_earlier)
  while waiting.pop(is_earlier) is some(from) {
    for to in exits[from] {
      handovers.push(Handover { from, to })
      if to < exits.size and not is_reached[to] {
        is_reached[to] = true
        waiting.push(to, is_earlier)
      }
    }
  }

  handovers
}

fn is_earlier(first: Size, second: Size) -> Bool { first < second }
