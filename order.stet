// The order in which a routine's lines are checked, which decides the failure that's met first.

// A line hands its stack to another line, or to the routine's end.
pub data Handover { from: Size, to: Size }

// Lists the exits of the lines that can be reached from line 0. The next line is always the
// earliest that's been reached and not yet taken. An exit past the last line is the routine's end.
pub fn list_handovers(exits: [List<Size>]) -> List<Handover> {
  claim terminates
  claim every handover in result { handover.is_among(exits) }
  claim exits.is_empty() or has_exits_of(result, exits, 0)
  claim every handover in result {
    handover.to >= exits.size or has_exits_of(result, exits, handover.to)
  }

  var handovers = List<Handover>(), waiting = Heap<Size>()
  var is_reached = List.filled(exits.size, false)
  if exits.is_empty() { return handovers }
  is_reached[0] = true
  waiting.push(0, is_earlier)
  while waiting.pop(is_earlier) is some(from) {
    invariant is_reached.size == exits.size and is_reached[0]
    invariant every line in waiting.items() { line < exits.size }
    invariant every handover in handovers {
      handover.is_among(exits) and (handover.to >= exits.size or is_reached[handover.to])
    }

    invariant every line in 0..exits.size {
      if is_reached[line] {
        waiting.items().has(line) or has_exits_of(handovers, exits, line)
      }
    }

    decreases waiting.size + is_reached.count(is_seen => not is_seen)

    spec left = waiting.size + is_reached.count(is_seen => not is_seen)
    for at, to in exits[from] {
      invariant is_reached.size == exits.size and is_reached[0]
      invariant waiting.size + is_reached.count(is_seen => not is_seen) == left
      invariant every line in waiting.items() { line < exits.size }
      invariant every handover in handovers {
        handover.is_among(exits) and (handover.to >= exits.size or is_reached[handover.to])
      }

      invariant every done in exits[from][..at] { handovers.has(Handover { from, to: done }) }
      invariant every line in 0..exits.size {
        if is_reached[line] and line != from {
          waiting.items().has(line) or has_exits_of(handovers, exits, line)
        }
      }

      handovers.push(Handover { from, to })
      if to < exits.size and not is_reached[to] {
        is_reached[to] = true
        waiting.push(to, is_earlier)
      }
    }
  }

  handovers
}

fn is_earlier(first: Size, second: Size) -> Bool { first < second }

pub spec fn Handover.is_among(self, exits: [List<Size>]) -> Bool {
  @from < exits.size and exits[@from].has(@to)
}

pub spec fn has_exits_of(handovers: [Handover], exits: [List<Size>], from: Size) -> Bool {
  from < exits.size and every to in exits[from] { handovers.has(Handover { from, to }) }
}
