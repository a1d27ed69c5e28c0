// The order in which a routine's lines are checked, which decides the failure that's met first.

// Lists the lines that can be reached from line 0. The next one is always the earliest that's been
// reached and not yet taken. An exit past the last line is the routine's end, which isn't listed.
pub fn taking_order(exits: [List<Size>]) -> List<Size> {
  var order = List<Size>(), waiting = Heap<Size>(), is_reached = List.filled(exits.size, false)
  if exits.is_empty() { return order }
  is_reached[0] = true
  waiting.push(0, is_earlier)
  while waiting.pop(is_earlier) is some(line) {
    order.push(line)
    for next in exits[line] {
      if next < exits.size and not is_reached[next] {
        is_reached[next] = true
        waiting.push(next, is_earlier)
      }
    }
  }

  order
}

fn is_earlier(first: Size, second: Size) -> Bool { first < second }
