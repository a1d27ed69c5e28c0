// The plain checker's way to name and print a combined effect. It shares no code with the package.

import ../stackeffects { Item }
import ./helpers { Kind }

type Row = List<Item<Kind>>

// Each input of a sequence, as the first step to take it has it. A step is given as its inputs and
// a count of its outputs.
pub fn taken_in_sequence(steps: [(Row, Int)]) -> Row {
  var taken = Row(), left = 0
  for (inputs, output_count) in steps {
    for item in reverse inputs {
      if left > 0 { left -= 1 } else { taken.insert(0, item) }
    }

    left += output_count
  }

  taken
}

// The same, for a choice between branches that have these inputs.
pub fn taken_in_choice(branches: [Row]) -> Row {
  var taken = Row()
  while branches.first_where(inputs => inputs.size > taken.size) is some(inputs) {
    taken.insert(0, inputs[inputs.size - 1 - taken.size])
  }

  taken
}

// Names each placeholder for the deepest input that has it. Any other keeps its letter.
pub fn with_names_from(taken: Row, lettered: Row) -> Row {
  lettered.map(item => {
    if item is :placeholder(_) and lettered[..taken.size].find(item) is some(deepest) {
      taken[deepest]
    } else {
      item
    }
  })
}

// The number goes before all of the ' that end the name. The word's first ' isn't part of that.
fn numbered(word: Str, number: Int) -> Text {
  var end = word.size
  while end > 1 and word[end - 1] == '\'' { end -= 1 }
  "{word[..end]}_{number}{word[end..]}"
}

// The inputs and outputs have their letters, and `named` is both of them with their names.
pub fn plain_text(inputs: Row, outputs: Row, named: Row) -> Text {
  lettered = inputs + outputs
  wanted = named.map(item => "{item}")
  var words = List<Text>()
  for at, item in lettered {
    if lettered[..at].find(item) is some(earlier) {
      words.push(words[earlier])
    } else if words.has(wanted[at]) {
      var suffix = 2
      while (wanted + words).has(numbered(wanted[at], suffix)) { suffix += 1 }
      words.push(numbered(wanted[at], suffix))
    } else {
      words.push(wanted[at])
    }
  }

  for at, item in lettered {
    if not inputs.has(item) { words[at] = words[at].replace("'", "'?") }
  }

  words.insert(inputs.size, "--")
  "( {words.join(" ")} )"
}
