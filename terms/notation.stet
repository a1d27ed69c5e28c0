part of stackeffects

// What the claims mean by the words of the notation. None of this is compiled.

// Whether a word is a type's name, or else is a ' and a placeholder's name, with a ? between them
// just if it's to be marked.
spec fn spells<T: Owned>(word: Str, item: Item<T>, is_marked: Bool) -> Bool {
  match item {
    :known(_) => word == "'" or not word.starts_with("'")
    :placeholder(name) => word.starts_with("'?") == is_marked
      and word.bytes == (if is_marked { "'?".bytes } else { "'".bytes }) + name.bytes
  }
}

// Whether the first word is just a ( and the last is just a ).
spec fn is_set_apart(words: [Str]) -> Bool {
  words.size >= 2 and words[0] == "(" and words[words.size - 1] == ")"
}

// Whether a word that can't be a placeholder has more of one parenthesis than of the other.
spec fn is_stray(word: Str) -> Bool {
  not word.starts_with("'") and word.count("(") != word.count(")")
}

spec fn can_be_spelled<T: Owned>(item: Item<T>) -> Bool {
  if item is :placeholder(name) { is_spellable_name(name) } else { true }
}

// Whether the words spell the items in order, with or without marks, apart from one in the middle.
spec fn spell_all<T: Owned>(words: [Str], middle: Int, items: [Item<T>]) -> Bool {
  words.size == items.size + 1 and every at, item in items {
    word = words[if at < middle { at } else { at + 1 }]
    spells(word, item, word.starts_with("'?"))
  }
}

// Whether there's a word for each item, on its side of the --, and each output is a type that its
// word names, is marked and unlike every input, or is like an input that has the very same word.
spec fn Effect.is_read_from(self, words: [Str]) -> Bool {
  middle = @input_count()
  words.size == @slots.size + 1 and words[middle] == "--" and every at in middle..@slots.size {
    word = words[at + 1]
    match @slots[at] {
      :known(_) => word == "'" or not word.starts_with("'")
      :like(first) => if word.starts_with("'?") {
        first >= middle
      } else {
        first < middle and words[first] == word
      }
    }
  }
}
