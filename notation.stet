part of stackeffects

// Reads and prints effects as Forth's comments have them, such as `( 'a 'a flag -- 'a )`.

const separator = "--"

// What a placeholder starts with if it's an output that no input has, as in `( -- '?a )`.
const marked_prefix = "'?"

pub type NotationError =
  | no_separator
  | second_separator
  | unknown_type(Text)
  | bad_placeholder(Text)
  | misplaced_mark(Text)
  | missing_mark(Text)
  | unpaired_parenthesis(Text)

NotationError is Shown {
  fn text(self) -> Text {
    match self {
      :no_separator => "an effect needs {separator} between its inputs and its outputs"
      :second_separator => "an effect can only have one {separator}"
      :unknown_type(word) => "{word} isn't a type, and a placeholder is written as in 'a"
      :bad_placeholder(word) => "{word} isn't a placeholder, whose name is letters, digits, _ and -"
      :misplaced_mark(word) => "{word} can't have a ?, which marks an output that no input has"
      :missing_mark(word) => {
        marked = marked_prefix + word.trim_prefix("'")
        "no input has the placeholder {word}, so if it's meant to fit any type, write {marked}"
      }
      :unpaired_parenthesis(word) => "{word} has a parenthesis that isn't one of a pair"
    }
  }
}

// Reads an effect, with or without its parentheses. A word that starts with ' is a placeholder,
// and `type_named` looks up the others, so that a misspelled type can't pass for a placeholder.
// An output that no input has must be marked, as in '?a, so that a misspelled placeholder can't
// pass for one that fits any type. A type's parentheses must pair up, unless the effect's own stand
// apart as words, so that a forgotten one can't pass for a type.
pub fn Effect.parse(text: Str, type_named: fn(Str) -> T?) -> Effect<T> fails NotationError {
  // Every output is a named type, has the type of one of the inputs, or was marked.
  claim if succeeds { result.is_read_from(read_parentheses(text).words) }

  // Each placeholder is printed with the name that it was written with.
  claim if succeeds {
    spell_all(read_parentheses(text).words, result.input_count(), result.printed_items())
  }

  // A forgotten parenthesis never becomes a type, or a part of one.
  claim if succeeds and not is_set_apart(unicode.words(text)) {
    every word in read_parentheses(text).words { not is_stray(word) }
  }

  Inside { words, first_unpaired } = read_parentheses(text)
  middle = words.find(separator) else fail :no_separator
  if words[middle + 1..].has(separator) { fail :second_separator }

  // The first wrong word is blamed, so those before an unpaired one are still read.
  end = first_unpaired else words.size
  inputs = parse_inputs(words[..min(middle, end)], type_named)
  outputs = parse_outputs(words[min(middle + 1, end)..end], inputs, type_named)
  if first_unpaired is some(at) { fail :unpaired_parenthesis(words[at]) }
  Effect.new(inputs, outputs)
}

// An effect's words without its own parentheses, and where the first type with an unpaired one is.
type Inside { words: List<Str>, first_unpaired: Size? }

// This is the whole rule about parentheses.
fn read_parentheses(text: Str) -> Inside {
  claim if result.first_unpaired is some(at) { at < result.words.size }
  claim if result.first_unpaired is none and not is_set_apart(unicode.words(text)) {
    every word in result.words { not is_stray(word) }
  }

  // A pair that stands apart is the effect's own, and the types inside it may have any others.
  var words = unicode.words(text)
  if words is ["(", .., ")"] {
    return Inside { words: words[1..words.size - 1], first_unpaired: none }
  }

  // Any other pair at the ends is its own too, unless it belongs to types, as in `(a,b) -- (b,a)`.
  if unicode.trim(text).strip_prefix("(")?.strip_suffix(")") is some(inner) {
    belongs_to_types = words is [first, .., last] and is_paired(first) and is_paired(last)
    if not belongs_to_types { words = unicode.words(inner) }
  }

  // Each type's parentheses then have to pair up.
  first_unpaired = words.find_where(word => not word.starts_with("'") and not is_paired(word))
  Inside { words, first_unpaired }
}

fn is_paired(word: Str) -> Bool { word.count("(") == word.count(")") }

fn parse_inputs<T: Owned>(words: [Str], type_named: fn(Str) -> T?) -> List<Item<T>> {
  claim if succeeds {
    result.size == words.size and every at, item in result { spells(words[at], item, false) }
  }

  claim if succeeds {
    every item in result { can_be_spelled(item) }
  }

  var items = List<Item<T>>()
  for word in words {
    items.push(parse_item(word, type_named))
    if word.starts_with(marked_prefix) { fail NotationError.misplaced_mark(word) }
  }

  items
}

fn parse_outputs<T: Owned + Equal>(
  words: [Str],
  inputs: [Item<T>],
  type_named: fn(Str) -> T?,
) -> List<Item<T>> {
  claim if succeeds {
    result.size == words.size
      and every at, item in result { spells(words[at], item, not inputs.has(item)) }
  }

  claim if succeeds {
    every item in result { can_be_spelled(item) }
  }

  var input_names = Set<Str>()
  for at, input in inputs {
    invariant every name: Text {
      input_names.has(name) == inputs[..at].has(:placeholder(name))
    }

    if input is :placeholder(name) { input_names.add(name) }
  }

  var items = List<Item<T>>()
  for word in words {
    item = parse_item(word, type_named)
    if item is :placeholder(name) {
      is_marked = word.starts_with(marked_prefix)
      is_input = input_names.has(name)
      if is_marked and is_input { fail NotationError.misplaced_mark(word) }
      if not is_marked and not is_input { fail NotationError.missing_mark(word) }
    }

    items.push(item)
  }

  items
}

fn parse_item<T: Owned>(word: Str, type_named: fn(Str) -> T?) -> Item<T> {
  claim if succeeds {
    spells(word, result, word.starts_with("'?")) and can_be_spelled(result)
  }

  if word == "'" or not word.starts_with("'") {
    return :known(type_named(word) else fail NotationError.unknown_type(word))
  }

  name = word.strip_prefix(marked_prefix) else word.trim_prefix("'")
  if not is_spellable_name(name) { fail NotationError.bad_placeholder(word) }
  :placeholder(name)
}

// A stray comma or parenthesis would make a new placeholder, which is free to be any type. A ' may
// only be at a name's ends, as in 'a', since 'a'b is two items with a space missing.
fn is_spellable_name(name: Str) -> Bool {
  not name.is_empty() and name.trim_chars("'").chars.all(is_name_char)
}

fn is_name_char(c: Char) -> Bool {
  is_visible = unicode.is_printable(c) and c != ' ' and not unicode.is_default_ignorable(c)
  c is '_' | '-' or (is_visible and not unicode.is_punctuation_or_symbol(c))
}

Item<T: Owned + Shown> is Shown {
  fn text(self) -> Text {
    match self {
      :known(kind) => "{kind}"
      :placeholder(name) => "'{name}"
    }
  }
}

Effect<T: Owned + Copy + Equal + Shown> is Shown {
  fn text(self) -> Text {
    items = @printed_items()
    var text = "( "
    for item in items[..@input_count()] { text.add("{item} ") }
    text.add("{separator} ")
    for at, item in items[@input_count()..] {
      needs_mark = @slots[@input_count() + at] is :like(first) and first >= @input_count()
      if needs_mark and item is :placeholder(name) {
        text.add("{marked_prefix}{name} ")
      } else {
        text.add("{item} ")
      }
    }

    text + ")"
  }
}
