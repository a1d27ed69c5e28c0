// The one type of types, dictionary of steps and way to read effects that the tests share.

import ../stackeffects { Effect, Item, Step, compose }

pub type Kind = number | flag | text

// Generated effects draw on only a few names, so that they often use one twice.
pub type Word = number | text | a | b | c

pub data Shape { inputs: List<Word>, outputs: List<Word> }

pub fn item_of(word: Word) -> Item<Kind> {
  match word {
    :number => :known(:number)
    :text => :known(:text)
    :a | :b | :c => :placeholder(word.name)
  }
}

pub fn effect_of(shape: Shape) -> Effect<Kind> {
  Effect.new(shape.inputs.map(item_of), shape.outputs.map(item_of))
}

pub fn steps_of(shapes: [Shape]) -> List<Step<Kind>> {
  List.filled_by(shapes.size, index => effect_of(shapes[index]).named("step {index}"))
}

pub fn parsed(text: Str) -> Effect<Kind> { Effect.parse(text, Kind.from_name) }

pub fn complaint_about(text: Str) -> Text {
  "{parsed(text)}" catch e { "{e}" }
}

// Also expects the text to read back.
pub fn printed(effect: Effect<Kind>) -> Text {
  read_back = parsed("{effect}")
  expect read_back.inputs() == effect.inputs() and read_back.outputs() == effect.outputs()
  "{effect}"
}

const dictionary: Map<Text, Text> = Map.of_pairs([
  ("skip", "--"),
  ("dup", "'item -- 'item 'item"),
  ("drop", "'junk --"),
  ("swap", "'below 'top -- 'top 'below"),
  ("nip", "'old 'new -- 'new"),
  ("over", "'a 'b -- 'a 'b 'a"),
  ("rot", "'a 'b 'c -- 'b 'c 'a"),
  ("equal", "'a 'a -- flag"),
  ("less", "number number -- flag"),
  ("test", "flag --"),
  ("add", "number number -- number"),
  ("negate", "number -- number"),
  ("length", "text -- number"),
  ("pad", "text number -- text"),
  ("one", "-- number"),
  ("yes", "-- flag"),
  ("hello", "-- text"),
  ("null", "-- '?nothing"),
])

// The text is a word of the dictionary, or else is in the notation.
pub fn step_of(text: Str) -> Step<Kind> { parsed(dictionary.get(text) else text).named(text) }

// Reads steps such as "dup, number -- flag", where commas set them apart.
pub fn program(text: Str) -> List<Step<Kind>> {
  if text.is_empty() { [] } else { text.split(',').map(step => step_of(step.trim())) }
}

pub fn composed(text: Str) -> Text { printed(compose(program(text))) }
