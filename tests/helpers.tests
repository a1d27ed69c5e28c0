import ../stackeffects { Effect, Item, Step }

pub type Kind = number | flag | text

// Generated effects draw on only a few names, so that they often use one twice.
pub type Word = number | text | a | b | c

pub data Shape { inputs: List<Word>, outputs: List<Word> }

pub fn item_of(word: Word) -> Item<Kind> {
  match word {
    :number => :known(:number)
    :text => :known(:text)
    :a | :b | :c => :placeholder(word.name)
  }
}

pub fn effect_of(shape: Shape) -> Effect<Kind> {
  Effect.new(shape.inputs.map(item_of), shape.outputs.map(item_of))
}

pub fn parsed(text: Str) -> Effect<Kind> { Effect.parse(text, Kind.from_name) }

pub fn steps_of(shapes: [Shape]) -> List<Step<Kind>> {
  List.filled_by(shapes.size, index => effect_of(shapes[index]).named("step {index}"))
}

const dictionary: Map<Text, Text> = Map.of_pairs([
  ("dup", "'a -- 'a 'a"),
  ("drop", "'a --"),
  ("swap", "'a 'b -- 'b 'a"),
  ("over", "'a 'b -- 'a 'b 'a"),
  ("rot", "'a 'b 'c -- 'b 'c 'a"),
  ("equal", "'a 'a -- flag"),
  ("add", "number number -- number"),
  ("negate", "number -- number"),
  ("length", "text -- number"),
  ("show", "'a -- text"),
  ("pad", "text number -- text"),
  ("one", "-- number"),
  ("hello", "-- text"),
  ("null", "-- '?a"),
])

// Looks up each word of a program such as "dup add".
pub fn program(words: Str) -> List<Step<Kind>> {
  var steps = List<Step<Kind>>()
  for word in words.words() { steps.push(parsed(dictionary[word]).named(word)) }
  steps
}
