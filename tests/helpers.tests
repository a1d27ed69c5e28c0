import ../stackeffects { Effect, Item }

pub type Kind = int | text | flag

// Generated effects draw on only a few names, so that they often use one twice.
pub type Word = int | text | a | b | c

pub data Shape { inputs: List<Word>, outputs: List<Word> }

pub fn item_of(word: Word) -> Item<Kind> {
  match word {
    :int => :known(:int)
    :text => :known(:text)
    :a | :b | :c => :placeholder(word.name)
  }
}

pub fn effect_of(shape: Shape) -> Effect<Kind> {
  Effect.new(shape.inputs.map(item_of), shape.outputs.map(item_of))
}

pub fn parsed(text: Str) -> Effect<Kind> { Effect.parse(text, Kind.from_name) }
