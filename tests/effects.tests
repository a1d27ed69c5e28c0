import ../stackeffects { Effect, Item }
import ./helpers { Kind, Shape, Word, effect_of, item_of }

test "an effect reports what it takes and leaves" {
  choose = Effect<Kind>.new(
    [:known(:flag), :placeholder("value"), :placeholder("value")],
    [:placeholder("value")],
  )

  expect choose.inputs() == [:known(:flag), :placeholder("a"), :placeholder("a")]
  expect choose.outputs() == [:placeholder("a")]
  expect choose.input_count() == 3 and choose.output_count() == 1 and choose.depth_change() == -2
}

test "one step is deepest at its inputs or its outputs, whichever are more" (shape: Shape) {
  expect effect_of(shape).greatest_depth() == max(shape.inputs.size, shape.outputs.size)
}

fn renamed(word: Word) -> Item<Kind> {
  match word {
    :a => :placeholder("b")
    :b => :placeholder("")
    :c => :placeholder("number")
    :number | :text => item_of(word)
  }
}

test "effects that differ only in placeholder names are equal" (shape: Shape) {
  expect Effect.new(shape.inputs.map(renamed), shape.outputs.map(renamed)) == effect_of(shape)
}

test "effects that differ in anything else aren't equal" {
  shapes: List<Shape> = [
    Shape { inputs: [], outputs: [] },
    Shape { inputs: [:a], outputs: [:a] },
    Shape { inputs: [:a], outputs: [:b] },
    Shape { inputs: [:a], outputs: [:number] },
    Shape { inputs: [:a], outputs: [:text] },
    Shape { inputs: [:a, :a], outputs: [] },
    Shape { inputs: [], outputs: [:a, :a] },
    Shape { inputs: [:a, :b], outputs: [:a, :b] },
    Shape { inputs: [:a, :b], outputs: [:b, :a] },
    Shape { inputs: [:a, :a], outputs: [:a, :a] },
  ]

  for i, first in shapes {
    for j, second in shapes { expect (effect_of(first) == effect_of(second)) == (i == j) }
  }
}

test "the reported items describe the same effect" (shape: Shape) {
  effect = effect_of(shape)
  expect Effect.new(effect.inputs(), effect.outputs()) == effect
}

test "placeholders keep distinct names after the alphabet runs out" {
  items = List.filled_by(60, at => Item<Kind>.placeholder("item {at}"))
  effect = Effect.new(items, [items[25], items[26], items[59]])
  expect effect.outputs() == [:placeholder("z"), :placeholder("a1"), :placeholder("h2")]
  expect Effect.new(effect.inputs(), effect.outputs()) == effect
}
