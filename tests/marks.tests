// The ? that marks an output whose placeholder no input has.

import ../stackeffects { Effect, Item, NotationError, compose, merge, repeat }
import ./helpers { Kind, Shape, complaint_about, effect_of, parsed, program, step_of, steps_of }

test "an output that no input has is refused without the mark" {
  expect parsed("'item -- 'itme") fails :missing_mark("'itme")
  expect parsed("'a 'b -- 'b 'A") fails :missing_mark("'A")
  expect parsed("-- '?a 'a") fails :missing_mark("'a")
  expect parsed("number -- 'number") fails :missing_mark("'number")
}

expect complaint_about("'item -- 'itme")
  == "no input has the placeholder 'itme, so if it's meant to fit any type, write '?itme"

test "the spelling that the failure suggests is accepted" {
  word = each("'a", "''a", "'a'", "''", "'--", "'größe")
  suggested = complaint_about("-- {word}").cut_last(' ').1 else ""
  expect suggested == "'?{word[1..]}"
  expect "{parsed("-- {suggested}")}" == "( -- {suggested} )"
}

test "the -- is checked first, and then the words from the left" {
  expect parsed("'a -- 'b nubmer") fails :missing_mark("'b")
  expect parsed("'a -- nubmer 'b") fails :unknown_type("nubmer")
  expect parsed("-- 'b --") fails :second_separator
  expect parsed("'?a nubmer --") fails :misplaced_mark("'?a")
  expect parsed("'?a") fails :no_separator
}

test "a marked output fits whichever type is needed" {
  expect parsed("-- '?null") == Effect<Kind>.new([], [:placeholder("null")])

  used = compose([step_of("-- '?null"), step_of(each("number --", "flag --"))])
  expect "{used}" == "( -- )" and used.greatest_depth() == 1
}

test "a marked output has only one type" {
  copied = program("-- '?n, 'a -- 'a 'a")
  message = "{compose(copied + [parsed("number flag --").named("use")])}" catch e { "{e}" }
  expect message == "use (step 2) needs flag at stack position 0, but finds number"
}

test "the mark isn't part of a name" {
  expect parsed("'x -- '?n 'x '?m '?n").outputs()
    == [:placeholder("b"), :placeholder("a"), :placeholder("c"), :placeholder("b")]
}

test "a mark is refused on an input, and on an output that an input has" {
  expect parsed(each("'?a -- '?a", "'?a --", "'a -- '?a")) fails :misplaced_mark("'?a")
}

expect complaint_about("'?a --") == "'?a can't have a ?, which marks an output that no input has"

test "a mark comes once, straight after the first ', and before a good name" {
  word = each("'?", "'??a", "'a?", "'?a,", "''?a", "'?a'b")
  expect parsed(each("-- {word}", "{word} --", "'a -- {word}")) fails :bad_placeholder(word)
}

expect parsed("-- ?a") fails :unknown_type("?a")

expect "{parsed("-- '?null")}" == "( -- '?null )"

test "the mark is printed each time, on just the outputs that no input has" {
  original = parsed("'x -- '?n 'x '?m '?n")
  expect "{original}" == "( 'x -- '?n 'x '?m '?n )"
  expect parsed("{original}") == original
}

test "Effect.new takes any names, and none of them is a mark" {
  made = Effect<Kind>.new([:placeholder("?a")], [:placeholder("a"), :placeholder("?a")])
  expect "{made}" == "( 'a_2 -- '?a 'a_2 )"
}

test "an item printed by itself has no mark" { expect "{parsed("-- '?n").outputs()[0]}" == "'a" }

test "a result has marks for its own inputs, and not for those of its steps" {
  expect "{compose(program("-- '?n, 'a -- 'a 'a"))}" == "( -- '?a '?a )"
  expect "{merge(program("'a -- '?b, --"))}" == "( 'a -- 'a )"
  expect "{merge(program("-- '?a, -- number"))}" == "( -- number )"
  expect "{merge(program("-- '?a '?b, -- '?c '?c"))}" == "( -- '?a '?a )"
  expect "{repeat(parsed("'a -- '?b").named("body"))}" == "( 'a -- 'a )"
}

test "marks are printed after the alphabet runs out" {
  items = List.filled_by(28, at => Item<Kind>.placeholder("item {at}"))
  made = Effect.new(items[..27], items[26..])
  expect "{made}".ends_with(" 'z 'a1 -- 'a1 '?b1 )") and parsed("{made}") == made
}

// Renames a printed effect's placeholders to a, b, c and so on, and leaves all else as it is.
fn with_letters(text: Str) -> Text {
  var names = List<Text>(), words = List<Text>()
  for word in text.split(' ') {
    prefix = if word.starts_with("'?") { "'?" } else { "'" }
    if word.strip_prefix(prefix) is some(name) {
      number = names.find(name) else names.size
      names.push_unique(name)
      words.push("{prefix}{Char('a' + u8(number))}")
    } else {
      words.push(word)
    }
  }

  words.join(" ")
}

test "however an effect was made, it's printed with the right marks and reads back" (
  first: Shape,
  second: Shape,
) {
  pair = steps_of([first, second])
  alone = effect_of(first)
  results = [
    alone,
    compose(pair) catch _ { alone },
    merge(pair) catch _ { alone },
    repeat(pair[0]) catch _ { alone },
  ]

  for made in results {
    taken = made.inputs().map(item => "{item} ")
    left = made.outputs().map(item => {
      if made.inputs().has(item) { "{item} " } else { "{item} ".replace("'", "'?") }
    })

    expect with_letters("{made}") == "( {taken.join("")}-- {left.join("")})"

    read_back = parsed("{made}")
    expect read_back.inputs() == made.inputs() and read_back.outputs() == made.outputs()
  }
}

type Reading = accepted(Effect<Kind>) | refused(NotationError)

// Each word, with the item that it spells, or else the failure that it gets anywhere.
type Meaning = item(Item<Kind>) | marked(Item<Kind>) | wrong(NotationError)

const vocabulary: List<(Text, Meaning)> = [
  ("number", :item(:known(:number))),
  ("'a", :item(:placeholder("a"))),
  ("'A", :item(:placeholder("A"))),
  ("'?a", :marked(:placeholder("a"))),
  ("'?A", :marked(:placeholder("A"))),
  ("'?", :wrong(:bad_placeholder("'?"))),
  ("nubmer", :wrong(:unknown_type("nubmer"))),
]

// A slow, plain reader, which shares no code with Effect.parse.
fn plain_reading(words: [(Text, Meaning)], input_count: Int) -> Reading {
  var items = List<Item<Kind>>()
  for at, (word, meaning) in words {
    match meaning {
      :wrong(failure) => return :refused(failure)
      :item(item) => {
        if at >= input_count and item is :placeholder(_) and not items[..input_count].has(item) {
          return :refused(:missing_mark(word))
        }

        items.push(item)
      }
      :marked(item) => {
        if at < input_count or items[..input_count].has(item) {
          return :refused(:misplaced_mark(word))
        }

        items.push(item)
      }
    }
  }

  :accepted(Effect.new(items[..input_count], items[input_count..]))
}

test "every effect of up to five words is read as the plain reader has it" {
  size = each(0..=5)
  for choice in 0..vocabulary.size.pow(size) {
    words =
      List.filled_by(size, at => vocabulary[choice / vocabulary.size.pow(at) % vocabulary.size])
    spelled = words.map(word => word.0)
    for middle in 0..=size {
      text = "{spelled[..middle].join(" ")} -- {spelled[middle..].join(" ")}"
      reading = Reading.accepted(parsed(text)) catch e { Reading.refused(e) }
      expect reading == plain_reading(words, middle)
    }
  }
}
