import unicode
import ../stackeffects { Effect, Item }
import ./helpers { Kind, Shape, complaint_about, effect_of, parsed }

test "an effect is read with or without parentheses, however it's spaced" {
  text =
    each("'x number -- 'x", "( 'x number -- 'x )", "('x number -- 'x)", " ( 'x\tnumber\n--  'x )\n")
  expect parsed(text) == Effect<Kind>.new([:placeholder("x"), :known(:number)], [:placeholder("x")])
}

test "any kind of white space keeps items apart" {
  space = each("\u{a0}", "\u{b}", "\u{85}", "\u{2009}", "\u{2028}", "\u{3000}")
  text = each("'x number -- 'x", " ( 'x number -- 'x ) ")
  expect parsed(text.replace("'x number", "'x{space}number")) == parsed(text)
  expect parsed(text.replace(" ", space)) == parsed(text)
}

expect parsed("--") == Effect<Kind>.new([], [])
expect parsed("'number -- number") == Effect<Kind>.new([:placeholder("a")], [:known(:number)])

expect parsed("") fails :no_separator
expect parsed("number--number") fails :no_separator
expect parsed("number -- number -- number") fails :second_separator
expect parsed("nubmer -- number") fails :unknown_type("nubmer")
expect parsed("'a -- a") fails :unknown_type("a")
expect parsed("' -- ") fails :unknown_type("'")
expect parsed("( number -- number") fails :unpaired_parenthesis("(")

test "a slip beside a placeholder isn't taken for part of its name" {
  text = each(
    "'a -- 'a)",
    "( 'a -- 'a))",
    "'a, 'b -- 'b, 'a",
    "'a,number -- 'a",
    "'a'b -- 'b'a",
    "'a -- 'a\u{200b}",
  )

  expect parsed(text) fails :bad_placeholder(_)
}

expect "{parsed("--")}" == "( -- )"

expect "{parsed("'top 'next flag -- 'next text '?new")}"
  == "( 'top 'next flag -- 'next text '?new )"

test "a printed effect reads back the same" (shape: Shape) {
  effect = effect_of(shape)
  expect parsed("{effect}") == effect
}

// Here every word names a type, so a word that's misread gives a wrong effect and not a failure.
fn parsed_freely(text: Str) -> Effect<Text> { Effect.parse(text, word => some(Text(word))) }

const odd_words: List<(Text, Item<Text>)> = [
  ("number", :known("number")),
  ("Number", :known("Number")),
  ("a'", :known("a'")),
  ("'", :known("'")),
  ("---", :known("---")),
  ("(number,number)", :known("(number,number)")),
  ("größe", :known("größe")),
  ("'a", :placeholder("a")),
  ("'A", :placeholder("A")),
  ("'a'", :placeholder("a'")),
  ("''a", :placeholder("'a")),
  ("'--", :placeholder("--")),
]

test "a word is read just as it's spelled, and is printed so that it reads back" {
  (taken, input) = odd_words[each(0..odd_words.size)]
  (left, output) = odd_words[each(0..odd_words.size)]
  effect = Effect<Text>.new([input], [output])
  written = if output is :placeholder(name) and output != input { "'?{name}" } else { left }
  expect parsed_freely("( {taken} -- {written} )") == effect
  expect parsed_freely("{effect}") == effect
}

fn is_one_placeholder(word: Str) -> Bool {
  (parsed_freely("( {word} -- )").inputs() == [:placeholder("a")]) catch _ { false }
}

test "in ASCII, a name has just letters, digits, _ and -, and ' at its ends" {
  c = Char(u8(each(0..128)))
  is_allowed = "abcdefghijklmnopqrstuvwxyz0123456789_-".contains("{c.lower_ascii()}")
  expect is_one_placeholder("'a{c}b") == is_allowed
  expect is_one_placeholder("'{c}a") == (is_allowed or c == '\'')
  expect is_one_placeholder("'a{c}") == (is_allowed or c == '\'' or c.is_space())
}

test "a name can have any script's letters, but no punctuation and nothing invisible" {
  for code in 128..=0x10ffff {
    c = Char.of(u32(code)) else continue
    is_allowed = "LMN".has(unicode.category(c).label[0]) and not unicode.is_default_ignorable(c)
    expect is_one_placeholder("'a{c}b") == is_allowed
  }
}

test "only a parenthesis at each end is taken for the effect's own" {
  expect parsed_freely("(a,b) -- a") == Effect<Text>.new([:known("(a,b)")], [:known("a")])
  expect parsed_freely("a -- f(a)") == Effect<Text>.new([:known("a")], [:known("f(a)")])
  expect parsed_freely("((a) -- (b))") == Effect<Text>.new([:known("(a)")], [:known("(b)")])
}

test "the first and last types keep their own parentheses" {
  expect parsed_freely("(a,b) -- (b,a)") == Effect<Text>.new([:known("(a,b)")], [:known("(b,a)")])
}

// Any word whose parentheses pair up.
type Spelling = letter | wrapped(Spelling) | joined(Spelling, Spelling)

fn spelled(spelling: Spelling) -> Text {
  match spelling {
    :letter => "a"
    :wrapped(inner) => "({spelled(inner)})"
    :joined(first, second) => spelled(first) + spelled(second)
  }
}

test "the outer pair is optional, whatever parentheses the types have" (
  taken: List<Spelling>,
  left: List<Spelling>,
) {
  inputs = taken.map(spelled)
  outputs = left.map(spelled)
  bare = "{inputs.join(" ")} -- {outputs.join(" ")}"
  expect parsed_freely(each(bare, "({bare.trim()})", "( {bare} )"))
    == Effect<Text>.new(inputs.map(word => :known(word)), outputs.map(word => :known(word)))
}

test "a type's parentheses needn't pair up, if the outer pair stands apart" {
  expect parsed_freely("( [0,1) -- (0,1] )")
    == Effect<Text>.new([:known("[0,1)")], [:known("(0,1]")])
}

test "a forgotten parenthesis isn't taken for a type" {
  (text, word) = each(
    ("( a -- b", "("),
    ("a -- b )", ")"),
    ("(a -- b", "(a"),
    ("('a -- 'a", "('a"),
    ("( a -- list(b)", "list(b"),
    ("(a,b) -- c)", "a,b)"),
    ("a -- [0,1)", "[0,1)"),
  )

  expect parsed_freely(text) fails :unpaired_parenthesis(word)
}

fn of_types(inputs: [Text], outputs: [Text]) -> Effect<Text> {
  Effect<Text>.new(inputs.map(word => :known(word)), outputs.map(word => :known(word)))
}

test "types are checked for pairs once the effect's own pair is left out" {
  expect parsed_freely("((a,b) -- (b,a))") == of_types(["(a,b)"], ["(b,a)"])
  expect parsed_freely("(a -- list(b))") == of_types(["a"], ["list(b)"])
  expect parsed_freely("(0,1] -- [0,1)") == of_types(["0,1]"], ["[0,1"])
}

test "only the counts of a type's parentheses matter" {
  expect parsed_freely(")( -- a)(b") == of_types([")("], ["a)(b"])
}

test "that check is only waived if both of the effect's own stand apart" {
  expect parsed_freely("( (0,1] -- [0,1) )") == of_types(["(0,1]"], ["[0,1)"])
  expect parsed_freely("( ( a -- b ) )") == of_types(["(", "a"], ["b", ")"])
  expect parsed_freely("\n(\u{a0}(0,1] --\u{3000}) ") == of_types(["(0,1]"], [])
  expect parsed_freely(each("( (0,1] -- a)", "(a (0,1] -- )")) fails :unpaired_parenthesis("(0,1]")
}

test "the -- is checked before any parenthesis, and then the first wrong word is blamed" {
  expect parsed_freely("( number") fails :no_separator
  expect parsed_freely("( -- --") fails :second_separator
  expect parsed_freely("'a -- 'a)") fails :bad_placeholder("'a)")
  expect parsed_freely("'a, -- b )") fails :bad_placeholder("'a,")
  expect parsed_freely("a) 'a, -- (b") fails :unpaired_parenthesis("a)")
  expect parsed("nubmer -- number )") fails :unknown_type("nubmer")
}

test "a printed effect reads back, whatever parentheses its types have" {
  words = ["(", ")", ")(", "((", "(a", "a)", "(a)", "(--", "--)"]
  effect = of_types([words[each(0..words.size)]], [words[each(0..words.size)]])
  expect parsed_freely("{effect}") == effect
}

expect complaint_about("number") == "an effect needs -- between its inputs and its outputs"
expect complaint_about("-- --") == "an effect can only have one --"
expect complaint_about("a -- a") == "a isn't a type, and a placeholder is written as in 'a"

expect complaint_about("'a, --")
  == "'a, isn't a placeholder, whose name is letters, digits, _ and -"

expect complaint_about("(number --") == "(number has a parenthesis that isn't one of a pair"
