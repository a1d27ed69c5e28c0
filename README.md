# stackeffects

This Stet package checks that the steps of a stack program fit together, before you run them. It's for authors of calculators, bytecode tools and streams of drawing commands.

You describe each step by its *effect*: the items that it takes from the stack, and those that it leaves. The package works out the effect of a sequence, a choice, a loop or a routine with jumps in it. That tells you the inputs needed, the outputs left and the greatest depth reached. If a step doesn't fit, you're told which one, and why.

## Getting started
Add the package to your program with `stet add PATH_TO_THIS_FOLDER local/stackeffects`. This program describes four steps, and combines them in a sequence, a choice and a loop. Its comments show what it prints.

```stet
import local/stackeffects { Effect, compose, merge, repeat }

type Kind = number | flag

fn main() {
  dup = Effect<Kind>.parse("'a -- 'a 'a", Kind.from_name).named("dup")
  times = Effect<Kind>.parse("number number -- number", Kind.from_name).named("times")
  less = Effect<Kind>.parse("number number -- flag", Kind.from_name).named("less")
  skip = Effect<Kind>.new([], []).named("skip")

  square = compose([dup, times])
  Console.print("{square} reaches {square.greatest_depth()}")  // ( number -- number ) reaches 2

  Console.print("{merge([square.named("square"), skip])}")  // ( number -- number )
  Console.print("{repeat(square.named("square"))}")  // ( number -- number )

  // times (step 2) needs number at stack position 1, but finds flag
  _ = compose([less, dup, times]) catch e { Console.print("{e}") }
}
```

[demo/main.stet](demo/main.stet) is a longer example, with an `if`, a `while` and a routine.

## Describing a step
Write a step's inputs, then `--`, and then its outputs, each from the bottom of the stack to the top. So `number number -- flag` takes two numbers and leaves a flag. You may put parentheses around the whole effect.

A word that starts with `'` is a *placeholder*. It stands for any one whole type, and for the same one throughout its own effect. So `'a -- 'a 'a` takes an item of any type, and leaves two of that type.

Any other word names a type, which `Effect.parse` looks up with a function that you give it. A type is any value of yours that can be copied and compared, such as a variant or a Text. Two types match if they're equal. Read [the limits](#limits) before you choose anything more unusual.

| Call | What it does |
|-|-|
| `Effect.parse(text, type_named)` | Reads an effect such as `"'a 'a flag -- 'a"`, or fails with a `NotationError`. |
| `Effect.new(inputs, outputs)` | Makes an effect from lists of `:known(your_type)` and `:placeholder("name")`, with any names. |
| `effect.named(name)` | Makes a `Step`, which has a name for failures to give. |
| `effect.inputs()`, `effect.outputs()` | List the items, with placeholders renamed to the letters a, b, c and so on. |
| `effect.input_count()`, `output_count()`, `depth_change()` | Count them. `input_count()` is the depth that the stack needs. |
| `effect.greatest_depth()` | Gives the most items that are ever on a stack that starts with just the inputs. |
| `a == b` | Compares the items and the greatest depths, and ignores placeholder names. |
| `"{effect}"` | [Prints it](#printing-an-effect), as in `( 'item 'item flag -- 'item )`, if your type can be printed. |

### An output that fits any type
An output whose placeholder no input has, such as a null, fits whichever type is needed of it. That's one type, whichever way a routine goes on from it, so one way can't use it as a number and another as a flag.

Mark such an output with a `?` each time that it appears, as in `-- '?a`. It's printed that way too, though the mark isn't part of its name. `Effect.parse` refuses a slip such as `'item -- 'itme` with `:missing_mark("'itme")`, and a mark on any other placeholder with `:misplaced_mark`.

`Effect.new` has no marks, and doesn't make this check. So take care over the names that you give it, since a misspelled output there fits any type.

### A type with parentheses in its name
A type has to have as many `(` as `)`, so `( a -- b` is refused with `:unpaired_parenthesis("(")`, whatever your lookup would say. That isn't checked if the effect's first word is just `(` and its last is just `)`, so write any other type as in `( (0,1] -- [0,1) )`. Without that pair, `(0,1] -- [0,1)` can't be told from `(a -- b)`, and has the types `0,1]` and `[0,1`.

## Combining steps
Each of these calls gives an effect, which you can name and use as a step in another.

| Call | The effect of | Fails with |
|-|-|-|
| `compose(steps)` | the steps in order | `Mismatch` |
| `merge(branches)` | any one of the branches | `Mismatch`, `Unbalanced`, `NoBranches` |
| `repeat(body)` | the body any number of times, including none | `Mismatch`, `Unbalanced` |

Branches have to change the depth by the same amount, and agree on their types. A loop's body has to leave the depth and the types that it found, so a loop of `'a 'b -- 'b 'a` needs two items of one type.

- A `Mismatch` is about the first step that doesn't fit. It has the `step`'s name, its `index` in the list, the deepest stack `position` that can't fit (0 is the top), and the `expected` and `found` types. Its `side` is `:inputs`, or if the step's inputs fit, `:outputs` for the stack that it leaves.
- An `Unbalanced` is about the first branch whose change in depth isn't that of branch 0, or a loop's body whose change isn't 0. It has the `step`, its `index`, and the `expected` and `found` change.

Neither `merge` nor `repeat` takes a condition by itself. For a choice, put a step such as `flag --` before it. A loop needs one on every pass, as the next section shows.

Each call takes time in near proportion to the size of its steps and its result, however deep the stack gets, and `compose` checks a million in under a second. So give it a whole list, and not one more step at a time.

### A loop that takes a flag
The loop's test runs before the first pass, and again after each one. So put it before the loop, and also after the body in what you repeat. The body then has to make the next flag.

```stet
import local/stackeffects { Effect, Step, compose, repeat }

type Kind = number | flag

fn step(name: Str, notation: Str) -> Step<Kind> {
  Effect<Kind>.parse(notation, Kind.from_name).named(name)
}

fn while_loop(condition: Step<Kind>, body: Step<Kind>) -> Effect<Kind> {
  pass = compose([body, condition]).named("pass")
  compose([condition, repeat(pass).named("loop")])
}

fn main() {
  condition = step("test", "flag --")
  body = step("body", "number -- number flag")
  Console.print("{while_loop(condition, body)}")  // ( number flag -- number )

  // test (step 1) needs flag at stack position 0, but finds number
  forgetful = step("body", "number -- number")
  _ = while_loop(condition, forgetful) catch e { Console.print("{e}") }
}
```

### A loop that runs at least once
Such a loop is its body, followed by `repeat` of that body. The routine `top:, body, branch top` also runs its body at least once, but it has the effect of `repeat(body)` alone, since both ways into `top` have to bring the same types. With a body of `( 'a -- number )`, that routine needs a `number`, where the body followed by `repeat` takes any type.

## Checking a routine
`check_routine(lines)` takes bytecode as it is: a flat list of lines, which are numbered from 0. It starts at line 0.

```stet
import local/stackeffects { Effect, Line, check_routine }

type Kind = number | flag

fn step(name: Str, notation: Str) -> Line<Kind> {
  :step(Effect<Kind>.parse(notation, Kind.from_name).named(name))
}

fn main() {
  lines: List<Line<Kind>> = [
    step("dup", "'a -- 'a 'a"),
    step("is-negative", "number -- flag"),
    step("test", "flag --"),
    :branch(["negative"]),
    :return,
    :label("negative"),
    step("negate", "number -- number"),
  ]

  report = check_routine(lines)
  if report.effect() is some(effect) { Console.print("{effect}") }  // ( number -- number )
  if report.stack_before(2) is some(stack) { Console.print("{stack}") }  // [number, flag]

  // dup (line 0) needs 1 item, but finds 0
  _ = check_routine(lines, max_inputs: 0) catch e { Console.print("{e}") }
}
```

| Line | Where it goes |
|-|-|
| `:step(step)` | To the next line. The step may come from any call, including another routine's effect. |
| `:label(name)` | To the next line. The name is any text, and belongs to this routine alone. |
| `:jump(name)` | To that label. |
| `:branch(names)` | To any of those labels, or to the next line. It takes no condition by itself. |
| `:return` | To the routine's end, as going past the last line does. |
| `:abort` | Nowhere, whatever is on the stack. |

Every way into a label has to bring the same depth and types, and so does every way to the end. Placeholders are narrowed just as far as that needs. A line that can't be reached is only checked for its label names. If your machine starts a routine with few items or none, give that number as `max_inputs`. It changes nothing in an accepted routine's `Report`.

| Call | What it gives |
|-|-|
| `report.inputs()`, `input_count()`, `greatest_depth()` | What the stack needs. Ways that abort or never end count too. |
| `report.effect()` | The routine's effect, or none if its end can't be reached. |
| `report.stack_before(line)` | The whole stack just before a line, for a start with just the inputs, or none if the line can't be reached. Placeholders that the inputs or the effect have keep their names. The line has to be less than `report.line_count()`. |

Labels are checked first, then all depths, and then types. Each failure has a type of its own.

| Failure | What it has |
|-|-|
| `DuplicateLabel`, `UndefinedLabel` | The `label`, and the earliest `line` that defines one again or names one that's missing. In a branch, it's the first such name. |
| `Underflow` | The `step`, its `line`, and how many items are `needed` and `available`, from a start with `max_inputs`. |
| `DepthConflict` | Where two ways meet (`at` is `:label(name)` or `:end`), the `line` that handed over the later stack, and the `expected` and `found` change in depth since the start. |
| `Mismatch` | The same as from `compose`, with the step's line as its `index`. |
| `TypeConflict` | `at` and `line`, the deepest `position` that can't fit, and the `expected` and `found` types. What was there first is expected. |

A check takes time in near proportion to the routine's size, however deep the stack is at its labels, and a million lines take under a second. `stack_before` costs about as much as that stack and the effect are long.

## Printing an effect
What's printed reads back with the same items, so long as each of your types prints as one word that isn't `--` and doesn't start with `'`.

**A printed effect doesn't keep its greatest depth.** One that's read back is only as deep as its inputs or its outputs, so `square` in the first example reaches 2, but reads back as reaching 1. If you size a stack from saved text, save `greatest_depth()` too.

An effect that you wrote prints with your names for its placeholders. They change nothing else: `inputs()` and `outputs()` have letters, and `==` ignores names, so equal effects may print differently.

In the result of `compose`, `merge` or `repeat`, a placeholder is named for the deepest input that has it, by the first step in your list to take that item. One that no input has keeps its letter. A routine's effect has letters, to go with the stacks that are reported for its lines. Any of these passes its names on when it's used as a step, and how you group a composition's steps doesn't change what's printed.

Here `swap` is `'below 'top -- 'top 'below`, `dup` is `'item -- 'item 'item`, `drop` is `'junk --`, and `null` is `-- '?nothing`.

| Effect | Prints |
|-|-|
| `swap` | `( 'below 'top -- 'top 'below )` |
| `compose([drop, swap])` | `( 'below 'top 'junk -- 'top 'below )` |
| `compose([dup, null])` | `( 'item -- 'item 'item '?b )` |
| `repeat(swap)` | `( 'below 'below -- 'below 'below )` |
| `compose([drop, drop])` | `( 'junk 'junk_2 -- )` |

Since the text has to read back, there are two exceptions.
- If different placeholders would have one name, the leftmost that was given it keeps it, and the others add `_2`, `_3` and so on. That goes for a letter that one of your names has taken, too. The number goes before any `'` that end the name, as in `( 'x' 'x_2' -- )`.
- A name from `Effect.new` that the notation can't spell, such as `"two words"`, is printed as the placeholder's letter.

## Limits
- **Each step is taken at its word.** Nothing checks that your operation does what its effect says.
- **Your type's `==` has to be a true equality,** and nothing checks that. A float's NaN doesn't equal itself, and an `equals` of your own might let `any` equal two types that differ. With either, how steps are grouped can decide whether they're accepted. Use a placeholder for any type.
- **An effect can't be the key of a Map or a Set,** and nor can a `Step` or a `Line`. Use `(effect.inputs(), effect.outputs(), effect.greatest_depth())`, which is equal just when the effects are.
- **A program with a `claim` of its own has fewer types to choose from.** Without one, it can be released with any type, including a set, a float, a record with its own `equals` or a variant that holds an effect, and you don't have to trust the package or write any proofs. With a claim about anything, its release proves many of the package's claims again for your type. That works for Int, Text and a plain variant. It can fail if two values can be equal without being identical, as with those four. Then keep your types in a list with no two equal, and give the package each one's index, in an `Effect<Int>`.
- **A depth can't pass 2^56.** That's checked at run time, and panics.

## What's proved and what's only tested
It's proved that steps are accepted just when they fit together, as is a routine with good labels and enough inputs, and that the inputs, outputs and greatest depth that you get are exact. It's also proved that composition is associative, that placeholder names don't affect equality, and that no index is out of range. Most of reading and printing text is only tested, and so are speed, releasing a caller's program, and which failure a routine with several faults gets.

### Proved
An effect *allows* the stacks, before and after, that you get by choosing a type for each of its placeholders. Steps *fit* if some such choice lets them run. So an output such as the one in `-- '?a` counts as having whichever type is needed.

- **Effects.** `inputs()` and `outputs()` describe exactly the stacks that an effect allows. From `Effect.new`, they're the items that you gave, apart from their names. Two effects are equal exactly when those lists and their greatest depths are.
- **Sequences.** `compose` accepts just the steps that fit, and allows exactly the stacks that they can take and leave. Replacing any stretch of steps with its composition gives an equal effect, or both are refused.
- **Choices and loops.** `merge` allows exactly what all of its branches do, and `repeat` exactly what every number of passes does, including none. Each fails only if that's nothing, or there are no branches. If `repeat` accepts a body, `compose` accepts any number of copies of it.
- **Routines.** Whichever way an accepted routine goes, each line finds the stack that's reported for it, and the report rules out no types that would work. A line has a stack, and the routine has an effect, just if some way gets there. A routine with good labels is never refused if you could give each line, and the end, one stack that works for every way there, from a start within your limit.
- **Routines agree with the other calls.** A routine that writes out a sequence, a choice or a loop has the effect that `compose`, `merge` or `repeat` gives, or both are refused. That's for any list of steps; for a branch to any number of labels, each followed by one step and a return; and for `top:, branch out, body, jump top, out:` with one step as its body.
- **Depths.** With the inputs that are reported, the stack never runs out and never passes the greatest depth, even in the middle of a combined step, or on a way that aborts or never ends. Neither number is larger than it has to be.
- **Failures.** A `Mismatch` or an `Unbalanced` from `compose`, `merge` or `repeat` has the step, the position, and the types or numbers that "Combining steps" describes. In a routine, the earliest bad label is refused first, and types are only blamed if all the depths are right. An `Underflow` or a `DepthConflict` has numbers that real ways bring to the place that it names.
- **Reading.** In an effect that `Effect.parse` accepts, every output was written as a type, has the type of an input with the very same word, or was marked and shares its placeholder with no input. Each word that's read as a type has as many `(` as `)`, unless the outer pair stands apart.
- **Names.** Each placeholder gets one name for printing, and no two share one. A written effect gets your names, if the notation can spell them all. In a combined effect, a placeholder that an input has gets the name that "Printing an effect" describes, apart from its two exceptions.
- **Finishing.** `compose`, `merge`, `repeat` and `check_routine` always end, and no index in the package is ever out of range.

The code is generic, but the proofs are checked with Int, Text and a plain variant in place of your type, and with this project's lookup functions in place of yours. Those that compare several calls, such as associativity, are checked with Int alone. Your build still tests any index that it can't show is safe.

The claims are on the functions that they're about, and those that compare several calls are in laws.stet. Their terms are defined in terms/ and slots.stet. proved.stet has the indexes proved.

### Only tested
- **The rest of reading.** That's splitting the text into words, finding the outer pair, looking up types, which names can be spelled, that a good effect is accepted, and which failure a bad one gets.
- **The rest of printing.** That's which letter or suffix is used, that the search for a free suffix ends, putting the names and marks into the text, that it reads back, that grouping doesn't change it, and the wording of failures.
- **The rest of routines.** That's which failure in depths or types is met first, the fields of a `Mismatch` or a `TypeConflict`, which letters a line's own placeholders get, that the effect prints with the letters of the stacks, and other ways to write out a choice or a loop.
- **That `check_routine` has no bug that makes it panic.** It would if a line were taken before it's reached, or if ways disagreed anywhere but at a label or the end.
- **Releases.** test/release.sh releases and runs this page's examples, the demo, and a program that makes every call, with each of 14 types. slow/release_with_claims.sh, which you run by hand, releases that last program with a claim of its own, for Int, Text and a plain variant.
- **Speed.** tests/cost.tests and the scripts in test/ check programs of up to a million steps or lines. They'd notice if a step or a label cost as much as the stack is deep, but not a small slowdown.

In case a claim says the wrong thing, the tests also compare the package's answers with those of slow, plain checkers. They try every short effect, pair of steps and routine from a small vocabulary, and generated programs that are long or nested.
