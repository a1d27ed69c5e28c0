# stackeffects

A Stet package that checks that the steps of a stack program fit together, as in a calculator, a bytecode or a stream of drawing commands. You describe each step by the items that it takes and leaves, with your own types and placeholders for any type. It composes steps, merges branches, and checks loops and flat routines with jumps in them. It reports the inputs needed, the outputs left and the greatest depth reached.

Add it to your program with `stet add PATH_TO_THIS_FOLDER local/stackeffects`.

```stet
import local/stackeffects { Effect, compose, merge, repeat }

type Kind = number | flag

fn main() {
  dup = Effect<Kind>.parse("'a -- 'a 'a", Kind.from_name).named("dup")
  times = Effect<Kind>.parse("number number -- number", Kind.from_name).named("times")
  less = Effect<Kind>.parse("number number -- flag", Kind.from_name).named("less")
  skip = Effect<Kind>.new([], []).named("skip")

  square = compose([dup, times])
  Console.print("{square} reaches {square.greatest_depth()}")  // ( number -- number ) reaches 2

  Console.print("{merge([square.named("square"), skip])}")  // ( number -- number )
  Console.print("{repeat(square.named("square"))}")  // ( number -- number )

  // times (step 2) needs number at stack position 1, but finds flag
  _ = compose([less, dup, times]) catch e { Console.print("{e}") }
}
```

[demo/main.stet](demo/main.stet) is a longer example, with an `if`, a `while` and a routine.

## Describing a step
A type is any value of yours that can be copied and compared, such as a variant or a Text. Two types match if they're equal. A placeholder stands for a whole type, and for the same one throughout its own effect. Items are listed from the bottom of the stack to the top.

Your program can be released with any such type, including a set, a float, a record with its own `equals` or a variant that holds an effect. You don't have to trust the package or write any proofs.

There's one limit. If your program has a `claim` of its own, about anything, its release proves many of the package's claims again for your type. That works for Int, Text and a plain variant. It can fail if two values can be equal without being identical, as with the four above. Then keep your types in a list with no two equal, and give the package each one's index, in an `Effect<Int>`.

An output whose placeholder no input has, such as a null, fits whichever type is needed of it. That's one type, whichever way a routine goes on from it, so one way can't use it as a number and another as a flag. In the notation, you mark it with a `?` each time that it appears, as in `( -- '?a )`, and it's printed that way too. The mark isn't part of the name. `Effect.parse` refuses a slip such as `'item -- 'itme` with `:missing_mark("'itme")`, and a mark on any other placeholder with `:misplaced_mark`.

`Effect.new` has no marks, and doesn't make this check. So take care over the names that you give it, since a misspelled output there fits any type.

The notation's outer parentheses are optional. A type has to have as many `(` as `)`, so `( a -- b` is refused with `:unpaired_parenthesis("(")`, whatever your lookup would say. Write any other type inside a pair that stands apart, as in `( (0,1] -- [0,1) )`, where that isn't checked. Without it, `(0,1] -- [0,1)` can't be told from `(a -- b)`, and has the types `0,1]` and `[0,1`.

| Call | What it does |
|-|-|
| `Effect.new(inputs, outputs)` | Makes an effect from lists of `:known(your_type)` and `:placeholder("name")`. |
| `Effect.parse(text, type_named)` | Reads `"'a 'a flag -- 'a"`. Your function looks up each word that doesn't start with `'`. It fails with a `NotationError`. |
| `effect.named(name)` | Makes a `Step`, which has a name for failures to give. |
| `effect.inputs()`, `effect.outputs()` | List the items, with placeholders renamed a, b, c and so on. |
| `effect.input_count()`, `output_count()`, `depth_change()` | Count them. `input_count()` is the depth that the stack needs. |
| `effect.greatest_depth()` | The most items that are ever on a stack that starts with just the inputs. |
| `a == b` | Compares the items and the greatest depths, and ignores placeholder names. |
| `"{effect}"` | Prints `( 'item 'item flag -- 'item )`, with your names, if your type can be printed. Its items read back if each type prints as one word that isn't `--` and doesn't start with `'`. Its greatest depth doesn't. |

**A printed effect doesn't keep its greatest depth.** One that's read back is only as deep as its inputs or its outputs, so `square` above reaches 2, but reads back as reaching 1. If you size a stack from saved text, save `greatest_depth()` too.

An effect can't be the key of a Map or a Set, and nor can a `Step` or a `Line`. Use `(effect.inputs(), effect.outputs(), effect.greatest_depth())`, which is equal just when the effects are.

## Combining steps
| Call | The effect of | Fails with |
|-|-|-|
| `compose(steps)` | the steps in order | `Mismatch` |
| `merge(branches)` | any one of the branches | `Mismatch`, `Unbalanced`, `NoBranches` |
| `repeat(body)` | the body any number of times, including none | `Mismatch`, `Unbalanced` |

Neither `merge` nor `repeat` takes a condition by itself. For a choice, put a step such as `flag --` before it. A loop needs one on every pass, as the next section shows. A loop that runs at least once is its body, followed by `repeat` of that body. The routine `top:, body, branch top` also runs its body at least once, but it has the effect of `repeat(body)` alone, since both ways into `top` have to bring the same types. With a body of `( 'a -- number )`, that routine needs a `number`, where the body followed by `repeat` takes any type.

- A `Mismatch` has the `step`'s name, its `index` in the list, the stack `position` (0 is the top), and the `expected` and `found` types. Its `side` says whether that's among the step's `:inputs`, or in the stack that it leaves (`:outputs`).
- `Unbalanced` has the `step`, its `index`, and the `expected` and `found` change in depth.

Each call takes time in near proportion to the size of its steps and its result, however deep the stack gets, and `compose` checks a million in under a second. So give it a whole list, and not one more step at a time.

## A loop that takes a flag
The loop's test runs before the first pass, and again after each one. So put it before the loop, and also after the body in what you repeat. The body then has to make the next flag.

```stet
import local/stackeffects { Effect, Step, compose, repeat }

type Kind = number | flag

fn step(name: Str, notation: Str) -> Step<Kind> {
  Effect<Kind>.parse(notation, Kind.from_name).named(name)
}

fn while_loop(condition: Step<Kind>, body: Step<Kind>) -> Effect<Kind> {
  pass = compose([body, condition]).named("pass")
  compose([condition, repeat(pass).named("loop")])
}

fn main() {
  condition = step("test", "flag --")
  body = step("body", "number -- number flag")
  Console.print("{while_loop(condition, body)}")  // ( number flag -- number )

  // test (step 1) needs flag at stack position 0, but finds number
  forgetful = step("body", "number -- number")
  _ = while_loop(condition, forgetful) catch e { Console.print("{e}") }
}
```

## Checking a routine
`check_routine(lines)` takes bytecode as it is: a flat list of lines, which are numbered from 0. It starts at line 0.

```stet
import local/stackeffects { Effect, Line, check_routine }

type Kind = number | flag

fn step(name: Str, notation: Str) -> Line<Kind> {
  :step(Effect<Kind>.parse(notation, Kind.from_name).named(name))
}

fn main() {
  lines: List<Line<Kind>> = [
    step("dup", "'a -- 'a 'a"),
    step("is-negative", "number -- flag"),
    step("test", "flag --"),
    :branch(["negative"]),
    :return,
    :label("negative"),
    step("negate", "number -- number"),
  ]

  report = check_routine(lines)
  if report.effect() is some(effect) { Console.print("{effect}") }  // ( number -- number )
  if report.stack_before(2) is some(stack) { Console.print("{stack}") }  // [number, flag]

  // dup (line 0) needs 1 item, but finds 0
  _ = check_routine(lines, max_inputs: 0) catch e { Console.print("{e}") }
}
```

| Line | Where it goes |
|-|-|
| `:step(step)` | To the next line. The step may come from any call, including another routine's effect. |
| `:label(name)` | To the next line. The name is any text, and belongs to this routine alone. |
| `:jump(name)` | To that label. |
| `:branch(names)` | To any of those labels, or to the next line. It takes no condition by itself. |
| `:return` | To the routine's end, as going past the last line does. |
| `:abort` | Nowhere, whatever is on the stack. |

Every way into a label has to bring the same depth and types, and so does every way to the end. Placeholders are narrowed just as far as that needs. A line that can't be reached is only checked for its label names. If your machine starts a routine with few items or none, give that number as `max_inputs`. It changes nothing in an accepted routine's `Report`.

| Call | What it gives |
|-|-|
| `report.inputs()`, `input_count()`, `greatest_depth()` | What the stack needs. Ways that abort or never end count too. |
| `report.effect()` | The routine's effect, or none if its end can't be reached. |
| `report.stack_before(line)` | The whole stack just before a line, for a start with just the inputs, or none if the line can't be reached. Placeholders that the inputs or the effect have keep their names. The line has to be less than `report.line_count()`. |

Labels are checked first, then all depths, and then types. Each failure has a type of its own.

| Failure | What it has |
|-|-|
| `DuplicateLabel`, `UndefinedLabel` | The `label`, and the earliest `line` that defines one again or names one that's missing. |
| `Underflow` | The `step`, its `line`, and how many items are `needed` and `available`, from a start with `max_inputs`. |
| `DepthConflict` | Where two ways meet (`at` is `:label(name)` or `:end`), the `line` that handed over the later stack, and the `expected` and `found` change in depth since the start. |
| `Mismatch` | The same as from `compose`, with the step's line as its `index`. |
| `TypeConflict` | `at` and `line`, the deepest `position` that can't fit, and the `expected` and `found` types. What was there first is expected. |

A check takes time in near proportion to the routine's size, however deep the stack is at its labels, and a million lines take under a second. `stack_before` costs about as much as that stack and the effect are long.

## Names in a printed effect
An effect that you wrote prints with your names for its placeholders. They change nothing else: `inputs()` and `outputs()` have letters, and `==` ignores names.

In the result of `compose`, `merge` or `repeat`, a placeholder is named for the deepest input that has it, by the first step in your list to take that item. One that no input has keeps its letter. A routine's effect has letters, to go with the stacks that are reported for its lines. Any of these passes its names on when it's used as a step.

Here `swap` is `'below 'top -- 'top 'below`, `dup` is `'item -- 'item 'item`, `drop` is `'junk --`, and `null` is `-- '?nothing`.

| Effect | Prints |
|-|-|
| `swap` | `( 'below 'top -- 'top 'below )` |
| `compose([drop, swap])` | `( 'below 'top 'junk -- 'top 'below )` |
| `compose([dup, null])` | `( 'item -- 'item 'item '?b )` |
| `repeat(swap)` | `( 'below 'below -- 'below 'below )` |
| `compose([drop, drop])` | `( 'junk 'junk_2 -- )` |

What's printed has to read back with the same items, so there are two exceptions.
- If different placeholders would have one name, the leftmost that was given it keeps it, and the others add `_2`, `_3` and so on. That goes for a letter that one of your names has taken, too. The number goes before any `'` that end the name, as in `( 'x' 'x_2' -- )`.
- A name from `Effect.new` that the notation can't spell, such as `"two words"`, is printed as the placeholder's letter.

## What's proved
An effect *allows* the stacks, before and after, that you get by choosing a type for each of its placeholders. Steps *can run* if some such choice makes them fit. So an output such as the one in `( -- '?a )` counts as having whichever type is needed.

- `compose` accepts just the steps that can run one after another, and its result allows exactly the stacks that they can take and leave.
- With the inputs that it reports, the stack never runs out and never passes the greatest depth, even in the middle of a step that was made of several. Neither number is larger than it has to be.
- Composition is associative. Replacing any stretch of steps with its composition gives an equal effect, or both are refused.
- `inputs()` and `outputs()` describe exactly the stacks that an effect allows, and name its placeholders in order, each with a name of its own. From `Effect.new`, they're the items that you gave, apart from those names.
- Two effects from `Effect.new` are equal exactly when they differ only in placeholder names. Any two effects are equal exactly when their `inputs()`, `outputs()` and greatest depths are.
- `merge` only accepts branches that change the depth equally, and its result allows exactly what all of them do. It has enough inputs and room for each.
- `repeat` allows exactly the stacks that every number of passes, including none, can take and leave. Those are the ones that the body can leave with the types that it found.
- If `repeat` accepts a body, `compose` accepts any number of copies of it. One or more need just the loop's inputs, and reach just its greatest depth.
- A mismatch from those three calls gives a step's name and index, and two different types. From `compose`, it's the first step that can't run, and from `merge`, the first branch that can't agree with those before it.
- That mismatch's position is the deepest one on its side that can't fit. Whenever the items under it fit, the two types there are its `expected` and `found`, in that order. Its side is `:outputs` only if the step can take its inputs.
- An `Unbalanced` gives the first branch whose change in depth isn't that of branch 0, or a loop's body whose change isn't 0, with its name and both changes.
- Those three calls always end, and no index is ever out of range. A depth is checked at run time, and panics if it passes 2^56.
- In an effect that `Effect.parse` accepts, every output was written as a type, or has the type of an input that was written with the very same word, or was marked and shares its placeholder with no input. And each word that it reads as a type has as many `(` as `)`, unless the outer pair stands apart.

About the names that are chosen for printing. That the printed text reads back is only tested.
- An effect from `Effect.parse` has the names that you wrote. So does one from `Effect.new`, if the notation can spell them all.
- However an effect was made, a placeholder has one name throughout it, and no two share a name.
- In the result of `compose`, `merge` or `repeat`, a placeholder that an input has gets its name from the first step to take the deepest such input. That name is used unless the notation can't spell it, or a placeholder to its left was given it too.

About routines:
- Whichever way an accepted routine goes, each line finds the stack that's reported for it. Some choice of types fits all of those ways at once, and the report allows exactly the choices that do.
- The report's `inputs()`, its effect's `outputs()` and `stack_before` list exactly what the report allows. A placeholder has one name in all three, and no two share a name.
- A line has a stack, and the routine has an effect, just if some way reaches that line or the end.
- On every way, including those that abort or never end, the stack never runs out and never passes the greatest depth. Neither number is larger than it has to be, and the inputs are within your limit.
- A routine with good labels is never refused if you could give each line, and the end, one stack that works for every way there, from a start within your limit.
- A routine that spells out a sequence, a choice or a loop has an effect that's `==` to the one from `compose`, `merge` or `repeat`, or both are refused. That's for any list of steps; for a branch to any number of labels, each followed by one step and a return; and for `top:, branch out, body, jump top, out:` with one step as its body.
- A bad label is always refused first, with its name and the earliest such line, and in a branch, the first such name. Types are only blamed if all the depths are right.
- An `Underflow` or a `DepthConflict` has numbers that real ways bring to the line or the junction that it names.
- `check_routine` always ends, and no index is ever out of range.

## Where the proofs stop
- The code is generic, but each proof is checked with a plain variant or Int in place of your type. That no index is out of range is proved with Int, Text and a plain variant, in proved.stet, and your build still tests any index that it can't show is safe. The proofs about `Effect.parse` are checked with this project's lookup functions, and not with yours.
- Your type's `==` has to be a true equality, and nothing checks that. A float's NaN doesn't equal itself, and an `equals` of your own might let `any` equal two types that differ. With either, how steps are grouped can decide whether they're accepted. Use a placeholder for any type.
- Each step is taken at its word. Nothing checks that your operation does what its effect says.
- The proofs are about values, and not about text. Those about `Effect.parse` start once the text is split into words, and those about printing stop once the names are chosen. Equal effects may print differently.
- `check_routine` panics if a line is taken before it's reached, or if ways disagree anywhere but at a label or the end. Only a bug of its own could cause either, and that they never happen is only tested.

The files in terms/, and slots.stet, define the claims' terms, and laws.stet has the claims that compare several calls.

## What's only tested
- The rest of reading the notation: splitting it into words, finding the outer pair, looking up types, which names it can spell, that a good effect is accepted, and which failure a bad one gets. tests/marks.tests compares `Effect.parse` with a plain reader, on every short effect that seven words can make.
- For routines: which failure in depths or types is met first, the fields of a `Mismatch` or a `TypeConflict`, which letters a line's own placeholders get, and other ways to spell a choice or a loop.
- The rest of printing: which letter or suffix is used, that the search for a free suffix ends, putting the chosen names and the marks into the text, that what's printed reads back, and the wording of failures.
- That a routine's effect prints with the letters of its stacks, and that grouping a composition's steps doesn't change its text.
- That a separate program can be released. test/release.sh releases and runs this page's examples, the demo, and a program that makes every call, with each of 14 types. slow/release_with_claims.sh, which you run by hand, does that for a caller that has a claim.
- Speed. tests/cost.tests puts many small steps beside a deep one, and many labels on a deep stack. The scripts in test/ check the answers for programs of up to a million steps or lines. They'd notice if a step or a label cost as much as the stack is deep, but not a small slowdown.

In case a claim says the wrong thing, the answers of `compose`, `merge` and `repeat`, and how they print, are also compared with a plain checker. It's given every pair of small steps, generated programs, and nested ones whose steps are the results of other calls. `check_routine` has a plain checker too, which is given every routine of up to five lines from a vocabulary of twelve, and generated long ones.
