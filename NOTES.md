# Notes

## Open questions about the spec
- Is it acceptable that a caller with a `claim` of its own has fewer types to choose from? Its release proves many of the package's claims for its type, and their proofs take equal values to be identical. README.md gives that limit and a way round.

## Rules that must always hold
1. Steps that are accepted really fit together, and the effect that I get describes just the stacks that they can take and leave. Steps that fit are never refused.
2. How I group my steps makes no difference to their effect.
3. What I call my placeholders makes no difference, except to the text of a printed effect, and a name in one step has nothing to do with the same name in another.
4. After a branch or a loop, the stack has the same depth and types whichever way the program went.
5. With the inputs that are reported, the stack never runs out, and never grows past the greatest depth.
6. A mismatch names the first step that doesn't fit, the stack position, and the two types. In a routine, that's the first in the order in which its lines are taken.
7. In an effect read from the notation, every output is a type that I named, has the type of one of the inputs, or is one that I marked.
8. Whatever effect I print reads back with the same inputs and outputs, under README.md's conditions on how types print.
9. Whichever way an accepted routine goes, each line finds the stack that's reported for it.
10. A routine that only spells out a sequence, a choice or a loop has the effect that composing, merging or repeating gives, or both are refused.
11. An effect that I wrote in the notation prints with my names.
12. A separate program can be released with any of the package's calls, and any type that README.md allows, without my trusting the package or writing any proofs.
13. Everything that README.md calls proved stays proved, including that no index is out of range.

## Other rules
- If a step has several items that don't fit, the mismatch is about the deepest of its inputs, or if those fit, the deepest item that it leaves. A placeholder is expected to keep the type of the deepest item that it meets.
- `merge` checks every branch's change in depth, against the first branch's, before it checks any types.
- A branch that reaches less far down than another leaves the deeper items as they were, so the other branch can't change their types.
- A loop's body has to leave the types that it found, since it may run any number of times, or none. So a loop of `( 'a 'b -- 'b 'a )` needs two items of one type.
- A loop's body is step 0 in a failure.
- A true equality for types is the caller's duty. `Effect.new` doesn't check it.
- If two types are equal but can be told apart, such as 0.0 and -0.0, a result may have either one.
- Composing no steps gives `( -- )`.
- The greatest depth is part of an effect, and counts in `==`. So `dup drop` and `( 'a -- 'a )` aren't equal, though they can print alike.
- In the notation, the parentheses are optional, and `--` needs white space between it and an item. Any of Unicode's white space will do, such as a no-break space.
- A `(` at the very start and a `)` at the very end are the effect's own, unless the first and last words each have as many `(` as `)`, as in `(a,b) -- (b,a)`. With spaces inside them, they always are.
- Once that pair is left out, a word with more of one parenthesis than of the other is refused before the lookup is asked, unless the text's first word is just `(` and its last is just `)`. Only the counts matter, so `)(` is looked up. A placeholder with a parenthesis is a bad placeholder.
- Words are case-sensitive, and a `'` by itself is looked up as a type.
- In the notation, a placeholder's name has letters and digits of any script, `_` and `-`, and may have more `'` at its ends, as in `'a'`. Any other is refused, such as `'a,` or `'a'b`. `Effect.new` takes any name.
- In the notation, an output placeholder that no input has is marked with a `?` straight after its first `'`, each time that it appears, as in `( -- '?a '?a )`. It's refused without the mark, and the mark is refused on any other placeholder.
- The mark isn't part of the name, and needs a name after it. So `'?'a` is the marked form of `''a`, and `'?` is a bad placeholder. A word with a bad name is refused for that, whether or not its mark belongs.
- A printed effect has the mark on just the outputs that need it. `Effect.new`, `inputs()`, `outputs()` and an item printed by itself have no marks.
- An effect from `Effect.new` prints with the names that it was given. A name that the notation can't spell is printed as the placeholder's letter, which is its name in `inputs()` and `outputs()`.
- In an effect from `compose`, `merge` or `repeat`, a placeholder is named for the deepest input that has it, by the first step in the list to take that item. One that no input has keeps its letter.
- A routine's effect has letters, and those are its names when it's a step.
- If several placeholders would be printed with one name, the leftmost that was given it keeps it. The others add `_2`, `_3` and so on from the left, skipping any name that the effect already has. The number goes before all of the `'` that end the name, even if that's the whole name, so a second `''` is `'_2'`.
- A combined step passes on the names that it was given, and not the numbers or letters that stand in for them in print. So how steps are grouped doesn't change what's printed.
- `Effect.parse` checks the `--` first. After that, its failure is about the first wrong word from the left.
- A routine's labels are checked first, then all of its depths, and then its types. A line that can't be reached is only checked for its label names.
- Of the labels that are defined again or never defined, the one on the earliest line is blamed, and in a branch, the first such name.
- Label names are compared exactly, and any text will do. A label named `end` isn't the routine's end.
- For depths, and again for types, each line is taken once: always the earliest that's been reached and not yet taken. It hands its stack to its labels in their order, and then to the next line. The first failure that's met is given.
- Where two ways disagree, what was there first is the expected one, and the position is the deepest that can't fit. A way that goes past the last line is handed over by that line.
- A branch with no labels just goes on to the next line.
- Ways that abort or never end count toward a routine's inputs, their types and its greatest depth, and so toward its effect.
- A limit on the inputs only decides whether there's an underflow, whose count of items is from a start at the limit. It changes nothing in an accepted routine's report.
- In the stack before a line, placeholders that the inputs or the effect have keep their names. Others take the next letters, from the bottom up, afresh for each line.
- Asking about a line that the routine doesn't have is the caller's mistake, and panics.
