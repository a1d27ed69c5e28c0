# Notes

## Rules that must always hold
1. Steps that are accepted really fit together, and the effect that I get describes just the stacks that they can take and leave. Steps that fit are never refused.
2. How I group my steps makes no difference to their effect.
3. An effect that I wrote in the notation prints with my names for its placeholders. They make no difference to anything but printed text, and a name in one step has nothing to do with the same name in another.
4. Whichever way an accepted program goes, the stack has the same depth and types after a branch or a loop, and each line of a routine finds the stack that's reported for it.
5. With the inputs that are reported, the stack never runs out, and never grows past the greatest depth.
6. A mismatch names the first step that doesn't fit, the stack position, and the two types. In a routine, that's the first in the order in which its lines are taken.
7. In an effect read from the notation, every output is a type that I named, has the type of one of the inputs, or is one that I marked.
8. Whatever effect I print reads back with the same inputs and outputs, under README.md's conditions on how types print.
9. A routine that only writes out a sequence, a choice or a loop has the effect that composing, merging or repeating gives, or both are refused.
10. A separate program can be released with any of the package's calls, and any type that README.md allows, without my trusting the package or writing any proofs.
11. No index is ever out of range.

## Other rules
These are the ones that neither SPEC.md nor README.md gives.

### Combining steps
- Composing no steps gives `( -- )`.
- `merge` checks every branch's change in depth before it checks any types.
- A branch that reaches less far down than another leaves the deeper items as they were, so the other branch can't change their types.
- In a mismatch, a placeholder is expected to keep the type of the deepest item that it meets.
- A loop's body is step 0 in a failure.
- If two types are equal but can be told apart, such as 0.0 and -0.0, a result may have either one.

### Reading the notation
- `--` needs white space between it and an item. Any of Unicode's white space will do, such as a no-break space.
- Words are case-sensitive, and a `'` by itself is looked up as a type.
- A `(` at the very start and a `)` at the very end are the effect's own, unless the first and last words each have as many `(` as `)`, as in `(a,b) -- (b,a)`. A type's parentheses are checked once that pair is left out, and before the lookup is asked. Only their counts matter, so `)(` is looked up.
- A placeholder's name has letters and digits of any script, `_` and `-`, and may have more `'` at its ends, as in `'a'`. Any other is a bad placeholder, such as `'a,`, `'a)` or `'a'b`.
- The mark comes straight after the first `'`, and needs a name after it. So `'?'a` is the marked form of `''a`, and `'?` is a bad placeholder.
- `Effect.parse` checks the `--` first. After that, its failure is about the first wrong word from the left. A word with a bad name is refused for that, whether or not its mark belongs.

### Printing
- `inputs()`, `outputs()` and an item printed by itself have no marks.
- Placeholders that would have one name are numbered from the left, skipping any name that the effect already has. A name that's all `'` has its number before them all, so a second `''` is `'_2'`.
- A combined step passes on the names that it was given, and not the numbers or letters that stand in for them in print.

### Routines
- Label names are compared exactly, and a label named `end` isn't the routine's end.
- A branch with no labels just goes on to the next line.
- For depths, and again for types, each line is taken once: always the earliest that's been reached and not yet taken. It hands its stack to its labels in their order, and then to the next line, which for the last line is the end. The first failure that's met is given.
- Ways that abort or never end count toward the types of a routine's inputs, and so toward its effect.
- In the stack before a line, placeholders that neither the inputs nor the effect have take the next letters, from the bottom up, afresh for each line.
- Asking about a line that the routine doesn't have is the caller's mistake, and panics.
