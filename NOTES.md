# Notes

## Open questions about the spec
- **May an output have a placeholder that no input has,** as in `( -- 'a )`? It may. It stands for an item that takes whichever one type later steps need, such as a null. So a misspelled placeholder in the outputs isn't refused, and `-- flag`, `'item -- 'itme`, `number --` is accepted. The alternative is for `Effect.parse` to refuse such an output unless it's specially marked.
- **Must a loop body leave the same types that it found?** It must, since the loop may run any number of times, or none. So a loop of `( 'a 'b -- 'b 'a )` needs two items of one type. The alternative is to accept any body that can follow itself, and report some outputs as unknown.
- **Is the greatest depth part of an effect?** It is. `dup drop` and `( 'a -- 'a )` take and leave the same items, but aren't equal, though they print alike. The alternative is for `==` to ignore it, and then one equal step could need more room than another.
- **Should a type that doesn't equal itself be refused,** such as one that holds a NaN? It isn't, and grouping can then change whether steps are accepted. The alternative is for `Effect.new` to panic.

## Rules that must always hold
1. Steps that are accepted really fit together, and the effect that I get describes just the stacks that they can take and leave. Steps that fit are never refused.
2. How I group my steps makes no difference to their effect.
3. What I call my placeholders makes no difference, and a name in one step has nothing to do with the same name in another.
4. After a branch or a loop, the stack has the same depth and types whichever way the program went.
5. With the inputs that are reported, the stack never runs out, and never grows past the greatest depth.
6. A mismatch names the first step that doesn't fit, the stack position, and the two types.

## Other rules
- If a step has several items that don't fit, the mismatch is about the deepest of its inputs, or if those fit, the deepest item that it leaves. A placeholder is expected to keep the type of the deepest item that it meets.
- `merge` checks every branch's change in depth, against the first branch's, before it checks any types.
- A branch that reaches less far down than another leaves the deeper items as they were, so the other branch can't change their types.
- A loop's body is step 0 in a failure.
- If two types are equal but can be told apart, such as 0.0 and -0.0, a result may have either one.
- Composing no steps gives `( -- )`.
- A printed effect doesn't show its greatest depth, so one that's read back is only as deep as its inputs or its outputs.
- In the notation, the parentheses are optional, and `--` needs white space between it and an item. Any of Unicode's white space will do, such as a no-break space.
- A `(` at the very start and a `)` at the very end are the effect's own, unless the first and last words each have as many `(` as `)`, as in `(a,b) -- (b,a)`. With spaces inside them, they always are.
- Words are case-sensitive, and a `'` by itself is looked up as a type.
- In the notation, a placeholder's name has letters and digits of any script, `_` and `-`, and may have more `'` at its ends, as in `'a'`. Any other is refused, such as `'a,` or `'a'b`. `Effect.new` takes any name.
