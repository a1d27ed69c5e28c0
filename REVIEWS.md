# Reviews

## 2027-01-08, at 5b2470a

### Bug: a printed effect doesn't read back if two placeholders want a name that ends in `'`
**Input.** NOTES.md allows a name with a `'` at its end, as in `'a'`.
```stet
drop = Effect<Kind>.parse("'x' --", Kind.from_name).named("drop")
text = "{compose([drop, drop])}"
Effect<Kind>.parse(text, Kind.from_name)
```
**The right answer** is an effect with two different placeholders as its inputs, and no outputs. Rule 8 of NOTES.md says that whatever is printed reads back, and README.md's only conditions are on how types print. It did read back before the names ticket, at b7cc6c8.

**What it did.** The text is `( 'x' 'x'_2 -- )`, which `Effect.parse` refuses: "'x'_2 isn't a placeholder, whose name is letters, digits, _ and -". Merging `'x' -- 'x'` with `'x' 'y -- 'x' 'y` prints `( 'x' 'x'_2 -- 'x' 'x'_2 )`, as does repeating their composition, and that's refused too.

### For the owner to decide
README.md or NOTES.md names each of these gaps. I tried them, and they could hurt a user.
- **An effect can't be a key any more.** A caller with `Set.of([a, b])` of two effects ran at b7cc6c8, and now doesn't compile, though the ticket says that only the printed text changes. It's an open question in NOTES.md.
- **Some names aren't printed as they were given, with no warning.** `Effect.new` with the inputs `n+1`, `first item` and `a`, and the output `n+1`, prints `( 'a_2 'b 'a -- 'a_2 )`. Two of `'junk --` print `( 'junk 'junk_2 -- )`. That's the other open question.
- **An effect that's saved as text loses its greatest depth.** `dup, times` reaches 2, but reads back as reaching 1, so a stack that's sized from it is too small.
- **A loop doesn't take a condition.** README.md says to put `flag --` before it, which counts one flag however many passes there are. So a loop whose body, `number -- number`, forgets to make the next flag is accepted as `( number flag -- number )`. The demo also ends the body with the condition, but README.md doesn't say to.

The owner has settled these already, and they work as described: `Effect.new` lets the misspelled swap `'a 'b -- 'b 'A` hand a flag to an addition; with NaN as a type, grouping decides whether steps are accepted; and `top:, body, branch top` has the effect of `repeat(body)`.

### What I tried
- A separate program that imports the package, compared with a model that I wrote in Python, on 504,000 random calls of `parse`, `new`, `compose`, `merge`, `repeat` and `check_routine`. Results were used as later steps. It compared items, depths, printed text, each line's stack and each failure's message, and read every effect back. The names included letters, suffixes, primes, other scripts and ones that can't be spelled. All 376 differences were the bug above.
- Odd notation by hand: empty text, unpaired parentheses, missing spaces, invisible characters and combining accents. Also a type that holds an effect, as a quotation does.
- Times at 250,000 and a million steps, for seven kinds of step, for wide rotations, and for a dispatch loop on a deep stack. They grew in near proportion. A million steps or lines took at most 0.7 s, and printing three million clashing names took 1.4 s.
