# Reviews

## 2027-01-08, at 5b2470a

### Bug: a printed effect doesn't read back if two placeholders want a name that ends in `'`
**Input.** NOTES.md allows a name with a `'` at its end, as in `'a'`.
```stet
drop = Effect<Kind>.parse("'x' --", Kind.from_name).named("drop")
text = "{compose([drop, drop])}"
Effect<Kind>.parse(text, Kind.from_name)
```
**The right answer** is an effect with two different placeholders as its inputs, and no outputs. Rule 8 of NOTES.md says that whatever is printed reads back, and README.md's only conditions are on how types print. It did read back before the names ticket, at b7cc6c8.

**What it did.** The text is `( 'x' 'x'_2 -- )`, which `Effect.parse` refuses: "'x'_2 isn't a placeholder, whose name is letters, digits, _ and -". Merging `'x' -- 'x'` with `'x' 'y -- 'x' 'y` prints `( 'x' 'x'_2 -- 'x' 'x'_2 )`, as does repeating their composition, and that's refused too.

### For the owner to decide
README.md or NOTES.md names each of these gaps. I tried them, and they could hurt a user.
- **An effect can't be a key any more.** A caller with `Set.of([a, b])` of two effects ran at b7cc6c8, and now doesn't compile, though the ticket says that only the printed text changes. It's an open question in NOTES.md.
- **Some names aren't printed as they were given, with no warning.** `Effect.new` with the inputs `n+1`, `first item` and `a`, and the output `n+1`, prints `( 'a_2 'b 'a -- 'a_2 )`. Two of `'junk --` print `( 'junk 'junk_2 -- )`. That's the other open question.
- **An effect that's saved as text loses its greatest depth.** `dup, times` reaches 2, but reads back as reaching 1, so a stack that's sized from it is too small.
- **A loop doesn't take a condition.** README.md says to put `flag --` before it, which counts one flag however many passes there are. So a loop whose body, `number -- number`, forgets to make the next flag is accepted as `( number flag -- number )`. The demo also ends the body with the condition, but README.md doesn't say to.

The owner has settled these already, and they work as described: `Effect.new` lets the misspelled swap `'a 'b -- 'b 'A` hand a flag to an addition; with NaN as a type, grouping decides whether steps are accepted; and `top:, body, branch top` has the effect of `repeat(body)`.

### What I tried
- A separate program that imports the package, compared with a model that I wrote in Python, on 504,000 random calls of `parse`, `new`, `compose`, `merge`, `repeat` and `check_routine`. Results were used as later steps. It compared items, depths, printed text, each line's stack and each failure's message, and read every effect back. The names included letters, suffixes, primes, other scripts and ones that can't be spelled. All 376 differences were the bug above.
- Odd notation by hand: empty text, unpaired parentheses, missing spaces, invisible characters and combining accents. Also a type that holds an effect, as a quotation does.
- Times at 250,000 and a million steps, for seven kinds of step, for wide rotations, and for a dispatch loop on a deep stack. They grew in near proportion. A million steps or lines took at most 0.7 s, and printing three million clashing names took 1.4 s.

## 2027-01-08, a second review, at ea1716f

### Bug: a program that imports the package and calls `check_routine` can't be released
**Input.** Make a project with `stet new app tool`, and empty its src/ and test/. Run `stet add PATH_TO_THIS_FOLDER local/stackeffects` there, save README.md's example from "Checking a routine" as src/main.stet, and run `stet release`.

**The right answer** is a released program, as README.md's first example gives. SPEC.md asks for a package that other programs import, and `stet release` is how they ship.

**What it did.** It ends with "FAILED: 33 errors. Nothing was built." All of them are in this package. The first is:
```
deps/local.stackeffects/layout.stet:77:11: error: unproved: This index may be out of range, and
`must only panic explicitly` covers it. This is in package `local/stackeffects`. Its author needs
to fix it.
```
A routine of one step fails too, with Int, Text or a variant as its type, and so does the demo once it's a project of its own. I found no way around it: `--thorough`, `--fresh`, `stet prove deps` and a `must only panic explicitly` in the caller don't help. It also fails at b7cc6c8.

In that same caller, `stet run` and `stet build` give the right answers, and `stet prove` passes. `stet release` passes in this folder, for the package and for the demo. I didn't work out whether the package or the toolchain is at fault, here or in the next bug.

### Bug: with some allowed types, a program that only calls `compose` can't be released either
**Input.** The same steps, with this as src/main.stet:
```stet
import local/stackeffects { Effect, compose }

type K { id: Int, label: Text }

K is Equal {
  fn equals(self, other: Self) -> Bool { @id == other.id }
}

fn main() {
  s = Effect<K>.new([], [:known(K { id: 1, label: "a" })]).named("push")
  Console.print("{compose([s, s]).greatest_depth()}")
}
```
**The right answer** is a released program that prints 2, as `stet run` does. README.md allows any type that can be copied and compared, so long as its `==` is a true equality, and this one is.

**What it did.** It ends with "FAILED: 13 errors. Nothing was built.", and again they're all in this package. Other types are refused, after half a minute to a minute, because the package's claims aren't proved for them: 4 claims for `Set<Int>`, 10 for `type K = number | quotation(Effect<K>)`, and 5 for F64 with no NaN in the program. Text, Int, a `data` record, and other variants, including recursive ones, are released.

### For the owner to decide
These follow rules in README.md or NOTES.md, but could hurt a user.
- **Types can lose their parentheses, with no warning.** If the lookup takes any word as a type, `(0,1] -- [0,1)` is read as `( 0,1] -- [0,1 )`. And `( a -- b`, whose `)` was forgotten, gets `(` as a second input.
- **A null can only have one type across a routine's ways.** README.md says that it fits whichever type is needed of it. But `-- '?a, branch x, number --, return, x:, flag --` is refused with "needs flag at stack position 0, but finds number", though neither way uses it as both.

### What I tried
I looked at the package from a caller's project, where the first review had compared answers with a model. Apart from the releases above, I found nothing new.
- Fifteen kinds of type, including optionals, sets, trees, Items, Steps and one with its own `equals`, through all four checks. The failures could be told apart by type and had the right types in them. README.md's examples print what it says, and its key for a Set works.
- Every Unicode character in a name from `Effect.new`, alone and at the start, middle and end, printed and read back, with and without a clash. The only failure was the first review's `'x'`, which is still open.
- 300,000 random nestings of sequences, if-else and loops tested at the top or the bottom, each against its flat routine. Both forms had equal effects (119,638 of them), or both were refused.
- `stack_before` for 100,000 lines that each find one item, with the largest `max_inputs`. That took 0.02 s if the routine leaves 10 items, and 4.7 s if it leaves 10,000, which is the cost that README.md gives.
