#!/bin/sh
# Releases programs from a separate project that adds the package, and runs what was released.
# Such a release proves other things than the package's own does, so it can fail by itself.
set -eu

package=$(cd "$(dirname "$0")/.." && pwd)
. "$package/test/caller.sh"

examples_left=$(grep -c '^```stet$' "$package/README.md")

# Releases the program under one of README.md's headings. The other arguments are the lines that it
# must print, which its comments must show too.
expect_example() {
  heading=$1
  shift
  sed -n "/^#* $heading\$/,/^\`\`\`\$/p" "$package/README.md" |
    sed '1,/^```stet$/d; $d' > src/main.stet
  expect_release "the example under \"$heading\"" "$@"
  sed -n 's|.*// ||p' src/main.stet | diff - "$work/printed" ||
    complain "the example under \"$heading\" doesn't print what it shows"
  examples_left=$((examples_left - 1))
}

expect_example "Getting started" \
  "( number -- number ) reaches 2" \
  "( number -- number )" \
  "( number -- number )" \
  "times (step 2) needs number at stack position 1, but finds flag"

expect_example "A loop that takes a flag" \
  "( number flag -- number )" \
  "test (step 1) needs flag at stack position 0, but finds number"

expect_example "Checking a routine" \
  "( number -- number )" \
  "[number, flag]" \
  "dup (line 0) needs 1 item, but finds 0"

[ "$examples_left" = 0 ] || complain "README.md has an example that isn't run here"

# demo/main.tests checks what the demo prints inside the package.
sed 's|^import stackeffects|import local/stackeffects|' "$package/demo/main.stet" > src/main.stet
expect_release "the demo" "$(cd "$package" && stet run demo/main.stet)"

# Writes a program that prints the greatest depth from a call. The arguments are the declaration of
# its type Kind, the value that its step `push` leaves, and the call.
write_depth_program() {
  cat > src/main.stet <<END
import local/stackeffects

$1

fn main() {
  push = stackeffects.Effect<Kind>.new([], [:known($2)]).named("push")
  Console.print("{stackeffects.$3.greatest_depth()}")
}
END
}

write_depth_program "type Kind = Int" 7 "check_routine<Kind>([:step(push)])"
expect_release "a routine of one step, with integers" 1

write_depth_program "type Kind = Text" '"a"' "check_routine<Kind>([:step(push)])"
expect_release "a routine of one step, with text" 1

# Each call has a program to itself, since a release only covers the code that's reached.
expect_two_pushes() {
  write_depth_program "$1" "$2" "compose([push, push])"
  expect_release "composing, with $1" 2
  write_depth_program "$1" "$2" "check_routine<Kind>([:step(push), :step(push)])"
  expect_release "a routine, with $1" 2
}

equal_by_id='type Kind { id: Int, label: Text }

Kind is Equal {
  fn equals(self, other: Self) -> Bool { @id == other.id }
}'

expect_two_pushes "$equal_by_id" 'Kind { id: 1, label: "a" }'
expect_two_pushes "type Kind = Set<Int>" "Set.of([1, 2])"
expect_two_pushes "type Kind = F64" "1.5"
expect_two_pushes "type Kind = number | quotation(stackeffects.Effect<Kind>)" \
  ":quotation(stackeffects.Effect.new([], [:known(:number)]))"

expect_every_call "type Kind = Int" "n"
expect_every_call "type Kind = Text" '"t{n}"'
expect_every_call "type Kind = number | flag" "if n == 1 { :number } else { :flag }"
expect_every_call "type Kind = leaf(Int) | list(Kind)" ":list(:leaf(n))"
expect_every_call "data Kind { id: Int, tags: List<Text> }" 'Kind { id: n, tags: ["a"] }'
expect_every_call "type Kind = (Int, Bool)" "(n, true)"
expect_every_call "type Kind = Item<Int>" ":known(n)"

# Two values of each of these can be equal without being identical.
expect_every_call "type Kind = F64" "F64(n) / 2.0"
expect_every_call "type Kind = List<F32>" "[F32(n)]"
expect_every_call "type Kind = Set<Int>" "Set.of([0, n])"
expect_every_call "type Kind = Map<Text, Int>" 'Map.of_pairs([("field", n)])'
expect_every_call "type Kind = Effect<Int>" "Effect.new([:known(n)], [])"
expect_every_call "type Kind = number(Int) | quotation(Effect<Kind>)" \
  ":quotation(Effect.new([], [:known(:number(n))]))"
expect_every_call "$equal_by_id

Kind is Shown {
  fn text(self) -> Text { @label }
}" 'Kind { id: n, label: "t{n}" }'

exit $status
