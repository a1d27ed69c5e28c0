#!/bin/sh
# Releases programs from a separate project that adds the package, and runs what was released.
# Such a release proves other things than the package's own does, so it can fail by itself.
set -eu

package=$(cd "$(dirname "$0")/.." && pwd)
work=$(mktemp -d)
trap 'rm -rf "$work"' EXIT
status=0

stet new "$work/app" tool empty > /dev/null
cd "$work/app"
stet add "$package" local/stackeffects > "$work/log" 2>&1 || { cat "$work/log"; exit 1; }

# Releases src/main.stet. The arguments are what to call it, and then each line that it must print.
expect_release() {
  about=$1
  shift
  if ! { stet release && out/main > "$work/printed"; } > "$work/log" 2>&1; then
    echo "FAILED: $about"
    cat "$work/log"
    status=1
  elif ! printf '%s\n' "$@" | diff - "$work/printed"; then
    echo "FAILED: $about printed the wrong lines"
    status=1
  fi
}

# Prints the first program under one of README.md's headings.
readme_example() {
  sed -n "/^#* $1\$/,/^\`\`\`\$/p" "$package/README.md" | sed '1,/^```stet$/d; $d'
}

readme_example "Checking a routine" > src/main.stet
expect_release "README.md's routine" \
  "( number -- number )" \
  "[number, flag]" \
  "dup (line 0) needs 1 item, but finds 0"

readme_example "A loop that takes a flag" > src/main.stet
expect_release "README.md's loop" \
  "( number flag -- number )" \
  "test (step 1) needs flag at stack position 0, but finds number"

# Every example runs as shown: its comments are the lines that it prints.
for number in $(seq "$(grep -c '^```stet$' "$package/README.md")"); do
  awk -v wanted="$number" '/^```/ { inside = /stet/ && ++seen == wanted; next } inside' \
    "$package/README.md" > src/main.stet
  expect_release "README.md's example $number" "$(sed -n 's|.*// ||p' src/main.stet)"
done

# demo/main.tests checks what the demo prints inside the package.
sed 's|^import stackeffects|import local/stackeffects|' "$package/demo/main.stet" > src/main.stet
expect_release "the demo" "$(cd "$package" && stet run demo/main.stet)"

# Writes a program that prints the greatest depth from a call. The arguments are the declaration of
# its type Kind, the value that its step `push` leaves, and the call.
write_depth_program() {
  cat > src/main.stet <<END
import local/stackeffects

$1

fn main() {
  push = stackeffects.Effect<Kind>.new([], [:known($2)]).named("push")
  Console.print("{stackeffects.$3.greatest_depth()}")
}
END
}

write_depth_program "type Kind = Int" 7 "check_routine<Kind>([:step(push)])"
expect_release "a routine of one step, with integers" 1

write_depth_program "type Kind = Text" '"a"' "check_routine<Kind>([:step(push)])"
expect_release "a routine of one step, with text" 1

# Each call has a program to itself, since a release only covers the code that's reached.
expect_two_pushes() {
  write_depth_program "$1" "$2" "compose([push, push])"
  expect_release "composing, with $1" 2
  write_depth_program "$1" "$2" "check_routine<Kind>([:step(push), :step(push)])"
  expect_release "a routine, with $1" 2
}

equal_by_id='type Kind { id: Int, label: Text }

Kind is Equal {
  fn equals(self, other: Self) -> Bool { @id == other.id }
}'

expect_two_pushes "$equal_by_id" 'Kind { id: 1, label: "a" }'
expect_two_pushes "type Kind = Set<Int>" "Set.of([1, 2])"
expect_two_pushes "type Kind = F64" "1.5"
expect_two_pushes "type Kind = number | quotation(stackeffects.Effect<Kind>)" \
  ":quotation(stackeffects.Effect.new([], [:known(:number)]))"

# The arguments are the declaration of a type Kind, and an expression for one that's made from n.
expect_every_call() {
  cp "$package/test/every_call.stet.in" src/main.stet
  printf '\n%s\n\nfn nth(n: Int) -> Kind { %s }\n' "$1" "$2" >> src/main.stet
  expect_release "every call, with $1" done
}

expect_every_call "type Kind = Int" "n"
expect_every_call "type Kind = Text" '"t{n}"'
expect_every_call "type Kind = number | flag" "if n == 1 { :number } else { :flag }"
expect_every_call "type Kind = leaf(Int) | list(Kind)" ":list(:leaf(n))"
expect_every_call "data Kind { id: Int, tags: List<Text> }" 'Kind { id: n, tags: ["a"] }'
expect_every_call "type Kind = (Int, Bool)" "(n, true)"
expect_every_call "type Kind = Item<Int>" ":known(n)"

# Two values of each of these can be equal without being identical.
expect_every_call "type Kind = F64" "F64(n) / 2.0"
expect_every_call "type Kind = List<F32>" "[F32(n)]"
expect_every_call "type Kind = Set<Int>" "Set.of([0, n])"
expect_every_call "type Kind = Map<Text, Int>" 'Map.of_pairs([("field", n)])'
expect_every_call "type Kind = Effect<Int>" "Effect.new([:known(n)], [])"
expect_every_call "type Kind = number(Int) | quotation(Effect<Kind>)" \
  ":quotation(Effect.new([], [:known(:number(n))]))"
expect_every_call "$equal_by_id

Kind is Shown {
  fn text(self) -> Text { @label }
}" 'Kind { id: n, label: "t{n}" }'

exit $status
