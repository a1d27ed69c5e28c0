#!/bin/sh
# Releases a separate program that has a claim of its own, with each type that README.md suggests
# for one. Such a release proves many of the package's claims again, which can take minutes.
set -eu

package=$(cd "$(dirname "$0")/.." && pwd)
work=$(mktemp -d)
trap 'rm -rf "$work"' EXIT

stet new "$work/app" tool empty
cd "$work/app"
stet add "$package" local/stackeffects

# The arguments are the declaration of a type Kind, and an expression for one that's made from n.
expect_every_call() {
  cat "$package/test/every_call.stet.in" - > src/main.stet <<END

$1

fn nth(n: Int) -> Kind { $2 }

pub fn doubled(n: u8) -> Int {
  claim result >= n

  Int(n) * 2
}
END
  stet release
  test "$(out/main)" = done
}

expect_every_call "type Kind = Int" "n"
expect_every_call "type Kind = Text" '"t{n}"'
expect_every_call "type Kind = number | flag" "if n == 1 { :number } else { :flag }"
