#!/bin/sh
# Releases a separate program that has a claim of its own, with each type that README.md suggests
# for one. Such a release proves many of the package's claims again, which can take minutes.
set -eu

package=$(cd "$(dirname "$0")/.." && pwd)
. "$package/test/caller.sh"

own_claim='pub fn doubled(n: u8) -> Int {
  claim result >= n

  Int(n) * 2
}'

expect_every_call "type Kind = Int" "n" "$own_claim"
expect_every_call "type Kind = Text" '"t{n}"' "$own_claim"
expect_every_call "type Kind = number | flag" "if n == 1 { :number } else { :flag }" "$own_claim"

exit $status
