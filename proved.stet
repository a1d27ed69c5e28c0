// Has the package's guards proved, so that no index is out of range and no sum overflows.
//
// The `must` line covers all that this file imports, and callers never load this file. In one that
// they do load, it would have each caller's release prove the guards again, which it often can't.

must only panic explicitly

import ./stackeffects { Effect }

// A function that takes a function is only covered if something here calls it.
pub fn parse_numbers(text: Str) -> Effect<Int> { Effect.parse(text, word => word.to_int()) }
