// Has the package's guards proved, so that no index is out of range and no sum overflows.
//
// The `must` line covers all that this file imports, and callers never load this file. In one that
// they do load, it would have each caller's release prove the guards again, which it often can't.
//
// For the same reason, a function with a `proved require` is `internal` or private, and never
// `pub`, even in a module that callers can't import. A caller's release proves each one that's on
// a `pub` function, along with the claims that it rests on, for the caller's own type.

must only panic explicitly

import ./stackeffects { Effect }

// A function that takes a function is only covered if something here calls it.
pub fn parse_numbers(text: Str) -> Effect<Int> { Effect.parse(text, word => word.to_int()) }
