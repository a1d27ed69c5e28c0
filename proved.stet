// Has the package's guards proved, so that no index is out of range and no sum overflows.
//
// The `must` line covers all that this file imports, and callers never load this file. In one that
// they do load, it would have each caller's release prove the guards again, which it often can't.
//
// For the same reason, a function with a `proved require` is `internal` or private, and never
// `pub`, even in a module that callers can't import. A caller's release proves each one that's on
// a `pub` function, along with the claims that it rests on, for the caller's own type.

must only panic explicitly

import ./stackeffects { Effect, Item, Line, Report, Step, check_routine, compose, merge, repeat }

pub type Kind = number | flag

// Generic code is only proved with the types that it's called with here.
pub fn call_with_int(call: Call<Int>) { make_call(call, word => word.to_int()) }

pub fn call_with_text(call: Call<Text>) { make_call(call, word => some(Text(word))) }

pub fn call_with_variant(call: Call<Kind>) { make_call(call, Kind.from_name) }

// Anything that a caller can ask of the package, with any arguments. A new call belongs here too.
pub type Call<T: Owned + Copy + Equal> =
  | new(List<Item<T>>, List<Item<T>>)
  | parse(Text)
  | named(Effect<T>, Text)
  | compare(Effect<T>, Effect<T>)
  | read_effect(Effect<T>)
  | compose(List<Step<T>>)
  | merge(List<Step<T>>)
  | repeat(Step<T>)
  | check_routine(List<Line<T>>, Size?)
  | read_report(Report<T>)

fn make_call<T: Owned + Copy + Equal + Shown>(call: Call<T>, type_named: fn(Str) -> T?) {
  match call {
    :new(inputs, outputs) => _ = Effect.new(inputs, outputs)
    :parse(text) => _ = Effect.parse(text, type_named)
    :named(effect, name) => _ = effect.named(name)
    :compare(first, second) => _ = first == second
    :read_effect(effect) => {
      _ = (effect.inputs(), effect.outputs(), "{effect}")
      _ = (effect.input_count(), effect.output_count())
      _ = (effect.depth_change(), effect.greatest_depth())
    }
    :compose(steps) => _ = compose(steps)
    :merge(branches) => _ = merge(branches)
    :repeat(body) => _ = repeat(body)
    // A routine's failures include all those that hold a type, so they're the ones to print.
    :check_routine(lines, max_inputs) => _ = check_routine(lines, max_inputs) catch e { _ = "{e}" }
    :read_report(report) => {
      _ = (report.inputs(), report.input_count(), report.greatest_depth(), report.effect())
      for line in 0..report.line_count() { _ = report.stack_before(line) }
    }
  }
}
