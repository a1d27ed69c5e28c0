// Describes what operations take from a stack and leave on it, and checks that they fit together.
//
// T is the caller's own type of types, such as a variant `number | flag`. Items are always listed
// from the bottom of the stack to its top.

pub module

part combining
part laws
part layout
part lines
part naming
part notation
part problems
part room
part routines
part terms/effects
part terms/names
part terms/notation
part terms/ways
part proofs/flat_forms
part proofs/grouping
part proofs/labels
part proofs/layouts
part proofs/loops
part proofs/mismatches
part proofs/names
part proofs/reports
part proofs/runs
part proofs/ways

import unicode
import ./depths { Depths, checked_depth }
import ./draft { Draft, Misfit, allows_something }
import ./order { Handover, list_handovers }
import ./slots { Row, Slot, can_turn, differ_only_on_top, fits, has_at, is_canonical, match_below }
import ./solver { Cell, Clash, Guess, is_flat, some_solution }
import ./stacks { Stack, Stacks }

// A placeholder stands for any type, but for the same one wherever its effect uses that name.
pub type Item<T: Owned> = known(T) | placeholder(Text)

// What one step, or a whole program, does to the top of the stack.
pub type Effect<T: Owned + Copy + Equal> {
  // The inputs and then the outputs. Each placeholder is like its own first appearance, so there's
  // only one way to store them, and `==` can compare them as they are.
  slots: List<Slot<T>>,
  depths: Depths,
  // What the first few placeholders are called, which only matters in print. The rest have letters.
  // A name may be here twice, or be one that the notation can't spell.
  names: List<Text> = [],
} where slots.size == depths.before + depths.after
  claim is_canonical(@slots)

Effect<T> is Equal {
  fn equals(self, other: Self) -> Bool { @slots == other.slots and @depths == other.depths }
}

pub fn Effect.new(inputs: [Item<T>], outputs: [Item<T>]) -> Effect<T> {
  claim result.input_count() == inputs.size and result.output_count() == outputs.size
  claim result.greatest_depth() == max(inputs.size, outputs.size)
  claim stands_for(result.slots, inputs + outputs)
  claim every at, item in inputs + outputs { is_named_as(result.slots, result.names, at, item) }
  claim if every item in inputs + outputs { can_be_spelled(item) } {
    result.printed_items() == inputs + outputs
  }

  items = inputs + outputs
  slots = slots_for(items)
  names = written_names(items, slots)
  Effect { slots, depths: Depths.of_step(inputs.size, outputs.size), names }
}

// The items that have to be on the stack. Placeholders are named a, b, c and so on, in the order
// in which they first appear.
pub fn Effect.inputs(self) -> List<Item<T>> {
  claim result.size == @input_count()
  claim every at, item in result { is_named_as(@slots, [], at, item) }

  lettered_items(@slots[..@input_count()])
}

// The items that are left in place of the inputs. Placeholders have the names that `inputs` uses.
pub fn Effect.outputs(self) -> List<Item<T>> {
  claim result.size == @output_count()
  claim every at, item in result { is_named_as(@slots, [], @input_count() + at, item) }

  var items = lettered_items(@slots)
  items.split_off(@input_count())
}

// The depth that the stack needs to have.
pub fn Effect.input_count(self) -> Size { @depths.before }

pub fn Effect.output_count(self) -> Size { @depths.after }

// How much deeper the stack is afterward. It's negative if the stack is shallower.
pub fn Effect.depth_change(self) -> Int {
  claim result == @output_count() - @input_count()

  @depths.change()
}

// The most items that are ever on a stack that starts with just the inputs.
pub fn Effect.greatest_depth(self) -> Size {
  claim result >= @input_count() and result >= @output_count()

  @depths.greatest
}
