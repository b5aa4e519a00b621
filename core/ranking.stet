// Puts sensitivities in the order that matters to whoever shapes the board.

import sorted/numbers

// How one output moves with one measurement. The slope is per unit of the measurement.
pub data Sensitivity { measurement: Text, slope: F64, step: F64 }

// Estimates how far the output moves if the measurement goes up by one step.
pub fn Sensitivity.effect(self) -> F64 { @slope * @step }

// The size of the effect that's at `position` in a list.
pub data Influence { position: Int, size: F64 }

// Sorts by the size of the effect, largest first. A NaN goes before them all, where it's noticed.
pub fn by_influence(effects: [F64]) -> List<Influence> {
  tested claim is_permutation(result, List.filled_by(effects.size, i => Influence {
    position: i,
    size: effects[i].abs(),
  }))

  claim every i in 0..result.size {
    every j in 0..i { not (result[j].size < result[i].size) }
  }

  var ranked =
    rough_order(effects).map(position => Influence { position, size: effects[position].abs() })
  ranked.sort_with((a, b) => outweighs(a.size, b.size))
  ranked
}

// Sorting plain numbers is several times faster, so each position takes the place of its effect's
// last few bits. Equal effects stay in order, and only nearly equal ones can be out of it.
fn rough_order(effects: [F64]) -> List<Int> {
  position_bits = (u64(1) << u64(effects.size).bit_width()) - 1
  var keys = List.filled_by(effects.size, i => (~effects[i].abs().bits() & ~position_bits) | u64(i))
  numbers.sort_u64s(edit keys)
  keys.map(key => Int(key & position_bits))
}

fn outweighs(a: F64, b: F64) -> Bool { a > b or (a.is_nan() and not b.is_nan()) }
