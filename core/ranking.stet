// Puts sensitivities in the order that matters to whoever shapes the board.

import sorted/numbers

// How one output moves with one measurement. The slope is per unit of the measurement.
pub data Sensitivity { measurement: Text, slope: F64, step: F64 }

// Estimates how far the output moves if the measurement goes up by one step.
pub fn Sensitivity.effect(self) -> F64 { @slope * @step }

// Whether the effect `a` may be ranked before `b`. A NaN goes before any number, where it's
// noticed. `is_earlier` says whether `a` was chosen first, which settles a tie.
pub spec fn may_precede(a: F64, b: F64, is_earlier: Bool) -> Bool {
  if a.is_nan() {
    is_earlier or not b.is_nan()
  } else {
    a.abs() > b.abs() or (a.abs() == b.abs() and is_earlier)
  }
}

// Returns the positions of the effects, from the largest in either direction to the smallest.
pub fn by_influence(effects: [F64]) -> List<Int> {
  claim is_permutation(result, range_list(0, effects.size))
  claim every i in 0..result.size {
    every j in 0..i {
      may_precede(effects[result[j]], effects[result[i]], result[j] < result[i])
    }
  }

  var ranked = rough_order(effects)
  ranked.sort_with((a, b) => {
    (x, y) = (effects[a].abs(), effects[b].abs())
    outweighs(x, y) or (a < b and not outweighs(y, x))
  })

  ranked
}

// Sorting plain numbers is several times faster, so each position takes the place of its effect's
// last few bits. Only nearly equal effects can be out of order.
fn rough_order(effects: [F64]) -> List<Int> {
  claim is_permutation(result, range_list(0, effects.size))

  position_bits = (u64(1) << u64(effects.size).bit_width()) - 1
  var keys = List.filled_by(effects.size, i => (~effects[i].abs().bits() & ~position_bits) | u64(i))
  spec unsorted = keys
  prove every i in 0..effects.size { Int(keys[i] & position_bits) == i }
  prove keys.map(key => Int(key & position_bits)) == range_list(0, effects.size)
  numbers.sort_u64s(edit keys)
  proof permutation_map(keys, unsorted, key => Int(key & position_bits))
  keys.map(key => Int(key & position_bits))
}

fn outweighs(a: F64, b: F64) -> Bool { a > b or (a.is_nan() and not b.is_nan()) }
