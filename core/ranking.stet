// Puts sensitivities in the order that matters to whoever shapes the board.

// How one output moves with one measurement. The slope is per unit of the measurement.
pub data Sensitivity { measurement: Text, slope: F64, step: F64 }

// Estimates how far the output moves if the measurement goes up by one step.
pub fn Sensitivity.effect(self) -> F64 { @slope * @step }

// Sorts by the size of the effect, largest first. A NaN goes before them all, where it's noticed.
pub fn by_influence(sensitivities: [Sensitivity]) -> List<Sensitivity> {
  claim is_permutation(result, sensitivities)
  claim every i in 0..result.size {
    every j in 0..i { not (result[j].effect().abs() < result[i].effect().abs()) }
  }

  var ranked = copy sensitivities
  ranked.sort_with((a, b) => outweighs(a.effect().abs(), b.effect().abs()))
  ranked
}

fn outweighs(a: F64, b: F64) -> Bool { a > b or (a.is_nan() and not b.is_nan()) }
