// What a recorded run and its sweep found.

import ./errors { Error }
import ./kinks { Kink }
import ./measurements { Choice }
import ./ranking { Sensitivity }
import ./tape { Tape }

pub type Report {
  pub readonly values: Map<Text, F64>,  // Each output, just as `Program.evaluate` gives it.
  internal readonly choice: Choice,
  slopes: List<List<F64>>,         // For each output, one for each chosen measurement.
  pub readonly kinks: List<Kink>,  // In the order that the run first met them.
  pub readonly tape_bytes: Size,
  pub readonly taped_operations: Int,
}

internal fn Report.new(
  take values: Map<Text, F64>,
  take choice: Choice,
  take slopes: List<List<F64>>,
  take kinks: List<Kink>,
  tape: Tape,
) -> Report {
  Report {
    values,
    choice,
    slopes,
    kinks,
    tape_bytes: tape.size(),
    taped_operations: tape.operations,
  }
}

pub fn Report.value(self, output: Str) -> F64 fails Error {
  @values.get(output) else fail :unknown_name(output)
}

// Returns how fast the output moves with a chosen measurement, per unit of that measurement.
pub fn Report.slope(self, output: Str, measurement: Str) -> F64 fails Error {
  slopes = @slopes_of(output)
  slopes[@choice.column(measurement) else fail :not_chosen(measurement)]
}

// Returns every chosen measurement, starting with the one whose step moves the output furthest in
// either direction. Equal ones stay in the order that they were chosen.
pub fn Report.ranked(self, output: Str) -> List<Sensitivity> fails Error {
  slopes = @slopes_of(output)
  @ranked_columns(slopes).map(column => Sensitivity {
    measurement: @choice.name(column),
    slope: slopes[column],
    step: @choice.measurement(column).step,
  })
}

internal fn Report.ranked_columns(self, slopes: [F64]) -> List<Int> {
  effects = List.filled_by(slopes.size, i => slopes[i] * @choice.measurement(i).step)
  ranking.by_influence(effects).map(it => it.position)
}

internal fn Report.slopes_of(self, output: Str) -> [F64] fails Error {
  from self

  @slopes[@values.position(output) else fail :unknown_name(output)]
}
