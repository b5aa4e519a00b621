// What a recorded run and its sweep found.

import ./errors { Error }
import ./kinks { Kink }
import ./ranking { Sensitivity }
import ./tape { Tape }

pub type Report {
  pub readonly values: Map<Text, F64>,  // Each output, just as `Program.evaluate` gives it.
  columns: Map<Text, Int>,              // Where each chosen measurement is in an output's list.
  by_output: Map<Text, List<Sensitivity>>,
  pub readonly kinks: List<Kink>,  // In the order that the run first met them.
  pub readonly tape_bytes: Size,
  pub readonly taped_operations: Int,
}

internal fn Report.new(
  take values: Map<Text, F64>,
  chosen: [Text],
  take by_output: Map<Text, List<Sensitivity>>,
  take kinks: List<Kink>,
  tape: Tape,
) -> Report {
  var columns = Map<Text, Int>()
  for column, name in chosen { columns[name] = column }
  Report {
    values,
    columns,
    by_output,
    kinks,
    tape_bytes: tape.size(),
    taped_operations: tape.operations,
  }
}

pub fn Report.value(self, output: Str) -> F64 fails Error {
  @values.get(output) else fail :unknown_name(output)
}

// Returns how fast the output moves with a chosen measurement, per unit of that measurement.
pub fn Report.slope(self, output: Str, measurement: Str) -> F64 fails Error {
  sensitivities = @sensitivities(output)
  sensitivities[@columns.get(measurement) else fail :not_chosen(measurement)].slope
}

// Returns every chosen measurement, starting with the one whose step moves the output furthest in
// either direction. Equal ones stay in the order that they were chosen.
pub fn Report.ranked(self, output: Str) -> List<Sensitivity> fails Error {
  ranking.by_influence(@sensitivities(output))
}

fn Report.sensitivities(self, output: Str) -> [Sensitivity] fails Error {
  @by_output.get(output) else fail :unknown_name(output)
}
