// What a recorded run and its sweep found.

import ./errors { Error }
import ./kinks { Kink }
import ./tape { Tape }

pub type Report {
  pub readonly values: Map<Text, F64>,  // Each output, just as `Program.evaluate` gives it.
  slopes: Map<Text, Map<Text, F64>>,
  pub readonly kinks: List<Kink>,  // In the order that the run first met them.
  pub readonly tape_bytes: Size,
  pub readonly taped_operations: Int,
}

internal fn Report.new(
  take values: Map<Text, F64>,
  take slopes: Map<Text, Map<Text, F64>>,
  take kinks: List<Kink>,
  tape: Tape,
) -> Report {
  Report { values, slopes, kinks, tape_bytes: tape.size(), taped_operations: tape.operations }
}

pub fn Report.value(self, output: Str) -> F64 fails Error {
  @values.get(output) else fail :unknown_name(output)
}

// Returns how fast the output moves with a chosen measurement, per unit of that measurement.
pub fn Report.slope(self, output: Str, measurement: Str) -> F64 fails Error {
  slopes = @slopes.get(output) else fail :unknown_name(output)
  slopes.get(measurement) else fail :not_chosen(measurement)
}
