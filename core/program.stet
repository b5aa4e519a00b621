// A finished program, with the current values of its measurements.

import ./bytecode { Bytecode, Register }
import ./errors { Error }
import ./machine
import ./recorder { Recorder }
import ./report { Report }

pub type Program {
  internal code: Bytecode = Bytecode {},
  internal measurements: Map<Text, Register> = Map(),
  internal outputs: Map<Text, Register> = Map(),
}

// Returns the names of the measurements, in the order that they were declared.
pub fn Program.measurement_names(self) -> List<Text> { @measurements.keys() }

// Returns a measurement's current value.
pub fn Program.get(self, name: Str) -> F64 fails Error { @code.registers[@register_of(name)] }

// Changes a measurement for later runs.
pub fn Program.set(edit self, name: Str, value: F64) fails Error {
  register = @register_of(name)
  if not value.is_finite() { fail :not_finite(name) }
  @code.registers[register] = value
}

// Runs the program, and returns each output by its name.
pub fn Program.evaluate(self) -> Map<Text, F64> fails Error {
  var nobody = machine.Nobody {}
  @read_outputs(machine.run(@code, edit nobody))
}

// Runs the program while recording a tape, and then sweeps it to find how each chosen measurement
// affects each output. The fewer that are chosen, the smaller the tape.
pub fn Program.differentiate(self, chosen: [Str]) -> Report fails Error {
  var sources = Map<Text, Register>()
  for name in chosen { sources[name] = @register_of(name) }

  var recorder = Recorder(@code, sources.values())
  values = @read_outputs(machine.run(@code, edit recorder))
  rows = recorder.tape.slopes(@code, @outputs.values(), sources.values())

  var slopes = Map<Text, Map<Text, F64>>()
  for row, output in @outputs.keys() {
    edit found = slopes.get_or_insert(output, Map())
    for column, name in sources.keys() { found[name] = rows[row][column] }
  }

  Report(values, slopes, recorder.kinks.list(@code), recorder.tape)
}

fn Program.register_of(self, name: Str) -> Register fails Error {
  @measurements.get(name) else fail :unknown_name(name)
}

fn Program.read_outputs(self, registers: [F64]) -> Map<Text, F64> fails Error {
  var values = Map<Text, F64>()
  for name, register in @outputs {
    // The logarithm of -1 is no number, yet its slope would look like an ordinary one.
    if not registers[register].is_finite() { fail :not_finite(name) }
    values[name] = registers[register]
  }

  values
}
