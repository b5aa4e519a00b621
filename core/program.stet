// A finished program, with the current values of its measurements.

import ./advice { Goal, Suggestion }
import ./batch { GaveUp }
import ./bytecode { Bytecode, Register }
import ./errors { Error }
import ./machine { Run }
import ./measurements { Choice, Measurement, Measurements }
import ./recorder { Recorder }
import ./report { Report }
import ./variants { Change }

pub type Program {
  internal code: Bytecode = Bytecode {},
  internal measurements: Measurements = Frozen.of(Map()),
  internal outputs: Map<Text, Register> = Map(),
}

// Returns the names of the measurements, in the order that they were declared.
pub fn Program.measurement_names(self) -> List<Text> { @measurements.keys() }

// Returns a measurement's current value.
pub fn Program.get(self, name: Str) -> F64 fails Error {
  @code.registers[@measurement(name).register]
}

// Changes a measurement for later runs.
pub fn Program.set(edit self, name: Str, value: F64) fails Error {
  register = @measurement(name).register
  if not value.is_finite() { fail :not_finite(name) }
  @code.registers[register] = value
}

// Runs the program, and returns each output by its name.
pub fn Program.evaluate(self) -> Map<Text, F64> fails Error {
  var run = Run(@code)
  run.finish(@code)
  @read_outputs(run.registers)
}

// Runs the program while recording a tape, and then sweeps it to find how each chosen measurement
// affects each output. The fewer that are chosen, the smaller the tape.
pub fn Program.differentiate(self, chosen: [Str]) -> Report fails Error {
  claim if succeeds {
    every name: Text { result.choice.has(name) == chosen.has(name) }
  }

  @differentiate_by(Choice.of(@measurements, chosen))
}

// Differentiates with every measurement chosen.
pub fn Program.differentiate_all(self) -> Report fails Error {
  claim if succeeds {
    every name: Text { result.choice.has(name) == @measurements.has(name) }
  }

  @differentiate_by(Choice.all(@measurements))
}

fn Program.differentiate_by(self, take choice: Choice) -> Report fails Error {
  claim if succeeds { identical(result.choice, old choice) }

  // Only the sweep of a batch notices a slope that isn't finite, so that needs an output.
  sources = choice.registers()
  (values, slopes, recorder) = @record_and_sweep(
    sources,
    uses_batches: not @outputs.is_empty(),
  ) catch GaveUp(_) {
    @record_and_sweep(sources, uses_batches: false) catch GaveUp(_) {
      panic("only batches give up")
    }
  }

  Report(values, choice, slopes, recorder.kinks.list(@code), recorder.tape)
}

fn Program.record_and_sweep(
  self,
  sources: [Register],
  uses_batches: Bool,
) -> (Map<Text, F64>, List<List<F64>>, Recorder) fails Error | GaveUp {
  var recorder = Recorder(@code, sources)
  values = @read_outputs(recorder.run(@code, uses_batches))
  slopes = recorder.tape.slopes(@code, @outputs.values(), sources)
  (values, slopes, recorder)
}

// Returns changes of one step, up or down, that meet the goal, with the largest gain first. It
// tries the report's measurements in order of influence, and skips those whose slopes rule them
// out. The tries share whatever work their changes don't reach.
pub fn Program.suggest(self, report: Report, goal: Goal) -> List<Suggestion> fails Error {
  advice.suggest(self, report, goal)
}

// Runs the program once for itself and for each of the changes, and returns the outputs. A change's
// are none if that couldn't be done, and it has to be tried alone.
internal fn Program.evaluate_with(self, changes: [(Str, F64)]) -> (Map<Text, F64>, List<List<F64>?>)
    fails Error {
  var valid = List<Change>(), positions = List<Int>()
  for position, (name, amount) in changes {
    register = @measurements.get(name)?.register else continue
    value = @code.registers[register] + amount
    if value.is_finite() {
      valid.push(Change { register, value })
      positions.push(position)
    }
  }

  (registers, finished) = variants.run(@code, valid)
  var results = List<List<F64>?>.filled(changes.size, none)
  for variant in finished {
    values = @outputs.map((_, register) => variant.run.registers[register])
    if values.all(value => value.is_finite()) { results[positions[variant.number]] = values }
  }

  (@read_outputs(registers), results)
}

fn Program.measurement(self, name: Str) -> Measurement fails Error {
  @measurements.get(name) else fail :unknown_name(name)
}

fn Program.read_outputs(self, registers: [F64]) -> Map<Text, F64> fails Error {
  var values = Map<Text, F64>()
  for name, register in @outputs {
    // The logarithm of -1 is no number, yet its slope would look like an ordinary one.
    if not registers[register].is_finite() { fail :not_finite(name) }
    values[name] = registers[register]
  }

  values
}
