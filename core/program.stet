// A finished program, with the current values of its measurements.

import ./advice { Goal, Suggestion }
import ./bytecode { Bytecode, Register }
import ./dependence { History, live_operations, live_ties }
import ./errors { Error }
import ./kinks { Kink, reports_ties }
import ./machine { Run }
import ./meaning { code_registers_are_ignored, ends_with, is_whole_run, runs_end_one_way }
import ./measurements { Choice, Measurement, Measurements }
import ./pass_counter { PassCounter }
import ./planning { Plan }
import ./recorder { Recorder }
import ./report { Report }
import ./request { Request }
import ./tipping
import ./variants { Change }

pub type Program {
  internal code: Bytecode = Bytecode {},
  internal measurements: Measurements = Frozen.of(Map()),
  internal outputs: Map<Text, Register> = Map(),
}

// Returns the names of the measurements, in the order that they were declared.
pub fn Program.measurement_names(self) -> List<Text> { @measurements.keys() }

// Returns a measurement's current value.
pub fn Program.get(self, name: Str) -> F64 fails Error {
  @code.registers[@measurement(name).register]
}

// Changes a measurement for later runs.
pub fn Program.set(edit self, name: Str, value: F64) fails Error {
  claim succeeds == ((old self).with_value(name, value) is not none)
  claim identical(self, (old self).with_value(name, value) else old self)

  register = @measurement(name).register
  if not value.is_finite() { fail :not_finite(name) }
  @code.registers[register] = value
}

// The program with one measurement changed, and nothing else.
internal spec fn Program.with_value(self, name: Str, value: F64) -> Program? {
  register = (try @measurements.get(name)).register
  if not value.is_finite() or register >= @code.registers.size { return none }
  Program {
    ..self,
    code: Bytecode { ..@code, registers: @code.registers.with_item_at(register, value) },
  }
}

internal spec fn Program.with_change(self, name: Str, amount: F64) -> Program? {
  @with_value(name, (try @code.registers.get((try @measurements.get(name)).register)) + amount)
}

// Whether the program is meant to halt with these outputs, all of which are finite.
internal spec fn Program.gives(self, values: [F64]) -> Bool {
  opaque

  values.all(value => value.is_finite()) and any last: List<F64> {
    ends_with(@code, @code.registers, last) and identical(values, @outputs_in(last))
  }
}

// Whether `evaluate` is meant to succeed.
spec fn Program.can_run(self) -> Bool {
  any values: List<F64> { @gives(values) }
}

spec fn Program.outputs_in(self, registers: [F64]) -> [F64] {
  @outputs.values().map(register => registers.get(register) else F64.nan())
}

// Runs the program, and returns each output by its name.
pub fn Program.evaluate(self) -> Map<Text, F64> fails Error {
  claim if succeeds { result.keys() == @outputs.keys() and @gives(result.values()) }
  claim every values: List<F64> {
    if @gives(values) { succeeds and identical(result.values(), values) }
  }

  var run = Run(@code), counter = PassCounter()
  run.finish(@code, edit counter) catch e {
    prove every last: List<F64> { not ends_with(@code, @code.registers, last) } by {
      runs_end_one_way(@code, @code.registers, last, last)
    }

    fail e
  }

  prove every last: List<F64> {
    if ends_with(@code, @code.registers, last) { identical(last, run.registers) }
  } by {
    runs_end_one_way(@code, @code.registers, last, run.registers)
  }

  @read_outputs(run.registers)
}

// Evaluates the program, but returns none once its loops have made more passes than the limit.
internal fn Program.evaluate_within(self, limit: Int) -> Map<Text, F64>? fails Error {
  claim if succeeds and result is some(values) {
    values.keys() == @outputs.keys() and @gives(values.values())
  }

  var run = Run(@code), counter = PassCounter(limit)
  run.finish(@code, edit counter)
  if counter.has_had_enough() { none } else { @read_outputs(run.registers) }
}

// Runs the program while recording a tape, and then sweeps it to find how each chosen measurement
// affects each output. The fewer that are chosen, the smaller the tape.
pub fn Program.differentiate(self, chosen: [Str]) -> Report fails Error {
  claim if succeeds {
    every name: Text { result.choice.has(name) == chosen.has(name) }
  }

  claim if succeeds and Choice.of(@measurements, chosen) returns choice {
    identical(result.choice, choice)
  }

  claim if @code.kernels.is_empty() and succeeds { @is_told_by(result) }

  // Recording makes no run fail, and changes no value.
  claim if @code.kernels.is_empty() and @can_run() {
    succeeds == chosen.all(name => @measurements.has(name))
  }

  claim if @code.kernels.is_empty() and succeeds and @evaluate() returns values {
    values.keys() == result.values.keys() and identical(values.values(), result.values.values())
  }

  @differentiate_by(Choice.of(@measurements, chosen))
}

// Differentiates with every measurement chosen.
pub fn Program.differentiate_all(self) -> Report fails Error {
  claim if succeeds {
    every name: Text { result.choice.has(name) == @measurements.has(name) }
  }

  claim if succeeds { identical(result.choice, Choice.all(@measurements)) }
  claim if @code.kernels.is_empty() and succeeds { @is_told_by(result) }
  claim if @code.kernels.is_empty() and @can_run() { succeeds }

  @differentiate_by(Choice.all(@measurements))
}

fn Program.differentiate_by(self, take choice: Choice) -> Report fails Error {
  claim if succeeds { identical(result.choice, old choice) }
  claim if @code.kernels.is_empty() and succeeds { @is_told_by(result) }
  claim if @code.kernels.is_empty() and @can_run() { succeeds }

  sources = choice.registers()
  RecordedRun { registers, recorder, kinks, could_tip } = @record(sources)
  values = @read_outputs(registers)
  slopes = recorder.tape.slopes(@code, @outputs.values(), sources)
  Report(values, choice, slopes, kinks, could_tip, recorder.tape)
}

// A run whose tape is yet to be swept.
internal data RecordedRun {
  registers: List<F64>,  // As the run left them.
  recorder: Recorder,
  kinks: List<Kink>,
  could_tip: List<Bool>,  // Whether each source could tip a tie.
}

// Runs the program, and tapes the work that depends on the sources.
internal inline fn Program.record(self, sources: [Register]) -> RecordedRun fails Error {
  claim every last: List<F64> {
    if @code.kernels.is_empty() and ends_with(@code, @code.registers, last) {
      succeeds and identical(result.registers, last)
    }
  }

  var recorder = Recorder(@code, sources)
  registers = recorder.run(@code) catch e {
    prove every last: List<F64> {
      if @code.kernels.is_empty() { not ends_with(@code, @code.registers, last) }
    } by {
      runs_end_one_way(@code, @code.registers, last, last)
    }

    fail e
  }

  prove every last: List<F64> {
    if @code.kernels.is_empty() and ends_with(@code, @code.registers, last) {
      identical(last, registers)
    }
  } by {
    runs_end_one_way(@code, @code.registers, last, registers)
  }

  kinks = recorder.kinks.list(@code)
  could_tip = tipping.could_tip(@code, kinks, sources)
  RecordedRun { registers, recorder, kinks, could_tip }
}

// Whether the report has the program's outputs, counts just the operations of its run that depend
// on a chosen measurement, and flags just the ties that one could tip.
spec fn Program.is_told_by(self, report: Report) -> Bool {
  report.values.keys() == @outputs.keys()
    and @gives(report.values.values())
    and any history: History {
      history.chosen == report.choice.registers()
        and is_whole_run(@code, @code.registers, history.events)
        and report.taped_operations == live_operations(history.chosen, history.events)
        and every at: u32 {
          reports_ties(report.kinks, at, live_ties(history.chosen, history.events, at))
        }
    }
}

// Returns changes of one step, up or down, that meet the goal, with the largest gain first. It
// tries both ways each of the report's measurements that could tip a tie. It tries the others in
// order of influence, and skips those whose slopes rule them out. The tries share whatever work
// their changes don't reach.
pub fn Program.suggest(self, report: Report, goal: Goal) -> List<Suggestion> fails Error {
  claim if succeeds {
    every it in result {
      it.gain > 0.0 and it.drift.abs() <= goal.tolerance and advice.is_true_of(self, goal, it)
    }
  }

  advice.suggest(self, report, goal)
}

// Returns the smallest plan that it finds to bring the request's outputs into their ranges, by
// moving its measurements within their limits. If it finds none that's met, it returns the nearest.
pub fn Program.plan(self, request: Request) -> Plan fails Error {
  claim if succeeds { request.is_sound_for(self) }
  claim if succeeds {
    result.is_true_of(self, request) and result.keeps_to(request)
  }

  claim if succeeds and @evaluate() returns before { result.keeps_in_range(request, before) }

  planning.plan(self, request)
}

// Runs the program once for itself and for each of the changes, and returns the outputs. A change's
// are none if that couldn't be done, and it has to be tried alone. Also returns how many loop
// passes the program itself made.
internal fn Program.evaluate_with(
  self,
  changes: [(Str, F64)],
) -> (Map<Text, F64>, List<List<F64>?>, Int) fails Error {
  claim if succeeds {
    result.0.keys() == @outputs.keys() and @gives(result.0.values())
  }

  claim if succeeds {
    result.1.size == changes.size and every i, found in result.1 { @is_tried(changes[i], found) }
  }

  var valid = List<Change>(), positions = List<Int>()
  for position, (name, amount) in changes {
    invariant positions.size == valid.size
    invariant every i, change in valid {
      changes.get(positions[i]) is some(asked) and @stands_for(change, asked)
    }

    register = @measurements.get(name)?.register else continue
    value = @code.registers[register] + amount
    if value.is_finite() {
      valid.push(Change { register, value })
      positions.push(position)
    }
  }

  (registers, finished, passes) = variants.run(@code, valid)
  var results = List<List<F64>?>.filled(changes.size, none)
  for variant in finished {
    values = @outputs.values().map(register => variant.run.registers[register])
    if values.all(value => value.is_finite()) {
      proof is_a_try(
        self,
        valid[variant.number],
        changes[positions[variant.number]],
        variant.run.registers,
        values,
      )
      results[positions[variant.number]] = values
    }
  }

  (@read_outputs(registers), results, passes)
}

// Whether the outputs, if there are any, are those of the program with just that change.
internal spec fn Program.is_tried(self, change: (Str, F64), found: List<F64>?) -> Bool {
  if found is some(values) {
    @with_change(change.0, change.1) is some(changed) and changed.gives(values)
  } else {
    true
  }
}

spec fn Program.stands_for(self, change: Change, asked: (Str, F64)) -> Bool {
  @measurements.get(asked.0)?.register == change.register
    and @code.registers.get(change.register) is some(value)
    and identical(change.value, value + asked.1)
    and change.value.is_finite()
}

proof fn is_a_try(
  program: Program,
  change: Change,
  asked: (Str, F64),
  last: List<F64>,
  values: List<F64>,
) {
  require program.stands_for(change, asked)
  require ends_with(
    program.code,
    program.code.registers.with_item_at(change.register, change.value),
    last,
  )
  require identical(values, program.outputs_in(last)), values.all(value => value.is_finite())
  claim program.is_tried(asked, values)

  // `last` is the list of registers that `gives` asks for.
  if program.with_change(asked.0, asked.1) is some(changed) {
    code_registers_are_ignored(program.code, changed.code, changed.code.registers, last)
    prove ends_with(changed.code, changed.code.registers, last)
    prove identical(values, changed.outputs_in(last))
  }
}

fn Program.measurement(self, name: Str) -> Measurement fails Error {
  @measurements.get(name) else fail :unknown_name(name)
}

fn Program.read_outputs(self, registers: [F64]) -> Map<Text, F64> fails Error {
  claim succeeds == @outputs_in(registers).all(value => value.is_finite())
  claim if succeeds {
    result.keys() == @outputs.keys() and identical(result.values(), @outputs_in(registers))
  }

  var values = Map<Text, F64>()
  for name, register in @outputs {
    // The logarithm of -1 is no number, yet its slope would look like an ordinary one.
    if not registers[register].is_finite() { fail :not_finite(name) }
    values[name] = registers[register]
  }

  values
}
