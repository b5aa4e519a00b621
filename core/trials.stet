// Tries values for a request's measurements on the program, and keeps the best that it has seen.

import ./cancellation { Sieve }
import ./program { Program }
import ./projection { length }
import ./recorder { Recorder }
import ./request { Range, Request }
import ./tipping

// A measurement that may move.
pub data Knob { limits: Range, start: F64, step: F64 }

// A value for each of the request's measurements, and what that makes of each of its outputs.
pub data Point { values: List<F64>, outputs: List<F64>, size: F64 }

// `rows` has each of the request's outputs' slopes against its measurements.
pub data Slopes { rows: List<List<F64>>, could_tip: List<Bool> }

pub type Trials {
  program: Program,  // A copy, which has the latest try's values.
  pass_limit: Int,
  sieve: Sieve,
  latest_slopes: (List<F64>, Slopes)? = none,  // With the values that they're for.
  pub readonly knobs: List<Knob>,
  pub readonly ranges: List<Range>,
  pub readonly start: Point,
  pub readonly best: Point,
}

// The request has to have been checked. `unchanged` has the program's outputs.
pub fn Trials.new(
  program: Program,
  request: Request,
  unchanged: Map<Text, F64>,
  pass_limit: Int,
) -> Trials {
  claim identical(result.knobs.map(it => it.limits), request.measurements)

  knobs = request.measurements.map(limits => {
    measurement = program.measurements[limits.name]
    Knob { limits, start: program.code.registers[measurement.register], step: measurement.step }
  })

  start = Point {
    values: knobs.map(it => it.start),
    outputs: request.outputs.map(it => unchanged[it.name]),
    size: 0.0,
  }

  sieve = Sieve(
    request.outputs.map(it => program.outputs[it.name]),
    request.measurements.map(it => program.measurements[it.name].register),
  )

  Trials { program, pass_limit, sieve, knobs, ranges: request.outputs, start, best: start }
}

// New trials of the unchanged program, for a request that lists only these of the measurements.
pub fn Trials.with_only(self, program: Program, kept: [Int]) -> Trials {
  request = Request { outputs: @ranges, measurements: kept.map(j => @knobs[j].limits) }
  unchanged = Map.of_pairs(List.filled_by(@ranges.size, i => (@ranges[i].name, @start.outputs[i])))
  Trials(program, request, unchanged, @pass_limit)
}

// How many steps it is from one value to another.
pub fn Knob.steps(self, from: F64, to: F64) -> F64 { (to - from) / @step }

pub fn Trials.size_of(self, values: [F64]) -> F64 {
  length(List.filled_by(values.size, j => @knobs[j].steps(@knobs[j].start, values[j])))
}

// Tries the values, and keeps the point if it's the best so far.
pub fn Trials.attempt(edit self, values: [F64]) -> Point? {
  point = try @point_at(values)
  @offer(point)
  point
}

// Returns none if a value isn't finite, or the run fails or makes too many passes.
pub fn Trials.point_at(edit self, values: [F64]) -> Point? {
  if not values.all(value => value.is_finite()) { return none }
  @set(values)
  found = try (@program.evaluate_within(@pass_limit) catch _ { none })
  Point { values, outputs: @ranges.map(it => found[it.name]), size: @size_of(values) }
}

pub fn Trials.offer(edit self, point: Point) {
  if @is_better(point, @best) { @best = point }
}

// Makes a point the best, unless the best is better in every way.
pub fn Trials.prefer(edit self, point: Point) {
  if not @is_better(@best, point) { @best = point }
}

// A slope that's only rounding is given as zero. This has no limit on its passes, so the point has
// to be one that has run.
pub fn Trials.slopes_at(edit self, point: Point) -> Slopes {
  if @latest_slopes is some((values, slopes)) and values == point.values { return slopes }

  @set(point.values)
  code = @program.code
  var recorder = Recorder(code, @sieve.sources)
  _ = recorder.run(code) catch _ { panic("recording makes no run fail") }
  found = Slopes {
    rows: @sieve.real_slopes(code, recorder.tape),
    could_tip: tipping.could_tip(code, recorder.kinks.list(code), @sieve.sources),
  }

  @latest_slopes = (point.values, found)
  found
}

fn Trials.set(edit self, values: [F64]) {
  for j, knob in @knobs {
    // A zero that doesn't move keeps its sign, as it does for whoever follows the plan.
    value = if values[j] == knob.start { knob.start } else { values[j] }
    @program.set(knob.limits.name, value) catch _ { panic("it's listed, and finite") }
  }
}

// Whether no output is further from its range, and one is nearer or else the plan is smaller. The
// search only goes to better points, so it never gives up one output for another.
pub fn Trials.is_better(self, point: Point, other: Point) -> Bool {
  var is_nearer = false
  for i, range in @ranges {
    gain = range.gain(other.outputs[i], point.outputs[i])
    if gain < 0.0 { return false }
    if gain > 0.0 { is_nearer = true }
  }

  is_nearer or point.size < other.size
}

// Whether the output gains enough to be worth a try, against what it has gained or has yet to.
pub fn Trials.gains_much(self, output: Int, from: Point, to: Point) -> Bool {
  (range, value) = (@ranges[output], from.outputs[output])
  so_far = range.gain(@start.outputs[output], value)
  range.gain(value, to.outputs[output]) > 1e-6 * min(so_far, range.distance(value))
}

pub fn Trials.gains_any(self, from: Point, to: Point) -> Bool {
  any i in 0..@ranges.size { @gains_much(i, from, to) }
}

pub fn Trials.is_progress(self, from: Point, to: Point) -> Bool {
  to.size < (1.0 - 1e-9) * from.size or @gains_any(from, to)
}

pub fn Trials.is_met(self, point: Point) -> Bool {
  every i, range in @ranges { range.has(point.outputs[i]) }
}
