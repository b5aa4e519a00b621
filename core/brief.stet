// What a plan has to achieve, and how one point ranks against another for that.

import ./program { Program }
import ./projection { length }
import ./request { Range, Request }

// A measurement that may move.
pub data Knob { limits: Range, start: F64, step: F64 }

// How many steps it is from one value to another.
pub fn Knob.steps(self, from: F64, to: F64) -> F64 { (to - from) / @step }

// A value for each of the request's measurements, and what that makes of each of its outputs.
pub data Point { values: List<F64>, outputs: List<F64>, size: F64 }

// A request, with the unchanged program that it's for.
pub data Brief {
  program: read Program,
  pass_limit: Int,  // For each try.
  knobs: List<Knob>,
  ranges: List<Range>,  // The requested outputs'.
  start: Point,
}

// The request has to have been checked. `unchanged` has the program's outputs.
pub fn Brief.new(
  program: Program,
  request: Request,
  unchanged: Map<Text, F64>,
  pass_limit: Int,
) -> Brief {
  from program
  claim identical(result.knobs.map(it => it.limits), request.measurements)

  knobs = request.measurements.map(limits => {
    measurement = program.measurements[limits.name]
    Knob { limits, start: program.code.registers[measurement.register], step: measurement.step }
  })

  start = Point {
    values: knobs.map(it => it.start),
    outputs: request.outputs.map(it => unchanged[it.name]),
    size: 0.0,
  }

  Brief { program, pass_limit, knobs, ranges: request.outputs, start }
}

// The brief for a request that lists only these of the measurements.
pub fn Brief.with_only(self, kept: [Int]) -> Brief {
  start = Point { ..@start, values: kept.map(j => @start.values[j]) }
  Brief { ..self, knobs: kept.map(j => @knobs[j]), start }
}

pub fn Brief.size_of(self, values: [F64]) -> F64 {
  length(List.filled_by(values.size, j => @knobs[j].steps(@knobs[j].start, values[j])))
}

// The least gain that's worth a try, as a part of what an output has gained or has yet to.
const least_gain = 1e-6

// The least saving that's worth a try, as a part of the plan's size.
const least_saving = 1e-9

// Whether no output is further from its range, and one is nearer or else the plan is smaller. The
// search only goes to better points, so it never gives up one output for another.
pub fn Brief.is_better(self, point: Point, other: Point) -> Bool {
  var is_nearer = false
  for i, range in @ranges {
    gain = range.gain(other.outputs[i], point.outputs[i])
    if gain < 0.0 { return false }
    if gain > 0.0 { is_nearer = true }
  }

  is_nearer or point.size < other.size
}

// Whether the output gains enough to be worth a try.
pub fn Brief.gains_much(self, output: Int, from: Point, to: Point) -> Bool {
  (range, value) = (@ranges[output], from.outputs[output])
  so_far = range.gain(@start.outputs[output], value)
  range.gain(value, to.outputs[output]) > least_gain * min(so_far, range.distance(value))
}

pub fn Brief.gains_any(self, from: Point, to: Point) -> Bool {
  any i in 0..@ranges.size { @gains_much(i, from, to) }
}

pub fn Brief.is_progress(self, from: Point, to: Point) -> Bool {
  to.size < (1.0 - least_saving) * from.size or @gains_any(from, to)
}

pub fn Brief.is_met(self, point: Point) -> Bool {
  every i, range in @ranges { range.has(point.outputs[i]) }
}
