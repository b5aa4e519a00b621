// Noise is the error of floating-point arithmetic. The planner keeps the word "rounding" for
// cutting a value to its grain.
//
// Noise is judged in four ways, since a mistake costs something different in each:
// - `likely_noise` is a close estimate for an output. The search aims inside a range by that much,
//   so too large a one would make plans larger.
// - `noise_ceiling` is a generous bound for an output. A probe ignores any smaller change, so too
//   small a one would move a measurement that does nothing.
// - `NoiseFilter` finds the slopes that are only noise. Their terms are lost in the sweep, so it
//   measures where the others estimate.
// - The solver has the terms of its own sums, and judges each sum against those. See `sum_noise` in
//   projection.stet and `table_noise` in simplex.stet.

import ./brief { Knob, Point }
import ./bytecode { Bytecode, Register }
import ./proposals { Lever }
import ./tape { Tape }

// About how far an output is moved by the last bits of itself and of the levers' measurements.
pub fn likely_noise(knobs: [Knob], output: Int, point: Point, levers: [Lever]) -> F64 {
  F64.epsilon() * point.outputs[output].abs()
    + levers.sum(it => least_effect(knobs, output, point, it))
}

// An error of up to this many times the likely noise is no sign that a slope was wrong.
pub const noise_leeway = 4.0

// About what the least possible change to a measurement does to an output.
pub fn least_effect(knobs: [Knob], output: Int, point: Point, lever: Lever) -> F64 {
  steps = point.values[lever.knob] / knobs[lever.knob].step
  F64.epsilon() * (lever.effects[output] * steps).abs()
}

// The ceiling is this part of an output's size.
const ceiling_share = 1e-10

// The largest change to an output that could be only noise. An output may be the difference of far
// larger numbers, so its size includes what each measurement puts into it.
pub fn noise_ceiling(knobs: [Knob], output: Int, point: Point, levers: [Lever]) -> F64 {
  parts = levers.sum(it => {
    steps = point.values[it.knob].abs() / knobs[it.knob].step + 1.0
    if it.is_usable() { it.effects[output].abs() * steps } else { 0.0 }
  })

  ceiling_share * (point.outputs[output].abs() + parts)
}

// Noise is a few units in the last place. No ratio of small whole numbers is near this one, so it
// can't turn one such remainder into another.
const golden_ratio = 0.6180339887498949

// How closely the two sweeps have to agree. With sixteen digits to start with, they do unless the
// slope is under about 1e-10 of its terms.
const agreement = 1e-6

// A slope that was found to be real isn't checked again until it has shrunk to this part of that.
const shrinkage = 1e-3

// Tells real slopes from the noise that's left of terms that cancel, as a datum's do.
//
// A sweep that starts from another number than 1 has other noise all the way. A real slope just
// comes out that many times as large, but noise comes out as something else. Of one point after
// another, usually only the first needs that second sweep.
pub type NoiseFilter {
  outputs: List<Register>,
  pub readonly sources: List<Register>,
  trusted: List<List<F64>>,  // For each slope, the least size that needs no check.
}

pub fn NoiseFilter.new(take outputs: List<Register>, take sources: List<Register>) -> NoiseFilter {
  NoiseFilter {
    trusted: outputs.map(_ => List.filled(sources.size, F64.infinity())),
    outputs,
    sources,
  }
}

// Returns the slopes as the tape gives them, but with zero for each that's only noise.
pub fn NoiseFilter.real_slopes(edit self, code: Bytecode, tape: Tape) -> List<List<F64>> {
  var rows = tape.slopes(code, @outputs, @sources)
  doubted = List.filled_by(rows.size, i => i).filter(i => {
    any j, slope in rows[i] { 0.0 < slope.abs() < @trusted[i][j] }
  })

  again = tape.slopes(code, doubted.map(i => @outputs[i]), @sources, seed: golden_ratio)
  for k, i in doubted {
    for j, edit slope in rows[i] {
      if slope == 0.0 or not slope.is_finite() { continue }
      if (again[k][j] / golden_ratio).is_near(slope, agreement * slope.abs()) {
        @trusted[i][j] = shrinkage * slope.abs()
      } else {
        slope = 0.0
      }
    }
  }

  rows
}
