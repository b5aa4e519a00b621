// Tells real slopes from what rounding leaves of terms that cancel, as a datum's do.
//
// A sweep that starts from another number than 1 rounds differently all the way. A real slope just
// comes out that many times as large, but what's left by rounding comes out as something else.

import ./bytecode { Bytecode, Register }
import ./tape { Tape }

// Rounding leaves a few units in the last place. No ratio of small whole numbers is near this one,
// so it can't turn one such remainder into another.
const golden_ratio = 0.6180339887498949

// How closely the two sweeps have to agree. With sixteen digits to start with, they do unless the
// slope is under about 1e-10 of its terms.
const agreement = 1e-6

// A slope that was found to be real isn't checked again until it has shrunk to this part of that.
const shrinkage = 1e-3

// Finds some outputs' slopes at one point after another, and usually needs a second sweep only at
// the first.
pub type Sieve {
  outputs: List<Register>,
  pub readonly sources: List<Register>,
  trusted: List<List<F64>>,  // For each slope, the least size that needs no check.
}

pub fn Sieve.new(take outputs: List<Register>, take sources: List<Register>) -> Sieve {
  Sieve { trusted: outputs.map(_ => List.filled(sources.size, F64.infinity())), outputs, sources }
}

// Returns the slopes as the tape gives them, but with zero for each that's only rounding.
pub fn Sieve.real_slopes(edit self, code: Bytecode, tape: Tape) -> List<List<F64>> {
  var rows = tape.slopes(code, @outputs, @sources)
  doubted = List.filled_by(rows.size, i => i).filter(i => {
    any j, slope in rows[i] { 0.0 < slope.abs() < @trusted[i][j] }
  })

  again = tape.slopes(code, doubted.map(i => @outputs[i]), @sources, seed: golden_ratio)
  for k, i in doubted {
    for j, edit slope in rows[i] {
      if slope == 0.0 or not slope.is_finite() { continue }
      if (again[k][j] / golden_ratio).is_near(slope, agreement * slope.abs()) {
        @trusted[i][j] = shrinkage * slope.abs()
      } else {
        slope = 0.0
      }
    }
  }

  rows
}
