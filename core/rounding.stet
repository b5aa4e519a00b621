// Rounds a plan's new values to multiples of their grains.

import ./grains { multiples_around }
import ./trials { Knob, Point, Trials }

// `ideal` is the plan with no grains, which the trials mustn't have seen. The best that they do see
// is then either rounded or the start, and leaves no output worse off than it began.
pub fn run(take trials: Trials, ideal: Point) -> Point {
  sides = List.filled_by(ideal.values.size, j => sides_of(trials.knobs[j], ideal.values[j]))
  var values = sides.map(it => it.nearest)
  _ = trials.attempt(values)
  if trials.is_met(trials.best) { return trials.best }

  for j, it in sides {
    if it.other == it.nearest { continue }
    values[j] = it.other
    _ = trials.attempt(values)
    values[j] = it.nearest
  }

  trials.best
}

// Where a measurement may end. The two are equal if it has no choice.
data Sides { nearest: F64, other: F64 }

fn sides_of(knob: Knob, ideal: F64) -> Sides {
  fixed = Sides { nearest: ideal, other: ideal }
  grain = knob.limits.grain else return fixed
  if ideal == knob.start { return fixed }

  (below, above) = multiples_around(ideal, grain)
  var ends = [below, above].filter(it => it.is_finite() and knob.limits.has(it))
  ends.sort_by(it => (it - ideal).abs())

  // Staying put stands in for a multiple that a limit rules out. The start is within the limits, so
  // it's always between the two if they're both ruled out.
  if ends.size < 2 and below < knob.start < above { ends.push(knob.start) }
  Sides { nearest: ends[0], other: ends[ends.size - 1] }
}
