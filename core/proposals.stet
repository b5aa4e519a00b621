// Works out from the slopes at one point where to try next.

import ./projection { Demand, Interval }
import ./request { Range }
import ./trials { Knob, Point, Trials }

// How far a measurement may go, and what one step does to each of the requested outputs.
pub data Lever { knob: Int, span: Interval, effects: List<F64> }

// What's expected of the outputs, and how many steps past its limit each measurement was pulled.
pub data Proposal { point: Point, excess: List<F64> }

// Returns the point nearest to the center, which is in steps from the base, at which the outputs
// are expected to be in the `wanted` ranges. If there's none, they fall back toward the `needed`.
pub fn propose(
  trials: Trials,
  base: Point,
  levers: [Lever],
  center: [F64],
  wanted: [Range],
  needed: [Range],
) -> Proposal {
  rows = List.filled_by(wanted.size, i => levers.map(it => it.effects[i]))
  box = levers.map(it => {
    (knob, value) = (trials.knobs[it.knob], base.values[it.knob])
    Interval { low: knob.steps(value, it.span.low), high: knob.steps(value, it.span.high) }
  })

  demands = demands_of(rows, base.outputs, wanted, needed)
  pulled = projection.pull(levers.map(it => center[it.knob]), box, demands)
  moves = List.filled_by(box.size, k => box[k].nearest(pulled[k]))

  size = base.size + projection.length(moves)
  var values = copy base.values, excess = List.filled(values.size, 0.0)
  for k, lever in levers {
    (j, knob) = (lever.knob, trials.knobs[lever.knob])
    values[j] = landing(knob, lever.span, base.values[j], moves[k])
    if knob.limits.ends_at(values[j]) { excess[j] = (pulled[k] - moves[k]).clamp(-size, size) }
  }

  outputs = List.filled_by(rows.size, i => base.outputs[i] + projection.effect(rows[i], moves))
  Proposal { point: Point { size: trials.size_of(values), values, outputs }, excess }
}

// Makes a demand of each end that isn't open.
fn demands_of(rows: [List<F64>], outputs: [F64], wanted: [Range], needed: [Range]) -> List<Demand> {
  var demands = List<Demand>()
  for i, value in outputs {
    for (sign, want, need) in [
      (1.0, wanted[i].lowest, needed[i].lowest),
      (-1.0, wanted[i].highest, needed[i].highest),
    ] {
      if sign * want == -F64.infinity() { continue }
      demands.push(Demand {
        slopes: rows[i].map(it => sign * it),
        wanted: sign * (want - value),
        needed: sign * (need - value),
      })
    }
  }

  demands
}

// Returns where a move ends. One that's within rounding of a limit, or of undoing all the earlier
// moves, ends exactly there.
fn landing(knob: Knob, span: Interval, value: F64, move: F64) -> F64 {
  for mark in [value, span.nearest(knob.start), span.low, span.high] {
    steps = knob.steps(value, mark)
    if steps.is_finite() and move.is_near(steps, 1e-13 * steps.abs()) { return mark }
  }

  span.nearest(value + move * knob.step)
}
