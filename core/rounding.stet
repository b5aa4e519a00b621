// Rounds a plan's new values to multiples of their grains.
//
// If the nearest multiples miss, some values are flipped to the multiple on their other side.
// Slopes usually show which, in a try or two. But they don't see a jump or a failure coming, so if
// the plan still isn't met, this tries every single flip on the real program.
//
// It may be that none of those both runs and does better than moving nothing. Then there are three
// last resorts, each of which is only used if the plan is still empty:
// 1. Round every value toward its start, and steer again with the start as its other side.
// 2. Take the nearest multiples, and leave each measurement that has a grain at its start in turn.
// 3. Do the same for those with no grain. They're last, since they're meant to keep their values.

import ./brief { Brief, Knob, Point }
import ./flips { Aim, Flip, Gauge }
import ./grains { multiples_around }
import ./slopes { SlopeFinder }
import ./trials { Trials }

// README.md's bound on tries counts these.
const max_rounds = 16

// When what was borrowed from a held output has to be paid back, it counts this many times more.
const repaying_strictness = 1e3

type Rounding {
  brief: read Brief,
  trials: Trials,
  slopes: SlopeFinder,
  sides: List<Sides>,
  aims: List<Aim>,
}

// `ideal` is the plan with no grains, which these trials never see. So their best is either rounded
// or the start, and leaves no output worse off than it began.
pub fn run(brief: Brief, ideal: Point) -> Point {
  sides = List.filled_by(ideal.values.size, j => sides_of(brief.knobs[j], ideal.values[j]))
  aims = List.filled_by(ideal.outputs.size, i => Aim {
    wanted: brief.ranges[i].stretched_to(ideal.outputs[i]),
    needed: brief.ranges[i].stretched_to(brief.start.outputs[i]),
  })

  var rounding = Rounding { brief, trials: Trials(brief), slopes: SlopeFinder(brief), sides, aims }
  nearest = sides.map(it => it.nearest)
  rounding.steer()
  if not rounding.is_met() { rounding.try_each_alone(nearest, sides.map(it => it.other)) }

  if rounding.is_empty() { rounding.retreat() }
  if rounding.is_empty() { rounding.try_leaving_each(nearest, has_grain: true) }
  if rounding.is_empty() { rounding.try_leaving_each(nearest, has_grain: false) }
  rounding.trials.best
}

fn Rounding.is_met(self) -> Bool { @brief.is_met(@trials.best) }
fn Rounding.is_empty(self) -> Bool { @trials.best.values == @brief.start.values }

// Tries the nearest sides, and follows the slopes from there for as long as that helps. At first it
// may borrow from an output that's held, and then it has to pay that back.
fn Rounding.steer(edit self) {
  var base = @trials.attempt(@sides.map(it => it.nearest)) else return
  for strictness in [0.0, repaying_strictness] {
    for _ in 0..max_rounds {
      if @is_met() { return }
      base = @improve(base, strictness) else break
    }
  }
}

fn Rounding.improve(edit self, base: Point, strictness: F64) -> Point? {
  choices = @flips_at(base)
  gauge = Gauge(@aims, base.outputs, choices, strictness)
  var values = copy base.values
  for j in gauge.choose(base.outputs, choices) { values[j] = @sides[j].opposite(values[j]) }
  if values == base.values { return none }

  point = try @trials.attempt(values)
  if gauge.miss(point.outputs) < gauge.miss(base.outputs) { point } else { none }
}

fn Rounding.flips_at(edit self, base: Point) -> List<Flip> {
  slopes = @slopes.at(base, edit @trials).rows
  var found = List<Flip>()
  for j, knob in @brief.knobs {
    (from, to) = (base.values[j], @sides[j].opposite(base.values[j]))
    changes = slopes.map(row => row[j] * (to - from))
    if to == from or not changes.all(it => it.is_finite()) { continue }
    cost = knob.steps(knob.start, to).powi(2) - knob.steps(knob.start, from).powi(2)
    found.push(Flip { knob: j, changes, cost })
  }

  found
}

// Tries the values with just one of them changed to its substitute, for each that's different.
fn Rounding.try_each_alone(edit self, take values: List<F64>, substitutes: [F64]) {
  for j, substitute in substitutes {
    if substitute == values[j] { continue }
    value = replace(edit values[j], substitute)
    _ = @trials.attempt(values)
    values[j] = value
  }
}

// Rounds every value toward its start, and lets each go all the way back, in case the others can
// still do some good.
fn Rounding.retreat(edit self) {
  for j, edit it in @sides {
    knob = @brief.knobs[j]
    if knob.limits.grain is none { continue }
    is_outward = (it.nearest - knob.start).abs() > (it.other - knob.start).abs()
    it = Sides { nearest: if is_outward { it.other } else { it.nearest }, other: knob.start }
  }

  @steer()
}

// Tries the values with each measurement that has a grain, or each that has none, left at its
// start.
fn Rounding.try_leaving_each(edit self, values: [F64], has_grain: Bool) {
  substitutes = List.filled_by(values.size, j => {
    knob = @brief.knobs[j]
    if (knob.limits.grain is not none) == has_grain { knob.start } else { values[j] }
  })

  @try_each_alone(values, substitutes)
}

// Where a measurement may end. The two are equal if it has no choice.
data Sides { nearest: F64, other: F64 }

fn Sides.opposite(self, value: F64) -> F64 {
  if value == @nearest { @other } else { @nearest }
}

fn sides_of(knob: Knob, ideal: F64) -> Sides {
  fixed = Sides { nearest: ideal, other: ideal }
  grain = knob.limits.grain else return fixed
  if ideal == knob.start { return fixed }

  (below, above) = multiples_around(ideal, grain)
  var ends = [below, above].filter(it => it.is_finite() and knob.limits.has(it))
  ends.sort_by(it => (it - ideal).abs())

  // Staying put stands in for a multiple that a limit rules out. The start is within the limits, so
  // it's always between the two if they're both ruled out.
  if ends.size < 2 and below < knob.start < above { ends.push(knob.start) }
  Sides { nearest: ends[0], other: ends[ends.size - 1] }
}
