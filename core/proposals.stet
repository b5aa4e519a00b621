// Works out from the slopes at one point where to try next.

import ./brief { Brief, Knob, Point }
import ./projection { Demand, Interval }
import ./request { Range }

// How far a measurement may go, and what one step does to each of the requested outputs.
// A rough measurement may have two levers in a row, one up and one down.
pub data Lever { knob: Int, span: Interval, effects: List<F64>, is_rough: Bool }

pub fn Lever.is_usable(self) -> Bool { @effects.all(it => it.is_finite()) }

// What's expected of the outputs, and how many steps past its limit each measurement was pulled.
pub data Proposal { point: Point, excess: List<F64> }

// Returns the point nearest to the center, which is in steps from the base, at which the outputs
// are expected to be in the `wanted` ranges. If there's none, they fall back toward the `needed`.
pub fn propose(
  brief: Brief,
  base: Point,
  levers: [Lever],
  center: [F64],
  wanted: [Range],
  needed: [Range],
) -> Proposal {
  rows = List.filled_by(wanted.size, i => levers.map(it => it.effects[i]))
  var problem = Problem {
    demands: demands_of(rows, base.outputs, wanted, needed),
    center: levers.map(it => center[it.knob]),
    box: levers.map(it => {
      (knob, value) = (brief.knobs[it.knob], base.values[it.knob])
      Interval { low: knob.steps(value, it.span.low), high: knob.steps(value, it.span.high) }
    }),
  }

  Solution { pulled, moves } = problem.solve_one_way_each(levers)
  size = base.size + projection.length(moves)
  var values = copy base.values, excess = List.filled(values.size, 0.0)
  for k, lever in levers {
    (j, knob) = (lever.knob, brief.knobs[lever.knob])
    if moves[k] != 0.0 {
      values[j] = landing(knob, lever.span, base.values[j], moves[k])
    }

    if knob.limits.ends_at(values[j]) and lever.span.nearest(values[j]) == values[j] {
      excess[j] = (pulled[k] - moves[k]).clamp(-size, size)
    }
  }

  outputs = List.filled_by(wanted.size, i => base.outputs[i] + projection.effect(rows[i], moves))
  Proposal { point: Point { size: brief.size_of(values), values, outputs }, excess }
}

data Problem { center: List<F64>, box: List<Interval>, demands: List<Demand> }
data Solution { pulled: List<F64>, moves: List<F64> }

fn Problem.solve(self) -> Solution {
  pulled = projection.pull(@center, @box, @demands)
  Solution { moves: List.filled_by(pulled.size, k => @box[k].nearest(pulled[k])), pulled }
}

// Where a solution moves a measurement both up and down, one of its levers has to go. For this many
// at a time, it's solved each way to see which. The rest keep the lever that moved further.
const max_weighed = 16

const shut = Interval { low: 0.0, high: 0.0 }

fn Problem.solve_one_way_each(edit self, levers: [Lever]) -> Solution {
  var solution = @solve(), weighed = 0
  loop {
    torn = List.filled_by(levers.size, k => k).filter(k => {
      k > 0
        and levers[k - 1].knob == levers[k].knob
        and solution.moves[k - 1] > 0.0
        and solution.moves[k] < 0.0
    })

    down = torn.first() else return solution
    if weighed == max_weighed {
      for k in torn {
        @box[if solution.moves[k - 1] < -solution.moves[k] { k - 1 } else { k }] = shut
      }

      solution = @solve()
      continue
    }

    weighed += 1
    var downward = copy self
    (@box[down], downward.box[down - 1]) = (shut, shut)
    solution = @solve()
    other = downward.solve()
    if @prefers(other, solution) { (@box, solution) = (downward.box, other) }
  }
}

// Whether the first solution gets clearly more of what's wanted, or else as much for clearly less.
fn Problem.prefers(self, first: Solution, second: Solution) -> Bool {
  (gain, other_gain) = (@gain(first), @gain(second))
  if not gain.is_near(other_gain, 1e-6 * other_gain) { return gain > other_gain }
  @cost(first) < (1.0 - 1e-9) * @cost(second)
}

// Adds up the shares that the demands get of what they're missing.
fn Problem.gain(self, solution: Solution) -> F64 {
  @demands.sum(it => {
    if it.wanted > 0.0 {
      min(projection.effect(it.slopes, solution.moves) / it.wanted, 1.0)
    } else {
      0.0
    }
  })
}

fn Problem.cost(self, solution: Solution) -> F64 {
  projection.length(List.filled_by(@center.size, k => solution.moves[k] - @center[k]))
}

// Makes a demand of each end that isn't open.
fn demands_of(rows: [List<F64>], outputs: [F64], wanted: [Range], needed: [Range]) -> List<Demand> {
  var demands = List<Demand>()
  for i, value in outputs {
    for (sign, want, need) in [
      (1.0, wanted[i].lowest, needed[i].lowest),
      (-1.0, wanted[i].highest, needed[i].highest),
    ] {
      if sign * want == -F64.infinity() { continue }
      demands.push(Demand {
        slopes: rows[i].map(it => sign * it),
        wanted: sign * (want - value),
        needed: sign * (need - value),
      })
    }
  }

  demands
}

// Returns where a move ends. One that's within noise of a limit, or of undoing all the earlier
// moves, ends exactly there.
fn landing(knob: Knob, span: Interval, value: F64, move: F64) -> F64 {
  for mark in [span.nearest(knob.start), span.low, span.high] {
    steps = knob.steps(value, mark)
    if steps.is_finite() and move.is_near(steps, 1e-13 * steps.abs()) { return mark }
  }

  span.nearest(value + move * knob.step)
}
