// Searches for the smallest plan that's met, or else the nearest.
//
// Each round takes the outputs to be linear, and proposes the smallest plan for that. The proposal
// is tried on the real program, and corrected until the outputs are where they were meant to be.

import ./projection { Interval }
import ./proposals { Lever, Proposal, propose }
import ./request { Range }
import ./trials { Point, Trials }

const max_rounds = 400
const max_corrections = 8

type Search { trials: Trials, base: Point }

// Returns a value for each of the request's measurements.
pub fn run(take trials: Trials) -> List<F64> {
  var search = Search { base: trials.start, trials }
  for _ in 0..max_rounds {
    if not search.round() { break }
  }

  search.base.values
}

// Returns false if the slopes promise nothing more.
fn Search.round(edit self) -> Bool {
  home = List.filled_by(@base.values.size, j => {
    @trials.knobs[j].steps(@base.values[j], @trials.knobs[j].start)
  })

  levers = @levers_at(@base)
  proposal = propose(@trials, @base, levers, home, @trials.ranges, @no_worse())
  if not @trials.is_progress(@base, proposal.point) { return false }

  tried = @trials.attempt(proposal.point.values) else return false
  @base = @correct(tried, proposal) else return false
  true
}

fn Search.levers_at(edit self, point: Point) -> List<Lever> {
  report = @trials.report_at(point)
  slopes = @trials.ranges.map(it => report.slopes_of(it.name) catch _ { panic("it's an output") })
  List.filled_by(point.values.size, j => {
    knob = @trials.knobs[j]
    span = Interval { low: knob.limits.lowest, high: knob.limits.highest }
    Lever { knob: j, span, effects: slopes.map(row => row[j] * knob.step) }
  })
}

// The ranges in which each output is no further from the requested one than it is at the base.
fn Search.no_worse(self) -> List<Range> {
  List.filled_by(@base.outputs.size, i => @trials.ranges[i].stretched_to(@base.outputs[i]))
}

// Where each output should get to. If it wasn't expected to come into range, half of what was
// expected will do, since the rest may be needed to keep the others in theirs.
fn Search.aims(self, expected: Point) -> List<Range> {
  List.filled_by(@base.outputs.size, i => {
    (range, from, to) = (@trials.ranges[i], @base.outputs[i], expected.outputs[i])
    if range.has(from) or range.distance(to) <= 1e-9 * range.gain(from, to) { return range }
    range.stretched_to(if range.gain(from, to) > 0.0 { 0.5 * from + 0.5 * to } else { from })
  })
}

// Mends a try's misses by Newton's method, and returns the last point that's better than the base.
//
// Aiming at a range's very end would miss it half the time, by rounding. So this aims inside by a
// margin, which grows with each miss.
fn Search.correct(edit self, tried: Point, proposal: Proposal) -> Point? {
  aims = @aims(proposal.point)
  var point = copy tried, excess = copy proposal.excess, margins = List.filled(aims.size, 0.0)
  var found: Point? = none
  for count in 0..=max_corrections {
    if @trials.is_better(point, @base) { found = point }
    misses = List.filled_by(aims.size, i => aims[i].distance(point.outputs[i]))
    if count == max_corrections or misses.all(miss => miss == 0.0) { break }

    levers = @levers_at(point)
    for i, edit margin in margins {
      if misses[i] > 0.0 { margin = max(8.0 * margin, misses[i] / 16.0) }
      if misses[i] > 0.0 or point.outputs[i] != @trials.start.outputs[i] {
        margin = max(margin, @rounding(i, point, levers))
      }
    }

    // Pulling again from where they were pulled to keeps measurements on their limits.
    wanted = List.filled_by(aims.size, i => aims[i].narrowed_by(margins[i]))
    next = propose(@trials, point, levers, excess, wanted, @no_worse())
    point = @trials.attempt(next.point.values) else break
    excess = next.excess
  }

  found
}

// About how far rounding can move an output, in itself or in the measurements.
fn Search.rounding(self, output: Int, point: Point, levers: [Lever]) -> F64 {
  terms = levers.sum(it => {
    (it.effects[output] * point.values[it.knob] / @trials.knobs[it.knob].step).abs()
  })

  F64.epsilon() * (point.outputs[output].abs() + terms)
}
