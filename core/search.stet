// Searches for the smallest plan that's met, or else the nearest.
//
// Each round takes the outputs to be linear, and proposes the smallest plan for that. The proposal
// is tried on the real program, and corrected until the outputs are where they were meant to be.
// If it's far off, or can't run, the measurements that are to blame may move less far in the next
// round. The others are left free, so a kink or a wall in one measurement doesn't hold them back.

part correction, probing, reach

import ./brief { Brief, Point }
import ./noise { least_effect, likely_noise, noise_ceiling, noise_leeway }
import ./projection { Interval, length }
import ./proposals { Lever, Proposal, propose }
import ./request { Range }
import ./slopes { SlopeFinder, Slopes }
import ./trials { Trials }

// README.md's bound on tries counts these.
const max_rounds = 400

// A try has to get this part of what was expected of it.
const fair_part = 0.25

type Search {
  brief: read Brief,
  trials: Trials,
  slopes: SlopeFinder,
  base: Point,
  reach: List<Reach>,
  began_rough: List<Bool>,  // By measurement.
  look: Look = :step,
}

// The best point that a search found, without regard to grains, and the slopes that it began with.
pub data Outcome { best: Point, at_start: Slopes }

pub fn run(brief: Brief) -> Outcome {
  var trials = Trials(brief), slopes = SlopeFinder(brief)
  at_start = slopes.at(brief.start, edit trials)
  var search = Search {
    brief,
    trials,
    slopes,
    base: brief.start,
    reach: brief.knobs.map(_ => Reach {}),
    began_rough: List.filled_by(brief.knobs.size, j => at_start.is_rough(j, brief.knobs[j].step)),
  }

  Outcome { best: search.finish(), at_start }
}

// Makes rounds until there's nothing more to try, and returns the best point.
fn Search.finish(edit self) -> Point {
  var last_stop = copy @base
  for _ in 0..max_rounds {
    taped = @levers_at(copy @base)
    if @round(taped) and @look is not :path { continue }  // A path is followed for one round.

    is_exhausted = @would_repeat()
    @go_to_best()
    has_progressed = @brief.is_progress(last_stop, @base) and not is_exhausted
    @look = next_look(@look, has_progressed, taped.any(it => it.is_rough)) else break

    // What cut a measurement's reach may be far behind by now.
    @reach.fill(Reach {})
    last_stop = @base
  }

  @go_to_best()
  @base
}

// How to start afresh once the rounds have come to a stop, or none if the search is over. Another
// look only helps if some measurement is rough.
table next_look(look: Look, has_progressed: Bool, is_any_rough: Bool) -> Look? {
  _      | true  | _     => :step
  _      | false | false => none
  :step  | false | true  => :nudge
  :nudge | false | true  => :path
  :path  | false | true  => none
}

// Whether starting afresh would only repeat the round that has just come to nothing.
fn Search.would_repeat(self) -> Bool {
  @look is :step
    and @reach.all(it => it == Reach {})
    and not @brief.is_progress(@base, @trials.best)
}

// A try that the slopes didn't foresee may still have been the best.
fn Search.go_to_best(edit self) {
  if @brief.is_progress(@base, @trials.best) { @base = @trials.best }
}

// Proposes a point and tries it, and then either advances or cuts the reach. `taped` has the base's
// levers. Returns false if there's nothing more to try from here.
fn Search.round(edit self, taped: [Lever]) -> Bool {
  levers = @with_probes(taped)
  home = @steps_to(@base, @brief.start.values)
  proposal = propose(@brief, @base, levers, home, @brief.ranges, @no_worse())
  expected = proposal.point
  if not @brief.is_progress(@base, expected) { return false }

  used = levers.filter(it => @move_of(it, expected) != 0.0)
  tried = @trials.attempt(expected.values)
  if tried is some(first) and @advance(first, proposal, used) { return true }

  // A plan that's as near as it can get has no room for corrections, and needn't be the smallest.
  is_worth_another = @brief.is_met(@base) or @brief.gains_any(@base, expected)
  if used.is_empty() or not is_worth_another { return false }
  @cut_reach(tried, used, expected)
  true
}

// Corrects a try, and makes that the base. Returns false if it strayed or gained too little.
fn Search.advance(edit self, tried: Point, proposal: Proposal, used: [Lever]) -> Bool {
  point = @correct(tried, proposal) else return false
  strain = @strains(tried, used, proposal.point).max() else 0.0
  if not (strain <= 1.0 and @delivers(point, proposal.point)) { return false }

  @extend_reach(used, proposal.point, strain)
  @trials.prefer(point)
  @base = point
  true
}

fn Search.levers_at(edit self, point: Point) -> List<Lever> {
  slopes = @slopes.at(point, edit @trials)
  List.filled_by(point.values.size, j => {
    (knob, value) = (@brief.knobs[j], point.values[j])
    var span = Interval {
      low: max(knob.limits.lowest, value - @reach[j].down * knob.step),
      high: min(knob.limits.highest, value + @reach[j].up * knob.step),
    }

    // One that comes back to the kink where it began stops there, and is looked at afresh.
    if value > knob.start and @began_rough[j] { span.low = max(span.low, knob.start) }
    if value < knob.start and @began_rough[j] { span.high = min(span.high, knob.start) }

    effects = slopes.rows.map(row => row[j] * knob.step)
    Lever { knob: j, span, effects, is_rough: slopes.is_rough(j, knob.step) }
  })
}

fn Search.steps_to(self, from: Point, to: [F64]) -> List<F64> {
  List.filled_by(to.size, j => @brief.knobs[j].steps(from.values[j], to[j]))
}

// How many steps the lever moves from the base to the point.
fn Search.move_of(self, lever: Lever, point: Point) -> F64 {
  j = lever.knob
  @brief.knobs[j].steps(@base.values[j], lever.span.nearest(point.values[j]))
}

// Whether the point has a fair part of the gains that were expected, or else of the saving in size.
fn Search.delivers(self, point: Point, expected: Point) -> Bool {
  if not @brief.gains_any(@base, expected) {
    return @base.size - point.size >= fair_part * (@base.size - expected.size)
  }

  every i, range in @brief.ranges {
    not @brief.gains_much(i, @base, expected)
      or range.gain(@base.outputs[i], point.outputs[i])
        >= fair_part * range.gain(@base.outputs[i], expected.outputs[i])
  }
}

// The ranges in which each output is no further from the requested one than it is at the base.
fn Search.no_worse(self) -> List<Range> {
  List.filled_by(@base.outputs.size, i => @brief.ranges[i].stretched_to(@base.outputs[i]))
}
