// Tries values for a request's measurements on the program, and keeps the best that it has seen.

import ./brief { Brief, Point }
import ./cancellation { Sieve }
import ./program { Program }
import ./recorder { Recorder }
import ./tipping

// `rows` has each of the request's outputs' slopes against its measurements.
pub data Slopes { rows: List<List<F64>>, could_tip: List<Bool> }

pub type Trials {
  brief: read Brief,
  program: Program,  // A copy, which has the latest try's values.
  sieve: Sieve,
  latest_slopes: (List<F64>, Slopes)? = none,  // With the values that they're for.
  pub readonly best: Point,
}

pub fn Trials.new(brief: Brief) -> Trials {
  sieve = Sieve(
    brief.ranges.map(it => brief.program.outputs[it.name]),
    brief.knobs.map(it => brief.program.measurements[it.limits.name].register),
  )

  Trials { brief, program: brief.program, sieve, best: brief.start }
}

// Tries the values, and keeps the point if it's the best so far.
pub fn Trials.attempt(edit self, values: [F64]) -> Point? {
  point = try @point_at(values)
  @offer(point)
  point
}

// Returns none if a value isn't finite, or the run fails or makes too many passes.
pub fn Trials.point_at(edit self, values: [F64]) -> Point? {
  if not values.all(value => value.is_finite()) { return none }
  @set(values)
  found = try (@program.evaluate_within(@brief.pass_limit) catch _ { none })
  Point { values, outputs: @brief.ranges.map(it => found[it.name]), size: @brief.size_of(values) }
}

pub fn Trials.offer(edit self, point: Point) {
  if @brief.is_better(point, @best) { @best = point }
}

// Makes a point the best, unless the best is better in every way.
pub fn Trials.prefer(edit self, point: Point) {
  if not @brief.is_better(@best, point) { @best = point }
}

// A slope that's only rounding is given as zero. This has no limit on its passes, so the point has
// to be one that has run.
pub fn Trials.slopes_at(edit self, point: Point) -> Slopes {
  if @latest_slopes is some((values, slopes)) and values == point.values { return slopes }

  @set(point.values)
  code = @program.code
  var recorder = Recorder(code, @sieve.sources)
  _ = recorder.run(code) catch _ { panic("recording makes no run fail") }
  found = Slopes {
    rows: @sieve.real_slopes(code, recorder.tape),
    could_tip: tipping.could_tip(code, recorder.kinks.list(code), @sieve.sources),
  }

  @latest_slopes = (point.values, found)
  found
}

fn Trials.set(edit self, values: [F64]) {
  for j, knob in @brief.knobs {
    // A zero that doesn't move keeps its sign, as it does for whoever follows the plan.
    value = if values[j] == knob.start { knob.start } else { values[j] }
    @program.set(knob.limits.name, value) catch _ { panic("it's listed, and finite") }
  }
}
