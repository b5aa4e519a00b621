// Tries values for a request's measurements on the program, and keeps the best that it has seen.

import ./brief { Brief, Point }
import ./program { Program }

pub type Trials {
  brief: read Brief,
  pub readonly program: Program,  // A copy, which has the values that were last set.
  pub readonly best: Point,
}

pub fn Trials.new(brief: Brief) -> Trials {
  Trials { brief, program: brief.program, best: brief.start }
}

// Tries the values, and keeps the point if it's the best so far.
pub fn Trials.attempt(edit self, values: [F64]) -> Point? {
  point = try @point_at(values)
  @offer(point)
  point
}

// Returns none if a value isn't finite, or the run fails or makes too many passes.
pub fn Trials.point_at(edit self, values: [F64]) -> Point? {
  if not values.all(value => value.is_finite()) { return none }
  @set(values)
  found = try (@program.evaluate_within(@brief.pass_limit) catch _ { none })
  Point { values, outputs: @brief.ranges.map(it => found[it.name]), size: @brief.size_of(values) }
}

pub fn Trials.offer(edit self, point: Point) {
  if @brief.is_better(point, @best) { @best = point }
}

// Makes a point the best, unless the best is better in every way.
pub fn Trials.prefer(edit self, point: Point) {
  if not @brief.is_better(@best, point) { @best = point }
}

pub fn Trials.set(edit self, values: [F64]) {
  for j, knob in @brief.knobs {
    // A zero that doesn't move keeps its sign, as it does for whoever follows the plan.
    value = if values[j] == knob.start { knob.start } else { values[j] }
    @program.set(knob.limits.name, value) catch _ { panic("it's listed, and finite") }
  }
}
