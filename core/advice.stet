// Finds the changes that raise one output while barely moving another.
//
// Slopes only propose a change. They're exact at one point, and a whole step can cross a kink or
// follow a curve, so each change is tried on the real program before it's suggested.

import ./errors { Error }
import ./program { Program }
import ./report { Report }

pub data Goal {
  increase: Text,    // The output to raise.
  hold: Text,        // The output to keep where it is,
  tolerance: F64,    // and how far it may move either way.
  count: Size = 10,  // How many suggestions are wanted.
} where tolerance >= 0.0

// Adding `change` to the measurement, and to no other, moves the goal's first output by `gain` and
// its second by `drift`.
pub data Suggestion { measurement: Text, change: F64, gain: F64, drift: F64 }

internal fn suggest(program: Program, report: Report, goal: Goal) -> List<Suggestion> fails Error {
  claim if succeeds {
    every suggestion in result {
      suggestion.gain > 0.0 and suggestion.drift.abs() <= goal.tolerance
    }
  }

  claim if succeeds { result.size <= goal.count }
  claim if succeeds {
    every suggestion in result {
      outcome(program, goal) returns start
        and outcome_of_change(program, goal, suggestion.measurement, suggestion.change) returns end
        and identical(suggestion.gain, end.increased - start.increased)
        and identical(suggestion.drift, end.held - start.held)
    }
  }

  before = outcome(program, goal)
  var found = List<Suggestion>()
  for candidate in report.ranked(goal.increase) {
    drift = report.slope(goal.hold, candidate.measurement) * candidate.step
    if found.size == goal.count { break }
    if not (candidate.effect().abs() > 0.0 and drift.abs() <= goal.tolerance) { continue }

    change = candidate.step.copysign(candidate.slope)
    if attempt(program, goal, before, candidate.measurement, change) is some(suggestion) {
      found.push(suggestion)
    }
  }

  found.sort_with((a, b) => a.gain > b.gain)
  found
}

// Makes the change, and returns it if it meets the goal.
fn attempt(
  program: Program,
  goal: Goal,
  before: Outcome,
  measurement: Str,
  change: F64,
) -> Suggestion? fails Error {
  // A change that the program can't even run with is no use.
  after = outcome_of_change(program, goal, measurement, change) catch :not_finite(_)
      | :compared_nan(_)
      | :bad_index(_, _) {
    return none
  }

  (gain, drift) = (after.increased - before.increased, after.held - before.held)
  if gain > 0.0 and drift.abs() <= goal.tolerance {
    Suggestion { measurement, change, gain, drift }
  } else {
    none
  }
}

// The values of a goal's two outputs.
data Outcome { increased: F64, held: F64 }

fn outcome(program: Program, goal: Goal) -> Outcome fails Error {
  values = program.evaluate()
  Outcome {
    increased: values.get(goal.increase) else fail :unknown_name(goal.increase),
    held: values.get(goal.hold) else fail :unknown_name(goal.hold),
  }
}

fn outcome_of_change(program: Program, goal: Goal, measurement: Str, change: F64) -> Outcome
    fails Error {
  var changed = copy program
  changed.set(measurement, program.get(measurement) + change)
  outcome(changed, goal)
}
