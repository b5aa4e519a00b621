// Finds the changes that raise one output while barely moving another.
//
// Slopes only propose a change. They're exact at one point, and a whole step can cross a kink or
// follow a curve, so each change is tried on the real program before it's suggested. At a tie,
// a slope holds on only one side, so whatever could tip one is tried both ways.

import ./variant_rows { max_variants }
import ./errors { Error }
import ./pass_counter { pass_limit }
import ./program { Program }
import ./report { Report }

pub data Goal {
  increase: Text,    // The output to raise.
  hold: Text,        // The output to keep where it is,
  tolerance: F64,    // and how far it may move either way.
  count: Size = 10,  // How many suggestions are wanted.
} where tolerance >= 0.0

// Adding `change` to the measurement, and to no other, moves the goal's first output by `gain` and
// its second by `drift`.
pub data Suggestion { measurement: Text, change: F64, gain: F64, drift: F64 }

internal fn suggest(program: Program, report: Report, goal: Goal) -> List<Suggestion> fails Error {
  claim if succeeds {
    every suggestion in result {
      suggestion.gain > 0.0 and suggestion.drift.abs() <= goal.tolerance
    }
  }

  claim if succeeds { result.size <= goal.count }
  claim if succeeds {
    every suggestion in result { is_true_of(program, goal, suggestion) }
  }

  // The same, in terms of the calls that a user would make to find out.
  claim if succeeds {
    every suggestion in result {
      if outcome(program, goal) returns before
          and outcome_of_change(
            program, goal, suggestion.measurement, suggestion.change,
          ) returns after {
        is_difference(suggestion, before, after)
      }
    }
  }

  promising = promising_changes(report, goal) catch e {
    _ = outcome(program, goal)  // A failure of the program's own comes first.
    fail e
  }

  // The changes at ties come first. They're all tried, and leave as many of the others wanted.
  at_ties = changes_at_ties(report)
  candidates = at_ties + promising
  var found = List<Suggestion>(), wanted = goal.count, start = 0
  loop {
    size = min(max(0, at_ties.size - start) + wanted + spare_tries, max_variants)
    group = candidates[start..].first_items(if wanted == 0 { 0 } else { size })
    (before, afters, passes) = try_together(program, goal, group)
    for i, (measurement, change) in group {
      invariant every it in found {
        it.gain > 0.0 and it.drift.abs() <= goal.tolerance and is_true_of(program, goal, it)
      }

      if wanted == 0 { break }
      after = (afters[i] else try_alone(program, goal, measurement, change, pass_limit(passes)))
        else continue
      (gain, drift) = (after.increased - before.increased, after.held - before.held)
      if gain > 0.0 and drift.abs() <= goal.tolerance {
        add_or_improve(edit found, Suggestion { measurement, change, gain, drift })
        if start + i >= at_ties.size { wanted -= 1 }
      }
    }

    start += group.size
    if wanted == 0 or start == candidates.size { break }
  }

  gains = report.slopes_of(goal.increase)
  found.sort_with((a, b) => {
    a.gain > b.gain
      or (a.gain == b.gain and standing(report, gains, a) < standing(report, gains, b))
  })

  found.truncate(goal.count)
  found
}

// A measurement's two directions are tried one after the other, and the second has to do better.
fn add_or_improve(edit found: List<Suggestion>, take added: Suggestion) {
  if found.last() is some(last) and last.measurement == added.measurement {
    if added.gain > last.gain { found[found.size - 1] = added }
  } else {
    found.push(added)
  }
}

// Puts equal gains in order of influence. At a tie the slope depends on the order of the operands,
// so the gain stands in for it.
fn standing(report: Report, gains: [F64], suggestion: Suggestion) -> (F64, u32) {
  column = report.choice.column(suggestion.measurement) else panic("only chosen ones are tried")
  influence = if report.could_tip[column] {
    suggestion.gain
  } else {
    gains[column] * suggestion.change
  }

  (-influence, column)
}

// Whether the program runs with the change, and its outputs then move just as the suggestion says.
internal spec fn is_true_of(program: Program, goal: Goal, suggestion: Suggestion) -> Bool {
  opaque

  program.with_change(suggestion.measurement, suggestion.change) is some(changed)
    and any before: Outcome {
      any after: Outcome {
        has_outcome(program, goal, before)
          and has_outcome(changed, goal, after)
          and is_difference(suggestion, before, after)
      }
    }
}

spec fn is_difference(suggestion: Suggestion, before: Outcome, after: Outcome) -> Bool {
  identical(suggestion.gain, after.increased - before.increased)
    and identical(suggestion.drift, after.held - before.held)
}

spec fn has_outcome(program: Program, goal: Goal, found: Outcome) -> Bool {
  opaque

  any values: List<F64> {
    program.gives(values) and is_outcome_in(program, goal, values, found)
  }
}

spec fn is_outcome_in(program: Program, goal: Goal, values: [F64], found: Outcome) -> Bool {
  program.outputs.position(goal.increase) is some(increased)
    and program.outputs.position(goal.hold) is some(held)
    and identical(values.get(increased), some(found.increased))
    and identical(values.get(held), some(found.held))
}

spec fn has_outcome_with(
  program: Program,
  goal: Goal,
  measurement: Str,
  change: F64,
  found: Outcome,
) -> Bool {
  program.with_change(measurement, change) is some(changed) and has_outcome(changed, goal, found)
}

// Some tries miss the goal, and a few more in a group cost less than another group would.
const spare_tries = 3

// Returns a step up, and then a step down, for each measurement that could tip a tie.
fn changes_at_ties(report: Report) -> List<(Str, F64)> {
  var changes = List<(Str, F64)>()
  for column, could_tip in report.could_tip {
    if not could_tip { continue }
    (name, step) = (report.choice.name(column), report.choice.measurement(column).step)
    changes.extend([(name, step), (name, -step)])
  }

  changes
}

// Returns the other measurements' changes whose slopes meet the goal, in order of influence.
fn promising_changes(report: Report, goal: Goal) -> List<(Str, F64)> fails Error {
  from report

  gains = report.slopes_of(goal.increase)
  if gains.is_empty() { return [] }
  drifts = report.slopes_of(goal.hold)

  var changes = List<(Str, F64)>()
  for column in report.ranked_columns(gains) {
    if report.could_tip[column] { continue }
    step = report.choice.measurement(column).step
    if (gains[column] * step).abs() > 0.0 and (drifts[column] * step).abs() <= goal.tolerance {
      changes.push((report.choice.name(column), step.copysign(gains[column])))
    }
  }

  changes
}

// Returns the outcome with no change, and with each of those that could be tried along with it.
// Also returns how many loop passes the unchanged run made.
fn try_together(
  program: Program,
  goal: Goal,
  changes: [(Str, F64)],
) -> (Outcome, List<Outcome?>, Int) fails Error {
  claim if succeeds {
    has_outcome(program, goal, result.0) and result.1.size == changes.size
  }

  claim if succeeds {
    every i, found in result.1 {
      if found is some(after) {
        has_outcome_with(program, goal, changes[i].0, changes[i].1, after)
      }
    }
  }

  (values, results, passes) = program.evaluate_with(changes)
  increased = values.position(goal.increase) else fail :unknown_name(goal.increase)
  held = values.position(goal.hold) else fail :unknown_name(goal.hold)
  before = Outcome { increased: values.value_at(increased), held: values.value_at(held) }
  (
    before,
    results.map(found => found.map(it => Outcome { increased: it[increased], held: it[held] })),
    passes,
  )
}

// A change that the program can't even run with, or not within the limit, has no outcome.
fn try_alone(program: Program, goal: Goal, measurement: Str, change: F64, limit: Int) -> Outcome?
    fails Error {
  claim if succeeds and result is some(after) {
    has_outcome_with(program, goal, measurement, change, after)
  }

  values = changed_copy(program, measurement, change).evaluate_within(limit) catch :not_finite(_)
      | :compared_nan(_)
      | :bad_index(_, _) {
    none
  }

  outcome_in(try values, goal)
}

// The values of a goal's two outputs.
data Outcome { increased: F64, held: F64 }

fn outcome(program: Program, goal: Goal) -> Outcome fails Error {
  claim if succeeds { has_outcome(program, goal, result) }
  claim every found: Outcome {
    if has_outcome(program, goal, found) { succeeds and identical(result, found) }
  }

  outcome_in(program.evaluate(), goal)
}

fn outcome_in(values: Map<Text, F64>, goal: Goal) -> Outcome fails Error {
  Outcome {
    increased: values.get(goal.increase) else fail :unknown_name(goal.increase),
    held: values.get(goal.hold) else fail :unknown_name(goal.hold),
  }
}

// What a user would do to check a suggestion, with no limit. Only a claim calls this.
fn outcome_of_change(program: Program, goal: Goal, measurement: Str, change: F64) -> Outcome
    fails Error {
  claim if succeeds { has_outcome_with(program, goal, measurement, change, result) }
  claim every found: Outcome {
    if has_outcome_with(program, goal, measurement, change, found) {
      succeeds and identical(result, found)
    }
  }

  outcome(changed_copy(program, measurement, change), goal)
}

fn changed_copy(program: Program, measurement: Str, change: F64) -> Program fails Error {
  var changed = copy program
  changed.set(measurement, program.get(measurement) + change)
  changed
}
