// Plans many changes together, to bring outputs into the ranges that were asked for.

import ./errors { Error }
import ./pass_counter { pass_limit }
import ./program { Program }
import ./request { Request }
import ./search
import ./trials { Trials }

pub data Move { measurement: Text, old_value: F64, new_value: F64, is_on_limit: Bool }

pub data Plan {
  moves: List<Move>,  // The largest, in steps, is first. Equal ones are in the request's order.
  values: Map<Text, F64>,  // Every output, with all the moves made.
  unmet: List<Text>,  // The requested outputs that are still out of range.
  size: F64,  // The square root of the sum of the squared moves, each in steps.
}

pub fn Plan.is_met(self) -> Bool { @unmet.is_empty() }

internal fn plan(program: Program, request: Request) -> Plan fails Error {
  (unchanged, _, passes) = program.evaluate_with([])
  request.check(program)
  trials = Trials(program, request, unchanged, pass_limit(passes))
  found = search.run(trials)

  var moves = List<(Move, F64)>()
  for j, knob in trials.knobs {
    if found[j] == knob.start { continue }
    move = Move {
      measurement: knob.limits.name,
      old_value: knob.start,
      new_value: found[j],
      is_on_limit: knob.limits.ends_at(found[j]),
    }

    moves.push((move, knob.steps(knob.start, found[j]).abs()))
  }

  moves.sort_by(((_, steps)) => -steps)
  plan_of(program, request, moves.map(((move, _)) => move), trials.size_of(found))
}

// Does just what the plan's user will, so that the outputs owe nothing to the search.
fn plan_of(program: Program, request: Request, take moves: List<Move>, size: F64) -> Plan
    fails Error {
  var changed = copy program
  for move in moves { changed.set(move.measurement, move.new_value) }
  values = changed.evaluate()
  unmet = request.outputs.filter(it => not it.has(values[it.name])).map(it => it.name)
  Plan { moves, values, unmet, size }
}
