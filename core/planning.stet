// Plans many changes together, to bring outputs into the ranges that were asked for.

import ./brief { Brief }
import ./errors { Error }
import ./fallback { search_until_met }
import ./grains { is_multiple, multiples_around }
import ./pass_counter { pass_limit }
import ./program { Program }
import ./request { Range, Request }
import ./rounding

pub data Move { measurement: Text, old_value: F64, new_value: F64, is_on_limit: Bool }

pub data Plan {
  moves: List<Move>,  // The largest, in steps, is first. Equal ones are in the request's order.
  values: Map<Text, F64>,  // Every output, with all the moves made.
  unmet: List<Text>,  // The requested outputs that are still out of range.
  size: F64,  // The square root of the sum of the squared moves, each in steps.
}

pub fn Plan.is_met(self) -> Bool { @unmet.is_empty() }

internal fn plan(program: Program, request: Request) -> Plan fails Error {
  claim if succeeds { request.is_sound_for(program) }
  claim if succeeds {
    result.is_true_of(program, request) and result.keeps_to(request)
  }

  claim if succeeds and program.evaluate() returns before { result.keeps_in_range(request, before) }

  (unchanged, _, passes) = program.evaluate_with([])
  request.check(program)
  brief = Brief(program, request, unchanged, pass_limit(passes))
  ideal = search_until_met(brief)
  has_grains = request.measurements.any(it => it.grain is not none)
  found = if has_grains { rounding.run(brief, ideal).values } else { ideal.values }

  var moves = List<(Move, F64)>()
  for j, knob in brief.knobs {
    if found[j] == knob.start { continue }
    if not knob.limits.has(found[j]) { panic("the search keeps within the limits") }
    if knob.limits.grain is some(grain) and multiples_around(found[j], grain).0 != found[j] {
      panic("rounding only moves to multiples")
    }

    move = Move {
      measurement: knob.limits.name,
      old_value: knob.start,
      new_value: found[j],
      is_on_limit: knob.limits.ends_at(found[j]),
    }

    moves.push((move, knob.steps(knob.start, found[j]).abs()))
  }

  moves.sort_by(((_, steps)) => -steps)
  made = plan_of(program, request, moves.map(((move, _)) => move), brief.size_of(found))
  for range in request.outputs {
    if range.has(unchanged[range.name]) and not range.has(made.values[range.name]) {
      panic("the search only goes to better points")
    }
  }

  made
}

// Does just what the plan's user will, so that the outputs owe nothing to the search.
fn plan_of(program: Program, request: Request, take moves: List<Move>, size: F64) -> Plan
    fails Error {
  claim if succeeds {
    result.is_true_of(program, request) and identical(result.moves, old moves)
  }

  var changed = copy program
  for i, move in moves {
    invariant with_moves(program, moves[..i]) is some(so_far) and identical(so_far, changed)

    changed.set(move.measurement, move.new_value)
  }

  values = changed.evaluate()
  unmet = request.outputs.filter(it => not it.has(values[it.name])).map(it => it.name)
  Plan { moves, values, unmet, size }
}

// Whether the values are what the program gives with the moves made, and the unmet outputs are just
// those that are then out of range.
internal spec fn Plan.is_true_of(self, program: Program, request: Request) -> Bool {
  with_moves(program, @moves) is some(changed)
    and @values.keys() == program.outputs.keys()
    and changed.gives(@values.values())
    and @unmet == request.outputs.filter(it => not is_within(it, @values)).map(it => it.name)
    and @is_met() == request.outputs.all(it => is_within(it, @values))
}

// Whether each move is of a listed measurement, and ends within its limits and on its grain.
internal spec fn Plan.keeps_to(self, request: Request) -> Bool {
  every move in @moves {
    any limits in request.measurements {
      limits.name == move.measurement
        and limits.lowest <= move.new_value <= limits.highest
        and if limits.grain is some(grain) { is_multiple(move.new_value, grain) } else { true }
    }
  }
}

// Whether every output that began in range is still in it.
internal spec fn Plan.keeps_in_range(self, request: Request, before: Map<Text, F64>) -> Bool {
  every range in request.outputs {
    if is_within(range, before) { is_within(range, @values) }
  }
}

spec fn with_moves(program: Program, moves: [Move]) -> Program? {
  last = moves.last() else return program
  (try with_moves(program, moves[..moves.size - 1])).with_value(last.measurement, last.new_value)
}

spec fn is_within(range: Range, values: Map<Text, F64>) -> Bool {
  values.get(range.name) is some(value) and range.lowest <= value <= range.highest
}
