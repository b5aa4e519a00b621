// Makes requests and plans, and checks what has to hold of every plan.

import adjoint { Plan, Program, Range, Request }
import ./programs { block }

pub fn between(name: Str, lowest: F64, highest: F64) -> Range { Range { name, lowest, highest } }
pub fn at_least(name: Str, lowest: F64) -> Range { Range { name, lowest } }
pub fn at_most(name: Str, highest: F64) -> Range { Range { name, highest } }

// Lists every measurement, with no limits but those that are given.
pub fn request_for(program: Program, outputs: [Range], limits: [Range] = []) -> Request {
  measurements = program.measurement_names()
    .map(name => limits.first_where(it => it.name == name) else Range { name })

  Request { outputs, measurements }
}

// Makes a plan, and checks from the outside all that has to hold of any plan. `step_of` gives each
// measurement's step.
pub fn checked_plan(program: Program, request: Request, step_of: fn(Str) -> F64) -> Plan {
  plan = program.plan(request)
  var changed = copy program, squares = 0.0, order = List<(F64, Int)>()
  for move in plan.moves {
    place = request.measurements.find_where(it => it.name == move.measurement)
      else panic("{move.measurement} wasn't listed")
    limits = request.measurements[place]
    expect move.old_value == changed.get(move.measurement) and move.new_value != move.old_value
    expect limits.lowest <= move.new_value <= limits.highest
    expect move.is_on_limit == [limits.lowest, limits.highest].has(move.new_value)
    if limits.grain is some(grain) {
      over = move.new_value.abs().floor_mod(grain)
      expect min(over, grain - over) <= 2.0 * F64.epsilon() * move.new_value.abs()
    }

    changed.set(move.measurement, move.new_value)

    steps = (move.new_value - move.old_value) / step_of(move.measurement)
    squares += steps * steps
    order.push((-steps.abs(), place))
  }

  expect order.is_sorted()
  if 1e-200 < squares < 1e200 { expect plan.size.is_near(squares.sqrt(), 1e-12 * plan.size) }

  (before, after) = (program.evaluate(), changed.evaluate())
  expect plan.values.map((name, it) => (name, it.bits()))
    == after.map((name, it) => (name, it.bits()))

  var unmet = List<Text>()
  for Range { name, lowest, highest, grain: _ } in request.outputs {
    if not (lowest <= after[name] <= highest) { unmet.push(name) }
    (was, now) = (before[name], after[name])
    if lowest <= was <= highest { expect lowest <= now <= highest }
    expect max(lowest - now, now - highest).clamp(0.0, F64.infinity())
      <= max(lowest - was, was - highest).clamp(0.0, F64.infinity())
  }

  expect plan.unmet == unmet and plan.is_met() == unmet.is_empty()
  plan
}

// Plans for a program whose steps are all 1.
pub fn plan_for(program: Program, outputs: [Range], limits: [Range] = []) -> Plan {
  checked_plan(program, request_for(program, outputs, limits), _ => 1.0)
}

pub fn expect_moves(plan: Plan, expected: [(Str, F64)], tolerance: F64 = 1e-9) {
  expect plan.moves.map(it => it.measurement[..]) == expected.map(((name, _)) => name)
  for i, (_, value) in expected { expect plan.moves[i].new_value.is_near(value, tolerance) }
}

pub fn plan_block(outputs: [Range], limits: [Range] = []) -> Plan {
  request = request_for(block(), outputs, limits)
  checked_plan(block(), request, name => if name == "y" { 2.0 } else { 1.0 })
}
