// Requests, and plans for outputs that are linear in the measurements.

import adjoint { Builder, Plan, Program, Range, Request }

pub fn between(name: Str, lowest: F64, highest: F64) -> Range { Range { name, lowest, highest } }
pub fn at_least(name: Str, lowest: F64) -> Range { Range { name, lowest } }
pub fn at_most(name: Str, highest: F64) -> Range { Range { name, highest } }

// Lists every measurement, with no limits but those that are given.
pub fn request_for(program: Program, outputs: [Range], limits: [Range] = []) -> Request {
  measurements = program.measurement_names()
    .map(name => limits.first_where(it => it.name == name) else Range { name })

  Request { outputs, measurements }
}

// Makes a plan, and checks from the outside all that has to hold of any plan. `step_of` gives each
// measurement's step.
pub fn checked_plan(program: Program, request: Request, step_of: fn(Str) -> F64) -> Plan {
  plan = program.plan(request)
  var changed = copy program, squares = 0.0, order = List<(F64, Int)>()
  for move in plan.moves {
    place = request.measurements.find_where(it => it.name == move.measurement)
      else panic("{move.measurement} wasn't listed")
    limits = request.measurements[place]
    expect move.old_value == changed.get(move.measurement) and move.new_value != move.old_value
    expect limits.lowest <= move.new_value <= limits.highest
    expect move.is_on_limit == [limits.lowest, limits.highest].has(move.new_value)
    if limits.grain is some(grain) {
      over = move.new_value.abs().floor_mod(grain)
      expect min(over, grain - over) <= 2.0 * F64.epsilon() * move.new_value.abs()
    }

    changed.set(move.measurement, move.new_value)

    steps = (move.new_value - move.old_value) / step_of(move.measurement)
    squares += steps * steps
    order.push((-steps.abs(), place))
  }

  expect order.is_sorted()
  if 1e-200 < squares < 1e200 { expect plan.size.is_near(squares.sqrt(), 1e-12 * plan.size) }

  (before, after) = (program.evaluate(), changed.evaluate())
  expect plan.values.map((name, it) => (name, it.bits()))
    == after.map((name, it) => (name, it.bits()))

  var unmet = List<Text>()
  for Range { name, lowest, highest, grain: _ } in request.outputs {
    if not (lowest <= after[name] <= highest) { unmet.push(name) }
    (was, now) = (before[name], after[name])
    if lowest <= was <= highest { expect lowest <= now <= highest }
    expect max(lowest - now, now - highest).clamp(0.0, F64.infinity())
      <= max(lowest - was, was - highest).clamp(0.0, F64.infinity())
  }

  expect plan.unmet == unmet and plan.is_met() == unmet.is_empty()
  plan
}

// Plans for a program whose steps are all 1.
pub fn plan_for(program: Program, outputs: [Range], limits: [Range] = []) -> Plan {
  checked_plan(program, request_for(program, outputs, limits), _ => 1.0)
}

pub fn expect_moves(plan: Plan, expected: [(Str, F64)], tolerance: F64 = 1e-9) {
  expect plan.moves.map(it => it.measurement[..]) == expected.map(((name, _)) => name)
  for i, (_, value) in expected { expect plan.moves[i].new_value.is_near(value, tolerance) }
}

// Its volume is 3x + y, which is 50.
pub fn block() -> Program {
  var b = Builder()
  (x, y) = (b.measurement("x", 10.0), b.measurement("y", 20.0, step: 2.0))
  _ = b.measurement("z", 5.03)
  b.output("volume", b.add(b.multiply(3.0, x), y))
  b.finish()
}

pub fn plan_block(outputs: [Range], limits: [Range] = []) -> Plan {
  request = request_for(block(), outputs, limits)
  checked_plan(block(), request, name => if name == "y" { 2.0 } else { 1.0 })
}

// Its volume is x + 10 floor(s) - s, which is 87, and s is on a tie.
pub fn stair() -> Program {
  var b = Builder()
  (x, s) = (b.measurement("x", 60.0), b.measurement("s", 3.0))
  b.output("volume", b.subtract(b.add(x, b.multiply(10.0, b.floor(s))), s))
  b.finish()
}

const more = between("volume", 63.0, 64.0)

test "nothing moves if everything is already in range, whose ends count" {
  outputs: List<Range> = each([between("volume", 50.0, 51.0)], [at_most("volume", 50.0)], [])
  plan = block().plan(request_for(block(), outputs))
  expect plan.is_met() and plan.moves.is_empty() and plan.size == 0.0
  expect plan.values == block().evaluate()
}

test "nothing moves if no measurement is listed" {
  plan = block().plan(Request { outputs: [more], measurements: [] })
  expect not plan.is_met() and plan.unmet == ["volume"]
  expect plan.moves.is_empty() and plan.size == 0.0 and plan.values["volume"] == 50.0
}

test "a request has to name real outputs and measurements" {
  expect block().plan(request_for(block(), [Range { name: "girth" }])) fails :unknown_name("girth")
  expect block()
    .plan(Request { outputs: [more], measurements: [Range { name: "q" }] }) fails :unknown_name("q")
}

test "an output that's listed twice, or whose range holds no number, is refused" {
  outputs: List<Range> = each(
    [more, more],
    [between("volume", 64.0, 63.0)],
    [between("volume", F64.nan(), 64.0)],
    [at_most("volume", F64.nan())],
  )

  expect block().plan(request_for(block(), outputs)) fails :bad_request("volume")
}

test "a measurement that's listed twice, or isn't within its limits, is refused" {
  measurements: List<Range> = each(
    [Range { name: "x" }, Range { name: "y" }, Range { name: "x" }],
    [between("x", 11.0, 12.0)],
    [at_most("x", 9.0)],
    [between("x", 11.0, 9.0)],
    [at_least("x", F64.nan())],
    [at_most("x", F64.nan())],
  )

  // It's refused even if there's nothing to do.
  outputs: List<Range> = each([more], [])
  expect block().plan(Request { outputs, measurements }) fails :bad_request("x")
}

fn stair_plan(outputs: [Range], measurements: [Range]) -> Plan {
  stair().plan(Request { outputs, measurements })
}

test "a request's first bad entry is named, with the outputs before the measurements" {
  (backward, girth) = (between("volume", 2.0, 1.0), Range { name: "girth" })
  (low_x, q) = (at_most("x", 50.0), Range { name: "q" })
  expect stair_plan([backward, girth], [q]) fails :bad_request("volume")
  expect stair_plan([girth, backward], [q]) fails :unknown_name("girth")
  expect stair_plan([more], [low_x, q]) fails :bad_request("x")
  expect stair_plan([more], [q, low_x]) fails :unknown_name("q")
}

test "an output and a measurement may share a name" {
  var b = Builder()
  b.output("x", b.measurement("x", 1.0))
  expect b.finish().plan(request_for(b.finish(), [at_least("x", 0.0)])).is_met()
}

test "planning fails as the unchanged program does, whatever the request" {
  var b = Builder()
  b.output("volume", b.sqrt(b.measurement("x", -1.0)))
  outputs: List<Range> = each([more], [], [more, more], [Range { name: "girth" }])
  expect b.finish().plan(request_for(b.finish(), outputs)) fails :not_finite("volume")
}

test "the smallest plan spreads the change by each measurement's steps, up or down" {
  (range, x, y) = each((more, 13.0, 24.0), (at_most("volume", 37.0), 7.0, 16.0))
  plan = plan_block([range])
  expect plan.is_met() and plan.size.is_near(3.6056, 1e-4)
  expect_moves(plan, [("x", x), ("y", y)])
}

test "planning doesn't change the program" {
  program = block()
  expect program.plan(request_for(program, [more])).is_met() and program.get("x") == 10.0
}

test "a measurement that a limit stops ends exactly on it, and the others do the rest" {
  plan = plan_block([more], [at_most("x", 11.0)])
  expect plan.is_met() and plan.size.is_near(5.0990, 1e-4)
  expect_moves(plan, [("y", 30.0), ("x", 11.0)])
  expect plan.moves.map(it => it.is_on_limit) == [false, true]
}

test "a measurement whose limits leave no room doesn't move" {
  plan = plan_block([more], [between("x", 10.0, 10.0)])
  expect plan.is_met()
  expect_moves(plan, [("y", 33.0)])
}

test "if the limits allow no met plan, it's the nearest, however far that is" {
  range = each(more, at_least("volume", 1e30), at_least("volume", F64.infinity()))
  plan = plan_block([range], [at_most("x", 11.0), at_most("y", 26.0)])
  expect plan.unmet == ["volume"] and plan.values["volume"] == 59.0
  expect_moves(plan, [("y", 26.0), ("x", 11.0)], 0.0)
}

test "a plan that takes all that the limits allow is met" {
  plan = plan_block([more], [at_most("x", 11.0), at_most("y", 30.0)])
  expect plan.is_met()
  expect_moves(plan, [("y", 30.0), ("x", 11.0)], 0.0)
}

// Its volume is a + b + c, and its balance is 2c - a.
fn trio() -> Program {
  var b = Builder()
  parts = ["a", "b", "c"].map(name => b.measurement(name, 10.0))
  b.output("volume", b.add(b.add(parts[0], parts[1]), parts[2]))
  b.output("balance", b.subtract(b.multiply(2.0, parts[2]), parts[0]))
  b.finish()
}

const fuller: List<Range> = [at_least("volume", 47.0), between("balance", 9.0, 11.0)]

test "one output is raised while another is held" {
  plan = plan_for(trio(), fuller)
  expect plan.is_met() and plan.size.is_near(10.0499, 1e-4)
  expect_moves(plan, [("a", 17.0), ("b", 16.0), ("c", 14.0)])
}

test "a plan that isn't met gains what it can, and still holds what was in range" {
  plan = plan_for(trio(), fuller, [at_most("a", 11.0), at_most("b", 12.0)])
  expect plan.unmet == ["volume"] and 33.996 <= plan.values["volume"] <= 34.0
  expect 9.0 <= plan.values["balance"] <= 11.0
}

test "equal moves, and outputs that are out of range, are in the request's order" {
  order: List<Text> = each(["a", "b", "c"], ["c", "a", "b"])
  outputs: List<Range> = [at_most("balance", -50.0), at_least("volume", 47.0)]
  measurements = order.map(name => Range { name })
  expect trio()
      .plan(Request { outputs: outputs[1..], measurements }).moves
      .map(it => it.measurement)
    == order
  expect trio().plan(Request { outputs, measurements: [] }).unmet == ["balance", "volume"]
}
