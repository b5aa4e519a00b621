// Requests, and plans for outputs that are linear in the measurements.

import adjoint { Builder, Plan, Program, Range, Request }
import ./helpers/plans {
  at_least, at_most, between, expect_moves, plan_block, plan_for, request_for,
}
import ./helpers/programs { block, stair }

const more = between("volume", 63.0, 64.0)

test "nothing moves if everything is already in range, whose ends count" {
  outputs: List<Range> = each([between("volume", 50.0, 51.0)], [at_most("volume", 50.0)], [])
  plan = block().plan(request_for(block(), outputs))
  expect plan.is_met() and plan.moves.is_empty() and plan.size == 0.0
  expect plan.values == block().evaluate()
}

test "nothing moves if no measurement is listed" {
  plan = block().plan(Request { outputs: [more], measurements: [] })
  expect not plan.is_met() and plan.unmet == ["volume"]
  expect plan.moves.is_empty() and plan.size == 0.0 and plan.values["volume"] == 50.0
}

test "a request has to name real outputs and measurements" {
  expect block().plan(request_for(block(), [Range { name: "girth" }])) fails :unknown_name("girth")
  expect block()
    .plan(Request { outputs: [more], measurements: [Range { name: "q" }] }) fails :unknown_name("q")
}

test "an output that's listed twice, or whose range holds no number, is refused" {
  outputs: List<Range> = each(
    [more, more],
    [between("volume", 64.0, 63.0)],
    [between("volume", F64.nan(), 64.0)],
    [at_most("volume", F64.nan())],
  )

  expect block().plan(request_for(block(), outputs)) fails :bad_request("volume")
}

test "a measurement that's listed twice, or isn't within its limits, is refused" {
  measurements: List<Range> = each(
    [Range { name: "x" }, Range { name: "y" }, Range { name: "x" }],
    [between("x", 11.0, 12.0)],
    [at_most("x", 9.0)],
    [between("x", 11.0, 9.0)],
    [at_least("x", F64.nan())],
    [at_most("x", F64.nan())],
  )

  // It's refused even if there's nothing to do.
  outputs: List<Range> = each([more], [])
  expect block().plan(Request { outputs, measurements }) fails :bad_request("x")
}

fn stair_plan(outputs: [Range], measurements: [Range]) -> Plan {
  stair().plan(Request { outputs, measurements })
}

test "a request's first bad entry is named, with the outputs before the measurements" {
  (backward, girth) = (between("volume", 2.0, 1.0), Range { name: "girth" })
  (low_x, q) = (at_most("x", 50.0), Range { name: "q" })
  expect stair_plan([backward, girth], [q]) fails :bad_request("volume")
  expect stair_plan([girth, backward], [q]) fails :unknown_name("girth")
  expect stair_plan([more], [low_x, q]) fails :bad_request("x")
  expect stair_plan([more], [q, low_x]) fails :unknown_name("q")
}

test "an output and a measurement may share a name" {
  var b = Builder()
  b.output("x", b.measurement("x", 1.0))
  expect b.finish().plan(request_for(b.finish(), [at_least("x", 0.0)])).is_met()
}

test "planning fails as the unchanged program does, whatever the request" {
  var b = Builder()
  b.output("volume", b.sqrt(b.measurement("x", -1.0)))
  outputs: List<Range> = each([more], [], [more, more], [Range { name: "girth" }])
  expect b.finish().plan(request_for(b.finish(), outputs)) fails :not_finite("volume")
}

test "the smallest plan spreads the change by each measurement's steps, up or down" {
  (range, x, y) = each((more, 13.0, 24.0), (at_most("volume", 37.0), 7.0, 16.0))
  plan = plan_block([range])
  expect plan.is_met() and plan.size.is_near(3.6056, 1e-4)
  expect_moves(plan, [("x", x), ("y", y)])
}

test "planning doesn't change the program" {
  program = block()
  expect program.plan(request_for(program, [more])).is_met() and program.get("x") == 10.0
}

test "a measurement that a limit stops ends exactly on it, and the others do the rest" {
  plan = plan_block([more], [at_most("x", 11.0)])
  expect plan.is_met() and plan.size.is_near(5.0990, 1e-4)
  expect_moves(plan, [("y", 30.0), ("x", 11.0)])
  expect plan.moves.map(it => it.is_on_limit) == [false, true]
}

test "a measurement whose limits leave no room doesn't move" {
  plan = plan_block([more], [between("x", 10.0, 10.0)])
  expect plan.is_met()
  expect_moves(plan, [("y", 33.0)])
}

test "if the limits allow no met plan, it's the nearest, however far that is" {
  range = each(more, at_least("volume", 1e30), at_least("volume", F64.infinity()))
  plan = plan_block([range], [at_most("x", 11.0), at_most("y", 26.0)])
  expect plan.unmet == ["volume"] and plan.values["volume"] == 59.0
  expect_moves(plan, [("y", 26.0), ("x", 11.0)], 0.0)
}

test "a plan that takes all that the limits allow is met" {
  plan = plan_block([more], [at_most("x", 11.0), at_most("y", 30.0)])
  expect plan.is_met()
  expect_moves(plan, [("y", 30.0), ("x", 11.0)], 0.0)
}

// Its volume is a + b + c, and its balance is 2c - a.
fn trio() -> Program {
  var b = Builder()
  parts = ["a", "b", "c"].map(name => b.measurement(name, 10.0))
  b.output("volume", b.add(b.add(parts[0], parts[1]), parts[2]))
  b.output("balance", b.subtract(b.multiply(2.0, parts[2]), parts[0]))
  b.finish()
}

const fuller: List<Range> = [at_least("volume", 47.0), between("balance", 9.0, 11.0)]

test "one output is raised while another is held" {
  plan = plan_for(trio(), fuller)
  expect plan.is_met() and plan.size.is_near(10.0499, 1e-4)
  expect_moves(plan, [("a", 17.0), ("b", 16.0), ("c", 14.0)])
}

test "a plan that isn't met gains what it can, and still holds what was in range" {
  plan = plan_for(trio(), fuller, [at_most("a", 11.0), at_most("b", 12.0)])
  expect plan.unmet == ["volume"] and 33.996 <= plan.values["volume"] <= 34.0
  expect 9.0 <= plan.values["balance"] <= 11.0
}

test "equal moves, and outputs that are out of range, are in the request's order" {
  order: List<Text> = each(["a", "b", "c"], ["c", "a", "b"])
  outputs: List<Range> = [at_most("balance", -50.0), at_least("volume", 47.0)]
  measurements = order.map(name => Range { name })
  expect trio()
      .plan(Request { outputs: outputs[1..], measurements }).moves
      .map(it => it.measurement)
    == order
  expect trio().plan(Request { outputs, measurements: [] }).unmet == ["balance", "volume"]
}
