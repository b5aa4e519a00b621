// Requests, and plans for outputs that are linear in the measurements.

import adjoint { Builder, Program, Range, Request }

pub fn between(name: Str, lowest: F64, highest: F64) -> Range { Range { name, lowest, highest } }
pub fn at_least(name: Str, lowest: F64) -> Range { Range { name, lowest } }
pub fn at_most(name: Str, highest: F64) -> Range { Range { name, highest } }

// Lists every measurement, with no limits but those that are given.
pub fn request_for(program: Program, outputs: [Range], limits: [Range] = []) -> Request {
  measurements = program.measurement_names()
    .map(name => limits.first_where(it => it.name == name) else Range { name })

  Request { outputs, measurements }
}

// Its volume is 3x + y, which is 50.
fn block() -> Program {
  var b = Builder()
  (x, y) = (b.measurement("x", 10.0), b.measurement("y", 20.0, step: 2.0))
  _ = b.measurement("z", 5.0)
  b.output("volume", b.add(b.multiply(3.0, x), y))
  b.finish()
}

const more = between("volume", 63.0, 64.0)

test "nothing moves if everything is already in range, whose ends count" {
  outputs: List<Range> = each([between("volume", 50.0, 51.0)], [at_most("volume", 50.0)], [])
  plan = block().plan(request_for(block(), outputs))
  expect plan.is_met() and plan.moves.is_empty() and plan.size == 0.0
  expect plan.values == block().evaluate()
}

test "nothing moves if no measurement is listed" {
  plan = block().plan(Request { outputs: [more], measurements: [] })
  expect not plan.is_met() and plan.unmet == ["volume"]
  expect plan.moves.is_empty() and plan.size == 0.0 and plan.values["volume"] == 50.0
}

test "a request has to name real outputs and measurements" {
  expect block().plan(request_for(block(), [Range { name: "girth" }])) fails :unknown_name("girth")
  expect block()
    .plan(Request { outputs: [more], measurements: [Range { name: "q" }] }) fails :unknown_name("q")
}

test "an output that's listed twice, or whose range holds no number, is refused" {
  outputs: List<Range> = each(
    [more, more],
    [between("volume", 64.0, 63.0)],
    [between("volume", F64.nan(), 64.0)],
    [at_most("volume", F64.nan())],
  )

  expect block().plan(request_for(block(), outputs)) fails :bad_request("volume")
}

test "a measurement that's listed twice, or isn't within its limits, is refused" {
  measurements: List<Range> = each(
    [Range { name: "x" }, Range { name: "y" }, Range { name: "x" }],
    [between("x", 11.0, 12.0)],
    [at_most("x", 9.0)],
    [between("x", 11.0, 9.0)],
    [at_least("x", F64.nan())],
    [at_most("x", F64.nan())],
  )

  // It's refused even if there's nothing to do.
  outputs: List<Range> = each([more], [])
  expect block().plan(Request { outputs, measurements }) fails :bad_request("x")
}

test "an output and a measurement may share a name" {
  var b = Builder()
  b.output("x", b.measurement("x", 1.0))
  expect b.finish().plan(request_for(b.finish(), [at_least("x", 0.0)])).is_met()
}

test "planning fails as the unchanged program does, whatever the request" {
  var b = Builder()
  b.output("volume", b.sqrt(b.measurement("x", -1.0)))
  outputs: List<Range> = each([more], [], [more, more], [Range { name: "girth" }])
  expect b.finish().plan(request_for(b.finish(), outputs)) fails :not_finite("volume")
}
