// Plans for measurements that have grains.

import adjoint { Builder, Plan, Program, Range, Request }
import ./helpers/plans {
  at_least, at_most, between, expect_moves, plan_block, plan_for, request_for,
}
import ./helpers/programs { block, of_two }
import ./helpers/sums { linear_program, weighted_sum }

fn grains(names: [Str], grain: F64) -> List<Range> { names.map(name => Range { name, grain }) }

fn expect_met(plan: Plan, volume: F64, size: F64) {
  expect plan.is_met() and plan.values["volume"].is_near(volume, 1e-4)
  expect plan.size.is_near(size, 1e-4)
}

fn just_x(start: F64) -> Program { of_two(start, 0.0, (edit _, x, _) => x) }

const sixty = between("volume", 60.0, 61.0)

test "new values go to the nearest multiples, and one that didn't move stays between them" {
  expect_moves(plan_block([sixty]), [("x", 12.3077), ("y", 23.0769)], 1e-4)
  plan = plan_block([sixty], grains(["x", "y", "z"], 0.5))
  expect_met(plan, 60.5, 2.9155)
  expect_moves(plan, [("x", 12.5), ("y", 23.0)], 0.0)
}

test "a measurement with no grain keeps the unrounded plan's value" {
  plan = plan_block([sixty], grains(["x"], 0.5))
  expect_met(plan, 60.5769, 2.9354)
  expect_moves(plan, [("x", 12.5), ("y", plan_block([sixty]).moves[1].new_value)], 0.0)
}

test "a measurement that's rounded back to its old value isn't among the moves" {
  program = of_two(10.0, 10.0, (edit b, x, y) => b.add(b.multiply(100.0, x), y))
  more = at_least("volume", 1290.0)
  expect plan_for(program, [more]).moves[1].new_value.is_near(10.0280, 1e-4)
  plan = plan_for(program, [more], grains(["x", "y"], 0.5))
  expect_met(plan, 1310.0, 3.0)
  expect_moves(plan, [("x", 13.0)], 0.0)
}

test "a multiple is counted from zero, and is the number that would be typed" {
  (start, grain, range, end, size) = each(
    (0.0, 0.1, at_least("volume", 0.28), 0.3, 0.3),
    (0.0, 0.1, at_most("volume", -0.68), -0.7, 0.7),
    (1.03, 0.25, at_least("volume", 1.9), 2.0, 0.97),
  )

  plan = plan_for(just_x(start), [range], grains(["x"], grain))
  expect_met(plan, end, size)
  expect_moves(plan, [("x", end)], 0.0)
}

test "a grain that's too fine to matter changes nothing" {
  expect plan_block([sixty], grains(["x", "y"], each(1e-17, 5e-324))) == plan_block([sixty])
}

test "a grain that isn't finite and above zero is refused, even if nothing has to move" {
  grain = each(0.0, -0.0, -0.5, F64.infinity(), -F64.infinity(), F64.nan())
  range = each(sixty, between("volume", 50.0, 51.0))
  expect block().plan(request_for(block(), [range], grains(["x"], grain))) fails :bad_request("x")
}

test "an output can't have a grain" {
  request = request_for(block(), [Range { ..sixty, grain: 0.5 }])
  expect block().plan(request) fails :bad_request("volume")
}

test "rounding may end on a limit, but not past it" {
  (highest, x) = each((12.5, 12.5), (12.4, 12.0))
  plan = plan_block([sixty], [Range { name: "x", highest, grain: 0.5 }])
  expect plan.moves[0].new_value == x and plan.moves[0].is_on_limit == (x == highest)
}

test "a measurement with no multiple within its limits doesn't move" {
  plan = plan_block([sixty], [Range { name: "x", lowest: 9.0, highest: 11.0, grain: 4.0 }])
  expect plan.unmet == ["volume"]
  expect_moves(plan, [("y", 27.0)])
}

test "nothing moves if every multiple is further from the range than the start is" {
  grain = each(1.0, F64.max_value())
  plan = plan_for(just_x(0.4), [between("volume", 0.5, 0.6)], grains(["x"], grain))
  expect plan.unmet == ["volume"] and plan.moves.is_empty()
}

test "a value goes to its other side if the nearest miss, and the order is the rounded plan's" {
  plan = plan_block([sixty], grains(["x", "y", "z"], 1.0))
  expect_met(plan, 60.0, 2.8284)
  expect_moves(plan, [("x", 12.0), ("y", 24.0)], 0.0)

  request = Request { outputs: [sixty], measurements: grains(["y", "x", "z"], 1.0) }
  expect_moves(block().plan(request), [("y", 24.0), ("x", 12.0)], 0.0)
}

test "if no multiples will do, the plan is the nearest" {
  plan = plan_block([between("volume", 60.2, 60.8)], grains(["x", "y", "z"], 1.0))
  expect plan.unmet == ["volume"] and plan.values["volume"] == 60.0
  expect_moves(plan, [("x", 12.0), ("y", 24.0)], 0.0)
}

test "rounding finds a value's other multiple when the nearest can't run" {
  // This is x, but for a hole at 2.
  holed = of_two(0.0, 0.0, (edit b, x, _) => b.add(x, b.divide(0.0, b.subtract(x, 2.0))))
  expect_moves(plan_for(holed, [at_least("volume", 2.1)], grains(["x"], 1.0)), [("x", 3.0)], 0.0)
}

test "a multiple at which the program never ends is passed over, on either side" {
  program = of_two(0.0, 0.0, (edit b, x, _) => {
    b.repeat_while((edit it) => it.equal(x, 2.0), (edit _) => {})
    x
  })

  (range, end) = each((at_least("volume", 2.1), 3.0), (at_least("volume", 1.1), 1.0))
  expect_moves(plan_for(program, [range], grains(["x"], 1.0)), [("x", end)], 0.0)
}

test "rounding finds a value's other multiple when no slope points to it" {
  program = of_two(0.0, 0.0, (edit b, x, _) => b.floor(x))
  plan = plan_for(program, [at_least("volume", 1.0)], grains(["x"], 0.3))
  expect plan.is_met()
  expect_moves(plan, [("x", 1.2)], 0.0)
}

test "a measurement stays put, if its only multiple is a step back that spoils the plan" {
  program = of_two(10.3, 0.0, (edit b, x, y) => b.add(x, y))
  limits = [Range { name: "x", highest: 10.4, grain: 1.0 }, Range { name: "y", grain: 1.0 }]
  plan = plan_for(program, [at_least("volume", 15.2)], limits)
  expect plan.is_met()
  expect_moves(plan, [("y", 5.0)], 0.0)
}

test "a measurement whose multiples both break a hold stays put, and the others still move" {
  var b = Builder()
  (x, y) = (b.measurement("x", 0.3), b.measurement("y", 0.0))
  b.output("volume", b.add(x, y))
  b.output("balance", x)
  outputs = [at_least("volume", 10.0), between("balance", 0.2, 0.4)]
  plan = plan_for(b.finish(), outputs, grains(["x"], 1.0))
  expect plan.unmet == ["volume"]
  expect_moves(plan, [("y", 9.6)])
}

test "values go back from two walls at once, though no single one makes the program run" {
  program = of_two(5.0, 5.0, (edit b, x, y) => {
    b.add(b.sqrt(b.subtract(x, 0.2)), b.sqrt(b.subtract(y, 0.2)))
  })

  limits = ["x", "y"].map(name => Range { name, lowest: 0.0, grain: 1.0 })
  plan = plan_for(program, [at_most("volume", 0.1)], limits)
  expect plan.unmet == ["volume"]
  expect_moves(plan, [("x", 1.0), ("y", 1.0)], 0.0)
}

test "a held output stays in range, even if only moving nothing will keep it there" {
  var b = Builder()
  (x, y) = (b.measurement("x", 0.3), b.measurement("y", 0.0))
  b.output("volume", b.add(x, y))
  b.output("balance", b.subtract(x, y))
  outputs = [at_least("volume", 10.0), between("balance", 0.2, 0.4)]
  plan = plan_for(b.finish(), outputs, grains(["x", "y"], 1.0))
  expect plan.unmet == ["volume"] and plan.moves.is_empty()
}

// The volume is a weighted sum of measurements that start at zero, and have grains of 1.
fn whole_plan(weights: [F64], volume: Range) -> Plan {
  program = linear_program([("volume", weights)])
  plan_for(program, [volume], program.measurement_names().map(name => Range { name, grain: 1.0 }))
}

test "when every move rounds away to nothing, just enough are rounded up instead" {
  plan = whole_plan(List.filled(100, 1.0), at_least("volume", 36.0))
  expect_met(plan, 36.0, 6.0)
}

test "of two flips that would each meet a plan, rounding takes the one that makes it smaller" {
  plan = whole_plan([3.0, 1.0], at_least("volume", 31.0))
  expect_moves(plan, [("0", 9.0), ("1", 4.0)], 0.0)
}

test "rounding flips one value up and another down, though either alone is worse" {
  // With no grains they're 1.40 and 1.54, so the nearest multiples give 32.
  plan = whole_plan([10.0, 11.0], between("volume", 30.9, 31.1))
  expect plan.is_met()
  expect_moves(plan, [("0", 2.0), ("1", 1.0)], 0.0)
}

test "one measurement is left at its old value, if only that keeps the balance" {
  var b = Builder()
  parts = ["a", "b", "c"].map(name => b.measurement(name, 0.0))
  for (name, slopes) in [("volume", [2.0, 1.0, 4.0]), ("balance", [6.0, -6.0, 2.0])] {
    b.output(name, weighted_sum(edit b, List.filled_by(3, j => (parts[j], slopes[j]))))
  }

  limits = ["a", "b", "c"].map(name => Range { name, lowest: 0.0, highest: 1.0, grain: 1.0 })
  plan = plan_for(b.finish(), [at_least("volume", 100.0), between("balance", -0.5, 0.5)], limits)
  expect plan.unmet == ["volume"] and plan.values.values() == [3.0, 0.0]
  expect_moves(plan, [("a", 1.0), ("b", 1.0)], 0.0)
}
