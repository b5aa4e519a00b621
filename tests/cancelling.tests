// Plans that list a measurement which cancels out of an output, so that only rounding is left of
// it.

import adjoint { Builder, Program, Range }
import ./curved_plans { of_two }
import ./planning { at_least, at_most, between, expect_moves, plan_for }

// Its rocker is measured from a datum.
fn rockered(tail_weight: F64, nose_weight: F64) -> Program {
  var b = Builder()
  (tail, middle) = (b.measurement("tail", 40.0), b.measurement("middle", 10.0))
  (nose, datum) = (b.measurement("nose", 120.0), b.measurement("datum", 0.0))
  ends = b.add(
    b.multiply(tail_weight, b.subtract(tail, datum)),
    b.multiply(nose_weight, b.subtract(nose, datum)),
  )

  b.output("rocker", b.subtract(ends, b.subtract(middle, datum)))
  b.finish()
}

const heights: List<Range> = [
  between("tail", 35.0, 45.0),
  between("middle", 5.0, 15.0),
  between("nose", 115.0, 125.0),
]

test "a datum doesn't move, though the others can't reach the range" {
  datum = each(Range { name: "datum" }, between("datum", -50.0, 50.0))
  plan = plan_for(rockered(0.3, 0.7), [at_least("rocker", 100.0)], heights + [datum])
  expect plan.unmet == ["rocker"] and plan.values["rocker"].is_near(96.0, 1e-12)
  expect_moves(plan, [("tail", 45.0), ("middle", 5.0), ("nose", 125.0)], 0.0)
}

test "nor does it move a hair when they can" {
  plan = plan_for(rockered(0.3, 0.7), [between("rocker", 90.0, 91.0)], heights)
  expect plan.is_met() and plan.size.is_near(3.1822, 1e-4)
  expect plan.moves.all(it => it.measurement != "datum")
}

test "however the weights round, a datum meets no range that's out of reach" {
  hundredths = F64(each(1..100))
  program = rockered(hundredths / 100.0, (100.0 - hundredths) / 100.0)
  plan = plan_for(program, [at_least("rocker", 130.0)], heights)
  expect not plan.is_met() and plan.moves.all(it => it.measurement != "datum")
}

test "a density that cancels out of the balance doesn't move" {
  var b = Builder()
  (tail, nose) = (b.measurement("tail", 500.0), b.measurement("nose", 400.0))
  r = b.measurement("r", 0.03)
  (back, front) = (b.multiply(r, tail), b.multiply(r, nose))
  moment = b.add(b.multiply(back, 300.0), b.multiply(front, 1500.0))
  b.output("balance", b.divide(moment, b.add(back, front)))

  density = each(Range { name: "r" }, between("r", 0.01, 0.1))
  limits = [between("tail", 490.0, 510.0), between("nose", 390.0, 410.0), density]
  plan = plan_for(b.finish(), [at_least("balance", 900.0)], limits)
  expect plan.unmet == ["balance"] and plan.values["balance"].is_near(846.6667, 1e-4)
  expect_moves(plan, [("tail", 490.0), ("nose", 410.0)], 0.0)
}

test "a slope that's only tiny still counts" {
  program = of_two(1.0, 0.0, (edit b, x, _) => b.multiply(1e-18, x))
  plan = plan_for(program, [at_least("volume", 5e-18)])
  expect plan.is_met()
  expect_moves(plan, [("x", 5.0)])
}

test "so does one that nearly cancels" {
  program = of_two(10.0, 50.0, (edit b, x, y) => b.add(b.subtract(x, b.multiply(0.999999, x)), y))
  plan = plan_for(program, [at_least("volume", 51.00101)], [at_most("y", 51.0)])
  expect plan.is_met()
  expect_moves(plan, [("x", 1010.0), ("y", 51.0)], 1e-3)
}
