// Plans that list a measurement which cancels out of an output, so that only noise is left of it.

import adjoint { Builder, Program, Range, Request, Value }
import random
import ./helpers/plans { at_least, at_most, between, checked_plan, expect_moves, plan_for }
import ./helpers/programs { of_two }

// Its rocker and its height are measured from a datum.
fn rockered(tail_weight: F64, nose_weight: F64) -> Program {
  var b = Builder()
  (tail, middle) = (b.measurement("tail", 40.0), b.measurement("middle", 10.0))
  (nose, datum) = (b.measurement("nose", 120.0), b.measurement("datum", 0.0))
  ends = b.add(
    b.multiply(tail_weight, b.subtract(tail, datum)),
    b.multiply(nose_weight, b.subtract(nose, datum)),
  )

  b.output("rocker", b.subtract(ends, b.subtract(middle, datum)))
  b.output("height", b.subtract(tail, datum))
  b.finish()
}

const heights: List<Range> = [
  between("tail", 35.0, 45.0),
  between("middle", 5.0, 15.0),
  between("nose", 115.0, 125.0),
]

test "a datum doesn't move, though the other measurements can't reach the range" {
  datum = each(Range { name: "datum" }, between("datum", -50.0, 50.0))
  plan = plan_for(rockered(0.3, 0.7), [at_least("rocker", 100.0)], heights + [datum])
  expect plan.unmet == ["rocker"] and plan.values["rocker"].is_near(96.0, 1e-12)
  expect_moves(plan, [("tail", 45.0), ("middle", 5.0), ("nose", 125.0)], 0.0)
}

test "a datum doesn't move a hair when the other measurements can reach the range" {
  plan = plan_for(rockered(0.3, 0.7), [between("rocker", 90.0, 91.0)], heights)
  expect plan.is_met() and plan.size.is_near(3.1822, 1e-4)
  expect plan.moves.all(it => it.measurement != "datum")
}

test "whatever noise the weights leave, a datum meets no range that's out of reach" {
  hundredths = F64(each(1..100))
  program = rockered(hundredths / 100.0, (100.0 - hundredths) / 100.0)
  plan = plan_for(program, [at_least("rocker", 130.0)], heights)
  expect not plan.is_met() and plan.moves.all(it => it.measurement != "datum")
}

test "a datum that cancels out of one output moves for the sake of another" {
  outputs = [between("rocker", 85.0, 87.0), at_least("height", 50.0)]
  request = Request { outputs, measurements: [Range { name: "datum" }] }
  plan = checked_plan(rockered(0.3, 0.7), request, _ => 1.0)
  expect plan.is_met() and plan.values["rocker"].is_near(86.0, 1e-9)
  expect plan.size.is_near(10.0, 1e-9)
  expect_moves(plan, [("datum", -10.0)])
}

test "a density that cancels out of the balance doesn't move" {
  var b = Builder()
  (tail, nose) = (b.measurement("tail", 500.0), b.measurement("nose", 400.0))
  r = b.measurement("r", 0.03)
  (back, front) = (b.multiply(r, tail), b.multiply(r, nose))
  moment = b.add(b.multiply(back, 300.0), b.multiply(front, 1500.0))
  b.output("balance", b.divide(moment, b.add(back, front)))

  density = each(Range { name: "r" }, between("r", 0.01, 0.1))
  limits = [between("tail", 490.0, 510.0), between("nose", 390.0, 410.0), density]
  plan = plan_for(b.finish(), [at_least("balance", 900.0)], limits)
  expect plan.unmet == ["balance"] and plan.values["balance"].is_near(846.6667, 1e-4)
  expect_moves(plan, [("tail", 490.0), ("nose", 410.0)], 0.0)
}

test "a plan uses a slope that's tiny, if nothing cancels to leave it" {
  program = of_two(1.0, 0.0, (edit b, x, _) => b.multiply(1e-18, x))
  plan = plan_for(program, [at_least("volume", 5e-18)])
  expect plan.is_met()
  expect_moves(plan, [("x", 5.0)])
}

test "a plan uses a slope that's left when all but a millionth cancels" {
  program = of_two(10.0, 50.0, (edit b, x, y) => b.add(b.subtract(x, b.multiply(0.999999, x)), y))
  plan = plan_for(program, [at_least("volume", 51.00101)], [at_most("y", 51.0)])
  expect plan.is_met()
  expect_moves(plan, [("x", 1010.0), ("y", 51.0)], 1e-3)
}

// README.md gives this limit.
test "a slope that's left when all but a trillionth cancels is taken for noise" {
  program = of_two(10.0, 0.0, (edit b, x, _) => b.subtract(x, b.multiply(0.999999999999, x)))
  expect plan_for(program, [at_least("volume", 1.0)]).moves.is_empty()
}

// Ways for a measurement to drop out of a weighted mean.
type Idler = datum | density | angle | exponent

// Returns a part's share of the top and of the bottom of the mean.
fn Idler.weigh(self, edit b: Builder, idle: Value, part: Value, weight: F64) -> (Value, Value) {
  (height, mass) = match self {
    :datum => (b.subtract(part, idle), b.number(weight))
    :density => (part, b.multiply(idle, weight))
    :angle => {
      (x, y) = (b.multiply(part, b.cos(idle)), b.multiply(part, b.sin(idle)))
      (b.sqrt(b.add(b.multiply(x, x), b.multiply(y, y))), b.number(weight))
    }
    :exponent => (b.ln(b.multiply(b.exp(b.divide(part, 64.0)), b.exp(idle))), b.number(weight))
  }

  (b.multiply(height, mass), mass)
}

// The volume is a weighted mean of the parts, less one of them, and `idle` cancels out of it. It's
// given in a unit of its own, and may be used in a long loop, be on a tie, or change the weight.
fn any_idling(edit rng: random.Rng, idler: Idler, unit: F64, step: F64) -> Program {
  var b = Builder()
  parts = List.filled_by(2 + rng.below(4), j => b.measurement("{j}", 20.0 + 100.0 * rng.float()))
  start = if idler is :density { 0.5 + rng.float() } else { F64(rng.below(2)) * rng.float() }
  given = b.measurement("idle", start * unit, step)
  idle = b.divide(if rng.below(2) == 0 { b.max(given, start * unit) } else { given }, unit)

  (top, bottom) = (b.variable(0.0), b.variable(0.0))
  b.repeat([1.0, 150.0][rng.below(2)], (edit pass, _) => {
    for part in parts[1..] {
      (moment, mass) = idler.weigh(edit pass, idle, part, 0.1 + rng.float())
      pass.increase(top, moment)
      pass.increase(bottom, mass)
    }
  })

  (moment, mass) = idler.weigh(edit b, idle, parts[0], 0.7)
  mean = b.subtract(b.divide(b.get(top), b.get(bottom)), b.divide(moment, mass))
  b.output("volume", b.multiply(mean, 10.0.powi(10 * rng.below(5) - 20)))
  b.output("weight", b.get(bottom))
  b.finish()
}

test "a measurement that cancels out does what an unlisted one does, in any units" {
  (idler, batch) = (each(Idler.all), each(0..4))
  for seed in 50 * batch..50 * (batch + 1) {
    var rng = random.new(u64(seed))
    unit = 10.0.powi(6 * rng.below(5) - 12)
    step = [0.01, 1.0][rng.below(2)] * unit
    program = any_idling(edit rng, idler, unit, step)
    before = program.evaluate()
    lowest = before["volume"] + [1e-3, 1e3][rng.below(2)] * before["volume"].abs()
    outputs: List<Range> = [at_least("volume", lowest), at_most("weight", 9.0 * before["weight"])]

    names = program.measurement_names()
    parts = names[..rng.below(names.size)].map(
      it => between(it, program.get(it) - 5.0, program.get(it) + 5.0)
    )
    room = [0.1 * unit, F64.infinity()][rng.below(2)]
    idle = between("idle", program.get("idle") - room, program.get("idle") + room)

    without = program.plan(Request { outputs, measurements: parts })
    plan = program.plan(Request { outputs, measurements: parts + [idle] })
    has_moved = plan.moves.any(it => it.measurement == "idle")
    expect (seed, has_moved, plan.unmet) == (seed, false, without.unmet)
    expect plan.size.is_near(without.size, 1e-6 * without.size)
  }
}

test "a slope that's left when all but a billionth cancels is real, in any units, or at a tie" {
  (left, unit) = (each(1e-3, 1e-6, 1e-9), each(1e-30, 1.0, 1e30))
  (scale, is_tied) = (each(1e-30, 1.0, 1e30), each(false, true))
  var b = Builder()
  given = b.measurement("x", 10.0 * unit, unit)
  x = b.divide(if is_tied { b.max(10.0 * unit, given) } else { given }, unit)
  b.output("volume", b.multiply(b.subtract(x, b.multiply(1.0 - left, x)), scale))

  outputs: List<Range> = [at_least("volume", 20.0 * left * scale)]
  plan =
    checked_plan(b.finish(), Request { outputs, measurements: [Range { name: "x" }] }, _ => unit)
  expect plan.is_met() and plan.size.is_near(10.0, 1e-3)
}
