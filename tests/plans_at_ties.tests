// Plans that start where a slope holds on only one side, or isn't finite.

import adjoint { Builder, Range, Request, Value }
import random
import ./helpers/plans { at_least, at_most, between, checked_plan, expect_moves, plan_for }
import ./helpers/programs { of_two, stair }
import ./helpers/sums { weighted_sum }

test "a gain beyond a tie is found whichever operand comes first, up or down" {
  (is_x_first, is_up) = (each(false, true), each(false, true))
  program = of_two(60.0, 0.0, (edit b, x, _) => {
    (left, right) = if is_x_first { (x, b.number(60.0)) } else { (b.number(60.0), x) }
    if is_up { b.max(left, right) } else { b.min(left, right) }
  })

  plan = plan_for(program, [if is_up { at_least("volume", 62.0) } else { at_most("volume", 58.0) }])
  expect plan.is_met()
  expect_moves(plan, [("x", if is_up { 62.0 } else { 58.0 })])
}

type Snag = kink | root | both_roots | jump_up | stair | index

test "a measurement that only looks useful doesn't move, and the other does the job" {
  snag = each(Snag.all)
  program = of_two(0.0, 0.0, (edit b, x, y) => b.subtract(y, match snag {
    :kink => b.multiply(10.0, b.abs(x))
    :root => b.sqrt(x)
    :both_roots => b.add(b.sqrt(x), b.sqrt(b.negate(x)))
    :jump_up =>
      b.choose(b.less(0.0, x), (edit past) => past.number(-100.0), (edit here) => here.number(0.0))
    :stair => b.multiply(b.floor(x), 100.0)
    :index => b.load(b.array([0.0, -100.0]), x)
  }))

  range = if snag is :kink | :root { at_least("volume", 3.0) } else { between("volume", 3.0, 4.0) }
  plan = plan_for(program, [range])
  expect plan.is_met()
  expect_moves(plan, [("y", 3.0)])
}

test "a measurement whose slope isn't finite can still help" {
  plan = plan_for(of_two(0.0, 0.0, (edit b, x, _) => b.sqrt(x)), [between("volume", 3.0, 3.1)])
  expect plan.is_met()
  expect_moves(plan, [("x", 9.0)], 1e-6)
}

test "if both directions gain, the plan takes the one that's smaller, or that the limits allow" {
  (down_slope, limits, end): (F64, Range, F64) = each(
    (1.0, Range { name: "x" }, 3.0),
    (2.0, Range { name: "x" }, -1.5),
    (1.0, at_most("x", 2.0), -3.0),
    (2.0, at_least("x", -1.4), 3.0),
  )

  program = of_two(0.0, 0.0, (edit b, x, _) => b.max(x, b.multiply(x, -down_slope)))
  plan = plan_for(program, [at_least("volume", 3.0)], [limits])
  expect plan.is_met()
  expect_moves(plan, [("x", end)])
}

test "each of many measurements at a tie goes the way that gains more" {
  var b = Builder()
  total = b.variable(0.0)
  for i in 0..40 {
    x = b.multiply(b.measurement("{i}", 0.0), if i % 3 == 0 { -1.0 } else { 1.0 })
    b.increase(total, b.max(b.negate(x), b.multiply(x, 2.0)))
  }

  b.output("volume", b.get(total))
  plan = plan_for(b.finish(), [at_least("volume", 80.0)])
  expect plan.is_met() and plan.size.is_near(40.0.sqrt(), 1e-9)
}

test "a gain that's too near the tie for a whole step to see is found" {
  program = of_two(0.0, 0.0, (edit b, x, _) => {
    b.subtract(b.max(0.0, x), b.multiply(5.0, b.multiply(x, x)))
  })

  plan = plan_for(program, [at_least("volume", 0.032)])
  expect plan.is_met()
  expect_moves(plan, [("x", 0.04)], 1e-6)
}

test "a gain that comes only in a jump is found" {
  program = of_two(3.0, 0.0, (edit b, x, _) => b.floor(x))
  plan = plan_for(program, [at_least("volume", 5.0)])
  expect plan.is_met()
  expect_moves(plan, [("x", 5.0)], 1e-6)
}

test "a plan moves two measurements together, where neither gains alone" {
  program = of_two(1.0, each(1.0, 2.0), (edit b, x, y) => b.min(x, y))
  plan = plan_for(program, [at_least("volume", 5.0)])
  expect plan.is_met() and plan.moves.size == 2
  expect plan.moves.all(it => it.new_value.is_near(5.0, 1e-4))
}

test "a tie that no requested output uses changes no plan" {
  var b = Builder()
  (x, y, z) = (b.measurement("x", 0.0), b.measurement("y", 0.0), b.measurement("z", 0.0))
  b.output("volume", b.add(b.multiply(0.3, x), b.multiply(-0.4, y)))
  b.output("other", b.add(b.abs(b.add(x, z)), b.abs(b.subtract(y, y))))
  plan = plan_for(b.finish(), [at_least("volume", 25.0)])
  expect plan.is_met()
  expect_moves(plan, [("y", -40.0), ("x", 30.0)])
}

test "listing a measurement that's on a stair doesn't keep another from doing the job" {
  plan = plan_for(stair(), [between("volume", 79.5, 80.5)], [between("x", 50.0, 61.0)])
  expect plan.is_met()
  expect_moves(plan, [("x", 53.5)])
}

test "a plan that's found without the rough measurements is rounded like any other" {
  limits = Range { name: "x", lowest: 50.0, highest: 61.0, grain: 0.2 }
  plan = plan_for(stair(), [between("volume", 79.5, 80.5)], [limits])
  expect plan.is_met() and plan.values["volume"].is_near(80.4, 1e-9)
  expect_moves(plan, [("x", 53.4)], 0.0)
}

test "listing measurements whose slopes aren't finite doesn't keep another from doing the job" {
  var b = Builder()
  (x, s, t) = (b.measurement("x", 0.0), b.measurement("s", 0.0), b.measurement("t", 0.0))
  b.output("volume", b.add(b.multiply(2.0, x), b.multiply(10.0, b.sqrt(t))))
  b.output("balance", b.subtract(b.multiply(0.5, b.sqrt(b.add(s, t))), x))
  plan = plan_for(b.finish(), [between("volume", 7.75, 8.25), between("balance", -4.25, -3.75)])
  expect plan.is_met()
  expect_moves(plan, [("x", 3.875)])
}

// Work that's on a tie when its operand is zero, or has no finite slope there.
type Roughness = stair | corner | cap | root | root_of_sum | wall

fn Roughness.build(self, edit b: Builder, s: Value, other: Value) -> Value {
  match self {
    :stair => b.subtract(b.floor(s), b.multiply(s, 0.1))
    :corner => b.abs(s)
    :cap => b.min(s, other)
    :root => b.sqrt(s)
    :root_of_sum => b.sqrt(b.add(s, other))
    :wall => s  // Only an output that isn't requested has its root.
  }
}

// The ranges are around what the smooth measurements give at some point within their limits.
test "a plan is met whenever it would be without listing the rough measurements" {
  batch = each(0..8)
  var met = 0
  for seed in 150 * batch..150 * (batch + 1) {
    var rng = random.new(u64(seed)), b = Builder()
    smooth = List.filled_by(1 + rng.below(2), j => b.measurement("x{j}", 0.0))
    rough = List.filled_by(1 + rng.below(3), j => b.measurement("s{j}", 0.0))
    kinds = rough.map(_ => Roughness.all[rng.below(Roughness.all.size)])
    output_count = 1 + rng.below(2)
    for i in 0..output_count {
      var terms = smooth.map(x => {
        curved = b.add(x, b.multiply(b.sin(x), rng.float()))
        (curved, 4.0 * rng.float() - 2.0)
      })

      for j, s in rough {
        term = kinds[j].build(edit b, s, rough[(j + 1) % rough.size])
        terms.push((term, [0.5, -1.0, 10.0, -10.0][rng.below(4)]))
      }

      b.output("{i}", weighted_sum(edit b, terms))
    }

    for j, s in rough {
      if kinds[j] is :wall { b.output("root {j}", b.sqrt(s)) }
    }

    program = b.finish()
    var moved = copy program
    listed = List.filled_by(smooth.size, j => {
      value = 16.0 * rng.float() - 8.0
      moved.set("x{j}", value)
      between("x{j}", min(value, 0.0) - rng.float(), max(value, 0.0) + rng.float())
    })

    ends = moved.evaluate().values()
    outputs = List.filled_by(output_count, i => between("{i}", ends[i] - 0.25, ends[i] + 0.25))
    if not program.plan(Request { outputs, measurements: listed }).is_met() { continue }

    var measurements = listed + List.filled_by(rough.size, j => Range { name: "s{j}" })
    rng.shuffle(edit measurements)
    plan = checked_plan(program, Request { outputs, measurements }, _ => 1.0)
    expect (seed, plan.is_met()) == (seed, true)
    met += 1
  }

  expect met >= 100
}
