// Plans for outputs that curve, bend or jump, and for programs that can't run everywhere.

import adjoint { Builder, Program, Value }
import random
import ./helpers/plans { at_least, at_most, between, expect_moves, plan_for }
import ./helpers/programs { of_two }
import ./helpers/sums { weighted_sum }

test "a plan follows a curve to the smallest change" {
  program = of_two(1.0, 8.0, (edit b, w, h) => b.multiply(w, h))
  plan = plan_for(program, [between("volume", 50.0, 50.01)])
  expect plan.is_met() and plan.size.is_near(4.4721, 1e-4)
  expect_moves(plan, [("x", 5.0), ("y", 10.0)], 1e-3)
}

test "a first slope that points to where the run fails doesn't stop the search" {
  plan = plan_for(of_two(100.0, 0.0, (edit b, x, _) => b.sqrt(x)), [at_most("volume", 1.0)])
  expect plan.is_met()
  expect_moves(plan, [("x", 1.0)], 1e-6)
}

type Curve = steep | fading | flat_at_first | slow | inverse | cubic | wave

test "a plan follows a curve over many steps, however much its slope changes" {
  curve = each(Curve.all)
  (start, range, end) = match curve {
    :steep => (0.0, at_least("volume", 1e30), 1e30.ln())
    :fading => (0.0, at_most("volume", 1e-100), 1e100.ln())
    :flat_at_first => (-100.0, between("volume", 1.0, 1.001), 0.0)
    :slow => (1.0, at_least("volume", 30.0), 30.0.exp())
    :inverse => (1.0, at_least("volume", 1e4), 1e-4)
    :cubic => (-2.0, at_least("volume", 27.0), 3.0)
    :wave => (0.1, at_most("volume", 0.0), 0.0.acos())
  }

  program = of_two(start, 0.0, (edit b, x, _) => match curve {
    :steep | :flat_at_first => b.exp(x)
    :fading => b.exp(b.negate(x))
    :slow => b.ln(x)
    :inverse => b.divide(1.0, x)
    :cubic => b.power(x, 3.0)
    :wave => b.cos(x)
  })

  plan = plan_for(program, [range])
  expect plan.is_met()
  expect_moves(plan, [("x", end)], 1e-6 * (end - start).abs())
}

test "a plan finds the near side of a small, far target" {
  program = of_two(30.0, 40.0, (edit b, x, y) => {
    b.add(b.multiply(x, x), b.multiply(b.multiply(y, y), 16.0))
  })

  // The nearest point of the ellipse, by looking all around it.
  angles = List.filled_by(10_000, i => F64(i) * 1.6e-4)
  least = try angles.map(it => (30.0 - it.cos()).hypot(40.0 - it.sin() / 4.0)).min()
  plan = plan_for(program, [at_most("volume", 1.0)])
  expect plan.is_met() and plan.size.is_near(least, 1e-5)
}

test "an output is held in a narrow range all the way around a bend" {
  var b = Builder()
  (x, y) = (b.measurement("x", 8.0), b.measurement("y", 6.0))
  b.output("radius", b.sqrt(b.add(b.multiply(x, x), b.multiply(y, y))))
  b.output("x", x)
  held = between("radius", 10.0 - 1e-9, 10.0 + 1e-9)

  plan = plan_for(b.finish(), [held, at_most("x", -6.0)])
  expect plan.is_met()
  expect_moves(plan, [("x", -6.0), ("y", 8.0)], 1e-6)

  nearest = plan_for(b.finish(), [held, at_most("x", -11.0)])
  expect nearest.unmet == ["x"] and nearest.values["x"] < -9.999
}

test "a plan for an output that peaks short of its range ends at the peak" {
  program = of_two(0.0, 0.0, (edit b, x, y) => b.add(b.sin(x), b.cos(b.subtract(y, 1.0))))
  plan = plan_for(program, [at_least("volume", 2.5)])
  expect not plan.is_met() and plan.values["volume"] > 1.9999
}

type Obstacle = plateau | ridge | cliff | failure

test "once a measurement has done all that it can, a weaker one does the rest" {
  obstacle = each(Obstacle.all)

  // Each is 10x + y until x is 1.
  program = of_two(0.0, 0.0, (edit b, x, y) => {
    useful = match obstacle {
      :plateau => b.min(x, 1.0)
      :ridge => b.subtract(1.0, b.abs(b.subtract(x, 1.0)))
      :cliff => b.choose(b.less(1.0, x), (edit past) => past.number(-50.0), (edit _) => x)
      :failure => b.add(x, b.multiply(b.sqrt(b.subtract(1.0, x)), 0.0))
    }

    b.add(b.multiply(useful, 10.0), y)
  })

  plan = plan_for(program, [between("volume", 40.0, 40.01)])
  expect plan.is_met()
  expect_moves(plan, [("y", 30.0), ("x", 1.0)], 1e-4)
}

test "a measurement that can't move at all without a failure doesn't hold back another" {
  wall = each(0.0, 1.0)
  program = of_two(wall, 0.0, (edit b, x, y) => {
    b.output("root", b.sqrt(b.subtract(wall, x)))
    b.add(x, y)
  })

  plan = plan_for(program, [at_least("volume", wall + 0.5)])
  expect plan.is_met()
  expect_moves(plan, [("y", 0.5)])
}

test "requesting an output that can fail steers a plan around it" {
  program = of_two(10.0, 20.0, (edit b, x, y) => {
    b.output("gap", b.sqrt(b.subtract(y, x)))
    b.subtract(b.multiply(3.0, x), y)
  })

  plan = plan_for(program, [between("volume", 50.0, 51.0), at_least("gap", 0.5)])
  expect plan.is_met() and plan.size.is_near(16.0517, 1e-4)
  expect_moves(plan, [("x", 25.125), ("y", 25.375)], 1e-6)
}

type Term = line | plateau | ridge | wall | logarithm | root | hump

// Returns the term, then the x at which its slope times the force is x, and its value there.
fn Term.build(self, edit b: Builder, x: Value, corner: F64, force: F64) -> (Value, F64, F64) {
  stopped = min(force, corner)
  match self {
    :line => (x, force, force)
    :plateau => (b.min(x, corner), stopped, stopped)
    :ridge => (b.subtract(corner, b.abs(b.subtract(x, corner))), stopped, stopped)
    :wall => (b.add(x, b.multiply(b.sqrt(b.subtract(corner, x)), 0.0)), stopped, stopped)
    :logarithm => {
      best = ((1.0 + 4.0 * force).sqrt() - 1.0) / 2.0
      (b.ln(b.add(x, 1.0)), best, (1.0 + best).ln())
    }
    :root => (b.sqrt(x), (force / 2.0).pow(2.0 / 3.0), (force / 2.0).pow(1.0 / 3.0))
    :hump => {
      best = force / (1.0 + force)
      (b.subtract(x, b.multiply(0.5, b.multiply(x, x))), best, best - 0.5 * best * best)
    }
  }
}

// The terms are concave, so the smallest plan is the one that gives each the same force.
test "a sum of many curves, kinks and walls gets its smallest plan" {
  (size, seed) = (each(2, 5, 20), each(0..8))
  var rng = random.new(u64(seed)), b = Builder(), squares = 0.0, target = 0.0
  var terms = List<(Value, F64)>()
  force = 0.2 + 5.0 * rng.float()
  for j in 0..size {
    term = if j == 0 { Term.line } else { Term.all[rng.below(Term.all.size)] }
    (weight, corner) = (0.2 + 3.0 * rng.float(), F64(rng.below(3)) * rng.float())
    x = b.measurement("{j}", 0.0)
    (value, best, gain) = term.build(edit b, x, corner, weight * force)
    terms.push((value, weight))
    squares += best * best
    target += weight * gain
  }

  b.output("volume", weighted_sum(edit b, terms))
  plan = plan_for(b.finish(), [between("volume", target, target + 0.01)])
  expect plan.is_met() and plan.size.is_near(squares.sqrt(), 1e-3 * plan.size)
}

// Its volume is -x, and it walks to 9.5 in strides of x.
fn walker() -> Program {
  of_two(1.0, 0.0, (edit b, x, _) => {
    walked = b.variable(0.0)
    b.repeat_while(
      (edit check) => check.less(check.get(walked), 9.5),
      (edit pass) => pass.increase(walked, x),
    )
    b.negate(x)
  })
}

test "a plan may make a loop longer" {
  plan = plan_for(walker(), [at_least("volume", -0.25)])
  expect plan.is_met()
  expect_moves(plan, [("x", 0.25)])
}

test "a try that makes a loop endless is passed over, by the unchanged program's limit" {
  set_time_limit(120s)
  plan = plan_for(walker(), [at_least("volume", 0.5)])
  expect not plan.is_met() and plan.moves.size == 1

  // The unchanged run makes ten passes, so a try may make 1,000,100.
  expect 9.5 / 1_000_101.0 < plan.moves[0].new_value < 1e-4
}
