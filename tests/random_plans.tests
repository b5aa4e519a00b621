// Plans for random programs, which are full of ties, jumps, failures and slopes that aren't finite.

import adjoint { Builder, Program, Range, Request }
import random
import ./helpers/plans { between, checked_plan }
import ./helpers/random_requests { any_request, with_any_grains }
import ./helpers/scripts { any_script }
import ./helpers/sums { weighted_sum }

test "any plan for a random program is true, within its limits, and no worse than the start" {
  batch = each(0..8)
  var met = 0, nearer = 0
  for seed in 100 * batch..100 * (batch + 1) {
    program = any_script(seed).build()
    _ = program.evaluate() catch e {
      expect ("{program.plan(Request { outputs: [], measurements: [] }).size}" catch it { "{it}" })
        == "{e}"
      continue
    }

    plan = checked_plan(program, any_request(seed, program), _ => 1.0)
    if not plan.moves.is_empty() {
      if plan.is_met() { met += 1 } else { nearer += 1 }
    }
  }

  expect met >= 3 and nearer >= 3
}

// A plain model of rounding. Returns the multiples next to the value that are within the limits,
// with the nearest first.
fn multiples_near(value: F64, limits: Range) -> List<F64> {
  per_unit = (1.0 / (limits.grain else return [value])).round()
  all = List.filled_by(5, k => ((value * per_unit).round() + F64(k - 2)) / per_unit)
  sides = [
    all.last_where(it => it <= value) else value,
    all.first_where(it => it >= value) else value,
  ]
  sides.filter(it => limits.lowest <= it <= limits.highest).sorted_by(it => (it - value).abs())
}

fn meets(program: Program, request: Request) -> Bool {
  values = program.evaluate() catch _ { return false }
  request.outputs.all(it => it.lowest <= values[it.name] <= it.highest)
}

// Whether the changed program runs, with some output nearer to its range and none further.
fn gains(program: Program, changed: Program, request: Request) -> Bool {
  (before, after) = (program.evaluate(), changed.evaluate() catch _ { return false })
  nearings = request.outputs.map(it => {
    (was, now) = (before[it.name], after[it.name])
    max(max(it.lowest - was, was - it.highest), 0.0)
      - max(max(it.lowest - now, now - it.highest), 0.0)
  })

  nearings.all(it => it >= 0.0) and nearings.any(it => it > 0.0)
}

type Mending = not_needed | by_one | by_leaving_one | not_promised

// Checks a plan with grains against the plan without them, and says what the model made of it.
fn check_rounding(program: Program, request: Request) -> Mending {
  measurements = request.measurements.map(it => Range { ..it, grain: none })
  var sides = Map<Text, List<F64>>(), nearest = copy program, planned = copy program
  for move in program.plan(Request { ..request, measurements }).moves {
    limits =
      request.measurements.first_where(it => it.name == move.measurement) else panic("listed")
    sides[move.measurement] = multiples_near(move.new_value, limits)
    nearest.set(move.measurement, sides[move.measurement].first() else move.old_value)
  }

  plan = checked_plan(program, request, _ => 1.0)
  for move in plan.moves {
    expect sides[move.measurement].has(move.new_value)
    planned.set(move.measurement, move.new_value)
  }

  if meets(nearest, request) {
    for name in program.measurement_names() { expect planned.get(name) == nearest.get(name) }
    return :not_needed
  }

  for name, values in sides {
    var sent = copy nearest
    sent.set(name, values.last() else continue)
    if meets(sent, request) {
      expect plan.is_met()
      return :by_one
    }
  }

  for name, _ in sides {
    var left = copy nearest
    left.set(name, program.get(name))
    if gains(program, left, request) {
      expect gains(program, planned, request)
      return :by_leaving_one
    }
  }

  :not_promised
}

test "a random program's plan has the nearest multiples, or is met if flipping one would do" {
  batch = each(0..4)
  var mended = 0
  for seed in 300 * batch..300 * (batch + 1) {
    program = any_script(seed).build()
    _ = program.evaluate() catch _ { continue }
    request = with_any_grains(seed, any_request(seed, program))
    mended += Int(check_rounding(program, request) is :by_one)
  }

  expect mended >= 3
}

// Its ripples are shorter than a coarse grain, so slopes say little about a value's other side.
fn any_rippled(edit rng: random.Rng) -> Program {
  var b = Builder()
  values = List.filled_by(2 + rng.below(9), j => b.measurement("{j}", 10.0 * rng.float() - 5.0))
  for i in 0..=rng.below(3) {
    terms = values.map(value => {
      rippled = b.add(value, b.multiply(b.sin(b.multiply(value, 9.0)), 0.1 * rng.float()))
      (rippled, 2.0 * rng.float() - 1.0)
    })

    b.output("{i}", weighted_sum(edit b, terms))
  }

  b.finish()
}

test "where slopes mislead, a plan has the nearest multiples, or is met if flipping one would do" {
  batch = each(0..4)
  var mended = 0
  for seed in 400 * batch..400 * (batch + 1) {
    var rng = random.new(u64(seed))
    program = any_rippled(edit rng)
    request = with_any_grains(rng.below(1 << 30), any_request(rng.below(1 << 30), program))
    mended += Int(check_rounding(program, request) is :by_one)
  }

  expect mended >= 10
}

// The volume is out of reach, so the measurements end on their limits, which are whole numbers, or
// wherever keeps the holds. Those are too narrow for most roundings.
test "a plan gains something whenever the nearest multiples do, with one left at its old value" {
  batch = each(0..4)
  var mended = 0
  for seed in 300 * batch..300 * (batch + 1) {
    var rng = random.new(u64(seed)), b = Builder()
    values = List.filled_by(2 + rng.below(7), j => b.measurement("{j}", 0.0))
    outputs = List.filled_by(2 + rng.below(2), i => {
      b.output("{i}", weighted_sum(edit b, values.map(it => (it, F64(rng.below(13) - 6)))))
      if i == 0 { between("0", 1000.0, 1001.0) } else { between("{i}", -0.5, 0.5) }
    })

    measurements = List.filled_by(values.size, j => Range {
      ..between("{j}", -F64(rng.below(2)), F64(1 + rng.below(2))),
      grain: if rng.below(6) == 0 { none } else { 1.0 },
    })

    mended += Int(check_rounding(b.finish(), Request { outputs, measurements }) is :by_leaving_one)
  }

  expect mended >= 10
}
