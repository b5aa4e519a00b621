// Random linear programs. Each is made around an answer that's chosen first, along with the
// multipliers that prove it the best, so no solver is needed to know what a plan should achieve.

import adjoint { Plan, Program, Range, Request }
import random
import ./helpers/plans { at_least, between, checked_plan, plan_for }
import ./helpers/sums { linear_program }

// Slopes, limits and moves are all in steps.
data Linear { starts: List<F64>, steps: List<F64>, limits: List<(F64, F64)>, rows: List<List<F64>> }

// `spread` is how many powers of ten the measurements' effects differ by.
fn any_linear(edit rng: random.Rng, size: Int, row_count: Int, spread: F64) -> Linear {
  weights = List.filled_by(size, _ => 10.0.pow(spread * (rng.float() - 0.5)))
  is_whole = rng.below(3) == 0
  var rows = List<List<F64>>()
  for _ in 0..row_count {
    scale = 10.0.powi(rng.below(13) - 6)
    var row =
      weights.map(it => it * F64(rng.below(5) - 2) * if is_whole { 1.0 } else { rng.float() })
    if rows.size > 0 and rng.below(4) == 0 {
      // It's the same as an earlier one, or nearly so.
      (earlier, difference) = (rows[rng.below(rows.size)], [0.0, 1e-2, 1e-4][rng.below(3)])
      peak = earlier.sum(it => it.abs()) / (row.sum(it => it.abs()) + 1.0)
      row = List.filled_by(size, j => earlier[j] + difference * peak * row[j])
    }

    rows.push(row.map(it => it * scale))
  }

  Linear {
    starts: List.filled_by(size, _ => F64(rng.below(3) - 1) * 100.0 * rng.float()),
    steps: List.filled_by(size, _ => [1.0, 0.1, 5.0, 1000.0][rng.below(4)]),
    limits: List.filled_by(size, _ => (-any_room(edit rng), any_room(edit rng))),
    rows,
  }
}

fn any_room(edit rng: random.Rng) -> F64 {
  [0.0, 1.0, 3.0 * rng.float(), 1000.0, F64.infinity()][rng.below(5)]
}

fn Linear.build(self) -> Program {
  outputs = List.filled_by(@rows.size, i => {
    ("{i}", List.filled_by(@steps.size, j => @rows[i][j] / @steps[j]))
  })

  linear_program(outputs, @starts, @steps, skips_zeros: true)
}

fn Linear.plan(self, outputs: [Range]) -> Plan {
  measurements = List.filled_by(@steps.size, j => {
    between("{j}", @starts[j] + @limits[j].0 * @steps[j], @starts[j] + @limits[j].1 * @steps[j])
  })

  request = Request { outputs, measurements }
  plan = checked_plan(@build(), request, name => @steps[name.to_int() else panic("a number")])
  for move in plan.moves {
    j = move.measurement.to_int() else panic("a number")
    expect @rows.any(row => row[j] != 0.0)
  }

  plan
}

fn dot(a: [F64], b: [F64]) -> F64 { List.filled_by(a.size, j => a[j] * b[j]).sum() }

fn Linear.pulled_by(self, forces: [F64], strength: F64) -> List<F64> {
  List.filled_by(@steps.size, j => {
    (strength * dot(forces, @rows.map(row => row[j]))).clamp(@limits[j].0, @limits[j].1)
  })
}

// Far more than noise can do to the output, anywhere between the start and these moves.
fn Linear.room(self, row: [F64], moves: [F64]) -> F64 {
  1e-11
    * List
      .filled_by(row.size, j => row[j].abs() * (@starts[j].abs() / @steps[j] + moves[j].abs()))
      .sum()
}

// Returns none if this seed's ranges leave no room to spare, so that nothing is promised.
fn finds_smallest(seed: Int, size: Int, row_count: Int) -> Bool? {
  var rng = random.new(u64(seed))
  linear = any_linear(edit rng, size, row_count, F64(4 * (seed % 3)))
  forces = linear.rows.map(row => {
    F64(rng.below(3) - 1) * 4.0 * rng.float() / (row.sum(it => it.abs()) + 1e-30)
  })

  // Each output that has a force ends on that end of its range. A harder pull goes inside them all.
  best = linear.pulled_by(forces, 1.0)
  inside = linear.pulled_by(forces, 1.0 + 10.0.powi(-rng.below(5)))
  before = linear.build().evaluate().values()
  var outputs = List<Range>()
  for i, row in linear.rows {
    (end, within) = (before[i] + dot(row, best), before[i] + dot(row, inside))
    room = linear.room(row, inside)
    if forces[i] != 0.0 and (within - end) * forces[i].sign() <= 1e3 * room { return none }
    slack = [room, (within - end).abs() + room, F64.infinity()][rng.below(3)]
    lowest = if forces[i] > 0.0 { end } else { min(end, within) - slack }
    highest = if forces[i] < 0.0 { end } else { max(end, within) + slack }
    outputs.push(between("{i}", lowest, highest))
  }

  plan = linear.plan(outputs)
  least = dot(best, best).sqrt()
  plan.is_met() and plan.size.is_near(least, 1e-3 * least)
}

// The last output is out of reach, and the others are held.
fn gains_most(seed: Int, size: Int, row_count: Int) -> Bool {
  var rng = random.new(u64(seed))
  var linear = any_linear(edit rng, size, row_count, F64(4 * (seed % 3)))
  var best = List<F64>(), target = List<F64>()
  for edit limits in linear.limits {
    limits = (max(limits.0, -1e3), min(limits.1, 1e3))

    // A measurement is either held on a limit by its own slope, or has none of its own.
    slope = F64(rng.below(3) - 1) * rng.float()
    inner = limits.0 + rng.float() * (limits.1 - limits.0)
    best.push(if slope > 0.0 { limits.1 } else if slope < 0.0 { limits.0 } else { inner })
    target.push(slope)
  }

  before = linear.build().evaluate().values()
  var outputs = List<Range>()
  for i, row in linear.rows {
    (change, room) = (dot(row, best), 1e3 * linear.room(row, best))
    force = change.sign() * F64(rng.below(2)) * rng.float() / (row.sum(it => it.abs()) + 1e-30)
    for j, slope in row { target[j] += force * slope }

    // The other end may be right where the output starts.
    other = before[i] - change.sign() * [0.0, room, F64.infinity()][rng.below(3)]
    end = before[i] + change + change.sign() * if force == 0.0 { room } else { 0.0 }
    outputs.push(
      if change == 0.0 {
        between("{i}", before[i] - room, before[i] + room)
      } else {
        between("{i}", min(other, end), max(other, end))
      }
    )
  }

  linear.rows.push(target)
  (name, most) = ("{row_count}", dot(target, best))
  start = linear.build().evaluate()[name]
  outputs.insert(
    rng.below(row_count + 1),
    at_least(name, start + (most + 1.0) * [1.01, 1e9][rng.below(2)]),
  )
  plan = linear.plan(outputs)
  plan.unmet == [name] and plan.values[name] - start >= 0.999 * most - linear.room(target, best)
}

test "where outputs are linear, a met plan is found, and it's within 0.1% of the smallest" {
  batch = each(0..8)
  var with_room = 0
  for seed in 500 * batch..500 * (batch + 1) {
    is_found = finds_smallest(seed, 1 + seed % 17, 1 + seed % 7) else continue
    expect (seed, is_found) == (seed, true)
    with_room += 1
  }

  expect with_room >= 100
}

test "a linear output that can't be met gains 99.9% of what it can, while the others are held" {
  batch = each(0..8)
  for seed in 250 * batch..250 * (batch + 1) {
    expect (seed, gains_most(seed, 1 + seed % 17, seed % 7)) == (seed, true)
  }
}

test "a linear plan gains 99.9% where nearly parallel outputs conflict, which takes vast forces" {
  seed = each(1658, 4163, 7271, 7766, 9539, 15314)
  expect gains_most(seed, 1 + seed % 17, seed % 7)
}

test "a linear plan for 120 measurements is the smallest, or else gains 99.9% of what it can" {
  seed = each(0..6)
  expect finds_smallest(seed, 120, 12) != false and gains_most(seed, 120, 20)
}

test "a linear plan gains 99.9% with so many holds that the solver looks ahead" {
  seed = each(0..12)
  expect gains_most(seed, 60, 40)
}

test "holding outputs to the bit costs a plan next to nothing, if they start on whole numbers" {
  (held, rise) = (each(1, 2), each(0.5, 1e3))
  for seed in 0..250 {
    var rng = random.new(u64(seed))
    size = held + 1 + rng.below(4)
    starts = List.filled_by(size, _ => F64(rng.below(21)))
    program = Linear {
      starts,
      steps: List.filled(size, 1.0),
      limits: [],
      rows: List.filled_by(held + 1, _ => List.filled_by(size, _ => F64(rng.below(7) - 3))),
    }.build()

    before = program.evaluate().values()
    limits = List.filled_by(size, j => between("{j}", starts[j] - 5.0, starts[j] + 5.0))
    gains = [0.0, 1e-9].map(room => {
      holds = List.filled_by(held, i => between("{i}", before[i] - room, before[i] + room))
      plan = plan_for(program, holds + [at_least("{held}", before[held] + rise)], limits)
      plan.values["{held}"] - before[held]
    })

    expect (seed, gains[0] >= 0.999 * gains[1] - 1e-6) == (seed, true)
  }
}

test "an output that can't be met doesn't hold back those that have nothing to do with it" {
  seed = each(0..100)
  var rng = random.new(u64(seed))
  (stuck, free) = (any_linear(edit rng, 5, 2, 0.0), any_linear(edit rng, 5, 3, 0.0))
  zeros = List.filled(5, 0.0)
  linear = Linear {
    starts: stuck.starts + free.starts,
    steps: stuck.steps + free.steps,
    limits: List.filled(10, (-2.0, 2.0)),
    rows: stuck.rows.map(row => row + zeros) + free.rows.map(row => zeros + row),
  }

  (before, moves) = (linear.build().evaluate().values(), List.filled_by(10, _ => rng.float()))
  outputs = List.filled_by(5, i => {
    (row, size) = (linear.rows[i], linear.rows[i].sum(it => it.abs()))
    end = before[i] + if i < 2 { 3.0 * size + 1.0 } else { dot(row, moves) }
    between("{i}", end - 0.01 * size, end + 0.01 * size)
  })

  expect linear.plan(outputs).unmet == ["0", "1"]
}

test "if every measurement is needed, each ends exactly on its limit, however weak it is" {
  row = List.filled_by(1000, j => 0.99.powi(j))
  linear = Linear {
    starts: List.filled_by(1000, j => 0.1 * F64(j)),
    steps: List.filled(1000, 0.3),
    limits: List.filled(1000, (-1.0, 0.7)),
    rows: [row],
  }

  plan = linear.plan([at_least("0", 1e6)])
  expect plan.moves.size == 1000 and plan.moves.all(it => it.is_on_limit)
}

test "a linear plan is the smallest, however large or small its slopes and changes are" {
  (slope, change) = each((1e-150, 1.0), (1e150, 1.0), (1e200, 1e300), (1.0, 1e-200), (1e-200, 1.0))
  open = (-F64.infinity(), F64.infinity())
  linear = Linear {
    starts: [0.0, 0.0],
    steps: [1.0, 1.0],
    limits: [open, open],
    rows: [[3.0 * slope, 4.0 * slope]],
  }

  plan = linear.plan([between("0", change, 1.001 * change)])
  expect plan.is_met() and (plan.size / (change / slope)).is_near(0.2, 1e-9)
}
