// Runs far larger programs than the tests do, to catch a cost that grows faster than the work.

import adjoint { Builder, Goal, Plan, Program, Range, Request }
import ../demo/board
import ../tests/helpers/sums { linear_program }

data Wrong { what: Text }

fn check(what: Str, holds: Bool) {
  if not holds { fail Wrong { what } }
}

// Ten million operations, which should take few bytes each, and agree with what a nudge does.
fn check_long_run() {
  fine = board.build(slices: 4000, strips: 240)
  report = fine.differentiate_all()
  check("the run is long", report.taped_operations > 10_000_000)
  check("the tape is small", report.tape_bytes < 8 * report.taped_operations)
  check("recording changes no value", report.values == fine.evaluate())
  for name in ["length", "notch depth", "width 0", "thickness 14", "rail 20"] {
    nudged = (volume_with(fine, name, 1e-3) - volume_with(fine, name, -1e-3)) / 2e-3
    check(name, (report.slope("volume", name) / nudged - 1.0).abs() < 1e-6)
  }
}

fn volume_with(program: Program, name: Str, change: F64) -> F64 {
  var changed = copy program
  changed.set(name, program.get(name) + change)
  changed.evaluate().get("volume") else panic("the board has a volume")
}

// Half a million measurements, in more than a million registers and instructions.
fn check_wide_program() {
  count = 500_000
  var b = Builder()
  items = b.array(List.filled_by(count, i => b.measurement("{i}", F64(i))))
  total = b.variable(0.0)
  for i in 0..count {
    item = b.load(items, F64(i))
    b.increase(total, b.multiply(item, item))
  }

  b.output("squares", b.get(total))
  ranked = b.finish().differentiate_all().ranked("squares")
  check("every measurement is ranked", ranked.size == count)
  for rank, it in ranked {
    i = count - 1 - rank
    check("rank {rank}", it.measurement == "{i}" and it.slope == F64(2 * i))
  }
}

// One of many measurements is at a tie, and another makes a long nested loop all but endless.
fn check_suggestions() {
  var b = Builder()
  (tied, spacing) = (b.measurement("tied", 0.0), b.measurement("spacing", 1.0, step: 1.0 - 1e-9))
  volume = b.variable(b.subtract(b.max(0.0, tied), b.multiply(spacing, 2.0)))
  for i in 0..200_000 {
    b.increase(volume, b.multiply(b.measurement("{i}", 0.0), 0.5))
  }

  walked = b.variable(0.0)
  b.repeat(b.divide(9999.5, spacing), (edit outer, _) => {
    sum = outer.variable(0.0)
    outer.repeat(1000.0, (edit inner, j) => inner.increase(sum, j))
    outer.increase(walked, outer.get(sum))
  })

  b.output("volume", b.get(volume))
  b.output("balance", 0.0)
  program = b.finish()
  goal = Goal { increase: "volume", hold: "balance", tolerance: 0.0, count: 2 }
  found = program.suggest(program.differentiate_all(), goal)
  check("the tie's gain is first", found.map(it => it.measurement) == ["tied", "0"])
}

// The measurements' slopes run from 0 to 1, and the stronger half of them end on their limits.
fn check_wide_plan() {
  count = 200_000
  slopes = List.filled_by(count, i => F64(i + 1) / F64(count))
  gain = slopes.sum(it => it * min(2.0 * it, 1.0))
  squares = slopes.sum(it => min(2.0 * it, 1.0).powi(2))
  plan = linear_program([("volume", slopes)]).plan(Request {
    outputs: [Range { name: "volume", lowest: gain }],
    measurements: List.filled_by(count, i => Range { name: "{i}", highest: 1.0 }),
  })

  check("the wide plan is met", plan.is_met() and plan.size.is_near(squares.sqrt(), 1e-3))
  check("half are on limits", (plan.moves.count(it => it.is_on_limit) - count / 2).abs() <= 1)
}

// Each output is the sum of two neighboring measurements, and has to rise by 2.
fn check_plan_for_many_outputs() {
  count = 200
  var b = Builder()
  values = List.filled_by(count, i => b.measurement("{i}", 0.0))
  for i in 0..count { b.output("{i}", b.add(values[i], values[(i + 1) % count])) }
  plan = b.finish().plan(Request {
    outputs: List.filled_by(count, i => Range { name: "{i}", lowest: 2.0, highest: 3.0 }),
    measurements: List.filled_by(count, i => Range { name: "{i}" }),
  })

  check("every output is met", plan.is_met() and plan.size.is_near(F64(count).sqrt(), 1e-6))
}

// Every measurement is at a tie, and only one in ten can gain, by going down.
fn check_plan_at_many_ties() {
  count = 2000
  var b = Builder()
  volume = b.variable(0.0)
  for i in 0..count {
    x = b.measurement("{i}", 0.0)
    b.increase(volume, b.negate(if i % 10 == 0 { b.min(0.0, x) } else { b.abs(x) }))
  }

  b.output("volume", b.get(volume))
  plan = b.finish().plan(Request {
    outputs: [Range { name: "volume", lowest: F64(count / 10) }],
    measurements: List.filled_by(count, i => Range { name: "{i}" }),
  })

  check("the ties' plan is met", plan.is_met() and plan.moves.size == count / 10)
  check("each goes down a step", plan.moves.all(it => it.new_value.is_near(-1.0, 1e-6)))
}

// Cut this finely, the board has a little less volume than the demo's, and so needs a larger plan.
fn check_long_plan() {
  fine = board.build(slices: 4000, strips: 240)
  plan = fine.plan(board.request(fine, 37.0, 37.05))
  check("the fine board's plan is met", plan.is_met() and plan.size < 12.0)
  rounded = fine.plan(board.with_grains(board.request(fine, 37.0, 37.05), 0.1, 0.1))
  check("it can be cut to a tenth", rounded.is_met() and rounded.size < 12.0)
}

// Asks for a sum of whole numbers, all of which start at zero.
fn plan_whole_sum(count: Int, lowest: F64, highest: F64) -> Plan {
  linear_program([("volume", List.filled(count, 1.0))]).plan(Request {
    outputs: [Range { name: "volume", lowest, highest }],
    measurements: List.filled_by(count, i => Range { name: "{i}", grain: 1.0 }),
  })
}

// Every move rounds away to nothing, so a great many have to go to their other sides. A plan that
// can't be met takes a try for each measurement, so that one has fewer.
fn check_wide_rounding() {
  plan = plan_whole_sum(200_000, 60_000.5, 60_001.5)
  check("the wide rounding is met", plan.is_met() and plan.moves.size == 60_001)
  missed = plan_whole_sum(3000, 900.6, 900.9)
  check("the nearest whole sum is found", missed.values["volume"] == 901.0)
}

fn main() {
  check_long_run()
  check_wide_program()
  check_suggestions()
  check_wide_plan()
  check_plan_for_many_outputs()
  check_plan_at_many_ties()
  check_long_plan()
  check_wide_rounding()
}
