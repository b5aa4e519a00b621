// Runs far larger programs than the tests do, to catch a cost that grows faster than the work.

import adjoint { Builder, Goal, Program }
import ../demo/board

data Wrong { what: Text }

fn check(what: Str, holds: Bool) {
  if not holds { fail Wrong { what } }
}

// Ten million operations, which should take few bytes each, and agree with what a nudge does.
fn check_long_run() {
  fine = board.build(slices: 4000, strips: 240)
  report = fine.differentiate_all()
  check("the run is long", report.taped_operations > 10_000_000)
  check("the tape is small", report.tape_bytes < 8 * report.taped_operations)
  check("recording changes no value", report.values == fine.evaluate())
  for name in ["length", "notch depth", "width 0", "thickness 14", "rail 20"] {
    nudged = (volume_with(fine, name, 1e-3) - volume_with(fine, name, -1e-3)) / 2e-3
    check(name, (report.slope("volume", name) / nudged - 1.0).abs() < 1e-6)
  }
}

fn volume_with(program: Program, name: Str, change: F64) -> F64 {
  var changed = copy program
  changed.set(name, program.get(name) + change)
  changed.evaluate().get("volume") else panic("the board has a volume")
}

// Half a million measurements, in more than a million registers and instructions.
fn check_wide_program() {
  count = 500_000
  var b = Builder()
  items = b.array(List.filled_by(count, i => b.measurement("{i}", F64(i))))
  total = b.variable(0.0)
  for i in 0..count {
    item = b.load(items, F64(i))
    b.increase(total, b.multiply(item, item))
  }

  b.output("squares", b.get(total))
  ranked = b.finish().differentiate_all().ranked("squares")
  check("every measurement is ranked", ranked.size == count)
  for rank, it in ranked {
    i = count - 1 - rank
    check("rank {rank}", it.measurement == "{i}" and it.slope == F64(2 * i))
  }
}

// One of many measurements is at a tie, and another makes a long nested loop all but endless.
fn check_suggestions() {
  var b = Builder()
  (tied, spacing) = (b.measurement("tied", 0.0), b.measurement("spacing", 1.0, step: 1.0 - 1e-9))
  volume = b.variable(b.subtract(b.max(0.0, tied), b.multiply(spacing, 2.0)))
  for i in 0..200_000 {
    b.increase(volume, b.multiply(b.measurement("{i}", 0.0), 0.5))
  }

  walked = b.variable(0.0)
  b.repeat(b.divide(9999.5, spacing), (edit outer, _) => {
    sum = outer.variable(0.0)
    outer.repeat(1000.0, (edit inner, j) => inner.increase(sum, j))
    outer.increase(walked, outer.get(sum))
  })

  b.output("volume", b.get(volume))
  b.output("balance", 0.0)
  program = b.finish()
  goal = Goal { increase: "volume", hold: "balance", tolerance: 0.0, count: 2 }
  found = program.suggest(program.differentiate_all(), goal)
  check("the tie's gain is first", found.map(it => it.measurement) == ["tied", "0"])
}

fn main() {
  check_long_run()
  check_wide_program()
  check_suggestions()
}
