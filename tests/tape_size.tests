// Work that depends on no chosen measurement gets no entry and stores no number, in a batch too.

import adjoint { Builder, Report, Value }

// Ways for a loop to read a table of constants.
type Use = squared_aside | overwritten_after | as_a_factor

// Adds up x times each index, or times an element of the table.
fn with_table(use: Use?, size: Int) -> Report {
  var b = Builder()
  (x, total, other) = (b.measurement("x", 1.5), b.variable(0.0), b.variable(0.0))
  table = b.array(List.filled_by(size, i => F64(i + 1)))
  b.repeat(100_000.0, (edit pass, i) => {
    factor: Value = if use == :as_a_factor { pass.multiply(i, pass.load(table, 0.0)) } else { i }
    pass.increase(total, pass.multiply(x, factor))
    if use is some(:squared_aside | :overwritten_after) {
      element = pass.load(table, 0.0)
      pass.increase(other, pass.multiply(element, element))
    }
  })

  if use == :overwritten_after { b.store(table, 0.0, 7.0) }
  b.output("total", b.get(total))
  b.finish().differentiate(["x"])
}

test "the constants that a long loop reads aren't on the tape" {
  (without, found) = (with_table(none, 100_001), with_table(each(Use.all), 100_001))
  expect found.slope("total", "x") == 4_999_950_000.0
  expect found.taped_operations == without.taped_operations
  expect found.tape_bytes == without.tape_bytes
}

// A thousand passes depend on x, and each is followed by `spacing - 1` that don't.
fn spaced_out(spacing: F64, term: fn(edit Builder, Value, Value) -> Value) -> Report {
  var b = Builder()
  (x, total) = (b.measurement("x", 1.5), b.variable(0.0))
  b.repeat(1000.0 * spacing, (edit pass, i) => {
    turn = pass.divide(i, spacing)
    pass.when(
      pass.equal(turn, pass.floor(turn)),
      (edit live) => live.increase(total, term(edit live, x, turn)),
    )
  })

  b.output("total", b.get(total))
  b.finish().differentiate(["x"])
}

test "passes that depend on no chosen measurement add no tape, wherever they fall" {
  stores_slopes = each(false, true)
  reports = [1.0, 2.0, 4.0, 16.0, 63.0, 64.0, 200.0].map(
    spacing => spaced_out(spacing, (edit b, x, i) => {
      sum = b.add(b.multiply(x, 3.0), i)
      if stores_slopes { b.sqrt(sum) } else { sum }
    })
  )

  for i in 1..reports.size {
    expect reports[i].slope("total", "x") == reports[0].slope("total", "x")
    expect reports[i].taped_operations == reports[0].taped_operations
    expect reports[i].tape_bytes <= reports[i - 1].tape_bytes
  }
}

// Each of 640 passes has 20 inner passes that depend on x, among `spacing` times as many. If
// they're staggered, neighboring passes do theirs at different turns.
fn nested(spacing: F64, is_staggered: Bool) -> Report {
  var b = Builder()
  (x, total) = (b.measurement("x", 1.5), b.variable(0.0))
  b.repeat(640.0, (edit outer, i) => {
    sum = outer.variable(0.0)
    outer.repeat(20.0 * spacing, (edit inner, j) => {
      turn = inner.divide(if is_staggered { inner.add(i, j) } else { j }, spacing)
      inner.when(
        inner.equal(turn, inner.floor(turn)),
        (edit live) => live.increase(sum, live.multiply(x, 3.0)),
      )
    })

    outer.increase(total, outer.get(sum))
  })

  b.output("total", b.get(total))
  b.finish().differentiate(["x"])
}

test "an inner loop's passes that depend on no chosen measurement add nothing to the tape" {
  (dense, found) = (nested(1.0, false), nested(each(2.0, 4.0, 16.0, 64.0), false))
  expect found.slope("total", "x") == dense.slope("total", "x")
  expect found.taped_operations == dense.taped_operations
  expect found.tape_bytes == dense.tape_bytes
}

test "idle inner passes get no entries when staggered, though live ones can't share theirs" {
  spacing = each(2.0, 4.0, 16.0, 64.0)
  (dense, found) = (nested(1.0, false), nested(spacing, true))
  expect found.slope("total", "x") == dense.slope("total", "x")
  expect found.taped_operations == dense.taped_operations

  // With one live lane in 64, the outer loop is left to the plain machine.
  most_bytes = if spacing < 64.0 { dense.tape_bytes } else { 4 * dense.taped_operations }
  expect found.tape_bytes <= most_bytes
}

test "a loop of a million short passes keeps no more than 512 KB" {
  var b = Builder()
  (x, total) = (b.measurement("x", 1.5), b.variable(0.0))
  b.repeat(1e6, (edit pass, _) => pass.increase(total, x))
  b.output("total", b.get(total))

  report = b.finish().differentiate(["x"])
  expect report.slope("total", "x") == 1e6
  expect report.tape_bytes <= 512 << 10
}

test "one set or store that depends on no measurement can cost a long sum its batches" {
  is_store = each(false, true)
  reports = [false, true].map(has_obstacle => {
    var b = Builder()
    (x, total) = (b.measurement("x", 1.5), b.variable(0.0))
    (other, table) = (b.variable(0.0), b.array([0.0]))
    b.repeat(1e6, (edit pass, i) => {
      pass.increase(total, pass.multiply(x, i))
      if not has_obstacle { return }
      if is_store { pass.store(table, 0.0, i) } else { pass.set(other, i) }
    })

    b.output("total", b.get(total))
    b.finish().differentiate(["x"])
  })

  expect reports[1].taped_operations == reports[0].taped_operations

  // README.md gives these sizes.
  expect reports[0].tape_bytes == 652 and reports[1].tape_bytes / 1000 == 13_999
}
