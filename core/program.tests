// Compares batches with the plain machine, which runs one instruction at a time, on every bit.

import ../demo/board
import ../tests/helpers/long_loops { any_large_loop, any_long_loop, any_selection }
import ../tests/helpers/programs { Style, calling }
import ../tests/helpers/random_requests { any_request, with_any_grains }
import ../tests/helpers/scripts { any_choice }
import ./builder { Builder }
import ./plain_machine { evaluation, expect_plain_answers, sum_of, without_kernels }

// Makes a whole run for one try, and returns the change if it meets the goal.
fn plain_try(program: Program, goal: Goal, measurement: Str, change: F64) -> Suggestion? {
  (before, _, passes) = program.evaluate_with([])
  var changed = copy program
  changed.set(measurement, program.get(measurement) + change)
  after = try (changed.evaluate_within(10 * passes + 1_000_000) catch _ { none })
  (gain, drift) =
    (after[goal.increase] - before[goal.increase], after[goal.hold] - before[goal.hold])
  if not (gain > 0.0 and drift.abs() <= goal.tolerance) { return none }
  Suggestion { measurement, change, gain, drift }
}

// The plain way to suggest. Each that's found is kept with what orders it.
fn plain_suggestions(program: Program, report: Report, goal: Goal) -> List<Suggestion> {
  var found = List<(Suggestion, F64, u32)>(), by_slopes = 0
  for it in report.ranked(goal.increase) {
    column = report.choice.column(it.measurement) else panic("it's ranked")
    expected_drift = report.slope(goal.hold, it.measurement) * it.step
    if report.could_tip[column] {
      tries =
        [it.step, -it.step].filter_map(change => plain_try(program, goal, it.measurement, change))
      best = tries.sorted_by(tried => -tried.gain).first() else continue
      found.push((best, best.gain, column))
    } else if by_slopes < goal.count
        and it.effect().abs() > 0.0
        and expected_drift.abs() <= goal.tolerance {
      tried = plain_try(program, goal, it.measurement, it.step.copysign(it.slope)) else continue
      found.push((tried, it.effect().abs(), column))
      by_slopes += 1
    }
  }

  found.sort_by(((it, influence, column)) => (-it.gain, -influence, column))
  found.first_items(goal.count).map(((it, _, _)) => it)
}

fn expect_plain_suggestions(program: Program, goal: Goal) {
  report = program.differentiate_all()
  expect program.suggest(report, goal) == plain_suggestions(without_kernels(program), report, goal)
}

test "random long loops give the plain machine's answers" {
  batch = each(0..8)
  var with_kernels = 0
  for seed in 1000 + 40 * batch..1000 + 40 * (batch + 1) {
    program = any_long_loop(seed).build()
    expect_plain_answers(program, any_choice(seed))
    with_kernels += Int(not program.code.kernels.is_empty())
  }

  expect with_kernels >= 30
}

test "random loops with many measurements and several waves give the plain machine's answers" {
  batch = each(0..8)
  var most_operations = 0
  for seed in 6 * batch..6 * (batch + 1) {
    script = any_large_loop(seed)
    program = script.build()
    expect_plain_answers(program, any_selection(seed, script))
    most_operations = max(most_operations, program.differentiate_all().taped_operations)
  }

  expect most_operations > 20_000
}

test "the surfboard gives the plain machine's answers, however it's cut" {
  (slices, strips) = each((200, 24), (16, 1), (65, 3), (3, 200), (1100, 2), (130, 240))
  surfboard = board.build(slices, strips)
  expect not surfboard.code.kernels.is_empty()
  names = surfboard.measurement_names()
  expect_plain_answers(surfboard, each(names, names.filter(name => name.ends_with("7")), []))
}

test "a slope that isn't finite is flagged in a batch, whatever the count of outputs" {
  vertical_at = each(0.0, 150.0, 1000.0)
  program = sum_of(
    200.0,
    each(0..7),
    (edit b, x, i) => b.sqrt(b.multiply(x, b.abs(b.subtract(i, vertical_at)))),
  )

  expect_plain_answers(program, ["x"])
  expect program.differentiate_all().kinks.size == Int(vertical_at < 200.0)
}

test "a constant whose slope is zero or isn't finite gives a batch the plain machine's answers" {
  (constant, divides) = (each(0.0, F64.infinity(), 1e-310), each(false, true))
  program = sum_of(200.0, 1, (edit b, x, i) => {
    sum = b.add(x, i)
    scaled = if divides { b.divide(sum, constant) } else { b.multiply(sum, constant) }
    b.add(x, b.atan(b.sqrt(scaled)))
  })

  expect_plain_answers(program, ["x"])
}

test "a pass in which min or max ties gives its slope to no other pass, in a batch or not" {
  (is_max, tied_passes) = (each(false, true), each(1.0, 3.0, 70.0))
  program = sum_of(200.0, 1, (edit b, x, i) => {
    // The result follows x, until it ties in the last few passes and follows the other operand.
    gap = b.max(b.subtract(200.0 - tied_passes, i), 0.0)
    picked = if is_max { b.max(b.subtract(3.0, gap), x) } else { b.min(b.add(3.0, gap), x) }
    b.multiply(picked, 2.0)
  })

  expected = 2.0 * (200.0 - tied_passes) * 1200.0.cos_full_range()
  expect (program.differentiate_all().slope("0", "x") - expected).abs() < 1e-9
  expect_plain_answers(program, ["x"])
}

test "a pass that fails isn't hidden by a later one that would never end" {
  program = sum_of(100.0, 1, (edit b, _, i) => {
    b.repeat(b.divide(1.0, b.abs(b.subtract(i, 5.0))), (edit _, _) => {})
    b.when(b.less(b.sqrt(b.subtract(1.0, i)), 0.0), (edit _) => {})
    i
  })

  expect program.evaluate() fails :compared_nan(_)
  expect_plain_answers(program, ["x"])
}

test "a batch that would hold too many terms or deposits leaves them to the inner loop" {
  var b = Builder()
  (x, total) = (b.measurement("x", 3.0), b.variable(0.0))
  adds_directly = each(true, false)
  b.repeat(16.0, (edit outer, i) => {
    sum = if adds_directly { total } else { outer.variable(0.0) }
    outer.repeat(1100.0, (edit inner, j) => inner.increase(sum, inner.divide(inner.add(i, j), x)))
    if not adds_directly { outer.increase(total, outer.get(sum)) }
  })

  b.output("total", b.get(total))
  expect_plain_answers(b.finish(), ["x"])
}

test "passes with a great many terms and deposits give the plain machine's answers" {
  program = calling(each(Style.all), 2, 330, each(6, 11))
  expect_plain_answers(program, program.measurement_names()[..each(3, 200)].map(it => it[..]))
  expect_plain_suggestions(program, Goal {
    increase: "total",
    hold: "total",
    tolerance: 1e9,
    count: 2,
  })
}

test "a variant that's run along with a random program has the outputs that it would have alone" {
  batch = each(0..8)
  var kept = 0
  for seed in 2000 + 30 * batch..2000 + 30 * (batch + 1) {
    program = any_long_loop(seed).build()
    changes: List<(Str, F64)> = [("a", 1e-9), ("b", -1e-3), ("d", 1.0), ("c", 0.25), ("a", -1.0)]
    (values, results, _) = program.evaluate_with(changes) catch e {
      expect "{e}" == evaluation(program)
      continue
    }

    expect "{values.values().map(value => value.bits())}" == evaluation(program)
    for i, (name, change) in changes {
      outputs = results[i] else continue
      var alone = without_kernels(program)
      alone.set(name, program.get(name) + change)
      expect "{outputs.map(value => value.bits())}" == evaluation(alone)
      kept += 1
    }
  }

  expect kept >= 30
}

test "a large random program's suggestions are those that trying each change alone gives" {
  seed = each(0..16)
  goal = Goal { increase: "{seed % 3}", hold: "{(seed + 1) % 3}", tolerance: 1e4, count: 4 }
  expect_plain_suggestions(any_large_loop(100 + seed).build(), goal)
}

test "the surfboard's suggestions are those that trying each change alone gives" {
  (count, tolerance) = each((10, 0.5), (0, 0.5), (1, 0.0), (40, 9.0), (500, 0.05))
  goal = Goal { increase: "volume", hold: "balance", tolerance, count }
  expect_plain_suggestions(board.build(70, 3), goal)
}

test "a spare try that would never end doesn't hold up the suggestions" {
  var b = Builder()
  (strong, weak) = (b.measurement("strong", 1.0), b.measurement("weak", 1.0))
  total = b.variable(weak)
  b.repeat(300.0, (edit pass, i) => pass.increase(total, pass.multiply(strong, i)))
  endless = b.divide(20.0, b.subtract(2.0, weak))
  match each(0..3) {
    0 => b.repeat(endless, (edit _, _) => {})
    1 => b.repeat(20.0, (edit pass, _) => pass.repeat(endless, (edit _, _) => {}))
    else => b.repeat_while((edit check) => check.less(1.5, weak), (edit _) => {})
  }

  b.output("volume", b.get(total))
  b.output("balance", 0.0)
  expect_plain_suggestions(b.finish(), Goal {
    increase: "volume",
    hold: "balance",
    tolerance: 0.0,
    count: 1,
  })
}

test "a loop that's recorded again starts from what it read then, and not from what came after" {
  var b = Builder()
  (x, y) = (b.measurement("x", 0.75), b.measurement("y", 2.0))
  table = b.array(List.filled_by(each(2, 40_000), i => F64(i)))
  b.repeat(5.0, (edit step, t) => {
    total = step.variable(0.0)
    step.repeat(42_000.0, (edit pass, i) => {
      element = pass.load(table, pass.min(i, 1.0))
      pass.increase(total, pass.sqrt(pass.multiply(pass.add(element, y), pass.add(i, 1.0))))
    })

    step.store(table, step.min(t, 1.0), step.multiply(x, step.ln(step.get(total))))
  })

  for n in 0..5 { b.output("{n}", b.power(b.load(table, 1.0), F64(n))) }
  expect_plain_answers(b.finish(), each(["x"], ["y"], ["x", "y"]))
}

type Trouble = bad_index | compared_nan | long_pass | vertical_slope

test "a batch that gives up in a later wave, on another core, changes no answer" {
  (trouble, at) = (each(Trouble.all), each(1100.0, 2199.0))
  var b = Builder()
  (x, total, single) = (b.measurement("x", 3.0), b.variable(0.0), b.array([1.0]))
  b.repeat(2200.0, (edit pass, i) => {
    var value = pass.multiply(x, i)
    for _ in 0..100 { value = pass.negate(value) }  // This makes the batches worth sharing out.
    pass.increase(total, value)

    distance = pass.abs(pass.subtract(i, at))
    nearness = pass.max(pass.subtract(1.0, distance), 0.0)
    match trouble {
      :bad_index => _ = pass.load(single, nearness)
      :compared_nan => pass.when(pass.less(pass.divide(0.0, distance), 1.0), (edit _) => {})
      :long_pass => pass.repeat(pass.multiply(nearness, 5000.0), (edit _, _) => {})
      :vertical_slope => pass.increase(total, pass.sqrt(pass.multiply(x, distance)))
    }
  })

  b.output("total", b.get(total))
  program = b.finish()
  expect not program.code.kernels.is_empty()
  expect_plain_answers(program, ["x"])
}

test "a random long loop's plan is the plain machine's" {
  batch = each(0..8)
  var moved = 0
  for seed in 4000 + 8 * batch..4000 + 8 * (batch + 1) {
    program = any_long_loop(seed).build()
    _ = program.evaluate() catch _ { continue }
    request = any_request(seed, program)
    plan = program.plan(request)
    expect "{plan}" == "{without_kernels(program).plan(request)}"
    rounded = with_any_grains(seed, request)
    expect "{program.plan(rounded)}" == "{without_kernels(program).plan(rounded)}"
    moved += Int(not plan.moves.is_empty() and not program.code.kernels.is_empty())
  }

  expect moved >= 1
}

test "the surfboard's plans are the plain machine's" {
  surfboard = board.build(70, 3)
  request = board.request(surfboard, surfboard.evaluate()["volume"] + each(1.0, 9.0))
  plan = surfboard.plan(request)
  expect plan.moves.size > 50 and "{plan}" == "{without_kernels(surfboard).plan(request)}"
  rounded = board.with_grains(request, 1.0, 0.5)
  expect "{surfboard.plan(rounded)}" == "{without_kernels(surfboard).plan(rounded)}"
}
