// Compares batches with the plain machine, which runs one instruction at a time, on every bit.

import ../demo/board
import ../tests/helpers/programs { Style, calling }
import ../tests/helpers/long_loops { any_large_loop, any_long_loop, any_selection }
import ../tests/helpers/random_requests { any_request, with_any_grains }
import ../tests/helpers/scripts { Formula, Question, Script, Statement, any_choice, name_of }
import ./builder { Builder, Operand, Value }
import ./request { Range }

fn Program.without_kernels(self) -> Program {
  var plain = copy self
  for start, _ in @code.kernels { plain.code.instructions[start].op = :unless_less }
  plain.code.kernels.clear()
  plain
}

fn evaluation(program: Program) -> Text {
  "{program.evaluate().values().map(value => value.bits())}" catch e { "{e}" }
}

fn differentiation(program: Program, chosen: [Str]) -> Text {
  report = program.differentiate(chosen) catch e { return "{e}" }
  expect report.tape_bytes <= 21 * report.taped_operations

  var text = "{report.taped_operations} {report.kinks}"
  for output, value in report.values {
    text.add(" {value.bits()} {chosen.map(name => report.slope(output, name).bits())}")
  }

  text
}

// Makes a whole run for one try, and returns the change if it meets the goal.
fn plain_try(program: Program, goal: Goal, measurement: Str, change: F64) -> Suggestion? {
  (before, _, passes) = program.evaluate_with([])
  var changed = copy program
  changed.set(measurement, program.get(measurement) + change)
  after = try (changed.evaluate_within(10 * passes + 1_000_000) catch _ { none })
  (gain, drift) =
    (after[goal.increase] - before[goal.increase], after[goal.hold] - before[goal.hold])
  if not (gain > 0.0 and drift.abs() <= goal.tolerance) { return none }
  Suggestion { measurement, change, gain, drift }
}

// The plain way to suggest. Each that's found is kept with what orders it.
fn plain_suggestions(program: Program, report: Report, goal: Goal) -> List<Suggestion> {
  var found = List<(Suggestion, F64, u32)>(), by_slopes = 0
  for it in report.ranked(goal.increase) {
    column = report.choice.column(it.measurement) else panic("it's ranked")
    expected_drift = report.slope(goal.hold, it.measurement) * it.step
    if report.could_tip[column] {
      tries =
        [it.step, -it.step].filter_map(change => plain_try(program, goal, it.measurement, change))
      best = tries.sorted_by(tried => -tried.gain).first() else continue
      found.push((best, best.gain, column))
    } else if by_slopes < goal.count
        and it.effect().abs() > 0.0
        and expected_drift.abs() <= goal.tolerance {
      tried = plain_try(program, goal, it.measurement, it.step.copysign(it.slope)) else continue
      found.push((tried, it.effect().abs(), column))
      by_slopes += 1
    }
  }

  found.sort_by(((it, influence, column)) => (-it.gain, -influence, column))
  found.first_items(goal.count).map(((it, _, _)) => it)
}

fn expect_plain_suggestions(program: Program, goal: Goal) {
  report = program.differentiate_all()
  expect program.suggest(report, goal) == plain_suggestions(program.without_kernels(), report, goal)
}

fn expect_plain_answers(program: Program, chosen: [Str]) {
  plain = program.without_kernels()
  expect evaluation(program) == evaluation(plain)
  expect differentiation(program, chosen) == differentiation(plain, chosen)
}

test "random long loops give the plain machine's answers" {
  batch = each(0..8)
  var with_kernels = 0
  for seed in 1000 + 40 * batch..1000 + 40 * (batch + 1) {
    program = any_long_loop(seed).build()
    expect_plain_answers(program, any_choice(seed))
    with_kernels += Int(not program.code.kernels.is_empty())
  }

  expect with_kernels >= 30
}

test "so do those with many measurements, and several waves of batches" {
  batch = each(0..8)
  var most_operations = 0
  for seed in 6 * batch..6 * (batch + 1) {
    script = any_large_loop(seed)
    program = script.build()
    expect_plain_answers(program, any_selection(seed, script))
    most_operations = max(most_operations, program.differentiate_all().taped_operations)
  }

  expect most_operations > 20_000
}

test "the surfboard gives the plain machine's answers, however it's cut" {
  (slices, strips) = each((200, 24), (16, 1), (65, 3), (3, 200), (1100, 2), (130, 240))
  surfboard = board.build(slices, strips)
  expect not surfboard.code.kernels.is_empty()
  names = surfboard.measurement_names()
  expect_plain_answers(surfboard, each(names, names.filter(name => name.ends_with("7")), []))
}

// Sums a term over a loop, and has as many outputs as it's asked for.
fn sum_of(
  passes: F64,
  output_count: Int,
  term: fn(edit Builder, Value, Value) -> Value,
) -> Program {
  var b = Builder()
  x = b.measurement("x", 3.0)
  total = b.variable(0.0)
  b.repeat(passes, (edit pass, i) => pass.increase(total, term(edit pass, x, i)))
  for n in 0..output_count { b.output("{n}", b.sin(b.multiply(b.get(total), F64(n + 1)))) }
  program = b.finish()
  expect not program.code.kernels.is_empty()
  program
}

test "a slope that isn't finite is flagged in a batch too, whatever the count of outputs" {
  vertical_at = each(0.0, 150.0, 1000.0)
  program = sum_of(
    200.0,
    each(0..7),
    (edit b, x, i) => b.sqrt(b.multiply(x, b.abs(b.subtract(i, vertical_at)))),
  )

  expect_plain_answers(program, ["x"])
  expect program.differentiate_all().kinks.size == Int(vertical_at < 200.0)
}

test "a constant whose slope is zero or isn't finite gives a batch the plain machine's answers" {
  (constant, divides) = (each(0.0, F64.infinity(), 1e-310), each(false, true))
  program = sum_of(200.0, 1, (edit b, x, i) => {
    sum = b.add(x, i)
    scaled = if divides { b.divide(sum, constant) } else { b.multiply(sum, constant) }
    b.add(x, b.atan(b.sqrt(scaled)))
  })

  expect_plain_answers(program, ["x"])
}

test "a pass in which min or max ties gives its slope to no other pass, in a batch or not" {
  (is_max, tied_passes) = (each(false, true), each(1.0, 3.0, 70.0))
  program = sum_of(200.0, 1, (edit b, x, i) => {
    // The result follows x, until it ties in the last few passes and follows the other operand.
    gap = b.max(b.subtract(200.0 - tied_passes, i), 0.0)
    picked = if is_max { b.max(b.subtract(3.0, gap), x) } else { b.min(b.add(3.0, gap), x) }
    b.multiply(picked, 2.0)
  })

  expected = 2.0 * (200.0 - tied_passes) * 1200.0.cos_full_range()
  expect (program.differentiate_all().slope("0", "x") - expected).abs() < 1e-9
  expect_plain_answers(program, ["x"])
}

test "passes that depend on no chosen measurement add nothing to a batch's tape" {
  sizes = [128.0, 640.0, 6400.0].map(
    passes => sum_of(
      passes,
      1,
      (edit b, x, i) => b.choose(
        b.less(i, 40.0),
        (edit early) => early.sin(early.multiply(x, i)),
        (edit late) => late.sin(i),
      ),
    ).differentiate_all().tape_bytes
  )

  expect sizes.all(size => size == sizes[0]) and sizes[0] < 1000
}

test "a long loop's tape stays small, since its batches are recorded again for the sweep" {
  program = sum_of(150_000.0, 3, (edit b, x, i) => b.sqrt(b.multiply(x, b.add(i, 1.0))))
  expect_plain_answers(program, ["x"])
  expect program.differentiate_all().tape_bytes < 250_000
}

test "a pass that fails isn't hidden by a later one that would never end" {
  program = sum_of(100.0, 1, (edit b, _, i) => {
    b.repeat(b.divide(1.0, b.abs(b.subtract(i, 5.0))), (edit _, _) => {})
    b.when(b.less(b.sqrt(b.subtract(1.0, i)), 0.0), (edit _) => {})
    i
  })

  expect program.evaluate() fails :compared_nan(_)
  expect_plain_answers(program, ["x"])
}

test "a batch that would hold too many terms or deposits leaves them to the inner loop" {
  var b = Builder()
  (x, total) = (b.measurement("x", 3.0), b.variable(0.0))
  adds_directly = each(true, false)
  b.repeat(16.0, (edit outer, i) => {
    sum = if adds_directly { total } else { outer.variable(0.0) }
    outer.repeat(1100.0, (edit inner, j) => inner.increase(sum, inner.divide(inner.add(i, j), x)))
    if not adds_directly { outer.increase(total, outer.get(sum)) }
  })

  b.output("total", b.get(total))
  expect_plain_answers(b.finish(), ["x"])
}

test "passes that hold a great many of both stay in batches, with the plain machine's answers" {
  program = calling(each(Style.all), 2, 330, each(6, 11))
  expect_plain_answers(program, program.measurement_names()[..each(3, 200)].map(it => it[..]))
  expect_plain_suggestions(program, Goal {
    increase: "total",
    hold: "total",
    tolerance: 1e9,
    count: 2,
  })
}

test "a variant that's run along with a random program has the outputs that it would have alone" {
  batch = each(0..8)
  var kept = 0
  for seed in 2000 + 30 * batch..2000 + 30 * (batch + 1) {
    program = any_long_loop(seed).build()
    changes: List<(Str, F64)> = [("a", 1e-9), ("b", -1e-3), ("d", 1.0), ("c", 0.25), ("a", -1.0)]
    (values, results, _) = program.evaluate_with(changes) catch e {
      expect "{e}" == evaluation(program)
      continue
    }

    expect "{values.values().map(value => value.bits())}" == evaluation(program)
    for i, (name, change) in changes {
      outputs = results[i] else continue
      var alone = program.without_kernels()
      alone.set(name, program.get(name) + change)
      expect "{outputs.map(value => value.bits())}" == evaluation(alone)
      kept += 1
    }
  }

  expect kept >= 30
}

test "a large random program's suggestions are those that trying each change alone gives" {
  seed = each(0..16)
  goal = Goal { increase: "{seed % 3}", hold: "{(seed + 1) % 3}", tolerance: 1e4, count: 4 }
  expect_plain_suggestions(any_large_loop(100 + seed).build(), goal)
}

test "the surfboard's suggestions are those that trying each change alone gives" {
  (count, tolerance) = each((10, 0.5), (0, 0.5), (1, 0.0), (40, 9.0), (500, 0.05))
  goal = Goal { increase: "volume", hold: "balance", tolerance, count }
  expect_plain_suggestions(board.build(70, 3), goal)
}

test "only the tilt could tip the surfboard's tie, so the other 199 aren't tried both ways" {
  report = board.build().differentiate_all()
  expect report.could_tip.count(it => it) == 1
    and report.could_tip[try report.choice.column("tilt")]
}

test "a spare try that would never end doesn't hold up the suggestions" {
  var b = Builder()
  (strong, weak) = (b.measurement("strong", 1.0), b.measurement("weak", 1.0))
  total = b.variable(weak)
  b.repeat(300.0, (edit pass, i) => pass.increase(total, pass.multiply(strong, i)))
  endless = b.divide(20.0, b.subtract(2.0, weak))
  match each(0..3) {
    0 => b.repeat(endless, (edit _, _) => {})
    1 => b.repeat(20.0, (edit pass, _) => pass.repeat(endless, (edit _, _) => {}))
    else => b.repeat_while((edit check) => check.less(1.5, weak), (edit _) => {})
  }

  b.output("volume", b.get(total))
  b.output("balance", 0.0)
  expect_plain_suggestions(b.finish(), Goal {
    increase: "volume",
    hold: "balance",
    tolerance: 0.0,
    count: 1,
  })
}

test "a loop that's recorded again starts from what it read then, and not from what came after" {
  var b = Builder()
  (x, y) = (b.measurement("x", 0.75), b.measurement("y", 2.0))
  table = b.array(List.filled_by(each(2, 40_000), i => F64(i)))
  b.repeat(5.0, (edit step, t) => {
    total = step.variable(0.0)
    step.repeat(42_000.0, (edit pass, i) => {
      element = pass.load(table, pass.min(i, 1.0))
      pass.increase(total, pass.sqrt(pass.multiply(pass.add(element, y), pass.add(i, 1.0))))
    })

    step.store(table, step.min(t, 1.0), step.multiply(x, step.ln(step.get(total))))
  })

  for n in 0..5 { b.output("{n}", b.power(b.load(table, 1.0), F64(n))) }
  expect_plain_answers(b.finish(), each(["x"], ["y"], ["x", "y"]))
}

type Trouble = bad_index | compared_nan | long_pass | vertical_slope

test "a batch that gives up in a later wave, on another core, changes no answer" {
  (trouble, at) = (each(Trouble.all), each(1100.0, 2199.0))
  var b = Builder()
  (x, total, single) = (b.measurement("x", 3.0), b.variable(0.0), b.array([1.0]))
  b.repeat(2200.0, (edit pass, i) => {
    var value = pass.multiply(x, i)
    for _ in 0..100 { value = pass.negate(value) }  // This makes the batches worth sharing out.
    pass.increase(total, value)

    distance = pass.abs(pass.subtract(i, at))
    nearness = pass.max(pass.subtract(1.0, distance), 0.0)
    match trouble {
      :bad_index => _ = pass.load(single, nearness)
      :compared_nan => pass.when(pass.less(pass.divide(0.0, distance), 1.0), (edit _) => {})
      :long_pass => pass.repeat(pass.multiply(nearness, 5000.0), (edit _, _) => {})
      :vertical_slope => pass.increase(total, pass.sqrt(pass.multiply(x, distance)))
    }
  })

  b.output("total", b.get(total))
  program = b.finish()
  expect not program.code.kernels.is_empty()
  expect_plain_answers(program, ["x"])
}

// Adds work to the start of each independent loop's body.
fn with_work_first(block: [Statement], work: Statement) -> List<Statement> {
  block.map(statement => match statement {
    :independent(count, starts, body) => Statement.independent(count, starts, [work] + body)
    :repeat(count, body) => Statement.repeat(count, with_work_first(body, work))
    else => statement
  })
}

test "work that depends on no measurement adds nothing to a random loop's tape" {
  seed = each(0..40)
  script = any_large_loop(200 + seed)
  wave: Formula = :unary(:sin, :binary(:multiply, :local, :number(0.37)))
  branch: Statement =
    :either(Question { comparison: :less, left: wave, right: :number(0.5) }, [], [])
  work: Statement = :repeat(:binary(:add, wave, :number(2.0)), [branch])
  padded = Script { ..script, body: with_work_first(script.body, work) }

  chosen = any_selection(seed, script)
  (before, after) = (script.build().differentiate(chosen), padded.build().differentiate(chosen))
  expect after.taped_operations == before.taped_operations

  // An entry that comes long after the last takes four more bytes, as the one after each loop may.
  expect after.tape_bytes <= before.tape_bytes + 4 * 2
}

// Work whose slope isn't finite when `x` is 0. At 1e-100 it is, and the value is the same or too
// small to change a total.
type Cliff = root | power | exponent | quotient | logarithm | overflow

fn Cliff.at(self, x: Formula) -> Formula {
  match self {
    :root => :unary(:sqrt, x)
    :power => :binary(:power, x, :number(0.5))
    :exponent => :binary(:power, x, :unary(:atan, x))
    :quotient => :unary(:atan, :binary(:divide, :number(1.0), x))
    :logarithm => :unary(:exp, :unary(:ln, x))
    :overflow => {
      exponent: Formula = :binary(:subtract, :number(710.0), :binary(:multiply, x, :number(1e100)))
      :unary(:atan, :unary(:exp, exponent))
    }
  }
}

type Position = before_loops | in_one_pass | after_loops

test "a slope that isn't finite costs a random program no tape, and changes no other answer" {
  (cliff, position) = (each(Cliff.all), each(Position.all))
  seed = 300 + 6 * each(0..3) + 18 * Int(position) + Int(cliff)
  var script = any_large_loop(seed)
  edge: Formula = :measurement(script.measurements.size)
  name = name_of(script.measurements.size)
  script.measurements.push(1e-100)

  pass: Formula = :number(F64(seed % 16))
  distance: Formula = :binary(:add, edge, :unary(:abs, :binary(:subtract, :local, pass)))
  script.body = match position {
    :before_loops => [Statement.increase(seed % 3, cliff.at(edge))] + script.body
    :in_one_pass => with_work_first(script.body, :contribute(seed % 3, cliff.at(distance)))
    :after_loops => script.body + [Statement.increase(seed % 3, cliff.at(edge))]
  }

  var program = script.build()
  chosen = any_selection(seed, script) + [name]
  smooth = program.differentiate(chosen)
  program.set(name, 0.0)
  steep = program.differentiate(chosen)
  expect smooth.kinks.all(kink => kink.cause is :tie)
  expect steep.kinks.any(kink => kink.cause is :no_finite_slope)
  expect steep.tape_bytes == smooth.tape_bytes
  expect_plain_answers(program, chosen)
}

// Ways for a program to loop.
type Looping =
  | batched
  | one_at_a_time
  | while_loop
  | in_function
  | inner
  | uneven_inner
  | long_inner
  | late_long_inner

// Makes just this many passes in all, which has to be a whole number, and at least 2,200.
fn Looping.make_passes(self, edit b: Builder, passes: Value) {
  total = b.variable(0.0)
  match self {
    :batched => b.repeat(passes, (edit pass, _) => pass.increase(total, 1.0))
    :one_at_a_time => b.repeat(passes, (edit pass, i) => pass.set(total, i))
    :while_loop => b.repeat_while(
      (edit check) => check.less(check.get(total), passes),
      (edit pass) => pass.increase(total, 1.0),
    )
    :in_function => {
      function = b.function(1, (edit body, counts) => {
        idle(edit body, counts[0])
        counts[0]
      })

      b.repeat(share_out(edit b, passes, 50.0), (edit pass, _) => {
        _ = pass.call(function, [49.0])
      })
    }
    :inner => b.repeat(share_out(edit b, passes, 100.0), (edit pass, _) => {
      pass.repeat(9.0, (edit middle, _) => idle(edit middle, 10.0))
    })
    :uneven_inner => b.repeat(b.multiply(share_out(edit b, passes, 40.0), 2.0), (edit pass, i) => {
      half = pass.divide(i, 2.0)
      pass.when(pass.equal(half, pass.floor(half)), (edit even) => idle(edit even, 38.0))
    })
    :long_inner => {
      count = b.subtract(share_out(edit b, passes, 16.0), 1.0)
      b.repeat(16.0, (edit pass, _) => idle(edit pass, count))
    }
    :late_long_inner => b.repeat(2200.0, (edit pass, i) => {
      pass.when(
        pass.equal(i, 2199.0),
        (edit last) => idle(edit last, last.subtract(passes, 2200.0)),
      )
    })
  }
}

fn idle(edit b: Builder, count: any Operand) {
  b.repeat(count, (edit _, _) => {})
}

// Returns how many whole shares there are, and makes the passes that are left over.
fn share_out(edit b: Builder, passes: Value, share: F64) -> Value {
  count = b.floor(b.divide(passes, share))
  idle(edit b, b.min(b.subtract(passes, b.multiply(count, share)), share))
  count
}

test "a try may make ten times the unchanged run's passes, plus a million, however it loops" {
  (looping, is_batched) = (each(Looping.all), each(true, false))
  unchanged = 2203.0
  limit = 10.0 * unchanged + 1e6
  passes = each(limit, limit + 1.0, 1e15, 1e300)

  var b = Builder()
  extra = b.measurement("extra", 0.0, step: passes - unchanged)
  looping.make_passes(edit b, b.add(extra, unchanged))
  b.output("volume", extra)
  b.output("balance", 0.0)

  program = if is_batched { b.finish() } else { b.finish().without_kernels() }
  goal = Goal { increase: "volume", hold: "balance", tolerance: 0.0 }
  expect program.suggest(program.differentiate_all(), goal).size == Int(passes <= limit)
}

test "so may a plan's try, even when the plan so far makes far more passes than that run" {
  (looping, is_batched) = (each(Looping.batched, :while_loop, :inner), each(true, false))
  (limit, is_over) = (10.0 * 2203.0 + 1e6, each(false, true))

  // From 1 up, `extra` makes as many passes as are allowed. From 2 up, it may make one more.
  var b = Builder()
  extra = b.measurement("extra", 0.0)
  last = b.choose(b.less(extra, 2.0), (edit no) => no.number(0.0), (edit yes) => yes.number(1.0))
  most =
    b.choose(b.less(extra, 1.0), (edit no) => no.number(2203.0), (edit yes) => yes.number(limit))

  looping.make_passes(edit b, if is_over { b.add(most, last) } else { most })
  b.output("volume", extra)

  program = if is_batched { b.finish() } else { b.finish().without_kernels() }
  plan = program.plan(Request {
    outputs: [Range { name: "volume", lowest: 2.0 }],
    measurements: [Range { name: "extra", highest: 2.0 }],
  })

  expect plan.is_met() == not is_over and plan.values["volume"] > 1.99
}

test "a random long loop's plan is the plain machine's" {
  batch = each(0..8)
  var moved = 0
  for seed in 4000 + 8 * batch..4000 + 8 * (batch + 1) {
    program = any_long_loop(seed).build()
    _ = program.evaluate() catch _ { continue }
    request = any_request(seed, program)
    plan = program.plan(request)
    expect "{plan}" == "{program.without_kernels().plan(request)}"
    rounded = with_any_grains(seed, request)
    expect "{program.plan(rounded)}" == "{program.without_kernels().plan(rounded)}"
    moved += Int(not plan.moves.is_empty() and not program.code.kernels.is_empty())
  }

  expect moved >= 1
}

test "the surfboard's plans are the plain machine's" {
  surfboard = board.build(70, 3)
  request = board.request(surfboard, surfboard.evaluate()["volume"] + each(1.0, 9.0))
  plan = surfboard.plan(request)
  expect plan.moves.size > 50 and "{plan}" == "{surfboard.without_kernels().plan(request)}"
  rounded = board.with_grains(request, 1.0, 0.5)
  expect "{surfboard.plan(rounded)}" == "{surfboard.without_kernels().plan(rounded)}"
}

test "a random program's passes are counted the same in batches, with variants or without" {
  batch = each(0..4)
  var counted = 0
  for seed in 3000 + 30 * batch..3000 + 30 * (batch + 1) {
    program = any_long_loop(seed).build()
    (_, _, passes) = program.without_kernels().evaluate_with([]) catch _ { continue }
    expect program.evaluate_with([]).2 == passes
    expect program.evaluate_with([("a", 1e-9), ("b", 1.0)]).2 == passes
    expect program.evaluate_within(passes) == program.evaluate()
    expect program.evaluate_within(passes - 1) is none
    counted += 1
  }

  expect counted >= 20
}

test "evaluate and differentiate have no such limit" {
  var b = Builder()
  passes = b.measurement("passes", 2e6)
  each(Looping.batched, :while_loop).make_passes(edit b, passes)
  b.output("passes", passes)
  expect b.finish().evaluate()["passes"] == 2e6
  expect b.finish().differentiate([]).value("passes") == 2e6
}
