import adjoint { Builder, Goal, Program, Suggestion, Value }
import ./helpers/long_loops { any_long_loop }
import ./helpers/programs { of_two }
import ./helpers/scripts { any_choice, any_script }
import ./helpers/sums { linear_program }

const goal = Goal { increase: "volume", hold: "balance", tolerance: 0.5 }

// Each measurement starts at 0, and has the slopes that it's given for volume and balance.
fn with_slopes(terms: [(F64, F64)]) -> Program {
  (gains, drifts) = (terms.map(it => it.0), terms.map(it => it.1))
  linear_program([("volume", gains), ("balance", drifts)], steps: terms.map(_ => 2.0))
}

fn suggestions(program: Program, wanted: Goal = goal) -> List<Suggestion> {
  program.suggest(program.differentiate_all(), wanted)
}

test "a suggestion adds volume, in either direction, and stays within the tolerance" {
  program = with_slopes([(1.0, 0.25), (9.0, -0.3), (0.0, 0.0), (-3.0, 0.125)])
  expected: List<Suggestion> = [
    Suggestion { measurement: "3", change: -2.0, gain: 6.0, drift: -0.25 },
    Suggestion { measurement: "0", change: 2.0, gain: 2.0, drift: 0.5 },
  ]

  expect suggestions(program) == expected
  for count in 0..=2 {
    expect suggestions(program, Goal { ..goal, count }) == expected[..count]
  }
}

test "where slopes are exact, no change that meets the goal is missed" (terms: List<(i8, i8)>) {
  program = with_slopes(terms.map(((gain, drift)) => (F64(gain), F64(drift) / 64.0)))
  gains = terms
    .filter(((gain, drift)) => gain != 0 and -16 <= drift <= 16)
    .map(((gain, _)) => 2.0 * F64(gain).abs())
  found = suggestions(program, Goal { ..goal, count: terms.size })
  expect found.map(it => it.gain) == gains.sorted().reversed()
}

type Trap = kink | past_the_peak | curved_balance | cannot_run

test "a change that only looks good from its slopes isn't suggested" {
  var b = Builder()
  x = b.measurement("x", 0.0)
  (volume, balance): (Value, Value) = match each(Trap.all) {
    :kink => (b.negate(b.abs(x)), b.number(0.0))
    :past_the_peak => (b.sin(b.multiply(x, 4.0)), b.number(0.0))
    :curved_balance => (x, b.multiply(x, x))
    :cannot_run => (b.sqrt(b.add(b.negate(b.abs(x)), 0.5)), b.number(0.0))
  }

  b.output("volume", volume)
  b.output("balance", balance)
  expect suggestions(b.finish()).is_empty()
}

test "suggestions are ordered by their real gain" {
  var b = Builder()
  (steep, curved) = (b.measurement("steep", 0.0), b.measurement("curved", 0.0))
  b.output("volume", b.add(b.multiply(steep, 1.5), b.exp(curved)))
  b.output("balance", 0.0)
  expect suggestions(b.finish()).map(it => it.measurement) == ["curved", "steep"]
}

test "suggest stops once it has enough, even if a later change would gain more" {
  var b = Builder()
  (a, c) = (b.measurement("a", 0.0), b.measurement("c", 0.0))
  b.output("volume", b.add(b.min(b.multiply(10.0, a), 0.25), b.multiply(5.0, c)))
  b.output("balance", 0.0)
  expect suggestions(b.finish(), Goal { ..goal, count: 1 }) == [raise("a", 0.25)]
  expect suggestions(b.finish(), Goal { ..goal, count: 2 }) == [raise("c", 5.0), raise("a", 0.25)]
}

test "a goal has to name real outputs" {
  wanted = each(Goal { ..goal, increase: "weight" }, Goal { ..goal, hold: "weight" })
  expect suggestions(with_slopes([]), wanted) fails :unknown_name("weight")
}

test "a change that makes a loop endless is passed over" {
  var b = Builder()
  (x, y, walked) = (b.measurement("x", 1.0), b.measurement("y", 0.0), b.variable(0.0))
  if each(true, false) {
    b.repeat_while(
      (edit check) => check.less(check.get(walked), 9.5),
      (edit pass) => pass.increase(walked, x),
    )
  } else {
    b.repeat(b.divide(999.5, x), (edit pass, _) => pass.increase(walked, 1.0))
  }

  b.output("volume", b.subtract(b.multiply(0.5, y), x))
  b.output("balance", 0.0)
  expect suggestions(b.finish())
    == [Suggestion { measurement: "y", change: 1.0, gain: 0.5, drift: 0.0 }]
}

test "a change that adds half a million passes to a short loop is still tried" {
  var b = Builder()
  (n, total) = (b.measurement("n", 10.5, step: 5e5), b.variable(0.0))
  b.repeat(n, (edit pass, _) => pass.increase(total, 1.0))
  b.output("volume", n)
  b.output("balance", 0.0)
  expect suggestions(b.finish())
    == [Suggestion { measurement: "n", change: 5e5, gain: 5e5, drift: 0.0 }]
}

test "a step that takes a measurement past the largest number is passed over" {
  var b = Builder()
  b.output("volume", b.measurement("x", 1e308, step: 1e308))
  b.output("balance", 0.0)
  expect suggestions(b.finish()).is_empty()
}

fn raise(measurement: Str, gain: F64) -> Suggestion {
  Suggestion { measurement, change: 1.0, gain, drift: 0.0 }
}

// Its balance never moves, and y starts at 0.
fn with_volume(start: F64, volume: fn(edit Builder, Value, Value) -> Value) -> Program {
  of_two(start, 0.0, (edit b, x, y) => {
    b.output("balance", 0.0)
    volume(edit b, x, y)
  })
}

test "a gain beyond a tie is found whichever operand comes first, even if the list is full" {
  is_x_first = each(false, true)
  program = with_volume(60.0, (edit b, x, y) => {
    b.add(if is_x_first { b.max(x, 60.0) } else { b.max(60.0, x) }, b.multiply(0.5, y))
  })

  report = program.differentiate(each(["x", "y"], ["y", "x"]))
  expect report.slope("volume", "x") == if is_x_first { 1.0 } else { 0.0 }
  expect program.suggest(report, goal) == [raise("x", 1.0), raise("y", 0.5)]
  expect program.suggest(report, Goal { ..goal, count: 1 }) == [raise("x", 1.0)]
}

test "at a tie, the direction with more gain is suggested, and upward if they're equal" {
  sloped = with_volume(60.0, (edit b, x, _) => b.subtract(b.max(60.0, x), b.multiply(0.25, x)))
  expect suggestions(sloped) == [raise("x", 0.75)]
  expect suggestions(with_volume(0.0, (edit b, x, _) => b.abs(x))) == [raise("x", 1.0)]
  expect suggestions(with_volume(0.0, (edit b, x, _) => b.abs(b.negate(x)))) == [raise("x", 1.0)]
}

test "equal gains are in the order of choosing, whichever operand comes first" {
  (is_x_first, chosen) = (each(false, true), each(["x", "y"], ["y", "x"]))
  program = with_volume(60.0, (edit b, x, y) => {
    b.add(if is_x_first { b.max(x, 60.0) } else { b.max(60.0, x) }, y)
  })

  expect program.suggest(program.differentiate(chosen), goal)
    == chosen.map(name => raise(name, 1.0))
}

test "with no tie, or none that it could tip, a change is tried only if its slope is promising" {
  has_tie = each(false, true)
  program = with_volume(0.0, (edit b, x, y) => {
    if has_tie { _ = b.abs(y) }
    b.multiply(x, x)
  })

  expect suggestions(program).is_empty()
}

test "a measurement that moves an index is tried both ways" {
  is_load = each(true, false)
  program = with_volume(1.0, (edit b, x, _) => {
    items = b.array([5.0, 0.0, 3.0])
    if is_load { return b.load(items, x) }
    b.store(items, x, 10.0)
    b.load(items, 0.0)
  })

  expect suggestions(program)
    == [Suggestion { measurement: "x", change: -1.0, gain: 5.0, drift: 0.0 }]
}

test "every measurement at a tie is tried, however many there are" {
  var b = Builder()
  total = b.variable(0.0)
  for i in 1..=50 {
    x = b.measurement("{i}", 0.0)
    b.repeat(300.0, (edit pass, _) => pass.increase(total, pass.multiply(pass.max(0.0, x), F64(i))))
  }

  b.output("volume", b.get(total))
  b.output("balance", 0.0)
  expect suggestions(b.finish(), Goal { ..goal, count: 2 })
    == [raise("50", 15_000.0), raise("49", 14_700.0)]
}

// Tries a step of 1 each way, and returns the better of those that meet the goal.
fn best_step(program: Program, measurement: Str, wanted: Goal) -> Suggestion? {
  before = program.evaluate()
  var best: Suggestion? = none
  for change in [1.0, -1.0] {
    var changed = copy program
    changed.set(measurement, program.get(measurement) + change)
    after = changed.evaluate() catch _ { continue }
    (gain, drift) =
      (after[wanted.increase] - before[wanted.increase], after[wanted.hold] - before[wanted.hold])
    if gain > (best?.gain else 0.0) and drift.abs() <= wanted.tolerance {
      best = Suggestion { measurement, change, gain, drift }
    }
  }

  best
}

test "in a random program, only as large a gain can keep out the best step at a tie" {
  (batch, is_long) = (each(0..4), each(false, true))
  var gains = 0
  size = if is_long { 40 } else { 400 }
  for seed in size * batch..size * (batch + 1) {
    program = (if is_long { any_long_loop(seed) } else { any_script(seed) }).build()
    chosen = any_choice(seed)
    report = program.differentiate(chosen) catch _ { continue }
    wanted = Goal { increase: "0", hold: "1", tolerance: 10.0, count: 1 + seed % 3 }
    found = program.suggest(report, wanted)
    expect found.size <= wanted.count and found.map(it => -it.gain).is_sorted()
    expect found.all(it => chosen.has(it.measurement))

    for name in chosen {
      listed = found.filter(it => it.measurement == name)
      expect listed.size <= 1

      // It could tip a tie if one is flagged when nothing else is chosen.
      if not program.differentiate([name]).kinks.any(kink => kink.cause is :tie) { continue }
      best = best_step(program, name, wanted) else continue
      expect listed == [best]
        or (listed.is_empty() and found.count(it => it.gain >= best.gain) == wanted.count)
      gains += 1
    }
  }

  expect gains >= 5
}
