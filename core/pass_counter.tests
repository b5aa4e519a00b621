// The limit on how many loop passes a try may make, which is the same in batches or not.

import ../tests/helpers/long_loops { any_long_loop }
import ./advice { Goal }
import ./builder { Builder, Operand, Value }
import ./plain_machine { without_kernels }
import ./request { Range, Request }

// Ways for a program to loop.
type Looping =
  | batched
  | one_at_a_time
  | while_loop
  | in_function
  | inner
  | uneven_inner
  | long_inner
  | late_long_inner

// Makes just this many passes in all, which has to be a whole number, and at least 2,200.
fn Looping.make_passes(self, edit b: Builder, passes: Value) {
  total = b.variable(0.0)
  match self {
    :batched => b.repeat(passes, (edit pass, _) => pass.increase(total, 1.0))
    :one_at_a_time => b.repeat(passes, (edit pass, i) => pass.set(total, i))
    :while_loop => b.repeat_while(
      (edit check) => check.less(check.get(total), passes),
      (edit pass) => pass.increase(total, 1.0),
    )
    :in_function => {
      function = b.function(1, (edit body, counts) => {
        idle(edit body, counts[0])
        counts[0]
      })

      b.repeat(share_out(edit b, passes, 50.0), (edit pass, _) => {
        _ = pass.call(function, [49.0])
      })
    }
    :inner => b.repeat(share_out(edit b, passes, 100.0), (edit pass, _) => {
      pass.repeat(9.0, (edit middle, _) => idle(edit middle, 10.0))
    })
    :uneven_inner => b.repeat(b.multiply(share_out(edit b, passes, 40.0), 2.0), (edit pass, i) => {
      half = pass.divide(i, 2.0)
      pass.when(pass.equal(half, pass.floor(half)), (edit even) => idle(edit even, 38.0))
    })
    :long_inner => {
      count = b.subtract(share_out(edit b, passes, 16.0), 1.0)
      b.repeat(16.0, (edit pass, _) => idle(edit pass, count))
    }
    :late_long_inner => b.repeat(2200.0, (edit pass, i) => {
      pass.when(
        pass.equal(i, 2199.0),
        (edit last) => idle(edit last, last.subtract(passes, 2200.0)),
      )
    })
  }
}

fn idle(edit b: Builder, count: any Operand) {
  b.repeat(count, (edit _, _) => {})
}

// Returns how many whole shares there are, and makes the passes that are left over.
fn share_out(edit b: Builder, passes: Value, share: F64) -> Value {
  count = b.floor(b.divide(passes, share))
  idle(edit b, b.min(b.subtract(passes, b.multiply(count, share)), share))
  count
}

test "a try may make ten times the unchanged run's passes, plus a million, however it loops" {
  (looping, is_batched) = (each(Looping.all), each(true, false))
  unchanged = 2203.0
  limit = 10.0 * unchanged + 1e6
  passes = each(limit, limit + 1.0, 1e15, 1e300)

  var b = Builder()
  extra = b.measurement("extra", 0.0, step: passes - unchanged)
  looping.make_passes(edit b, b.add(extra, unchanged))
  b.output("volume", extra)
  b.output("balance", 0.0)

  program = if is_batched { b.finish() } else { without_kernels(b.finish()) }
  goal = Goal { increase: "volume", hold: "balance", tolerance: 0.0 }
  expect program.suggest(program.differentiate_all(), goal).size == Int(passes <= limit)
}

test "a plan's try has the unchanged run's limit, though the plan so far makes far more passes" {
  (looping, is_batched) = (each(Looping.batched, :while_loop, :inner), each(true, false))
  (limit, is_over) = (10.0 * 2203.0 + 1e6, each(false, true))

  // From 1 up, `extra` makes as many passes as are allowed. From 2 up, it may make one more.
  var b = Builder()
  extra = b.measurement("extra", 0.0)
  last = b.choose(b.less(extra, 2.0), (edit no) => no.number(0.0), (edit yes) => yes.number(1.0))
  most =
    b.choose(b.less(extra, 1.0), (edit no) => no.number(2203.0), (edit yes) => yes.number(limit))

  looping.make_passes(edit b, if is_over { b.add(most, last) } else { most })
  b.output("volume", extra)

  program = if is_batched { b.finish() } else { without_kernels(b.finish()) }
  plan = program.plan(Request {
    outputs: [Range { name: "volume", lowest: 2.0 }],
    measurements: [Range { name: "extra", highest: 2.0 }],
  })

  expect plan.is_met() == not is_over and plan.values["volume"] > 1.99
}

test "a random program's passes are counted the same in batches, with variants or without" {
  batch = each(0..4)
  var counted = 0
  for seed in 3000 + 30 * batch..3000 + 30 * (batch + 1) {
    program = any_long_loop(seed).build()
    (_, _, passes) = without_kernels(program).evaluate_with([]) catch _ { continue }
    expect program.evaluate_with([]).2 == passes
    expect program.evaluate_with([("a", 1e-9), ("b", 1.0)]).2 == passes
    expect program.evaluate_within(passes) == program.evaluate()
    expect program.evaluate_within(passes - 1) is none
    counted += 1
  }

  expect counted >= 20
}

test "evaluate and differentiate have no limit on loop passes" {
  var b = Builder()
  passes = b.measurement("passes", 2e6)
  each(Looping.batched, :while_loop).make_passes(edit b, passes)
  b.output("passes", passes)
  expect b.finish().evaluate()["passes"] == 2e6
  expect b.finish().differentiate([]).value("passes") == 2e6
}
