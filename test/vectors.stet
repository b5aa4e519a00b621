// Tests run vector code a lane at a time, so this checks the built code. It gives each operation
// awkward operands, in a loop that runs in batches and in one that can't, and compares every bit.
// It also checks the surfboard's suggestions against runs that have only that change.

import adjoint { Builder, Goal, Program, Value }
import ../demo/board

type Operation =
  | add
  | subtract
  | multiply
  | divide
  | power
  | min
  | max
  | negate
  | sqrt
  | exp
  | ln
  | sin
  | cos
  | atan
  | abs
  | floor

const operands = [
  0.0,
  -0.0,
  1.0,
  -1.0,
  2.0,
  -3.0,
  0.5,
  -2.5,
  700.25,
  1e22,
  1e-310,
  -1e300,
  F64.infinity(),
  -F64.infinity(),
  F64.nan(),
]

data Differs { operation: Operation, x: F64, y: F64 }

fn Operation.apply(self, edit b: Builder, x: Value, y: Value) -> Value {
  match self {
    :add => b.add(x, y)
    :subtract => b.subtract(x, y)
    :multiply => b.multiply(x, y)
    :divide => b.divide(x, y)
    :power => b.power(x, y)
    :min => b.min(x, y)
    :max => b.max(x, y)
    :negate => b.negate(x)
    :sqrt => b.sqrt(x)
    :exp => b.exp(x)
    :ln => b.ln(x)
    :sin => b.sin(x)
    :cos => b.cos(x)
    :atan => b.atan(x)
    :abs => b.abs(x)
    :floor => b.floor(x)
  }
}

// The first passes have ordinary left operands, and the rest share `x`.
fn build(operation: Operation, x: F64, y: F64, is_batched: Bool) -> Program {
  var b = Builder()
  (left, right) = (b.measurement("left", 1.0, step: 0.125), b.measurement("right", 1.0, step: 0.5))
  (total, inverses, scratch) = (b.variable(0.0), b.variable(0.0), b.array([0.0]))
  b.repeat(100.0, (edit pass, i) => {
    number = pass.choose(
      pass.less(i, 11.0),
      (edit early) => early.add(early.divide(i, 8.0), 0.25),
      (edit late) => late.number(x),
    )

    z = operation.apply(edit pass, pass.multiply(left, number), pass.multiply(right, y))

    // These stay finite, and between them tell apart the zeros and the infinities.
    pass.increase(total, pass.atan(z))
    pass.increase(inverses, pass.atan(pass.divide(1.0, z)))
    if not is_batched { pass.store(scratch, 0.0, 0.0) }
  })

  b.output("total", b.get(total))
  b.output("inverses", b.get(inverses))
  b.finish()
}

fn answers(program: Program) -> Text {
  report = program.differentiate_all() catch e { return "{e}" }
  var text = "{program.evaluate()} {report.values} {report.kinks} {report.taped_operations}"
  for output, _ in report.values { text.add(" {report.ranked(output)}") }
  goal = Goal { increase: "total", hold: "inverses", tolerance: F64.infinity() }
  text + " {program.suggest(report, goal)}"
}

data WrongSuggestion { slices: Int, measurement: Text }
data TooFewSuggestions { slices: Int, count: Int }

// Asks for every change that adds volume, so that each kind of measurement is tried in a group.
fn check_suggestions(slices: Int, strips: Int) {
  surfboard = board.build(slices, strips)
  goal = Goal { increase: "volume", hold: "balance", tolerance: 100.0, count: 200 }
  found = surfboard.suggest(surfboard.differentiate_all(), goal)
  if found.size < 190 { fail TooFewSuggestions { slices, count: found.size } }

  before = surfboard.evaluate()
  for it in found {
    var changed = copy surfboard
    changed.set(it.measurement, surfboard.get(it.measurement) + it.change)
    after = changed.evaluate()
    (gain, drift) = (after["volume"] - before["volume"], after["balance"] - before["balance"])
    if it.gain.bits() != gain.bits() or it.drift.bits() != drift.bits() {
      fail WrongSuggestion { slices, measurement: it.measurement }
    }
  }
}

fn main() {
  for (slices, strips) in [(200, 24), (67, 5), (2100, 30)] { check_suggestions(slices, strips) }
  for operation in Operation.all {
    for x in operands {
      for y in operands {
        if answers(build(operation, x, y, true)) != answers(build(operation, x, y, false)) {
          fail Differs { operation, x, y }
        }
      }
    }
  }
}
