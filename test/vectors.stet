// Tests run vector code a lane at a time, so this checks the built code. It gives each operation
// awkward operands, in a loop that runs in batches and in one that can't, and compares every bit.

import adjoint { Builder, Program, Value }

type Operation =
  | add
  | subtract
  | multiply
  | divide
  | power
  | min
  | max
  | negate
  | sqrt
  | exp
  | ln
  | sin
  | cos
  | atan
  | abs
  | floor

const operands = [
  0.0,
  -0.0,
  1.0,
  -1.0,
  2.0,
  -3.0,
  0.5,
  -2.5,
  700.25,
  1e22,
  1e-310,
  -1e300,
  F64.infinity(),
  -F64.infinity(),
  F64.nan(),
]

data Differs { operation: Operation, x: F64, y: F64 }

fn Operation.apply(self, edit b: Builder, x: Value, y: Value) -> Value {
  match self {
    :add => b.add(x, y)
    :subtract => b.subtract(x, y)
    :multiply => b.multiply(x, y)
    :divide => b.divide(x, y)
    :power => b.power(x, y)
    :min => b.min(x, y)
    :max => b.max(x, y)
    :negate => b.negate(x)
    :sqrt => b.sqrt(x)
    :exp => b.exp(x)
    :ln => b.ln(x)
    :sin => b.sin(x)
    :cos => b.cos(x)
    :atan => b.atan(x)
    :abs => b.abs(x)
    :floor => b.floor(x)
  }
}

// The first passes have ordinary left operands, and the rest share `x`.
fn build(operation: Operation, x: F64, y: F64, is_batched: Bool) -> Program {
  var b = Builder()
  (left, right) = (b.measurement("left", 1.0), b.measurement("right", 1.0))
  (total, inverses, scratch) = (b.variable(0.0), b.variable(0.0), b.array([0.0]))
  b.repeat(100.0, (edit pass, i) => {
    number = pass.choose(
      pass.less(i, 11.0),
      (edit early) => early.add(early.divide(i, 8.0), 0.25),
      (edit late) => late.number(x),
    )

    z = operation.apply(edit pass, pass.multiply(left, number), pass.multiply(right, y))

    // These stay finite, and between them tell apart the zeros and the infinities.
    pass.increase(total, pass.atan(z))
    pass.increase(inverses, pass.atan(pass.divide(1.0, z)))
    if not is_batched { pass.store(scratch, 0.0, 0.0) }
  })

  b.output("total", b.get(total))
  b.output("inverses", b.get(inverses))
  b.finish()
}

fn answers(program: Program) -> Text {
  report = program.differentiate_all() catch e { return "{e}" }
  var text = "{program.evaluate()} {report.values} {report.kinks} {report.taped_operations}"
  for output, _ in report.values { text.add(" {report.ranked(output)}") }
  text
}

fn main() {
  for operation in Operation.all {
    for x in operands {
      for y in operands {
        if answers(build(operation, x, y, true)) != answers(build(operation, x, y, false)) {
          fail Differs { operation, x, y }
        }
      }
    }
  }
}
