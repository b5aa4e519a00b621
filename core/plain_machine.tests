// Helpers that compare batches with the plain machine, which runs one instruction at a time.
// They're here and not in tests/helpers, since only core/ can take a program's kernels away.

import ./builder { Builder, Value }
import ./program { Program }

pub fn without_kernels(program: Program) -> Program {
  var plain = copy program
  for start, _ in program.code.kernels { plain.code.instructions[start].op = :unless_less }
  plain.code.kernels.clear()
  plain
}

pub fn evaluation(program: Program) -> Text {
  "{program.evaluate().values().map(value => value.bits())}" catch e { "{e}" }
}

fn differentiation(program: Program, chosen: [Str]) -> Text {
  report = program.differentiate(chosen) catch e { return "{e}" }
  expect report.tape_bytes <= 21 * report.taped_operations

  var text = "{report.taped_operations} {report.kinks}"
  for output, value in report.values {
    text.add(" {value.bits()} {chosen.map(name => report.slope(output, name).bits())}")
  }

  text
}

pub fn expect_plain_answers(program: Program, chosen: [Str]) {
  plain = without_kernels(program)
  expect evaluation(program) == evaluation(plain)
  expect differentiation(program, chosen) == differentiation(plain, chosen)
}

// Sums a term over a loop, and has as many outputs as it's asked for.
pub fn sum_of(
  passes: F64,
  output_count: Int,
  term: fn(edit Builder, Value, Value) -> Value,
) -> Program {
  var b = Builder()
  x = b.measurement("x", 3.0)
  total = b.variable(0.0)
  b.repeat(passes, (edit pass, i) => pass.increase(total, term(edit pass, x, i)))
  for n in 0..output_count { b.output("{n}", b.sin(b.multiply(b.get(total), F64(n + 1)))) }
  program = b.finish()
  expect not program.code.kernels.is_empty()
  program
}
