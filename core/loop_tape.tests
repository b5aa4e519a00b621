// What may and may not lengthen the tape of a loop that runs in batches.

import ../tests/helpers/long_loops { any_large_loop, any_selection }
import ../tests/helpers/scripts { Formula, Question, Script, Statement, name_of }
import ./plain_machine { expect_plain_answers, sum_of }

test "passes that depend on no chosen measurement add nothing to a batch's tape" {
  sizes = [128.0, 640.0, 6400.0].map(
    passes => sum_of(
      passes,
      1,
      (edit b, x, i) => b.choose(
        b.less(i, 40.0),
        (edit early) => early.sin(early.multiply(x, i)),
        (edit late) => late.sin(i),
      ),
    ).differentiate_all().tape_bytes
  )

  expect sizes.all(size => size == sizes[0]) and sizes[0] < 1000
}

test "a long loop's tape stays small, since its batches are recorded again for the sweep" {
  program = sum_of(150_000.0, 3, (edit b, x, i) => b.sqrt(b.multiply(x, b.add(i, 1.0))))
  expect_plain_answers(program, ["x"])
  expect program.differentiate_all().tape_bytes < 250_000
}

// Adds work to the start of each independent loop's body.
fn with_work_first(block: [Statement], work: Statement) -> List<Statement> {
  block.map(statement => match statement {
    :independent(count, starts, body) => Statement.independent(count, starts, [work] + body)
    :repeat(count, body) => Statement.repeat(count, with_work_first(body, work))
    else => statement
  })
}

test "work that depends on no measurement adds nothing to a random loop's tape" {
  seed = each(0..40)
  script = any_large_loop(200 + seed)
  wave: Formula = :unary(:sin, :binary(:multiply, :local, :number(0.37)))
  branch: Statement =
    :either(Question { comparison: :less, left: wave, right: :number(0.5) }, [], [])
  work: Statement = :repeat(:binary(:add, wave, :number(2.0)), [branch])
  padded = Script { ..script, body: with_work_first(script.body, work) }

  chosen = any_selection(seed, script)
  (before, after) = (script.build().differentiate(chosen), padded.build().differentiate(chosen))
  expect after.taped_operations == before.taped_operations

  // An entry that comes long after the last takes four more bytes, as the one after each loop may.
  expect after.tape_bytes <= before.tape_bytes + 4 * 2
}

// Work whose slope isn't finite when `x` is 0. At 1e-100 it is, and the value is the same or too
// small to change a total.
type Cliff = root | power | exponent | quotient | logarithm | overflow

fn Cliff.at(self, x: Formula) -> Formula {
  match self {
    :root => :unary(:sqrt, x)
    :power => :binary(:power, x, :number(0.5))
    :exponent => :binary(:power, x, :unary(:atan, x))
    :quotient => :unary(:atan, :binary(:divide, :number(1.0), x))
    :logarithm => :unary(:exp, :unary(:ln, x))
    :overflow => {
      exponent: Formula = :binary(:subtract, :number(710.0), :binary(:multiply, x, :number(1e100)))
      :unary(:atan, :unary(:exp, exponent))
    }
  }
}

type Position = before_loops | in_one_pass | after_loops

test "a slope that isn't finite costs a random program no tape, and changes no other answer" {
  (cliff, position) = (each(Cliff.all), each(Position.all))
  seed = 300 + 6 * each(0..3) + 18 * Int(position) + Int(cliff)
  var script = any_large_loop(seed)
  edge: Formula = :measurement(script.measurements.size)
  name = name_of(script.measurements.size)
  script.measurements.push(1e-100)

  pass: Formula = :number(F64(seed % 16))
  distance: Formula = :binary(:add, edge, :unary(:abs, :binary(:subtract, :local, pass)))
  script.body = match position {
    :before_loops => [Statement.increase(seed % 3, cliff.at(edge))] + script.body
    :in_one_pass => with_work_first(script.body, :contribute(seed % 3, cliff.at(distance)))
    :after_loops => script.body + [Statement.increase(seed % 3, cliff.at(edge))]
  }

  var program = script.build()
  chosen = any_selection(seed, script) + [name]
  smooth = program.differentiate(chosen)
  program.set(name, 0.0)
  steep = program.differentiate(chosen)
  expect smooth.kinks.all(kink => kink.cause is :tie)
  expect steep.kinks.any(kink => kink.cause is :no_finite_slope)
  expect steep.tape_bytes == smooth.tape_bytes
  expect_plain_answers(program, chosen)
}
