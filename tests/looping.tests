import adjoint { Builder, Program }

// Adds up i * x over the passes of a loop.
fn triangle(count: F64) -> Program {
  var b = Builder()
  x = b.measurement("x", 2.0)
  total = b.variable(0.0)
  b.repeat(
    b.measurement("count", count),
    (edit pass, i) => pass.increase(total, pass.multiply(i, x)),
  )
  b.output("total", b.get(total))
  b.finish()
}

test "a loop runs once for each whole number below its count" {
  (count, sum) = each((-1.0, 0.0), (0.0, 0.0), (1.0, 0.0), (2.5, 3.0), (3.0, 3.0), (100.0, 4950.0))
  report = triangle(count).differentiate(["x"])
  expect report.value("total") == 2.0 * sum and report.slope("total", "x") == sum
}

test "a loop's own counting stays off the tape" {
  report = triangle(1000.0).differentiate(["x"])
  expect report.taped_operations == 2 * 1000 + 1

  // A pass takes 9 bytes to multiply, 1 to add, and 4 to jump back.
  expect report.tape_bytes <= 14 * 1000
  expect triangle(1000.0).differentiate(["count"]).tape_bytes == 0
}

test "a loop can't count to NaN" {
  var b = Builder()
  b.repeat(b.sqrt(-1.0), (edit _, _) => {})
  expect b.finish().evaluate() fails :compared_nan(_)
}

test "an inner loop starts again in each pass of the outer one" {
  var b = Builder()
  x = b.measurement("x", 2.0)
  product = b.variable(1.0)
  b.repeat(4.0, (edit outer, i) => {
    outer.repeat(i, (edit inner, _) => inner.set(product, inner.multiply(inner.get(product), x)))
  })

  b.output("sixth power", b.get(product))
  report = b.finish().differentiate(["x"])
  expect report.value("sixth power") == 64.0 and report.slope("sixth power", "x") == 192.0
}

test "Newton's method for a square root has the slope of a square root" {
  var b = Builder()
  x = b.measurement("x", 2.0)
  guess = b.variable(x)
  b.repeat_while(
    (edit check) => check.less(1e-15, check.subtract(check.power(check.get(guess), 2.0), x)),
    (edit pass) => {
      last = pass.get(guess)
      pass.set(guess, pass.divide(pass.add(last, pass.divide(x, last)), 2.0))
    },
  )

  b.output("root", b.get(guess))
  report = b.finish().differentiate(["x"])
  expect (report.value("root") - 2.0.sqrt()).abs() < 1e-15
  expect (report.slope("root", "x") - 0.5 / 2.0.sqrt()).abs() < 1e-15
}

test "a loop's index can't be used after the loop" {
  var b = Builder(), escaped = b.number(0.0)
  b.repeat(2.0, (edit _, i) => { escaped = i })
  _ = b.negate(escaped)
  expect b.finish() fails :out_of_scope
}
