import adjoint { Builder }

test "calls of one function don't disturb each other's values or slopes" {
  var b = Builder()
  x = b.measurement("x", 2.0)
  product = b.function(2, (edit body, args) => body.multiply(args[0], args[1]))
  cube = b.function(1, (edit body, args) => body.call(product, [
    args[0],
    body.call(product, [args[0], args[0]]),
  ]))

  b.output("y", b.add(b.call(cube, [x]), b.call(cube, [b.call(product, [x, b.number(5.0)])])))
  report = b.finish().differentiate(["x"])
  expect report.value("y") == 1008.0 and report.slope("y", "x") == 1512.0
}

test "a function is taped only in the calls that depend on a chosen measurement" {
  constant_calls = each(0, 50)
  var b = Builder()
  square = b.function(1, (edit body, args) => body.multiply(args[0], args[0]))
  b.output("y", b.call(square, [b.measurement("x", 3.0)]))
  for _ in 0..constant_calls { _ = b.call(square, [4.0]) }

  report = b.finish().differentiate(["x"])
  expect report.slope("y", "x") == 6.0 and report.taped_operations == 3
}

test "a function runs only when it's called, and can change the variables around it" {
  var b = Builder()
  x = b.measurement("x", 3.0)
  total = b.variable(0.0)
  add_x = b.function(1, (edit body, args) => {
    body.increase(total, body.multiply(args[0], x))
    x
  })

  b.repeat(4.0, (edit pass, i) => { _ = pass.call(add_x, [i]) })
  b.output("total", b.get(total))
  report = b.finish().differentiate(["x"])
  expect report.value("total") == 18.0 and report.slope("total", "x") == 6.0
}

test "a call needs one argument for each parameter" {
  var b = Builder()
  _ = b.call(b.function(1, (edit _, args) => args[0]), [1.0, 2.0])
  expect b.finish() fails :wrong_argument_count(1, 2)
}

test "a function can't be called after its block" {
  var b = Builder(), escaped = b.function(1, (edit _, args) => args[0])
  b.repeat(2.0, (edit pass, i) => { escaped = pass.function(1, (edit _, _) => i) })
  _ = b.call(escaped, [1.0])
  expect b.finish() fails :out_of_scope
}
