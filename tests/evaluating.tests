import adjoint { Builder, Program }

fn plank() -> Program {
  var b = Builder()
  area = b.multiply(b.measurement("length", 6.0), b.measurement("width", 2.0))
  b.output("area", area)
  b.output("volume", b.multiply(area, 0.25))
  b.finish()
}

test "a program computes its outputs from its measurements" {
  var program = plank()
  expect program.measurement_names() == ["length", "width"]
  expect program.evaluate() == Map.of_pairs([("area", 12.0), ("volume", 3.0)])
  program.set("width", 3.0)
  expect program.get("width") == 3.0
  expect program.evaluate() == Map.of_pairs([("area", 18.0), ("volume", 4.5)])
}

test "each operation gives exactly what Stet's own does" {
  var b = Builder()
  (x, y) = (b.measurement("x", 0.7), b.measurement("y", 1.9))
  cases = [
    (b.add(x, y), 0.7 + 1.9),
    (b.subtract(x, y), 0.7 - 1.9),
    (b.multiply(x, y), 0.7 * 1.9),
    (b.multiply(1.9, x), 1.9 * 0.7),
    (b.divide(x, y), 0.7 / 1.9),
    (b.divide(x, 1.9), 0.7 / 1.9),
    (b.power(x, y), 0.7.pow(1.9)),
    (b.negate(x), -0.7),
    (b.sqrt(x), 0.7.sqrt()),
    (b.exp(x), 0.7.exp()),
    (b.ln(x), 0.7.ln()),
    (b.sin(x), 0.7.sin_full_range()),
    (b.cos(x), 0.7.cos_full_range()),
    (b.atan(x), 0.7.atan()),
  ]

  for i, (value, _) in cases { b.output("{i}", value) }
  expect b.finish().evaluate().values() == cases.map(((_, expected)) => expected)
}

test "an empty program has no outputs" { expect Builder().finish().evaluate().is_empty() }

test "a bad change to a measurement is refused, and changes nothing" {
  var program = plank()
  expect program.set("depth", 1.0) fails :unknown_name("depth")
  expect program.set("width", each(F64.nan(), F64.infinity())) fails :not_finite("width")
  expect program.get("width") == 2.0
}

test "an output that isn't finite is a failure" {
  var b = Builder()
  b.output("log", b.ln(b.measurement("x", each(-1.0, 0.0))))
  expect b.finish().evaluate() fails :not_finite("log")
}

test "finish reports the first mistake" {
  var b = Builder()
  _ = b.measurement("x", F64.nan())
  _ = b.measurement("x", 1.0)
  expect b.finish() fails :bad_measurement("x")
}

test "a step has to be finite and above 0" {
  var b = Builder()
  _ = b.measurement("x", 1.0, step: each(0.0, -1.0, F64.nan(), F64.infinity()))
  expect b.finish() fails :bad_measurement("x")
}

test "a name can't be declared twice" {
  var inputs = Builder(), outputs = Builder()
  for _ in 0..2 {
    _ = inputs.measurement("x", 1.0)
    outputs.output("y", 1.0)
  }

  expect inputs.finish() fails :duplicate_name("x")
  expect outputs.finish() fails :duplicate_name("y")
}

test "a value that this builder can't have made is refused" {
  var other = Builder(), b = Builder()
  b.output("y", other.number(1.0))
  expect b.finish() fails :out_of_scope
}
