import adjoint { Builder, Program, Value }

type Formula =
  | add
  | subtract
  | multiply
  | square
  | scale
  | divide
  | shrink
  | power
  | negate
  | sqrt
  | exp
  | ln
  | sin
  | cos
  | atan

fn program_for(formula: Formula, x_start: F64, y_start: F64) -> Program {
  var b = Builder()
  (x, y) = (b.measurement("x", x_start), b.measurement("y", y_start))
  z: Value = match formula {
    :add => b.add(x, y)
    :subtract => b.subtract(x, y)
    :multiply => b.multiply(x, y)
    :square => b.multiply(x, x)
    :scale => b.multiply(-2.5, x)
    :divide => b.divide(x, y)
    :shrink => b.divide(x, 3.0)
    :power => b.power(x, y)
    :negate => b.negate(x)
    :sqrt => b.sqrt(x)
    :exp => b.exp(x)
    :ln => b.ln(x)
    :sin => b.sin(x)
    :cos => b.cos(x)
    :atan => b.atan(x)
  }

  b.output("z", z)
  b.finish()
}

test "each operation's slopes match what a small nudge does" {
  (formula, x, y) = (each(Formula.all), each(0.3, 2.6), each(-1.7, 0.8))
  program = program_for(formula, x, y)
  report = program.differentiate(["x", "y"])
  expect report.values == program.evaluate()

  nudge = 1e-6
  for (name, dx, dy) in [("x", nudge, 0.0), ("y", 0.0, nudge)] {
    above = try program_for(formula, x + dx, y + dy).evaluate().get("z")
    below = try program_for(formula, x - dx, y - dy).evaluate().get("z")
    expect (report.slope("z", name) - (above - below) / (2.0 * nudge)).abs() < 1e-7
  }
}

fn slopes_of_power(x: F64, y: F64) -> (F64, F64) {
  report = program_for(:power, x, y).differentiate(["x", "y"])
  (report.slope("z", "x"), report.slope("z", "y"))
}

test "a power has the right slopes at its edges" {
  expect slopes_of_power(0.0, 2.0) == (0.0, 0.0)
  expect slopes_of_power(0.0, 1.0) == (1.0, 0.0)
  expect slopes_of_power(0.0, 0.5) == (F64.infinity(), 0.0)
  expect slopes_of_power(0.0, 0.0).0 == 0.0
  expect slopes_of_power(-3.0, 2.0).0 == -6.0
  expect slopes_of_power(1e-200, 2.0).0 == 2e-200  // The square itself underflows.
}

fn plank() -> Program {
  var b = Builder()
  (length, width) = (b.measurement("length", 6.0), b.measurement("width", 2.0))
  area = b.multiply(length, width)
  b.output("area", area)
  b.output("volume", b.multiply(area, b.sqrt(b.measurement("thickness", 0.25))))
  _ = b.measurement("logo", 1.0)
  b.finish()
}

test "work that depends on no chosen measurement adds nothing to the tape" {
  expect plank().differentiate([]).tape_bytes == 0
  expect plank().differentiate(["logo"]).tape_bytes == 0
  expect plank().differentiate(["thickness"]).taped_operations == 2
  expect plank().differentiate(["length", "width", "thickness"]).taped_operations == 3
}

test "an unused measurement has a sensitivity of exactly zero" {
  var program = plank()
  program.set("thickness", each(0.25, 0.0))  // At 0, the square root is vertical.
  report = program.differentiate(["length", "thickness", "logo"])
  expect report.slope("volume", "logo").bits() == 0
  expect report.slope("area", "thickness").bits() == 0
  expect report.slope("area", "length") == 2.0
}

test "any number of outputs get their own slopes" {
  var b = Builder()
  x = b.measurement("x", 3.0)
  for i in 0..9 { b.output("times {i}", b.multiply(x, F64(i))) }
  for name in ["same", "again"] { b.output(name, x) }
  b.output("fixed", 7.0)

  report = b.finish().differentiate(["x", "x"])
  for i in 0..9 { expect report.slope("times {i}", "x") == F64(i) }
  expect report.slope("same", "x") == 1.0 and report.slope("again", "x") == 1.0
  expect report.value("fixed") == 7.0 and report.slope("fixed", "x") == 0.0
}

test "a slope that wasn't asked for is a failure, and never a zero" {
  expect plank().differentiate(["depth"]) fails :unknown_name("depth")
  report = plank().differentiate(["length"])
  expect report.slope("volume", "width") fails :not_chosen("width")
  expect report.slope("weight", "length") fails :unknown_name("weight")
  expect report.value("weight") fails :unknown_name("weight")
}

test "a builder, its programs and their reports don't share later changes" {
  var b = Builder()
  x = b.measurement("x", 3.0)
  b.output("square", b.multiply(x, x))
  var first = b.finish()
  b.output("double", b.add(x, x))
  second = b.finish()

  report = first.differentiate_all()
  first.set("x", 5.0)
  expect first.evaluate() == Map.of_pairs([("square", 25.0)])
  expect second.evaluate() == Map.of_pairs([("square", 9.0), ("double", 6.0)])
  expect report.value("square") == 9.0 and report.slope("square", "x") == 6.0
}
