import adjoint { Builder, Program }

const names: List<Text> = ["a", "b", "c"]

// Reads an array of three measurements at the position "at", rounded down or as it is.
fn lookup(at: F64, is_rounded: Bool) -> Program {
  var b = Builder()
  items = b.array(names.map(name => b.measurement(name, F64(name[0]))))
  position = b.measurement("at", at)
  b.output("item", b.load(items, if is_rounded { b.floor(position) } else { position }))
  b.finish()
}

test "only the element that was read has a slope" {
  index = each(0..3)
  report = lookup(F64(index) + 0.5, true).differentiate(["a", "b", "c", "at"])
  expect report.value("item") == F64(names[index][0]) and report.kinks.is_empty()
  for i, name in names {
    expect report.slope("item", name) == if i == index { 1.0 } else { 0.0 }
  }
}

test "reading an element that isn't chosen adds nothing to the tape" {
  expect lookup(0.0, false).differentiate(["c"]).taped_operations == 1  // That fills the array.
  expect lookup(2.0, false).differentiate(["c"]).taped_operations == 2
}

test "an index has to be a whole number within the array" {
  index = each(-1.0, -0.5, 0.5, 3.0, 4294967296.0, 1e300)
  expect lookup(index, false).evaluate() fails :bad_index(_, found) and found == index
  expect lookup(index, false).differentiate(["a"]) fails :bad_index(_, _)
}

test "a store can't reach outside its array" {
  var b = Builder()
  b.store(b.array([1.0, 2.0]), each(-1.0, 2.0, F64.nan(), F64.infinity()), 5.0)
  _ = b.array([3.0])
  expect b.finish().evaluate() fails :bad_index(_, _)
}

test "an index that moves with a chosen measurement is a kink" {
  expect lookup(1.0, false).differentiate(["at"]).kinks.map(kink => kink.cause) == [:tie]
}

test "slopes follow numbers that are stored and overwritten" {
  var b = Builder()
  x = b.measurement("x", 3.0)
  powers = b.array([1.0, 0.0, 0.0, 0.0])
  b.repeat(
    3.0,
    (edit pass, i) => pass.store(powers, pass.add(i, 1.0), pass.multiply(pass.load(powers, i), x)),
  )
  b.store(powers, 2.0, 7.0)
  for i in 0..4 { b.output("{i}", b.load(powers, F64(i))) }

  report = b.finish().differentiate(["x"])
  expect report.values.values() == [1.0, 3.0, 7.0, 27.0]
  expect report.values.keys().map(name => report.slope(name, "x")) == [0.0, 1.0, 0.0, 27.0]
}

test "an array can't be used after its block" {
  var b = Builder(), escaped = b.array([1.0])
  b.when(b.less(1.0, 0.0), (edit body) => { escaped = body.array([2.0]) })
  _ = b.load(escaped, 0.0)
  expect b.finish() fails :out_of_scope
}
