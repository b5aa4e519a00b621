import adjoint { Builder, Condition, Place, Value }

// Returns 1 if the condition holds, and 0 if it doesn't.
fn truth(edit b: Builder, condition: Condition) -> Value {
  b.choose(condition, (edit yes) => yes.number(1.0), (edit no) => no.number(0.0))
}

test "each comparison picks the right branch" {
  (x, y) = (each(-1.0, -0.0, 2.0), each(0.0, 2.0))
  var b = Builder()
  for i, condition in [b.less(x, y), b.at_most(x, y), b.equal(x, y)] {
    b.output("{i}", truth(edit b, condition))
  }

  expect b.finish().evaluate().values().map(it => it == 1.0) == [x < y, x <= y, x == y]
}

test "the slope is that of the branch that was taken" {
  start = each(-3.0, 3.0)
  var b = Builder()
  x = b.measurement("x", start)
  b.output(
    "y",
    b.choose(
      b.less(x, 0.0),
      (edit low) => low.multiply(x, x),
      (edit high) => high.multiply(x, 5.0),
    ),
  )
  expect b.finish().differentiate(["x"]).slope("y", "x") == if start < 0.0 { -6.0 } else { 5.0 }
}

test "a variable that's overwritten forgets what it depended on" {
  var b = Builder()
  x = b.measurement("x", 3.0)
  held = b.variable(b.multiply(x, x))
  before = b.get(held)
  b.when(b.less(1.0, x), (edit body) => body.set(held, 4.0))
  b.increase(held, 1.0)
  b.output("before", before)
  b.output("after", b.get(held))

  report = b.finish().differentiate(["x"])
  expect report.value("before") == 9.0 and report.slope("before", "x") == 6.0
  expect report.value("after") == 5.0 and report.slope("after", "x") == 0.0
  expect report.taped_operations == 3
}

test "comparing a NaN is a failure, which says where" {
  var b = Builder()
  root = b.sqrt(b.measurement("x", -1.0))
  b.label("the rail")
  b.when(b.less(0.0, 1.0), (edit body) => body.label("only this block"))
  b.when(b.less(root, 1.0), (edit _) => {})

  place = Place { label: "the rail", instruction: 2 }
  expect b.finish().evaluate() fails :compared_nan(found) and found == place
  expect b.finish().differentiate(["x"]) fails :compared_nan(found) and found == place
}

type Escape = as_operand | as_output | in_condition

test "a value can't be used after its block" {
  var b = Builder(), escaped = b.number(0.0)
  b.when(b.less(1.0, 0.0), (edit body) => { escaped = body.add(1.0, 2.0) })
  match each(Escape.all) {
    :as_operand => _ = b.add(escaped, 1.0)
    :as_output => b.output("y", escaped)
    :in_condition => b.when(b.less(escaped, 1.0), (edit _) => {})
  }

  expect b.finish() fails :out_of_scope
}

test "a block can't declare its own value as an output, or finish the program" {
  var b = Builder()
  b.when(b.less(1.0, 0.0), (edit body) => {
    expect body.finish() fails :unfinished_block
    body.output("y", body.add(1.0, 2.0))
  })

  expect b.finish() fails :out_of_scope
}
