// A handle is a value, variable, array, function or condition, and belongs to one builder.

import adjoint { Builder }

test "another builder's value is refused, even if this one has a value in its place" {
  (name, start) = each(("length", 1800.0), ("width", 520.0))
  var a = Builder(), b = Builder()
  width = a.measurement("width", 500.0)
  _ = b.measurement(name, start)
  b.output("volume", b.multiply(width, 2.0))
  expect b.finish() fails :out_of_scope
}

type Kind = variable | array | function | condition

test "so is its variable, array, function or condition, though both made one by the same calls" {
  (name, start) = each(("length", 1800.0), ("width", 520.0))
  var a = Builder(), b = Builder()
  _ = (a.measurement("width", 500.0), b.measurement(name, start))
  (variable, _) = (a.variable(1.0), b.variable(1.0))
  (array, _) = (a.array([1.0]), b.array([1.0]))
  (function, _) = (a.function(1, (edit _, xs) => xs[0]), b.function(1, (edit _, xs) => xs[0]))
  (condition, _) = (a.less(1.0, 2.0), b.less(1.0, 2.0))
  match each(Kind.all) {
    :variable => b.set(variable, 2.0)
    :array => _ = b.load(array, 0.0)
    :function => _ = b.call(function, [1.0])
    :condition => b.when(condition, (edit _) => {})
  }

  expect b.finish() fails :out_of_scope
}

test "a copy of a builder accepts a value from before the copy" {
  var a = Builder()
  width = a.measurement("width", 500.0)
  var b = copy a
  a.output("volume", a.multiply(width, 2.0))
  b.output("volume", b.multiply(width, 3.0))
  expect a.finish().evaluate()["volume"] == 1000.0 and b.finish().evaluate()["volume"] == 1500.0
}

test "a copy of a builder refuses a value from after the copy" {
  var a = Builder()
  width = a.measurement("width", 500.0)
  var b = copy a
  (sum, _) = (a.add(width, width), b.multiply(width, width))
  b.output("volume", sum)
  expect b.finish() fails :out_of_scope
}
