// A handle is a value, variable, array, function or condition, and belongs to one builder.

import adjoint { Array, Builder, Condition, Function, Value, Variable }

test "another builder's value is refused, even if this one has a value in its place" {
  (name, start) = each(("length", 1800.0), ("width", 520.0))
  var a = Builder(), b = Builder()
  width = a.measurement("width", 500.0)
  _ = b.measurement(name, start)
  b.output("volume", b.multiply(width, 2.0))
  expect b.finish() fails :out_of_scope
}

type Kind = variable | array | function | condition

test "another builder's variable, array, function or condition is refused, though made alike" {
  (name, start) = each(("length", 1800.0), ("width", 520.0))
  var a = Builder(), b = Builder()
  _ = (a.measurement("width", 500.0), b.measurement(name, start))
  (variable, _) = (a.variable(1.0), b.variable(1.0))
  (array, _) = (a.array([1.0]), b.array([1.0]))
  (function, _) = (a.function(1, (edit _, xs) => xs[0]), b.function(1, (edit _, xs) => xs[0]))
  (condition, _) = (a.less(1.0, 2.0), b.less(1.0, 2.0))
  match each(Kind.all) {
    :variable => b.set(variable, 2.0)
    :array => _ = b.load(array, 0.0)
    :function => _ = b.call(function, [1.0])
    :condition => b.when(condition, (edit _) => {})
  }

  expect b.finish() fails :out_of_scope
}

test "a copy of a builder accepts a value from before the copy" {
  var a = Builder()
  width = a.measurement("width", 500.0)
  var b = copy a
  a.output("volume", a.multiply(width, 2.0))
  b.output("volume", b.multiply(width, 3.0))
  expect a.finish().evaluate()["volume"] == 1000.0 and b.finish().evaluate()["volume"] == 1500.0
}

test "a copy of a builder refuses a value from after the copy" {
  var a = Builder()
  width = a.measurement("width", 500.0)
  var b = copy a
  (sum, _) = (a.add(width, width), b.multiply(width, width))
  b.output("volume", sum)
  expect b.finish() fails :out_of_scope
}

test "another builder's handle is reported only if it's the first mistake" {
  var a = Builder(), early = Builder(), late = Builder()
  width = a.measurement("width", 500.0)
  for name in ["x", "x"] { early.output(name, width) }
  for name in ["x", "x"] { late.output(name, 1.0) }
  late.output("y", width)
  expect early.finish() fails :out_of_scope
  expect late.finish() fails :duplicate_name("x")
}

// One handle of each kind.
data Handles {
  value: Value,
  constant: Value,
  variable: Variable,
  array: Array,
  function: Function,
  condition: Condition,
}

fn Handles.new(edit b: Builder, name: Str) -> Handles {
  Handles {
    value: b.measurement(name, 1.0),
    constant: b.number(1.0),
    variable: b.variable(1.0),
    array: b.array([1.0]),
    function: b.function(1, (edit _, xs) => xs[0]),
    condition: b.less(1.0, 2.0),
  }
}

// Makes one of some calls that differ as little as calls can. Many emit the same bytecode as
// another, or none at all. Returns false if there's no call with that number.
fn make_call(edit b: Builder, number: Int, one: Handles, two: Handles) -> Bool {
  (x, y) = (one.value, two.value)
  match number {
    0 => {}
    1 => _ = b.measurement("m", 1.0)
    2 => _ = b.measurement("n", 1.0)
    3 => _ = b.measurement("m", 2.0)
    4 => _ = b.measurement("m", 1.0, step: 2.0)
    5 => _ = b.measurement("m", 2.0, step: 2.0)
    6 => b.output("m", x)
    7 => b.output("n", x)
    8 => b.output("m", y)
    9 => b.label("m")
    10 => b.label("")
    11 => _ = b.number(0.0)
    12 => _ = b.number(-0.0)
    13 => _ = b.number(1.0)
    14 => _ = b.add(x, y)
    15 => _ = b.add(y, x)
    16 => _ = b.subtract(x, y)
    17 => _ = b.multiply(x, 1.0)
    18 => _ = b.multiply(1.0, x)
    19 => _ = b.multiply(x, one.constant)
    20 => _ = b.multiply(x, two.constant)
    21 => _ = b.multiply(x, b.number(1.0))
    22 => _ = b.divide(x, 1.0)
    23 => _ = b.sin(x)
    24 => _ = b.cos(x)
    25 => _ = b.variable(x)
    26 => _ = b.get(one.variable)
    27 => _ = b.get(two.variable)
    28 => b.set(one.variable, x)
    29 => b.set(two.variable, x)
    30 => b.increase(one.variable, x)
    31 => _ = b.array(List<F64>())
    32 => _ = b.array([x])
    33 => _ = b.array([x, y])
    34 => _ = b.load(one.array, x)
    35 => _ = b.load(two.array, x)
    36 => b.store(one.array, x, y)
    37 => b.store(one.array, y, x)
    38 => _ = b.less(x, y)
    39 => _ = b.at_most(x, y)
    40 => _ = b.equal(x, y)
    41 => b.when(one.condition, (edit _) => {})
    42 => b.when(two.condition, (edit _) => {})
    43 => b.when(one.condition, (edit inner) => { _ = inner.sin(x) })
    44 => {
      b.when(one.condition, (edit _) => {})
      _ = b.sin(x)
    }
    45 => b.either(one.condition, (edit _) => {}, (edit _) => {})
    46 => b.either(one.condition, (edit inner) => { _ = inner.sin(x) }, (edit _) => {})
    47 => b.either(one.condition, (edit _) => {}, (edit inner) => { _ = inner.sin(x) })
    48 => _ = b.choose(one.condition, (edit _) => x, (edit _) => y)
    49 => _ = b.choose(one.condition, (edit _) => y, (edit _) => x)
    50 => b.repeat(x, (edit _, _) => {})
    51 => b.repeat(y, (edit _, _) => {})
    52 => b.repeat_while((edit _) => one.condition, (edit _) => {})
    53 => b.repeat_while((edit _) => two.condition, (edit _) => {})
    54 => _ = b.function(0, (edit _, _) => x)
    55 => _ = b.function(1, (edit _, _) => x)
    56 => _ = b.function(1, (edit _, _) => y)
    57 => _ = b.function(2, (edit _, xs) => xs[0])
    58 => _ = b.function(2, (edit _, xs) => xs[1])
    59 => _ = b.call(one.function, [x])
    60 => _ = b.call(two.function, [x])
    61 => _ = b.call(one.function, [y])
    else => return false
  }

  true
}

// Every way of giving a builder a handle.
type Use =
  | left
  | right
  | only_operand
  | constant
  | factor
  | divisor
  | output
  | start
  | get
  | set
  | set_to
  | increase
  | increase_by
  | item
  | load
  | load_at
  | store
  | store_at
  | stored
  | compared
  | when
  | either
  | choose
  | chosen
  | count
  | repeat_while
  | call
  | argument
  | returned

fn Use.apply(self, edit b: Builder, given: Handles, own: Handles) {
  x = given.value
  match self {
    :left => _ = b.add(x, 1.0)
    :right => _ = b.add(1.0, x)
    :only_operand => _ = b.sin(x)
    :constant => _ = b.multiply(given.constant, own.value)
    :factor => _ = b.multiply(own.value, x)
    :divisor => _ = b.divide(1.0, x)
    :output => b.output("given", x)
    :start => _ = b.variable(x)
    :get => _ = b.get(given.variable)
    :set => b.set(given.variable, 1.0)
    :set_to => b.set(own.variable, x)
    :increase => b.increase(given.variable, 1.0)
    :increase_by => b.increase(own.variable, x)
    :item => _ = b.array([own.value, x])
    :load => _ = b.load(given.array, 0.0)
    :load_at => _ = b.load(own.array, x)
    :store => b.store(given.array, 0.0, 1.0)
    :store_at => b.store(own.array, x, 1.0)
    :stored => b.store(own.array, 0.0, x)
    :compared => _ = b.less(x, 1.0)
    :when => b.when(given.condition, (edit _) => {})
    :either => b.either(given.condition, (edit _) => {}, (edit _) => {})
    :choose => _ = b.choose(given.condition, (edit _) => own.value, (edit _) => own.value)
    :chosen => _ = b.choose(own.condition, (edit _) => own.value, (edit _) => x)
    :count => b.repeat(x, (edit _, _) => {})
    :repeat_while => b.repeat_while((edit _) => given.condition, (edit _) => {})
    :call => _ = b.call(given.function, [1.0])
    :argument => _ = b.call(own.function, [x])
    :returned => _ = b.function(0, (edit _, _) => x)
  }
}

// A copy of one builder, which has made a call of its own, and then the same handles as the others.
data Fork { builder: Builder, earlier: Handles, later: Handles }

fn forks() -> List<Fork> {
  var original = Builder(), found = List<Fork>()
  (one, two) = (Handles(edit original, "one"), Handles(edit original, "two"))
  loop {
    var builder = copy original
    if not make_call(edit builder, found.size, one, two) { return found }
    later = Handles(edit builder, "later")
    found.push(Fork { builder, earlier: one, later })
  }
}

test "once two builders differ by any call, neither accepts the other's new handles in any use" {
  (use, all) = (each(Use.all), forks())
  for i, fork in all {
    for j, other in all {
      var b = copy fork.builder
      use.apply(edit b, other.later, fork.later)
      if i == j { expect b.finish() succeeds } else { expect b.finish() fails :out_of_scope }
    }
  }
}

test "copies of a builder that have come to differ accept the handles from before the copy" {
  use = each(Use.all)
  for fork in forks() {
    var b = copy fork.builder
    use.apply(edit b, fork.earlier, fork.later)
    expect b.finish() succeeds
  }
}

test "another builder's index or parameter is refused, even in a block just like its own" {
  (is_loop, all) = (each(true, false), forks())
  for i, fork in all {
    for j, other in all {
      var a = copy other.builder, b = copy fork.builder
      if is_loop {
        a.repeat(2.0, (edit _, index) => b.repeat(2.0, (edit pass, _) => { _ = pass.sin(index) }))
      } else {
        _ = a.function(1, (edit _, xs) => {
          _ = b.function(1, (edit _, _) => xs[0])
          xs[0]
        })
      }

      if i == j { expect b.finish() succeeds } else { expect b.finish() fails :out_of_scope }
    }
  }
}
