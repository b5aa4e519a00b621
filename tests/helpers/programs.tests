// Small programs, and ways to make them, that several files of tests share.

import adjoint { Builder, Program, Value }

// Declares x and y, and makes a volume from them.
pub fn of_two(x: F64, y: F64, volume: fn(edit Builder, Value, Value) -> Value) -> Program {
  var b = Builder()
  (first, second) = (b.measurement("x", x), b.measurement("y", y))
  b.output("volume", volume(edit b, first, second))
  b.finish()
}

// Its volume is 3x + y, which is 50.
pub fn block() -> Program {
  var b = Builder()
  (x, y) = (b.measurement("x", 10.0), b.measurement("y", 20.0, step: 2.0))
  _ = b.measurement("z", 5.03)
  b.output("volume", b.add(b.multiply(3.0, x), y))
  b.finish()
}

// Its volume is x + 10 floor(s) - s, which is 87, and s is on a tie.
pub fn stair() -> Program {
  var b = Builder()
  (x, s) = (b.measurement("x", 60.0), b.measurement("s", 3.0))
  b.output("volume", b.subtract(b.add(x, b.multiply(10.0, b.floor(s))), s))
  b.finish()
}

// Ways for a function to add up 200 measurements, each times its argument.
pub type Style =
  | one_by_one  // It has no loop, and returns the sum.
  | into_total  // It has no loop, and increases the total by each term.
  | recurrence  // It has a loop that couldn't run in batches by itself.
  | looped      // It has a loop that could.
  | looped_into_total

// Has some loops in a row, whose passes each call such a function. The inner loop's count is an
// argument, so that only a run can tell how long it is.
pub fn calling(style: Style, loops: Int, passes: Int, calls: Int) -> Program {
  var b = Builder()
  items = List.filled_by(200, j => b.measurement("{j}", 1.0 / F64(j + 1)))
  (table, total) = (b.array(items), b.variable(0.0))
  function = b.function(2, (edit f, args) => {
    own = f.variable(0.0)
    sum = if style is :into_total | :looped_into_total { total } else { own }
    if style is :one_by_one | :into_total {
      for item in items { f.increase(sum, f.multiply(item, args[0])) }
    } else {
      f.repeat(args[1], (edit inner, j) => {
        if style is :recurrence { inner.set(sum, inner.multiply(inner.get(sum), 0.5)) }
        inner.increase(sum, inner.multiply(inner.load(table, j), args[0]))
      })
    }

    f.get(own)
  })

  for _ in 0..loops {
    b.repeat(F64(passes), (edit pass, i) => {
      for k in 0..calls {
        arguments: List<Value> = [pass.add(i, F64(k) / 7.0), pass.number(200.0)]
        pass.increase(total, pass.call(function, arguments))
      }
    })
  }

  b.output("total", b.get(total))
  b.finish()
}
