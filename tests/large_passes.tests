// Loops that meet README.md's conditions for batches, however much work a pass does.

import adjoint { Builder, Program, Value }

// Ways for a function to add up 200 measurements, each times its argument.
pub type Style =
  | one_by_one  // It has no loop, and returns the sum.
  | into_total  // It has no loop, and increases the total by each term.
  | recurrence  // It has a loop that couldn't run in batches by itself.
  | looped      // It has a loop that could.
  | looped_into_total

// Has some loops in a row, whose passes each call such a function. The inner loop's count is an
// argument, so that only a run can tell how long it is.
pub fn calling(style: Style, loops: Int, passes: Int, calls: Int) -> Program {
  var b = Builder()
  items = List.filled_by(200, j => b.measurement("{j}", 1.0 / F64(j + 1)))
  (table, total) = (b.array(items), b.variable(0.0))
  function = b.function(2, (edit f, args) => {
    own = f.variable(0.0)
    sum = if style is :into_total | :looped_into_total { total } else { own }
    if style is :one_by_one | :into_total {
      for item in items { f.increase(sum, f.multiply(item, args[0])) }
    } else {
      f.repeat(args[1], (edit inner, j) => {
        if style is :recurrence { inner.set(sum, inner.multiply(inner.get(sum), 0.5)) }
        inner.increase(sum, inner.multiply(inner.load(table, j), args[0]))
      })
    }

    f.get(own)
  })

  for _ in 0..loops {
    b.repeat(F64(passes), (edit pass, i) => {
      for k in 0..calls {
        arguments: List<Value> = [pass.add(i, F64(k) / 7.0), pass.number(200.0)]
        pass.increase(total, pass.call(function, arguments))
      }
    })
  }

  b.output("total", b.get(total))
  b.finish()
}

test "a tape has 512 KB, one batch and a little for each loop, whatever the passes do" {
  style = each(Style.all)
  (loops, passes, calls) = each((1, 4096, 5), (1, 4096, 6), (1, 640, 40), (150, 64, 1), (20, 64, 9))
  report = calling(style, loops, passes, calls).differentiate_all()

  // An operation stores a slope or an index, and shares its entry with the rest of its batch.
  one_batch = 9 * 64 * report.taped_operations / (loops * passes)
  expect report.tape_bytes <= (512 << 10) + one_batch + 200 * loops
}

test "a long inner loop runs in batches of its own, since an outer batch's tape would be long" {
  var b = Builder()
  (x, total) = (b.measurement("x", 3.0), b.variable(0.0))
  adds_directly = each(true, false)
  b.repeat(64.0, (edit outer, i) => {
    sum = if adds_directly { total } else { outer.variable(0.0) }
    outer.repeat(5000.0, (edit inner, j) => inner.increase(sum, inner.multiply(inner.add(i, j), x)))
    if not adds_directly { outer.increase(total, outer.get(sum)) }
  })

  b.output("total", b.get(total))
  expect b.finish().differentiate_all().tape_bytes < 600_000
}

// README.md gives this limit.
test "a pass may have nearly 60,000 operations" {
  report = calling(:one_by_one, 1, 640, 145).differentiate_all()
  expect report.taped_operations > 640 * 58_000 and report.tape_bytes < report.taped_operations
}
