// Loops that meet README.md's conditions for batches, however much work a pass does.

import adjoint { Builder }
import ./helpers/programs { Style, calling }

test "a tape has 512 KB, one batch and a little for each loop, whatever the passes do" {
  style = each(Style.all)
  (loops, passes, calls) = each((1, 4096, 5), (1, 4096, 6), (1, 640, 40), (150, 64, 1), (20, 64, 9))
  report = calling(style, loops, passes, calls).differentiate_all()

  // An operation stores a slope or an index, and shares its entry with the rest of its batch.
  one_batch = 9 * 64 * report.taped_operations / (loops * passes)
  expect report.tape_bytes <= (512 << 10) + one_batch + 200 * loops
}

test "a long inner loop runs in batches of its own, since an outer batch's tape would be long" {
  var b = Builder()
  (x, total) = (b.measurement("x", 3.0), b.variable(0.0))
  adds_directly = each(true, false)
  b.repeat(64.0, (edit outer, i) => {
    sum = if adds_directly { total } else { outer.variable(0.0) }
    outer.repeat(5000.0, (edit inner, j) => inner.increase(sum, inner.multiply(inner.add(i, j), x)))
    if not adds_directly { outer.increase(total, outer.get(sum)) }
  })

  b.output("total", b.get(total))
  expect b.finish().differentiate_all().tape_bytes < 600_000
}

// README.md gives this limit.
test "a pass of nearly 60,000 operations still gets a batch's small tape" {
  report = calling(:one_by_one, 1, 640, 145).differentiate_all()
  expect report.taped_operations > 640 * 58_000 and report.tape_bytes < report.taped_operations
}
