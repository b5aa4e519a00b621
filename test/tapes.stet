// Checks that the tape stays small when a loop's passes are large, or there are many loops.

import adjoint { Builder, Function, Report }

data Wrong { total: F64, slope: F64, tape_bytes: Int }

// A polynomial with 200 measurements for its coefficients, by Horner's rule.
fn define_polynomial(edit b: Builder) -> Function {
  coefficients = List.filled_by(200, j => b.measurement("{j}", 1.0))
  b.function(1, (edit f, args) => {
    var value = coefficients[199]
    for j in reverse 0..199 { value = f.add(f.multiply(value, args[0]), coefficients[j]) }
    value
  })
}

// Each pass adds the polynomial at some points, a sixth of a pass apart, to one total.
fn sum_of_calls(loops: Int, passes: F64, calls: Int) -> Report {
  var b = Builder()
  (polynomial, total) = (define_polynomial(edit b), b.variable(0.0))
  for _ in 0..loops {
    b.repeat(passes, (edit pass, i) => {
      for k in 0..calls {
        t = pass.divide(pass.add(i, F64(k) / 6.0), passes)
        pass.increase(total, pass.call(polynomial, [t]))
      }
    })
  }

  b.output("total", b.get(total))
  b.finish().differentiate_all()
}

fn main() {
  for (loops, passes, calls, expected, most_bytes) in [
    (1, 100_000.0, 6, 3_526_719.07, 1_000_000),
    (1, 20_000.0, 30, 3_538_346.32, 5_000_000),
    (120, 5000.0, 1, 3_514_918.37, 1_000_000),
    (600, 1000.0, 1, 3_468_113.2, 2_000_000),
  ] {
    report = sum_of_calls(loops, passes, calls)
    (total, slope) = (report.value("total"), report.slope("total", "0"))
    if not total.is_near(expected, 0.005) or slope != 600_000.0 or report.tape_bytes >= most_bytes {
      fail Wrong { total, slope, tape_bytes: report.tape_bytes }
    }
  }
}
