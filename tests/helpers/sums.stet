// Builds weighted sums. This isn't a .tests file, so that the scripts in test/ can use it too.

import adjoint { Builder, Program, Value }

// Adds up each value times its weight, in order.
pub fn weighted_sum(edit b: Builder, terms: [(Value, F64)]) -> Value {
  total = b.variable(0.0)
  for (value, weight) in terms { b.increase(total, b.multiply(value, weight)) }
  b.get(total)
}

// Each output has a name, and a weight for each measurement. The measurements are named by their
// positions, and by default start at 0 with a step of 1. If it `skips_zeros`, an output doesn't
// even read a measurement whose weight is zero.
pub fn linear_program(
  outputs: [(Text, List<F64>)],
  starts: List<F64>? = none,
  steps: List<F64>? = none,
  skips_zeros: Bool = false,
) -> Program {
  var b = Builder()
  values = List.filled_by(starts?.size else outputs[0].1.size, j => {
    b.measurement("{j}", starts.map(it => it[j]) else 0.0, steps.map(it => it[j]) else 1.0)
  })

  for (name, weights) in outputs {
    var terms = List.filled_by(values.size, j => (values[j], weights[j]))
    if skips_zeros { terms.retain(((_, weight)) => weight != 0.0) }
    b.output(name, weighted_sum(edit b, terms))
  }

  b.finish()
}
