// Random requests, for any program.

import adjoint { Program, Range, Request }
import random
import ./plans { between }

// Holds some outputs and moves others, and limits some measurements. The program has to run.
pub fn any_request(seed: Int, program: Program) -> Request {
  var rng = random.new(u64(seed)), outputs = List<Range>(), measurements = List<Range>()
  for name, value in program.evaluate() {
    middle = value + F64(rng.below(3) - 1) * 2.0 * rng.float()
    if rng.below(4) != 0 { outputs.push(any_range(edit rng, name, middle)) }
  }

  for name in program.measurement_names() {
    if rng.below(5) != 0 {
      measurements.push(any_range(edit rng, name, program.get(name)))
    }
  }

  rng.shuffle(edit outputs)
  rng.shuffle(edit measurements)
  Request { outputs, measurements }
}

// Gives most of the measurements a grain, of which a whole number make 1.
pub fn with_any_grains(seed: Int, take request: Request) -> Request {
  var rng = random.new(u64(seed))
  for edit it in request.measurements {
    if rng.below(5) != 0 { it.grain = [1.0, 0.5, 0.2, 0.1, 0.01, 1e-4][rng.below(6)] }
  }

  request
}

fn any_range(edit rng: random.Rng, name: Str, middle: F64) -> Range {
  widths = [0.0, 1e-3, 0.5, 2.0, F64.infinity(), F64.infinity()]
  between(name, middle - widths[rng.below(widths.size)], middle + widths[rng.below(widths.size)])
}
