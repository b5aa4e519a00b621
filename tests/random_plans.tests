// Plans for random programs, which are full of ties, jumps, failures and slopes that aren't finite.

import adjoint { Program, Range, Request }
import random
import ./planning { between, checked_plan }
import ./scripts { any_script }

// Holds some outputs and moves others, and limits some measurements. The program has to run.
pub fn any_request(seed: Int, program: Program) -> Request {
  var rng = random.new(u64(seed)), outputs = List<Range>(), measurements = List<Range>()
  for name, value in program.evaluate() {
    middle = value + F64(rng.below(3) - 1) * 2.0 * rng.float()
    if rng.below(4) != 0 { outputs.push(any_range(edit rng, name, middle)) }
  }

  for name in program.measurement_names() {
    if rng.below(5) != 0 {
      measurements.push(any_range(edit rng, name, program.get(name)))
    }
  }

  rng.shuffle(edit outputs)
  rng.shuffle(edit measurements)
  Request { outputs, measurements }
}

fn any_range(edit rng: random.Rng, name: Str, middle: F64) -> Range {
  widths = [0.0, 1e-3, 0.5, 2.0, F64.infinity(), F64.infinity()]
  between(name, middle - widths[rng.below(widths.size)], middle + widths[rng.below(widths.size)])
}

test "any plan for a random program is true, within its limits, and no worse than the start" {
  batch = each(0..8)
  var met = 0, nearer = 0
  for seed in 100 * batch..100 * (batch + 1) {
    program = any_script(seed).build()
    _ = program.evaluate() catch e {
      expect ("{program.plan(Request { outputs: [], measurements: [] }).size}" catch it { "{it}" })
        == "{e}"
      continue
    }

    plan = checked_plan(program, any_request(seed, program), _ => 1.0)
    if not plan.moves.is_empty() {
      if plan.is_met() { met += 1 } else { nearer += 1 }
    }
  }

  expect met >= 3 and nearer >= 3
}
