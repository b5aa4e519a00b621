// Times a plain run against a recorded run with its sweep.

import adjoint { Builder, Program }
import extra/timing
import ../demo/board

// A damped spring, which is all cheap arithmetic, so it shows the machine's own costs.
fn spring(steps: Int) -> Program {
  var b = Builder()
  (stiffness, damping) = (b.measurement("stiffness", 4.0), b.measurement("damping", 0.1))
  (position, speed) = (b.variable(b.measurement("start", 1.0)), b.variable(0.0))
  b.repeat(F64(steps), (edit step, _) => {
    force = step.add(
      step.multiply(stiffness, step.get(position)),
      step.multiply(damping, step.get(speed)),
    )
    step.increase(speed, step.multiply(force, -1e-5))
    step.increase(position, step.multiply(step.get(speed), 1e-5))
  })

  b.output("position", b.get(position))
  b.finish()
}

fn main() {
  for (name, program) in [("surfboard", board.build()), ("spring", spring(100_000))] {
    report = program.differentiate_all()
    Console.print(
      "{name}: {report.taped_operations.with_commas()} operations in {report.tape_bytes.with_commas()} bytes"
    )

    inputs = timing.inputs([program])
    times = timing.run((edit bench) => {
      bench.time("evaluate", inputs, it => it.evaluate())
      bench.time("differentiate, none chosen", inputs, it => it.differentiate([]).values)
      bench.time("differentiate, all chosen", inputs, it => it.differentiate_all().values)
    })

    Console.print(times.comparison_text("evaluate"))
  }
}
