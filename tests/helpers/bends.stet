// Outputs how much a curve bends at each station, so that a plan can keep it fair. This isn't a
// .tests file, since it's for the scripts in test/.

import adjoint { Builder, Program, Range, Value }
import ../../demo/board { Curve, stations }

pub fn output_bends(edit b: Builder, curve: Str, points: [Value]) {
  for j in 1..points.size - 1 {
    bend = b.add(b.subtract(points[j - 1], b.multiply(2.0, points[j])), points[j + 1])
    b.output("{curve} bend {j}", bend)
  }
}

// Holds each output that's a bend near its present value.
pub fn held_bends(program: Program, room: F64) -> List<Range> {
  program.evaluate().filter_map((name, value) => {
    if not name.contains("bend") { return none }
    Range { name, lowest: value - room, highest: value + room }
  })
}

// The demo's board, which also outputs the bends of its six curves.
pub fn board_with_bends(slices: Int, strips: Int) -> Program {
  var b = Builder()
  points = board.add_to(edit b, slices, strips)
  for i, curve in Curve.all {
    output_bends(edit b, curve.name, points[i * stations..][..stations])
  }

  b.finish()
}
