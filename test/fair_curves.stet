// Checks that a plan which can't be met comes in seconds, though hundreds of outputs are held.

import adjoint { Builder, Program, Range, Request }
import ../demo/board { Curve }

data Wrong { what: Text, volume: F64, time: Duration }

// The plan has to miss only the volume, and get that to within the range.
fn check(what: Str, program: Program, request: Request, lowest: F64, highest: F64) {
  start = Clock.monotonic()
  plan = program.plan(request)
  (volume, time) = (plan.values["volume"], Clock.monotonic() - start)
  if plan.unmet != ["volume"] or not (lowest <= volume <= highest) or time >= 10s {
    fail Wrong { what, volume, time }
  }
}

// Holds each output that's a bend near its present value.
fn held_bends(program: Program, room: F64) -> List<Range> {
  program.evaluate().filter_map((name, value) => {
    if not name.contains("bend") { return none }
    Range { name, lowest: value - room, highest: value + room }
  })
}

// A row of thicknesses of 60, whose ends stay put, and whose others may move 5 either way.
fn check_row(count: Int, bend: F64, wanted: F64, lowest: F64, highest: F64) {
  var b = Builder()
  (row, volume) = (List.filled_by(count, j => b.measurement("t{j}", 60.0)), b.variable(0.0))
  for thickness in row { b.increase(volume, thickness) }
  b.output("volume", b.get(volume))
  board.output_bends(edit b, "row", row)

  program = b.finish()
  request = Request {
    outputs: [Range { name: "volume", lowest: wanted }] + held_bends(program, bend),
    measurements: List.filled_by(count - 2, j => Range {
      name: "t{j + 1}",
      lowest: 55.0,
      highest: 65.0,
    }),
  }

  check("{count} thicknesses that bend by {bend}", program, request, lowest, highest)
}

fn check_board() {
  surfboard = board.build(has_bends: true)
  var request = board.request(surfboard, 40.0)
  request.outputs += held_bends(surfboard, 0.02)
  for curve in [Curve.rocker, :dome, :concave, :rail] {
    for station in 0..board.stations {
      name = curve.measurement(station)
      (value, room) = (surfboard.get(name), 2.0 * curve.step)
      request.measurements.push(Range { name, lowest: value - room, highest: value + room })
    }
  }

  check("the board", surfboard, request, 39.14, 40.0)
}

fn main() {
  check_row(200, 0.001, 14_000.0, 12_656.04, 12_656.71)
  check_row(400, 0.001, 28_000.0, 25_659.98, 25_661.66)
  check_board()
}
