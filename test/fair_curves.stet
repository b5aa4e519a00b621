// Checks that a plan which can't be met comes in seconds, though hundreds of outputs are held.

import adjoint { Builder, Program, Range, Request, Value }
import random
import ../demo/board { Curve }
import ../tests/helpers/bends { board_with_bends, held_bends, output_bends }
import ../tests/helpers/sums { weighted_sum }

data Wrong { what: Text, volume: F64, time: Duration }

// The plan has to miss only the volume, and get that to within the range.
fn check(what: Str, program: Program, request: Request, lowest: F64, highest: F64) {
  start = Clock.monotonic()
  plan = program.plan(request)
  (volume, time) = (plan.values["volume"], Clock.monotonic() - start)
  if plan.unmet != ["volume"] or not (lowest <= volume <= highest) or time >= 10s {
    fail Wrong { what, volume, time }
  }
}

// A row of thicknesses of 60, whose ends stay put, and whose others may move 5 either way.
fn check_row(count: Int, bend: F64, wanted: F64, lowest: F64, highest: F64) {
  var b = Builder()
  row = List.filled_by(count, j => b.measurement("t{j}", 60.0))
  b.output("volume", weighted_sum(edit b, row.map(it => (it, 1.0))))
  output_bends(edit b, "row", row)

  program = b.finish()
  request = Request {
    outputs: [Range { name: "volume", lowest: wanted }] + held_bends(program, bend),
    measurements: List.filled_by(count - 2, j => Range {
      name: "t{j + 1}",
      lowest: 55.0,
      highest: 65.0,
    }),
  }

  check("{count} thicknesses that bend by {bend}", program, request, lowest, highest)
}

fn check_board() {
  surfboard = board_with_bends(200, 24)
  var request = board.request(surfboard, 40.0)
  request.outputs += held_bends(surfboard, 0.02)
  for curve in [Curve.rocker, :dome, :concave, :rail] {
    for station in 0..board.stations {
      name = curve.measurement(station)
      (value, room) = (surfboard.get(name), 2.0 * curve.step)
      request.measurements.push(Range { name, lowest: value - room, highest: value + room })
    }
  }

  check("the board", surfboard, request, 39.14, 40.0)
}

// A plain model. Returns the highest curve that has its ends at zero, is nowhere over the ceiling,
// and bends no more than is allowed. It starts at the ceiling, and lets each station sink in turn.
fn highest_curve(bends: [F64], ceiling: F64) -> List<F64> {
  var curve = [0.0] + bends.map(_ => ceiling) + [0.0], sunk = ceiling
  while sunk > 1e-11 {
    sunk = 0.0
    for j, bend in bends {
      height = min((curve[j] + curve[j + 2] + bend) / 2.0, ceiling)
      sunk = max(sunk, curve[j + 1] - height)
      curve[j + 1] = height
    }
  }

  curve[1..curve.size - 1]
}

// Draws a few curves, whose stations have their own steps, weights and bends. The volume is asked
// to go up or down by a little more than it can, or by far more.
fn check_any_curves(seed: Int) {
  var rng = random.new(u64(seed)), b = Builder(), most = 0.0
  var outputs = List<Range>(), measurements = List<Range>(), terms = List<(Value, F64)>()
  (curves, sign) = (1 + rng.below(3), [1.0, -1.0][rng.below(2)])
  for curve in 0..curves {
    count = (150 + rng.below(150)) / curves
    (ceiling, unevenness) = (1.0 + 9.0 * rng.float(), F64(rng.below(2)))
    usual = ceiling * (4.0 + 40.0 * rng.float()) / F64(count * count)
    bends = List.filled_by(count, _ => usual * (1.0 + unevenness * rng.float()))

    var points: List<Value> = [b.number(0.0)]
    for j, height in highest_curve(bends, ceiling) {
      (name, weight) = ("{curve} {j}", 1.0 + unevenness * rng.float())
      point = b.measurement(name, 0.0, 1.0 + unevenness * rng.float())
      terms.push((point, weight))
      most += weight * height
      points.push(point)
      measurements.push(Range { name, lowest: -ceiling, highest: ceiling })
      outputs.push(Range { name: "{curve} bend {j + 1}", lowest: -bends[j], highest: bends[j] })
    }

    output_bends(edit b, "{curve}", points + [points[0]])
  }

  b.output("volume", weighted_sum(edit b, terms))
  wanted = most * [1.01, 10.0, F64.infinity()][rng.below(3)]
  (range, lowest, highest) = if sign > 0.0 {
    (Range { name: "volume", lowest: wanted }, 0.999 * most, 1.001 * most)
  } else {
    (Range { name: "volume", highest: -wanted }, -1.001 * most, -0.999 * most)
  }

  outputs.insert(rng.below(outputs.size), range)
  check("seed {seed}", b.finish(), Request { outputs, measurements }, lowest, highest)
}

fn main() {
  for seed in 0..16 { check_any_curves(seed) }
  check_row(200, 0.001, 14_000.0, 12_656.04, 12_656.71)
  check_row(400, 0.001, 28_000.0, 25_659.98, 25_661.66)
  check_board()
}
