// Prints some plans with every digit, for machines.sh to compare.

import adjoint { Range }
import ../demo/board

data Unexpected { slices: Int, litres: F64 }

fn main() {
  for (slices, strips) in [(200, 24), (67, 5), (2100, 30)] {
    surfboard = board.build(slices, strips)
    for litres in [1.0, 9.0] {
      request = board.request(surfboard, surfboard.evaluate()["volume"] + litres)
      for it in [request, board.with_grains(request, 1.0, 0.5)] {
        plan = surfboard.plan(it)
        if plan.is_met() != (litres == 1.0) { fail Unexpected { slices, litres } }
        Console.print("{plan}")
      }
    }
  }

  // This has so many holds that the solver looks ahead.
  fair = board.build(67, 5, has_bends: true)
  var request = board.request(fair, 45.0)
  for name, value in fair.evaluate() {
    if name.contains("bend") {
      request.outputs.push(Range { name, lowest: value - 0.02, highest: value + 0.02 })
    }
  }

  Console.print("{fair.plan(request)}")
}
