// Prints some plans with every digit, for machines.sh to compare.

import ../demo/board
import ../tests/helpers/bends { board_with_bends, held_bends }

data Unexpected { slices: Int, litres: F64 }

fn main() {
  for (slices, strips) in [(200, 24), (67, 5), (2100, 30)] {
    surfboard = board.build(slices, strips)
    for litres in [1.0, 9.0] {
      request = board.request(surfboard, surfboard.evaluate()["volume"] + litres)
      for it in [request, board.with_grains(request, 1.0, 0.5)] {
        plan = surfboard.plan(it)
        if plan.is_met() != (litres == 1.0) { fail Unexpected { slices, litres } }
        Console.print("{plan}")
      }
    }
  }

  // This has so many holds that the solver looks ahead.
  fair = board_with_bends(67, 5)
  var request = board.request(fair, 45.0)
  request.outputs += held_bends(fair, 0.02)
  Console.print("{fair.plan(request)}")
}
