import system { FakeLog, FakeStdout }

test "the demo suggests thickness near the balance point, warns of the tilt, and plans" {
  var stdout = FakeStdout.new()
  code = with Console = edit stdout, Log = FakeLog.new() { main() }
  expect code == 0

  text = stdout.out.utf8_lossy()
  expect text.starts_with("The board holds 35.29 litres, and balances 826.6 mm from the tail.\n")
  expect text.contains("tried on the board\n  thickness 13     +1.00    +27.4 ml   -0.046 mm\n")
  expect text.contains("at all\n  fin position\n  logo position\n")
  expect text.contains("Possible kinks\n  the bottom's tilt")

  // It ends with the plan. It draws just the curves that move, and then lists the thicknesses.
  [drawn, listed] = text.split_text("\n\n").list().last_items(2) else panic("there are two")
  [verdict, _, width, thickness] = drawn.lines()[1..] else panic("there are four")
  expect verdict.starts_with("  It's met, at 37.00 litres") and verdict.ends_with("11.73 steps.")
  expect width.starts_with("  width      tail ") and thickness.ends_with("up to    +2.00 mm")

  var surfboard = board.build()
  plan = surfboard.plan(board.with_grains(board.request(surfboard, 37.0, 37.05), 0.1, 0.1))
  for it in plan.moves { surfboard.set(it.measurement, it.new_value) }
  expect listed.words().filter_map(it => it.to_float())
    == List.filled_by(32, station => surfboard.get("thickness {station}"))
}
