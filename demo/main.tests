import system { FakeLog, FakeStdout }

test "the demo suggests thickness near the balance point, warns of the tilt, and plans" {
  var stdout = FakeStdout.new()
  code = with Console = edit stdout, Log = FakeLog.new() { main() }
  expect code == 0

  text = stdout.out.utf8_lossy()
  expect text.starts_with("The board holds 35.29 litres, and balances 826.6 mm from the tail.\n")
  expect text.contains("tried on the board\n  thickness 13     +1.00    +27.4 ml   -0.046 mm\n")
  expect text.contains("at all\n  fin position\n  logo position\n")
  expect text.contains("Possible kinks\n  the bottom's tilt")

  // It ends with the plan, and draws just the curves that move.
  [verdict, _, width, thickness] = text.lines().last_items(4) else panic("there are four")
  expect verdict.starts_with("  It's met, at 37.00 litres") and verdict.ends_with("11.72 steps.")
  expect width.starts_with("  width      tail ") and thickness.ends_with("up to    +2.00 mm")
}
