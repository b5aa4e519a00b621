import system { FakeLog, FakeStdout }

test "the demo suggests thickness near the balance point, and warns of the tilt" {
  var stdout = FakeStdout.new()
  code = with Console = edit stdout, Log = FakeLog.new() { main() }
  expect code == 0

  text = stdout.out.utf8_lossy()
  expect text.starts_with("The board holds 35.29 litres, and balances 826.6 mm from the tail.\n")
  expect text.contains("tried on the board\n  thickness 13     +1.00    +27.4 ml   -0.046 mm\n")
  expect text.contains("at all\n  fin position\n  logo position\n")
  expect text.contains("Possible kinks\n  the bottom's tilt")
}
