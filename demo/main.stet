// Tells a shaper which measurements add volume while barely moving the balance point.

import adjoint { Goal, Report }
import ./board { Curve, stations }

fn main() {
  surfboard = board.build()
  report = surfboard.differentiate_all()
  Console.print(
    "The board holds {report.value("volume").to_fixed(2)} litres, and balances {report.value("balance").to_fixed(1)} mm from the tail."
  )
  Console.print(
    "Its tape has {report.taped_operations.with_commas()} operations in {report.tape_bytes.with_commas()} bytes."
  )

  heading("What one step does to the volume")
  for curve in Curve.all {
    Console.print("  {curve.name.pad_end(10)} {profile(report, curve)}")
  }

  heading("The most influential measurements")
  for it in report.ranked("volume").first_items(6) {
    print_row(
      it.measurement,
      it.step,
      it.effect(),
      report.slope("balance", it.measurement) * it.step,
    )
  }

  goal = Goal { increase: "volume", hold: "balance", tolerance: 0.1, count: 6 }
  heading("The most volume for at most {goal.tolerance} mm of balance, each tried on the board")
  for it in surfboard.suggest(report, goal) {
    print_row(it.measurement, it.change, it.gain, it.drift)
  }

  heading("No effect on the volume at all")
  for it in report.ranked("volume") {
    if it.slope == 0.0 { Console.print("  {it.measurement}") }
  }

  heading("Possible kinks")
  for kink in report.kinks { Console.print("  {kink}") }
}

fn heading(text: Str) { Console.print("\n{text}") }

fn print_row(name: Str, change: F64, litres: F64, millimetres: F64) {
  volume = signed(1000.0 * litres, 1)
  Console.print("  {name.pad_end(14)}{signed(change, 2)} {volume} ml {signed(millimetres, 3)} mm")
}

fn signed(number: F64, places: u8) -> Text {
  "{if number < 0.0 { "-" } else { "+" }}{number.abs().to_fixed(places)}".pad_start(8)
}

// Draws a bar for each station, against the curve's strongest, and says what that one does.
fn profile(report: Report, curve: Curve) -> Text {
  bars = "▁▂▃▄▅▆▇█".char_list()
  effects = List.filled_by(
    stations,
    station => report.slope("volume", curve.measurement(station)) * curve.step,
  )
  peak = effects.max_by(effect => effect.abs()) else panic("a curve has stations")

  var text = ""
  for effect in effects {
    text.push_char(bars[(8.0 * (effect / peak).abs()).to_int_clamped(0, 7)])
  }

  "tail {text} nose, up to {signed(1000.0 * peak, 1)} ml"
}
