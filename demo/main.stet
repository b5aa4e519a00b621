// Tells a shaper which measurements add volume while barely moving the balance point, and
// then plans how to get to 37 litres.

import adjoint { Goal, Plan, Program }
import ./board { Curve, stations }

fn main() {
  surfboard = board.build()
  report = surfboard.differentiate_all()
  Console.print(
    "The board holds {report.value("volume").to_fixed(2)} litres, and balances {report.value("balance").to_fixed(1)} mm from the tail."
  )
  Console.print(
    "Its tape has {report.taped_operations.with_commas()} operations in {report.tape_bytes.with_commas()} bytes."
  )

  heading("What one step does to the volume")
  for curve in Curve.all {
    slopes = List.filled_by(stations, station => report.slope("volume", curve.measurement(station)))
    print_curve(curve, slopes.map(slope => 1000.0 * (slope * curve.step)), 1, "ml")
  }

  heading("The most influential measurements")
  for it in report.ranked("volume").first_items(6) {
    print_row(
      it.measurement,
      it.step,
      it.effect(),
      report.slope("balance", it.measurement) * it.step,
    )
  }

  goal = Goal { increase: "volume", hold: "balance", tolerance: 0.1, count: 6 }
  heading("The most volume for at most {goal.tolerance} mm of balance, each tried on the board")
  for it in surfboard.suggest(report, goal) {
    print_row(it.measurement, it.change, it.gain, it.drift)
  }

  heading("No effect on the volume at all")
  for it in report.ranked("volume") {
    if it.slope == 0.0 { Console.print("  {it.measurement}") }
  }

  heading("Possible kinks")
  for kink in report.kinks { Console.print("  {kink}") }

  heading("A plan for 37 litres, cut to a tenth, with the balance where it is")
  plan = surfboard.plan(board.with_grains(board.request(surfboard, 37.0, 37.05), 0.1, 0.1))
  print_plan(plan)

  heading("Its new thicknesses in mm, from tail to nose")
  print_thicknesses(surfboard, plan)
}

fn heading(text: Str) { Console.print("\n{text}") }

fn print_row(name: Str, change: F64, litres: F64, millimetres: F64) {
  volume = signed(1000.0 * litres, 1)
  Console.print("  {name.pad_end(14)}{signed(change, 2)} {volume} ml {signed(millimetres, 3)} mm")
}

fn signed(number: F64, places: u8) -> Text {
  "{if number < 0.0 { "-" } else { "+" }}{number.abs().to_fixed(places)}".pad_start(8)
}

fn print_plan(plan: Plan) {
  (volume, balance) = (plan.values["volume"].to_fixed(2), plan.values["balance"].to_fixed(1))
  verdict = if plan.is_met() { "It's met" } else { "It misses {plan.unmet.join(" and ")}" }
  Console.print(
    "  {verdict}, at {volume} litres and {balance} mm, and its size is {plan.size.to_fixed(2)} steps."
  )
  Console.print(
    "  {plan.moves.size} measurements move, and {plan.moves.count(it => it.is_on_limit)} end on a limit."
  )

  for curve in Curve.all {
    changes = List.filled_by(stations, station => {
      move =
        plan.moves.first_where(it => it.measurement == curve.measurement(station)) else return 0.0
      move.new_value - move.old_value
    })

    if changes.any(change => change != 0.0) { print_curve(curve, changes, 2, "mm") }
  }
}

fn print_thicknesses(surfboard: Program, plan: Plan) {
  cells = List.filled_by(stations, station => {
    name = Curve.thickness.measurement(station)
    value = plan.moves.first_where(it => it.measurement == name)?.new_value else surfboard.get(name)
    value.to_fixed(1).pad_start(6)
  })

  for row in cells.chunks(8) { Console.print(row.join("")) }
}

// Draws a bar for each station, against the one with the most, and says how much that is.
fn print_curve(curve: Curve, amounts: [F64], places: u8, unit: Str) {
  bars = "▁▂▃▄▅▆▇█".char_list()
  peak = amounts.max_by(amount => amount.abs()) else panic("a curve has stations")

  var text = ""
  for amount in amounts {
    text.push_char(bars[(8.0 * (amount / peak).abs()).to_int_clamped(0, 7)])
  }

  Console.print("  {curve.name.pad_end(10)} tail {text} nose, up to {signed(peak, places)} {unit}")
}
