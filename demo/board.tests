import adjoint { Plan }
import ../tests/helpers/plans { checked_plan }

test "the board has 200 measurements, and a believable volume and balance point" {
  board = build()
  expect board.measurement_names().size == 200
  report = board.differentiate([])
  expect 30.0 < report.value("volume") < 40.0 and 750.0 < report.value("balance") < 915.0
}

test "a plank with elliptical rails has the volume that geometry says" {
  var board = build(50, 2000)
  for (curve, value) in [
    (Curve.width, 500.0),
    (:thickness, 60.0),
    (:rocker, 0.0),
    (:dome, 0.0),
    (:concave, 0.0),
    (:rail, 2.0),
  ] {
    for station in 0..stations { board.set(curve.measurement(station), value) }
  }

  for name in ["notch depth", "glass", "fin box ml"] { board.set(name, 0.0) }
  report = board.differentiate([])
  expect (report.value("volume") - pi * 0.25 * 0.03 * 1830.0).abs() < 1e-3
  expect (report.value("balance") - 915.0).abs() < 1e-9
}

test "one sweep gives what nudging each of the 200 measurements does" {
  var board = build(40, 4)
  board.set("tilt", 0.5)  // At 0 it's on a kink.
  report = board.differentiate_all()
  expect report.kinks.is_empty() and report.values == board.evaluate()

  nudge = 1e-4
  for name in board.measurement_names() {
    var above = copy board, below = copy board
    above.set(name, board.get(name) + nudge)
    below.set(name, board.get(name) - nudge)
    lows = below.evaluate()
    for output, high in above.evaluate() {
      low = try lows.get(output)
      expect (report.slope(output, name) - (high - low) / (2.0 * nudge)).abs() < 1e-7
    }
  }
}

test "paint adds no volume, and nothing to the tape" {
  expect build().differentiate_all().slope("volume", "logo position").bits() == 0
  expect build().differentiate(["logo position"]).tape_bytes == 0
}

test "a notch that's wider than the tail is flagged, and doesn't lengthen the tape" {
  var board = build(1000, 24)
  narrow = board.differentiate_all()
  board.set("notch width", 300.0)
  wide = board.differentiate_all()
  expect wide.kinks.any(kink => kink.cause is :no_finite_slope)
  expect wide.tape_bytes <= narrow.tape_bytes
}

fn plan_for_volume(lowest: F64, highest: F64 = F64.infinity()) -> Plan {
  plan_board(request(build(), lowest, highest))
}

fn plan_board(wanted: Request) -> Plan {
  plan = checked_plan(build(), wanted, name => if name.starts_with("width") { 5.0 } else { 1.0 })
  expect plan.moves.all(it => it.measurement != "tilt" and it.measurement != "logo position")
  plan
}

test "a plan for 37 litres is spread along the widths and thicknesses" {
  plan = plan_for_volume(37.0, 37.05)
  expect plan.is_met() and plan.size.is_near(11.7226, 1e-4)

  thickness = try plan.moves.first_where(it => it.measurement == "thickness 13")
  expect thickness.is_on_limit and thickness.new_value == thickness.old_value + 2.0
  width = try plan.moves.first_where(it => it.measurement == "width 13")
  expect (width.new_value - width.old_value).is_near(7.0, 0.5)
}

test "a plan for 40 litres gets what the limits allow, and keeps the balance" {
  plan = plan_for_volume(40.0)
  expect plan.unmet == ["volume"] and 37.38 <= plan.values["volume"] < 37.41
  expect plan.moves.count(it => it.is_on_limit) >= 63
}

test "with no grains, the plan for 37 litres isn't rounded, and keeps every bit of a width" {
  nose = try plan_for_volume(37.0, 37.05).moves.first_where(it => it.measurement == "width 31")
  expect nose.new_value == 67.23541583585724
}

test "the plan for 37 litres can be cut to a tenth" {
  plan = plan_board(with_grains(request(build(), 37.0, 37.05), 0.1, 0.1))
  expect plan.is_met() and plan.size < 11.8
  expect plan.moves.all(it => it.new_value.to_fixed(1).to_float() == it.new_value)
}

fn coarse_plan(lowest: F64, highest: F64, width: F64, thickness: F64) -> Plan {
  wanted = request(build(), lowest, highest)
  measurements = wanted.measurements[..2 * stations].map(it => Range { name: it.name })
  plan_board(with_grains(Request { ..wanted, measurements }, width, thickness))
}

test "with no limits, a plan for 37 litres can have whole widths and half thicknesses" {
  plan = coarse_plan(37.0, 37.05, 1.0, 0.5)
  expect plan.is_met() and plan.size < 11.9
}

test "with no limits, plans for 34 to 40 litres are met, even with grains of a whole step" {
  (litres, (width, thickness)) = (each(34.0, 35.4, 36.1, 40.0), each((1.0, 0.5), (5.0, 1.0)))
  expect coarse_plan(litres, litres + 0.05, width, thickness).is_met()
}

test "a plan that's out of reach loses next to nothing by being cut to a tenth" {
  plan = plan_board(with_grains(request(build(), each(40.0, F64.infinity())), 0.1, 0.1))
  expect plan.unmet == ["volume"] and 37.38 <= plan.values["volume"] < 37.41
}

test "where the limits leave no rounding that keeps the balance, a few stations stay as they are" {
  plan = plan_board(with_grains(request(build(), 40.0), 5.0, 1.0))
  expect plan.unmet == ["volume"] and plan.values["volume"] > build().evaluate()["volume"] + 1.0
}

test "with a grain of 2, asking for 40 litres gets about what asking for 37.4 does" {
  plan = plan_board(with_grains(request(build(), each(37.4, 40.0)), 2.0, 2.0))
  expect plan.unmet == ["volume"] and plan.values["volume"] >= 36.6
}
