import adjoint { Builder, Program }
import ./helpers/sums { linear_program }

// Each measurement is named by its position, and has the slope and the step that it's given.
fn with_slopes(terms: [(F64, F64)]) -> Program {
  starts = terms.map(_ => 1.0)
  linear_program([("total", terms.map(it => it.0))], starts, steps: terms.map(it => it.1))
}

test "the largest effect of one step comes first, whatever its sign" {
  report = with_slopes([(0.0, 9.0), (5.0, 1.0), (1.0, 10.0), (-7.0, 1.0)]).differentiate_all()
  ranked = report.ranked("total").map(it => (copy it.measurement, it.effect()))
  expect ranked == [("2", 10.0), ("3", -7.0), ("1", 5.0), ("0", 0.0)]
  expect report.ranked("weight") fails :unknown_name("weight")
}

test "only chosen measurements are ranked, each once, and equals keep the order of choosing" {
  report = with_slopes([(2.0, 1.0), (-2.0, 1.0), (9.0, 1.0)]).differentiate(["1", "0", "1"])
  expect report.ranked("total").map(it => it.measurement) == ["1", "0"]
}

test "a slope that's no number is ranked first" {
  var b = Builder()
  b.output("y", b.power(b.measurement("base", -3.0), b.measurement("exponent", 2.0)))
  report = b.finish().differentiate_all()
  expect report.ranked("y").map(it => it.measurement) == ["exponent", "base"]
  expect report.kinks.map(kink => kink.cause) == [:no_finite_slope]
}

test "any ranking has each measurement's own slope and step, in order" (terms: List<(i8, u8)>) {
  given = terms.map(((slope, step)) => (F64(slope), F64(step) + 1.0))
  ranked = with_slopes(given).differentiate_all().ranked("total")
  positions = ranked.filter_map(it => it.measurement.to_int())
  expect positions.sorted() == List.filled_by(terms.size, i => i)
  for rank, it in ranked { expect (it.slope, it.step) == given[positions[rank]] }
  expect ranked.map(it => -(it.slope * it.step).abs()).is_sorted()
}

test "effects that differ only in their last bits are ranked by those" (nudges: List<u8>) {
  slopes = nudges.map(nudge => 1.0 + F64(nudge % 8) * F64.epsilon())
  ranked = with_slopes(slopes.map(slope => (slope, 1.0))).differentiate_all().ranked("total")
  expected = List.filled_by(slopes.size, i => i).sorted_by(i => -slopes[i])
  expect ranked.filter_map(it => it.measurement.to_int()) == expected
}
