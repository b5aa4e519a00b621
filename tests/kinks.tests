import adjoint { Builder, Goal, Kink, Place, Program, Report, Value }
import ./helpers/long_loops { any_long_loop }
import ./helpers/scripts { any_choice, any_script }

type Corner = less | at_most | equal | min | max | abs | floor | loop_count

// Each of these has a corner where x is 2.
fn program_with(corner: Corner, start: F64) -> Program {
  var b = Builder()
  x = b.measurement("x", start)
  _ = b.measurement("other", 1.0)
  b.label("corner")
  match corner {
    :less => b.when(b.less(x, 2.0), (edit _) => {})
    :at_most => b.when(b.at_most(2.0, x), (edit _) => {})
    :equal => b.when(b.equal(x, 2.0), (edit _) => {})
    :min => b.output("y", b.min(x, 2.0))
    :max => b.output("y", b.max(2.0, x))
    :abs => b.output("y", b.abs(b.subtract(x, 2.0)))
    :floor => b.output("y", b.floor(x))
    :loop_count => b.repeat(x, (edit _, _) => {})
  }

  b.finish()
}

test "a comparison that lands exactly on a tie is flagged" {
  [kink] = program_with(each(Corner.all), 2.0).differentiate(["x"]).kinks else panic("one kink")
  expect kink.cause == :tie and kink.count == 1 and kink.place.label == "corner"
}

test "a comparison that misses a tie by one bit isn't flagged" {
  program = program_with(each(Corner.all), 2.0.nextafter(each(0.0, 9.0)))
  expect program.differentiate(["x"]).kinks.is_empty()
}

test "a tie that no chosen measurement can tip isn't flagged" {
  expect program_with(each(Corner.all), 2.0).differentiate(["other"]).kinks.is_empty()
}

fn value_and_slope(corner: Corner, x: F64) -> (F64, F64) {
  report = program_with(corner, x).differentiate(["x"])
  (report.value("y"), report.slope("y", "x"))
}

test "at a tie, min and max follow their first operand, and abs slopes upward" {
  expect value_and_slope(:min, 1.5) == (1.5, 1.0)
  expect value_and_slope(:min, 2.0) == (2.0, 1.0)
  expect value_and_slope(:min, 2.5) == (2.0, 0.0)
  expect value_and_slope(:max, 1.5) == (2.0, 0.0)
  expect value_and_slope(:max, 2.0) == (2.0, 0.0)
  expect value_and_slope(:max, 2.5) == (2.5, 1.0)
  expect value_and_slope(:abs, 1.5) == (0.5, -1.0)
  expect value_and_slope(:abs, 2.0) == (0.0, 1.0)
  expect value_and_slope(:abs, 2.5) == (0.5, 1.0)
  expect value_and_slope(:floor, 2.5) == (2.0, 0.0)
}

test "ties in a loop are counted in one kink, and the two zeros tie" {
  var b = Builder()
  x = b.measurement("x", -0.0)
  b.label("rail")
  b.repeat(1000.0, (edit pass, _) => { _ = pass.max(x, 0.0) })

  kinks = b.finish().differentiate(["x"]).kinks
  place = Place { label: "rail", instruction: 2 }
  expect kinks == [Kink { place, cause: :tie, value: 0.0, count: 1000 }]
  expect "{kinks[0]}" == "rail (instruction 2): a tie at 0, 1,000 times"
}

test "a tie in a loop's count has the loop's label, and not one from its body" {
  var b = Builder()
  b.label("loop")
  b.repeat(b.measurement("count", 2.0), (edit pass, _) => pass.label("body"))
  expect b.finish().differentiate_all().kinks.map(kink => kink.place.label) == ["loop"]
}

test "a corner that's hidden in a square root is flagged" {
  var b = Builder()
  x = b.measurement("x", 0.0)
  b.output("distance", b.sqrt(b.multiply(x, x)))

  report = b.finish().differentiate(["x"])
  expect report.slope("distance", "x") == 0.0
  expect report.kinks.map(kink => "{kink}") == ["instruction 1: no finite slope at 0, 1 time"]
}

test "min and max don't hide a NaN" {
  var b = Builder()
  (nan, one) = (b.sqrt(-1.0), b.number(1.0))
  (x, y) = each((nan, one), (one, nan))
  b.output("y", each(b.min(x, y), b.max(x, y)))
  expect b.finish().evaluate() fails :not_finite("y")
}

// Any rise in x from 0 makes this jump from 1 to 7.
fn clamp_and_switch(edit b: Builder, x: Value) -> Value {
  b.label("clamp")
  clamped = b.max(0.0, x)
  b.label("switch")
  b.choose(b.less(0.0, clamped), (edit yes) => yes.number(7.0), (edit no) => no.number(1.0))
}

test "a tie on the result of a max that tied is flagged, in a loop or not" {
  passes = each(1, 1000)
  var b = Builder()
  x = b.measurement("x", 0.0)
  if passes == 1 {
    b.output("volume", clamp_and_switch(edit b, x))
  } else {
    total = b.variable(0.0)
    b.repeat(F64(passes), (edit pass, _) => pass.increase(total, clamp_and_switch(edit pass, x)))
    b.output("volume", b.get(total))
  }

  var program = b.finish()
  report = program.differentiate(["x"])
  expect report.value("volume") == F64(passes) and report.slope("volume", "x") == 0.0
  expect report.kinks.map(it => it.place.label) == ["clamp", "switch"]
  expect report.kinks.all(it => it.cause is :tie and it.value == 0.0 and it.count == passes)

  unchosen = program.differentiate([])
  program.set("x", -1.0)
  for smooth in [unchosen, program.differentiate(["x"])] {
    expect smooth.kinks.is_empty() and smooth.tape_bytes == 0
  }
}

fn ties_of(report: Report) -> List<(Int, Int)> {
  report.kinks.filter(it => it.cause is :tie).map(it => (it.place.instruction, it.count))
}

test "swapping the operands of min and max changes no random program's ties or suggestions" {
  (batch, is_long) = (each(0..4), each(false, true))
  goal = Goal { increase: "0", hold: "1", tolerance: 10.0, count: 2 }
  var ties = 0
  size = if is_long { 40 } else { 500 }
  for seed in size * batch..size * (batch + 1) {
    script = if is_long { any_long_loop(seed) } else { any_script(seed) }
    (program, swapped) = (script.build(), script.build(swaps: true))
    report = program.differentiate(any_choice(seed)) catch _ { continue }
    other = swapped.differentiate(any_choice(seed))
    expect ties_of(report) == ties_of(other)
    expect program.suggest(report, goal) == swapped.suggest(other, goal)
    ties += ties_of(report).size
  }

  expect ties > 40
}

test "kinks come in the order that the run met them, each with its first value" {
  var b = Builder()
  x = b.measurement("x", 2.0)
  cap = b.function(1, (edit f, args) => {
    f.label("cap")
    f.min(args[0], args[0])
  })

  b.label("stair")
  so_far = b.add(b.floor(x), b.call(cap, [b.multiply(3.0, x)]))
  b.output("y", b.add(so_far, b.call(cap, [x])))

  report = b.finish().differentiate(["x"])
  expect report.value("y") == 10.0 and report.slope("y", "x") == 4.0
  expect report.kinks.map(it => (it.place.label[..], it.cause, it.value, it.count))
    == [("stair", :tie, 2.0, 1), ("cap", :tie, 6.0, 2)]
}

test "a slope that overflows only in the sweep isn't flagged" {
  var b = Builder()
  v = b.variable(b.measurement("x", 0.3))
  b.repeat(2000.0, (edit pass, _) => {
    pass.set(v, pass.multiply(pass.multiply(3.9, pass.get(v)), pass.subtract(1.0, pass.get(v))))
  })

  b.output("v", b.get(v))
  report = b.finish().differentiate(["x"])
  expect report.value("v") == 0.8908622832521734
  expect report.slope("v", "x").is_nan() and report.kinks.is_empty()
}
