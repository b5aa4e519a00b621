// A swallow-tail surfboard with 200 measurements, as a program that computes its volume in litres
// and its balance point in mm from the tail.
//
// Six curves run from the tail to the nose, each through 32 stations. The program cuts the board
// into slices, and each slice into strips, and adds them up.

import adjoint { Builder, Function, Program, Range, Request, Value }
import math { pi }

pub const stations = 32

// Lengths are in mm. `rail` is an exponent, where 2 is an ellipse and more is boxier.
pub table Curve | step: F64 {
  width         | 5.0
  thickness     | 1.0
  rocker        | 2.0  // How far the bottom rises off the floor.
  dome          | 1.0  // How far the deck drops toward the rails.
  concave       | 1.0  // How far the middle of the bottom is scooped out.
  rail          | 0.25
}

pub fn Curve.measurement(self, station: Int) -> Text { "{@name} {station}" }

// The curve's first draft, where `along` is 0 at the tail and 1 at the nose.
fn Curve.draft(self, along: F64) -> F64 {
  fullness = (pi * (0.12 + 0.87 * along)).sin()
  match self {
    :width => 530.0 * fullness.pow(0.6)
    :thickness => 8.0 + 58.0 * fullness.pow(0.8)
    :rocker => 300.0 * (along - 0.38).powi(2)
    :dome => 14.0 * fullness
    :concave => 3.0 * fullness * (1.0 - along)
    :rail => 3.0 + 3.0 * (1.0 - along).powi(2)
  }
}

// More slices and strips give a closer answer, for a longer tape.
pub fn build(slices: Int = 200, strips: Int = 24) -> Program {
  var b = Builder()
  _ = add_to(edit b, slices, strips)
  b.finish()
}

// Declares the board's measurements and outputs. Returns the stations, curve by curve, from which
// the caller can make outputs of its own.
pub fn add_to(edit b: Builder, slices: Int, strips: Int) -> List<Value> {
  length = b.measurement("length", 1830.0, step: 10.0)
  points = declare_stations(edit b)
  shape = Shape {
    curve_at: define_curves(edit b, points),
    notch_depth: b.measurement("notch depth", 60.0, step: 5.0),
    notch_width: b.measurement("notch width", 200.0, step: 5.0),
    glass: b.measurement("glass", 0.8, step: 0.1),
    tilt: b.measurement("tilt", 0.0, step: 1.0),
  }

  // The fin boxes are cut out of the foam. The logo is only paint.
  fin_boxes = b.multiply(b.measurement("fin box ml", 60.0, step: 10.0), -1000.0)
  volume = b.variable(fin_boxes)
  moment = b.variable(b.multiply(fin_boxes, b.measurement("fin position", 210.0, step: 10.0)))
  _ = b.measurement("logo position", 1200.0, step: 10.0)

  run = b.divide(length, F64(slices))
  b.repeat(F64(slices), (edit slice, i) => {
    along = slice.divide(slice.add(i, 0.5), F64(slices))
    from_tail = slice.multiply(along, length)

    // A slice follows the rocker, so it's a little longer than its shadow on the floor.
    rise = slice.subtract(
      shape.at(edit slice, :rocker, slice.add(along, 0.5 / F64(slices))),
      shape.at(edit slice, :rocker, slice.subtract(along, 0.5 / F64(slices))),
    )

    span = slice.sqrt(slice.add(slice.multiply(run, run), slice.multiply(rise, rise)))
    piece = slice.multiply(span, shape.section_area(edit slice, along, from_tail, strips))
    slice.increase(volume, piece)
    slice.increase(moment, slice.multiply(piece, from_tail))
  })

  b.output("volume", b.divide(b.get(volume), 1e6))
  b.output("balance", b.divide(b.get(moment), b.get(volume)))
  points
}

// Asks for a volume with the balance where it is. Each width and thickness may move two steps.
pub fn request(surfboard: Program, lowest: F64, highest: F64 = F64.infinity()) -> Request {
  var measurements = List<Range>()
  for curve in [Curve.width, :thickness] {
    for station in 0..stations {
      name = curve.measurement(station)
      (value, room) = (surfboard.get(name), 2.0 * curve.step)
      measurements.push(Range { name, lowest: value - room, highest: value + room })
    }
  }

  measurements.push(Range { name: "tilt", lowest: -2.0, highest: 2.0 })
  measurements.push(Range { name: "logo position" })
  balance = Range { name: "balance", lowest: 826.5, highest: 826.7 }
  Request { outputs: [Range { name: "volume", lowest, highest }, balance], measurements }
}

// Gives the request's widths and thicknesses their grains.
pub fn with_grains(take wanted: Request, width: F64, thickness: F64) -> Request {
  for edit it in wanted.measurements {
    if it.name.starts_with(Curve.width.name) { it.grain = width }
    if it.name.starts_with(Curve.thickness.name) { it.grain = thickness }
  }

  wanted
}

type Shape { curve_at: Function, notch_depth: Value, notch_width: Value, glass: Value, tilt: Value }

fn Shape.at(self, edit b: Builder, curve: Curve, along: Value) -> Value {
  b.call(@curve_at, [b.number(F64(Int(curve) * stations)), along])
}

fn declare_stations(edit b: Builder) -> List<Value> {
  var points = List<Value>()
  for curve in Curve.all {
    for station in 0..stations {
      draft = curve.draft(F64(station) / F64(stations - 1)).round_to(1)
      points.push(b.measurement(curve.measurement(station), draft, curve.step))
    }
  }

  points
}

// Defines a function that draws a Catmull-Rom spline through the stations. Its arguments are where
// a curve starts among them, and how far along the board to look.
fn define_curves(edit b: Builder, points: [Value]) -> Function {
  last = F64(stations - 1)
  heights = b.array(points)
  b.function(2, (edit f, args) => {
    position = f.multiply(args[1], last)
    station = f.floor(position)
    t = f.subtract(position, station)

    // Only the heights depend on a measurement, so the indexes and weights stay off the tape.
    total = f.variable(0.0)
    for (offset, cubic) in spline_weights {
      index = f.add(args[0], f.max(0.0, f.min(f.add(station, offset), last)))
      var weight = f.number(cubic[0])
      for coefficient in cubic[1..] { weight = f.add(f.multiply(weight, t), coefficient) }
      f.increase(total, f.multiply(f.load(heights, index), weight))
    }

    f.get(total)
  })
}

// For each of the four nearest stations, its offset, and its weight as a cubic.
const spline_weights = [
  (-1.0, [-0.5, 1.0, -0.5, 0.0]),
  (0.0, [1.5, -2.5, 0.0, 1.0]),
  (1.0, [-1.5, 2.0, 0.5, 0.0]),
  (2.0, [0.5, -0.5, 0.0, 0.0]),
]

fn Shape.section_area(self, edit b: Builder, along: Value, from_tail: Value, strips: Int) -> Value {
  (width, thickness) = (@at(edit b, :width, along), @at(edit b, :thickness, along))
  (dome, concave) = (@at(edit b, :dome, along), @at(edit b, :concave, along))
  rail = @at(edit b, :rail, along)

  // Across the board, 0 is the middle and 1 is the rail. The foam starts where the notch ends.
  b.label("the end of the notch")
  start = b.choose(
    b.less(from_tail, @notch_depth),
    (edit tail) => {
      gap = tail.multiply(@notch_width, tail.subtract(1.0, tail.divide(from_tail, @notch_depth)))
      tail.label("the notch meeting the rail")
      tail.min(tail.divide(gap, width), 1.0)
    },
    (edit body) => body.number(0.0),
  )

  b.label("the bottom's tilt, which costs foam either way")
  tilt = b.abs(@tilt)

  b.label("the cross-section")
  stride = b.divide(b.subtract(1.0, start), F64(strips))
  middle = b.subtract(thickness, concave)
  fall = b.subtract(dome, concave)
  total = b.variable(b.multiply(@glass, 2.0 * F64(strips)))
  b.repeat(F64(strips), (edit strip, i) => {
    across = strip.add(start, strip.multiply(strip.add(i, 0.5), stride))
    foam =
      strip.subtract(middle, strip.multiply(across, strip.add(tilt, strip.multiply(across, fall))))
    rounding = strip.sqrt(strip.subtract(1.0, strip.power(across, rail)))
    strip.increase(total, strip.multiply(strip.max(foam, 0.0), rounding))
  })

  b.multiply(b.get(total), b.multiply(stride, width))
}
