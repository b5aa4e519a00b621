// What a caller asks of a plan.

import ./errors { Error }
import ./program { Program }

// The range that an output has to end in, or a measurement's limits. It includes its ends, and one
// that's left out is open.
pub data Range {
  name: Text,
  lowest: F64 = -F64.infinity(),
  highest: F64 = F64.infinity(),
  grain: F64? = none,  // A measurement that moves ends on a multiple of this. An output has none.
}

pub data Request {
  outputs: List<Range>,       // Where these have to end,
  measurements: List<Range>,  // and how far these may move. No others do.
}

pub fn Range.has(self, value: F64) -> Bool { @lowest <= value <= @highest }

internal fn Range.ends_at(self, value: F64) -> Bool { value == @lowest or value == @highest }

internal fn Range.distance(self, value: F64) -> F64 {
  (value - value.clamp(@lowest, @highest)).abs()
}

// How much nearer the second value is than the first. This is exact even if the range is far away.
internal fn Range.gain(self, from: F64, to: F64) -> F64 {
  below = if min(from, to) < @lowest { min(to, @lowest) - min(from, @lowest) } else { 0.0 }
  above = if max(from, to) > @highest { max(from, @highest) - max(to, @highest) } else { 0.0 }
  below + above
}

internal fn Range.stretched_to(self, value: F64) -> Range {
  Range { ..self, lowest: min(@lowest, value), highest: max(@highest, value) }
}

// Moves each end in, but not past the middle.
internal fn Range.narrowed_by(self, margin: F64) -> Range {
  inset = margin.min_ignoring_nan(0.5 * (@highest - @lowest))
  Range { ..self, lowest: @lowest + inset, highest: max(@highest - inset, @lowest + inset) }
}

// Whether each name is known and is listed once, each range has something in it, each measurement
// is within its limits, and each grain is a measurement's, finite and above zero.
internal spec fn Request.is_sound_for(self, program: Program) -> Bool {
  has_no_repeats(@outputs)
    and has_no_repeats(@measurements)
    and @outputs.all(it => program.outputs.has(it.name) and it.lowest <= it.highest)
    and @outputs.all(it => it.grain is none)
    and every it in @measurements {
      if it.grain is some(grain) { 0.0 < grain < F64.infinity() }
    }
    and every it in @measurements {
      program.measurements.get(it.name) is some(measurement)
        and program.code.registers.get(measurement.register) is some(value)
        and it.lowest <= value <= it.highest
    }
}

spec fn has_no_repeats(ranges: [Range]) -> Bool {
  every i in 0..ranges.size {
    every j in 0..i { ranges[j].name != ranges[i].name }
  }
}

// Fails with the first entry that's wrong.
internal fn Request.check(self, program: Program) fails Error {
  claim succeeds == @is_sound_for(program)

  var outputs = Set<Text>(), measurements = Set<Text>()
  for i, range in @outputs {
    invariant every name in outputs {
      any j in 0..i { @outputs[j].name == name }
    }

    if not program.outputs.has(range.name) { fail :unknown_name(range.name) }
    if outputs.has(range.name) or not (range.lowest <= range.highest) or range.grain is not none {
      fail :bad_request(range.name)
    }

    outputs.add(range.name)
  }

  for i, limits in @measurements {
    invariant every name in measurements {
      any j in 0..i { @measurements[j].name == name }
    }

    value = program.get(limits.name)
    if measurements.has(limits.name) or not limits.has(value) { fail :bad_request(limits.name) }
    if limits.grain is some(grain) and not (grain.is_finite() and grain > 0.0) {
      fail :bad_request(limits.name)
    }

    measurements.add(limits.name)
  }
}
