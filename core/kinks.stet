// The places where a run's slopes may hold in only one direction, or not at all.

import ./bytecode { Bytecode, Place }

pub type Cause =
  | tie  // A comparison's two sides were equal, so the smallest change may switch formulas.
  | no_finite_slope  // For example, the square root of 0.

// `value` is the instruction's left operand, or its index, on the first of the `count` times that
// this happened.
pub data Kink { place: Place, cause: Cause, value: F64, count: Int }

pub Kink is Shown {
  fn text(self) -> Text {
    cause = match @cause {
      :tie => "a tie"
      :no_finite_slope => "no finite slope"
    }

    "{@place}: {cause} at {@value}, {@count.with_noun("time", "times")}"
  }
}

type Sighting { value: F64, count: Int }

// Has one entry for each instruction and cause, so a tie in a long loop takes no more room.
pub type KinkLog { sightings: Map<(u32, Cause), Sighting> }

pub fn KinkLog.new() -> KinkLog { KinkLog { sightings: Map() } }

pub spec fn KinkLog.count(self, at: u32, cause: Cause) -> Int {
  if @sightings.get((at, cause)) is some(seen) { seen.count } else { 0 }
}

pub fn KinkLog.note(edit self, at: u32, cause: Cause, value: F64, times: Int = 1) {
  claim @count(at, cause) == (old self).count(at, cause) + times
  claim every other: Cause {
    other == cause or @count(at, other) == (old self).count(at, other)
  }

  @sightings.get_or_insert((at, cause), Sighting { value, count: 0 }).count += times
}

pub fn KinkLog.append(edit self, later: KinkLog) {
  for (at, cause), seen in later.sightings { @note(at, cause, seen.value, seen.count) }
}

pub fn KinkLog.list(self, code: Bytecode) -> List<Kink> {
  @sightings.map(((at, cause), seen) => Kink {
    place: code.place(at),
    cause,
    value: seen.value,
    count: seen.count,
  })
}
