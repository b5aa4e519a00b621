// The places where a run's slopes may hold in only one direction, or not at all.

import ./bytecode { Bytecode, Place }

pub type Cause =
  | tie  // A comparison's two sides were equal, so the smallest change may switch formulas.
  | no_finite_slope  // For example, the square root of 0.

// `value` is the instruction's left operand, or its index, on the first of the `count` times that
// this happened.
pub data Kink { place: Place, cause: Cause, value: F64, count: Int }

pub Kink is Shown {
  fn text(self) -> Text {
    cause = match @cause {
      :tie => "a tie"
      :no_finite_slope => "no finite slope"
    }

    "{@place}: {cause} at {@value}, {@count.with_noun("time", "times")}"
  }
}

type Sighting { value: F64, count: Int }

// Has one entry for each instruction and cause, so a tie in a long loop takes no more room.
pub type KinkLog { sightings: Map<(u32, Cause), Sighting> }

pub fn KinkLog.new() -> KinkLog { KinkLog { sightings: Map() } }

pub spec fn KinkLog.count(self, at: u32, cause: Cause) -> Int {
  if @sightings.get((at, cause)) is some(seen) { seen.count } else { 0 }
}

pub fn KinkLog.note(edit self, at: u32, cause: Cause, value: F64, times: Int = 1) {
  claim every place: u32 {
    every other: Cause {
      @count(place, other)
        == (old self).count(place, other) + if place == at and other == cause { times } else { 0 }
    }
  }

  @sightings.get_or_insert((at, cause), Sighting { value, count: 0 }).count += times
}

pub fn KinkLog.append(edit self, later: KinkLog) {
  claim every at: u32 {
    every cause: Cause {
      @count(at, cause) == (old self).count(at, cause) + later.count(at, cause)
    }
  }

  for (at, cause), seen in later.sightings {
    invariant every place: u32 {
      every other: Cause {
        @count(place, other)
          == (old self).count(place, other)
            + if _rest.has((place, other)) { 0 } else { later.count(place, other) }
      }
    }

    @note(at, cause, seen.value, seen.count)
  }
}

// Whether the kinks say that the instruction at `at` had this many ties.
pub spec fn reports_ties(kinks: [Kink], at: u32, count: Int) -> Bool {
  (count == 0 or kinks.any(it => it.place.instruction == at and it.cause is :tie))
    and kinks.all(it => it.count == count or not (it.place.instruction == at and it.cause is :tie))
}

pub fn KinkLog.list(self, code: Bytecode) -> List<Kink> {
  claim every at: u32 { reports_ties(result, at, @count(at, :tie)) }

  @sightings.map(((at, cause), seen) => Kink {
    place: code.place(at),
    cause,
    value: seen.value,
    count: seen.count,
  })
}
