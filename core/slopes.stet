// Finds the requested outputs' slopes, at one point of a plan after another.

import ./brief { Brief, Point }
import ./cancellation { Sieve }
import ./trials { Trials }

// `rows` has each of the request's outputs' slopes against its measurements.
pub data Slopes { rows: List<List<F64>>, could_tip: List<Bool> }

pub type SlopeFinder {
  sieve: Sieve,
  // With the values that they're for, since a search often asks about the same point again.
  latest: (List<F64>, Slopes)? = none,
}

pub fn SlopeFinder.new(brief: Brief) -> SlopeFinder {
  outputs = brief.ranges.map(it => brief.program.outputs[it.name])
  sources = brief.knobs.map(it => brief.program.measurements[it.limits.name].register)
  SlopeFinder { sieve: Sieve(outputs, sources) }
}

// A slope that's only rounding is given as zero. This has no limit on its passes, so the point has
// to be one that has run. It borrows the trials' copy of the program, and isn't a try.
pub fn SlopeFinder.at(edit self, point: Point, edit trials: Trials) -> Slopes {
  if @latest is some((values, slopes)) and values == point.values { return slopes }

  trials.set(point.values)
  run = trials.program.record(@sieve.sources) catch _ { panic("recording makes no run fail") }
  found = Slopes {
    rows: @sieve.real_slopes(trials.program.code, run.recorder.tape),
    could_tip: run.could_tip,
  }

  @latest = (point.values, found)
  found
}
