// Finds the requested outputs' slopes, at one point of a plan after another, and says which
// measurements are too rough for their slopes to be trusted.

import ./brief { Brief, Point }
import ./noise { NoiseFilter }
import ./trials { Trials }

// `rows` has some outputs' slopes against each of the request's measurements.
pub data Slopes { rows: List<List<F64>>, could_tip: List<Bool> }

// A measurement is rough if it could tip a tie, or has a slope that isn't finite. A caller that
// works in steps gives the step as `unit`, since a finite slope times a step may overflow.
pub fn Slopes.is_rough(self, knob: Int, unit: F64 = 1.0) -> Bool {
  @could_tip[knob] or @rows.any(row => not (row[knob] * unit).is_finite())
}

// Returns the unchanged program's slopes for every output, whether or not it was requested.
pub fn slopes_of_every_output(brief: Brief) -> Slopes {
  {
    report = brief.program.differentiate(brief.knobs.map(it => it.limits.name[..]))
    rows = report.values.map((name, _) => copy report.slopes_of(name))
    Slopes { rows, could_tip: report.could_tip }
  } catch _ {
    panic("the names are known, and recording makes no run fail")
  }
}

pub type SlopeFinder {
  filter: NoiseFilter,
  // With the values that they're for, since a search often asks about the same point again.
  latest: (List<F64>, Slopes)? = none,
}

pub fn SlopeFinder.new(brief: Brief) -> SlopeFinder {
  outputs = brief.ranges.map(it => brief.program.outputs[it.name])
  sources = brief.knobs.map(it => brief.program.measurements[it.limits.name].register)
  SlopeFinder { filter: NoiseFilter(outputs, sources) }
}

// A slope that's only noise is given as zero. This has no limit on its passes, so the point has
// to be one that has run. It borrows the trials' copy of the program, and isn't a try.
pub fn SlopeFinder.at(edit self, point: Point, edit trials: Trials) -> Slopes {
  if @latest is some((values, slopes)) and values == point.values { return slopes }

  trials.set(point.values)
  run = trials.program.record(@filter.sources) catch _ { panic("recording makes no run fail") }
  found = Slopes {
    rows: @filter.real_slopes(trials.program.code, run.recorder.tape),
    could_tip: run.could_tip,
  }

  @latest = (point.values, found)
  found
}
