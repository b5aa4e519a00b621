// Plans again without the measurements that start out rough, in case they led the search astray.
//
// Each of these searches is the very one that a request would get if it didn't list them. So
// listing them never costs a met plan.

import ./program { Program }
import ./search
import ./trials { Point, Slopes, Trials }

// Returns the best of the searches' points, without regard to grains.
pub fn search_until_met(program: Program, take trials: Trials) -> Point {
  at_start = trials.slopes_at(trials.start)
  var best = search.run(trials)
  if trials.is_met(best) { return best }

  for kept in smooth_choices(program, trials, at_start) {
    found = search.run(trials.with_only(program, kept))
    var values = copy trials.start.values
    for k, j in kept { values[j] = found.values[k] }

    point = Point { ..found, values }
    if trials.is_met(point) { return point }
    if trials.is_better(point, best) and trials.is_progress(best, point) { best = point }
  }

  best
}

// Lists the measurements that could tip no tie and have finite slopes for the requested outputs,
// and then those that have for every output. It leaves out a list that would be nothing new.
fn smooth_choices(program: Program, trials: Trials, at_start: Slopes) -> List<List<Int>> {
  all = List.filled_by(trials.knobs.size, j => j)
  smooth =
    all.filter(j => not at_start.could_tip[j] and at_start.rows.all(row => row[j].is_finite()))
  var smoother = copy smooth
  if trials.ranges.size < program.outputs.size {
    report = program.differentiate(trials.knobs.map(it => it.limits.name[..])) catch _ {
      panic("recording makes no run fail")
    }

    for name, _ in program.outputs {
      row = report.slopes_of(name) catch _ { panic("it's an output") }
      smoother.retain(j => row[j].is_finite())
    }
  }

  var choices = [smooth, smoother].filter(it => 0 < it.size < all.size)
  choices.dedup()
  choices
}
