// Plans again without the measurements that start out rough, in case they led the search astray.
//
// Each of these searches is the very one that a request would get if it didn't list them. So
// listing them never costs a met plan.

import ./brief { Brief, Point }
import ./search
import ./slopes { SlopeFinder, Slopes }
import ./trials { Trials }

// Returns the best of the searches' points, without regard to grains.
pub fn search_until_met(brief: Brief) -> Point {
  var trials = Trials(brief), slopes = SlopeFinder(brief)
  at_start = slopes.at(brief.start, edit trials)
  var best = search.run(brief, trials, slopes)
  if brief.is_met(best) { return best }

  for kept in smooth_choices(brief, at_start) {
    smooth = brief.with_only(kept)
    found = search.run(smooth, Trials(smooth), SlopeFinder(smooth))
    var values = copy brief.start.values
    for k, j in kept { values[j] = found.values[k] }

    point = Point { ..found, values }
    if brief.is_met(point) { return point }
    if brief.is_better(point, best) and brief.is_progress(best, point) { best = point }
  }

  best
}

// Lists the measurements that could tip no tie and have finite slopes for the requested outputs,
// and then those that have for every output. It leaves out a list that would be nothing new.
fn smooth_choices(brief: Brief, at_start: Slopes) -> List<List<Int>> {
  all = List.filled_by(brief.knobs.size, j => j)
  smooth =
    all.filter(j => not at_start.could_tip[j] and at_start.rows.all(row => row[j].is_finite()))
  var smoother = copy smooth
  if brief.ranges.size < brief.program.outputs.size {
    report = brief.program.differentiate(brief.knobs.map(it => it.limits.name[..])) catch _ {
      panic("recording makes no run fail")
    }

    for name, _ in brief.program.outputs {
      row = report.slopes_of(name) catch _ { panic("it's an output") }
      smoother.retain(j => row[j].is_finite())
    }
  }

  var choices = [smooth, smoother].filter(it => 0 < it.size < all.size)
  choices.dedup()
  choices
}
