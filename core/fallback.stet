// Plans again without the measurements that start out rough, in case they led the search astray.
//
// Each of these searches is the very one that a request would get if it didn't list them. So
// listing them never costs a met plan.

import ./brief { Brief, Point }
import ./search { Outcome }
import ./slopes { Slopes, slopes_of_every_output }

// Returns the best of the searches' points, without regard to grains.
pub fn search_until_met(brief: Brief) -> Point {
  Outcome { best: first, at_start } = search.run(brief)
  var best = first
  if brief.is_met(best) { return best }

  for kept in smooth_choices(brief, at_start) {
    found = search.run(brief.with_only(kept)).best
    var values = copy brief.start.values
    for k, j in kept { values[j] = found.values[k] }

    point = Point { ..found, values }
    if brief.is_met(point) { return point }
    if brief.is_better(point, best) and brief.is_progress(best, point) { best = point }
  }

  best
}

// Lists the measurements that are smooth for the requested outputs, and then those that are for
// every output. It leaves out a list that would be nothing new.
fn smooth_choices(brief: Brief, at_start: Slopes) -> List<List<Int>> {
  all = List.filled_by(brief.knobs.size, j => j)
  smooth = all.filter(j => not at_start.is_rough(j))
  var smoother = copy smooth
  if brief.ranges.size < brief.program.outputs.size {
    everywhere = slopes_of_every_output(brief)
    smoother.retain(j => not everywhere.is_rough(j))
  }

  var choices = [smooth, smoother].filter(it => 0 < it.size < all.size)
  choices.dedup()
  choices
}
