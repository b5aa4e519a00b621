// Mends a try's misses by Newton's method.
//
// Aiming at a range's very end would miss it half the time, by noise. So a correction aims inside
// by a margin, which grows with each miss.

part of search

// README.md's bound on tries counts these.
const max_corrections = 8

// Newton's method leaves only a little of each miss, so a margin starts at this part of one.
const first_margin = 1.0 / 16.0

// If that misses too, it grows fast enough to cover many powers of ten in the tries that are left.
const margin_growth = 8.0

// An output counts as expected in range if no more than this part of its gain would be left to go.
const negligible_miss = 1e-9

// A part of a move that's too small to matter, but enough to change its noise.
const jiggle = 1e-8

type Correction {
  aims: List<Range>,
  margins: List<F64>,
  point: Point,       // The latest try.
  excess: List<F64>,  // Pulling again from where they were pulled to keeps measurements on limits.
}

fn Correction.miss(self, output: Int) -> F64 { @aims[output].distance(@point.outputs[output]) }

fn Correction.has_hit(self) -> Bool {
  every i in 0..@aims.size { @miss(i) == 0.0 }
}

// Returns the last point that's better than the base, which may be the try itself.
fn Search.correct(edit self, tried: Point, proposal: Proposal) -> Point? {
  aims = @aims(proposal.point)
  margins = List.filled(aims.size, 0.0)
  var correction = Correction { aims, margins, point: tried, excess: proposal.excess }
  var found: Point? = none
  for count in 0..=max_corrections {
    if @brief.is_better(correction.point, @base) { found = correction.point }
    if count == max_corrections or correction.has_hit() { break }

    next = @propose_correction(edit correction, count)
    correction.point = @trials.attempt(next.point.values) else break
    correction.excess = next.excess
  }

  found
}

// Where each output should get to. If it wasn't expected to come into range, half of what was
// expected will do, since the rest may be needed to keep the others in theirs.
fn Search.aims(self, expected: Point) -> List<Range> {
  List.filled_by(@base.outputs.size, i => {
    (range, from, to) = (@brief.ranges[i], @base.outputs[i], expected.outputs[i])
    if range.has(from) or range.distance(to) <= negligible_miss * range.gain(from, to) {
      return range
    }

    range.stretched_to(if range.gain(from, to) > 0.0 { 0.5 * from + 0.5 * to } else { from })
  })
}

// Works out the next try, after `count` corrections that missed.
fn Search.propose_correction(edit self, edit correction: Correction, count: Int) -> Proposal {
  var levers = @correcting_levers(correction.point)
  @widen_margins(edit correction, levers)

  // Each try for luck needs different noise, so they take turns at two ways of changing it.
  if count > 0 and @needs_luck(correction, levers) {
    if count % 2 == 1 {
      levers.retain(it => @is_fine_enough(it, correction))
    } else {
      @back_off(edit correction)
    }
  }

  Correction { aims, margins, point, excess } = correction
  wanted = List.filled_by(aims.size, i => aims[i].narrowed_by(margins[i]))
  propose(@brief, point, levers, excess, wanted, @no_worse())
}

// A correction is no reason to move a measurement off the kink where it began.
fn Search.correcting_levers(edit self, point: Point) -> List<Lever> {
  @levers_at(point).filter(it => {
    is_unmoved = point.values[it.knob] == @brief.knobs[it.knob].start
    it.is_usable() and not (it.is_rough and is_unmoved and @look is not :path)
  })
}

// An output that's in range and hasn't changed at all needs no margin, even for noise.
fn Search.widen_margins(self, edit correction: Correction, levers: [Lever]) {
  for i in 0..correction.aims.size {
    miss = correction.miss(i)
    edit margin = correction.margins[i]
    if miss > 0.0 { margin = max(margin_growth * margin, first_margin * miss) }
    if miss > 0.0 or correction.point.outputs[i] != @brief.start.outputs[i] {
      margin = max(margin, likely_noise(@brief.knobs, i, correction.point, levers))
    }
  }
}

// Whether a range that was missed is narrower than the noise, and so has no room for a margin.
fn Search.needs_luck(self, correction: Correction, levers: [Lever]) -> Bool {
  any i, aim in correction.aims {
    correction.miss(i) > 0.0
      and aim.highest - aim.lowest < likely_noise(@brief.knobs, i, correction.point, levers)
  }
}

// A lever is too coarse if its least change is twice some miss, since that would land no nearer.
fn Search.is_fine_enough(self, lever: Lever, correction: Correction) -> Bool {
  every i in 0..correction.aims.size {
    miss = correction.miss(i)
    miss == 0.0 or least_effect(@brief.knobs, i, correction.point, lever) < 2.0 * miss
  }
}

// Has the next try give a hair of its moves and its gains back.
fn Search.back_off(self, edit correction: Correction) {
  correction.excess = @steps_to(correction.point, @base.values).map(it => jiggle * it)
  for i, edit margin in correction.margins {
    margin += jiggle * (correction.point.outputs[i] - @base.outputs[i]).abs()
  }
}
