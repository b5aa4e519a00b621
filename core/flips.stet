// Chooses which rounded values to send to their other sides, taking it that their effects add up.

import ./projection { length }
import ./request { Range }

// Sends one measurement to its other side. `changes` has what that does to each requested output,
// and `cost` is what it adds to the square of the plan's size.
pub data Flip { knob: Int, changes: List<F64>, cost: F64 }

fn Flip.apply(self, edit outputs: [F64]) {
  for i, change in @changes { outputs[i] += change }
}

// An output should get into `wanted`, and a plan is of no use unless it's in `needed`.
pub data Aim { wanted: Range, needed: Range }

const max_turns = 200

// Adds up the outputs' misses, whatever their units, by counting each against what flips can do.
pub type Gauge { aims: List<Aim>, scales: List<F64>, strictness: F64 }

// `strictness` is how much extra it counts to miss what's needed.
pub fn Gauge.new(aims: [Aim], outputs: [F64], flips: [Flip], strictness: F64) -> Gauge {
  scales = List.filled_by(aims.size, i => {
    length(flips.map(it => it.changes[i])) + aims[i].wanted.distance(outputs[i])
  })

  Gauge { aims, scales, strictness }
}

pub fn Gauge.miss(self, outputs: [F64]) -> F64 { @miss_by(i => outputs[i]) }

fn Gauge.miss_after(self, outputs: [F64], flip: Flip) -> F64 {
  @miss_by(i => outputs[i] + flip.changes[i])
}

fn Gauge.miss_by(self, output: fn(Int) -> F64) -> F64 {
  var total = 0.0
  for i, aim in @aims {
    value = output(i)
    if aim.wanted.has(value) { continue }
    distance = aim.wanted.distance(value) + @strictness * aim.needed.distance(value)
    total += (distance / @scales[i]).powi(2)
  }

  total
}

// Returns the measurements whose flips should lessen the miss. It's empty if none seem to.
pub fn Gauge.choose(self, outputs: [F64], flips: [Flip]) -> List<Int> {
  chosen = @gather(outputs, flips)
  if chosen.is_empty() { @wander(outputs, flips) } else { chosen }
}

// Takes each flip that helps. One that's enough by itself is first, and then those that do the most
// for their cost.
fn Gauge.gather(self, outputs: [F64], flips: [Flip]) -> List<Int> {
  var reached = copy outputs, miss = @miss(outputs), chosen = List<Int>()
  helpful = flips.filter(it => @miss_after(outputs, it) < miss).sorted_by(it => {
    left = @miss_after(outputs, it)
    (left > 0.0, it.cost / (miss - left))
  })

  for flip in helpful {
    left = @miss_after(reached, flip)
    if left < miss {
      miss = left
      flip.apply(edit reached)
      chosen.push(flip.knob)
    }
  }

  chosen
}

// No flip helps alone, but one may make up for another's overshoot. This is a tabu search: it keeps
// making whichever flip does the least harm, apart from undoing the last few.
fn Gauge.wander(self, outputs: [F64], take flips: List<Flip>) -> List<Int> {
  var reached = copy outputs, least = @miss(outputs), chosen = List<Int>()
  var flipped = Set<Int>(), free_at = List.filled(flips.size, 0)
  all = List.filled_by(flips.size, k => k)
  for turn in 0..max_turns {
    free = all.filter(it => free_at[it] <= turn)
    k = free.min_by(it => @miss_after(reached, flips[it])) else break

    // The wait varies, so that the search doesn't go round in a circle.
    free_at[k] = turn + 2 + turn % (1 + flips.size / 2)
    edit flip = flips[k]
    flip.apply(edit reached)
    for edit change in flip.changes { change = -change }
    if not flipped.swap_remove(flip.knob) { flipped.add(flip.knob) }

    if @miss(reached) < least { (least, chosen) = (@miss(reached), flipped.keys()) }
    if least == 0.0 { break }
  }

  chosen
}
