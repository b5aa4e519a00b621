// Keeps each measurement's moves as short as they have to be for the slopes to foresee them.
//
// Its reach grows while tries land near what was expected, and is cut when it spoils one.

part of search

// How many steps a measurement may move at once.
data Reach { down: F64 = F64.infinity(), up: F64 = F64.infinity() }

fn Reach.toward(self, move: F64) -> edit F64 {
  if move < 0.0 { @down } else { @up }
}

// An output has left its curve if its error is over this part of what the moves were to do to it.
const most_error = 0.5

// Strain grows about as a move does, so a reach aims to bring the next try's to just under 1,
const aimed_strain = 0.8

// but is only trusted this many times as far as a move has been tried.
const max_growth = 2.0

// A move that spoils a try is cut to this part, which should cut its error by at least as much.
const cutback = 0.25

// A slope that's nearly flat can overshoot by any number of powers of ten. So one cut also brings
// a reach within this many times the size of the plan so far.
const max_overshoot = 1e3

// A move that's this small a part of a try, and still spoils it, is up against a wall.
const least_share = 1e-6

// After this many tries, whole groups of moves are blamed. README.md's bound on tries counts them.
const max_blame_tries = 200

// For each output that should gain, how far the try is from what was expected. Above 1, it has left
// the curve that it was following, even if it has landed in range.
fn Search.strains(self, tried: Point, used: [Lever], expected: Point) -> List<F64> {
  List.filled_by(tried.outputs.size, i => {
    error = (tried.outputs[i] - expected.outputs[i]).abs()
    if error == 0.0 or not @brief.gains_much(i, @base, expected) { return 0.0 }
    travel = used.sum(it => (it.effects[i] * @move_of(it, expected)).abs())
    error / (most_error * travel + noise_leeway * likely_noise(@brief.knobs, i, @base, used))
  })
}

// Lets the moves of a try that went well go further, by as much as its strain leaves room for.
fn Search.extend_reach(edit self, used: [Lever], expected: Point, strain: F64) {
  growth = (aimed_strain / strain).clamp(1.0, max_growth)
  for it in used {
    move = @move_of(it, expected)
    edit reach = @reach[it.knob].toward(move)
    reach = max(reach, growth * move.abs())
  }
}

// Shortens the moves that spoiled a try. `tried` is none if it couldn't run.
fn Search.cut_reach(edit self, tried: Point?, used: [Lever], expected: Point) {
  stride = length(used.map(it => @move_of(it, expected)))
  for it in @blamed(used, expected, @allowed_errors(tried, used, expected)) {
    move = @move_of(it, expected)
    reach = min(cutback * move.abs(), max_overshoot * (1.0 + @base.size))
    @reach[it.knob].toward(move) = if move.abs() < least_share * stride { 0.0 } else { reach }
  }
}

// An output that spoiled the try may keep the error that a cut would leave. Others may keep any.
fn Search.allowed_errors(self, tried: Point?, used: [Lever], expected: Point) -> List<F64> {
  found = tried else return List.filled(expected.outputs.size, F64.infinity())
  (strains, aims) = (@strains(found, used, expected), @aims(expected))
  is_wild = strains.any(strain => strain > 1.0)
  List.filled_by(aims.size, i => {
    is_at_fault = if is_wild { strains[i] > 1.0 } else { not aims[i].has(found.outputs[i]) }
    error = (found.outputs[i] - expected.outputs[i]).abs()
    if is_at_fault { cutback * error } else { F64.infinity() }
  })
}

// Finds which moves spoiled a try. It adds them to the base in smaller and smaller groups, and
// blames those with which the program doesn't run, or an output's error is more than is allowed.
fn Search.blamed(edit self, used: [Lever], expected: Point, allowed: [F64]) -> List<Lever> {
  var sound = copy @base, blamed = List<Lever>(), tries = 0
  var groups = Deque<(Int, Int)>()
  groups.push_back((0, used.size))
  while groups.pop_front() is some((start, end)) {
    if end - start <= 1 or tries == max_blame_tries {
      blamed.extend(used[start..end])
      continue
    }

    middle = (start + end) / 2
    for (from, to) in [(start, middle), (middle, end)] {
      var next = copy sound
      for it in used[from..to] {
        next.values[it.knob] = expected.values[it.knob]
        for i, effect in it.effects { next.outputs[i] += effect * @move_of(it, expected) }
      }

      tries += 1
      if @trials.attempt(next.values) is some(found)
          and every i, most in allowed { (found.outputs[i] - next.outputs[i]).abs() <= most } {
        sound = next
      } else {
        groups.push_back((from, to))
      }
    }
  }

  if blamed.is_empty() { copy used } else { blamed }
}
