// Finds a measurement's effects by trying it both ways, where its slopes can't be trusted.

part of search

// How to find a rough measurement's effects. A whole step sees over a `floor` or an index, and a
// nudge sees what a step would overshoot. Neither sees a gain that takes two measurements at once,
// as raising min(x, y) does, but following the path that the run took can stumble on it.
type Look = step | nudge | path

// How far a nudge goes, in steps.
const nudge_length = 1e-3

// A rough measurement whose reach is cut below this, in steps, is at a jump and is left there.
const least_probe = 1e-6

// Takes the base's levers as the tape gives them, and gives each rough measurement a lever for each
// direction in place of its own.
fn Search.with_probes(edit self, taped: [Lever]) -> List<Lever> {
  ceilings = if taped.any(it => it.is_rough) { @noise_ceilings(taped) } else { [] }
  var levers = List<Lever>()
  for lever in taped {
    if lever.is_rough and @look is not :path {
      for direction in [1.0, -1.0] {
        if @probe(lever, direction, ceilings) is some(probed) { levers.push(probed) }
      }
    } else {
      levers.push(lever)
    }
  }

  levers.filter(it => it.is_usable())
}

fn Search.noise_ceilings(self, taped: [Lever]) -> List<F64> {
  List.filled_by(@base.outputs.size, i => noise_ceiling(@brief.knobs, i, @base, taped))
}

// Tries a short move in one direction, and returns a lever for just that direction.
fn Search.probe(edit self, taped: Lever, direction: F64, ceilings: [F64]) -> Lever? {
  (j, knob, from) = (taped.knob, @brief.knobs[taped.knob], @base.values[taped.knob])
  var end = if direction > 0.0 { taped.span.high } else { taped.span.low }
  var values = copy @base.values
  var length = min(@reach[j].toward(direction), if @look is :step { 1.0 } else { nudge_length })
  while length >= least_probe and end != from {
    span = Interval { low: min(from, end), high: max(from, end) }
    values[j] = span.nearest(from + direction * length * knob.step)
    move = knob.steps(from, values[j])
    if @trials.point_at(values) is some(found) {
      outputs = List.filled_by(ceilings.size, i => {
        is_noise = found.outputs[i].is_near(@base.outputs[i], ceilings[i])
        if is_noise { @base.outputs[i] } else { found.outputs[i] }
      })

      // A gain that's only noise mustn't make this the best.
      if @brief.is_better(Point { ..found, outputs }, @trials.best) { @trials.offer(found) }
      return Lever { ..taped, span, effects: @effects_of(taped, move, found, ceilings) }
    }

    length = cutback * min(length, move.abs())
    end = from + direction * length * knob.step
    @reach[j].toward(direction) = length
  }

  none
}

// What each step of the move did. A slope that the try bears out is the more exact.
fn Search.effects_of(self, taped: Lever, move: F64, found: Point, ceilings: [F64]) -> List<F64> {
  levers = [taped]
  List.filled_by(found.outputs.size, i => {
    change = found.outputs[i] - @base.outputs[i]
    foreseen = taped.effects[i] * move
    error = (change - foreseen).abs()
    if error.is_finite() and error <= noise_leeway * likely_noise(@brief.knobs, i, found, levers) {
      return taped.effects[i]
    }

    if change.abs() > ceilings[i] { return change / move }
    if foreseen.abs() <= ceilings[i] { taped.effects[i] } else { 0.0 }
  })
}
