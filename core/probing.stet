// Finds a measurement's effects by trying it both ways, where its slopes can't be trusted.

part of search

// How to find a rough measurement's effects. A whole step sees over a `floor` or an index, and a
// nudge sees what a step would overshoot. Neither sees a gain that takes two measurements at once,
// as raising min(x, y) does, but following the path that the run took can stumble on it.
type Look = step | nudge | path

// A rough measurement whose reach is cut below this, in steps, is at a jump and is left there.
const least_probe = 1e-6

// A probe's change that's this small a part of an output's size is taken for rounding.
const least_change = 1e-10

// Takes the base's levers as the tape gives them, and gives each rough measurement a lever for each
// direction in place of its own.
fn Search.with_probes(edit self, taped: [Lever]) -> List<Lever> {
  blurs = if taped.any(it => it.is_rough) { @blurs(taped) } else { [] }
  var levers = List<Lever>()
  for lever in taped {
    if lever.is_rough and @look is not :path {
      for direction in [1.0, -1.0] {
        if @probe(lever, direction, blurs) is some(probed) { levers.push(probed) }
      }
    } else {
      levers.push(lever)
    }
  }

  levers.filter(it => it.is_usable())
}

// For each output, the largest change that a probe can't tell from rounding. An output may be the
// difference of far larger numbers, so its size includes what each measurement puts into it.
fn Search.blurs(self, levers: [Lever]) -> List<F64> {
  List.filled_by(@base.outputs.size, i => {
    parts = levers.sum(it => {
      steps = @base.values[it.knob].abs() / @brief.knobs[it.knob].step + 1.0
      if it.is_usable() { it.effects[i].abs() * steps } else { 0.0 }
    })

    least_change * (@base.outputs[i].abs() + parts)
  })
}

// Tries a short move in one direction, and returns a lever for just that direction.
fn Search.probe(edit self, taped: Lever, direction: F64, blurs: [F64]) -> Lever? {
  (j, knob, from) = (taped.knob, @brief.knobs[taped.knob], @base.values[taped.knob])
  var end = if direction > 0.0 { taped.span.high } else { taped.span.low }
  var values = copy @base.values
  var length = min(@reach[j].toward(direction), if @look is :step { 1.0 } else { 1e-3 })
  while length >= least_probe and end != from {
    span = Interval { low: min(from, end), high: max(from, end) }
    values[j] = span.nearest(from + direction * length * knob.step)
    move = knob.steps(from, values[j])
    if @trials.point_at(values) is some(found) {
      outputs = List.filled_by(blurs.size, i => {
        is_blurred = found.outputs[i].is_near(@base.outputs[i], blurs[i])
        if is_blurred { @base.outputs[i] } else { found.outputs[i] }
      })

      // A gain that's only rounding mustn't make this the best.
      if @brief.is_better(Point { ..found, outputs }, @trials.best) { @trials.offer(found) }
      return Lever { ..taped, span, effects: @effects_of(taped, move, found, blurs) }
    }

    length = min(length, move.abs()) / 4.0
    end = from + direction * length * knob.step
    @reach[j].toward(direction) = length
  }

  none
}

// What each step of the move did. A slope that the try bears out is the more exact.
fn Search.effects_of(self, taped: Lever, move: F64, found: Point, blurs: [F64]) -> List<F64> {
  levers = [taped]
  List.filled_by(found.outputs.size, i => {
    change = found.outputs[i] - @base.outputs[i]
    foreseen = taped.effects[i] * move
    error = (change - foreseen).abs()
    if error.is_finite() and error <= 4.0 * @rounding(i, found, levers) { return taped.effects[i] }
    if change.abs() > blurs[i] { return change / move }
    if foreseen.abs() <= blurs[i] { taped.effects[i] } else { 0.0 }
  })
}
