// Finds the nearest point of a box that meets some linear demands.
//
// Each demand pulls on the point along its slopes, with a force that's never negative, and the box
// then stops each coordinate at its edge. The right forces are the peak of the dual function, which
// this climbs by Newton's method. One climb can stop any number of coordinates, so many
// measurements cost little more than sorting them.

part simplex

import math

// Asks for `slopes · point` to be at least `wanted`. If demands conflict, each of those involved
// gives up the same share of the way to `needed`.
pub data Demand { slopes: List<F64>, wanted: F64, needed: F64 }

// The numbers from one to the other, which may be infinities.
pub data Interval { low: F64, high: F64 }

pub fn Interval.nearest(self, value: F64) -> F64 { value.clamp(@low, @high) }

// Returns where the demands pull the center. The answer is the nearest point of the box to that,
// and the excess says how firmly a coordinate is held on an edge. A coordinate that no demand has a
// slope for isn't pulled at all.
pub fn pull(center: [F64], box: [Interval], demands: [Demand]) -> List<F64> {
  var solver = Solver { center, box, pulled: center, demands: demands.map(scaled) }
  asked = solver.demands.map(it => it.wanted)
  solver.settle_conflicts()
  if solver.demands.map(it => it.wanted) == asked { return take solver.pulled }
  solver.pull_without_shade(asked) else take solver.pulled
}

// Has demands give way until they can all be met, and meets them.
//
// Finding a conflict may take vast forces, whose noise would swamp whatever came next. So this
// starts again after each, and asks for a shade less than it could have.
fn Solver.settle_conflicts(edit self) {
  for _ in 0..=effort * @demands.size {
    conflict = @solve() else return
    @give_way(conflict, 1.0 - shade)
    @restart()
  }
}

// A shade less leaves coordinates just short of their edges. So this goes on from the settled
// point, and has each demand that gave way ask for a shade too much. It doesn't start again after
// the conflicts that follow, since they're what presses the coordinates onto their edges.
//
// Returns none if their noise has cost any demand what it was settled on.
fn Solver.pull_without_shade(self, asked: [F64]) -> List<F64>? {
  var pressing = copy self
  for i, edit demand in pressing.demands {
    if demand.wanted < asked[i] {
      demand.wanted += 2.0 * shade * (demand.wanted - demand.needed)
    }
  }

  for _ in 0..=asked.size { pressing.give_way(pressing.solve() else break, 1.0) }
  if @is_met_by(pressing.point()) { return take pressing.pulled }
  pressing.refine()
  if @is_met_by(pressing.point()) { take pressing.pulled } else { none }
}

// How many climbs, or conflicts, to allow for each demand. A few are usual, and this only stops
// noise from sending the solver around in circles.
const effort = 50

// The part of its share that a demand forgoes in a conflict, which is far more than noise can undo.
const shade = 1e-8

// A sum that's this much smaller than its terms is taken for noise.
const sum_noise = 1e-13

// A sum, and the total size of its terms.
data Sum { value: F64 = 0.0, bulk: F64 = 0.0 }

fn Sum.add(edit self, term: F64) { (@value, @bulk) = (@value + term, @bulk + term.abs()) }

fn Sum.add_times(edit self, factor: F64, other: Sum) {
  (@value, @bulk) = (@value + factor * other.value, @bulk + factor.abs() * other.bulk)
}

fn Sum.cleaned(self) -> F64 {
  if @value.abs() <= sum_noise * @bulk { 0.0 } else { @value }
}

fn dot(a: [F64], b: [F64]) -> Sum {
  Sum { value: math.dot(a, b), bulk: math.sum_of_pairs(a, b, (x, y) => (x * y).abs()) }
}

// Returns `slopes · point`, or zero if the terms cancel to within noise.
pub fn effect(slopes: [F64], point: [F64]) -> F64 { dot(slopes, point).cleaned() }

// How far the point falls short of a bound.
fn shortfall(slopes: [F64], point: [F64], bound: F64) -> Sum {
  var sum = Sum { value: bound, bulk: bound.abs() }
  sum.add_times(-1.0, dot(slopes, point))
  sum
}

// Returns the power of two that's just above every number's size. Dividing by it loses nothing.
fn exponent_of(numbers: [F64]) -> Int { (numbers.max_by(it => it.abs()) else 0.0).frexp().1 }

// Returns the square root of the sum of the squares, even if the squares would overflow.
pub fn length(numbers: [F64]) -> F64 {
  exponent = exponent_of(numbers)
  numbers.sum(it => it.ldexp(-exponent).powi(2)).sqrt().ldexp(exponent)
}

// Brings the slopes near 1. What's wanted may be an infinity, which is aimed at from afar.
fn scaled(demand: Demand) -> Demand {
  exponent = exponent_of(demand.slopes)
  Demand {
    slopes: demand.slopes.map(it => it.ldexp(-exponent)),
    wanted: min(demand.wanted.ldexp(-exponent), 1e300),
    needed: min(demand.needed.ldexp(-exponent), 1e300),
  }
}

type Solver {
  center: List<F64>,
  box: List<Interval>,
  demands: List<Demand>,
  pulled: List<F64>,
  active: List<Active> = [],  // The demands that are pulling.
  is_free: List<Bool> = [],  // Which coordinates weren't held on an edge when the axes were made.
  axes: List<Direction> = [],  // One for each of the first few active demands.
  head_start: List<Active> = [],  // The demands that pull from the start.
  axes_made: Int = 0,  // Since it last looked for a head start.
}

data Active { demand: Int, force: F64 = 0.0 }

// A change to the first few active demands' forces, and how that pulls each coordinate.
data Direction { forces: List<F64>, pulls: List<F64>, is_idle: Bool = false }

fn Solver.demand(self, place: Int) -> read Demand { @demands[@active[place].demand] }

fn Solver.point(self) -> List<F64> { List.filled_by(@box.size, j => @box[j].nearest(@pulled[j])) }

fn Solver.is_met_by(self, point: [F64]) -> Bool {
  @demands.all(it => shortfall(it.slopes, point, it.wanted).cleaned() <= 0.0)
}

// Mends misses that `direction` takes for noise. One long climb from a head start can leave those.
fn Solver.refine(edit self) {
  point = @point()
  misses = List.filled_by(@active.size, i => shortfall(@demand(i).slopes, point, @demand(i).wanted))
  for axis in @axes {
    weight =
      math.sum_of_pairs(axis.forces, misses[..axis.forces.size], (it, miss) => it * miss.value)
    for j, pull in axis.pulls { @pulled[j] += weight * pull }
  }
}

fn Solver.restart(edit self) {
  (@pulled, @active, @axes) = (@center, @head_start, [])
  for it in @head_start {
    for j, slope in @demands[it.demand].slopes { @pulled[j] += it.force * slope }
  }
}

// Climbs to the peak. If there's none, it returns forces that show the demands to conflict.
fn Solver.solve(edit self) -> List<F64>? {
  var has_looked_ahead = false
  for _ in 0..effort * @demands.size {
    if not has_looked_ahead and @is_slow() {
      has_looked_ahead = true
      @look_ahead()
    }

    point = @point()
    if @direction(point) is some(direction) {
      if not @climb(direction, point) { return take direction.forces }
    } else {
      @active.push(Active { demand: @most_missed(point) else break })
    }
  }

  none
}

fn Solver.most_missed(self, point: [F64]) -> Int? {
  var misses = @demands.map(it => shortfall(it.slopes, point, it.wanted).cleaned())
  for it in @active { misses[it.demand] = 0.0 }
  most = try misses.find_max_by(miss => miss)
  if misses[most] > 0.0 { most } else { none }
}

// Returns the way to meet every active demand exactly, or none if they're met already.
fn Solver.direction(edit self, point: [F64]) -> Direction? {
  is_free = List.filled_by(point.size, j => point[j] == @pulled[j] and @box[j].low < @box[j].high)
  if is_free != @is_free { (@is_free, @axes) = (is_free, []) }

  misses = List.filled_by(@active.size, i => shortfall(@demand(i).slopes, point, @demand(i).wanted))
  var weights = List<F64>()
  for i in 0..@active.size {
    if i == @axes.size {
      @axes.push(@next_axis())
      @axes_made += 1
    }

    var weight = Sum {}
    for k, force in @axes[i].forces { weight.add_times(force, misses[k]) }

    // The free coordinates can't mend this miss, so one has to come off its edge, or a demand has
    // to let go.
    if @axes[i].is_idle and weight.cleaned() != 0.0 {
      return @blend(List.filled(i, 0.0) + [weight.value])
    }

    weights.push(weight.cleaned())
  }

  if weights.all(weight => weight == 0.0) { none } else { @blend(weights) }
}

// Takes from the next active demand whatever the earlier ones can do with the free coordinates.
// What's left is a pull of length 1 that's square to theirs, or else it's idle.
fn Solver.next_axis(self) -> Direction {
  slopes = @demand(@axes.size).slopes
  var pulls = List.filled_by(slopes.size, j => if @is_free[j] { slopes[j] } else { 0.0 })
  var forces = List.filled(@axes.size, 0.0) + [1.0]
  var pull_bulks = pulls.map(it => it.abs()), force_bulks = copy forces

  // The second time around takes out what the first left as noise.
  for _ in 0..2 {
    for axis in @axes {
      overlap = dot(axis.pulls, pulls)
      if overlap.bulk == 0.0 { continue }
      take_away(edit pulls, edit pull_bulks, overlap, axis.pulls)
      take_away(edit forces, edit force_bulks, overlap, axis.forces)
    }
  }

  for j, edit value in pulls { value = Sum { value, bulk: pull_bulks[j] }.cleaned() }
  for k, edit value in forces { value = Sum { value, bulk: force_bulks[k] }.cleaned() }
  size = length(pulls)
  if size == 0.0 { return Direction { forces, pulls, is_idle: true } }
  Direction { forces: forces.map(it => it / size), pulls: pulls.map(it => it / size) }
}

fn take_away(edit values: [F64], edit bulks: [F64], factor: Sum, taken: [F64]) {
  for j, it in taken {
    values[j] -= factor.value * it
    bulks[j] += factor.bulk * it.abs()
  }
}

// Adds up the axes in these proportions, and works out the pulls on the coordinates that are held.
fn Solver.blend(self, weights: [F64]) -> Direction {
  exponent = exponent_of(weights)
  var forces = List.filled(weights.size, Sum {}), pulls = List.filled(@box.size, Sum {})
  for i, weight in weights {
    if weight == 0.0 { continue }
    share = weight.ldexp(-exponent)
    for k, force in @axes[i].forces { forces[k].add(share * force) }
    for j, it in @axes[i].pulls { pulls[j].add(share * it) }
  }

  for i, force in forces {
    for j, slope in @demand(i).slopes {
      if not @is_free[j] { pulls[j].add(force.cleaned() * slope) }
    }
  }

  Direction { forces: forces.map(it => it.cleaned()), pulls: pulls.map(it => it.cleaned()) }
}

// Goes in the direction until that stops helping, or a demand lets go. Returns false if neither
// ever happens.
fn Solver.climb(edit self, direction: Direction, point: [F64]) -> Bool {
  var miss = Sum {}, release: (F64, Int)? = none
  for i, change in direction.forces {
    miss.add_times(change, shortfall(@demand(i).slopes, point, @demand(i).wanted))
    if change < 0.0 and @active[i].force / -change < (release?.0 else F64.infinity()) {
      release = (@active[i].force / -change, i)
    }
  }

  (distance, is_enough) = @distance_to_mend(miss, direction.pulls, point)
  if release is some((sooner, place)) and (sooner < distance or not is_enough) {
    @advance(direction, sooner)
    _ = @active.remove(place)
    @axes.truncate(place)
    return true
  }

  @advance(direction, distance)
  is_enough
}

fn Solver.advance(edit self, direction: Direction, distance: F64) {
  for i, change in direction.forces {
    @active[i].force = max(@active[i].force + distance * change, 0.0)
  }

  for j, pull in direction.pulls {
    if pull == 0.0 { continue }
    var sum = Sum { value: @pulled[j], bulk: @pulled[j].abs() }
    sum.add(distance * pull)
    @pulled[j] = sum.cleaned()
  }
}

// Returns how far to pull to make up the miss, and true. If no distance would, it returns one at
// which everything that's pulled is on an edge, and false.
fn Solver.distance_to_mend(self, miss: Sum, pulls: [F64], point: [F64]) -> (F64, Bool) {
  // Each coordinate moves from one distance to another, and mends at a steady rate in between.
  var stretches = List<(Interval, F64)>(), corners: List<F64> = [0.0]
  for j, pull in pulls {
    edge = if pull > 0.0 { @box[j].high } else { @box[j].low }
    if pull == 0.0 or point[j] == edge { continue }
    stretch = Interval { low: (point[j] - @pulled[j]) / pull, high: (edge - @pulled[j]) / pull }
    stretches.push((stretch, pull * pull))
    corners.push(stretch.low)
    if stretch.high.is_finite() { corners.push(stretch.high) }
  }

  corners.sort_by(it => it)
  short = corners.partition_point(corner => mended(stretches, corner) < miss.value)
  from = corners[max(short - 1, 0)]
  left = Sum { value: miss.value - mended(stretches, from), bulk: miss.bulk }
  rate = math.sum_of(stretches, ((it, own)) => if it.low <= from < it.high { own } else { 0.0 })
  if rate > 0.0 { return (from + left.value / rate, true) }

  // Going a little further makes sure that noise leaves none of them short of its edge.
  (from * (1.0 + 8.0 * F64.epsilon()), left.cleaned() <= 0.0)
}

fn mended(stretches: [(Interval, F64)], distance: F64) -> F64 {
  math.sum_of(stretches, ((it, rate)) => rate * (it.nearest(distance) - it.low))
}

// The demands that have these forces can't all be met, and the point is as good as any for their
// blend. So they ask for only a portion of what the blend has got.
fn Solver.give_way(edit self, forces: [F64], portion: F64) {
  point = @point()
  var got = 0.0, asked = 0.0
  for i, force in forces {
    got -= force * shortfall(@demand(i).slopes, point, @demand(i).needed).value
    asked += force * (@demand(i).wanted - @demand(i).needed)
  }

  for i, force in forces {
    if force == 0.0 { continue }
    edit demand = @demands[@active[i].demand]
    if asked > 0.0 {
      share = (demand.wanted - demand.needed) / asked
      demand.wanted = demand.needed + portion * max(got, 0.0) * share
    } else {
      // Even what's needed can't be had.
      demand.needed = min(demand.needed, math.dot(demand.slopes, point))
      demand.wanted = demand.needed
    }
  }
}
