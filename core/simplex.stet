// Goes straight to the worst conflict among many demands, by the dual simplex method. By itself,
// the solver may meet hundreds of them, each a little worse than the last, and start again after
// each.
//
// It looks for the largest share of the way from `needed` to `wanted` that every demand can have at
// once. Noise builds up in its table, so it only says where the solver should look. A poor
// answer costs time, but no demand gives way unless the solver finds a conflict there itself.

part of projection

// A number in the table that's this much smaller than its terms is taken for noise.
const table_noise = 1e-11

// How much greater than the point's size a conflict's forces start. With too little, the solver has
// to climb the rest of the way, and with too much, their noise would shift the center.
const firmness = 1e6

// One or two are usual.
const exchanges_per_demand = 5

// The variables are the coordinates, the share, the number 1, and then what each demand has to
// spare. Those that are `solved` are worked out from those that are `given`.
type Table {
  bounds: List<Interval>,  // By variable.
  given: List<Int>,
  values: List<F64>,  // For each given variable.
  solved: List<Int>,
  rows: List<List<F64>>,  // For each solved variable, its slopes against the given ones.
  gains: List<F64>,       // The share's slopes.
}

// Making an axis costs about as much as an exchange in the table, of which a look ahead usually
// takes one or two for each demand. By this many for each, a look that finds nothing adds little
// time.
const axes_per_demand = 4

// A small problem is over within this many, and is better left to the solver, which has less noise.
const axes_for_any_problem = 1000

// Whether the solver has done several times the work that it would take to look ahead.
fn Solver.is_slow(self) -> Bool {
  @axes_made > axes_for_any_problem + axes_per_demand * @demands.size
}

// If the demands conflict, starts again with those of the worst conflict pulling already.
fn Solver.look_ahead(edit self) {
  @axes_made = 0
  (size, point) = (@box.size, @point())
  var table = Table(@box, @demands, point)
  for _ in 0..exchanges_per_demand * @demands.size {
    (row, miss) = table.worst_miss() else break
    if not table.mend(row, miss) { break }
  }

  if table.given.has(size) { return }  // The share is still 1.

  strength = firmness * (length(point) + length(@center)) / length(table.gains)
  var found = List<Active>()
  for k, variable in table.given {
    force = -strength * table.gains[k]
    if variable >= size + 2 and force > 0.0 {
      found.push(Active { demand: variable - size - 2, force })
    }
  }

  if not found.sum(it => it.force).is_finite() { return }
  @head_start = found
  @restart()
}

fn Table.new(box: [Interval], demands: [Demand], point: [F64]) -> Table {
  share = Interval { low: -F64.infinity(), high: 1.0 }
  one = Interval { low: 1.0, high: 1.0 }
  spare = Interval { low: 0.0, high: F64.infinity() }
  Table {
    bounds: box + [share, one] + List.filled(demands.size, spare),
    given: List.filled_by(box.size + 2, k => k),
    values: point + [1.0, 1.0],
    solved: List.filled_by(demands.size, i => box.size + 2 + i),
    rows: demands.map(it => it.slopes + [it.needed - it.wanted, -it.needed]),
    gains: List.filled(box.size, 0.0) + [1.0, 0.0],
  }
}

// Returns the row whose variable is furthest out of bounds, and how far that has to move.
fn Table.worst_miss(self) -> (Int, F64)? {
  var worst: (Int, F64)? = none, most = 0.0
  for i, row in @rows {
    sum = dot(row, @values)
    miss = @bounds[@solved[i]].nearest(sum.value) - sum.value
    if miss.abs() > max(most, table_noise * sum.bulk) { (worst, most) = ((i, miss), miss.abs()) }
  }

  worst
}

// Sends given variables to their bounds, starting with those that cost the share least, until one
// can make up the rest of the miss. Returns false if none can.
fn Table.mend(edit self, row: Int, miss: F64) -> Bool {
  slopes = @rows[row]
  var columns = List.filled_by(slopes.size, k => k).filter(k => slopes[k] != 0.0)
  columns.sort_by(k => ((@gains[k] / slopes[k]).abs(), -slopes[k].abs()))

  var left = miss.abs()
  for k in columns {
    bounds = @bounds[@given[k]]
    edge = if (slopes[k] > 0.0) == (miss > 0.0) { bounds.high } else { bounds.low }
    most = (slopes[k] * (edge - @values[k])).abs()
    if most >= left {
      own = @bounds[@solved[row]]
      @values[k] = if miss > 0.0 { own.low } else { own.high }
      @exchange(row, k)
      return true
    }

    @values[k] = edge
    left -= most
  }

  false
}

// Solves a row for one of the given variables, which changes places with the row's own.
fn Table.exchange(edit self, row: Int, column: Int) {
  pivot = @rows[row][column]
  var turned = @rows[row].map(it => -it / pivot)
  turned[column] = 1.0 / pivot
  for edit it in @rows { substitute(edit it, column, turned) }
  substitute(edit @gains, column, turned)
  @rows[row] = turned
  swap(edit @solved[row], edit @given[column])
}

simd fn substitute(edit row: [F64], column: Int, turned: [F64]) {
  require turned.size == row.size

  factor = replace(edit row[column], 0.0)
  if factor == 0.0 { return }
  for k in 0..row.size {
    sum = row[k] + factor * turned[k]
    row[k] = if sum.abs() <= table_noise * row[k].abs() { 0.0 } else { sum }
  }
}
