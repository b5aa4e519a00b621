// Rows of numbers, each of which holds one value for every pass in a batch.

import masks
import cpu/simd
import cpu/simd512
import ./arithmetic
import ./bytecode { Op }

pub const row_size = 64

// A lane is a position in a row, and so one pass.
pub type Row = [F64; row_size]
pub type Lane = Int where 0 <= it < row_size

// A set of lanes, with a bit for each.
pub type Lanes = u64

// A row is worked on in chunks, each of which fills one of the widest vectors.
pub const chunk_size = 8
const chunk_count = row_size / chunk_size

pub inline fn lanes_where(holds: fn(Lane) -> Bool) -> Lanes { masks.bitmask_x64(k => holds(k)) }
pub inline fn has_lane(lanes: Lanes, lane: Lane) -> Bool { lanes & (u64(1) << lane) != 0 }

pub inline fn first_lanes(count: Int) -> Lanes {
  require 1 <= count <= row_size

  u64.max_value() >> (row_size - count)
}

// Whether the lanes are the first few, with no gaps.
pub inline fn are_first(lanes: Lanes) -> Bool { lanes & (lanes +% 1) == 0 }

// Puts the same number in every lane of a row.
pub inline fn set(edit rows: [Row], out: Int, number: F64) {
  fill(edit rows, out, (_, _) => number)
}

// Sets each lane of a row to `f` of that lane. `f` may read that lane of any row, even this one.
pub inline fn fill(edit rows: [Row], out: Int, f: fn([Row], Lane) -> F64) {
  require 0 <= out < rows.size

  for chunk in 0..chunk_count { fill_chunk(edit rows, out, chunk, f) }
}

// Does the same for slow work, and skips the chunks that have none of the lanes.
inline fn fill_some(edit rows: [Row], out: Int, lanes: Lanes, f: fn([Row], Lane) -> F64) {
  require 0 <= out < rows.size

  for chunk in 0..chunk_count {
    if (lanes >> (chunk * chunk_size)) & 0xff != 0 { fill_chunk(edit rows, out, chunk, f) }
  }
}

inline fn fill_chunk(edit rows: [Row], out: Int, chunk: Int, f: fn([Row], Lane) -> F64) {
  require 0 <= out < rows.size, 0 <= chunk < chunk_count

  var values = [0.0; chunk_size]
  for k in 0..chunk_size { values[k] = f(rows, chunk * chunk_size + k) }
  for k in 0..chunk_size { rows[out][chunk * chunk_size + k] = values[k] }
}

// Sets the row `out` to `left op right` in the given lanes. Its other lanes may get anything.
pub inline fn compute(op: Op, edit rows: [Row], out: Int, left: Int, right: Int, lanes: Lanes) {
  require 0 <= out < rows.size, 0 <= left < rows.size, 0 <= right < rows.size

  // Each arm passes its op as a literal, so that it's compiled to a loop of its own.
  match op {
    :move => compute_all(:move, edit rows, out, left, right)
    :add => compute_all(:add, edit rows, out, left, right)
    :subtract => compute_all(:subtract, edit rows, out, left, right)
    :multiply | :scale => compute_all(:multiply, edit rows, out, left, right)
    :negate => compute_all(:negate, edit rows, out, left, right)
    :min => compute_all(:min, edit rows, out, left, right)
    :max => compute_all(:max, edit rows, out, left, right)
    :abs => compute_all(:abs, edit rows, out, left, right)
    :floor => compute_all(:floor, edit rows, out, left, right)
    :divide | :shrink => fill_some(edit rows, out, lanes, (all, k) => all[left][k] / all[right][k])
    :sqrt => fill_some(edit rows, out, lanes, (all, k) => all[left][k].sqrt())
    else => rows[out] = compute_slowly(op, rows[left], rows[right], lanes)
  }
}

inline fn compute_all(op: Op, edit rows: [Row], out: Int, left: Int, right: Int) {
  require 0 <= out < rows.size, 0 <= left < rows.size, 0 <= right < rows.size

  fill(edit rows, out, (all, k) => arithmetic.compute(op, all[left][k], all[right][k]))
}

simd fn compute_slowly(op: Op, x: Row, y: Row, lanes: Lanes) -> Row {
  simd512.enable()
  simd.enable_gathers()

  match op {
    :power => row_sharing(x, lanes, (base, k) => base.pow(y[k]))
    :exp => row_of(lanes, k => arithmetic.compute(:exp, x[k], x[k]))
    :ln => row_of(lanes, k => arithmetic.compute(:ln, x[k], x[k]))
    :atan => row_of(lanes, k => arithmetic.compute(:atan, x[k], x[k]))
    else => row_of_each(lanes, k => arithmetic.compute(op, x[k], y[k]))
  }
}

// Returns a row that has `f` of each of the lanes. It may call `f` for other lanes too.
pub inline fn row_of(lanes: Lanes, f: fn(Lane) -> F64) -> Row {
  var row = [0.0; row_size]
  for k in start_of(lanes)..end_of(lanes) { row[k] = f(k) }
  row
}

// Does the same one lane at a time, for a function that vectors can't speed up.
pub inline fn row_of_each(lanes: Lanes, f: fn(Lane) -> F64) -> Row {
  var row = [0.0; row_size], rest = lanes
  while rest != 0 {
    row[rest.trailing_zeros()] = f(rest.trailing_zeros())
    rest &= rest - 1
  }

  row
}

// Does the same for a function of `x`, where neighboring passes often have the same `x`. The last
// lanes that do get a loop of their own, so that work on `x` alone, such as its logarithm, is done
// once.
pub inline fn row_sharing(x: Row, lanes: Lanes, f: fn(F64, Lane) -> F64) -> Row {
  common = x[lanes.bit_width() - 1]
  others = if common == 0.0 { lanes } else { lanes & lanes_where(k => x[k] != common) }  // 0 or -0?
  var row = [0.0; row_size]
  for k in start_of(lanes)..end_of(others) { row[k] = f(x[k], k) }
  for k in max(start_of(lanes), end_of(others))..end_of(lanes) { row[k] = f(common, k) }
  row
}

// These two give the bounds of the chunks that have the lanes.
inline fn start_of(lanes: Lanes) -> Int { lanes.trailing_zeros() / chunk_size * chunk_size }
inline fn end_of(lanes: Lanes) -> Int { row_size - lanes.leading_zeros() / chunk_size * chunk_size }

// Calls `visit` with the start and the end of each run of neighboring lanes, in order.
pub inline fn for_each_run(lanes: Lanes, visit: fn(Int, Int)) {
  var rest = lanes
  while rest != 0 {
    carried = rest +% (rest & (0 -% rest))
    visit(rest.trailing_zeros(), carried.trailing_zeros())
    rest &= carried
  }
}

// Changes a variable's row in the given lanes, and leaves its other lanes alone.
pub inline fn update(op: Op, edit rows: [Row], out: Int, right: Int, lanes: Lanes) {
  require 0 <= out < rows.size, 0 <= right < rows.size

  if op is :add {
    fill(edit rows, out, (all, k) => pick(lanes, k, all[out][k] + all[right][k], all[out][k]))
  } else {
    fill(edit rows, out, (all, k) => pick(lanes, k, all[right][k], all[out][k]))
  }
}

pub inline fn pick(lanes: Lanes, lane: Lane, inside: F64, outside: F64) -> F64 {
  chunk = lanes >> (lane & ~7)
  if chunk & (u64(1) << (lane & 7)) != 0 { inside } else { outside }
}

// Returns those of the lanes in which a comparison holds, or none if one of them has a NaN.
pub inline fn compare(op: Op, x: Row, y: Row, lanes: Lanes) -> Lanes? {
  (at_most, at_least) = (lanes_where(k => x[k] <= y[k]), lanes_where(k => x[k] >= y[k]))
  if lanes & ~(at_most | at_least) != 0 { return none }
  lanes & match op {
    :unless_at_most => at_most
    :unless_equal => at_most & at_least
    else => ~at_least
  }
}
