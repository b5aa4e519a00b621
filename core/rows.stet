// Rows of numbers, each of which holds one value for every pass in a batch.

import masks
import cpu/simd
import cpu/simd512
import ./arithmetic
import ./bytecode { Op }
import ./meaning { is_true }

pub const row_size = 64

// A lane is a position in a row, and so one pass.
pub type Row = [F64; row_size]
pub type Lane = Int where 0 <= it < row_size

// A set of lanes, with a bit for each.
pub type Lanes = u64

// A row is worked on in chunks, each of which fills one of the widest vectors.
pub const chunk_size = 8
const chunk_count = row_size / chunk_size

// The row that has `f` of each lane.
pub spec fn row_by(f: fn(Int) -> F64) -> Row {
  claim every k in 0..row_size { identical(result[k], f(k)) }

  var row = [0.0; row_size]
  for k in 0..row_size {
    invariant every j in 0..k { identical(row[j], f(j)) }

    row[k] = f(k)
  }

  row
}

// In each of the lanes, this is what the plain machine computes.
pub spec fn computed(op: Op, x: Row, y: Row, lanes: Lanes) -> Row {
  opaque

  row_by(k => masked(op, x, y, if is_cheap(op) { Lanes.max_value() } else { lanes }, k))
}

spec fn masked(op: Op, x: Row, y: Row, lanes: Lanes, k: Int) -> F64 {
  if has_bit(lanes, k) { arithmetic.value_of(op, x[k], y[k]) } else { 0.0 }
}

// These are done in every lane, since that costs less than choosing.
spec fn is_cheap(op: Op) -> Bool {
  op is :move | :add | :subtract | :multiply | :scale | :negate | :min | :max | :abs | :floor
}

pub spec fn updated(op: Op, before: Row, y: Row, lanes: Lanes) -> Row {
  row_by(k => if not has_bit(lanes, k) {
    before[k]
  } else if op is :add {
    before[k] + y[k]
  } else {
    y[k]
  })
}

pub inline fn lanes_where(holds: fn(Lane) -> Bool) -> Lanes { masks.bitmask_x64(k => holds(k)) }
pub inline fn has_lane(lanes: Lanes, lane: Lane) -> Bool { lanes & (u64(1) << lane) != 0 }

pub inline fn first_lanes(count: Int) -> Lanes {
  require 1 <= count <= row_size

  u64.max_value() >> (row_size - count)
}

// Whether the lanes are the first few, with no gaps.
pub inline fn are_first(lanes: Lanes) -> Bool { lanes & (lanes +% 1) == 0 }

// Puts the same number in every lane of a row.
pub inline fn set(edit rows: [Row], out: Int, number: F64) {
  claim identical(rows, (old rows).with_item_at(out, [number; row_size]))

  fill(edit rows, out, out, out, (_, _, _) => number)
}

// Sets each lane of the row `out` to `f` of that lane, and of what the rows `left` and `right` have
// there. Either may be `out` itself.
pub inline fn fill(
  edit rows: [Row],
  out: Int,
  left: Int,
  right: Int,
  f: fn(Lane, F64, F64) -> F64,
) {
  require 0 <= out < rows.size, 0 <= left < rows.size, 0 <= right < rows.size

  for chunk in 0..chunk_count {
    invariant only_changes(old rows, rows, out)
    invariant every k in 0..row_size {
      identical(
        rows[out][k],
        if k < chunk * chunk_size {
          f(k, old rows[left][k], old rows[right][k])
        } else {
          old rows[out][k]
        },
      )
    }

    fill_chunk(edit rows, out, left, right, chunk, f)
  }
}

// Sets the row `out` to `left op right` for slow work, in just some lanes. The others get zero.
inline fn compute_some(op: Op, edit rows: [Row], out: Int, left: Int, right: Int, lanes: Lanes) {
  require 0 <= out < rows.size, 0 <= left < rows.size, 0 <= right < rows.size
  claim only_changes(old rows, rows, out)
  claim every k in 0..row_size {
    identical(rows[out][k], masked(op, old rows[left], old rows[right], lanes, k))
  }

  for chunk in 0..chunk_count {
    invariant only_changes(old rows, rows, out)
    invariant every k in 0..row_size {
      identical(
        rows[out][k],
        if k < chunk * chunk_size {
          masked(op, old rows[left], old rows[right], lanes, k)
        } else {
          old rows[out][k]
        },
      )
    }

    if (lanes >> (chunk * chunk_size)) & 0xff != 0 {
      fill_chunk(
        edit rows,
        out,
        left,
        right,
        chunk,
        (k, x, y) => pick(lanes, k, arithmetic.compute(op, x, y), 0.0),
      )
    } else {
      fill_chunk(edit rows, out, left, right, chunk, (_, _, _) => 0.0)
    }
  }
}

inline fn fill_chunk(
  edit rows: [Row],
  out: Int,
  left: Int,
  right: Int,
  chunk: Int,
  f: fn(Lane, F64, F64) -> F64,
) {
  require 0 <= out < rows.size, 0 <= left < rows.size, 0 <= right < rows.size
  require 0 <= chunk < chunk_count

  first = chunk * chunk_size
  var values = [0.0; chunk_size]
  for k in 0..chunk_size {
    invariant every j in 0..k {
      identical(values[j], f(first + j, rows[left][first + j], rows[right][first + j]))
    }

    values[k] = f(first + k, rows[left][first + k], rows[right][first + k])
  }

  for k in 0..chunk_size {
    invariant every j in 0..row_size {
      identical(
        rows[out][j],
        if first <= j < first + k { values[j - first] } else { old rows[out][j] },
      )
    }

    rows[out][first + k] = values[k]
  }
}

spec fn only_changes(before: [Row], after: [Row], out: Int) -> Bool {
  after.size == before.size
    and every i in 0..after.size { i == out or identical(after[i], before[i]) }
}

// Sets the row `out` to `left op right` in the given lanes. What its other lanes get doesn't depend
// on what the row held.
pub inline fn compute(op: Op, edit rows: [Row], out: Int, left: Int, right: Int, lanes: Lanes) {
  require 0 <= out < rows.size, 0 <= left < rows.size, 0 <= right < rows.size
  claim identical(
    rows,
    (old rows).with_item_at(out, computed(op, old rows[left], old rows[right], lanes)),
  )

  // Each arm passes its op as a literal, so that it's compiled to a loop of its own.
  match op {
    :move => compute_all(:move, edit rows, out, left, right)
    :add => compute_all(:add, edit rows, out, left, right)
    :subtract => compute_all(:subtract, edit rows, out, left, right)
    :multiply | :scale => compute_all(:multiply, edit rows, out, left, right)
    :negate => compute_all(:negate, edit rows, out, left, right)
    :min => compute_all(:min, edit rows, out, left, right)
    :max => compute_all(:max, edit rows, out, left, right)
    :abs => compute_all(:abs, edit rows, out, left, right)
    :floor => compute_all(:floor, edit rows, out, left, right)
    :divide | :shrink => compute_some(:divide, edit rows, out, left, right, lanes)
    :sqrt => compute_some(:sqrt, edit rows, out, left, right, lanes)
    else => {
      row = compute_slowly(op, rows[left], rows[right], lanes)
      fill(edit rows, out, out, out, (k, _, _) => pick(lanes, k, row[k], 0.0))
    }
  }
}

inline fn compute_all(op: Op, edit rows: [Row], out: Int, left: Int, right: Int) {
  require 0 <= out < rows.size, 0 <= left < rows.size, 0 <= right < rows.size
  claim only_changes(old rows, rows, out)
  claim every k in 0..row_size {
    identical(rows[out][k], arithmetic.value_of(op, old rows[left][k], old rows[right][k]))
  }

  fill(edit rows, out, left, right, (_, x, y) => arithmetic.compute(op, x, y))
}

simd fn compute_slowly(op: Op, x: Row, y: Row, lanes: Lanes) -> Row {
  claim every k in 0..row_size {
    if has_bit(lanes, k) { identical(result[k], arithmetic.value_of(op, x[k], y[k])) }
  }

  simd512.enable()
  simd.enable_gathers()

  match op {
    :power => row_sharing(x, lanes, (base, k) => base.pow(y[k]))
    :exp => row_of(lanes, k => arithmetic.compute(:exp, x[k], x[k]))
    :ln => row_of(lanes, k => arithmetic.compute(:ln, x[k], x[k]))
    :atan => row_of(lanes, k => arithmetic.compute(:atan, x[k], x[k]))
    else => row_of_each(lanes, k => arithmetic.compute(op, x[k], y[k]))
  }
}

// Returns a row that has `f` of each of the lanes. It may call `f` for other lanes too.
pub inline fn row_of(lanes: Lanes, f: fn(Lane) -> F64) -> Row {
  var row = [0.0; row_size]
  for k in start_of(lanes)..end_of(lanes) { row[k] = f(k) }
  row
}

// Does the same one lane at a time, for a function that vectors can't speed up.
pub inline fn row_of_each(lanes: Lanes, f: fn(Lane) -> F64) -> Row {
  var row = [0.0; row_size], rest = lanes
  while rest != 0 {
    row[rest.trailing_zeros()] = f(rest.trailing_zeros())
    rest &= rest - 1
  }

  row
}

// Does the same for a function of `x`, where neighboring passes often have the same `x`. The last
// lanes that do get a loop of their own, so that work on `x` alone, such as its logarithm, is done
// once.
pub inline fn row_sharing(x: Row, lanes: Lanes, f: fn(F64, Lane) -> F64) -> Row {
  common = x[lanes.bit_width() - 1]
  others = if common == 0.0 { lanes } else { lanes & lanes_where(k => x[k] != common) }  // 0 or -0?
  var row = [0.0; row_size]
  for k in start_of(lanes)..end_of(others) { row[k] = f(x[k], k) }
  for k in max(start_of(lanes), end_of(others))..end_of(lanes) { row[k] = f(common, k) }
  row
}

// These two give the bounds of the chunks that have the lanes.
inline fn start_of(lanes: Lanes) -> Int { lanes.trailing_zeros() / chunk_size * chunk_size }
inline fn end_of(lanes: Lanes) -> Int { row_size - lanes.leading_zeros() / chunk_size * chunk_size }

// Calls `visit` with the start and the end of each run of neighboring lanes, in order.
pub inline fn for_each_run(lanes: Lanes, visit: fn(Int, Int)) {
  var rest = lanes
  while rest != 0 {
    carried = rest +% (rest & (0 -% rest))
    visit(rest.trailing_zeros(), carried.trailing_zeros())
    rest &= carried
  }
}

// Changes a variable's row in the given lanes, and leaves its other lanes alone.
pub inline fn update(op: Op, edit rows: [Row], out: Int, right: Int, lanes: Lanes) {
  require 0 <= out < rows.size, 0 <= right < rows.size
  claim identical(
    rows,
    (old rows).with_item_at(out, updated(op, old rows[out], old rows[right], lanes)),
  )

  if op is :add {
    fill(edit rows, out, out, right, (k, before, y) => pick(lanes, k, before + y, before))
  } else {
    fill(edit rows, out, out, right, (k, before, y) => pick(lanes, k, y, before))
  }
}

pub inline fn pick(lanes: Lanes, lane: Lane, inside: F64, outside: F64) -> F64 {
  claim identical(result, if has_bit(lanes, lane) { inside } else { outside })

  chunk = lanes >> (lane & ~7)
  if chunk & (u64(1) << (lane & 7)) != 0 { inside } else { outside }
}

// Returns those of the lanes in which a comparison holds, or none if one of them has a NaN.
pub inline fn compare(op: Op, x: Row, y: Row, lanes: Lanes) -> Lanes? {
  claim if result is some(holding) {
    every k in 0..row_size {
      has_bit(holding, k) == (has_bit(lanes, k) and is_true(op, x[k], y[k]))
        and not (has_bit(lanes, k) and (x[k].is_nan() or y[k].is_nan()))
    }
  }

  (at_most, at_least) = (lanes_where(k => x[k] <= y[k]), lanes_where(k => x[k] >= y[k]))
  if lanes & ~(at_most | at_least) != 0 { return none }
  lanes & match op {
    :unless_at_most => at_most
    :unless_equal => at_most & at_least
    else => ~at_least
  }
}
