// The tape of one batch, and the sweep that reads it backward.
//
// An entry is for one step, and says in which lanes each operand was live. The slopes that have to
// be stored, and the indexes of loads, are kept for just those lanes.
//
// The sweep rounds exactly as the plain one does, as long as every number in it is finite. It has
// no rule for zero times infinity, so any that isn't finite spreads to a deposit, and is seen
// there.

import cpu/simd512
import ./bytecode { Op, Register, SlopeSource }
import ./kernel { Kernel, Step }
import ./rows { Lanes, Row, pick, row_size }

data Entry { left: Lanes, right: Lanes, step: Int }

const entry_size = 24
const number_size = 8

pub type BatchTape {
  entries: List<Entry> = [],
  numbers: List<F64> = [],
  room: Int,                   // Past this size, the tape only counts what it's given.
  pub readonly size: Int = 0,  // In bytes.
}

pub fn BatchTape.new(room: Int) -> BatchTape { BatchTape { room } }
pub fn BatchTape.is_complete(self) -> Bool { @size <= @room }

// Stores some lanes of a row, for the entry that's pushed next.
pub inline fn BatchTape.store(edit self, lanes: Lanes, row: fn() -> Row) {
  @size += number_size * lanes.count_ones()
  if lanes == 0 or not @is_complete() { return }
  numbers = row()
  rows.for_each_run(lanes, (start, end) => @numbers.extend(numbers[start..end]))
}

pub inline fn BatchTape.push(edit self, step: Int, left: Lanes, right: Lanes) {
  @size += entry_size
  if @is_complete() { @entries.push(Entry { left, right, step }) }
}

// One sweep of a batch serves this many outputs.
pub const outputs = 2

pub type Amounts = [F64; outputs]

// What one step adds to the adjoints of registers outside the loop. It's zero in other lanes.
pub data Deposit { amounts: [Amounts; row_size], registers: [Register; row_size], lanes: Lanes }

// Takes the adjoints of the totals, and returns the deposits in the order that each pass makes
// them. `registers` is only read for its constants.
pub simd fn BatchTape.sweep(
  self,
  kernel: Kernel,
  registers: [F64],
  totals: [Amounts],
) -> List<Deposit> {
  simd512.enable()

  var sweep = Sweep(kernel, totals), end = @numbers.size, slopes = [0.0; row_size]
  for entry in reverse @entries {
    step = kernel.steps[entry.step]
    lanes = entry.left | entry.right
    sweep.zero_unfilled(step.out, lanes)
    if step.kind is :load {
      end = unpack(@numbers, end, lanes, edit slopes)
      start = kernel.tables[step.target].span.start
      sweep.deposit(step.out, lanes, _ => 1.0, k => start + element(slopes[k], lanes, k))
    }

    for (operand, live, source) in [
      (step.right, entry.right, step.op.right),
      (step.left, entry.left, step.op.left),
    ] {
      if live == 0 or operand == step.out or step.kind is :load { continue }
      if source is :stored {
        end = unpack(@numbers, end, live, edit slopes)
        sweep.pass_on(kernel, step.out, operand, live, k => slopes[k])
      } else {
        slope = fixed_slope(source, kernel, registers, step)
        sweep.pass_on(kernel, step.out, operand, live, _ => slope)
      }
    }

    // What the step overwrote has had no effect yet, unless the step added to it.
    kept = if step.left == step.out { entry.left } else { 0 }
    if step.kind is not :contribute { sweep.filled[step.out] &= ~lanes | kept }
  }

  take sweep.deposits
}

inline fn element(index: F64, lanes: Lanes, lane: rows.Lane) -> u32 {
  u32(pick(lanes, lane, index, 0.0).to_int_clamped(0, u32.max_value()))
}

inline fn fixed_slope(source: SlopeSource, kernel: Kernel, registers: [F64], step: Step) -> F64 {
  match source {
    :one => 1.0
    :minus_one => -1.0
    :constant => registers[kernel.inputs[step.right]]
    :reciprocal => 1.0 / registers[kernel.inputs[step.right]]
    :zero | :stored => panic("these have no fixed slope")
  }
}

// Spreads the numbers before `end` over the lanes, and returns where they start.
inline fn unpack(numbers: [F64], end: Int, lanes: Lanes, edit row: Row) -> Int {
  start = end - lanes.count_ones()
  var at = start
  rows.for_each_run(lanes, (from, to) => {
    row[from..to].copy_from(numbers[at..at + (to - from)])
    at += to - from
  })

  start
}

type Sweep {
  adjoints: List<Row>,  // For each slot, a row for each output.
  filled: List<Lanes>,  // For each slot. An adjoint is zero in other lanes, whatever its row holds.
  deposits: List<Deposit> = [],
}

inline fn Sweep.new(kernel: Kernel, totals: [Amounts]) -> Sweep {
  var adjoints = List.filled(kernel.slot_count * outputs, [0.0; row_size])
  var filled = List<Lanes>.filled(kernel.slot_count, 0)
  for i, total in totals {
    slot = kernel.inputs.size + i
    for output in 0..outputs {
      adjoints[slot * outputs + output] = [total[output]; row_size]
    }

    filled[slot] = Lanes.max_value()
  }

  Sweep { adjoints, filled }
}

// Makes the slot's rows hold its adjoints in all of these lanes.
inline fn Sweep.zero_unfilled(edit self, slot: Int, lanes: Lanes) {
  filled = @filled[slot]
  if lanes & ~filled == 0 { return }
  for row in slot * outputs..(slot + 1) * outputs {
    rows.fill(edit @adjoints, row, (all, k) => pick(filled, k, all[row][k], 0.0))
  }
}

// Adds the result's adjoints, times the slopes, to the operand's.
inline fn Sweep.pass_on(
  edit self,
  kernel: Kernel,
  result_slot: Int,
  operand: Int,
  lanes: Lanes,
  slope: fn(rows.Lane) -> F64,
) {
  if operand < kernel.inputs.size {
    register = kernel.inputs[operand]
    @deposit(result_slot, lanes, slope, _ => register)
    return
  }

  filled = @filled[operand]
  @filled[operand] = filled | lanes
  for output in 0..outputs {
    (from, to) = (result_slot * outputs + output, operand * outputs + output)
    accumulate(edit @adjoints, from, to, lanes, filled, slope)
  }
}

inline fn accumulate(
  edit adjoints: [Row],
  from: Int,
  to: Int,
  lanes: Lanes,
  filled: Lanes,
  slope: fn(rows.Lane) -> F64,
) {
  require 0 <= from < adjoints.size, 0 <= to < adjoints.size

  if filled == 0 {
    rows.fill(edit adjoints, to, (all, k) => all[from][k] * slope(k))
  } else if filled == lanes {
    rows.fill(edit adjoints, to, (all, k) => all[to][k] + all[from][k] * slope(k))
  } else {
    rows.fill(
      edit adjoints,
      to,
      (all, k) => pick(filled, k, all[to][k], 0.0) + pick(lanes, k, all[from][k] * slope(k), 0.0),
    )
  }
}

inline fn Sweep.deposit(
  edit self,
  slot: Int,
  lanes: Lanes,
  slope: fn(rows.Lane) -> F64,
  register: fn(rows.Lane) -> Register,
) {
  var made = Deposit { amounts: [[0.0; outputs]; row_size], registers: [0; row_size], lanes }
  (first, second) = (@adjoints[slot * outputs], @adjoints[slot * outputs + 1])
  for k in 0..row_size {
    made.amounts[k] = [
      pick(lanes, k, first[k] * slope(k), 0.0),
      pick(lanes, k, second[k] * slope(k), 0.0),
    ]
  }

  for k in 0..row_size { made.registers[k] = register(k) }
  @deposits.push(made)
}
