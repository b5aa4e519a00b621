// The tape of one batch, and the sweep that reads it backward.
//
// An entry is for one step, and says in which lanes each operand was live. The slopes that have to
// be stored, and the indexes of loads, are kept for just those lanes.
//
// The sweep rounds exactly as the plain one does.

import cpu/simd512
import ./arithmetic { chained }
import ./bytecode { Register, SlopeSource, Span }
import ./entries { Entry }
import ./kernel { Kernel, Step }
import ./rows { Lane, Lanes, Row, lanes_where, pick, row_size }

const number_size = 8

// A tape that outgrows its first page gets more of this size. The allocator reuses those well,
// whereas large blocks of many sizes each leave memory behind.
pub const page_size = 16 << 10

pub type BatchTape {
  entries: List<u8> = [],
  full_pages: List<List<F64>> = [],
  numbers: List<F64> = [],     // The last page.
  page_room: Int,              // How many numbers that can hold.
  room: Int,                   // Past this size, the tape only counts what it's given.
  pub readonly size: Int = 0,  // In bytes.
  pub deposits: Int = 0,       // The sweep makes one for each use of a live outer number.
}

// `expected_size` is the size of the first page.
pub fn BatchTape.new(room: Int, expected_size: Int) -> BatchTape {
  var tape = BatchTape { room, page_room: 0 }
  if expected_size > 0 {
    tape.add_page(expected_size / number_size + row_size)
    tape.entries.reserve_exact(expected_size / 4)
  }

  tape
}

fn BatchTape.add_page(edit self, count: Int) {
  if not @numbers.is_empty() { @full_pages.push(@numbers.take()) }
  @numbers.reserve_exact(count)
  @page_room = count
}

pub fn BatchTape.is_complete(self) -> Bool { @size <= @room }

// Counts some lanes of a row, and returns whether there's room to store them.
pub inline fn BatchTape.make_room(edit self, lanes: Lanes) -> Bool {
  claim @size == old @size + number_size * lanes.count_ones()

  @size += number_size * lanes.count_ones()
  if lanes == 0 or not @is_complete() { return false }
  if @numbers.size + row_size > @page_room { @add_page(page_size / number_size) }
  true
}

// Stores some lanes of a row, for the entry that's pushed next.
pub inline fn BatchTape.store(edit self, lanes: Lanes, row: Row) {
  if rows.are_first(lanes) {
    size = @numbers.size + lanes.count_ones()
    @numbers.extend(row)
    @numbers.truncate(size)
  } else {
    rows.for_each_run(lanes, (start, end) => @numbers.extend(row[start..end]))
  }
}

// Stores those lanes of a row if there's room, or just one number if they're all the same. Returns
// whether they are.
pub inline fn BatchTape.store_or_share(edit self, lanes: Lanes, row: Row) -> Bool {
  claim old @size <= @size <= old @size + number_size * lanes.count_ones()

  if lanes == 0 { return false }
  first = row[lanes.trailing_zeros()]
  is_shared = first == row[lanes.bit_width() - 1] and lanes & lanes_where(k => row[k] != first) == 0
  if is_shared {
    if @make_room(1) { @numbers.push(first) }
  } else if @make_room(lanes) {
    @store(lanes, row)
  }

  is_shared
}

pub inline fn BatchTape.push(edit self, entry: Entry) {
  require entry.lanes() != 0
  claim old @size <= @size <= old @size + 4 * entry.lanes().count_ones()

  @size += entry.size()
  if @is_complete() { entry.write(edit @entries) }
}

// Frees the spare capacity, if that's most of it.
pub fn BatchTape.trim(edit self) {
  if @numbers.size < @page_room / 4 {
    (@entries, @numbers) = (copy @entries[..], copy @numbers[..])
  }
}

pub fn room_for_deposits(count: Int) -> List<Deposit> {
  var deposits = List<Deposit>()
  deposits.reserve_exact(count)
  deposits
}

// One sweep of a batch serves this many outputs.
pub const outputs = 2

pub type Amounts = [F64; outputs]

// What one step adds to the adjoints of registers outside the loop. It's zero in other lanes.
pub data Deposit { amounts: [Row; outputs], registers: [Register; row_size], lanes: Lanes }

type Sweep {
  adjoints: List<Row>,  // For each slot, a row for each output.
  filled: List<Lanes>,  // For each slot. An adjoint is zero in other lanes, whatever its row holds.
  deposits: List<Deposit>,
  earlier_pages: [List<F64>],
  page: [F64],
  end: Int,                       // Where the page's numbers that haven't been read end.
  spread: Row = [0.0; row_size],  // Numbers from the tape, put back in their lanes.
}

// Takes the adjoints of the totals, and adds the deposits in the order that each pass makes
// them. `registers` is only read for its constants.
pub simd fn BatchTape.sweep(
  self,
  kernel: Kernel,
  registers: [F64],
  totals: [Amounts],
  edit deposits: List<Deposit>,
) {
  simd512.enable()

  var sweep = Sweep {
    adjoints: List.filled(kernel.slot_count * outputs, [0.0; row_size]),
    filled: List.filled(kernel.slot_count, 0),
    deposits: deposits.take(),
    earlier_pages: @full_pages,
    page: @numbers,
    end: @numbers.size,
  }

  for i, total in totals {
    slot = kernel.inputs.size + i
    for output in 0..outputs {
      rows.set(edit sweep.adjoints, slot * outputs + output, total[output])
    }

    sweep.filled[slot] = Lanes.max_value()
  }

  var end = @entries.size
  while end > 0 {
    whole = entries.read_back(@entries, edit end)
    step = kernel.steps[whole.step]
    (lanes, entry) = (whole.lanes(), whole.without_flat_lanes(step.op))
    if lanes & ~sweep.filled[step.out] != 0 { sweep.zero_unfilled(step.out) }
    if step.kind is :load {
      sweep.undo_load(step.out, kernel.tables[step.target].span, lanes)
    } else {
      if entry.right != 0 {
        slope = if entry.is_right_shared {
          sweep.take_number()
        } else {
          fixed_slope(step.op.right, kernel, registers, step)
        }

        sweep.pass_on(kernel, step.out, step.right, entry.right, slope)
      }

      if entry.left != 0 and step.left != step.out {
        slope = if entry.is_left_shared {
          sweep.take_number()
        } else {
          fixed_slope(step.op.left, kernel, registers, step)
        }

        sweep.pass_on(kernel, step.out, step.left, entry.left, slope)
      }
    }

    // What the step overwrote has had no effect yet, unless the step added to it.
    kept = if step.left == step.out { entry.left } else { 0 }
    if step.kind is not :contribute { sweep.filled[step.out] &= ~lanes | kept }
  }

  deposits = take sweep.deposits
}

inline fn Sweep.take_number(edit self) -> F64? {
  @turn_page_if_read()
  @end -= 1
  @page[@end]
}

inline fn Sweep.turn_page_if_read(edit self) {
  if @end > 0 { return }
  last = @earlier_pages.size - 1
  @page = @earlier_pages[last]
  @earlier_pages = @earlier_pages[..last]
  @end = @page.size
}

// Returns none if the slopes are on the tape.
inline fn fixed_slope(source: SlopeSource, kernel: Kernel, registers: [F64], step: Step) -> F64? {
  match source {
    :zero => 0.0
    :one => 1.0
    :minus_one => -1.0
    :constant => registers[kernel.inputs[step.right]]
    :reciprocal => 1.0 / registers[kernel.inputs[step.right]]
    :stored => none
  }
}

// Makes the slot's rows hold its adjoints in every lane.
simd fn Sweep.zero_unfilled(edit self, slot: Int) {
  simd512.enable()

  filled = @filled[slot]
  for row in slot * outputs..(slot + 1) * outputs { keep_only(edit @adjoints, row, filled) }
}

inline fn keep_only(edit adjoints: [Row], row: Int, lanes: Lanes) {
  require 0 <= row < adjoints.size

  rows.fill(edit adjoints, row, row, row, (k, x, _) => pick(lanes, k, x, 0.0))
}

// Adds the adjoints of the slot `from`, times the slopes, to those of the operand.
inline fn Sweep.pass_on(
  edit self,
  kernel: Kernel,
  from: Int,
  operand: Int,
  lanes: Lanes,
  fixed: F64?,
) {
  filled = @filled[operand]
  if fixed is some(slope) and slope.is_finite() and slope != 0.0 {
    // With such a slope, zero needs no rule of its own.
    accumulate(edit @adjoints, from, operand, lanes, filled, (_, adjoint) => adjoint * slope)
  } else {
    if fixed is some(slope) { @spread.fill(slope) }
    is_in_place = fixed is none and @step_back(lanes)
    slopes = if is_in_place { @page[@end..][..row_size] } else { @spread[..] }
    accumulate_by(edit @adjoints, from, operand, lanes, filled, slopes)
  }

  // Every pass has the same input, so its adjoints are handed over to be added up in order.
  if operand < kernel.inputs.size {
    @deposit(operand, lanes)
    @deposits[@deposits.size - 1].registers = [kernel.inputs[operand]; row_size]
  } else {
    @filled[operand] = filled | lanes
  }
}

// Steps back over some lanes' numbers. Returns true if they can be read in place, as a row that
// starts at `end`, and otherwise puts them in those lanes of `spread`.
inline fn Sweep.step_back(edit self, lanes: Lanes) -> Bool {
  @turn_page_if_read()
  @end -= lanes.count_ones()
  if rows.are_first(lanes) and @end + row_size <= @page.size { return true }

  var at = @end
  rows.for_each_run(lanes, (start, stop) => {
    @spread[start..stop].copy_from(@page[at..at + (stop - start)])
    at += stop - start
  })

  false
}

inline fn accumulate_by(
  edit adjoints: [Row],
  from: Int,
  to: Int,
  lanes: Lanes,
  filled: Lanes,
  slopes: [F64],
) {
  require slopes.size == row_size

  accumulate(edit adjoints, from, to, lanes, filled, (k, adjoint) => chained(adjoint, slopes[k]))
}

inline fn accumulate(
  edit adjoints: [Row],
  from: Int,
  to: Int,
  lanes: Lanes,
  filled: Lanes,
  term: fn(Lane, F64) -> F64,
) {
  accumulate_row(edit adjoints, from * outputs, to * outputs, lanes, filled, term)
  accumulate_row(edit adjoints, from * outputs + 1, to * outputs + 1, lanes, filled, term)
}

inline fn accumulate_row(
  edit adjoints: [Row],
  from: Int,
  to: Int,
  lanes: Lanes,
  filled: Lanes,
  term: fn(Lane, F64) -> F64,
) {
  require 0 <= from < adjoints.size, 0 <= to < adjoints.size

  if filled == 0 {
    rows.fill(edit adjoints, to, to, from, (k, _, adjoint) => term(k, adjoint))
  } else if filled == lanes {
    rows.fill(edit adjoints, to, to, from, (k, sum, adjoint) => sum + term(k, adjoint))
  } else {
    rows.fill(
      edit adjoints,
      to,
      to,
      from,
      (k, sum, adjoint) => pick(filled, k, sum, 0.0) + pick(lanes, k, term(k, adjoint), 0.0),
    )
  }
}

simd fn Sweep.undo_load(edit self, slot: Int, span: Span, lanes: Lanes) {
  simd512.enable()

  @deposit(slot, lanes)
  is_in_place = @step_back(lanes)
  indexes = if is_in_place { @page[@end..][..row_size] } else { @spread[..] }
  find_elements(span, indexes, edit @deposits[@deposits.size - 1].registers)
}

// The other lanes may hold anything. They deposit zero, so any element will do for them.
inline fn find_elements(span: Span, indexes: [F64], edit elements: [Register; row_size]) {
  require indexes.size == row_size, span.size > 0, Int(span.start) + span.size <= u32.max_value()

  for k in 0..row_size {
    elements[k] = span.start + u32(indexes[k].to_int_clamped(0, span.size - 1))
  }
}

// Adds a deposit of the slot's adjoints, whose registers are still to be filled in.
simd fn Sweep.deposit(edit self, slot: Int, lanes: Lanes) {
  simd512.enable()

  for row in slot * outputs..(slot + 1) * outputs { keep_only(edit @adjoints, row, lanes) }
  amounts = [@adjoints[slot * outputs], @adjoints[slot * outputs + 1]]
  @deposits.push(Deposit { amounts, registers: [0; row_size], lanes })
}
