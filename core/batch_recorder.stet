// Runs a batch, and does for each of its passes what the plain recorder would.

import cpu/simd
import cpu/simd512
import ./arithmetic { is_tie, left_slope, operands_taken, right_slope }
import ./batch { Batch, GaveUp, Passes, Term }
import ./batch_tape { BatchTape }
import ./bytecode { Op }
import ./kernel { Kernel, Step }
import ./rows { Lanes, Row, lanes_where, row_of }

// The sweep needs a deposit for each use of a live number from outside the loop.
const max_deposits = 1 << 10

// The ties at one instruction. The first was in `lane`, after the batch had noted `turn` others.
pub data Tie { value: F64, count: Int, lane: Int, turn: Int }

pub data Recording {
  terms: List<Term> = [],
  live_terms: List<Lanes> = [],  // For each term, the lanes in which it's live.
  ties: Map<u32, Tie> = Map(),
  operations: Int = 0,  // Those with a live result, apart from additions to totals.
  tape: BatchTape,
}

type Recorder {
  live: List<Lanes>,  // By slot.
  recording: Recording,
  turns: Int = 0,
}

// `is_live` has an item for each source. The tape is only complete if it fits in `room` bytes.
pub simd fn record(
  kernel: Kernel,
  sources: [F64],
  is_live: [Bool],
  passes: Passes,
  room: Int,
) -> Recording fails GaveUp {
  simd512.enable()
  simd.enable_gathers()

  var batch = Batch(kernel, sources, passes), at = 0
  var recorder = Recorder {
    live: List.filled_by(kernel.slot_count, slot => if slot < kernel.inputs.size and is_live[slot] {
      batch.lanes
    } else {
      0
    }),
    recording: Recording { tape: BatchTape(room, expected_size: 4 * passes.count * kernel.cost) },
  }

  while at < kernel.steps.size {
    active = batch.active
    next = batch.perform(kernel, sources, at)
    recorder.watch(kernel, is_live, batch, at, active)
    at = next
  }

  var recording = take recorder.recording
  if recording.tape.deposits > max_deposits { fail GaveUp {} }
  recording.tape.finish()
  recording.terms = batch.into_terms()
  recording
}

// Looks at the step that has just been performed, in the lanes that were active before it.
inline fn Recorder.watch(
  edit self,
  kernel: Kernel,
  is_live: [Bool],
  batch: Batch,
  at: Int,
  active: Lanes,
) {
  step = kernel.steps[at]
  var left = @live[step.left] & active, right = @live[step.right] & active
  match step.kind {
    :compute | :update => if left | right != 0 {
      (left, right) = @computed(step, batch.rows, left, right)
    }
    :load => {
      // The index is exactly a whole number, and wouldn't be after the smallest change.
      indexes = batch.rows[step.right]
      @note_ties(step.at, right, indexes)

      table = kernel.tables[step.target]
      (left, right) = (active & batch.loaded_where(is_live[table.offset..][..table.span.size]), 0)
      @store(left, indexes)
      @recording.tape.deposits += Int(left != 0)
    }
    :contribute => {
      @recording.live_terms.push(right)
      if right != 0 { @push(kernel, at, 0, right) }
      return
    }
    :narrow | :next_pass => {
      (x, y) = (batch.rows[step.left], batch.rows[step.right])
      if left | right != 0 {
        @note_ties(step.at, (left | right) & lanes_where(k => x[k] == y[k]), x)
      }

      return
    }
    :otherwise | :rejoin => return
  }

  @live[step.out] = (@live[step.out] & ~active) | left | right
  if left | right != 0 {
    @recording.operations += (left | right).count_ones()
    @push(kernel, at, left, right)
  }
}

// Takes the lanes in which each operand is live, and returns those in which the result follows it.
inline fn Recorder.computed(
  edit self,
  step: Step,
  table: [Row],
  left: Lanes,
  right: Lanes,
) -> (Lanes, Lanes) {
  (op, x, y, z) = (step.op, table[step.left], table[step.right], table[step.out])
  match op {
    :min | :max => @chose(:min, step.at, x, y, z, left, right)
    :abs => @chose(:abs, step.at, x, y, z, left, right)
    :floor => @chose(:floor, step.at, x, y, z, left, right)
    :multiply => {
      @store(left, y)
      @store(right, x)
      (left, right)
    }
    else => {
      edit tape = @recording.tape
      if op.left is :stored and tape.make_room(left) {
        tape.store(left, left_slopes(op, x, y, z, left))
      }

      if op.right is :stored and tape.make_room(right) {
        tape.store(right, right_slopes(op, x, y, z, right))
      }

      (left, if op.right is :zero { 0 } else { right })
    }
  }
}

inline fn Recorder.chose(
  edit self,
  op: Op,
  at: u32,
  x: Row,
  y: Row,
  z: Row,
  left: Lanes,
  right: Lanes,
) -> (Lanes, Lanes) {
  @note_ties(at, (left | right) & lanes_where(k => is_tie(op, x[k], y[k], z[k])), x)
  if op is :floor { return (0, 0) }
  takes_left = lanes_where(k => operands_taken(op, x[k], z[k]).0)
  (left & takes_left, right & ~takes_left)
}

inline fn Recorder.store(edit self, lanes: Lanes, row: Row) {
  if @recording.tape.make_room(lanes) { @recording.tape.store(lanes, row) }
}

inline fn Recorder.push(edit self, kernel: Kernel, at: Int, left: Lanes, right: Lanes) {
  step = kernel.steps[at]
  @recording.tape.deposits += Int(left != 0 and step.left < kernel.inputs.size)
  @recording.tape.deposits += Int(right != 0 and step.right < kernel.inputs.size)
  @recording.tape.push(at, left, right)
}

inline fn Recorder.note_ties(edit self, at: u32, lanes: Lanes, values: Row) {
  if lanes != 0 { @note_some_ties(at, lanes, values[lanes.trailing_zeros()]) }
}

fn Recorder.note_some_ties(edit self, at: u32, lanes: Lanes, first_value: F64) {
  found = Tie { value: first_value, count: 0, lane: lanes.trailing_zeros(), turn: @turns }
  edit tie = @recording.ties.get_or_insert(at, found)
  if found.lane < tie.lane { tie = Tie { ..found, count: tie.count } }
  tie.count += lanes.count_ones()
  @turns += 1
}

// In these two, an arm that names its op is compiled to vector code.

simd fn left_slopes(op: Op, x: Row, y: Row, z: Row, lanes: Lanes) -> Row {
  simd512.enable()

  match op {
    :divide => row_of(lanes, k => left_slope(:divide, x[k], y[k], z[k]))
    :sqrt => row_of(lanes, k => left_slope(:sqrt, x[k], y[k], z[k]))
    :exp => z
    :ln => row_of(lanes, k => left_slope(:ln, x[k], y[k], z[k]))
    else => row_of(lanes, k => left_slope(op, x[k], y[k], z[k]))
  }
}

simd fn right_slopes(op: Op, x: Row, y: Row, z: Row, lanes: Lanes) -> Row {
  simd512.enable()
  simd.enable_gathers()

  if op is :divide {
    return row_of(lanes, k => right_slope(:divide, x[k], y[k], z[k]))
  }

  rows.row_sharing(x, lanes, (base, k) => right_slope(:power, base, y[k], z[k]))
}
