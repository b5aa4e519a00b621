// Runs a batch, and does for each of its passes what the plain recorder would.

import cpu/simd
import cpu/simd512
import ./arithmetic { is_tie, left_slope, operands_taken, right_slope }
import ./batch { Batch, GaveUp, Passes, Term }
import ./batch_tape { BatchTape }
import ./bytecode { Op }
import ./entries { Entry }
import ./kernel { Kernel, Step }
import ./rows { Lanes, Row, lanes_where, row_of }

// The sweep needs a deposit for each use of a live number from outside the loop.
const max_deposits = 1 << 10

// The ties at one instruction. The first was in `lane`, after the batch had noted `turn` others.
pub data Tie { value: F64, count: Int, lane: Int, turn: Int }

pub data Recording {
  terms: List<Term> = [],
  live_terms: List<Lanes> = [],  // For each term, the lanes in which it's live.
  ties: Map<u32, Tie> = Map(),
  operations: Int = 0,  // Those with a live result, apart from additions to totals.
  // Whether some pass does no live work, or a lane's live passes of an inner loop come later than
  // the others' do. Either way, the live work needs more entries than it would by itself.
  has_idle_passes: Bool = false,
  tape: BatchTape,
}

// A branch or an inner loop that's under way.
data Region {
  // The lanes that had an entry in the region around it, or in an earlier pass.
  busy_before: Lanes,
  behind: Lanes = 0,  // Those that have had none in a pass where others did.
}

type Recorder {
  live: List<Lanes>,  // By slot.
  recording: Recording,
  turns: Int = 0,
  busy: Lanes = 0,             // Those with an entry since the latest `narrow` or `next_pass`.
  regions: List<Region> = [],  // One for each open `narrow`.
}

// Fills in an empty recording. `liveness` is 1 for each source that's live.
pub simd fn record(
  kernel: Kernel,
  sources: [F64],
  liveness: [u32],
  passes: Passes,
  edit recording: Recording,
) fails GaveUp {
  simd512.enable()
  simd.enable_gathers()

  var batch = Batch(kernel, sources, passes), at = 0
  var recorder = Recorder {
    live: List.filled_by(
      kernel.slot_count,
      slot => if slot < kernel.inputs.size and liveness[slot] != 0 { batch.lanes } else { 0 },
    ),
    recording: replace(edit recording, Recording { tape: BatchTape(0, 0) }),
  }

  while at < kernel.steps.size {
    active = batch.active
    next = batch.perform(kernel, sources, at)
    recorder.watch(kernel, liveness, batch, at, active)
    at = next
  }

  recording = take recorder.recording
  if recorder.busy != batch.lanes { recording.has_idle_passes = true }
  if recording.tape.deposits > max_deposits { fail GaveUp {} }
  recording.terms = batch.into_terms()
}

// Looks at the step that has just been performed, in the lanes that were active before it.
inline fn Recorder.watch(
  edit self,
  kernel: Kernel,
  liveness: [u32],
  batch: Batch,
  at: Int,
  active: Lanes,
) {
  step = kernel.steps[at]
  (left, right) = (@live[step.left] & active, @live[step.right] & active)
  var entry = Entry { step: u16(at), left, right }
  match step.kind {
    :compute | :update => if left | right != 0 { @computed(step, batch.rows, edit entry) }
    :load => {
      // The index is exactly a whole number, and wouldn't be after the smallest change.
      indexes = batch.rows[step.right]
      @note_ties(step.at, right, indexes)

      table = kernel.tables[step.target]
      entry.left = active & batch.loaded_where(liveness[table.offset..][..table.span.size])
      entry.right = 0
      if @recording.tape.make_room(entry.left) { @recording.tape.store(entry.left, indexes) }
      @recording.tape.deposits += Int(entry.left != 0)
    }
    :contribute => {
      @recording.live_terms.push(right)
      if right != 0 { @push(kernel, step, entry) }
      return
    }
    :narrow | :next_pass => {
      (x, y) = (batch.rows[step.left], batch.rows[step.right])
      if left | right != 0 {
        @note_ties(step.at, (left | right) & lanes_where(k => x[k] == y[k]), x)
      }

      if step.kind is :narrow {
        @regions.push(Region { busy_before: @busy })
      } else {
        @end_inner_pass()
      }

      @busy = 0
      return
    }
    :otherwise => return
    :rejoin => {
      @busy |= (@regions.pop() else panic("it follows a narrow")).busy_before
      return
    }
  }

  live = entry.left | entry.right
  @live[step.out] = (@live[step.out] & ~active) | live
  if live != 0 {
    @recording.operations += live.count_ones()
    @push(kernel, step, entry)
  }
}

inline fn Recorder.end_inner_pass(edit self) {
  edit region = @regions[@regions.size - 1]
  if @busy & region.behind != 0 { @recording.has_idle_passes = true }
  if @busy != 0 { region.behind |= ~@busy }
  region.busy_before |= @busy
}

// Stores a step's slopes, and leaves in its entry only the lanes where the result follows an
// operand.
inline fn Recorder.computed(edit self, step: Step, table: [Row], edit entry: Entry) {
  (op, x, y, z) = (step.op, table[step.left], table[step.right], table[step.out])
  edit tape = @recording.tape
  match op {
    :add | :subtract => {}
    :min | :max => @chose(:min, step.at, x, y, z, edit entry)
    :abs => @chose(:abs, step.at, x, y, z, edit entry)
    :floor => @chose(:floor, step.at, x, y, z, edit entry)
    :multiply => {
      entry.is_left_shared = tape.store_or_share(entry.left, y)
      entry.is_right_shared = tape.store_or_share(entry.right, x)
    }
    else => {
      if op.right is :zero { entry.right = 0 }
      if op.left is :stored and tape.make_room(entry.left) {
        tape.store(entry.left, left_slopes(op, x, y, z, entry.left))
      }

      if op.right is :stored and tape.make_room(entry.right) {
        tape.store(entry.right, right_slopes(op, x, y, z, entry.right))
      }
    }
  }
}

inline fn Recorder.chose(edit self, op: Op, at: u32, x: Row, y: Row, z: Row, edit entry: Entry) {
  ties = lanes_where(k => is_tie(op, x[k], y[k], z[k]))
  @note_ties(at, (entry.left | entry.right) & ties, x)
  if op is :floor {
    (entry.left, entry.right) = (0, 0)
  } else {
    takes_left = lanes_where(k => operands_taken(op, x[k], z[k]).0)
    entry.left &= takes_left
    entry.right &= ~takes_left
  }
}

inline fn Recorder.push(edit self, kernel: Kernel, step: Step, entry: Entry) {
  @busy |= entry.left | entry.right
  edit tape = @recording.tape
  tape.deposits += Int(entry.left != 0 and step.left < kernel.inputs.size)
  tape.deposits += Int(entry.right != 0 and step.right < kernel.inputs.size)
  tape.push(entry)
}

inline fn Recorder.note_ties(edit self, at: u32, lanes: Lanes, values: Row) {
  if lanes != 0 { @note_some_ties(at, lanes, values[lanes.trailing_zeros()]) }
}

fn Recorder.note_some_ties(edit self, at: u32, lanes: Lanes, first_value: F64) {
  found = Tie { value: first_value, count: 0, lane: lanes.trailing_zeros(), turn: @turns }
  edit tie = @recording.ties.get_or_insert(at, found)
  if found.lane < tie.lane { tie = Tie { ..found, count: tie.count } }
  tie.count += lanes.count_ones()
  @turns += 1
}

// In these two, an arm that names its op is compiled to vector code.

simd fn left_slopes(op: Op, x: Row, y: Row, z: Row, lanes: Lanes) -> Row {
  simd512.enable()

  match op {
    :divide => row_of(lanes, k => left_slope(:divide, x[k], y[k], z[k]))
    :sqrt => row_of(lanes, k => left_slope(:sqrt, x[k], y[k], z[k]))
    :exp => z
    :ln => row_of(lanes, k => left_slope(:ln, x[k], y[k], z[k]))
    else => rows.row_of_each(lanes, k => left_slope(op, x[k], y[k], z[k]))
  }
}

simd fn right_slopes(op: Op, x: Row, y: Row, z: Row, lanes: Lanes) -> Row {
  simd512.enable()
  simd.enable_gathers()

  if op is :divide {
    return row_of(lanes, k => right_slope(:divide, x[k], y[k], z[k]))
  }

  rows.row_sharing(x, lanes, (base, k) => right_slope(:power, base, y[k], z[k]))
}
