// Runs a batch, and does for each of its passes what the plain recorder would.

import cpu/simd
import cpu/simd512
import ./arithmetic { is_tie, left_slope, operands_taken, right_slope }
import ./batch { Batch, Passes, Term }
import ./batch_limits { GaveUp, has_too_many_deposits }
import ./batch_meaning { outcome, terms_of }
import ./batch_tape { BatchTape }
import ./bytecode { Op }
import ./dependence { is_on_tie, is_result_live }
import ./entries { Entry }
import ./kernel { Kernel, Step }
import ./kinks { Cause }
import ./rows { Lanes, Row, lanes_where, row_of, row_size }

// The kinks of one instruction and cause. The first was in `lane`, after the batch had noted `turn`
// others.
pub data BatchKink { value: F64, count: Int, lane: Int, turn: Int }

pub data Recording {
  terms: List<Term> = [],
  live_terms: List<Lanes> = [],  // For each term, the lanes in which it's live.
  kinks: Map<(u32, Cause), BatchKink> = Map(),
  operations: Int = 0,  // Those with a live result, apart from additions to totals.
  // Whether some pass does no live work, or a lane's live passes of an inner loop come later than
  // the others' do. Either way, the live work needs more entries than it would by itself.
  has_idle_passes: Bool = false,
  tape: BatchTape,
}

// A branch or an inner loop that's under way.
data Region {
  // The lanes that had an entry in the region around it, or in an earlier pass.
  busy_before: Lanes,
  behind: Lanes = 0,  // Those that have had none in a pass where others did.
}

type BatchRecorder {
  live: List<Lanes>,  // By slot.
  recording: Recording,
  turns: Int = 0,
  busy: Lanes = 0,             // Those with an entry since the latest `narrow` or `next_pass`.
  regions: List<Region> = [],  // One for each open `narrow`.
}

// Fills in an empty recording. `liveness` is 1 for each source that's live.
pub simd fn record(
  kernel: Kernel,
  sources: [F64],
  liveness: [u32],
  passes: Passes,
  edit recording: Recording,
) fails GaveUp {
  // Recording changes no value.
  claim if succeeds {
    identical(terms_of(kernel, sources, passes), some(recording.terms))
  }

  claim if succeeds and liveness.all(it => it == 0) {
    recording.tape.size == old recording.tape.size
      and recording.operations == old recording.operations
  }

  simd512.enable()
  simd.enable_gathers()

  var batch = Batch(kernel, sources, passes), at = 0
  var recorder = BatchRecorder {
    live: List.filled_by(
      kernel.slot_count,
      slot => if slot < kernel.inputs.size and liveness[slot] != 0 { batch.lanes } else { 0 },
    ),
    recording: replace(edit recording, Recording { tape: BatchTape(0, 0) }),
  }

  while at < kernel.steps.size {
    invariant identical(
      outcome(kernel, sources, batch.state(kernel, at)),
      terms_of(kernel, sources, passes),
    )
    invariant if liveness.all(it => it == 0) {
      recorder.has_nothing_live(liveness)
        and recorder.recording.tape.size == old recording.tape.size
        and recorder.recording.operations == old recording.operations
    }

    active = batch.active
    next = batch.perform(kernel, sources, at)
    recorder.watch(kernel, liveness, batch, at, active)
    at = next
  }

  recording = take recorder.recording
  if recorder.busy != batch.lanes { recording.has_idle_passes = true }
  if has_too_many_deposits(recording.tape.deposits, batch.streak) { fail GaveUp {} }
  recording.terms = batch.into_terms()
}

// Looks at the step that has just been performed, in the lanes that were active before it.
inline fn BatchRecorder.watch(
  edit self,
  kernel: Kernel,
  liveness: [u32],
  batch: Batch,
  at: Int,
  active: Lanes,
) {
  spec it = kernel.steps[at]

  // The marks and the ties are those that the plain recorder would find in each lane. Lanes whose
  // result isn't live add nothing to the tape, and the others add a few bytes each.
  claim any live: Lanes {
    (old self).are_made_live(kernel, liveness, batch, it, active, live)
      and identical(@live, marked(old @live, it, active, live))
      and @recording.has_grown(old @recording, 20 * live.count_ones())
      and @recording.operations
        == old @recording.operations + if is_marking(it) { live.count_ones() } else { 0 }
  }

  claim any tied: Lanes {
    (old self).are_live_ties(batch, it, active, tied)
      and @recording.counts_ties(old @recording, it.at, tied)
  }

  claim if (old self).has_nothing_live(liveness) {
    @has_nothing_live(liveness)
      and @recording.has_grown(old @recording, 0)
      and @recording.operations == old @recording.operations
  }

  step = kernel.steps[at]

  // This is the commonest step by far, so it gets a shortcut.
  if step.kind is :compute and (@live[step.left] | @live[step.right]) & active == 0 {
    prove @are_made_live(kernel, liveness, batch, it, active, 0)
      and @are_live_ties(batch, it, active, 0)
    @live[step.out] &= ~active
    return
  }

  (entry, tied, steep) = @examine(kernel, liveness, batch, step, u16(at), active)
  if tied != 0 { @note(batch, step, :tie, tied) }
  if steep != 0 { @note(batch, step, :no_finite_slope, steep) }

  live = entry.lanes()
  if is_marking(step) {
    @live[step.out] = (@live[step.out] & ~active) | live
    @recording.operations += live.count_ones()
  }

  if live != 0 { @push(kernel, step, entry) }
  prove @recording.has_grown(old @recording, 20 * live.count_ones())
  prove (old self).are_live_ties(batch, it, active, tied)
}

// A total's marks are worked out once all the batches before it are done.
inline fn is_marking(step: Step) -> Bool { step.kind is :compute | :update | :load }

// Stores the numbers that a step needs on the tape. Returns its entry, which has no lanes unless
// some result is live, the lanes that are on a tie, and those that have a slope that isn't finite.
inline fn BatchRecorder.examine(
  edit self,
  kernel: Kernel,
  liveness: [u32],
  batch: Batch,
  step: Step,
  at: u16,
  active: Lanes,
) -> (Entry, Lanes, Lanes) {
  claim @are_made_live(kernel, liveness, batch, step, active, result.0.lanes())
  claim @are_live_ties(batch, step, active, result.1)
  claim @recording.has_grown(old @recording, 16 * result.0.lanes().count_ones())
  claim if @has_nothing_live(liveness) { result.0.lanes() == 0 }
  claim identical(@live, old @live)
    and identical(@recording.kinks, old @recording.kinks)
    and @recording.operations == old @recording.operations

  (left, right) = (@live[step.left] & active, @live[step.right] & active)

  var entry = Entry { step: at, left: 0, right: 0 }, tied: Lanes = 0, steep: Lanes = 0
  edit tape = @recording.tape
  match step.kind {
    :compute | :update => if left | right != 0 {
      (entry.left, entry.right) = (left, right)
      (tied, steep) = computed(edit tape, step, batch.rows, edit entry)
    }
    :load => {
      // The index is exactly a whole number, and wouldn't be after the smallest change.
      tied = right
      table = kernel.tables[step.target]
      entry.left = active & batch.loaded_where(liveness[table.offset..][..table.span.size])
      if tape.make_room(entry.left) { tape.store(entry.left, batch.rows[step.right]) }
      tape.deposits += Int(entry.left != 0)
    }
    :contribute => {
      entry.right = right
      @recording.live_terms.push(right)
    }
    :narrow | :next_pass => {
      (x, y) = (batch.rows[step.left], batch.rows[step.right])
      if left | right != 0 { tied = (left | right) & lanes_where(k => x[k] == y[k]) }
      if step.kind is :narrow {
        @regions.push(Region { busy_before: @busy })
      } else {
        @end_inner_pass()
      }

      @busy = 0
    }
    :otherwise => {}
    :rejoin => @busy |= (@regions.pop() else panic("it follows a narrow")).busy_before
  }

  (entry, tied, steep)
}

spec fn BatchRecorder.has_nothing_live(self, liveness: [u32]) -> Bool {
  liveness.all(mark => mark == 0) and @live.all(lanes => lanes == 0)
}

// The marks after a step that made these of the active lanes live.
spec fn marked(before: [Lanes], step: Step, active: Lanes, live: Lanes) -> [Lanes] {
  if not is_marking(step) or step.out >= before.size { return before }
  before.with_item_at(step.out, (before[step.out] & ~active) | live)
}

spec fn BatchRecorder.are_live_ties(
  self,
  batch: Batch,
  step: Step,
  active: Lanes,
  tied: Lanes,
) -> Bool {
  opaque

  every k in 0..row_size {
    has_bit(tied, k) == (has_bit(active, k) and @is_live_tie(batch, step, k))
  }
}

spec fn BatchRecorder.are_made_live(
  self,
  kernel: Kernel,
  liveness: [u32],
  batch: Batch,
  step: Step,
  active: Lanes,
  live: Lanes,
) -> Bool {
  opaque

  every k in 0..row_size {
    has_bit(live, k) == (has_bit(active, k) and @makes_live(kernel, liveness, batch, step, k))
  }
}

// Whether the tape has grown by no more than this many bytes.
spec fn Recording.has_grown(self, before: Recording, bytes: Int) -> Bool {
  before.tape.size <= @tape.size <= before.tape.size + bytes
}

spec fn BatchRecorder.has(self, slot: Int, lane: Int) -> Bool {
  has_bit(@live.get(slot) else 0, lane)
}

spec fn value_in(batch: Batch, slot: Int, lane: Int) -> F64 {
  row = batch.rows.get(slot) else return 0.0
  row.get(lane) else 0.0
}

spec fn BatchRecorder.makes_live(
  self,
  kernel: Kernel,
  liveness: [u32],
  batch: Batch,
  step: Step,
  lane: Int,
) -> Bool {
  if step.kind is :contribute { return @has(step.right, lane) }
  if not is_marking(step) { return false }
  if step.kind is :load {
    table = kernel.tables.get(step.target) else return false
    return (liveness.get(table.offset + (batch.indexes.get(lane) else 0)) else 0) != 0
  }

  is_result_live(
    step.op,
    value_in(batch, step.left, lane),
    value_in(batch, step.right, lane),
    value_in(batch, step.out, lane),
    @has(step.left, lane),
    @has(step.right, lane),
  )
}

spec fn BatchRecorder.is_live_tie(self, batch: Batch, step: Step, lane: Int) -> Bool {
  (x, y) = (value_in(batch, step.left, lane), value_in(batch, step.right, lane))
  reads_live = @has(step.left, lane) or @has(step.right, lane)
  match step.kind {
    :compute | :update => reads_live and is_on_tie(step.op, x, y, value_in(batch, step.out, lane))
    :narrow | :next_pass => reads_live and x == y
    :load => @has(step.right, lane)
    :contribute | :otherwise | :rejoin => false
  }
}

// Whether it has one more tie than it had, at one instruction, for each of the lanes.
spec fn Recording.counts_ties(self, before: Recording, at: u32, lanes: Lanes) -> Bool {
  every place: u32 {
    (@kinks.get((place, :tie))?.count else 0)
      == (before.kinks.get((place, :tie))?.count else 0)
        + if place == at { lanes.count_ones() } else { 0 }
  }
}

inline fn BatchRecorder.end_inner_pass(edit self) {
  edit region = @regions[@regions.size - 1]
  if @busy & region.behind != 0 { @recording.has_idle_passes = true }
  if @busy != 0 { region.behind |= ~@busy }
  region.busy_before |= @busy
}

// Stores a step's slopes, and leaves in its entry only the lanes where the result is live.
// Returns the lanes that have a live operand and are on a tie, and those where the slope
// against a live operand isn't finite.
inline fn computed(
  edit tape: BatchTape,
  step: Step,
  table: [Row],
  edit entry: Entry,
) -> (Lanes, Lanes) {
  spec xs = table[step.left]
  spec ys = table[step.right]
  spec zs = table[step.out]

  claim every k in 0..row_size {
    has_bit(entry.lanes(), k) == is_result_live(
      step.op,
      xs[k],
      ys[k],
      zs[k],
      has_bit(old entry.left, k),
      has_bit(old entry.right, k),
    )
  } by {
    cases step.op
  }

  claim every k in 0..row_size {
    has_bit(result.0, k)
      == (has_bit((old entry).lanes(), k) and is_on_tie(step.op, xs[k], ys[k], zs[k]))
  }

  claim entry.lanes() & ~(old entry).lanes() == 0
  claim old tape.size <= tape.size <= old tape.size + 16 * entry.lanes().count_ones() by {
    prove max(entry.left.count_ones(), entry.right.count_ones())
      <= entry.lanes().count_ones() by bits
  }

  (op, x, y, z) = (step.op, table[step.left], table[step.right], table[step.out])
  var steep: Lanes = 0
  match op {
    :add | :subtract => {}
    :min | :max => return (chose(:min, x, y, z, edit entry), 0)
    :abs => return (chose(:abs, x, y, z, edit entry), 0)
    :floor => return (chose(:floor, x, y, z, edit entry), 0)
    :multiply => {
      entry.is_left_shared = tape.store_or_share(entry.left, y)
      entry.is_right_shared = tape.store_or_share(entry.right, x)
      steep = not_finite(entry.left, y) | not_finite(entry.right, x)
    }
    else => {
      if op.left is :zero { entry.left = 0 }
      if op.right is :zero { entry.right = 0 }

      // The slope comes from a constant, so one lane tells for all.
      if op is :scale | :shrink and not left_slope(op, x[0], y[0], z[0]).is_finite() {
        steep = entry.left
      }

      if op.left is :stored and entry.left != 0 {
        steep |= store_slopes(edit tape, entry.left, left_slopes(op, x, y, z, entry.left))
      }

      if op.right is :stored and entry.right != 0 {
        steep |= store_slopes(edit tape, entry.right, right_slopes(op, x, y, z, entry.right))
      }
    }
  }

  (0, steep)
}

// Stores some lanes' slopes if there's room. Either way, returns those whose slope isn't finite.
inline fn store_slopes(edit tape: BatchTape, lanes: Lanes, slopes: Row) -> Lanes {
  if tape.make_room(lanes) { tape.store(lanes, slopes) }
  not_finite(lanes, slopes)
}

inline fn not_finite(lanes: Lanes, row: Row) -> Lanes {
  if lanes == 0 { 0 } else { lanes & ~lanes_where(k => row[k].is_finite()) }
}

inline fn chose(op: Op, x: Row, y: Row, z: Row, edit entry: Entry) -> Lanes {
  tied = entry.lanes() & lanes_where(k => is_tie(op, x[k], y[k], z[k]))
  if op is :floor {
    (entry.left, entry.right) = (0, 0)
  } else {
    takes_left = lanes_where(k => operands_taken(op, x[k], z[k]).0)
    entry.left &= takes_left
    entry.right &= ~takes_left
  }

  if op is :min | :max {
    flat = tied & ~entry.lanes()
    (entry.left, entry.right) = (entry.left | flat, entry.right | flat)
  }

  tied
}

inline fn BatchRecorder.push(edit self, kernel: Kernel, step: Step, entry: Entry) {
  @busy |= entry.left | entry.right
  edit tape = @recording.tape
  sloped = entry.without_flat_lanes(step.op)
  tape.deposits += Int(sloped.left != 0 and step.left < kernel.inputs.size)
  tape.deposits += Int(sloped.right != 0 and step.right < kernel.inputs.size)
  tape.push(entry)
}

fn BatchRecorder.note(edit self, batch: Batch, step: Step, cause: Cause, lanes: Lanes) {
  claim @recording.counts_ties(old @recording, step.at, if cause is :tie { lanes } else { 0 })

  lane = lanes.trailing_zeros()
  value = batch.rows[if step.kind is :load { step.right } else { step.left }][lane]
  found = BatchKink { value, count: 0, lane, turn: @turns }
  edit seen = @recording.kinks.get_or_insert((step.at, cause), found)
  if lane < seen.lane { seen = BatchKink { ..found, count: seen.count } }
  seen.count += lanes.count_ones()
  @turns += 1
}

// In these two, an arm that names its op is compiled to vector code.

simd fn left_slopes(op: Op, x: Row, y: Row, z: Row, lanes: Lanes) -> Row {
  simd512.enable()

  match op {
    :divide => row_of(lanes, k => left_slope(:divide, x[k], y[k], z[k]))
    :sqrt => row_of(lanes, k => left_slope(:sqrt, x[k], y[k], z[k]))
    :exp => z
    :ln => row_of(lanes, k => left_slope(:ln, x[k], y[k], z[k]))
    else => rows.row_of_each(lanes, k => left_slope(op, x[k], y[k], z[k]))
  }
}

simd fn right_slopes(op: Op, x: Row, y: Row, z: Row, lanes: Lanes) -> Row {
  simd512.enable()
  simd.enable_gathers()

  if op is :divide {
    return row_of(lanes, k => right_slope(:divide, x[k], y[k], z[k]))
  }

  rows.row_sharing(x, lanes, (base, k) => right_slope(:power, base, y[k], z[k]))
}
