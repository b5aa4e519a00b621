// Runs a kernel for up to 64 passes of its loop at once, with a row in place of each register.
//
// A batch reports no failures. If a pass would fail, or anything else is unusual, it gives up, and
// the loop is run as bytecode instead.

import cpu/simd
import cpu/simd512
import ./kernel { Kernel, Step }
import ./rows { Lanes, Row, chunk_size, has_lane, lanes_where, row_size }

pub data GaveUp {}

// These keep a batch's memory small, and keep an endless pass from hiding an earlier one's failure.
// An inner loop that's long enough to reach one is better run in batches of its own.
const max_repeated_steps = 1 << 16
const max_terms = 1 << 10

// A step for only a few passes is slower than their instructions would be, so it counts for more.
const few_passes = 3
const sparse_step_weight = 32

// Some neighboring passes of a loop.
pub data Passes { first: Int, count: Int }

// What one step adds to a total in each pass.
pub data Term { amounts: Row, lanes: Lanes, total: Int }

pub type Batch {
  pub rows: List<Row>,  // By slot.
  pub readonly lanes: Lanes,
  pub readonly active: Lanes,
  pub readonly terms: List<Term> = [],
  indexes: [u32; row_size] = [0; row_size],  // Those of the latest `load`.
  set_aside: List<Lanes> = [],               // What each open `narrow` found active.
  repeated_steps: Int = 0,
}

pub inline fn Batch.new(
  kernel: Kernel,
  sources: [F64],
  passes: Passes,
  spare_rows: Int = 0,
) -> Batch {
  var table = List<Row>()
  table.reserve_exact(kernel.slot_count + spare_rows)
  table.grow_by(kernel.slot_count, [0.0; row_size])
  for slot, source in sources[..kernel.inputs.size] { rows.set(edit table, slot, source) }
  rows.fill(edit table, kernel.index_slot(), (_, k) => F64(passes.first) + F64(k))
  lanes = rows.first_lanes(passes.count)
  Batch { rows: table, lanes, active: lanes }
}

// Runs the passes, and returns what they add to the totals.
pub simd fn run(kernel: Kernel, sources: [F64], passes: Passes) -> List<Term> fails GaveUp {
  simd512.enable()
  simd.enable_gathers()

  var batch = Batch(kernel, sources, passes), at = 0
  while at < kernel.steps.size { at = batch.perform(kernel, sources, at) }
  batch.into_terms()
}

pub fn Batch.into_terms(take self) -> List<Term> { take @terms }

// Performs the step at `at`, and returns the position of the next.
pub inline fn Batch.perform(edit self, kernel: Kernel, sources: [F64], at: Int) -> Int
    fails GaveUp {
  step = kernel.steps[at]
  match step.kind {
    :compute => rows.compute(step.op, edit @rows, step.out, step.left, step.right, @active)
    :update => rows.update(step.op, edit @rows, step.out, step.right, @active)
    :contribute => {
      if @terms.size == max_terms { fail GaveUp {} }
      total = step.out - kernel.inputs.size
      @terms.push(Term { amounts: @rows[step.right], lanes: @active, total })
    }
    :load => {
      table = kernel.tables[step.target]
      @load(step, sources[table.offset..][..table.span.size])
    }
    :narrow => {
      @set_aside.push(@active)
      @active = rows.compare(step.op, @rows[step.left], @rows[step.right], @active)
        else fail GaveUp {}
      if @active == 0 { return step.target }
    }
    :otherwise => {
      @active = (@set_aside.last() else panic("it follows a narrow")) & ~@active
      if @active == 0 { return step.target }
    }
    :next_pass => {
      @next_pass(kernel, step)
      if @active != 0 {
        weight = if @active.count_ones() <= few_passes { sparse_step_weight } else { 1 }
        @repeated_steps += weight * (at + 1 - step.target)
        if @repeated_steps > max_repeated_steps { fail GaveUp {} }
        return step.target
      }
    }
    :rejoin => @active = @set_aside.pop() else panic("it follows a narrow")
  }

  at + 1
}

inline fn Batch.next_pass(edit self, kernel: Kernel, step: Step) {
  // Every pass is at the same index, since they all entered the inner loop together.
  index = @rows[step.left][0] + 1.0
  rows.set(edit @rows, step.left, index)
  counts = @rows[step.right]
  if step.right >= kernel.inputs.size {
    @active &= lanes_where(k => index < counts[k])
  } else if not (index < counts[0]) {
    @active = 0
  }
}

inline fn Batch.load(edit self, step: Step, elements: [F64]) fails GaveUp {
  require 0 < elements.size <= 1 << 31

  // A lane that isn't active may hold any index, so each reads the nearest element, and then the
  // active ones are checked.
  wanted = @rows[step.right]
  for k in 0..row_size {
    @indexes[k] = u32(wanted[k].to_int_clamped(0, elements.size - 1))
  }

  if @active & lanes_where(k => F64(@indexes[k]) != wanted[k]) != 0 { fail GaveUp {} }
  @load_again(step.out, elements)
}

// Reads the elements at the latest `load`'s indexes.
pub inline fn Batch.load_again(edit self, row: Int, elements: [F64]) {
  edit out = @rows[row]
  for k in 0..row_size { out[k] = elements[@indexes[k]] }
}

// Returns all the bits that mark the elements that the latest `load` read.
pub inline fn Batch.loaded_marks(self, marks: [u32]) -> u32 {
  var found: u32 = 0
  for k in 0..row_size {
    found |= if has_lane(@active, k) { marks[@indexes[k]] } else { 0 }
  }

  found
}

// Returns the lanes in which the latest `load` read an element that's marked.
pub inline fn Batch.loaded_where(self, marks: [u32]) -> Lanes {
  var found = [u32(0); row_size]
  for k in 0..row_size { found[k] = marks[@indexes[k]] }
  lanes_where(k => found[k] != 0)
}

// Adds the terms to the totals, in the order that running one pass at a time would.
pub fn add_up(terms: [Term], edit totals: [F64]) {
  if terms.size <= totals.size and has_distinct_totals(terms) {
    for term in terms { totals[term.total] = term.added_to(totals[term.total]) }
    return
  }

  for lane in 0..row_size {
    for term in terms {
      if has_lane(term.lanes, lane) { totals[term.total] += term.amounts[lane] }
    }
  }
}

// A kernel numbers its totals in the order that it first adds to them.
fn has_distinct_totals(terms: [Term]) -> Bool {
  for i in 1..terms.size {
    if terms[i - 1].total >= terms[i].total { return false }
  }

  true
}

inline fn Term.added_to(self, start: F64) -> F64 {
  var total = start, rest = @lanes
  while rest != 0 {
    total += @amounts[rest.trailing_zeros()]
    rest &= rest - 1
  }

  total
}
