// Runs a kernel for up to 64 passes of its loop at once, with a row in place of each register.
//
// A batch reports no failures. If a pass would fail, or it's over one of the limits in
// batch_limits.stet, it gives up, and the loop is run as bytecode instead.

import masks
import cpu/simd
import cpu/simd512
import ./batch_limits { GaveUp, has_too_many_terms, max_repeated_steps, streak_after, weight_of }
import ./batch_meaning {
  BatchState, are_indexes, first_row, first_state, is_further, loaded, nearest_index, next, outcome,
  terms_of,
}
import ./kernel { Kernel, Step, Table }
import ./loop_meaning { added_up, after_lane, after_lanes, only_own_terms_count }
import ./rows { Lanes, Row, chunk_size, has_lane, lanes_where, row_size }

// Some neighboring passes of a loop.
pub data Passes { first: Int, count: Int }

// What one step adds to a total in each pass.
pub data Term { amounts: Row, lanes: Lanes, total: Int }

pub type Batch {
  pub rows: List<Row>,  // By slot.
  pub readonly lanes: Lanes,
  pub readonly active: Lanes,
  pub readonly terms: List<Term> = [],
  pub readonly indexes: [u32; row_size] = [0; row_size],  // Those of the latest `load`.
  pub readonly inner_passes: Int = 0,  // How many its inner loops have finished, in all its lanes.
  pub readonly streak: u16 = 0,  // See `streak_after`.
  set_aside: List<Lanes> = [],  // What each open `narrow` found active.
  repeated_steps: Int = 0,
}

// `rows` may have more after the kernel's own, which are the variants'.
pub spec fn Batch.state(self, kernel: Kernel, at: Int) -> BatchState {
  BatchState {
    at,
    rows: @rows[..min(kernel.slot_count, @rows.size)],
    lanes: @lanes,
    active: @active,
    set_aside: @set_aside,
    terms: @terms,
    repeated_steps: @repeated_steps,
    streak: @streak,
  }
}

pub spec fn Batch.only_rows_differ(self, other: Batch) -> Bool {
  identical(self, Batch { ..other, rows: @rows })
}

pub inline fn Batch.new(
  kernel: Kernel,
  sources: [F64],
  passes: Passes,
  spare_rows: Int = 0,
) -> Batch {
  claim result.rows.size == kernel.slot_count
  claim identical(result.state(kernel, 0), first_state(kernel, sources, passes))

  var table = List<Row>()
  table.reserve_exact(kernel.slot_count + spare_rows)
  table.grow_by(kernel.slot_count, [0.0; row_size])
  for slot, source in sources[..kernel.inputs.size] { rows.set(edit table, slot, source) }

  index = kernel.index_slot()
  rows.fill(edit table, index, index, index, (k, _, _) => F64(passes.first) + F64(k))
  prove every slot, row in table { identical(row, first_row(kernel, sources, passes, slot)) }
  lanes = rows.first_lanes(passes.count)
  Batch { rows: table, lanes, active: lanes }
}

// What some passes add to the totals, and how many passes their inner loops make.
pub data Work { terms: List<Term>, inner_passes: Int }

pub simd fn run(kernel: Kernel, sources: [F64], passes: Passes) -> Work fails GaveUp {
  claim succeeds == (terms_of(kernel, sources, passes) is not none)
  claim if succeeds {
    identical(terms_of(kernel, sources, passes), some(result.terms))
  }

  simd512.enable()
  simd.enable_gathers()

  var batch = Batch(kernel, sources, passes), at = 0
  while at < kernel.steps.size {
    invariant identical(
      outcome(kernel, sources, batch.state(kernel, at)),
      terms_of(kernel, sources, passes),
    )

    at = batch.perform(kernel, sources, at)
  }

  inner_passes = batch.inner_passes
  Work { terms: batch.into_terms(), inner_passes }
}

pub fn Batch.into_terms(take self) -> List<Term> { take @terms }

// Performs the step at `at`, and returns the position of the next.
pub inline fn Batch.perform(edit self, kernel: Kernel, sources: [F64], at: Int) -> Int
    fails GaveUp {
  spec before = (old self).state(kernel, at)

  proved require @rows.size >= kernel.slot_count
  claim succeeds == (next(kernel, sources, before) is not none)
  claim if succeeds {
    identical(next(kernel, sources, before), some(@state(kernel, result)))
  }

  claim if succeeds { is_further(@state(kernel, result), before) }
  claim @rows.size == old @rows.size
  claim every i in kernel.slot_count..@rows.size { identical(@rows[i], old @rows[i]) }
  claim if succeeds and kernel.steps[at].kind is :load {
    @has_indexes(kernel.tables[kernel.steps[at].target], old @rows[kernel.steps[at].right])
  }

  step = kernel.steps[at]
  match step.kind {
    :compute => rows.compute(step.op, edit @rows, step.out, step.left, step.right, @active)
    :update => rows.update(step.op, edit @rows, step.out, step.right, @written_lanes())
    :contribute => {
      if has_too_many_terms(@terms.size + 1, @streak) { fail GaveUp {} }
      total = step.out - kernel.inputs.size
      @terms.push(Term { amounts: @rows[step.right], lanes: @active, total })
    }
    :load => @load(step, kernel.tables[step.target], sources)
    :narrow => {
      @set_aside.push(@active)
      @active = rows.compare(step.op, @rows[step.left], @rows[step.right], @active)
        else fail GaveUp {}
      if @active == 0 { return step.target }
    }
    :otherwise => {
      @active = (@set_aside.last() else panic("it follows a narrow")) & ~@active
      if @active == 0 { return step.target }
    }
    :next_pass => {
      @inner_passes += @active.count_ones()

      // Every pass is at the same index, since they all entered the inner loop together.
      index = @rows[step.left][0] + 1.0
      @active = still_counting(kernel, step, index, @rows[step.right], @active)
      @streak = streak_after(@streak, step, @active)
      rows.set(edit @rows, step.left, index)
      if @active != 0 {
        @repeated_steps += weight_of(@active) * (at + 1 - step.target)
        if @repeated_steps > max_repeated_steps { fail GaveUp {} }
        return step.target
      }
    }
    :rejoin => @active = @set_aside.pop() else panic("it follows a narrow")
  }

  at + 1
}

// If every pass changes a variable, so do the lanes that have no pass, and nothing is left of it.
pub inline fn Batch.written_lanes(self) -> Lanes {
  if @active == @lanes { Lanes.max_value() } else { @active }
}

// Returns those of the active lanes in which an inner loop has a pass with this index.
pub inline fn still_counting(
  kernel: Kernel,
  step: Step,
  index: F64,
  counts: Row,
  active: Lanes,
) -> Lanes {
  if step.right >= kernel.inputs.size { return active & lanes_where(k => index < counts[k]) }
  if index < counts[0] { active } else { 0 }
}

pub spec fn Batch.has_indexes(self, table: Table, wanted: Row) -> Bool {
  every k in 0..row_size { @indexes[k] == nearest_index(table, wanted[k]) }
}

inline fn Batch.load(edit self, step: Step, table: Table, sources: [F64]) fails GaveUp {
  spec wanted = old @rows[step.right]

  require 0 < table.span.size <= 1 << 31, step.right < @rows.size, step.out < @rows.size
  claim succeeds == are_indexes(wanted, table, @active)
  claim @has_indexes(table, wanted)
  claim identical(self, Batch { ..old self, rows: @rows, indexes: @indexes })
  claim identical(
    @rows,
    if succeeds {
      (old @rows).with_item_at(step.out, loaded(sources, table, wanted, @active))
    } else {
      old @rows
    },
  )

  // A lane that isn't active may hold any index, so each gets the nearest element's, and then the
  // active ones are checked.
  row = @rows[step.right]
  for k in 0..row_size {
    invariant every j in 0..k { @indexes[j] == nearest_index(table, row[j]) }

    @indexes[k] = u32(row[k].to_int_clamped(0, table.span.size - 1))
  }

  if @active & lanes_where(k => F64(@indexes[k]) != row[k]) != 0 { fail GaveUp {} }
  @load_again(step.out, table, sources)
}

// Reads the elements at the latest `load`'s indexes.
pub inline fn Batch.load_again(edit self, out: Int, table: Table, sources: [F64]) {
  require 0 <= out < @rows.size
  claim identical(self, Batch { ..old self, rows: (old @rows).with_item_at(out, @rows[out]) })
  claim every wanted: Row {
    if @has_indexes(table, wanted) {
      identical(@rows[out], loaded(sources, table, wanted, @active))
    }
  }

  (elements, active) = (sources[table.offset..][..table.span.size], @active)
  edit row = @rows[out]
  for k in 0..row_size {
    invariant every j in 0..k {
      identical(row[j], if has_bit(active, j) { elements.get(@indexes[j]) else 0.0 } else { 0.0 })
    }

    row[k] = rows.pick(active, k, elements[@indexes[k]], 0.0)
  }
}

// Returns all the bits that mark the elements that the latest `load` read.
pub inline fn Batch.loaded_marks(self, marks: [u32]) -> u32 {
  claim every k in 0..row_size {
    if has_bit(@active, k) {
      marks.get(@indexes[k]) is some(mark) and mark & result == mark
    }
  }

  var found: u32 = 0
  for k in 0..row_size {
    found |= if has_lane(@active, k) { marks[@indexes[k]] } else { 0 }
  }

  found
}

// Returns the lanes in which the latest `load` read an element that's marked.
pub inline fn Batch.loaded_where(self, marks: [u32]) -> Lanes {
  claim every k in 0..row_size {
    marks.get(@indexes[k]) is some(mark) and has_bit(result, k) == (mark != 0)
  }

  claim if marks.all(mark => mark == 0) { result == 0 }

  var found = [u32(0); row_size]
  for k in 0..row_size { found[k] = marks[@indexes[k]] }

  lanes_where(k => found[k] != 0)
}

// Adds the terms to the totals, in the order that running one pass at a time would.
pub fn add_up(terms: [Term], edit totals: [F64]) {
  claim identical(totals, added_up(terms, old totals))

  if terms.size <= totals.size and has_distinct_totals(terms) {
    for i, term in terms {
      invariant every total in 0..totals.size {
        identical(
          totals[total],
          if terms[..i].any(it => it.total == total) {
            after_lanes(terms, row_size, total, old totals[total])
          } else {
            old totals[total]
          },
        )
      }

      totals[term.total] = term.added_to(totals[term.total])
      proof only_own_terms_count(terms, row_size, term.total, old totals[term.total])
    }

    prove every total in 0..totals.size {
      identical(totals[total], after_lanes(terms, row_size, total, old totals[total]))
    } by {
      only_own_terms_count(terms, row_size, total, old totals[total])
    }

    return
  }

  for lane in 0..row_size {
    for i, term in terms {
      invariant every total in 0..totals.size {
        identical(
          totals[total],
          after_lane(terms[..i], lane, total, after_lanes(terms, lane, total, old totals[total])),
        )
      }

      if has_lane(term.lanes, lane) { totals[term.total] += term.amounts[lane] }
    }
  }
}

// A kernel numbers its totals in the order that it first adds to them.
fn has_distinct_totals(terms: [Term]) -> Bool {
  claim if result {
    every j in 0..terms.size {
      every i in 0..j { terms[i].total < terms[j].total }
    }
  }

  for i in 1..terms.size {
    if terms[i - 1].total >= terms[i].total { return false }
  }

  true
}

inline fn Term.added_to(self, start: F64) -> F64 {
  claim identical(result, after_lanes([self], row_size, @total, start))

  var total = start, rest = @lanes
  spec var done = 0
  while rest != 0 {
    invariant 0 <= done <= row_size
    invariant every k in 0..row_size { has_bit(rest, k) == (k >= done and has_bit(@lanes, k)) }
    invariant identical(total, after_lanes([self], done, @total, start))

    lane = masks.first_set_bit(rest)
    prove every k in done..lane + 1 { identical(after_lanes([self], k, @total, start), total) }
    total += @amounts[lane]
    rest = masks.clear_first_set_bit(rest)
    spec done = lane + 1
  }

  prove every k in done..row_size + 1 { identical(after_lanes([self], k, @total, start), total) }
  total
}
