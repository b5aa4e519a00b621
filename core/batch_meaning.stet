// What a batch is meant to compute, for proofs. Plain batches, recorded ones and variants are each
// proved to follow this, and so to agree with one another.

import ./batch { Passes, Term, still_counting }
import ./batch_limits { long_streak, max_repeated_steps, max_terms, streak_after, weight_of }
import ./kernel { Kernel, Step, Table }
import ./rows { Lanes, Row, row_by, row_size }

pub spec data BatchState {
  at: Int = 0,
  rows: List<Row>,
  lanes: Lanes,
  active: Lanes,
  set_aside: List<Lanes> = [],
  terms: List<Term> = [],
  repeated_steps: Int = 0,
  streak: u16 = 0,
}

// What the passes add to the totals, or none if the batch gives up.
pub spec fn terms_of(kernel: Kernel, sources: [F64], passes: Passes) -> [Term]? {
  opaque

  outcome(kernel, sources, first_state(kernel, sources, passes))
}

pub spec fn first_state(kernel: Kernel, sources: [F64], passes: Passes) -> BatchState {
  lanes = if 1 <= passes.count <= row_size { rows.first_lanes(passes.count) } else { 0 }
  table = range_list(0, kernel.slot_count).map(slot => first_row(kernel, sources, passes, slot))
  BatchState { rows: table, lanes, active: lanes }
}

pub spec fn first_row(kernel: Kernel, sources: [F64], passes: Passes, slot: Int) -> Row {
  if slot == kernel.inputs.size + kernel.totals.size { return indexes_from(passes) }
  [if slot < kernel.inputs.size { sources.get(slot) else 0.0 } else { 0.0 }; row_size]
}

pub spec fn indexes_from(passes: Passes) -> Row { row_by(k => F64(passes.first) + F64(k)) }

pub spec fn outcome(kernel: Kernel, sources: [F64], state: BatchState) -> [Term]? {
  opaque

  decreases (
    max(0, max_repeated_steps - state.repeated_steps),
    max(0, kernel.steps.size - state.at),
  )

  if state.at >= kernel.steps.size { return state.terms }
  after = try next(kernel, sources, state)
  if is_further(after, state) { outcome(kernel, sources, after) } else { none }
}

// This is true of every step, and is why a batch ends.
pub spec fn is_further(after: BatchState, before: BatchState) -> Bool {
  before.repeated_steps < after.repeated_steps <= max_repeated_steps
    or (after.repeated_steps == before.repeated_steps and after.at > before.at)
}

// The state after one step, or none if the batch gives up there.
pub spec fn next(kernel: Kernel, sources: [F64], state: BatchState) -> BatchState? {
  opaque

  step = try kernel.steps.get(state.at)
  (x, y, z) =
    (try state.rows.get(step.left), try state.rows.get(step.right), try state.rows.get(step.out))
  (active, moved) = (state.active, BatchState { ..state, at: state.at + 1 })
  match step.kind {
    :compute => moved.with_row(step.out, rows.computed(step.op, x, y, active))
    :update =>
      moved.with_row(step.out, rows.updated(step.op, z, y, written_lanes(state.lanes, active)))
    :contribute => {
      if state.terms.size >= max_terms and state.streak >= long_streak { return none }
      term = Term { amounts: y, lanes: active, total: step.out - kernel.inputs.size }
      BatchState { ..moved, terms: state.terms + [term] }
    }
    :load => {
      table = try kernel.tables.get(step.target)
      if not are_indexes(y, table, active) { return none }
      moved.with_row(step.out, loaded(sources, table, y, active))
    }
    :narrow => {
      holding = try rows.compare(step.op, x, y, active)
      BatchState { ..moved, set_aside: state.set_aside + [active] }.narrowed(holding, step)
    }
    :otherwise => moved.narrowed((try state.set_aside.last()) & ~active, step)
    :next_pass => {
      staying = still_counting(kernel, step, x[0] + 1.0, y, active)
      streak = streak_after(state.streak, step, staying)
      counted = BatchState { ..moved, streak }.with_row(step.left, [x[0] + 1.0; row_size])
      if staying == 0 { return BatchState { ..counted, active: 0 } }
      repeated_steps = state.repeated_steps + weight_of(staying) * (state.at + 1 - step.target)
      if repeated_steps > max_repeated_steps { return none }
      BatchState { ..counted, at: step.target, active: staying, repeated_steps }
    }
    :rejoin => {
      restored = try state.set_aside.last()
      BatchState {
        ..moved,
        active: restored,
        set_aside: state.set_aside[..state.set_aside.size - 1],
      }
    }
  }
}

pub spec fn BatchState.with_row(self, slot: Int, row: Row) -> BatchState {
  if 0 <= slot < @rows.size {
    BatchState { ..self, rows: @rows.with_item_at(slot, row) }
  } else {
    self
  }
}

pub spec fn BatchState.narrowed(self, active: Lanes, step: Step) -> BatchState {
  BatchState { ..self, active, at: if active == 0 { step.target } else { @at } }
}

pub spec fn written_lanes(lanes: Lanes, active: Lanes) -> Lanes {
  if active == lanes { Lanes.max_value() } else { active }
}

pub spec fn nearest_index(table: Table, wanted: F64) -> Int {
  opaque

  claim result >= 0

  wanted.to_int_clamped(0, max(0, table.span.size - 1))
}

pub spec fn are_indexes(wanted: Row, table: Table, active: Lanes) -> Bool {
  every k in 0..row_size {
    if has_bit(active, k) { F64(nearest_index(table, wanted[k])) == wanted[k] }
  }
}

pub spec fn loaded(sources: [F64], table: Table, wanted: Row, active: Lanes) -> Row {
  opaque

  row_by(k => if has_bit(active, k) {
    sources.get(table.offset + nearest_index(table, wanted[k])) else 0.0
  } else {
    0.0
  })
}
