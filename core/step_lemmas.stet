// Splits a batch's step into what it does to the rows, to the terms and to the path. That's how a
// variant is proved to keep up with the base.

import ./batch { Term, still_counting }
import ./batch_meaning { BatchState, are_indexes, loaded, nearest_index, next, written_lanes }
import ./kernel { Kernel, Step, Table }
import ./rows { Lanes, Row, row_size }

pub spec fn writes(step: Step, slot: Int) -> Bool {
  match step.kind {
    :compute | :update | :load => slot == step.out
    :next_pass => slot == step.left
    else => false
  }
}

// Whether the step turns the rows `before` into those `after`, and leaves the lanes `staying`
// active.
pub spec fn changes_rows(
  kernel: Kernel,
  sources: [F64],
  step: Step,
  active: Lanes,
  staying: Lanes,
  lanes: Lanes,
  before: [Row],
  after: [Row],
) -> Bool {
  if not step.names_slots(before.size) or after.size != before.size { return false }
  (x, y, z) = (before[step.left], before[step.right], after[step.out])
  (every slot in 0..before.size { writes(step, slot) or identical(after[slot], before[slot]) })
    and match step.kind {
      :compute => identical(z, rows.computed(step.op, x, y, active))
      :update => staying == active
        and identical(z, rows.updated(step.op, before[step.out], y, written_lanes(lanes, active)))
      :load => staying == active
        and kernel.tables.get(step.target) is some(table)
        and are_indexes(y, table, active)
        and identical(z, loaded(sources, table, y, active))
      :narrow => rows.compare(step.op, x, y, active) == staying
      :next_pass => identical(after[step.left], [x[0] + 1.0; row_size])
        and still_counting(kernel, step, x[0] + 1.0, y, active) == staying
      :contribute | :otherwise | :rejoin => true
    }
}

pub spec fn changes_terms(
  kernel: Kernel,
  step: Step,
  active: Lanes,
  amounts: Row,
  before: [Term],
  after: [Term],
) -> Bool {
  if step.kind is not :contribute { return identical(after, before) }
  identical(after, before + [Term { amounts, lanes: active, total: step.out - kernel.inputs.size }])
}

pub spec fn changes_data(
  kernel: Kernel,
  sources: [F64],
  before: BatchState,
  after: BatchState,
) -> Bool {
  kernel.steps.get(before.at) is some(step)
    and after.lanes == before.lanes
    and changes_rows(
      kernel, sources, step, before.active, after.active, before.lanes, before.rows, after.rows,
    )
    and changes_terms(
      kernel,
      step,
      before.active,
      before.rows[step.right],
      before.terms,
      after.terms,
    )
}

pub proof fn shape_of_step(kernel: Kernel, sources: [F64], before: BatchState, after: BatchState) {
  require before.rows.size == kernel.slot_count,
    identical(next(kernel, sources, before), some(after))
  claim changes_data(kernel, sources, before, after)
}

// A batch with other data takes the base's step, if that leaves the same lanes active.
pub proof fn same_path(
  kernel: Kernel,
  sources: [F64],
  own_sources: [F64],
  before: BatchState,
  after: BatchState,
  own_before: BatchState,
  own_after: BatchState,
) {
  require identical(next(kernel, sources, before), some(after))
  require identical(own_before, BatchState {
    ..before,
    rows: own_before.rows,
    terms: own_before.terms,
  })

  require identical(own_after, BatchState { ..after, rows: own_after.rows, terms: own_after.terms })
  require own_before.terms.size == before.terms.size
  require changes_data(kernel, own_sources, own_before, own_after)
  claim identical(next(kernel, own_sources, own_before), some(own_after))
}

pub spec fn agree_in(lanes: Lanes, x: Row, y: Row) -> Bool {
  every k in 0..row_size {
    if has_bit(lanes, k) { x[k] == y[k] }
  }
}

pub proof fn same_indexes(sources: [F64], table: Table, active: Lanes, x: Row, y: Row) {
  require agree_in(active, x, y), are_indexes(y, table, active)
  claim are_indexes(x, table, active)
  claim identical(loaded(sources, table, x, active), loaded(sources, table, y, active))
}
