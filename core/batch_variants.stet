// Runs a batch for a program and for variants of it, which differ in a few of the loop's sources.
//
// A variant shares the base's rows until a step reads something that differs. So a change to one
// part of a board costs only the steps, and the batches, that it reaches.

import cpu/simd
import cpu/simd512
import ./batch { Batch, GaveUp, Passes, Term }
import ./kernel { Kernel, Step }
import ./rows { Lanes, lanes_where, row_size }

// A set of variants, with a bit for each.
pub type Variants = u32

pub const max_variants = 32

pub inline fn only(variant: Int) -> Variants { u32(1) << variant }

pub inline fn for_each_variant(variants: Variants, visit: fn(Int)) {
  var rest = variants
  while rest != 0 {
    visit(rest.trailing_zeros())
    rest &= rest - 1
  }
}

pub data Sources {
  base: List<F64>,
  by_variant: List<List<F64>>,
  differing: List<Variants>,  // For each source, the variants in which it isn't the base's.
}

pub data Results {
  base: List<Term> = [],
  // A variant's are empty if they're all the same as the base's.
  by_variant: List<List<Term>> = [],
  lost: Variants = 0,  // Those that took another path or index, so that nothing is known of them.
}

type Follower {
  differing: List<Variants>,  // For each slot, the variants that have a value of their own.
  places: List<u32>,          // For each variant and slot, the row for such a value, or else 0.
  terms: List<List<Term>>,
  has_own_terms: Variants = 0,
  lost: Variants = 0,
}

pub simd fn run(kernel: Kernel, sources: Sources, passes: Passes) -> Results fails GaveUp {
  simd512.enable()
  simd.enable_gathers()

  var batch = Batch(kernel, sources.base, passes, spare_rows: 2 * kernel.slot_count), at = 0
  var follower = Follower {
    differing: List.filled(kernel.slot_count, 0),
    places: List.filled(kernel.slot_count * sources.by_variant.size, 0),
    terms: List.filled(sources.by_variant.size, []),
  }

  for slot, differing in sources.differing[..kernel.inputs.size] {
    follower.differing[slot] = differing
    for_each_variant(differing, variant => {
      row = follower.own_row(edit batch, slot, variant)
      rows.set(edit batch.rows, row, sources.by_variant[variant][slot])
    })
  }

  while at < kernel.steps.size {
    (step, active) = (kernel.steps[at], batch.active)
    if step.kind is :update { follower.update(edit batch, step) }  // This needs the old value.
    at = batch.perform(kernel, sources.base, at)
    follower.follow(kernel, sources, edit batch, step, active)
  }

  Results { base: batch.into_terms(), by_variant: take follower.terms, lost: follower.lost }
}

// Repeats the step that the base has just performed, for each variant whose operands differ.
inline fn Follower.follow(
  edit self,
  kernel: Kernel,
  sources: Sources,
  edit batch: Batch,
  step: Step,
  active: Lanes,
) {
  differing = (@differing[step.left] | @differing[step.right]) & ~@lost
  match step.kind {
    :compute => {
      for_each_variant(differing, variant => {
        out = @own_row(edit batch, step.out, variant)
        (left, right) = (@row(step.left, variant), @row(step.right, variant))
        rows.compute(step.op, edit batch.rows, out, left, right, active)
      })

      @differing[step.out] = differing
    }
    :load => {
      @lost |= disagreeing(differing, variant => {
        (own, base) = (batch.rows[@row(step.right, variant)], batch.rows[step.right])
        active & lanes_where(k => own[k] != base[k]) == 0
      })

      table = kernel.tables[step.target]
      readers = batch.loaded_marks(sources.differing[table.offset..][..table.span.size]) & ~@lost
      for_each_variant(readers, variant => {
        batch.load_again(
          @own_row(edit batch, step.out, variant),
          table,
          sources.by_variant[variant],
        )
      })

      @differing[step.out] = readers
    }
    :contribute => @contribute(batch, step, differing)
    :narrow => @lost |= disagreeing(differing, variant => {
      (x, y) = (batch.rows[@row(step.left, variant)], batch.rows[@row(step.right, variant)])
      rows.compare(step.op, x, y, active) == batch.active
    })
    :next_pass => @lost |= disagreeing(differing, variant => {
      (indexes, counts) = (batch.rows[step.left], batch.rows[@row(step.right, variant)])
      active & lanes_where(k => indexes[k] < counts[k]) == batch.active
    })
    :update | :otherwise | :rejoin => {}
  }
}

inline fn Follower.update(edit self, edit batch: Batch, step: Step) {
  forgets = step.op is :move and batch.active == batch.lanes
  differing = (@differing[step.right] | if forgets { 0 } else { @differing[step.out] }) & ~@lost
  for_each_variant(differing, variant => {
    out = @own_row(edit batch, step.out, variant)
    if @differing[step.out] & only(variant) == 0 { batch.rows[out] = batch.rows[step.out] }
    rows.update(step.op, edit batch.rows, out, @row(step.right, variant), batch.written_lanes())
  })

  @differing[step.out] = differing
}

inline fn Follower.contribute(edit self, batch: Batch, step: Step, differing: Variants) {
  latest = batch.terms.size - 1
  for_each_variant(differing & ~@has_own_terms, variant => {
    @terms[variant].extend(batch.terms[..latest])
  })

  @has_own_terms |= differing
  for_each_variant(@has_own_terms, variant => {
    amounts = batch.rows[@row(step.right, variant)]
    @terms[variant].push(Term { ..batch.terms[latest], amounts })
  })
}

inline fn disagreeing(variants: Variants, agrees: fn(Int) -> Bool) -> Variants {
  var found: Variants = 0
  for_each_variant(variants, variant => {
    if not agrees(variant) { found |= only(variant) }
  })

  found
}

// Returns the row that holds a slot's value in a variant.
inline fn Follower.row(self, slot: Int, variant: Int) -> Int {
  if @differing[slot] & only(variant) == 0 {
    slot
  } else {
    @places[variant * @differing.size + slot]
  }
}

// Returns a row that only this variant uses for the slot.
inline fn Follower.own_row(edit self, edit batch: Batch, slot: Int, variant: Int) -> Int {
  edit place = @places[variant * @differing.size + slot]
  if place == 0 {
    place = u32(batch.rows.size)
    batch.rows.push([0.0; row_size])
  }

  place
}
