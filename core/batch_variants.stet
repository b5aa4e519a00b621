// Runs a batch for a program and for variants of it, which differ in a few of the loop's sources.
//
// A variant shares the base's rows until a step reads something that differs. So a change to one
// part of a board costs only the steps, and the batches, that it reaches.

import cpu/simd
import cpu/simd512
import ./batch { Batch, Passes, Term, still_counting }
import ./batch_limits { GaveUp }
import ./batch_meaning {
  BatchState, are_indexes, first_row, first_state, is_further, loaded, nearest_index, next, outcome,
  terms_of,
}
import ./step_lemmas {
  agree_in, changes_rows, changes_terms, same_indexes, same_path, shape_of_step, writes,
}
import ./kernel { Kernel, Step, Table }
import ./rows { Lanes, Row, lanes_where, row_size }
import ./variant_rows { VariantRows, Variants, has, max_variants, only, take_first }

// Each variant may need its own copy of a batch's terms, so past this many they're tried alone.
const max_shared_terms = 1 << 10

pub type Sources {
  pub readonly base: List<F64>,
  pub readonly by_variant: List<List<F64>>,
  differing: List<Variants>,  // For each source, the variants in which it isn't the base's.
}
  claim @by_variant.size <= max_variants and @differing.size == @base.size
  claim every variant, own in @by_variant { is_marked(@base, own, @differing, variant) }

spec fn is_marked(base: [F64], own: [F64], differing: [Variants], variant: Int) -> Bool {
  own.size == base.size
    and differing.size == base.size
    and every i in 0..base.size { has(differing[i], variant) or identical(own[i], base[i]) }
}

pub simd fn Sources.new(take base: List<F64>, take by_variant: List<List<F64>>) -> Sources {
  require by_variant.size <= max_variants
  claim identical(result.base, base) and identical(result.by_variant, by_variant)

  var differing = List<Variants>.filled(base.size, 0)
  for variant, own in by_variant { mark_differences(base, own, variant, edit differing) }

  Sources { base, by_variant, differing }
}

inline fn mark_differences(xs: [F64], ys: [F64], variant: Int, edit marks: [Variants]) {
  require xs.size == marks.size, ys.size == marks.size, 0 <= variant < max_variants
  claim is_marked(xs, ys, marks, variant)
  claim every i in 0..marks.size {
    every other in 0..max_variants { has(marks[i], other) or not has(old marks[i], other) }
  }

  for i in 0..marks.size {
    marks[i] |= if xs[i].bits() != ys[i].bits() { only(variant) } else { 0 }
  }
}

pub data Results {
  base: List<Term>,
  // A variant's are empty if they're all the same as the base's.
  by_variant: List<List<Term>>,
  lost: Variants,  // Those that took another path or index, so that nothing is known of them.
  inner_passes: Int,
}

pub inline fn Results.terms(self, variant: Int) -> [Term] {
  if @by_variant[variant].is_empty() { @base[..] } else { @by_variant[variant][..] }
}

// Whether the base, and each variant that wasn't lost, has the terms that it would have alone.
pub spec fn Results.are_right(self, kernel: Kernel, sources: Sources, passes: Passes) -> Bool {
  identical(terms_of(kernel, sources.base, passes), some(@base))
    and @by_variant.size == sources.by_variant.size
    and every variant, own in sources.by_variant {
      has(@lost, variant) or identical(terms_of(kernel, own, passes), some(@terms(variant)))
    }
}

type Follower {
  rows: VariantRows,
  terms: List<List<Term>>,
  has_own_terms: Variants = 0,
  lost: Variants = 0,
}

// The state that a variant's own batch would be in.
spec fn Follower.state(self, kernel: Kernel, batch: Batch, at: Int, variant: Int) -> BatchState {
  BatchState {
    ..batch.state(kernel, at),
    rows: @rows.all(batch.rows, variant),
    terms: @terms_in(batch.terms, variant),
  }
}

spec fn Follower.terms_in(self, base: [Term], variant: Int) -> [Term] {
  if has(@has_own_terms, variant) { @terms.get(variant) else [] } else { base }
}

spec fn Follower.fits(self, kernel: Kernel, sources: Sources, batch: Batch) -> Bool {
  @rows.fits(batch.rows)
    and @rows.slot_count() == kernel.slot_count
    and @terms.size == sources.by_variant.size
    and @knows_own_terms(batch.terms.size)
}

spec fn Follower.knows_own_terms(self, count: Int) -> Bool {
  every variant, own in @terms {
    if has(@has_own_terms, variant) { own.size == count > 0 } else { own.size == 0 }
  }
}

pub simd fn run(kernel: Kernel, sources: Sources, passes: Passes) -> Results fails GaveUp {
  claim succeeds == (terms_of(kernel, sources.base, passes) is not none)
  claim if succeeds { result.are_right(kernel, sources, passes) }

  simd512.enable()
  simd.enable_gathers()

  var batch = Batch(kernel, sources.base, passes, spare_rows: 2 * kernel.slot_count), at = 0
  var follower = Follower(kernel, sources, passes, edit batch)
  while at < kernel.steps.size {
    invariant follower.fits(kernel, sources, batch)
    invariant identical(
      outcome(kernel, sources.base, batch.state(kernel, at)),
      terms_of(kernel, sources.base, passes),
    )
    invariant every variant, own in sources.by_variant {
      has(follower.lost, variant)
        or identical(
          outcome(kernel, own, follower.state(kernel, batch, at, variant)),
          terms_of(kernel, own, passes),
        )
    }

    at = follower.perform(kernel, sources, edit batch, at)
    if batch.terms.size > max_shared_terms and follower.has_own_terms != 0 { follower.lose_all() }
  }

  inner_passes = batch.inner_passes
  Results {
    base: batch.into_terms(),
    by_variant: take follower.terms,
    lost: follower.lost,
    inner_passes,
  }
}

inline fn Follower.new(
  kernel: Kernel,
  sources: Sources,
  passes: Passes,
  edit batch: Batch,
) -> Follower {
  proved require batch.rows.size == kernel.slot_count
  proved require identical(batch.state(kernel, 0), first_state(kernel, sources.base, passes))
  claim result.fits(kernel, sources, batch)
  claim identical(batch.state(kernel, 0), first_state(kernel, sources.base, passes))
  claim every variant, own in sources.by_variant {
    identical(result.state(kernel, batch, 0, variant), first_state(kernel, own, passes))
  }

  var own_rows = VariantRows(kernel.slot_count)
  for slot, differing in sources.differing[..kernel.inputs.size] {
    invariant own_rows.fits(batch.rows) and own_rows.slot_count() == kernel.slot_count
    invariant own_rows.keeps_base(old batch.rows, batch.rows)
    invariant every variant, own in sources.by_variant {
      every i in 0..kernel.slot_count {
        identical(
          own_rows.value(batch.rows, i, variant),
          first_row(kernel, if i < slot { own } else { sources.base }, passes, i),
        )
      }
    }

    var rest = differing
    while rest != 0 {
      invariant own_rows.fits(batch.rows) and own_rows.slot_count() == kernel.slot_count
      invariant own_rows.keeps_base(old batch.rows, batch.rows)
      invariant every variant, own in sources.by_variant {
        every i in 0..kernel.slot_count {
          identical(
            own_rows.value(batch.rows, i, variant),
            first_row(
              kernel,
              if i < slot or (i == slot and not has(rest, variant)) { own } else { sources.base },
              passes,
              i,
            ),
          )
        }
      }

      variant = take_first(edit rest)
      own_rows.set(edit batch.rows, slot, variant, sources.by_variant[variant][slot])
    }
  }

  Follower { rows: own_rows, terms: List.filled(sources.by_variant.size, []) }
}

fn Follower.lose_all(edit self) {
  claim every variant in 0..max_variants {
    has(@lost, variant) and not has(@has_own_terms, variant)
  }

  claim @terms.size == old @terms.size and @terms.all(own => own.size == 0)

  (@lost, @has_own_terms) = (Variants.max_value(), 0)
  @terms = List.filled(@terms.size, [])
}

// Performs a step for the base, and repeats it for each variant whose operands differ.
inline fn Follower.perform(
  edit self,
  kernel: Kernel,
  sources: Sources,
  edit batch: Batch,
  at: Int,
) -> Int fails GaveUp {
  spec before = (old batch).state(kernel, at)

  proved require @fits(kernel, sources, batch)
  claim succeeds == (next(kernel, sources.base, before) is not none)
  claim if succeeds {
    @fits(kernel, sources, batch)
      and identical(next(kernel, sources.base, before), some(batch.state(kernel, result)))
      and is_further(batch.state(kernel, result), before)
  }

  claim if succeeds {
    every variant, own in sources.by_variant {
      if not has(@lost, variant) {
        not has(old @lost, variant)
          and identical(
            next(kernel, own, (old self).state(kernel, old batch, at, variant)),
            some(@state(kernel, batch, result, variant)),
          )
      }
    }
  }

  (step, active) = (kernel.steps[at], batch.active)
  if step.kind is :update { @rows.detach(edit batch.rows, step.out, @reading(step)) }
  spec table = batch.rows
  prove every variant in 0..max_variants {
    identical(@rows.all(table, variant), (old @rows).all(old batch.rows, variant))
  }

  prove identical(batch.state(kernel, at), before)

  following = batch.perform(kernel, sources.base, at)
  spec after = batch.state(kernel, following)
  proof shape_of_step(kernel, sources.base, before, after)

  @follow(kernel, sources, edit batch, step, active, proof_only(table), proof_only(before.terms))

  prove every variant, own in sources.by_variant {
    if not has(@lost, variant) {
      identical(
        next(kernel, own, (old self).state(kernel, old batch, at, variant)),
        some(@state(kernel, batch, following, variant)),
      )
    }
  } by {
    same_path(
      kernel,
      sources.base,
      own,
      before,
      after,
      (old self).state(kernel, old batch, at, variant),
      @state(kernel, batch, following, variant),
    )
  }

  following
}

// Repeats the step that the base has just performed. `table` and `terms` are what the base had
// before.
inline fn Follower.follow(
  edit self,
  kernel: Kernel,
  sources: Sources,
  edit batch: Batch,
  step: Step,
  active: Lanes,
  table: ProofOnly<List<Row>>,
  terms: ProofOnly<List<Term>>,
) {
  proved require @rows.fits(table) and @rows.slot_count() == kernel.slot_count
  proved require @terms.size == sources.by_variant.size and @knows_own_terms(terms.size)
  proved require step.names_slots(kernel.slot_count) and batch.rows.size == table.size
  proved require every i in 0..table.size { writes(step, i) or identical(batch.rows[i], table[i]) }
  proved require changes_rows(
    kernel,
    sources.base,
    step,
    active,
    batch.active,
    batch.lanes,
    table[..kernel.slot_count],
    batch.rows[..kernel.slot_count],
  )
  proved require changes_terms(kernel, step, active, table[step.right], terms, batch.terms)
  proved require if step.kind is :update { @reading(step) & ~@rows.differing[step.out] == 0 }
  proved require if step.kind is :load {
    kernel.tables.get(step.target) is some(it) and batch.has_indexes(it, table[step.right])
  }

  claim @fits(kernel, sources, batch)
  claim batch.only_rows_differ(old batch) and @rows.keeps_base(old batch.rows, batch.rows)
  claim every variant in 0..sources.by_variant.size {
    has(@lost, variant) or not has(old @lost, variant)
  }

  claim every variant, own in sources.by_variant {
    has(@lost, variant)
      or changes_rows(
        kernel,
        own,
        step,
        active,
        batch.active,
        batch.lanes,
        (old @rows).all(table, variant),
        @rows.all(batch.rows, variant),
      )
  }

  claim every variant in 0..sources.by_variant.size {
    has(@lost, variant)
      or changes_terms(
        kernel,
        step,
        active,
        (old @rows).value(table, step.right, variant),
        (old self).terms_in(terms, variant),
        @terms_in(batch.terms, variant),
      )
  }

  prove every slot in 0..kernel.slot_count {
    every variant in 0..max_variants {
      identical(
        @rows.value(batch.rows, slot, variant),
        if has(@rows.differing[slot], variant) {
          @rows.value(table, slot, variant)
        } else {
          batch.rows[slot]
        },
      )
    }
  }

  match step.kind {
    :compute => @rows.compute(edit batch.rows, step, @reading(step), active)
    :update => @rows.update(edit batch.rows, step, @lost, batch.written_lanes())
    :load => @load(kernel.tables[step.target], sources, edit batch, step)
    :contribute => @contribute(batch, step)
    :narrow => @lost |= @disagreeing(
      batch.rows,
      step,
      (x, y) => rows.compare(step.op, x, y, active) == batch.active,
    )
    :next_pass => {
      index = batch.rows[step.left][0]
      @lost |= @rows.differing[step.left]
      @lost |= @disagreeing(
        batch.rows,
        step,
        (_, counts) => still_counting(kernel, step, index, counts, active) == batch.active,
      )
    }
    :otherwise | :rejoin => {}
  }
}

inline fn Follower.load(edit self, table: Table, sources: Sources, edit batch: Batch, step: Step) {
  spec wanted = old batch.rows[step.right]

  proved require @rows.fits(batch.rows)
    and step.kind is :load
    and step.names_slots(@rows.slot_count())
  proved require batch.has_indexes(table, wanted) and are_indexes(wanted, table, batch.active)
  proved require identical(batch.rows[step.out], loaded(sources.base, table, wanted, batch.active))
  claim @rows.only_changes(batch.rows, old @rows, old batch.rows, step.out)
    and batch.only_rows_differ(old batch)
  claim identical(@terms, old @terms)
    and @has_own_terms == old @has_own_terms
    and old @lost & ~@lost == 0
  claim every variant, own in sources.by_variant {
    if not has(@lost, variant) {
      are_indexes((old @rows).value(old batch.rows, step.right, variant), table, batch.active)
        and identical(
          @rows.value(batch.rows, step.out, variant),
          loaded(own, table, (old @rows).value(old batch.rows, step.right, variant), batch.active),
        )
    }
  }

  (active, indexes) = (batch.active, batch.rows[step.right])
  @lost |= @disagreeing(
    batch.rows,
    step,
    (_, own) => active & lanes_where(k => own[k] != indexes[k]) == 0,
  )

  readers = batch.loaded_marks(sources.differing[table.offset..][..table.span.size]) & ~@lost
  prove every variant, own in sources.by_variant {
    if not has(@lost, variant) and not has(readers, variant) {
      identical(loaded(own, table, wanted, active), loaded(sources.base, table, wanted, active))
    }
  } by {
    prove every k in 0..row_size {
      if has_bit(active, k) {
        not has(sources.differing[table.offset + nearest_index(table, wanted[k])], variant)
      }
    }
  }

  @rows.load(edit batch, step.out, table, sources.by_variant, readers, proof_only(wanted))
  prove every variant, own in sources.by_variant {
    if not has(@lost, variant) {
      are_indexes((old @rows).value(old batch.rows, step.right, variant), table, active)
        and identical(
          loaded(own, table, wanted, active),
          loaded(own, table, (old @rows).value(old batch.rows, step.right, variant), active),
        )
    }
  } by {
    same_indexes(own, table, active, (old @rows).value(old batch.rows, step.right, variant), wanted)
  }
}

// Returns the variants that are still followed, and have an operand of their own.
inline fn Follower.reading(self, step: Step) -> Variants {
  (@rows.differing[step.left] | @rows.differing[step.right]) & ~@lost
}

inline fn Follower.disagreeing(
  self,
  table: [Row],
  step: Step,
  agrees: fn(Row, Row) -> Bool,
) -> Variants {
  var found: Variants = 0, rest = @reading(step)
  while rest != 0 {
    invariant every variant in 0..max_variants {
      if has(@reading(step), variant) and not has(rest, variant) and not has(found, variant) {
        agrees(@rows.value(table, step.left, variant), @rows.value(table, step.right, variant))
      }
    }

    variant = take_first(edit rest)
    (x, y) = (table[@rows.row(step.left, variant)], table[@rows.row(step.right, variant)])
    if not agrees(x, y) { found |= only(variant) }
  }

  found
}

// Adds the base's latest term, with their own amounts, for the variants whose terms differ.
inline fn Follower.contribute(edit self, batch: Batch, step: Step) {
  spec earlier = batch.terms[..batch.terms.size - 1]

  proved require @knows_own_terms(batch.terms.size - 1)
    and @terms.size <= max_variants
    and batch.terms.size > 0
  proved require step.right < @rows.slot_count() and @rows.fits(batch.rows)
  proved require identical(batch.terms[batch.terms.size - 1].amounts, batch.rows[step.right])
  claim @knows_own_terms(batch.terms.size) and @terms.size == old @terms.size
  claim identical(@rows, old @rows) and @lost == old @lost
  claim every variant in 0..@terms.size {
    has(@lost, variant)
      or identical(
        @terms_in(batch.terms, variant),
        (old self).terms_in(earlier, variant) + [@latest_term(batch, step, variant)],
      )
  }

  latest = batch.terms.size - 1
  @has_own_terms |= @rows.differing[step.right] & ~@lost
  var rest = @has_own_terms
  while rest != 0 {
    invariant @terms.size == old @terms.size and rest & ~@has_own_terms == 0
    invariant every variant, own in @terms {
      identical(
        own,
        if has(@has_own_terms, variant) and not has(rest, variant) {
          (old self).terms_in(earlier, variant) + [@latest_term(batch, step, variant)]
        } else {
          old @terms[variant]
        },
      )
    }

    variant = take_first(edit rest)
    if @terms[variant].is_empty() { @terms[variant].extend(batch.terms[..latest]) }
    amounts = batch.rows[@rows.row(step.right, variant)]
    @terms[variant].push(Term { ..batch.terms[latest], amounts })
  }
}

spec fn Follower.latest_term(self, batch: Batch, step: Step, variant: Int) -> Term {
  require batch.terms.size > 0

  Term {
    ..batch.terms[batch.terms.size - 1],
    amounts: @rows.value(batch.rows, step.right, variant),
  }
}
