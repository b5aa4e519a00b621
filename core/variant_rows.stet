// The rows in which variants differ from the base. They go after the base's, in the same list.

import ./batch { Batch }
import ./batch_meaning { loaded }
import ./kernel { Step, Table }
import ./rows { Lanes, Row, row_size }

// A set of variants, with a bit for each.
pub type Variants = u32

pub const max_variants = 32

pub spec fn has(variants: Variants, variant: Int) -> Bool { has_bit32(variants, variant) }
pub inline fn only(variant: Int) -> Variants { u32(1) << variant }

// Removes a variant from the set, and returns it.
pub inline fn take_first(edit variants: Variants) -> Int {
  require variants != 0
  claim 0 <= result < max_variants and has(old variants, result)
  claim every other in 0..max_variants {
    has(variants, other) == (has(old variants, other) and other != result)
  }

  variant = variants.trailing_zeros()
  variants &= variants - 1
  variant
}

pub type VariantRows {
  // For each slot, the variants that have a value of their own.
  pub readonly differing: List<Variants>,
  // For each slot and variant, the row for such a value, or else 0.
  places: List<[u32; max_variants]>,
}

pub fn VariantRows.new(slot_count: Size) -> VariantRows {
  claim result.slot_count() == slot_count
  claim every table: List<Row> {
    if table.size >= slot_count > 0 { result.fits(table) }
  }

  claim every variants in result.differing { variants == 0 }

  VariantRows {
    differing: List.filled(slot_count, 0),
    places: List.filled(slot_count, [0; max_variants]),
  }
}

pub spec fn VariantRows.slot_count(self) -> Int { @differing.size }

// Whether each value of a variant's own has a row in the table, which nothing else uses.
pub spec fn VariantRows.fits(self, table: [Row]) -> Bool {
  0 < @slot_count() <= table.size
    and @places.size == @slot_count()
    and @are_places_below(table.size)
}

spec fn VariantRows.are_places_below(self, size: Int) -> Bool {
  opaque

  require @places.size == @slot_count()

  every slot in 0..@slot_count() {
    every variant in 0..max_variants {
      if @places[slot][variant] == 0 {
        not has(@differing[slot], variant)
      } else {
        @slot_count() <= @places[slot][variant] < size and every other_slot in 0..@slot_count() {
          every other in 0..max_variants {
            @places[other_slot][other] != @places[slot][variant]
              or (other_slot == slot and other == variant)
          }
        }
      }
    }
  }
}

// Returns the row that holds a slot's value in a variant.
pub inline fn VariantRows.row(self, slot: Int, variant: Int) -> Int {
  claim every table: List<Row> {
    if result < table.size { identical(table[result], @value(table, slot, variant)) }
  }

  if @differing[slot] & only(variant) == 0 { slot } else { @places[slot][variant] }
}

pub spec fn VariantRows.value(self, table: [Row], slot: Int, variant: Int) -> Row {
  row = if has(@differing.get(slot) else 0, variant) and @places.get(slot) is some(places) {
    Int(places[variant])
  } else {
    slot
  }

  table.get(row) else [0.0; row_size]
}

// The rows that a variant's own batch would have.
pub spec fn VariantRows.all(self, table: [Row], variant: Int) -> [Row] {
  range_list(0, @slot_count()).map(slot => @value(table, slot, variant))
}

pub spec fn VariantRows.keeps_base(self, before: [Row], after: [Row]) -> Bool {
  @slot_count() <= min(before.size, after.size)
    and identical(after[..@slot_count()], before[..@slot_count()])
}

// Whether all that changed is what some variants have in the slot `out`.
pub spec fn VariantRows.only_changes(
  self,
  table: [Row],
  earlier: VariantRows,
  before: [Row],
  out: Int,
) -> Bool {
  @fits(table)
    and @slot_count() == earlier.slot_count()
    and @keeps_base(before, table)
    and every slot in 0..@slot_count() {
      slot == out
        or (@differing[slot] == earlier.differing[slot] and every variant in 0..max_variants {
          identical(@value(table, slot, variant), earlier.value(before, slot, variant))
        })
    }
}

// Gives a variant its own value in a slot, and returns its row, which is still to be filled in.
inline fn VariantRows.claim_row(edit self, edit table: List<Row>, slot: Int, variant: Int) -> Int {
  proved require @fits(table) and 0 <= slot < @slot_count() and 0 <= variant < max_variants
  claim @only_changes(table, old self, old table, slot)
  claim @differing[slot] == old @differing[slot] | only(variant)
  claim @slot_count() <= result < table.size and result == @places[slot][variant]
  claim every other in 0..max_variants {
    if other != variant or has(old @differing[slot], variant) {
      identical(@value(table, slot, other), (old self).value(old table, slot, other))
    }
  }

  edit place = @places[slot][variant]
  if place == 0 {
    place = u32(table.size)
    table.push([0.0; row_size])
  }

  row = Int(place)
  @differing[slot] |= only(variant)
  row
}

// Writing a variant's own row changes nothing else.
proof fn writes_one_value(own: VariantRows, table: [Row], slot: Int, variant: Int, row: Row) {
  require own.fits(table), 0 <= slot < own.slot_count(), has(own.differing[slot], variant)

  spec after = table.with_item_at(own.places[slot][variant], row)
  claim own.only_changes(after, own, table, slot)
  claim every other in 0..max_variants {
    identical(
      own.value(after, slot, other),
      if other == variant { row } else { own.value(table, slot, other) },
    )
  }
}

// Gives a variant the same number in every lane of a slot.
pub inline fn VariantRows.set(
  edit self,
  edit table: List<Row>,
  slot: Int,
  variant: Int,
  number: F64,
) {
  proved require @fits(table) and 0 <= slot < @slot_count() and 0 <= variant < max_variants
  claim @only_changes(table, old self, old table, slot)
  claim every other in 0..max_variants {
    identical(
      @value(table, slot, other),
      if other == variant { [number; row_size] } else { (old self).value(old table, slot, other) },
    )
  }

  row = @claim_row(edit table, slot, variant)
  rows.set(edit table, row, number)
}

// Repeats a `compute` step for some variants. The others get the base's result.
pub inline fn VariantRows.compute(
  edit self,
  edit table: List<Row>,
  step: Step,
  variants: Variants,
  lanes: Lanes,
) {
  proved require @fits(table) and step.kind is :compute and step.names_slots(@slot_count())
  claim @only_changes(table, old self, old table, step.out)
  claim every variant in 0..max_variants {
    identical(
      @value(table, step.out, variant),
      if has(variants, variant) {
        (old self).computed(old table, step, variant, lanes)
      } else {
        table[step.out]
      },
    )
  }

  @differing[step.out] = 0
  var rest = variants
  while rest != 0 {
    invariant @only_changes(table, old self, old table, step.out) and rest & ~variants == 0
    invariant every variant in 0..max_variants {
      identical(
        @value(table, step.out, variant),
        if has(variants, variant) and not has(rest, variant) {
          (old self).computed(old table, step, variant, lanes)
        } else {
          table[step.out]
        },
      )
    }

    variant = take_first(edit rest)
    out = @claim_row(edit table, step.out, variant)
    proof writes_one_value(self, table, step.out, variant, @computed(table, step, variant, lanes))
    rows.compute(
      step.op,
      edit table,
      out,
      @row(step.left, variant),
      @row(step.right, variant),
      lanes,
    )
  }
}

pub spec fn VariantRows.computed(
  self,
  table: [Row],
  step: Step,
  variant: Int,
  lanes: Lanes,
) -> Row {
  rows.computed(
    step.op,
    @value(table, step.left, variant),
    @value(table, step.right, variant),
    lanes,
  )
}

// Gives some variants their own copies of a variable, before the base changes it.
pub inline fn VariantRows.detach(edit self, edit table: List<Row>, slot: Int, variants: Variants) {
  proved require @fits(table) and 0 <= slot < @slot_count()
  claim @only_changes(table, old self, old table, slot)
  claim @differing[slot] == old @differing[slot] | variants
  claim every variant in 0..max_variants {
    identical(@value(table, slot, variant), (old self).value(old table, slot, variant))
  }

  var rest = variants & ~@differing[slot]
  while rest != 0 {
    invariant @differing[slot] | rest == old @differing[slot] | variants
      and @differing[slot] & rest == 0

    variant = take_first(edit rest)
    row = @claim_row(edit table, slot, variant)
    proof writes_one_value(self, table, slot, variant, table[slot])
    table[row] = table[slot]
  }
}

// Repeats an `update` step for the variants that have their own copies of its variable, unless
// they're lost.
pub inline fn VariantRows.update(
  edit self,
  edit table: List<Row>,
  step: Step,
  lost: Variants,
  lanes: Lanes,
) {
  proved require @fits(table) and step.out < @slot_count() and step.right < @slot_count()
  claim @only_changes(table, old self, old table, step.out)
  claim every variant in 0..max_variants {
    identical(
      @value(table, step.out, variant),
      if has((old self).updating(step, lost, lanes), variant) {
        (old self).updated(old table, step, variant, lanes)
      } else {
        table[step.out]
      },
    )
  }

  variants = @updating(step, lost, lanes)
  @differing[step.out] = variants
  var rest = variants
  while rest != 0 {
    invariant @only_changes(table, old self, old table, step.out)
    invariant @differing[step.out] == variants and rest & ~variants == 0
    invariant every variant in 0..max_variants {
      if has(variants, variant) {
        identical(
          @value(table, step.out, variant),
          if has(rest, variant) {
            (old self).value(old table, step.out, variant)
          } else {
            (old self).updated(old table, step, variant, lanes)
          },
        )
      }
    }

    variant = take_first(edit rest)
    proof writes_one_value(self, table, step.out, variant, @updated(table, step, variant, lanes))
    rows.update(step.op, edit table, @row(step.out, variant), @row(step.right, variant), lanes)
  }
}

// A variable that's wholly overwritten goes back to the base's, unless its new value differs.
pub inline fn VariantRows.updating(self, step: Step, lost: Variants, lanes: Lanes) -> Variants {
  forgets = step.op is :move and lanes == Lanes.max_value()
  @differing[step.out] & ~lost & if forgets { @differing[step.right] } else { Variants.max_value() }
}

pub spec fn VariantRows.updated(self, table: [Row], step: Step, variant: Int, lanes: Lanes) -> Row {
  rows.updated(step.op, @value(table, step.out, variant), @value(table, step.right, variant), lanes)
}

// Repeats the batch's latest `load` for some variants, from their own sources. The others get the
// base's result.
pub inline fn VariantRows.load(
  edit self,
  edit batch: Batch,
  out: Int,
  table: Table,
  sources: [List<F64>],
  variants: Variants,
  wanted: ProofOnly<Row>,
) {
  proved require @fits(batch.rows) and 0 <= out < @slot_count() and batch.has_indexes(table, wanted)
  claim @only_changes(batch.rows, old self, old batch.rows, out)
    and batch.only_rows_differ(old batch)
  claim every variant in 0..min(sources.size, max_variants) {
    identical(
      @value(batch.rows, out, variant),
      if has(variants, variant) {
        loaded(sources[variant], table, wanted, batch.active)
      } else {
        batch.rows[out]
      },
    )
  }

  @differing[out] = 0
  var rest = variants
  while rest != 0 {
    invariant rest & ~variants == 0
    invariant every variant in 0..min(sources.size, max_variants) {
      identical(
        @value(batch.rows, out, variant),
        if has(variants, variant) and not has(rest, variant) {
          loaded(sources[variant], table, wanted, batch.active)
        } else {
          batch.rows[out]
        },
      )
    }

    variant = take_first(edit rest)
    (row, own) = (@claim_row(edit batch.rows, out, variant), sources[variant])
    proof writes_one_value(self, batch.rows, out, variant, loaded(own, table, wanted, batch.active))
    batch.load_again(row, table, own)
  }
}
