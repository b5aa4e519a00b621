// Runs a program together with variants of it, each of which has one register changed.
//
// They go from one batched loop to the next together, and share the work in those. A variant that
// can't keep up is dropped, so one that would fail or never end costs little.

import ./batch
import ./batch_limits { GaveUp }
import ./batch_variants { Results, Sources }
import ./bytecode { Bytecode, Instruction, Register }
import ./errors { Error }
import ./kernel { Kernel, picked, sources_in }
import ./loop_meaning { added_up, batch_terms, giving_up_is_final, totals_after, totals_of }
import ./loops { passes_of }
import ./machine { Loop, Run, Watcher, carries_on }
import ./meaning { ends_with }
import ./pass_counter { PassCounter }
import ./variant_rows { Variants, has, max_variants, only }

// Work outside the batches isn't shared, so with more of it than this, little would be saved.
const max_unshared_work = 20_000

// Each variant may need a row for each slot.
const max_slots = 1 << 10

pub data Change { register: Register, value: F64 }

// `number` is the position of the variant's change.
pub data Variant { number: Int, run: Run, meter: Meter = Meter {} }

// Whether the variant started from the program's registers with just its own change.
pub spec fn Variant.is_for(self, code: Bytecode, changes: [Change]) -> Bool {
  changes.get(@number) is some(change)
    and change.register < code.registers.size
    and identical(@run.first, code.registers.with_item_at(change.register, change.value))
}

// Returns the registers that the program ends with, the variants that reached the end with it, and
// how many loop passes it made. None of those variants made over `max_unshared_work` more.
pub fn run(code: Bytecode, changes: [Change]) -> (List<F64>, List<Variant>, Int) fails Error {
  require changes.size <= max_variants
  claim if succeeds { ends_with(code, code.registers, result.0) }
  claim if succeeds {
    every it in result.1 {
      it.is_for(code, changes) and ends_with(code, it.run.first, it.run.registers)
    }
  }

  var base = Run(code), counter = PassCounter(), variants = List<Variant>()
  if not code.kernels.is_empty() and code.registers.size <= max_unshared_work {
    for number, change in changes {
      variants.push(Variant { number, run: Run.changed(code, change.register, change.value) })
    }
  }

  while not variants.is_empty() {
    // Between loops, the base has done just what it would have done alone,
    invariant base.is_on_course(code) and identical(base.first, code.registers)

    // and so has each variant.
    invariant every it in variants { it.is_for(code, changes) and it.run.is_on_course(code) }

    stop = base.advance(code, edit counter)
    variants = catch_up(code, variants, stop, proof_only(changes))
    entered = stop else return (base.into_registers(), variants, counter.passes)
    proof carries_on(base, code, entered)
    variants = run_loop(
      code,
      entered,
      edit base,
      edit counter,
      variants,
      proof_only(changes),
    ) catch _ {
      []
    }
  }

  base.finish(code, edit counter)
  (base.into_registers(), [], counter.passes)
}

// Advances each variant, and returns those that stop where the base did.
fn catch_up(
  code: Bytecode,
  take variants: List<Variant>,
  stop: Loop?,
  changes: ProofOnly<List<Change>>,
) -> List<Variant> {
  proved require every it in variants { it.is_for(code, changes) and it.run.is_on_course(code) }
  claim every it in result { it.is_for(code, changes) and it.is_at(code, stop) }

  var kept = List<Variant>()
  for taken in take variants {
    var variant = taken
    own_stop = variant.run.advance(code, edit variant.meter) catch _ { continue }
    if variant.meter.has_had_enough() { return [] }  // The others would most likely do the same.
    if own_stop == stop { kept.push(variant) }
  }

  kept
}

spec fn Variant.is_at(self, code: Bytecode, stop: Loop?) -> Bool {
  if stop is some(entered) {
    @run.has_entered(code, entered)
  } else {
    ends_with(code, @run.first, @run.registers)
  }
}

// Takes the base through the loop, and returns the variants that went through it the same way.
fn run_loop(
  code: Bytecode,
  entered: Loop,
  edit base: Run,
  edit counter: PassCounter,
  take variants: List<Variant>,
  changes: ProofOnly<List<Change>>,
) -> List<Variant> fails GaveUp {
  proved require base.has_entered(code, entered)
  proved require every it in variants {
    it.is_for(code, changes) and it.run.has_entered(code, entered)
  }

  claim if fails {
    identical(base, old base) and base.totals_for(code, entered) is none
  }

  claim if succeeds {
    base.is_on_course(code) and identical(base.first, old base.first)
  }

  claim if succeeds {
    every it in result { it.is_for(code, changes) and it.run.is_on_course(code) }
  }

  kernel = code.kernels[entered.start]
  if kernel.slot_count > max_slots { variants.clear() }
  totals = Totals.of_loop(kernel, entered.pass_count, base, variants)
  base.skip(code, entered, totals.base)
  counter.add_loop(entered.pass_count)
  counter.add_inner_passes(totals.inner_passes)

  var kept = List<Variant>()
  for i, taken in take variants {
    if totals.lost & only(i) != 0 { continue }
    var variant = taken
    variant.run.skip(code, entered, totals.by_variant[i])
    kept.push(variant)
  }

  kept
}

// A loop's totals. Those of a variant that's lost mean nothing.
data Totals {
  base: List<F64>,
  by_variant: List<List<F64>>,
  lost: Variants = 0,
  inner_passes: Int = 0,
}

fn Totals.of_loop(kernel: Kernel, pass_count: Int, base: Run, variants: [Variant]) -> Totals
    fails GaveUp {
  require 0 < pass_count <= 1 << 52
  claim succeeds == (totals_of(kernel, base.registers, pass_count) is not none)
  claim if succeeds {
    identical(totals_of(kernel, base.registers, pass_count), some(result.base))
  }

  claim if succeeds {
    result.by_variant.size == variants.size and every i, it in variants {
      has(result.lost, i)
        or identical(totals_of(kernel, it.run.registers, pass_count), some(result.by_variant[i]))
    }
  }

  sources =
    Sources(kernel.sources(base.registers), variants.map(it => kernel.sources(it.run.registers)))
  var totals = Totals {
    base: kernel.starting_totals(base.registers),
    by_variant: variants.map(it => kernel.starting_totals(it.run.registers)),
  }

  spec first = totals

  count = loops.batch_count(pass_count)
  proof giving_up_is_final(kernel, sources.base, pass_count, first.base, count)
  var start = 0
  while start < count {
    invariant 0 <= start <= count and totals.are_after(kernel, sources, pass_count, first, start)

    wave = loops.wave(
      kernel,
      start,
      count,
      i => batch_variants.run(kernel, sources, passes_of(i, pass_count)),
    )
    prove every i, results in wave {
      results.are_right(kernel, sources, passes_of(start + i, pass_count))
    }

    for i, results in wave {
      invariant totals.are_after(kernel, sources, pass_count, first, start + i)

      totals.add(results)
    }

    start += wave.size
  }

  totals
}

// Whether these are the totals after the first `count` batches.
spec fn Totals.are_after(
  self,
  kernel: Kernel,
  sources: Sources,
  pass_count: Int,
  first: Totals,
  count: Int,
) -> Bool {
  identical(totals_after(kernel, sources.base, pass_count, first.base, count), some(@base))
    and @by_variant.size == first.by_variant.size == sources.by_variant.size
    and every i, own in sources.by_variant {
      has(@lost, i)
        or identical(
          totals_after(kernel, own, pass_count, first.by_variant[i], count),
          some(@by_variant[i]),
        )
    }
}

fn Totals.add(edit self, results: Results) {
  require results.by_variant.size == @by_variant.size
  claim @lost == old @lost | results.lost and @by_variant.size == old @by_variant.size
  claim identical(@base, added_up(results.base, old @base))
  claim every i, totals in @by_variant {
    identical(totals, added_up(results.terms(i), old @by_variant[i]))
  }

  @lost |= results.lost
  @inner_passes += results.inner_passes
  batch.add_up(results.base, edit @base)
  for i in 0..@by_variant.size { batch.add_up(results.terms(i), edit @by_variant[i]) }
}

// Counts the work that a run does outside the batches.
pub data Meter { work: Int = 0 }

pub Meter is Watcher {
  fn computed(edit self, _at: u32, _instruction: Instruction, _x: F64, _y: F64, _z: F64) {
    @work += 1
  }

  fn compared(edit self, _at: u32, _instruction: Instruction, _x: F64, _y: F64) { @work += 1 }

  fn indexed(edit self, _at: u32, _move: Instruction, _element: Register, _index: F64) {
    @work += 1
  }

  fn has_had_enough(self) -> Bool { @work > max_unshared_work }
}
