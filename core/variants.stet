// Runs a program together with variants of it, each of which has one register changed.
//
// They go from one batched loop to the next together, and share the work in those. A variant that
// can't keep up is dropped, so one that would fail or never end costs little.

import ./batch { GaveUp }
import ./batch_variants { Results, Sources }
import ./bytecode { Bytecode, Instruction, Register }
import ./errors { Error }
import ./loops
import ./machine { Loop, Nobody, Run, Watcher }
import ./variant_rows { Variants, has, max_variants, only }

// Work outside the batches isn't shared, so with more of it than this, little would be saved.
const max_unshared_work = 20_000

// Each variant may need a row for each slot.
const max_slots = 1 << 10

pub data Change { register: Register, value: F64 }

// `number` is the position of the variant's change.
pub data Variant { number: Int, run: Run, meter: Meter = Meter {} }

// Returns the registers that the program ends with, and the variants that reached the end with it.
pub fn run(code: Bytecode, changes: [Change]) -> (List<F64>, List<Variant>) fails Error {
  require changes.size <= max_variants

  var base = Run(code), nobody = Nobody {}, variants = List<Variant>()
  if not code.kernels.is_empty() and code.registers.size <= max_unshared_work {
    for number, change in changes {
      variants.push(Variant { number, run: Run.changed(code, change.register, change.value) })
    }
  }

  while not variants.is_empty() {
    stop = base.advance(code, edit nobody)
    variants = catch_up(code, variants, stop)
    entered = stop else return (base.into_registers(), variants)
    run_loop(code, entered, edit base, edit variants) catch _ { variants.clear() }
  }

  base.finish(code)
  (base.into_registers(), [])
}

// Advances each variant, and returns those that stop where the base did.
fn catch_up(code: Bytecode, take variants: List<Variant>, stop: Loop?) -> List<Variant> {
  var kept = List<Variant>()
  for taken in take variants {
    var variant = taken
    own_stop = variant.run.advance(code, edit variant.meter) catch _ { continue }
    if variant.meter.has_had_enough() { return [] }  // The others would most likely do the same.
    if own_stop == stop { kept.push(variant) }
  }

  kept
}

fn run_loop(code: Bytecode, entered: Loop, edit base: Run, edit variants: List<Variant>)
    fails GaveUp {
  kernel = code.kernels[entered.start]
  if kernel.slot_count > max_slots { variants.clear() }
  sources = Sources(
    kernel.sources(base.registers),
    variants.map(variant => kernel.sources(variant.run.registers)),
  )
  var base_totals = kernel.starting_totals(base.registers), lost: Variants = 0
  var totals = variants.map(variant => kernel.starting_totals(variant.run.registers))
  loops.in_waves(
    kernel,
    loops.batch_count(entered.pass_count),
    _ => Results { base: [], by_variant: [], lost: 0 },
    (i, edit results) => {
      results = batch_variants.run(kernel, sources, loops.passes_of(i, entered.pass_count))
    },
    (_, take results) => {
      lost |= results.lost
      batch.add_up(results.base, edit base_totals)
      for i, own in results.by_variant {
        batch.add_up(if own.is_empty() { results.base[..] } else { own[..] }, edit totals[i])
      }
    },
  )

  base.skip(code, entered, base_totals)
  for i in reverse 0..variants.size {
    variants[i].run.skip(code, entered, totals[i])
    if lost & only(i) != 0 { _ = variants.remove(i) }
  }
}

// Counts the work that a run does outside the batches.
pub data Meter { work: Int = 0 }

pub Meter is Watcher {
  fn computed(edit self, _at: u32, _instruction: Instruction, _x: F64, _y: F64, _z: F64) {
    @work += 1
  }

  fn compared(edit self, _at: u32, _instruction: Instruction, _x: F64, _y: F64) { @work += 1 }

  fn indexed(edit self, _at: u32, _move: Instruction, _element: Register, _index: F64) {
    @work += 1
  }

  fn has_had_enough(self) -> Bool { @work > max_unshared_work }
}
