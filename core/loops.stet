// Divides a loop's passes into batches, and runs those on all the cores.

import parallel
import ./batch { Passes, Term }
import ./batch_limits { GaveUp }
import ./batch_meaning { terms_of }
import ./kernel { Kernel, picked }
import ./loop_meaning { batch_terms, giving_up_is_final, totals_after, totals_of }
import ./pass_counter { PassCounter }
import ./rows { chunk_size, row_size }

// How many batches are run before their results are collected, which bounds the memory that those
// take.
pub const wave_size = 16

// Fewer steps than this are finished sooner on one core.
const min_shared_steps = 1500

// Fills in the results of one wave, with `work` on each and its position.
//
// The caller makes the results, with any large buffers, because memory that one core allocates and
// another frees piles up in the allocator's caches.
pub inline fn fill_wave<R: Owned>(kernel: Kernel, edit results: [R], work: pure fn(Int, edit R)) {
  if is_worth_sharing(kernel, results.size) {
    results.parallel_each(work)
  } else {
    for i, edit result in results { work(i, edit result) }
  }
}

// Returns the results of the wave that begins with batch `start`, of `count` in all. This is for
// results that have no large buffers.
pub inline fn wave<R: Owned>(
  kernel: Kernel,
  start: Int,
  count: Int,
  work: pure fn(Int) -> R fails GaveUp,
) -> List<R> fails GaveUp {
  size = min(wave_size, count - start)
  if is_worth_sharing(kernel, size) {
    parallel.filled_by(size, i => work(start + i))
  } else {
    List.filled_by(size, i => work(start + i))
  }
}

pub fn is_worth_sharing(kernel: Kernel, batches: Int) -> Bool {
  batches > 1 and batches * kernel.cost >= min_shared_steps
}

pub fn batch_count(pass_count: Int) -> Int { pass_count.ceil_div(row_size) }

// Shares the passes out evenly, in whole chunks.
pub fn passes_of(batch: Int, pass_count: Int) -> Passes {
  require 0 <= batch < 1 << 52, batch * row_size < pass_count <= 1 << 52
  claim never panics

  (chunks, batches) = (pass_count.ceil_div(chunk_size), batch_count(pass_count))
  (share, extra) = (chunks / batches, chunks % batches)

  // The last batches get the chunks that are left over.
  before = max(0, batch - (batches - extra))
  first = (batch * share + before) * chunk_size
  size = (share + Int(batch >= batches - extra)) * chunk_size
  Passes { first, count: min(size, pass_count - first) }
}

// Each pass is in exactly one batch, and the batches are in order.
pub proof fn batches_cover_the_loop(batch: Int, pass_count: Int) {
  require 0 < pass_count <= 1 << 52, 0 <= batch < batch_count(pass_count)

  spec passes = passes_of(batch, pass_count)
  claim 1 <= passes.count <= row_size
  claim if batch == 0 { passes.first == 0 }
  claim passes.first + passes.count
    == if batch + 1 == batch_count(pass_count) {
      pass_count
    } else {
      passes_of(batch + 1, pass_count).first
    }
}

// Runs a loop, and returns its totals, which mean nothing if the counter has had enough. If it
// gives up, it counts no passes, since they'll all be run again.
pub fn run(
  kernel: Kernel,
  registers: [F64],
  pass_count: Int,
  edit counter: PassCounter,
) -> List<F64> fails GaveUp {
  require 0 < pass_count <= 1 << 52
  claim counter.limit == old counter.limit
  claim if fails {
    totals_of(kernel, registers, pass_count) is none and counter == old counter
  }

  claim if succeeds and not counter.has_had_enough() {
    identical(totals_of(kernel, registers, pass_count), some(result))
  }

  sources = kernel.sources(registers)
  var totals = kernel.starting_totals(registers)
  spec first = totals
  count = batch_count(pass_count)
  proof giving_up_is_final(kernel, sources, pass_count, first, count)
  var start = 0, counted = counter
  counted.add_loop(pass_count)
  while start < count and not counted.has_had_enough() {
    invariant identical(totals_after(kernel, sources, pass_count, first, start), some(totals))

    results = wave(kernel, start, count, i => batch.run(kernel, sources, passes_of(i, pass_count)))
    prove every i, work in results {
      identical(terms_of(kernel, sources, passes_of(start + i, pass_count)), some(work.terms))
    }

    for i, work in results {
      invariant identical(totals_after(kernel, sources, pass_count, first, start + i), some(totals))

      batch.add_up(work.terms, edit totals)
      counted.add_inner_passes(work.inner_passes)
    }

    start += results.size
  }

  counter = counted
  totals
}
