// Divides a loop's passes into batches, and runs those on all the cores.

import parallel
import ./batch { GaveUp, Passes }
import ./kernel { Kernel }
import ./rows { chunk_size, row_size }

// How many batches are run before their results are collected, which bounds the memory that those
// take.
const wave_size = 16

// Fewer steps than this are finished sooner on one core.
const min_shared_steps = 1500

// Calls `work` for each batch of a loop's passes, and then `collect` for each result, in order.
pub inline fn for_each_batch<R: Owned>(
  kernel: Kernel,
  pass_count: Int,
  work: pure fn(Passes) -> R fails GaveUp,
  collect: fn(Passes, take R) fails GaveUp,
) fails GaveUp {
  count = pass_count.ceil_div(row_size)
  for start in 0..count by wave_size {
    wave = List.filled_by(min(wave_size, count - start), i => passes_of(start + i, pass_count))
    results = if wave.size > 1 and wave.size * kernel.cost >= min_shared_steps {
      parallel.map(wave, passes => work(passes))
    } else {
      wave.map(passes => work(passes))
    }

    for i, result in take results { collect(wave[i], result) }
  }
}

// Shares the passes out evenly, in whole chunks.
fn passes_of(batch: Int, pass_count: Int) -> Passes {
  (chunks, batches) = (pass_count.ceil_div(chunk_size), pass_count.ceil_div(row_size))
  (share, extra) = (chunks / batches, chunks % batches)

  // The last batches get the chunks that are left over.
  before = max(0, batch - (batches - extra))
  first = (batch * share + before) * chunk_size
  size = (share + Int(batch >= batches - extra)) * chunk_size
  Passes { first, count: min(size, pass_count - first) }
}

// Runs a whole loop, and returns its totals.
pub fn run(kernel: Kernel, registers: [F64], pass_count: Int) -> List<F64> fails GaveUp {
  sources = kernel.sources(registers)
  var totals = kernel.totals.map(register => registers[register])
  for_each_batch(
    kernel,
    pass_count,
    passes => batch.run(kernel, sources, passes),
    (_, take terms) => batch.add_up(terms, edit totals),
  )

  totals
}
