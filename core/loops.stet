// Divides a loop's passes into batches, and runs those on all the cores.

import parallel
import ./batch { GaveUp, Passes }
import ./kernel { Kernel }
import ./rows { chunk_size, row_size }

// How many batches are run before their results are collected, which bounds the memory that those
// take.
const wave_size = 16

// Fewer steps than this are finished sooner on one core.
const min_shared_steps = 1500

// Calls `work` with each number below `count`, and then `collect` with each result, in order.
pub inline fn in_waves<R: Owned>(
  kernel: Kernel,
  count: Int,
  work: pure fn(Int) -> R fails GaveUp,
  collect: fn(Int, take R),
) fails GaveUp {
  for start in 0..count by wave_size {
    size = min(wave_size, count - start)
    results = if size > 1 and size * kernel.cost >= min_shared_steps {
      parallel.filled_by(size, i => work(start + i))
    } else {
      List.filled_by(size, i => work(start + i))
    }

    for i, result in take results { collect(start + i, result) }
  }
}

pub fn batch_count(pass_count: Int) -> Int { pass_count.ceil_div(row_size) }

// Shares the passes out evenly, in whole chunks.
pub fn passes_of(batch: Int, pass_count: Int) -> Passes {
  (chunks, batches) = (pass_count.ceil_div(chunk_size), batch_count(pass_count))
  (share, extra) = (chunks / batches, chunks % batches)

  // The last batches get the chunks that are left over.
  before = max(0, batch - (batches - extra))
  first = (batch * share + before) * chunk_size
  size = (share + Int(batch >= batches - extra)) * chunk_size
  Passes { first, count: min(size, pass_count - first) }
}

// Runs a whole loop, and returns its totals.
pub fn run(kernel: Kernel, registers: [F64], pass_count: Int) -> List<F64> fails GaveUp {
  sources = kernel.sources(registers)
  var totals = kernel.starting_totals(registers)
  in_waves(
    kernel,
    batch_count(pass_count),
    i => batch.run(kernel, sources, passes_of(i, pass_count)),
    (_, take terms) => batch.add_up(terms, edit totals),
  )

  totals
}
