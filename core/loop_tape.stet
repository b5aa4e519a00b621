// The tape of a loop that ran in batches.
//
// A long loop's tape would take more time to write to memory than its passes take to run. So only
// short tapes are kept. Otherwise the sweep records each batch again just before it reads it, from
// numbers that a Replay finds.
//
// A tape isn't kept either if some passes are idle, which means that they do no live work. Those
// spread the live passes over more batches, and each batch's tape has its own entries.

import ./batch { Term }
import ./batch_limits { GaveUp }
import ./batch_recorder { Recording }
import ./batch_tape { Amounts, BatchTape, Deposit, outputs }
import ./bytecode { Bytecode, Register }
import ./kernel { Kernel, sources_in }
import ./kinks { KinkLog }
import ./loop_meaning { added_up, batch_terms, totals_after, totals_of }
import ./loops { passes_of, wave_size }
import ./machine { Loop }
import ./marks { Marks }
import ./replay { Replay }
import ./rows { Lanes, chunk_size, row_size }
import ./tape { Adjoint, max_entry_size }

// What a LoopTape takes, and each BatchTape that it keeps, apart from what's in their lists.
const header_size = 96
const register_size = 4

// About how many bytes a step adds to a batch's tape, when every measurement is chosen.
const guessed_step_size = 192

// Where a batch makes more deposits than this, the sweep's waves are short, to save memory.
const many_deposits = 1 << 11
const short_wave_size = 4

// What a run has as it enters a loop, after `number` others that were worth running in batches.
// `liveness` is 1 for each source that's live.
pub data LoopStart { entered: Loop, number: Int, sources: List<F64>, liveness: List<u32> }

pub fn LoopStart.new(
  code: Bytecode,
  entered: Loop,
  number: Int,
  registers: [F64],
  marks: Marks,
) -> LoopStart {
  kernel = code.kernels[entered.start]
  liveness = kernel.sources(marks.is_live).map(is_live => u32(Int(is_live)))
  LoopStart { entered, number, sources: kernel.sources(registers), liveness }
}

pub type LoopTape {
  pub readonly start: u32,     // The position of the loop's first test.
  pub readonly number: Int,    // As in its LoopStart.
  kept: List<BatchTape> = [],  // All that have anything on them, or else none.
  // The batches outside this range have nothing on their tapes.
  first_batch: Int = 0,
  end_batch: Int = 0,
  most_deposits: Int = 0,                          // In any one batch.
  pub readonly fresh_totals: List<Register> = [],  // Those that the loop made live.
  pub readonly operations: Size = 0,
  pub readonly kept_bytes: Size = 0,
  pub readonly passing_bytes: Size = 0,  // The longest tape that the sweep will make and then drop.
}

pub fn LoopTape.is_empty(self) -> Bool { @end_batch == 0 }

// Whether it takes no more than plain entries might, with one entry to spare for its own.
pub spec fn LoopTape.is_small(self) -> Bool {
  @is_empty() or @kept_bytes + @passing_bytes <= max_entry_size * (@operations - 1)
}

// What the batches' tapes that it keeps take.
pub spec fn LoopTape.size_of_kept(self) -> Int { @kept.sum(it => header_size + it.size) }

// Whether those are all counted, and take no more than the room.
pub spec fn LoopTape.fits_in(self, room: Int) -> Bool { @size_of_kept() <= min(@kept_bytes, room) }

pub data RecordedLoop {
  tape: LoopTape,
  totals: List<F64>,
  is_total_live: List<Bool>,
  kinks: KinkLog = KinkLog(),
}

// Runs a loop, and keeps up to `room` bytes of its batches' tapes. Gives up if so little of it is
// live that plain entries might take less. A Replay relies on that not depending on the room.
pub fn record(
  code: Bytecode,
  start: LoopStart,
  registers: [F64],
  marks: Marks,
  room: Size,
) -> RecordedLoop fails GaveUp {
  require 0 < start.entered.pass_count <= 1 << 52
  claim if succeeds { result.tape.is_small() and result.tape.fits_in(room) }

  // Recording changes no total.
  claim if succeeds
      and code.kernels.get(start.entered.start) is some(it)
      and identical(start.sources, sources_in(it, registers)) {
    identical(totals_of(it, registers, start.entered.pass_count), some(result.totals))
  }

  (kernel, pass_count) = (code.kernels[start.entered.start], start.entered.pass_count)
  var recorded = RecordedLoop {
    tape: LoopTape { start: start.entered.start, number: start.number },
    totals: kernel.starting_totals(registers),
    is_total_live: kernel.totals.map(total => marks.is_live[total]),
  }

  count = loops.batch_count(pass_count)
  share = room / count  // Each batch's.
  expected_size = min(share, guessed_step_size * kernel.cost)
  var keeps = true
  spec first_totals = recorded.totals
  var first = 0
  while first < count {
    invariant 0 <= first <= count and recorded.tape.fits_in(first * share)
    invariant identical(
      totals_after(kernel, start.sources, pass_count, first_totals, first),
      some(recorded.totals),
    )

    var wave = List.filled_by(min(wave_size, count - first), _ => some(Recording {
      tape: BatchTape(share, expected_size),
    }))

    record_wave(kernel, start, first, edit wave)
    size = wave.size
    for i, found in take wave {
      invariant recorded.tape.fits_in((first + i) * share)
      invariant identical(
        totals_after(kernel, start.sources, pass_count, first_totals, first + i),
        some(recorded.totals),
      )

      recording = take found else fail GaveUp {}
      if recording.has_idle_passes or header_size + recording.tape.size > share { keeps = false }
      recorded.add(first + i, recording, keeps)
    }

    first += size
  }

  for i, total in kernel.totals {
    if recorded.is_total_live[i] and not marks.is_live[total] {
      recorded.tape.fresh_totals.push(total)
    }
  }

  if not recorded.tape.is_empty() { recorded.tape.settle(keeps) }
  recorded
}

// Fills in the recordings of the batches from `first` on. If a batch gives up on another core, its
// recording becomes none, since a proof can't follow a parallel loop that fails.
fn record_wave(kernel: Kernel, start: LoopStart, first: Int, edit wave: [Recording?]) fails GaveUp {
  claim if succeeds {
    every i, it in wave { start.is_recorded_by(kernel, first + i, it) }
  }

  if loops.is_worth_sharing(kernel, wave.size) {
    wave.parallel_each((i, edit found) => start.record_batch(kernel, first + i, edit found))
  } else {
    for i in 0..wave.size {
      start.record_batch(kernel, first + i, edit wave[i])
      if wave[i] is none { fail GaveUp {} }
    }
  }
}

fn LoopStart.record_batch(self, kernel: Kernel, number: Int, edit found: Recording?) {
  claim @is_recorded_by(kernel, number, found)

  edit recording = found else return
  passes = passes_of(number, @entered.pass_count)
  batch_recorder.record(kernel, @sources, @liveness, passes, edit recording) catch _ {
    found = none
  }
}

spec fn LoopStart.is_recorded_by(self, kernel: Kernel, number: Int, found: Recording?) -> Bool {
  if found is some(it) {
    identical(batch_terms(kernel, @sources, @entered.pass_count, number), some(it.terms))
  } else {
    true
  }
}

fn RecordedLoop.add(edit self, number: Int, take recording: Recording, keeps: Bool) {
  claim identical(@totals, added_up(recording.terms, old @totals))

  Recording { terms, live_terms, kinks, operations, tape, .. } = take recording
  batch.add_up(terms, edit @totals)
  @tape.operations += operations + @count_live_additions(terms, live_terms)
  for ((at, cause), seen) in kinks.into_list().sorted_by(((_, seen)) => (seen.lane, seen.turn)) {
    @kinks.note(at, cause, seen.value, seen.count)
  }

  if tape.size > 0 { @tape.add(number, tape, keeps) }
}

fn LoopTape.add(edit self, number: Int, take added: BatchTape, keeps: Bool) {
  if @is_empty() { @first_batch = number }
  @end_batch = number + 1
  @most_deposits = max(@most_deposits, added.deposits)
  @passing_bytes = max(@passing_bytes, added.size)
  if keeps {
    @kept_bytes += header_size + added.size
    added.trim()
    @kept.push(added)
  }
}

// Decides between keeping the batches' tapes and recording them again, once they've all been added.
fn LoopTape.settle(edit self, keeps: Bool) fails GaveUp {
  own_size = header_size + register_size * @fresh_totals.size
  allowed = max_entry_size * (@operations - 1) - own_size
  if @passing_bytes > allowed { fail GaveUp {} }
  if keeps and @kept_bytes <= allowed {
    (@kept_bytes, @passing_bytes) = (own_size + @kept_bytes, 0)
  } else {
    (@kept_bytes, @kept) = (own_size, [])
  }
}

// A total is live from its first live term on, and so is every later addition to it.
fn RecordedLoop.count_live_additions(edit self, terms: [Term], live_terms: [Lanes]) -> Int {
  // For each total, the lanes by whose end it's live, and those where it's live at this term.
  var by_end = @is_total_live.map(is_live => if is_live { Lanes.max_value() } else { 0 })
  var so_far = copy by_end
  for i, term in terms { by_end[term.total] |= live_terms[i] | (0 -% live_terms[i]) }

  var count = 0
  for i, term in terms {
    so_far[term.total] |= (by_end[term.total] <<% 1) | live_terms[i]
    count += (term.lanes & so_far[term.total]).count_ones()
  }

  for total, lanes in by_end { @is_total_live[total] = lanes != 0 }
  count
}

// Takes the adjoints of the first `output_count` outputs after the loop, and turns them into those
// before it.
pub fn LoopTape.sweep(
  self,
  code: Bytecode,
  edit replay: Replay,
  edit adjoints: [Adjoint],
  output_count: Int,
) {
  kernel = code.kernels[@start]
  replayed: LoopStart? = if @kept.is_empty() { replay.loop_start(@number) } else { none }
  count = if replayed is none { @kept.size } else { @end_batch - @first_batch }
  size = if @most_deposits > many_deposits { short_wave_size } else { wave_size }
  for first in 0..output_count by outputs {
    totals: List<Amounts> = kernel.totals.map(it => [adjoints[it][first], adjoints[it][first + 1]])
    for done in 0..count by size {
      var wave =
        List.filled_by(min(size, count - done), _ => batch_tape.room_for_deposits(@most_deposits))
      loops.fill_wave(kernel, edit wave, (i, edit deposits) => if replayed is some(start) {
        again = @record_again(kernel, start, @end_batch - 1 - done - i)
        again.sweep(kernel, code.registers, totals, edit deposits)
      } else {
        @kept[count - 1 - done - i].sweep(kernel, code.registers, totals, edit deposits)
      })

      for deposits in wave { add_deposits(deposits, edit adjoints, first) }
    }
  }

  for total in @fresh_totals { adjoints[total].fill(0.0) }
}

fn LoopTape.record_again(self, kernel: Kernel, start: LoopStart, number: Int) -> BatchTape {
  var again = Recording {
    tape: BatchTape(@passing_bytes, min(@passing_bytes, batch_tape.page_size)),
  }

  passes = passes_of(number, start.entered.pass_count)
  batch_recorder.record(kernel, start.sources, start.liveness, passes, edit again) catch _ {
    panic("the recorder ran this batch")
  }

  if not again.tape.is_complete() { panic("a batch is recorded the same way each time") }
  take again.tape
}

// Goes from the last pass to the first, so that each sum is rounded as in the plain sweep.
simd fn add_deposits(deposits: [Deposit], edit adjoints: [Adjoint], first_output: Int) {
  require first_output == 0 or first_output == 2

  var lanes: Lanes = 0
  for deposit in deposits {
    lanes |= deposit.lanes

    // Another core may have written these, and the order below would wait for each in turn.
    for lane in 0..row_size by chunk_size {
      deposit.registers.prefetch(lane)
      for amounts in deposit.amounts { amounts.prefetch(lane) }
    }
  }

  for lane in reverse 0..row_size {
    if not rows.has_lane(lanes, lane) { continue }
    for deposit in deposits {
      edit adjoint = adjoints[deposit.registers[lane]]
      for k in 0..outputs { adjoint[first_output + k] += deposit.amounts[k][lane] }
    }
  }
}
