// The tape of a loop that ran in batches.
//
// A long loop's tape would take more time to write to memory than its passes take to run. So only
// short tapes are kept. The sweep records each of the other batches again just before it reads it,
// from numbers that a Replay finds.

import ./batch { GaveUp, Passes, Term }
import ./batch_recorder { Recording }
import ./batch_tape { Amounts, BatchTape, Deposit, outputs }
import ./bytecode { Bytecode, Register }
import ./kernel { Kernel }
import ./kinks { KinkLog }
import ./loops
import ./machine { Loop }
import ./marks { Marks }
import ./replay { Replay }
import ./rows { Lanes, chunk_size, row_size }
import ./tape { Adjoint, max_entry_size }

// A batch that has something on its tape.
data Piece { passes: Passes, tape: BatchTape }

const piece_size = 96

// About how many bytes a step adds to a batch's tape, when every measurement is chosen.
const guessed_step_size = 192

// What a run has as it enters a loop, after `number` others that were worth running in batches.
// `liveness` is 1 for each source that's live.
pub data LoopStart { entered: Loop, number: Int, sources: List<F64>, liveness: List<u32> }

pub fn LoopStart.new(
  code: Bytecode,
  entered: Loop,
  number: Int,
  registers: [F64],
  marks: Marks,
) -> LoopStart {
  kernel = code.kernels[entered.start]
  liveness = kernel.sources(marks.is_live).map(is_live => u32(Int(is_live)))
  LoopStart { entered, number, sources: kernel.sources(registers), liveness }
}

pub type LoopTape {
  pub readonly start: u32,  // The position of the loop's first test.
  number: Int,              // As in its LoopStart.
  pieces: List<Piece> = [],
  fresh_totals: List<Register> = [],  // Those that the loop made live.
  pub readonly operations: Int = 0,
  pub readonly kept_bytes: Int = 0,
  pub readonly passing_bytes: Int = 0,  // The longest tape that the sweep will make and then drop.
}

pub fn LoopTape.is_empty(self) -> Bool { @pieces.is_empty() }

pub data RecordedLoop {
  tape: LoopTape,
  totals: List<F64>,
  is_total_live: List<Bool>,
  kinks: KinkLog = KinkLog(),
}

// Runs a loop, and keeps up to about `room` bytes of its tape. Gives up if so little of it is live
// that plain entries might take less. A Replay relies on that not depending on the room.
pub fn record(
  code: Bytecode,
  start: LoopStart,
  registers: [F64],
  marks: Marks,
  room: Int,
) -> RecordedLoop fails GaveUp {
  (kernel, pass_count) = (code.kernels[start.entered.start], start.entered.pass_count)
  var recorded = RecordedLoop {
    tape: LoopTape { start: start.entered.start, number: start.number },
    totals: kernel.starting_totals(registers),
    is_total_live: kernel.totals.map(total => marks.is_live[total]),
  }

  count = loops.batch_count(pass_count)
  var whole_size = 0
  expected_size = min(room / count, guessed_step_size * kernel.cost)
  loops.in_waves(
    kernel,
    count,
    _ => Recording { tape: BatchTape(room / count, expected_size) },
    (i, edit recording) => {
      passes = loops.passes_of(i, pass_count)
      batch_recorder.record(kernel, start.sources, start.liveness, passes, edit recording)
    },
    (i, take recording) => {
      if recording.tape.size > 0 { whole_size += piece_size + recording.tape.size }
      recorded.add(loops.passes_of(i, pass_count), recording)
    },
  )

  if whole_size > 0 and whole_size > max_entry_size * (recorded.tape.operations - 1) {
    fail GaveUp {}
  }

  for i, total in kernel.totals {
    if recorded.is_total_live[i] and not marks.is_live[total] {
      recorded.tape.fresh_totals.push(total)
    }
  }

  recorded
}

fn RecordedLoop.add(edit self, passes: Passes, take recording: Recording) {
  recording.tape.trim()
  Recording { terms, live_terms, ties, operations, tape } = take recording
  batch.add_up(terms, edit @totals)
  @tape.operations += operations + @count_live_additions(terms, live_terms)
  for (at, tie) in ties.into_list().sorted_by(((_, tie)) => (tie.lane, tie.turn)) {
    @kinks.note(at, :tie, tie.value, tie.count)
  }

  if tape.size == 0 { return }
  @tape.kept_bytes += piece_size
  if tape.is_complete() {
    @tape.kept_bytes += tape.size
  } else {
    @tape.passing_bytes = max(@tape.passing_bytes, tape.size)
  }

  @tape.pieces.push(Piece { passes, tape })
}

// A total is live from its first live term on, and so is every later addition to it.
fn RecordedLoop.count_live_additions(edit self, terms: [Term], live_terms: [Lanes]) -> Int {
  // For each total, the lanes by whose end it's live, and those where it's live at this term.
  var by_end = @is_total_live.map(is_live => if is_live { Lanes.max_value() } else { 0 })
  var so_far = copy by_end
  for i, term in terms { by_end[term.total] |= live_terms[i] | (0 -% live_terms[i]) }

  var count = 0
  for i, term in terms {
    so_far[term.total] |= (by_end[term.total] <<% 1) | live_terms[i]
    count += (term.lanes & so_far[term.total]).count_ones()
  }

  for total, lanes in by_end { @is_total_live[total] = lanes != 0 }
  count
}

// Takes the adjoints of the first `output_count` outputs after the loop, and turns them into those
// before it. Gives up if it meets a number that isn't finite, which needs the plain sweep's care.
pub fn LoopTape.sweep(
  self,
  code: Bytecode,
  edit replay: Replay,
  edit adjoints: [Adjoint],
  output_count: Int,
) fails GaveUp {
  kernel = code.kernels[@start]
  last = @pieces.size - 1
  start: LoopStart? = if @passing_bytes > 0 { replay.loop_start(@number) } else { none }
  for first in 0..output_count by outputs {
    totals: List<Amounts> = kernel.totals.map(it => [adjoints[it][first], adjoints[it][first + 1]])
    loops.in_waves(
      kernel,
      @pieces.size,
      i => @pieces[last - i].tape.room_for_deposits(),
      (i, edit deposits) => @pieces[last - i].sweep(
        kernel,
        code.registers,
        start,
        totals,
        edit deposits,
      ),
      (_, take deposits) => add_deposits(deposits, edit adjoints, first),
    )
  }

  if kernel.sources(adjoints).any(adjoint => not adjoint.all(it => it.is_finite())) {
    fail GaveUp {}
  }

  for total in @fresh_totals { adjoints[total].fill(0.0) }
}

fn Piece.sweep(
  self,
  kernel: Kernel,
  registers: [F64],
  replayed: LoopStart?,
  totals: [Amounts],
  edit deposits: List<Deposit>,
) fails GaveUp {
  if @tape.is_complete() {
    @tape.sweep(kernel, registers, totals, edit deposits)
    return
  }

  start = replayed else panic("a loop with a passing tape is replayed")
  var again = Recording {
    tape: BatchTape(@tape.size, expected_size: min(@tape.size, batch_tape.page_size)),
  }

  batch_recorder.record(kernel, start.sources, start.liveness, @passes, edit again)
  again.tape.sweep(kernel, registers, totals, edit deposits)
}

// Goes from the last pass to the first, so that each sum is rounded as in the plain sweep.
simd fn add_deposits(deposits: [Deposit], edit adjoints: [Adjoint], first_output: Int) {
  require first_output == 0 or first_output == 2

  var lanes: Lanes = 0
  for deposit in deposits {
    lanes |= deposit.lanes

    // Another core may have written these, and the order below would wait for each in turn.
    for lane in 0..row_size by chunk_size {
      deposit.registers.prefetch(lane)
      for amounts in deposit.amounts { amounts.prefetch(lane) }
    }
  }

  for lane in reverse 0..row_size {
    if not rows.has_lane(lanes, lane) { continue }
    for deposit in deposits {
      edit adjoint = adjoints[deposit.registers[lane]]
      for k in 0..outputs { adjoint[first_output + k] += deposit.amounts[k][lane] }
    }
  }
}
