// Watches a run, and puts on the tape the operations that depend on a chosen measurement.
// Also notes where the slopes may not be smooth.

import ./arithmetic { is_tie, left_slope, right_slope }
import ./batch_limits { GaveUp }
import ./bytecode { Bytecode, Instruction, Register }
import ./dependence {
  Event, History, depends, is_on_tie, is_result_live, live_operations, live_ties,
}
import ./errors { Error }
import ./kinks { KinkLog }
import ./loop_meaning { totals_of }
import ./loop_tape { LoopStart, RecordedLoop }
import ./machine { Loop, Run, Watcher, has_seen_whole_run }
import ./marks { Marks }
import ./meaning { ends_with, reaches }
import ./tape { Tape }

pub type Recorder {
  marks: Marks,
  pub readonly tape: Tape = Tape(),
  pub readonly kinks: KinkLog = KinkLog(),
  pub readonly chosen: ProofOnly<List<Register>>,
  // All that it has been shown, or none once a loop has run in batches.
  pub readonly events: ProofOnly<List<Event>?> = proof_only(some([])),
}
  claim if @events is some(events) {
    (every register: Register { @marks.has(register) == depends(@chosen, events, register) })
      and @tape.operations == live_operations(@chosen, events)
      and every at: u32 { @kinks.count(at, :tie) == live_ties(@chosen, events, at) }
  }

pub fn Recorder.new(code: Bytecode, chosen: [Register]) -> Recorder {
  claim result.chosen == chosen and result.events is some(events) and events.size == 0

  Recorder { marks: Marks(code, chosen), chosen: proof_only(chosen) }
}

// Runs the code, and returns the registers as it left them.
pub fn Recorder.run(edit self, code: Bytecode) -> List<F64> fails Error {
  spec is_new = old @events is some(events) and events.size == 0

  claim if code.kernels.is_empty() {
    if succeeds {
      ends_with(code, code.registers, result)
    } else {
      reaches(code, code.registers, none)
    }
  }

  claim if code.kernels.is_empty() and is_new and succeeds {
    has_seen_whole_run(@history(), (old self).history(), code, code.registers)
  }

  var run = Run(code), passed = 0
  spec start_of_run = run
  loop {
    invariant if code.kernels.is_empty() {
      identical(run, start_of_run) and identical(self, old self)
    }

    entered = run.advance(code, edit self) else break
    passed += 1
    totals = @run_in_batches(code, entered, passed - 1, run.registers) catch _ { continue }
    run.skip(code, entered, totals)
  }

  run.into_registers()
}

// Returns the loop's totals. If it gives up, it has changed nothing.
fn Recorder.run_in_batches(
  edit self,
  code: Bytecode,
  entered: Loop,
  number: Int,
  registers: [F64],
) -> List<F64> fails GaveUp {
  claim if succeeds {
    code.kernels.get(entered.start) is some(kernel)
      and identical(totals_of(kernel, registers, entered.pass_count), some(result))
  }

  start = LoopStart(code, entered, number, registers, @marks)
  RecordedLoop { tape, totals, kinks, .. } =
    loop_tape.record(code, start, registers, @marks, @tape.room_for_loop())
  @events = proof_only(none)
  @marks.make_live(tape.fresh_totals)
  @tape.push_loop(tape)
  @kinks.append(kinks)
  totals
}

pub Recorder is Watcher {
  spec fn history(self) -> History? { History { chosen: @chosen, events: try @events } }

  inline fn computed(edit self, at: u32, instruction: Instruction, x: F64, y: F64, z: F64) {
    spec left_was_live = (old @marks).has(instruction.left)
    spec right_was_live = (old @marks).has(instruction.right)
    spec is_live = is_result_live(instruction.op, x, y, z, left_was_live, right_was_live)

    claim @marks.only_marks(old @marks, instruction.out, is_live) and @taped(old self, is_live)
    claim @noted_tie(
      old self,
      at,
      (left_was_live or right_was_live) and is_on_tie(instruction.op, x, y, z),
    )
    claim @was_shown(old self, :computed(at, instruction, x, y, z))

    @events = proof_only(followed_by(@events, :computed(at, instruction, x, y, z)))
    op = instruction.op
    if is_tie(op, x, y, z) and @marks.reads_live(instruction) { @kinks.note(at, :tie, x) }

    (is_marked, uses_left, uses_right) = @marks.follow(instruction, x, y, z)
    if not (uses_left or uses_right) {
      if is_marked { @tape.push_flat(at) }
      return
    }

    left = if uses_left { left_slope(op, x, y, z) } else { 0.0 }
    right = if uses_right { right_slope(op, x, y, z) } else { 0.0 }
    if not (left.is_finite() and right.is_finite()) { @kinks.note(at, :no_finite_slope, x) }
    @tape.push(at, op, if uses_left { left } else { none }, if uses_right { right } else { none })
  }

  inline fn compared(edit self, at: u32, instruction: Instruction, x: F64, y: F64) {
    spec reads_live = (old @marks).has(instruction.left) or (old @marks).has(instruction.right)

    claim identical(@marks, old @marks) and @taped(old self, false)
    claim @noted_tie(old self, at, reads_live and x == y)
    claim @was_shown(old self, :compared(at, instruction, x, y))

    @events = proof_only(followed_by(@events, :compared(at, instruction, x, y)))
    if x == y and @marks.reads_live(instruction) { @kinks.note(at, :tie, x) }
  }

  inline fn indexed(edit self, at: u32, move: Instruction, element: Register, index: F64) {
    spec is_live = (old @marks).has(move.left)

    claim @marks.only_marks(old @marks, move.out, is_live) and @taped(old self, is_live)
    claim @noted_tie(old self, at, (old @marks).has(move.right))
    claim @was_shown(old self, :indexed(at, move))

    @events = proof_only(followed_by(@events, :indexed(at, move)))

    // The index is exactly a whole number, and wouldn't be after the smallest change.
    if @marks.is_live[move.right] { @kinks.note(at, :tie, index) }

    if @marks.follow_move(move) { @tape.push_element(at, element) }
  }
}

// Whether the tape has one more entry, of a few bytes, if the result is live, and otherwise
// nothing.
spec fn Recorder.taped(self, before: Recorder, is_live: Bool) -> Bool {
  if not is_live { return identical(@tape, before.tape) }
  @tape.operations == before.tape.operations + 1 and @tape.size() <= before.tape.size() + 21
}

spec fn Recorder.noted_tie(self, before: Recorder, at: u32, is_live_tie: Bool) -> Bool {
  every place: u32 {
    @kinks.count(place, :tie) == before.kinks.count(place, :tie) + Int(is_live_tie and place == at)
  }
}

spec fn Recorder.was_shown(self, before: Recorder, event: Event) -> Bool {
  @chosen == before.chosen and identical(@events, followed_by(before.events, event))
}

spec fn followed_by(events: List<Event>?, event: Event) -> List<Event>? {
  some((try events) + [event])
}
