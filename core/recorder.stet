// Watches a run, and puts on the tape the operations that depend on a chosen measurement.
// Also notes where the slopes may not be smooth.

import ./arithmetic { is_tie, left_slope, right_slope }
import ./batch { GaveUp }
import ./bytecode { Bytecode, Instruction, Register }
import ./errors { Error }
import ./kinks { KinkLog }
import ./loop_tape { LoopStart, RecordedLoop }
import ./machine { Run, Watcher }
import ./marks { Marks }
import ./tape { Tape }

pub type Recorder {
  marks: Marks,
  pub readonly tape: Tape = Tape(),
  pub readonly kinks: KinkLog = KinkLog(),
}

pub fn Recorder.new(code: Bytecode, chosen: [Register]) -> Recorder {
  Recorder { marks: Marks(code, chosen) }
}

// Runs the code, and returns the registers as it left them.
pub fn Recorder.run(edit self, code: Bytecode, uses_batches: Bool) -> List<F64> fails Error {
  var run = Run(code), passed = 0
  while run.advance(code, edit self) is some(entered) {
    if not uses_batches { continue }
    start = LoopStart(code, entered, passed, run.registers, @marks)
    passed += 1
    totals = @run_in_batches(code, start, run.registers) catch _ { continue }
    run.skip(code, entered, totals)
  }

  run.into_registers()
}

// Returns the loop's totals. If it gives up, it has changed nothing.
fn Recorder.run_in_batches(
  edit self,
  code: Bytecode,
  start: LoopStart,
  registers: [F64],
) -> List<F64> fails GaveUp {
  RecordedLoop { tape, totals, is_total_live, kinks } =
    loop_tape.record(code, start, registers, @marks, @tape.room_for_loop())
  @tape.push_loop(tape)
  @kinks.append(kinks)
  @marks.follow_loop(code.kernels[start.entered.start], is_total_live)
  totals
}

pub Recorder is Watcher {
  inline fn computed(edit self, at: u32, instruction: Instruction, x: F64, y: F64, z: F64) {
    spec depends = (old @marks).has(instruction.left) or (old @marks).has(instruction.right)

    claim if not depends {
      identical(@tape, old @tape) and not @marks.has(instruction.out)
    }

    claim @tape.size() <= (old @tape).size() + 21
    claim if depends and instruction.op is :min | :max and x == y { @noted_tie(old self, at) }
    claim if depends and instruction.op is :abs and x == 0.0 { @noted_tie(old self, at) }
    claim if depends and instruction.op is :floor and x == z { @noted_tie(old self, at) }

    op = instruction.op
    if is_tie(op, x, y, z) and @marks.reads_live(instruction) { @kinks.note(at, :tie, x) }

    (uses_left, uses_right) = @marks.follow(instruction, x, z)
    if not (uses_left or uses_right) { return }

    left = if uses_left { left_slope(op, x, y, z) } else { 0.0 }
    right = if uses_right { right_slope(op, x, y, z) } else { 0.0 }
    if not (left.is_finite() and right.is_finite()) { @kinks.note(at, :no_finite_slope, x) }
    @tape.push(at, op, if uses_left { left } else { none }, if uses_right { right } else { none })
  }

  inline fn compared(edit self, at: u32, instruction: Instruction, x: F64, y: F64) {
    spec depends = (old @marks).has(instruction.left) or (old @marks).has(instruction.right)

    claim @noted_tie(old self, at) == (depends and x == y)
    claim identical(@tape, old @tape)

    if x == y and @marks.reads_live(instruction) { @kinks.note(at, :tie, x) }
  }

  inline fn indexed(edit self, at: u32, move: Instruction, element: Register, index: F64) {
    claim if not (old @marks).has(move.left) {
      identical(@tape, old @tape) and not @marks.has(move.out)
    }

    claim @tape.size() <= (old @tape).size() + 21

    // The index is exactly a whole number, and wouldn't be after the smallest change.
    if @marks.is_live[move.right] { @kinks.note(at, :tie, index) }

    if @marks.follow_move(move) { @tape.push_element(at, element) }
  }
}

spec fn Recorder.noted_tie(self, before: Recorder, at: u32) -> Bool {
  @kinks.count(at, :tie) == before.kinks.count(at, :tie) + 1
}
