// Watches a run, and puts on the tape the operations that depend on a chosen measurement.
// Also notes where the slopes may not be smooth.

import ./arithmetic { is_tie, left_slope, operands_taken, right_slope }
import ./batch { GaveUp }
import ./bytecode { Bytecode, Instruction, Register }
import ./errors { Error }
import ./kinks { KinkLog }
import ./loop_tape { RecordedLoop }
import ./machine { Loop, Run, Watcher }
import ./tape { Tape }

pub type Recorder {
  // For each register, whether the number that it holds now depends on a chosen measurement.
  is_live: List<Bool>,
  pub readonly tape: Tape = Tape(),
  pub readonly kinks: KinkLog = KinkLog(),
}

pub fn Recorder.new(code: Bytecode, chosen: [Register]) -> Recorder {
  var is_live = List.filled(code.registers.size, false)
  for register in chosen { is_live[register] = true }
  Recorder { is_live }
}

// Runs the code, and returns the registers as it left them.
pub fn Recorder.run(edit self, code: Bytecode, uses_batches: Bool) -> List<F64> fails Error {
  var run = Run(code)
  while run.advance(code, edit self) is some(entered) {
    if not uses_batches { continue }
    totals = @run_in_batches(code, entered, run.registers) catch _ { continue }
    run.skip(code, entered, totals)
  }

  take run.registers
}

// Returns the loop's totals. If it gives up, it has changed nothing.
fn Recorder.run_in_batches(edit self, code: Bytecode, entered: Loop, registers: [F64]) -> List<F64>
    fails GaveUp {
  RecordedLoop { tape, totals, is_total_live, kinks } =
    loop_tape.record(code, entered, registers, @is_live, @tape.room_for_loop())
  @tape.push_loop(tape)
  @kinks.append(kinks)
  for i, total in code.kernels[entered.start].totals { @is_live[total] = is_total_live[i] }
  totals
}

pub Recorder is Watcher {
  inline fn computed(edit self, at: u32, instruction: Instruction, x: F64, y: F64, z: F64) {
    spec depends =
      (old self).holds_live(instruction.left) or (old self).holds_live(instruction.right)

    claim if not depends {
      identical(@tape, old @tape) and not @is_live[instruction.out]
    }

    claim @tape.size() <= (old @tape).size() + 21
    claim if depends and instruction.op is :min | :max and x == y { @noted_tie(old self, at) }
    claim if depends and instruction.op is :abs and x == 0.0 { @noted_tie(old self, at) }
    claim if depends and instruction.op is :floor and x == z { @noted_tie(old self, at) }

    op = instruction.op
    if is_tie(op, x, y, z) and @reads_live(instruction) { @kinks.note(at, :tie, x) }

    (takes_left, takes_right) = operands_taken(op, x, z)
    uses_left = takes_left and @is_live[instruction.left]
    uses_right = takes_right and @is_live[instruction.right]
    @is_live[instruction.out] = uses_left or uses_right

    if not (uses_left or uses_right) { return }

    left = if uses_left { left_slope(op, x, y, z) } else { 0.0 }
    right = if uses_right { right_slope(op, x, y, z) } else { 0.0 }
    if not (left.is_finite() and right.is_finite()) { @kinks.note(at, :no_finite_slope, x) }
    @tape.push(at, op, if uses_left { left } else { none }, if uses_right { right } else { none })
  }

  inline fn compared(edit self, at: u32, instruction: Instruction, x: F64, y: F64) {
    spec depends =
      (old self).holds_live(instruction.left) or (old self).holds_live(instruction.right)

    claim @noted_tie(old self, at) == (depends and x == y)
    claim identical(@tape, old @tape)

    if x == y and @reads_live(instruction) { @kinks.note(at, :tie, x) }
  }

  inline fn indexed(edit self, at: u32, move: Instruction, element: Register, index: F64) {
    claim if not (old self).holds_live(move.left) {
      identical(@tape, old @tape) and not @holds_live(move.out)
    }

    claim @tape.size() <= (old @tape).size() + 21

    // The index is exactly a whole number, and wouldn't be after the smallest change.
    if @is_live[move.right] { @kinks.note(at, :tie, index) }

    is_live = @is_live[move.left]
    @is_live[move.out] = is_live
    if is_live { @tape.push_element(at, element) }
  }
}

spec fn Recorder.holds_live(self, register: Register) -> Bool { @is_live.get(register) == true }

spec fn Recorder.noted_tie(self, before: Recorder, at: u32) -> Bool {
  @kinks.count(at, :tie) == before.kinks.count(at, :tie) + 1
}

inline fn Recorder.reads_live(self, instruction: Instruction) -> Bool {
  @is_live[instruction.left] or @is_live[instruction.right]
}
