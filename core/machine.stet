// The interpreter. Plain runs and recorded runs are the same loop, with a different Watcher.

import ./arithmetic { compute, holds }
import ./bytecode { Bytecode, Instruction, Op, Register }
import ./errors { Error }

// Is told what a run does. It's given copies of numbers and returns nothing, so it has no way to
// change what's computed.
pub trait Watcher {
  // The instruction at `at` computed `z` from `x` and `y`.
  computed(edit self, at: u32, instruction: Instruction, x: F64, y: F64, z: F64)

  // The instruction at `at` compared `x` with `y`, to decide whether to jump.
  compared(edit self, at: u32, instruction: Instruction, x: F64, y: F64)

  // The `load` or `store` at `at` used the register `element`, which it found at `index`.
  indexed(edit self, at: u32, move: Instruction, element: Register, index: F64)
}

pub data Nobody {}

pub Nobody is Watcher {
  fn computed(edit self, _at: u32, _instruction: Instruction, _x: F64, _y: F64, _z: F64) {}
  fn compared(edit self, _at: u32, _instruction: Instruction, _x: F64, _y: F64) {}
  fn indexed(edit self, _at: u32, _move: Instruction, _element: Register, _index: F64) {}
}

// Runs the code, and returns the registers as it left them.
pub fn run<W: Watcher>(code: Bytecode, edit watcher: W) -> List<F64> fails Error {
  var registers = copy code.registers
  execute(code, edit registers, edit watcher)
  registers
}

simd fn execute<W: Watcher>(code: Bytecode, edit registers: [F64], edit watcher: W) fails Error {
  instructions = code.instructions[..]
  var at: u32 = 0, callers = List<u32>()
  loop {
    instruction = instructions[at]

    // Each arm passes its op as a literal, so that every later test of the op, in the watcher and
    // on the tape too, is settled when this is compiled. Each arm gives the next position.
    at = match instruction.op {
      :move => calculate(:move, at, instruction, edit registers, edit watcher)
      :add => calculate(:add, at, instruction, edit registers, edit watcher)
      :subtract => calculate(:subtract, at, instruction, edit registers, edit watcher)
      :multiply => calculate(:multiply, at, instruction, edit registers, edit watcher)
      :scale => calculate(:scale, at, instruction, edit registers, edit watcher)
      :divide => calculate(:divide, at, instruction, edit registers, edit watcher)
      :shrink => calculate(:shrink, at, instruction, edit registers, edit watcher)
      :negate => calculate(:negate, at, instruction, edit registers, edit watcher)
      :power => calculate(:power, at, instruction, edit registers, edit watcher)
      :sqrt => calculate(:sqrt, at, instruction, edit registers, edit watcher)
      :exp => calculate(:exp, at, instruction, edit registers, edit watcher)
      :ln => calculate(:ln, at, instruction, edit registers, edit watcher)
      :sin => calculate(:sin, at, instruction, edit registers, edit watcher)
      :cos => calculate(:cos, at, instruction, edit registers, edit watcher)
      :atan => calculate(:atan, at, instruction, edit registers, edit watcher)
      :min => calculate(:min, at, instruction, edit registers, edit watcher)
      :max => calculate(:max, at, instruction, edit registers, edit watcher)
      :abs => calculate(:abs, at, instruction, edit registers, edit watcher)
      :floor => calculate(:floor, at, instruction, edit registers, edit watcher)
      :unless_less => branch(:unless_less, at, instruction, code, registers, edit watcher)
      :unless_at_most => branch(:unless_at_most, at, instruction, code, registers, edit watcher)
      :unless_equal => branch(:unless_equal, at, instruction, code, registers, edit watcher)
      :load => access(:load, at, instruction, code, edit registers, edit watcher)
      :store => access(:store, at, instruction, code, edit registers, edit watcher)
      :next_pass => {
        (index, count) = (registers[instruction.left] + 1.0, registers[instruction.right])
        registers[instruction.left] = index
        watcher.compared(at, instruction, index, count)
        if index < count { instruction.out } else { at + 1 }
      }
      :jump => instruction.out
      :call => {
        callers.push(at + 1)
        instruction.out
      }
      :resume => callers.pop() else panic("only a call leads into a function")
      :halt => return
    }
  }
}

inline fn calculate<W: Watcher>(
  op: Op,
  at: u32,
  instruction: Instruction,
  edit registers: [F64],
  edit watcher: W,
) -> u32 {
  (x, y) = (registers[instruction.left], registers[instruction.right])
  z = compute(op, x, y)
  registers[instruction.out] = z
  watcher.computed(at, Instruction { ..instruction, op }, x, y, z)
  at + 1
}

inline fn branch<W: Watcher>(
  op: Op,
  at: u32,
  instruction: Instruction,
  code: Bytecode,
  registers: [F64],
  edit watcher: W,
) -> u32 fails Error {
  (x, y) = (registers[instruction.left], registers[instruction.right])

  // Taking either branch would hide the NaN, and give an answer that looks fine.
  if x.is_nan() or y.is_nan() { fail :compared_nan(code.place(at)) }
  watcher.compared(at, instruction, x, y)
  if holds(op, x, y) { at + 1 } else { instruction.out }
}

inline fn access<W: Watcher>(
  op: Op,
  at: u32,
  instruction: Instruction,
  code: Bytecode,
  edit registers: [F64],
  edit watcher: W,
) -> u32 fails Error {
  span = code.arrays[if op is :load { instruction.left } else { instruction.out }]
  index = registers[instruction.right]
  element = span.element(index) else fail :bad_index(code.place(at), index)
  move = Instruction { ..instruction, op }.as_move(element)
  registers[move.out] = registers[move.left]
  watcher.indexed(at, move, element, index)
  at + 1
}
