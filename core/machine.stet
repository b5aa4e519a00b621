// The interpreter. Plain runs and recorded runs are the same loop, with a different Watcher.

import ./bytecode { Bytecode, Instruction, Op, Register }
import ./errors { Error }

// Is told what a run does. It's given copies of numbers and returns nothing, so it has no way to
// change what's computed.
pub trait Watcher {
  // The instruction at `at` computed `z` from `x` and `y`.
  computed(edit self, at: u32, instruction: Instruction, x: F64, y: F64, z: F64)

  // The instruction at `at` compared `x` with `y`, to decide whether to jump.
  compared(edit self, at: u32, instruction: Instruction, x: F64, y: F64)

  // The `load` or `store` at `at` used the register `element`, which it found at `index`.
  indexed(edit self, at: u32, instruction: Instruction, element: Register, index: F64)
}

pub data Nobody {}

pub Nobody is Watcher {
  fn computed(edit self, _at: u32, _instruction: Instruction, _x: F64, _y: F64, _z: F64) {}
  fn compared(edit self, _at: u32, _instruction: Instruction, _x: F64, _y: F64) {}
  fn indexed(edit self, _at: u32, _instruction: Instruction, _element: Register, _index: F64) {}
}

// Runs the code, and returns the registers as it left them.
pub fn run<W: Watcher>(code: Bytecode, edit watcher: W) -> List<F64> fails Error {
  var registers = copy code.registers, at: u32 = 0, callers = List<u32>()
  loop {
    instruction = code.instructions[at]
    match instruction.op {
      :halt => return registers
      :jump => at = instruction.out
      :call => {
        callers.push(at + 1)
        at = instruction.out
      }
      :resume => at = callers.pop() else panic("only a call leads into a function")
      :unless_less | :unless_at_most | :unless_equal => {
        (x, y) = (registers[instruction.left], registers[instruction.right])

        // Taking either branch would hide the NaN, and give an answer that looks fine.
        if x.is_nan() or y.is_nan() { fail :compared_nan(code.place(at)) }
        watcher.compared(at, instruction, x, y)
        at = if holds(instruction.op, x, y) { at + 1 } else { instruction.out }
      }
      :next_pass => {
        (x, y) = (registers[instruction.left], registers[instruction.right])
        registers[instruction.left] = x + 1.0
        watcher.compared(at, instruction, x + 1.0, y)
        at = if x + 1.0 < y { instruction.out } else { at + 1 }
      }
      :load | :store => {
        span = code.arrays[if instruction.op is :load { instruction.left } else { instruction.out }]
        index = registers[instruction.right]
        element = span.element(index) else fail :bad_index(code.place(at), index)
        move = instruction.as_move(element)
        registers[move.out] = registers[move.left]
        watcher.indexed(at, instruction, element, index)
        at += 1
      }
      else => {
        (x, y) = (registers[instruction.left], registers[instruction.right])
        z = compute(instruction.op, x, y)
        registers[instruction.out] = z
        watcher.computed(at, instruction, x, y, z)
        at += 1
      }
    }
  }
}

inline fn holds(op: Op, x: F64, y: F64) -> Bool {
  match op {
    :unless_less => x < y
    :unless_at_most => x <= y
    :unless_equal => x == y
    else => panic("only these compare")
  }
}

inline fn compute(op: Op, x: F64, y: F64) -> F64 {
  match op {
    :move => x
    :add => x + y
    :subtract => x - y
    :multiply | :scale => x * y
    :divide | :shrink => x / y
    :negate => -x
    :power => x.pow(y)
    :sqrt => x.sqrt()
    :exp => x.exp()
    :ln => x.ln()
    :sin => x.sin_full_range()
    :cos => x.cos_full_range()
    :atan => x.atan()
    :min => min(x, y)
    :max => max(x, y)
    :abs => x.abs()
    :floor => x.floor()
    else => panic("only arithmetic is computed")
  }
}
