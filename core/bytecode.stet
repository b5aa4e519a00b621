// The instruction set of a register machine whose registers all hold floats.

pub type Register = u32

pub type Op =
  | add
  | subtract
  | multiply
  | divide
  | negate
  | power
  | sqrt
  | exp
  | ln
  | sin
  | cos
  | atan
  | halt

// Arithmetic sets `out` to `left op right`. With one operand, `right` is the same as `left`.
pub data Instruction { op: Op, out: Register = 0, left: Register = 0, right: Register = 0 }

pub data Bytecode {
  instructions: List<Instruction> = [],
  // The registers as a run finds them. Constants and measurements are here from the start, so no
  // instruction has to load them, and none writes to them.
  registers: List<F64> = [],
}
