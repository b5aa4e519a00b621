// The instruction set of a register machine whose registers all hold floats.

pub type Register = u32

// Where the sweep finds an operation's slope against one of its operands. Only a slope that's
// `stored` takes room on the tape.
pub type SlopeSource = zero | one | minus_one | constant | reciprocal | stored

// `scale` and `shrink` multiply and divide by a constant, which is the right operand.
pub table Op | left: SlopeSource | right: SlopeSource {
  add        | :one              | :one
  subtract   | :one              | :minus_one
  multiply   | :stored           | :stored
  scale      | :constant         | :zero
  divide     | :stored           | :stored
  shrink     | :reciprocal       | :zero
  negate     | :minus_one        | :zero
  power      | :stored           | :stored
  sqrt       | :stored           | :zero
  exp        | :stored           | :zero
  ln         | :stored           | :zero
  sin        | :stored           | :zero
  cos        | :stored           | :zero
  atan       | :stored           | :zero
  halt       | :zero             | :zero
}

// Arithmetic sets `out` to `left op right`. With one operand, `right` is the same as `left`.
pub data Instruction { op: Op, out: Register = 0, left: Register = 0, right: Register = 0 }

pub data Bytecode {
  instructions: List<Instruction> = [],
  // The registers as a run finds them. Constants and measurements are here from the start, so no
  // instruction has to load them, and none writes to them.
  registers: List<F64> = [],
}
