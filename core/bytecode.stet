// The instruction set of a register machine whose registers all hold floats.

import ./kernel { Kernel }

pub type Register = u32

// Where the sweep finds an operation's slope against one of its operands. Only a slope that's
// `stored` takes room on the tape.
pub type SlopeSource = zero | one | minus_one | constant | reciprocal | stored

// `scale` and `shrink` multiply and divide by a constant, which is the right operand. `min`, `max`
// and `abs` use only one of their two operands in each run, and `abs` picks by its sign.
pub table Op     | left: SlopeSource | right: SlopeSource {
  move           | :one              | :zero
  add            | :one              | :one
  subtract       | :one              | :minus_one
  multiply       | :stored           | :stored
  scale          | :constant         | :zero
  divide         | :stored           | :stored
  shrink         | :reciprocal       | :zero
  negate         | :minus_one        | :zero
  power          | :stored           | :stored
  sqrt           | :stored           | :zero
  exp            | :stored           | :zero
  ln             | :stored           | :zero
  sin            | :stored           | :zero
  cos            | :stored           | :zero
  atan           | :stored           | :zero
  min            | :one              | :one
  max            | :one              | :one
  abs            | :one              | :minus_one
  floor          | :zero             | :zero
  load           | :one              | :zero
  store          | :one              | :zero
  jump           | :zero             | :zero
  unless_less    | :zero             | :zero
  unless_at_most | :zero             | :zero
  unless_equal   | :zero             | :zero
  first_pass     | :zero             | :zero
  next_pass      | :zero             | :zero
  call           | :zero             | :zero
  resume         | :zero             | :zero
  halt           | :zero             | :zero
}

// Arithmetic sets `out` to `left op right`. With one operand, `right` is the same as `left`.
// A jump goes to the instruction at `out`, unless it has a comparison and that holds.
// `first_pass` takes the place of `unless_less` at the top of a loop that has a kernel.
// `next_pass` adds 1 to `left`, and jumps if that's still less than `right`.
// `call` jumps, and `resume` goes back to just after the latest `call`.
// `load` and `store` are moves that have an array's number in place of `left` and `out`
// respectively, and use its element at the index that's in `right`.
pub data Instruction { op: Op, out: Register = 0, left: Register = 0, right: Register = 0 }

// Returns a `load` or a `store` with the element's register in place of the array's number.
pub inline fn Instruction.as_move(self, element: Register) -> Instruction {
  if @op is :load {
    Instruction { ..self, left: element }
  } else {
    Instruction { ..self, out: element }
  }
}

pub data Bytecode {
  instructions: List<Instruction> = [],
  // The registers as a run finds them. Constants and measurements are here from the start, so no
  // instruction has to load them, and none writes to them.
  registers: List<F64> = [],
  arrays: List<Span> = [],
  labels: List<Label> = [],           // In order of their starts.
  kernels: Map<u32, Kernel> = Map(),  // By the position of the loop's first test.
}

// The registers that hold an array's elements.
pub data Span { start: Register, size: u32 }

// Returns an element's register, or none unless the index is a whole number within the array.
pub inline fn Span.element(self, index: F64) -> Register? {
  offset = try index.to_int()
  if 0 <= offset < @size and F64(offset) == index { @start + u32(offset) } else { none }
}

// Names the instructions from `start` up to the next label.
pub data Label { start: Size, text: Text }

// Where in a program something happened. The label is empty if the builder gave none.
pub data Place { label: Text, instruction: Int }

pub Place is Shown {
  fn text(self) -> Text {
    if @label.is_empty() {
      "instruction {@instruction}"
    } else {
      "{@label} (instruction {@instruction})"
    }
  }
}

pub fn Bytecode.place(self, at: Int) -> Place {
  count = @labels.partition_point(label => label.start <= at)
  Place { label: if count == 0 { "" } else { @labels[count - 1].text }, instruction: at }
}
