// The interpreter.

import ./bytecode { Bytecode, Op }

// Runs the code, and returns the registers as it left them.
pub fn run(code: Bytecode) -> List<F64> {
  var registers = copy code.registers, at = 0
  loop {
    instruction = code.instructions[at]
    if instruction.op is :halt { return registers }
    (x, y) = (registers[instruction.left], registers[instruction.right])
    registers[instruction.out] = compute(instruction.op, x, y)
    at += 1
  }
}

inline fn compute(op: Op, x: F64, y: F64) -> F64 {
  match op {
    :add => x + y
    :subtract => x - y
    :multiply | :scale => x * y
    :divide | :shrink => x / y
    :negate => -x
    :power => x.pow(y)
    :sqrt => x.sqrt()
    :exp => x.exp()
    :ln => x.ln()
    :sin => x.sin_full_range()
    :cos => x.cos_full_range()
    :atan => x.atan()
    :halt => panic("only arithmetic is computed")
  }
}
