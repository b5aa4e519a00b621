// Keeps track of which registers are live, which means that they depend on a chosen measurement.

import ./arithmetic { operands_taken }
import ./bytecode { Bytecode, Instruction, Register }
import ./dependence { is_result_live }
import ./machine { Watcher }

pub type Marks { pub readonly is_live: List<Bool> }  // By register.

pub fn Marks.new(code: Bytecode, chosen: [Register]) -> Marks {
  claim every register: Register { result.has(register) == chosen.has(register) }

  var is_live = List.filled(code.registers.size, false)
  for register in chosen { is_live[register] = true }
  Marks { is_live }
}

pub spec fn Marks.has(self, register: Register) -> Bool { @is_live.get(register) == true }

// Whether these are the earlier marks, but for one register.
pub spec fn Marks.only_marks(self, earlier: Marks, register: Register, is_live: Bool) -> Bool {
  every other: Register {
    @has(other) == if other == register { is_live } else { earlier.has(other) }
  }
}

pub inline fn Marks.reads_live(self, instruction: Instruction) -> Bool {
  @is_live[instruction.left] or @is_live[instruction.right]
}

// Marks the result `z` of some arithmetic, whose left operand was `x`. Returns, for each operand,
// whether it's live and the result follows it.
pub inline fn Marks.follow(edit self, instruction: Instruction, x: F64, z: F64) -> (Bool, Bool) {
  spec is_live = is_result_live(
    instruction.op,
    x,
    z,
    (old self).has(instruction.left),
    (old self).has(instruction.right),
  )

  claim (result.0 or result.1) == is_live and @only_marks(old self, instruction.out, is_live)

  (takes_left, takes_right) = operands_taken(instruction.op, x, z)
  uses_left = takes_left and @is_live[instruction.left]
  uses_right = takes_right and @is_live[instruction.right]
  @is_live[instruction.out] = uses_left or uses_right
  (uses_left, uses_right)
}

// Marks where a `load` or a `store` put its number, and returns whether that's live.
pub inline fn Marks.follow_move(edit self, move: Instruction) -> Bool {
  claim result == (old self).has(move.left) and @only_marks(old self, move.out, result)

  is_live = @is_live[move.left]
  @is_live[move.out] = is_live
  is_live
}

pub fn Marks.make_live(edit self, registers: [Register]) {
  for register in registers { @is_live[register] = true }
}

pub Marks is Watcher {
  inline fn computed(edit self, _at: u32, instruction: Instruction, x: F64, _y: F64, z: F64) {
    _ = @follow(instruction, x, z)
  }

  fn compared(edit self, _at: u32, _instruction: Instruction, _x: F64, _y: F64) {}

  inline fn indexed(edit self, _at: u32, move: Instruction, _element: Register, _index: F64) {
    _ = @follow_move(move)
  }
}
