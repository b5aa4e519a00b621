// Keeps track of which registers are live, which means that they depend on a chosen measurement.

import ./arithmetic { is_tie, operands_taken }
import ./bytecode { Bytecode, Instruction, Register }
import ./dependence { is_result_live }
import ./machine { Watcher }

pub type Marks { pub readonly is_live: List<Bool> }  // By register.

pub fn Marks.new(code: Bytecode, chosen: [Register]) -> Marks {
  claim every register: Register { result.has(register) == chosen.has(register) }

  var is_live = List.filled(code.registers.size, false)
  for register in chosen { is_live[register] = true }
  Marks { is_live }
}

pub spec fn Marks.has(self, register: Register) -> Bool { @is_live.get(register) == true }

// Whether these are the earlier marks, but for one register.
pub spec fn Marks.only_marks(self, earlier: Marks, register: Register, is_live: Bool) -> Bool {
  every other: Register {
    @has(other) == if other == register { is_live } else { earlier.has(other) }
  }
}

pub inline fn Marks.reads_live(self, instruction: Instruction) -> Bool {
  @is_live[instruction.left] or @is_live[instruction.right]
}

// Marks the result of `z = x op y`. Returns whether that's live, and then, for each operand,
// whether it's live and the result follows it. A `min` or `max` that ties can be live and follow
// neither.
pub inline fn Marks.follow(
  edit self,
  instruction: Instruction,
  x: F64,
  y: F64,
  z: F64,
) -> (Bool, Bool, Bool) {
  spec is_live = is_result_live(
    instruction.op,
    x,
    y,
    z,
    (old self).has(instruction.left),
    (old self).has(instruction.right),
  )

  claim result.0 == is_live and @only_marks(old self, instruction.out, is_live)
  claim if result.1 or result.2 { is_live }

  op = instruction.op
  (takes_left, takes_right) = operands_taken(op, x, z)
  uses_left = takes_left and @is_live[instruction.left]
  uses_right = takes_right and @is_live[instruction.right]
  could_switch = op is :min | :max and is_tie(op, x, y, z) and @reads_live(instruction)
  is_marked = uses_left or uses_right or could_switch
  @is_live[instruction.out] = is_marked
  (is_marked, uses_left, uses_right)
}

// Marks where a `load` or a `store` put its number, and returns whether that's live.
pub inline fn Marks.follow_move(edit self, move: Instruction) -> Bool {
  claim result == (old self).has(move.left) and @only_marks(old self, move.out, result)

  is_live = @is_live[move.left]
  @is_live[move.out] = is_live
  is_live
}

pub fn Marks.make_live(edit self, registers: [Register]) {
  for register in registers { @is_live[register] = true }
}

pub Marks is Watcher {
  inline fn computed(edit self, _at: u32, instruction: Instruction, x: F64, y: F64, z: F64) {
    _ = @follow(instruction, x, y, z)
  }

  fn compared(edit self, _at: u32, _instruction: Instruction, _x: F64, _y: F64) {}

  inline fn indexed(edit self, _at: u32, move: Instruction, _element: Register, _index: F64) {
    _ = @follow_move(move)
  }
}
