// What it means for a number to depend on a chosen measurement, and for a tie to matter, for
// proofs.

import ./bytecode { Instruction, Op, Register }

// One thing that a run does. The floats are the left operand, the right one and the result.
pub spec type Event =
  | computed(u32, Instruction, F64, F64, F64)
  | compared(u32, Instruction, F64, F64)
  | indexed(u32, Instruction)

pub spec data History { chosen: List<Register>, events: List<Event> = [] }

// Whether `z = x op y` is live, given which of its operands are.
pub spec fn is_result_live(op: Op, x: F64, y: F64, z: F64, left: Bool, right: Bool) -> Bool {
  match op {
    :add | :subtract | :multiply | :divide | :power => left or right
    :move | :scale | :shrink | :negate | :sqrt | :exp | :ln | :sin | :cos | :atan => left
    :load | :store => left
    :min | :max if x == y => left or right
    :min | :max | :abs => if z == x { left } else { right }
    else => false
  }
}

// Whether the smallest change to an operand could switch `z = x op y` to another formula.
pub spec fn is_on_tie(op: Op, x: F64, y: F64, z: F64) -> Bool {
  (op is :min | :max and x == y) or (op is :abs and x == 0.0) or (op is :floor and z == x)
}

// Whether a register depends on a chosen measurement, after these events.
pub spec fn depends(chosen: [Register], events: [Event], register: Register) -> Bool {
  last = events.last() else return chosen.has(register)
  earlier = events[..events.size - 1]
  match last {
    :computed(_, it, x, y, z) if it.out == register => is_result_live(
      it.op,
      x,
      y,
      z,
      depends(chosen, earlier, it.left),
      depends(chosen, earlier, it.right),
    )
    :indexed(_, move) if move.out == register => depends(chosen, earlier, move.left)
    else => depends(chosen, earlier, register)
  }
}

// How many of the events have a result that depends on a chosen measurement.
pub spec fn live_operations(chosen: [Register], events: [Event]) -> Int {
  last = events.last() else return 0
  is_live = match last {
    :computed(_, it, _, _, _) | :indexed(_, it) => depends(chosen, events, it.out)
    :compared(_, _, _, _) => false
  }

  live_operations(chosen, events[..events.size - 1]) + Int(is_live)
}

// How often the instruction at `at` landed on a tie that a chosen measurement could tip.
pub spec fn live_ties(chosen: [Register], events: [Event], at: u32) -> Int {
  last = events.last() else return 0
  earlier = events[..events.size - 1]
  is_live_tie = match last {
    :computed(place, it, x, y, z) =>
      place == at and is_on_tie(it.op, x, y, z) and reads_live(chosen, earlier, it)
    :compared(place, it, x, y) => place == at and x == y and reads_live(chosen, earlier, it)
    :indexed(place, move) => place == at and depends(chosen, earlier, move.right)
  }

  live_ties(chosen, earlier, at) + Int(is_live_tie)
}

spec fn reads_live(chosen: [Register], events: [Event], instruction: Instruction) -> Bool {
  depends(chosen, events, instruction.left) or depends(chosen, events, instruction.right)
}
