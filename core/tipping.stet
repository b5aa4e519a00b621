// Finds the measurements that could tip a flagged tie.
//
// It goes back from each tie through every instruction that could have written its operands,
// whether or not the run did so. That can find too many but never too few, and adds nothing to the
// tape. It also finds the same ones whichever operand a `min` or a `max` followed.

import ./bytecode { Bytecode, Register }
import ./kinks { Kink }

// Returns, for each of the registers, whether its first value could reach one of the ties.
pub fn could_tip(code: Bytecode, kinks: [Kink], registers: [Register]) -> List<Bool> {
  // A holder is a register, or else a whole array. The arrays are numbered after the registers.
  first_array = code.registers.size
  var waiting = List<Int>()
  for kink in kinks {
    if kink.cause is not :tie { continue }
    tied = code.instructions[kink.place.instruction]
    waiting.push(tied.right)
    if tied.op is not (:load | :store) { waiting.push(tied.left) }  // Their tie is in the index.
  }

  if waiting.is_empty() { return List.filled(registers.size, false) }

  // The instructions that write each holder are linked, from the last to the first.
  var last_writer = List<u32?>.filled(first_array + code.arrays.size, none)
  var earlier_writer = List<u32?>.filled(code.instructions.size, none)
  for at, it in code.instructions {
    if it.op.left is :zero { continue }  // It's a jump, or a `floor`, where dependence stops.
    holder = if it.op is :store { first_array + it.out } else { Int(it.out) }
    earlier_writer[at] = replace(edit last_writer[holder], u32(at))
  }

  var is_reached = List.filled(last_writer.size, false)
  while waiting.pop() is some(holder) {
    if replace(edit is_reached[holder], true) { continue }
    if holder >= first_array {
      span = code.arrays[holder - first_array]
      for element in span.start..span.start + span.size { waiting.push(element) }
    }

    var writer = last_writer[holder]
    while writer is some(at) {
      it = code.instructions[at]
      waiting.push(if it.op is :load { first_array + it.left } else { Int(it.left) })
      if it.op.right is not :zero { waiting.push(it.right) }
      writer = earlier_writer[at]
    }
  }

  registers.map(register => is_reached[register])
}
