// The builder's calls for arrays, which let a loop pick a number by its index.

part of builder

// Like a Value, an array can be used only until the end of the block that made it.
pub type Array { number: u32, block: Size }

// Returns a new array that starts with copies of the items.
pub fn Builder.array<T: Operand>(edit self, items: [T]) -> Array {
  // Constants get their registers first, so that the elements' registers are all in a row.
  values = items.map(item => item.value_in(edit self))
  start = Register(@program.code.registers.size)
  for value in values { _ = @unary(:move, value) }

  number = u32(@program.code.arrays.size)
  @program.code.arrays.push(Span { start, size: u32(items.size) })
  Array { number, block: @block }
}

// Returns an element. The run fails unless the index is a whole number within the array.
pub fn Builder.load(edit self, array: Array, index: any Operand) -> Value {
  (left, right) = (@number_of(array), @register_of(index))
  out = @new_register()
  @emit(Instruction { op: :load, out, left, right })
  Value { register: out }
}

// Changes an element. The run fails unless the index is a whole number within the array.
pub fn Builder.store(edit self, array: Array, index: any Operand, value: any Operand) {
  (out, left, right) = (@number_of(array), @register_of(value), @register_of(index))
  @emit(Instruction { op: :store, out, left, right })
}

fn Builder.number_of(edit self, array: Array) -> u32 {
  if array.number >= @program.code.arrays.size or @is_open.get(array.block) != true {
    @refuse(:out_of_scope)
  }

  array.number
}
