// The builder's calls for arrays, which let a loop pick a number by its index.

part of builder

// Like a Value, an array can be used only until the end of the block that made it.
pub type Array { handle: Handle<DeclaredArray> }

data DeclaredArray { number: u32, block: Size }

// Returns a new array that starts with copies of the items.
pub fn Builder.array<T: Operand>(edit self, items: [T]) -> Array {
  @ledger.note_call(:array, items.size)

  // Constants get their registers first, so that the elements' registers are all in a row.
  registers = items.map(item => @register_of(item))
  start = Register(@program.code.registers.size)
  for register in registers { _ = @copy_of(register) }

  number = u32(@program.code.arrays.size)
  @program.code.arrays.push(Span { start, size: u32(items.size) })
  Array { handle: @ledger.issue(DeclaredArray { number, block: @block }) }
}

// Returns an element. The run fails unless the index is a whole number within the array.
pub fn Builder.load(edit self, array: Array, index: any Operand) -> Value {
  @ledger.note_call(:load)
  @as_value(@compute(:load, @number_of(array), @register_of(index)))
}

// Changes an element. The run fails unless the index is a whole number within the array.
pub fn Builder.store(edit self, array: Array, index: any Operand, value: any Operand) {
  @ledger.note_call(:store)
  (out, left, right) = (@number_of(array), @register_of(value), @register_of(index))
  @emit(Instruction { op: :store, out, left, right })
}

fn Builder.number_of(edit self, array: Array) -> u32 {
  declared = @ledger.open(array.handle)
  if @is_open.get(declared.block) != true { @refuse(:out_of_scope) }
  declared.number
}
