// The builder's calls for functions, whose code is emitted once however many callers they have.

part of builder

// Like a Value, a function can be used only until the end of the block that made it.
//
// It doesn't exist until its body is built, so it can't call itself. That lets it keep the same
// registers in every call, which the tape relies on.
pub type Function { handle: Handle<Definition> }

data Definition { entry: u32, parameters: Span, answer: Register, block: Size }

// Defines a function. Its body gets a Value for each parameter, and can also use the values,
// variables and arrays around it.
pub fn Builder.function(
  edit self,
  parameter_count: Size,
  body: fn(edit Builder, [Value]) -> Value,
) -> Function {
  @ledger.note_call(:function, parameter_count)
  skip = @jump_ahead()
  entry = @here()
  parameters = Span { start: Register(@program.code.registers.size), size: u32(parameter_count) }

  var answer: Register = 0
  @in_block((edit b) => {
    values = List.filled_by(parameter_count, _ => b.as_value(b.new_register()))
    returned = body(edit b, values)
    answer = b.register_of(returned)
    b.emit(Instruction { op: :resume })
  })

  @land(skip)
  Function { handle: @ledger.issue(Definition { entry, parameters, answer, block: @block }) }
}

pub fn Builder.call<T: Operand>(edit self, function: Function, arguments: [T]) -> Value {
  @ledger.note_call(:call, arguments.size)
  Definition { entry, parameters, answer, block } = @ledger.open(function.handle)
  if @is_open.get(block) != true { @refuse(:out_of_scope) }
  if arguments.size != parameters.size {
    @refuse(:wrong_argument_count(parameters.size, arguments.size))
  }

  for i, argument in arguments { @move(parameters.start + u32(i), @register_of(argument)) }

  @emit(Instruction { op: :call, out: entry })

  // The next call will overwrite the function's own registers.
  @as_value(@copy_of(answer))
}
