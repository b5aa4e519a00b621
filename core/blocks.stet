// The builder's calls for variables and control flow. Each block is built by a closure, which is
// called once, however often the program will run that block.

part of builder

// Holds a number that can change, which is how a block passes one to the code after it.
pub type Variable { handle: Handle<Register> }

pub fn Builder.variable(edit self, start: any Operand) -> Variable {
  @ledger.note_call(:variable)
  @as_variable(@copy_of(@register_of(start)))
}

fn Builder.as_variable(edit self, register: Register) -> Variable {
  @variables.add(register)
  Variable { handle: @ledger.issue(register) }
}

fn Builder.register_of_variable(edit self, variable: Variable) -> Register {
  @in_scope(@ledger.open(variable.handle))
}

// Returns what the variable holds at this point. Later changes don't affect the result.
pub fn Builder.get(edit self, variable: Variable) -> Value {
  @ledger.note_call(:get)
  @as_value(@copy_of(@register_of_variable(variable)))
}

pub fn Builder.set(edit self, variable: Variable, value: any Operand) {
  @ledger.note_call(:set)
  @move(@register_of_variable(variable), @register_of(value))
}

// Adds to a variable, in one instruction.
pub fn Builder.increase(edit self, variable: Variable, amount: any Operand) {
  @ledger.note_call(:increase)
  (total, right) = (@register_of_variable(variable), @register_of(amount))
  @emit(Instruction { op: :add, out: total, left: total, right })
}

// A comparison, which is made where a branch uses it.
pub type Condition { handle: Handle<Comparison> }

data Comparison { op: Op, left: Register, right: Register }

pub fn Builder.less(edit self, x: any Operand, y: any Operand) -> Condition {
  @condition(:unless_less, x, y)
}

pub fn Builder.at_most(edit self, x: any Operand, y: any Operand) -> Condition {
  @condition(:unless_at_most, x, y)
}

pub fn Builder.equal(edit self, x: any Operand, y: any Operand) -> Condition {
  @condition(:unless_equal, x, y)
}

// Runs the body if the condition holds.
pub fn Builder.when(edit self, condition: Condition, body: fn(edit Builder)) {
  @ledger.note_call(:when)
  skip = @jump_unless(@ledger.open(condition.handle))
  @in_block(body)
  @land(skip)
}

// Runs one of two blocks.
pub fn Builder.either(
  edit self,
  condition: Condition,
  then: fn(edit Builder),
  otherwise: fn(edit Builder),
) {
  @ledger.note_call(:either)
  to_otherwise = @jump_unless(@ledger.open(condition.handle))
  @in_block(then)
  to_end = @jump_ahead()
  @land(to_otherwise)
  @in_block(otherwise)
  @land(to_end)
}

// Runs one of two blocks, and returns its value.
pub fn Builder.choose(
  edit self,
  condition: Condition,
  then: fn(edit Builder) -> Value,
  otherwise: fn(edit Builder) -> Value,
) -> Value {
  @ledger.note_call(:choose)
  register = @new_register()
  answer = @as_variable(register)
  @either(
    condition,
    (edit b) => b.set(answer, then(edit b)),
    (edit b) => b.set(answer, otherwise(edit b)),
  )
  @as_value(register)
}

// Runs the body with each of the whole numbers 0, 1, 2 and so on that's less than `count`.
pub fn Builder.repeat(edit self, count: any Operand, body: fn(edit Builder, Value)) {
  @ledger.note_call(:repeat)
  limit = count.register_in(edit self)
  @in_block((edit b) => {
    index = b.copy_of(b.constant(0.0))
    skip = b.jump_unless(Comparison { op: :unless_less, left: index, right: limit })
    top = b.here()

    // This ends the body's labels.
    b.in_block((edit pass) => body(edit pass, pass.as_value(index)))
    b.emit(Instruction { op: :next_pass, out: top, left: index, right: limit })
    b.land(skip)
    b.add_kernel(skip)
  })
}

// Runs `test` before each pass, and stops when the condition that it returns doesn't hold.
pub fn Builder.repeat_while(
  edit self,
  test: fn(edit Builder) -> Condition,
  body: fn(edit Builder),
) {
  @ledger.note_call(:repeat_while)
  @in_block((edit b) => {
    top = b.here()
    condition = test(edit b)
    leave = b.jump_unless(b.ledger.open(condition.handle))
    body(edit b)
    b.emit(Instruction { op: :jump, out: top })
    b.land(leave)
  })
}

fn Builder.condition(edit self, op: Op, x: any Operand, y: any Operand) -> Condition {
  @ledger.note_call(:condition, Int(op))
  comparison = Comparison { op, left: x.register_in(edit self), right: y.register_in(edit self) }
  Condition { handle: @ledger.issue(comparison) }
}

fn Builder.in_block(edit self, body: fn(edit Builder)) {
  (outer, outer_label) = (@block, copy @current_label)
  @block = @is_open.size
  @is_open.push(true)
  body(edit self)
  @ledger.note_call(:end_of_block)
  @is_open[@block] = false
  @block = outer
  if @current_label != outer_label { @label(outer_label) }
}

// These two emit a jump whose target isn't known yet, and return its position for `land`.

fn Builder.jump_unless(edit self, comparison: Comparison) -> u32 {
  at = @here()
  (left, right) = (@in_scope(comparison.left), @in_scope(comparison.right))
  @emit(Instruction { op: comparison.op, left, right })
  at
}

fn Builder.jump_ahead(edit self) -> u32 {
  at = @here()
  @emit(Instruction { op: :jump })
  at
}

// Points an earlier jump at the next instruction.
fn Builder.land(edit self, jump: u32) { @program.code.instructions[jump].out = @here() }
