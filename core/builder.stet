// Builds a program, one call at a time.

part arrays, blocks, functions, translation

import ./batch_limits { Unsuitable, max_kernel_size, max_nesting, min_passes }
import ./bytecode { Instruction, Label, Op, Register, Span }
import ./errors { BuildError }
import ./handles { Handle, Ledger }
import ./kernel { Kernel, Slot, Step, Table }
import ./measurements { Measurement }
import ./program { Program }
import ./slots

// Stands for a number that the program will compute. It never changes, and can be used only with
// the builder that made it, and only until the end of the block that made it.
pub type Value { handle: Handle<Register> }

// Arithmetic accepts a Value or a plain F64 for each operand.
pub trait Operand { register_in(self, edit builder: Builder) -> Register }

pub Value is Operand {
  fn register_in(self, edit builder: Builder) -> Register { builder.ledger.open(@handle) }
}

pub F64 is Operand {
  fn register_in(self, edit builder: Builder) -> Register { builder.constant(self) }
}

// No call fails until `finish`, which reports the first mistake, so that formulas can be nested.
pub type Builder {
  program: Program = Program {},
  measurements: Map<Text, Measurement> = Map(),
  constants: Map<u64, Register> = Map(),  // The key is the float's bits.
  ledger: Ledger = Ledger(),
  mistake: BuildError? = none,
  current_label: Text = "",
  block: Size = 0,               // Blocks are numbered as they open, and 0 is the whole program.
  is_open: List<Bool> = [true],  // By block.
  block_of: List<Size> = [],     // By register.
  variables: Set<Register> = Set(),
}

pub fn Builder.new() -> Builder { Builder {} }

// Declares an input, and the value that it has until `Program.set` changes it.
//
// The step is a change that would be worth considering, such as 10 mm of length or 1 mm of
// thickness. Rankings go by what one step does, so that different units can be compared.
pub fn Builder.measurement(edit self, name: Str, value: F64, step: F64 = 1.0) -> Value {
  @ledger.note_call(:measurement)
  @ledger.note_text(name)
  @ledger.note_number(value)
  @ledger.note_number(step)
  if @measurements.has(name) { @refuse(:duplicate_name(name)) }
  if not (value.is_finite() and step.is_finite() and step > 0.0) { @refuse(:bad_measurement(name)) }
  register = @new_fixed_register(value)
  @measurements[name] = Measurement { register, step }
  @as_value(register)
}

// Declares a result.
pub fn Builder.output(edit self, name: Str, value: any Operand) {
  @ledger.note_call(:output)
  @ledger.note_text(name)
  if @program.outputs.has(name) { @refuse(:duplicate_name(name)) }
  register = @register_of(value)
  if @block_of.get(register) != 0 { @refuse(:out_of_scope) }  // A block may never run.
  @program.outputs[name] = register
}

pub fn Builder.finish(self) -> Program fails BuildError {
  if @first_mistake() is some(mistake) { fail mistake }
  if @block != 0 { fail :unfinished_block }
  var program = copy @program
  program.measurements = Frozen.of(@measurements)
  program.code.instructions.push(Instruction { op: :halt })
  program
}

// Names the work that follows, up to the next label or the end of this block, in what a run
// reports.
pub fn Builder.label(edit self, text: Str) {
  @ledger.note_call(:label)
  @ledger.note_text(text)
  @current_label = text
  @program.code.labels.push(Label { start: @here(), text })
}

// Returns a constant as a Value.
pub fn Builder.number(edit self, number: F64) -> Value {
  @ledger.note_call(:number)
  @as_value(@constant(number))
}

pub fn Builder.add(edit self, x: any Operand, y: any Operand) -> Value { @binary(:add, x, y) }

pub fn Builder.subtract(edit self, x: any Operand, y: any Operand) -> Value {
  @binary(:subtract, x, y)
}

pub fn Builder.multiply(edit self, x: any Operand, y: any Operand) -> Value {
  (left, right) = @operands(:multiply, x, y)
  if @is_constant(right) { return @as_value(@compute(:scale, left, right)) }
  if @is_constant(left) { return @as_value(@compute(:scale, right, left)) }
  @as_value(@compute(:multiply, left, right))
}

pub fn Builder.divide(edit self, x: any Operand, y: any Operand) -> Value {
  (left, right) = @operands(:divide, x, y)
  @as_value(@compute(if @is_constant(right) { :shrink } else { :divide }, left, right))
}

pub fn Builder.power(edit self, x: any Operand, y: any Operand) -> Value { @binary(:power, x, y) }
pub fn Builder.negate(edit self, x: any Operand) -> Value { @unary(:negate, x) }
pub fn Builder.sqrt(edit self, x: any Operand) -> Value { @unary(:sqrt, x) }
pub fn Builder.exp(edit self, x: any Operand) -> Value { @unary(:exp, x) }
pub fn Builder.ln(edit self, x: any Operand) -> Value { @unary(:ln, x) }
pub fn Builder.sin(edit self, radians: any Operand) -> Value { @unary(:sin, radians) }
pub fn Builder.cos(edit self, radians: any Operand) -> Value { @unary(:cos, radians) }
pub fn Builder.atan(edit self, x: any Operand) -> Value { @unary(:atan, x) }

// These four compare, so each reports a kink if it lands on a tie.

pub fn Builder.min(edit self, x: any Operand, y: any Operand) -> Value { @binary(:min, x, y) }
pub fn Builder.max(edit self, x: any Operand, y: any Operand) -> Value { @binary(:max, x, y) }
pub fn Builder.abs(edit self, x: any Operand) -> Value { @unary(:abs, x) }
pub fn Builder.floor(edit self, x: any Operand) -> Value { @unary(:floor, x) }

fn Builder.unary(edit self, op: Op, x: any Operand) -> Value {
  @ledger.note_call(:arithmetic, Int(op))
  operand = @register_of(x)
  @as_value(@compute(op, operand, operand))
}

fn Builder.binary(edit self, op: Op, x: any Operand, y: any Operand) -> Value {
  (left, right) = @operands(op, x, y)
  @as_value(@compute(op, left, right))
}

// Starts a call that does arithmetic on two operands.
fn Builder.operands(edit self, op: Op, x: any Operand, y: any Operand) -> (Register, Register) {
  @ledger.note_call(:arithmetic, Int(op))
  (@register_of(x), @register_of(y))
}

// Returns a new register that has the result.
fn Builder.compute(edit self, op: Op, left: Register, right: Register) -> Register {
  out = @new_register()
  @emit(Instruction { op, out, left, right })
  out
}

fn Builder.copy_of(edit self, register: Register) -> Register {
  @compute(:move, register, register)
}

fn Builder.as_value(edit self, register: Register) -> Value {
  Value { handle: @ledger.issue(register) }
}

fn Builder.constant(edit self, number: F64) -> Register {
  @ledger.note_number(number)
  if @constants.get(number.bits()) is some(register) { return register }
  register = @new_fixed_register(number)
  @constants[number.bits()] = register
  register
}

fn Builder.is_constant(self, register: Register) -> Bool { @constant_in(register) is not none }

fn Builder.constant_in(self, register: Register) -> F64? {
  number = try @program.code.registers.get(register)
  if @constants.get(number.bits()) == register { number } else { none }
}

fn Builder.emit(edit self, instruction: Instruction) {
  @program.code.instructions.push(instruction)
}

fn Builder.move(edit self, to: Register, from: Register) {
  @emit(Instruction { op: :move, out: to, left: from, right: from })
}

// The position that the next instruction will have.
fn Builder.here(self) -> u32 { u32(@program.code.instructions.size) }

fn Builder.register_of(edit self, operand: any Operand) -> Register {
  @in_scope(operand.register_in(edit self))
}

// After its block, a register holds whatever an earlier pass left there, or nothing at all.
fn Builder.in_scope(edit self, register: Register) -> Register {
  if not (@block_of.get(register) is some(block) and @is_open[block]) { @refuse(:out_of_scope) }
  register
}

// Returns a register for an instruction in this block to write.
fn Builder.new_register(edit self) -> Register {
  register = @new_fixed_register(0.0)
  @block_of[register] = @block
  register
}

// Returns a register that has its value from the start, and so can be used in any block.
fn Builder.new_fixed_register(edit self, value: F64) -> Register {
  register = Register(@program.code.registers.size)
  @program.code.registers.push(value)
  @block_of.push(0)
  register
}

fn Builder.refuse(edit self, take mistake: BuildError) {
  if @first_mistake() is none { @mistake = mistake }
}

fn Builder.first_mistake(self) -> BuildError? {
  if @mistake is none and @ledger.has_opened_foreign { :out_of_scope } else { @mistake }
}
