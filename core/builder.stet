// Builds a program, one call at a time.

import ./bytecode { Instruction, Op, Register }
import ./errors { BuildError }
import ./program { Program }

// Stands for a number that the program will compute. Use it only with the builder that made it.
pub type Value { register: Register }

// Arithmetic accepts a Value or a plain F64 for each operand.
pub trait Operand { value_in(self, edit builder: Builder) -> Value }

pub Value is Operand {
  fn value_in(self, edit _builder: Builder) -> Value { self }
}

pub F64 is Operand {
  fn value_in(self, edit builder: Builder) -> Value { builder.number(self) }
}

// No call fails until `finish`, which reports the first mistake, so that formulas can be nested.
pub type Builder {
  program: Program = Program {},
  constants: Map<u64, Register> = Map(),  // The key is the float's bits.
  mistake: BuildError? = none,
}

pub fn Builder.new() -> Builder { Builder {} }

// Declares an input, and the value that it has until `Program.set` changes it.
pub fn Builder.measurement(edit self, name: Str, value: F64) -> Value {
  if @program.measurements.has(name) { @refuse(:duplicate_name(name)) }
  if not value.is_finite() { @refuse(:bad_measurement(name)) }
  register = @new_register(value)
  @program.measurements[name] = register
  Value { register }
}

// Declares a result.
pub fn Builder.output(edit self, name: Str, value: any Operand) {
  if @program.outputs.has(name) { @refuse(:duplicate_name(name)) }
  register = @register_of(value)
  @program.outputs[name] = register
}

pub fn Builder.finish(self) -> Program fails BuildError {
  if @mistake is some(mistake) { fail mistake }
  var program = copy @program
  program.code.instructions.push(Instruction { op: :halt })
  program
}

// Returns a constant as a Value.
pub fn Builder.number(edit self, number: F64) -> Value {
  if @constants.get(number.bits()) is some(register) { return Value { register } }
  register = @new_register(number)
  @constants[number.bits()] = register
  Value { register }
}

pub fn Builder.add(edit self, x: any Operand, y: any Operand) -> Value { @binary(:add, x, y) }

pub fn Builder.subtract(edit self, x: any Operand, y: any Operand) -> Value {
  @binary(:subtract, x, y)
}

pub fn Builder.multiply(edit self, x: any Operand, y: any Operand) -> Value {
  (left, right) = (x.value_in(edit self), y.value_in(edit self))
  if @is_constant(right) { return @binary(:scale, left, right) }
  if @is_constant(left) { return @binary(:scale, right, left) }
  @binary(:multiply, left, right)
}

pub fn Builder.divide(edit self, x: any Operand, y: any Operand) -> Value {
  divisor = y.value_in(edit self)
  @binary(if @is_constant(divisor) { :shrink } else { :divide }, x, divisor)
}

pub fn Builder.power(edit self, x: any Operand, y: any Operand) -> Value { @binary(:power, x, y) }
pub fn Builder.negate(edit self, x: any Operand) -> Value { @unary(:negate, x) }
pub fn Builder.sqrt(edit self, x: any Operand) -> Value { @unary(:sqrt, x) }
pub fn Builder.exp(edit self, x: any Operand) -> Value { @unary(:exp, x) }
pub fn Builder.ln(edit self, x: any Operand) -> Value { @unary(:ln, x) }
pub fn Builder.sin(edit self, radians: any Operand) -> Value { @unary(:sin, radians) }
pub fn Builder.cos(edit self, radians: any Operand) -> Value { @unary(:cos, radians) }
pub fn Builder.atan(edit self, x: any Operand) -> Value { @unary(:atan, x) }

fn Builder.unary(edit self, op: Op, x: any Operand) -> Value { @binary(op, x, x) }

fn Builder.binary(edit self, op: Op, x: any Operand, y: any Operand) -> Value {
  (left, right) = (@register_of(x), @register_of(y))
  out = @new_register(0.0)
  @program.code.instructions.push(Instruction { op, out, left, right })
  Value { register: out }
}

fn Builder.is_constant(self, value: Value) -> Bool {
  @program.code.registers.get(value.register) is some(number)
    and @constants.get(number.bits()) == value.register
}

fn Builder.register_of(edit self, operand: any Operand) -> Register {
  register = operand.value_in(edit self).register
  if register >= @program.code.registers.size { @refuse(:out_of_scope) }
  register
}

fn Builder.new_register(edit self, start: F64) -> Register {
  register = Register(@program.code.registers.size)
  @program.code.registers.push(start)
  register
}

fn Builder.refuse(edit self, take mistake: BuildError) {
  if @mistake is none { @mistake = mistake }
}
