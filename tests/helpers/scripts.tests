// Random programs, as trees that the model can walk and the builder can turn into bytecode.

import adjoint { Array, Builder, Condition, Function, Program, Value, Variable }
import random

pub const names: List<Text> = ["a", "b", "c"]

// There are this many variables. Most scripts, and all that the model runs, have as many
// measurements.
pub const width = 3

pub fn name_of(measurement: Int) -> Text { names.get(measurement) else "m{measurement}" }

pub type Unary = negate | sqrt | exp | ln | sin | cos | atan | abs | floor
pub type Binary = add | subtract | multiply | divide | power | min | max
pub type Comparison = less | at_most | equal
pub data Question { comparison: Comparison, left: Formula, right: Formula }

pub type Formula =
  | number(F64)
  | measurement(Int)
  | variable(Int)
  | local  // The function's parameter, or the index of the innermost counted loop.
  | element(Formula)
  | unary(Unary, Formula)
  | binary(Binary, Formula, Formula)
  | choose(Question, Formula, Formula)
  | call(Formula)

pub type Statement =
  | set(Int, Formula)
  | increase(Int, Formula)
  | store(Formula, Formula)
  | either(Question, List<Statement>, List<Statement>)
  | repeat(Formula, List<Statement>)
  | count_down(Formula, List<Statement>)  // A while loop, which subtracts 1 until it reaches 0.
  // A counted loop in which each pass has variables of its own, and starts them with the formulas.
  | independent(Formula, List<Formula>, List<Statement>)
  | contribute(Int, Formula)  // Increases one of the variables that such a loop has hidden.

// The variables are the outputs, and start at 2, as `local` does. The array starts with the
// measurements.
pub data Script { measurements: List<F64>, function: Formula, body: List<Statement> }

pub fn any_script(seed: Int) -> Script {
  var rng = random.new(u64(seed))
  Script {
    measurements: List.filled_by(width, _ => any_number(edit rng)),
    function: any_formula(edit rng, 2, can_call: false),
    body: List.filled_by(8, _ => any_statement(edit rng, 2)),
  }
}

// Picks the measurements to differentiate by, which is all of them half the time.
pub fn any_choice(seed: Int) -> List<Text> {
  names.filter(name => seed % 2 == 0 or (seed >> (name[0] - 'a' + 1)) & 1 == 1)
}

// Half of them are small whole numbers, so that ties are common.
pub fn any_number(edit rng: random.Rng) -> F64 {
  if rng.below(2) == 0 { F64(rng.below(4) - 1) } else { 4.0 * rng.float() - 1.0 }
}

fn any_formula(edit rng: random.Rng, depth: Int, can_call: Bool = true) -> Formula {
  match rng.below(if depth == 0 { 5 } else { 16 }) {
    0 => :number(any_number(edit rng))
    1 | 2 => :measurement(rng.below(width))
    3 => :variable(rng.below(width))
    4 => :local
    5 => :element(as_index(any_formula(edit rng, depth - 1, can_call)))
    6 => :choose(
      any_question(edit rng, can_call),
      any_formula(edit rng, depth - 1, can_call),
      any_formula(edit rng, depth - 1, can_call),
    )
    7 if can_call => :call(any_formula(edit rng, depth - 1))
    8..=10 => {
      op = Unary.all[rng.below(Unary.all.size)]
      operand = any_formula(edit rng, depth - 1, can_call)
      :unary(op, if op is :sqrt | :ln { :unary(:abs, operand) } else { operand })
    }
    else => :binary(
      Binary.all[rng.below(Binary.all.size)],
      any_formula(edit rng, depth - 1, can_call),
      any_formula(edit rng, depth - 1, can_call),
    )
  }
}

fn as_index(formula: Formula) -> Formula { :unary(:floor, at_most(2.5, :unary(:abs, formula))) }
fn at_most(limit: F64, formula: Formula) -> Formula { :binary(:min, formula, :number(limit)) }

fn any_question(edit rng: random.Rng, can_call: Bool = true) -> Question {
  Question {
    comparison: Comparison.all[rng.below(Comparison.all.size)],
    left: any_formula(edit rng, 0, can_call),
    right: any_formula(edit rng, 0, can_call),
  }
}

fn any_block(edit rng: random.Rng, depth: Int) -> List<Statement> {
  List.filled_by(1 + rng.below(2 + 2 * depth), _ => any_statement(edit rng, depth))
}

fn any_statement(edit rng: random.Rng, depth: Int) -> Statement {
  formula = any_formula(edit rng, 2)
  match rng.below(if depth == 0 { 4 } else { 7 }) {
    0 => :set(rng.below(width), formula)
    1 | 2 => :increase(rng.below(width), formula)
    3 => :store(as_index(any_formula(edit rng, 0)), formula)
    4 => :either(
      any_question(edit rng),
      any_block(edit rng, depth - 1),
      any_block(edit rng, depth - 1),
    )
    5 => :repeat(at_most(3.0, formula), any_block(edit rng, depth - 1))
    else => :count_down(at_most(3.0, formula), any_block(edit rng, depth - 1))
  }
}

data Scope {
  measurements: List<Value>,
  variables: List<Variable>,
  hidden: List<Variable> = [],
  array: Array,
  local: Value,
  function: Function? = none,
  swaps: Bool,
}

// If it `swaps`, each `min` and `max` is given its operands the other way around.
pub fn Script.build(self, swaps: Bool = false) -> Program {
  var b = Builder()
  measurements =
    List.filled_by(@measurements.size, i => b.measurement(name_of(i), @measurements[i]))
  variables = List.filled_by(width, _ => b.variable(2.0))
  scope = Scope {
    measurements,
    variables,
    array: b.array(measurements),
    local: b.number(2.0),
    swaps,
  }

  function = b.function(
    1,
    (edit body, args) => emit(edit body, Scope { ..scope, local: args[0] }, @function),
  )

  emit_block(edit b, Scope { ..scope, function }, @body)
  for i, variable in variables { b.output("{i}", b.get(variable)) }
  b.finish()
}

fn emit(edit b: Builder, scope: Scope, formula: Formula) -> Value {
  match formula {
    :number(number) => b.number(number)
    :measurement(i) => scope.measurements[i]
    :variable(i) => b.get(scope.variables[i])
    :local => scope.local
    :element(index) => b.load(scope.array, emit(edit b, scope, index))
    :call(argument) =>
      b.call(scope.function else panic("it's defined by now"), [emit(edit b, scope, argument)])
    :choose(question, then, otherwise) => b.choose(
      emit_question(edit b, scope, question),
      (edit yes) => emit(edit yes, scope, then),
      (edit no) => emit(edit no, scope, otherwise),
    )
    :unary(op, operand) => {
      x = emit(edit b, scope, operand)
      match op {
        :negate => b.negate(x)
        :sqrt => b.sqrt(x)
        :exp => b.exp(x)
        :ln => b.ln(x)
        :sin => b.sin(x)
        :cos => b.cos(x)
        :atan => b.atan(x)
        :abs => b.abs(x)
        :floor => b.floor(x)
      }
    }
    :binary(op, left, right) => {
      (x, y) = (emit(edit b, scope, left), emit(edit b, scope, right))
      match op {
        :add => b.add(x, y)
        :subtract => b.subtract(x, y)
        :multiply => b.multiply(x, y)
        :divide => b.divide(x, y)
        :power => b.power(x, y)
        :min => if scope.swaps { b.min(y, x) } else { b.min(x, y) }
        :max => if scope.swaps { b.max(y, x) } else { b.max(x, y) }
      }
    }
  }
}

fn emit_question(edit b: Builder, scope: Scope, question: Question) -> Condition {
  (x, y) = (emit(edit b, scope, question.left), emit(edit b, scope, question.right))
  match question.comparison {
    :less => b.less(x, y)
    :at_most => b.at_most(x, y)
    :equal => b.equal(x, y)
  }
}

fn emit_block(edit b: Builder, scope: Scope, block: [Statement]) {
  for statement in block {
    match statement {
      :set(i, value) => b.set(scope.variables[i], emit(edit b, scope, value))
      :increase(i, amount) => b.increase(scope.variables[i], emit(edit b, scope, amount))
      :store(index, value) =>
        b.store(scope.array, emit(edit b, scope, index), emit(edit b, scope, value))
      :either(question, then, otherwise) => b.either(
        emit_question(edit b, scope, question),
        (edit yes) => emit_block(edit yes, scope, then),
        (edit no) => emit_block(edit no, scope, otherwise),
      )
      :repeat(count, body) => b.repeat(
        emit(edit b, scope, count),
        (edit pass, i) => emit_block(edit pass, Scope { ..scope, local: i }, body),
      )
      :independent(count, starts, body) => b.repeat(emit(edit b, scope, count), (edit pass, i) => {
        inner = Scope { ..scope, local: i }
        variables = starts.map(start => pass.variable(emit(edit pass, inner, start)))
        emit_block(edit pass, Scope { ..inner, variables, hidden: scope.variables }, body)
      })
      :contribute(i, amount) => b.increase(scope.hidden[i], emit(edit b, scope, amount))
      :count_down(start, body) => {
        left = b.variable(emit(edit b, scope, start))
        b.repeat_while(
          (edit check) => check.less(0.0, check.get(left)),
          (edit pass) => {
            emit_block(edit pass, scope, body)
            pass.increase(left, -1.0)
          },
        )
      }
    }
  }
}
