// Compares the package with a plain model, which has no bytecode, no tape and no sweep. The model
// walks a program's tree, and carries each number's slopes forward with it.

import ./helpers/long_loops { any_long_loop }
import ./helpers/scripts {
  Binary, Formula, Question, Script, Statement, Unary, any_choice, any_script, names, width,
}

// `scales` adds up the sizes of the terms in each slope, which bounds its rounding error.
data Dual {
  value: F64,
  is_live: Bool = false,
  slopes: [F64; width] = [0.0; width],
  scales: [F64; width] = [0.0; width],
}

data Stuck {}

type Model {
  function: Formula,
  measurements: List<Dual>,
  array: List<Dual>,
  variables: List<Dual>,
  hidden: List<Dual> = [],
  ties: Int = 0,
  live_work: Int = 0,  // Counts the operations and copies whose result is live.
  met_steep_slope: Bool = false,
}

fn run_model(script: Script, chosen: [Text]) -> Model fails Stuck {
  var inputs = script.measurements.map(value => Dual { value })
  for i, edit input in inputs {
    if chosen.has(names[i]) {
      (input.is_live, input.slopes[i], input.scales[i]) = (true, 1.0, 1.0)
    }
  }

  two = Dual { value: 2.0 }
  var model = Model {
    function: script.function,
    measurements: inputs,
    array: [],
    variables: List.filled(width, two),
  }

  model.array = inputs.map(input => model.copied(input))
  model.run(script.body, two)
  for output in copy model.variables {
    if not model.copied(output).value.is_finite() { fail Stuck {} }
  }

  model
}

// The chain rule. Each term is an operand, and the slope of the result against it.
fn Model.chain(edit self, value: F64, terms: [(Dual, F64)]) -> Dual {
  var answer = Dual { value }
  for (operand, slope) in terms {
    if not operand.is_live { continue }
    answer.is_live = true
    if not slope.is_finite() { @met_steep_slope = true }
    for i in 0..width {
      if operand.scales[i] == 0.0 { continue }
      answer.slopes[i] += slope * operand.slopes[i]
      answer.scales[i] += slope.abs() * operand.scales[i]
    }
  }

  if answer.is_live { @live_work += 1 }
  answer
}

fn Model.copied(edit self, x: Dual) -> Dual { @chain(x.value, [(x, 1.0)]) }

fn Model.note_tie(edit self, x: Dual, y: Dual) {
  if x.value == y.value and (x.is_live or y.is_live) { @ties += 1 }
}

fn Model.compare(edit self, x: Dual, y: Dual) -> (F64, F64) fails Stuck {
  if x.value.is_nan() or y.value.is_nan() { fail Stuck {} }
  @note_tie(x, y)
  (x.value, y.value)
}

fn Model.is_less(edit self, x: Dual, y: Dual) -> Bool fails Stuck {
  (left, right) = @compare(x, y)
  left < right
}

fn Model.unary(edit self, op: Unary, operand: Dual) -> Dual {
  x = operand.value
  if op is :abs { @note_tie(operand, Dual { value: 0.0 }) }
  if op is :floor { @note_tie(operand, Dual { value: x.floor() }) }
  (value, slope) = match op {
    :negate => (-x, -1.0)
    :sqrt => (x.sqrt(), 1.0 / (2.0 * x.sqrt()))
    :exp => (x.exp(), x.exp())
    :ln => (x.ln(), 1.0 / x)
    :sin => (x.sin_full_range(), x.cos_full_range())
    :cos => (x.cos_full_range(), -x.sin_full_range())
    :atan => (x.atan(), 1.0 / (1.0 + x * x))
    :abs => (x.abs(), if x >= 0.0 { 1.0 } else { -1.0 })
    :floor => return Dual { value: x.floor() }
  }

  @chain(value, [(operand, slope)])
}

fn Model.binary(edit self, op: Binary, left: Dual, right: Dual) -> Dual {
  (x, y) = (left.value, right.value)
  if op is :min | :max { @note_tie(left, right) }
  match op {
    :add => @chain(x + y, [(left, 1.0), (right, 1.0)])
    :subtract => @chain(x - y, [(left, 1.0), (right, -1.0)])
    :multiply => @chain(x * y, [(left, y), (right, x)])
    :divide => @chain(x / y, [(left, 1.0 / y), (right, -x / y / y)])
    :min => @picked(min(x, y), x <= y, left, right)
    :max => @picked(max(x, y), x >= y, left, right)
    :power => {
      by_base = if y == 0.0 { 0.0 } else { y * x.pow(y - 1.0) }
      is_flat = (x == 0.0 and y > 0.0) or (x == F64.infinity() and y < 0.0)
      by_exponent = if is_flat { 0.0 } else { x.pow(y) * x.ln() }
      @chain(x.pow(y), [(left, by_base), (right, by_exponent)])
    }
  }
}

// At a tie, the result depends on both operands, though its slopes are the first one's.
fn Model.picked(edit self, value: F64, is_left: Bool, left: Dual, right: Dual) -> Dual {
  var followed = if is_left { left } else { right }
  if left.value == right.value { followed.is_live = left.is_live or right.is_live }
  @chain(value, [(followed, 1.0)])
}

fn Model.holds(edit self, question: Question, local: Dual) -> Bool fails Stuck {
  (x, y) = @compare(@compute(question.left, local), @compute(question.right, local))
  match question.comparison {
    :less => x < y
    :at_most => x <= y
    :equal => x == y
  }
}

fn Model.index(edit self, formula: Formula, local: Dual) -> Int fails Stuck {
  @compute(formula, local).value.to_int(0, width - 1) else fail Stuck {}
}

fn Model.compute(edit self, formula: Formula, local: Dual) -> Dual fails Stuck {
  match formula {
    :number(value) => Dual { value }
    :measurement(i) => @measurements[i]
    :variable(i) => @copied(@variables[i])
    :local => local
    :element(index) => {
      i = @index(index, local)
      @copied(@array[i])
    }
    :unary(op, x) => @unary(op, @compute(x, local))
    :binary(op, x, y) => @binary(op, @compute(x, local), @compute(y, local))
    :choose(question, then, otherwise) =>
      @copied(@compute(if @holds(question, local) { then } else { otherwise }, local))
    :call(argument) => @copied(@compute(copy @function, @copied(@compute(argument, local))))
  }
}

fn Model.run(edit self, block: [Statement], local: Dual) fails Stuck {
  for statement in block {
    match statement {
      :set(i, value) => @variables[i] = @copied(@compute(value, local))
      :increase(i, amount) =>
        @variables[i] = @binary(:add, copy @variables[i], @compute(amount, local))
      :store(index, value) => {
        i = @index(index, local)
        @array[i] = @copied(@compute(value, local))
      }
      :either(question, then, otherwise) =>
        @run(if @holds(question, local) { then } else { otherwise }, local)
      :repeat(count, body) => {
        limit = @compute(count, local)
        var index = Dual { value: 0.0 }
        while @is_less(index, limit) {
          @run(body, index)
          index.value += 1.0
        }
      }
      :independent(count, starts, body) => {
        limit = @compute(count, local)
        var index = Dual { value: 0.0 }
        while @is_less(index, limit) {
          own = starts.map(start => @copied(@compute(start, index)))
          outer = replace(edit @hidden, replace(edit @variables, own))
          @run(body, index)
          @variables = replace(edit @hidden, outer)
          index.value += 1.0
        }
      }
      :contribute(i, amount) => @hidden[i] = @binary(:add, copy @hidden[i], @compute(amount, local))
      :count_down(start, body) => {
        var left = @copied(@compute(start, local))
        while @is_less(Dual { value: 0.0 }, @copied(left)) {
          @run(body, local)
          left = @binary(:add, left, Dual { value: -1.0 })
        }
      }
    }
  }
}

// Counts the comparisons that were worth making, to show that the scripts aren't all trivial.
data Tally { slopes: Int = 0, ties: Int = 0, failures: Int = 0 }

fn compare_with_model(script: Script, chosen: [Text], edit tally: Tally) {
  program = script.build()
  model = run_model(script, chosen) catch _ {
    expect program.evaluate() fails plain
      and program.differentiate(chosen) fails recorded
      and "{plain}" == "{recorded}"
    tally.failures += 1
    return
  }

  report = program.differentiate(chosen)
  bits = model.variables.map(output => output.value.bits())
  expect report.values.values().map(value => value.bits()) == bits
  expect program.evaluate().values().map(value => value.bits()) == bits

  expect report.taped_operations == model.live_work
  expect report.tape_bytes <= 21 * model.live_work
  expect report.kinks.sum(kink => if kink.cause is :tie { kink.count } else { 0 }) == model.ties
  expect report.kinks.any(kink => kink.cause is :no_finite_slope) == model.met_steep_slope
  tally.ties += model.ties

  for row, output in model.variables {
    for i, name in names {
      if not chosen.has(name) { continue }
      slope = report.slope("{row}", name)
      if output.scales[i] == 0.0 {
        expect slope.bits() == 0
      } else if output.scales[i].is_finite() {
        expect (slope - output.slopes[i]).abs() <= 1e-12 * output.scales[i]
        tally.slopes += 1
      }
    }
  }
}

test "random programs agree with the model on values, slopes, ties and what's taped" {
  batch = each(0..8)
  var tally = Tally {}
  for seed in 500 * batch..500 * (batch + 1) {
    compare_with_model(any_script(seed), any_choice(seed), edit tally)
  }

  expect tally.slopes > 500 and tally.ties > 500 and 0 < tally.failures < 150
}

test "random programs whose loops are long enough for batches agree with the model" {
  batch = each(0..8)
  var tally = Tally {}
  for seed in 30 * batch..30 * (batch + 1) {
    compare_with_model(any_long_loop(seed), any_choice(seed), edit tally)
  }

  expect tally.slopes > 50 and tally.ties > 500 and tally.failures < 15
}
