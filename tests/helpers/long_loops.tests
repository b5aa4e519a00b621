// Random programs that have a long loop of independent passes, and so usually a kernel.

import random
import ./scripts {
  Binary, Comparison, Formula, Question, Script, Statement, Unary, any_number, name_of, width,
}

// With so many passes, a program would nearly always meet an infinity or a NaN. So most of them are
// tame, and keep each operand where its operation is smooth.
type Generator {
  rng: random.Rng,
  is_tame: Bool,
  is_in_function: Bool = true,
  measurement_count: Int = width,
  spread: Int = 130,  // A loop has 16 passes, and up to this many more.
}

pub fn any_long_loop(seed: Int) -> Script {
  var generator = Generator { rng: random.new(u64(seed)), is_tame: seed % 5 != 0 }
  generator.script()
}

// Has up to 40 measurements, and its loops have up to three waves of batches.
pub fn any_large_loop(seed: Int) -> Script {
  var generator = Generator {
    rng: random.new(u64(seed)),
    is_tame: true,
    measurement_count: width + seed % 38,
    spread: 2400,
  }

  generator.script()
}

// Picks anything from about a tenth of a script's measurements to all of them, in any order.
pub fn any_selection(seed: Int, script: Script) -> List<Text> {
  var rng = random.new(u64(seed)), all = List.filled_by(script.measurements.size, name_of)
  rng.shuffle(edit all)
  all.first_items(all.size.ceil_div(1 + seed % 10))
}

fn Generator.script(edit self) -> Script {
  measurements = List.filled_by(@measurement_count, _ => any_number(edit @rng))
  function = @formula(2)
  @is_in_function = false

  // The totals may or may not depend on a measurement before the loop, and are used after it.
  var body: List<Statement> = [:set(@below(width), @formula(1)), :store(@index(), @formula(1))]
  main = @long_loop()
  match @below(6) {
    0 => body.push(:repeat(:number(2.0), [main, :set(0, :unary(:sin, :variable(1)))]))
    1 => body.extend([main, :store(@index(), :unary(:atan, :variable(0))), @long_loop()])
    else => body.push(main)
  }

  body.push(:increase(@below(width), :binary(:multiply, :variable(@below(width)), @formula(0))))
  Script { measurements, function, body }
}

fn Generator.long_loop(edit self) -> Statement {
  passes: Formula = :number(F64(16 + @below(@spread)) - 0.5 * F64(@below(2)))
  count = if @below(4) == 0 { :binary(:add, passes, @measurement()) } else { passes }

  // These differ from pass to pass, so that neighbors take different branches.
  wave: Formula = :unary(:sin, :binary(:multiply, :local, :number(@rng.float())))
  middle = F64(@measurement_count) / 2.0
  swing: Formula = :binary(:multiply, wave, :number(middle - 0.5))
  starts: List<Formula> = [
    :unary(:floor, :binary(:multiply, wave, :number(3.0))),
    :binary(:add, wave, @measurement()),
    :element(:unary(:floor, :binary(:add, swing, :number(middle)))),
  ]

  :independent(count, starts, @block(2) + [:contribute(@below(width), @formula(2))])
}

fn Generator.block(edit self, depth: Int) -> List<Statement> {
  List.filled_by(1 + @below(2 + depth), _ => @statement(depth))
}

fn Generator.statement(edit self, depth: Int) -> Statement {
  match @below(if depth == 0 { 3 } else { 6 }) {
    0 => :set(@below(width), :unary(:atan, @formula(2)))
    1 => :increase(@below(width), :unary(:sin, @formula(1)))
    2 => :contribute(@below(width), @formula(2))
    3 | 4 =>
      :either(@question(), @block(depth - 1), if @below(2) == 0 { [] } else { @block(depth - 1) })
    else => :repeat(:binary(:min, @formula(0), :number(3.0)), @block(depth - 1))
  }
}

fn Generator.formula(edit self, depth: Int) -> Formula {
  match @below(if depth == 0 { 6 } else { 18 }) {
    0 => :number(any_number(edit @rng))
    1 => @measurement()
    2..=4 if not @is_in_function => :variable(@below(width))
    2..=5 => :local
    6 => :element(@index())
    7 => :choose(@question(), @formula(depth - 1), @formula(depth - 1))
    8 if not @is_in_function => :call(@formula(depth - 1))
    8..=11 => {
      (op, x) = (Unary.all[@below(Unary.all.size)], @formula(depth - 1))
      :unary(op, if op is :sqrt | :ln | :exp { @positive(x) } else { x })
    }
    else => {
      (op, x, y) = (Binary.all[@below(Binary.all.size)], @formula(depth - 1), @formula(depth - 1))
      match op {
        :divide => :binary(op, x, @positive(y))
        :power => :binary(op, @positive(x), @positive(y))
        else => :binary(op, x, y)
      }
    }
  }
}

fn Generator.measurement(edit self) -> Formula { :measurement(@below(@measurement_count)) }

fn Generator.positive(self, x: Formula) -> Formula {
  if @is_tame { :binary(:add, :unary(:cos, x), :number(1.5)) } else { x }
}

fn Generator.index(edit self) -> Formula {
  :unary(
    :floor,
    :binary(:min, :unary(:abs, @formula(0)), :number(if @is_tame { 2.5 } else { 3.0 })),
  )
}

fn Generator.question(edit self) -> Question {
  comparison = Comparison.all[@below(Comparison.all.size)]
  Question { comparison, left: @formula(0), right: @formula(0) }
}

fn Generator.below(edit self, limit: Int) -> Int { @rng.below(limit) }
