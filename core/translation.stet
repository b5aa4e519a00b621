// Translates a counted loop's bytecode into a kernel, if its passes are independent.
//
// Calls are inlined. Work that can never depend on a measurement is done once, however often the
// body repeats it. Other work is translated instruction for instruction, so that it's recorded and
// rounded exactly as the bytecode would be.

part of builder

// Stands in for the count of an inner loop, when that isn't a constant.
const guessed_passes = 16.0

// Until slots are assigned, steps name their operands by their positions in a list of these.
data Number {
  is_fixed: Bool,  // Whether it can never depend on a measurement.
  region: Size,    // The body, branch or inner loop that computes it.
}

type Translator {
  builder: read Builder,
  translated: Int = 0,  // How many instructions it has looked at.
  steps: List<Step> = [],
  numbers: List<Number> = [],
  bindings: Map<Register, Slot> = Map(),
  inputs: Map<Register, Slot> = Map(),
  totals: Map<Register, Slot> = Map(),
  tables: Map<u32, Table> = Map(),
  fixed_work: Map<(Op, Slot, Slot), Slot> = Map(),
  nesting: Int = 0,
  region: Size = 0,
  is_region_open: List<Bool> = [true],
  repeats: F64 = 1.0,  // How often each pass runs the steps that are being added.
  cost: F64 = 0.0,
}

// Makes a kernel for the loop that has just been built, whose first test is at `start`.
fn Builder.add_kernel(edit self, start: u32) {
  if @first_mistake() is not none { return }
  made = @kernel_at(start) catch _ { return }
  @program.code.kernels[start] = made
  @program.code.instructions[start].op = :first_pass
}

fn Builder.kernel_at(self, start: u32) -> Kernel fails Unsuitable {
  count = @constant_in(@program.code.instructions[start].right)
  if count is some(passes) and passes < min_passes { fail :too_short }

  var translator = Translator { builder: self }
  made = translator.kernel(start)
  if count is some(passes) and made.pass_count(passes) is none { fail :too_short }
  made
}

fn Translator.kernel(edit self, start: u32) -> Kernel fails Unsuitable {
  test = @builder.program.code.instructions[start]
  index = @new_number(is_fixed: true)
  @bindings[test.left] = index
  @translate(start + 1, test.out - 1)
  if @totals.any((register, _) => @inputs.has(register)) { fail :reads_total }

  var source_count = @inputs.size, tables = @tables.values()
  for edit table in tables {
    table.offset = source_count
    source_count += table.span.size
  }

  var steps = copy @steps
  pinned = @inputs.values() + @totals.values() + [index]
  slot_count = slots.assign(edit steps, @numbers.size, pinned)
  Kernel {
    steps,
    inputs: @inputs.keys(),
    totals: @totals.keys(),
    tables,
    slot_count,
    source_count,
    cost: @cost.to_int_clamped(1, 1 << 40),
    end: test.out - 1,
  }
}

// Translates the instructions from `start` up to `end`, or to the end of a function.
fn Translator.translate(edit self, start: u32, end: u32) fails Unsuitable {
  instructions = @builder.program.code.instructions[..]
  if @nesting == max_nesting { fail :too_deep }
  @nesting += 1

  var at = start
  while at < end {
    @translated += 1
    if max(@translated, max(@steps.size, @numbers.size)) > max_kernel_size { fail :too_large }

    instruction = instructions[at]
    var next = at + 1
    match instruction.op {
      :store => fail :stores
      :next_pass | :halt => fail :unexpected_code
      :resume => break
      // allow(may-not-terminate): each level raises `nesting`, which stops at `max_nesting`.
      :call => @translate(instruction.out, u32(instructions.size))
      :jump if instruction.out <= at => fail :has_while_loop
      :jump => next = instruction.out
      :unless_less | :unless_at_most | :unless_equal | :first_pass => next = @branch(at)
      :load => @load(at, instruction)
      else => @arithmetic(at, instruction)
    }

    at = next
  }

  @nesting -= 1
}

// Translates the `when`, `either` or `repeat` whose test is at `at`, and returns its end.
fn Translator.branch(edit self, at: u32) -> u32 fails Unsuitable {
  instructions = @builder.program.code.instructions[..]
  (test, last) = (instructions[at], instructions[instructions[at].out - 1])
  is_loop = last.op is :next_pass and last.out == at + 1
  if is_loop {
    // The index changes, so it can't go on sharing a slot with the constant 0.
    zero = @read(test.left)
    index = @new_number(is_fixed: true)
    @add(Step { kind: :compute, op: :move, out: index, left: zero, right: zero, at: at - 1 })
    @bindings[test.left] = index
  }

  (left, right) = (@read(test.left), @read(test.right))
  var open = @steps.size, end = test.out
  @add(Step { kind: :narrow, op: test.op, left, right, at })
  if is_loop {
    outer_repeats = @repeats
    @repeats *= (@builder.constant_in(test.right) else guessed_passes).max_ignoring_nan(1.0)
    @translate_region(at + 1, end - 1)
    has_own_kernel = @builder.program.code.kernels.has(at)
    @add(Step { kind: :next_pass, has_own_kernel, left, right, target: u16(open + 1), at: end - 1 })
    @repeats = outer_repeats
  } else if last.op is :jump and last.out > end {
    @translate_region(at + 1, end - 1)
    @steps[open].target = u16(@steps.size)
    open = @steps.size
    @add(Step { kind: :otherwise })
    @translate_region(end, last.out)
    end = last.out
  } else {
    @translate_region(at + 1, end)
  }

  @steps[open].target = u16(@steps.size)
  @add(Step { kind: :rejoin })
  end
}

fn Translator.translate_region(edit self, start: u32, end: u32) fails Unsuitable {
  outer = @region
  @region = @is_region_open.size
  @is_region_open.push(true)
  @translate(start, end)
  @is_region_open[@region] = false
  @region = outer
}

fn Translator.load(edit self, at: u32, instruction: Instruction) fails Unsuitable {
  span = @builder.program.code.arrays[instruction.left]
  if span.size == 0 or not @is_outer(span.start) { fail :own_or_empty_array }
  table = @tables.position_or_insert(instruction.left, Table { span, offset: 0 })
  index = @read(instruction.right)
  out = @new_number(is_fixed: false)
  @add(Step { kind: :load, op: :load, out, left: index, right: index, target: u16(table), at })
  @bindings[instruction.out] = out
}

fn Translator.arithmetic(edit self, at: u32, instruction: Instruction) fails Unsuitable {
  (op, register) = (instruction.op, instruction.out)
  right = @read(instruction.right)
  if @is_outer(register) {
    if not (op is :add and instruction.left == register) { fail :sets_outer }
    total = @totals.get(register) else @new_number(is_fixed: false)
    @totals[register] = total
    @add(Step { kind: :contribute, op, out: total, left: total, right, at })
    return
  }

  left = @read(instruction.left)
  if @builder.variables.has(register) {
    out = @bindings.get(register) else @new_number(is_fixed: false)
    @add(Step { kind: :update, op, out, left, right, at })
    @bindings[register] = out
    return
  }

  is_fixed = @numbers[left].is_fixed and @numbers[right].is_fixed
  if is_fixed and @earlier_result(op, left, right) is some(earlier) {
    @bindings[register] = earlier
    return
  }

  out = @new_number(is_fixed or op is :floor)
  @add(Step { kind: :compute, op, out, left, right, at })
  if is_fixed { @fixed_work[(op, left, right)] = out }
  @bindings[register] = out
}

// Returns a number that's sure to hold this result already.
fn Translator.earlier_result(self, op: Op, left: Slot, right: Slot) -> Slot? {
  if op is :move { return left }
  earlier = try @fixed_work.get((op, left, right))
  if @is_region_open[@numbers[earlier].region] { earlier } else { none }
}

// Returns the number that a register holds at this point.
fn Translator.read(edit self, register: Register) -> Slot fails Unsuitable {
  if (@bindings.get(register) else @inputs.get(register)) is some(number) { return number }
  if not @is_outer(register) { fail :unexpected_code }
  input = @new_number(is_fixed: @builder.constant_in(register) is not none)
  @inputs[register] = input
  input
}

// Whether the register belongs to the code around the loop.
fn Translator.is_outer(self, register: Register) -> Bool {
  @builder.is_open[@builder.block_of[register]]
}

fn Translator.new_number(edit self, is_fixed: Bool) -> Slot {
  @numbers.push(Number { is_fixed, region: @region })
  Slot(@numbers.size - 1)
}

fn Translator.add(edit self, step: Step) {
  @steps.push(step)
  @cost += @repeats
}
