// What a run is meant to compute, for proofs. No watcher appears here, so a run that's proved to
// follow this has the same values whoever watches it.

import ./arithmetic { value_of }
import ./batch_limits { min_passes }
import ./bytecode { Bytecode, Instruction, Op }
import ./dependence { Event }
import ./kernel { Kernel }
import ./loop_meaning { totals_of }
import ./machine { Loop }

pub spec data State { at: Int = 0, registers: List<F64>, callers: List<u32> = [] }
pub spec data Steps { count: Int }

// Whether a run that starts with the first registers halts with the second.
pub spec fn ends_with(code: Bytecode, first: [F64], last: [F64]) -> Bool {
  opaque

  any steps: Steps {
    after(code, State { registers: first }, steps.count) is some(end)
      and has_halted(code, end)
      and identical(end.registers, last)
  }
}

// Whether a run that starts with these registers gets to the state. None stands for a failure.
pub spec fn reaches(code: Bytecode, first: [F64], state: State?) -> Bool {
  opaque

  any steps: Steps {
    steps.count >= 0 and identical(after(code, State { registers: first }, steps.count), state)
  }
}

spec fn after(code: Bytecode, start: State, count: Int) -> State? {
  if count <= 0 { start } else { next(code, try after(code, start, count - 1)) }
}

pub spec fn has_halted(code: Bytecode, state: State) -> Bool {
  code.instructions.get(state.at) is some(instruction) and instruction.op is :halt
}

// The state after one instruction, or one loop that runs in batches. It's none if the run fails.
pub spec fn next(code: Bytecode, state: State) -> State? {
  opaque

  instruction = try code.instructions.get(state.at)
  if instruction.op is :jump | :call | :resume | :halt { return after_jump(instruction, state) }
  if instruction.op is :load | :store { return after_access(code, instruction, state) }
  if loop_at(code, state) is some(entered) { return after_loop(code, entered, state) }

  (x, y) = (try state.registers.get(instruction.left), try state.registers.get(instruction.right))
  moved = State { ..state, at: state.at + 1 }
  match instruction.op {
    :next_pass => State {
      ..state.with_register(instruction.left, x + 1.0),
      at: if x + 1.0 < y { instruction.out } else { state.at + 1 },
    }
    :unless_less | :unless_at_most | :unless_equal | :first_pass => {
      if x.is_nan() or y.is_nan() { return none }
      if is_true(instruction.op, x, y) { moved } else { State { ..state, at: instruction.out } }
    }
    else => moved.with_register(instruction.out, value_of(instruction.op, x, y))
  }
}

pub spec fn is_true(op: Op, x: F64, y: F64) -> Bool {
  match op {
    :unless_at_most => x <= y
    :unless_equal => x == y
    else => x < y
  }
}

spec fn after_jump(instruction: Instruction, state: State) -> State? {
  match instruction.op {
    :jump => State { ..state, at: instruction.out }
    :call => State {
      ..state,
      at: instruction.out,
      callers: state.callers + [try u32.of(state.at + 1)],
    }
    :resume => {
      back = try state.callers.last()
      State { ..state, at: back, callers: state.callers[..state.callers.size - 1] }
    }
    else => state
  }
}

spec fn after_access(code: Bytecode, instruction: Instruction, state: State) -> State? {
  span =
    try code.arrays.get(if instruction.op is :load { instruction.left } else { instruction.out })
  index = try state.registers.get(instruction.right)
  offset = try index.to_int()
  if not (0 <= offset < span.size and F64(offset) == index) { return none }

  moved = State { ..state, at: state.at + 1 }
  if instruction.op is :load {
    moved.with_register(instruction.out, try state.registers.get(span.start + offset))
  } else {
    moved.with_register(span.start + offset, try state.registers.get(instruction.left))
  }
}

// The loop that's entered from this state, if it's worth running in batches.
pub spec fn loop_at(code: Bytecode, state: State) -> Loop? {
  start = try u32.of(state.at)
  instruction = try code.instructions.get(start)
  if instruction.op is not :first_pass { return none }
  (index, count) =
    (try state.registers.get(instruction.left), try state.registers.get(instruction.right))
  if index.is_nan() or not (count >= F64(min_passes)) { return none }
  Loop { start, pass_count: try (try code.kernels.get(start)).pass_count(count) }
}

// If a batch gives up, the loop's instructions are run instead.
pub spec fn after_loop(code: Bytecode, entered: Loop, state: State) -> State? {
  kernel = try code.kernels.get(entered.start)
  totals = totals_of(kernel, state.registers, entered.pass_count)
    else return State { ..state, at: state.at + 1 }
  last = try code.instructions.get(kernel.end)
  ended = State { ..with_totals(state, kernel, totals, kernel.totals.size), at: kernel.end }
  ended.with_register(last.left, F64(entered.pass_count - 1))
}

pub spec fn with_totals(state: State, kernel: Kernel, totals: [F64], count: Int) -> State {
  claim result.at == state.at and result.callers == state.callers

  if not (0 < count <= kernel.totals.size) { return state }
  with_totals(state, kernel, totals, count - 1)
    .with_register(kernel.totals[count - 1], totals.get(count - 1) else 0.0)
}

pub spec fn State.with_register(self, register: Int, value: F64) -> State {
  if not (0 <= register < @registers.size) { return self }
  State { ..self, registers: @registers.with_item_at(register, value) }
}

// Whether a run that starts with these registers gets to the state, by just these events.
pub spec fn reaches_by(code: Bytecode, first: [F64], state: State, events: [Event]) -> Bool {
  opaque

  start = State { registers: first }
  any steps: Steps {
    steps.count >= 0
      and identical(after(code, start, steps.count), some(state))
      and identical(events_until(code, start, steps.count), events)
  }
}

// Whether these are all the events of the run, up to where it halts.
pub spec fn is_whole_run(code: Bytecode, first: [F64], events: [Event]) -> Bool {
  opaque

  any end: State {
    has_halted(code, end) and reaches_by(code, first, end, events)
  }
}

spec fn events_until(code: Bytecode, start: State, count: Int) -> [Event] {
  if count <= 0 { return [] }
  state = after(code, start, count - 1) else return []
  events_until(code, start, count - 1) + events_at(code, state)
}

// What the next instruction does that could matter to a slope.
pub spec fn events_at(code: Bytecode, state: State) -> [Event] {
  opaque

  at = u32.of(state.at) else return []
  it = code.instructions.get(at) else return []
  (x, y) = (state.registers.get(it.left) else 0.0, state.registers.get(it.right) else 0.0)
  match it.op {
    :jump | :call | :resume | :halt => []
    :unless_less | :unless_at_most | :unless_equal | :first_pass => [:compared(at, it, x, y)]
    :next_pass => [:compared(at, it, x + 1.0, y)]
    :load | :store => {
      span = code.arrays.get(if it.op is :load { it.left } else { it.out }) else return []
      element = u32.of(span.start + (y.to_int() else 0)) else return []
      [
        :indexed(
          at,
          if it.op is :load {
            Instruction { ..it, left: element }
          } else {
            Instruction { ..it, out: element }
          },
        ),
      ]
    }
    else => [:computed(at, it, x, y, value_of(it.op, x, y))]
  }
}

pub proof fn events_go_on(code: Bytecode, first: [F64], state: State, events: [Event]) {
  claim if reaches_by(code, first, state, events) and next(code, state) is some(following) {
    reaches_by(code, first, following, events + events_at(code, state))
  }

  start = State { registers: first }
  prove every steps: Steps {
    if steps.count >= 0
        and identical(after(code, start, steps.count), some(state))
        and identical(events_until(code, start, steps.count), events)
        and next(code, state) is some(following) {
      reaches_by(code, first, following, events + events_at(code, state))
    }
  } by {
    witness(code, first, Steps { count: steps.count + 1 })
  }
}

pub proof fn runs_start(code: Bytecode, first: [F64]) {
  claim reaches(code, first, State { registers: first })
  claim reaches_by(code, first, State { registers: first }, [])
}

pub proof fn runs_go_on(code: Bytecode, first: [F64], state: State) {
  claim if reaches(code, first, state) { reaches(code, first, next(code, state)) }
  claim if reaches(code, first, state) and has_halted(code, state) {
    ends_with(code, first, state.registers)
  }

  prove every steps: Steps {
    if steps.count >= 0
        and identical(after(code, State { registers: first }, steps.count), some(state)) {
      reaches(code, first, next(code, state))
    }
  } by {
    witness(code, first, Steps { count: steps.count + 1 })
  }
}

proof fn witness(code: Bytecode, first: [F64], steps: Steps) {
  require steps.count >= 0

  spec start = State { registers: first }
  claim reaches(code, first, after(code, start, steps.count))
  claim if after(code, start, steps.count) is some(state) {
    reaches_by(code, first, state, events_until(code, start, steps.count))
  }
}

// A run can't both halt and fail, or halt in two ways.
pub proof fn runs_end_one_way(code: Bytecode, first: [F64], last: [F64], other: [F64]) {
  require ends_with(code, first, last)
  claim not reaches(code, first, none)
  claim if ends_with(code, first, other) { identical(last, other) }

  start = State { registers: first }
  prove every a: Steps {
    every b: Steps {
      if is_over(code, after(code, start, a.count)) and is_over(code, after(code, start, b.count)) {
        identical(after(code, start, a.count), after(code, start, b.count))
      }
    }
  } by {
    stays_over(code, start, min(a.count, b.count), max(a.count, b.count))
  }
}

spec fn is_over(code: Bytecode, found: State?) -> Bool {
  if found is some(state) { has_halted(code, state) } else { true }
}

proof fn stays_over(code: Bytecode, start: State, count: Int, later: Int) {
  require count <= later, is_over(code, after(code, start, count))
  decreases later - count
  claim identical(after(code, start, later), after(code, start, count))

  if count < later { stays_over(code, start, count, later - 1) }
}

// The registers in the code matter only as a place to start from.
pub proof fn code_registers_are_ignored(
  code: Bytecode,
  changed: Bytecode,
  first: [F64],
  last: [F64],
) {
  require identical(changed, Bytecode { ..code, registers: changed.registers })
  claim if ends_with(code, first, last) { ends_with(changed, first, last) }
}
