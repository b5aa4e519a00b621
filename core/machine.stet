// The interpreter. Plain runs and recorded runs are the same loop, with a different Watcher.

import ./arithmetic { compute, holds }
import ./batch_limits { min_passes }
import ./bytecode { Bytecode, Instruction, Op, Register }
import ./dependence { Event, History }
import ./errors { Error }
import ./kernel
import ./loop_meaning { totals_of }
import ./loops
import ./meaning {
  State, ends_with, events_at, events_go_on, is_whole_run, reaches_by, has_halted, loop_at, next,
  reaches, runs_go_on, runs_start, with_totals,
}
import ./pass_counter { PassCounter }

// Is told what a run does. It's given copies of numbers, so it has no way to change what's
// computed.
pub trait Watcher {
  // The instruction at `at` computed `z` from `x` and `y`.
  computed(edit self, at: u32, instruction: Instruction, x: F64, y: F64, z: F64)

  // The instruction at `at` compared `x` with `y`, to decide whether to jump.
  compared(edit self, at: u32, instruction: Instruction, x: F64, y: F64)

  // The `load` or `store` at `at` used the register `element`, which it found at `index`.
  indexed(edit self, at: u32, move: Instruction, element: Register, index: F64)

  // A `repeat` or a `repeat_while` got to the end of its body.
  finished_pass(edit self) {}

  // Whether to abandon the run, which is asked wherever it could go back.
  has_had_enough(self) -> Bool { false }

  // What it has been told, if proofs keep track of that.
  spec history(self) -> History? { none }
}

// Whether the watcher has been told just what the run did on its way to the state.
spec fn has_seen_all<W: Watcher>(watcher: W, code: Bytecode, first: [F64], state: State) -> Bool {
  watcher.history() is some(history) and reaches_by(code, first, state, history.events)
}

// Whether it has been told just what the whole run did, and has the same measurements chosen.
pub spec fn has_seen_whole_run(
  after: History?,
  before: History?,
  code: Bytecode,
  first: [F64],
) -> Bool {
  after is some(history)
    and history.chosen == before?.chosen
    and is_whole_run(code, first, history.events)
}

// A run that's under way.
pub type Run {
  pub readonly registers: List<F64>,
  at: u32 = 0,
  callers: List<u32> = [],
  pub readonly first: ProofOnly<List<F64>>,  // The registers that it started with.
}

pub fn Run.new(code: Bytecode) -> Run {
  claim result.is_on_course(code) and identical(result.first, code.registers)
  claim result.got_here_by(code, [])

  Run { registers: code.registers, first: proof_only(code.registers) }
}

// Starts a run with one register changed.
pub fn Run.changed(code: Bytecode, register: Register, value: F64) -> Run {
  claim result.is_on_course(code)
    and identical(result.first, code.registers.with_item_at(register, value))

  var registers = copy code.registers
  registers[register] = value
  Run { first: proof_only(registers), registers }
}

pub fn Run.into_registers(take self) -> List<F64> { take @registers }

spec fn Run.state(self) -> State { State { at: @at, registers: @registers, callers: @callers } }

// Whether the run has done just what the code means so far.
pub spec fn Run.is_on_course(self, code: Bytecode) -> Bool { reaches(code, @first, @state()) }

pub spec fn Run.got_here_by(self, code: Bytecode, events: [Event]) -> Bool {
  reaches_by(code, @first, @state(), events)
}

// Whether it has done so up to this loop, and has just passed its first test.
pub spec fn Run.has_entered(self, code: Bytecode, entered: Loop) -> Bool {
  before = State { ..@state(), at: entered.start }
  @at == entered.start + 1 and reaches(code, @first, before) and loop_at(code, before) == entered
}

// The totals that the loop's batches are meant to come to, or none if they give up.
pub spec fn Run.totals_for(self, code: Bytecode, entered: Loop) -> [F64]? {
  totals_of(try code.kernels.get(entered.start), @registers, entered.pass_count)
}

// A loop that a run has just entered, and that's worth running in batches.
pub data Loop { start: u32, pass_count: Int }

// Runs to the end of the program, or until it enters a loop that's worth running in batches. The
// caller may then do that and call `skip`, or just carry on.
pub fn Run.advance<W: Watcher>(edit self, code: Bytecode, edit watcher: W) -> Loop? fails Error {
  claim identical(@first, old @first)
  claim if (old self).is_on_course(code) {
    if fails {
      reaches(code, @first, none)
    } else if result is some(entered) {
      @has_entered(code, entered)
    } else {
      watcher.has_had_enough() or ends_with(code, @first, @registers)
    }
  }

  claim if code.kernels.is_empty() and succeeds { result is none }
  claim if has_seen_all(old watcher, code, old @first, (old self).state())
      and succeeds
      and result is none {
    watcher.has_had_enough()
      or has_seen_whole_run(watcher.history(), (old watcher).history(), code, @first)
  }

  found = try execute(code, @at, edit @registers, edit @callers, edit watcher, @first)
  @at = found.start + 1
  found
}

// Moves to the end of the loop's last pass, with the totals that its passes came to.
pub fn Run.skip(edit self, code: Bytecode, entered: Loop, totals: [F64]) {
  claim identical(@first, old @first)
  claim if (old self).has_entered(code, entered)
      and identical((old self).totals_for(code, entered), some(totals)) {
    @is_on_course(code)
  }

  spec before = State { ..@state(), at: entered.start }
  proof runs_go_on(code, @first, before)
  skipped = code.kernels[entered.start]
  for i, register in skipped.totals {
    invariant identical(@registers, with_totals(before, skipped, totals, i).registers)

    @registers[register] = totals[i]
  }

  @registers[code.instructions[skipped.end].left] = F64(entered.pass_count - 1)
  @at = skipped.end
}

// A run whose batches give up is still on course, and goes through the loop's instructions.
pub proof fn carries_on(run: Run, code: Bytecode, entered: Loop) {
  claim if run.has_entered(code, entered) and run.totals_for(code, entered) is none {
    run.is_on_course(code)
  }

  runs_go_on(code, run.first, State { ..run.state(), at: entered.start })
}

// Finishes the run, unless the counter has had enough first.
pub fn Run.finish(edit self, code: Bytecode, edit counter: PassCounter) fails Error {
  claim counter.limit == old counter.limit
  claim if (old self).is_on_course(code) {
    if succeeds {
      counter.has_had_enough() or ends_with(code, old @first, @registers)
    } else {
      reaches(code, old @first, none)
    }
  }

  loop {
    invariant if (old self).is_on_course(code) { @is_on_course(code) }

    entered = @advance(code, edit counter) else return
    proof carries_on(self, code, entered)
    batched = code.kernels[entered.start]
    totals = loops.run(batched, @registers, entered.pass_count, edit counter) catch _ { continue }
    if counter.has_had_enough() { return }
    @skip(code, entered, totals)
  }
}

simd fn execute<W: Watcher>(
  code: Bytecode,
  start: u32,
  edit registers: [F64],
  edit callers: List<u32>,
  edit watcher: W,
  first: ProofOnly<List<F64>>,
) -> Loop? fails Error {
  spec was_on_course =
    reaches(code, first, State { at: start, registers: old registers, callers: old callers })

  spec had_seen_all = has_seen_all(old watcher, code, first, State {
    at: start,
    registers: old registers,
    callers: old callers,
  })

  claim if was_on_course and fails { reaches(code, first, none) }
  claim if was_on_course and succeeds {
    if result is some(entered) {
      reaches(code, first, State { at: entered.start, registers, callers })
        and loop_at(code, State { at: entered.start, registers, callers }) == entered
    } else {
      watcher.has_had_enough() or ends_with(code, first, registers)
    }
  }

  claim if had_seen_all and succeeds and result is none {
    watcher.has_had_enough()
      or has_seen_whole_run(watcher.history(), (old watcher).history(), code, first)
  }

  claim if code.kernels.is_empty() and succeeds { result is none }

  instructions = code.instructions[..]
  var at = start
  loop {
    invariant if was_on_course { reaches(code, first, State { at, registers, callers }) }
    invariant if had_seen_all {
      has_seen_all(watcher, code, first, State { at, registers, callers })
        and watcher.history()?.chosen == (old watcher).history()?.chosen
    }

    proof runs_go_on(code, first, State { at, registers, callers })
    proof events_go_on(
      code,
      first,
      State { at, registers, callers },
      watcher.history()?.events else [],
    )
    instruction = instructions[at]

    // Each arm passes its op as a literal, so that every later test of the op, in the watcher and
    // on the tape too, is settled when this is compiled. Each arm gives the next position.
    at = match instruction.op {
      :move => calculate(:move, at, instruction, edit registers, edit watcher)
      :add => calculate(:add, at, instruction, edit registers, edit watcher)
      :subtract => calculate(:subtract, at, instruction, edit registers, edit watcher)
      :multiply => calculate(:multiply, at, instruction, edit registers, edit watcher)
      :scale => calculate(:scale, at, instruction, edit registers, edit watcher)
      :divide => calculate(:divide, at, instruction, edit registers, edit watcher)
      :shrink => calculate(:shrink, at, instruction, edit registers, edit watcher)
      :negate => calculate(:negate, at, instruction, edit registers, edit watcher)
      :power => calculate(:power, at, instruction, edit registers, edit watcher)
      :sqrt => calculate(:sqrt, at, instruction, edit registers, edit watcher)
      :exp => calculate(:exp, at, instruction, edit registers, edit watcher)
      :ln => calculate(:ln, at, instruction, edit registers, edit watcher)
      :sin => calculate(:sin, at, instruction, edit registers, edit watcher)
      :cos => calculate(:cos, at, instruction, edit registers, edit watcher)
      :atan => calculate(:atan, at, instruction, edit registers, edit watcher)
      :min => calculate(:min, at, instruction, edit registers, edit watcher)
      :max => calculate(:max, at, instruction, edit registers, edit watcher)
      :abs => calculate(:abs, at, instruction, edit registers, edit watcher)
      :floor => calculate(:floor, at, instruction, edit registers, edit watcher)
      :unless_less => branch(:unless_less, at, instruction, code, registers, edit watcher)
      :unless_at_most => branch(:unless_at_most, at, instruction, code, registers, edit watcher)
      :unless_equal => branch(:unless_equal, at, instruction, code, registers, edit watcher)
      :load => access(:load, at, instruction, code, edit registers, edit watcher)
      :store => access(:store, at, instruction, code, edit registers, edit watcher)
      :first_pass => {
        then = branch(:first_pass, at, instruction, code, registers, edit watcher)
        count = registers[instruction.right]
        if count >= min_passes and code.kernels[at].pass_count(count) is some(pass_count) {
          return Loop { start: at, pass_count }
        }

        then
      }
      :next_pass => {
        (index, count) = (registers[instruction.left] + 1.0, registers[instruction.right])
        registers[instruction.left] = index
        watcher.compared(at, instruction, index, count)
        watcher.finished_pass()
        if watcher.has_had_enough() { return none }
        if index < count { instruction.out } else { at + 1 }
      }
      :jump | :call if watcher.has_had_enough() => return none
      :jump => {
        if instruction.out <= at { watcher.finished_pass() }  // Only a while loop jumps back.
        instruction.out
      }
      :call => {
        callers.push(at + 1)
        instruction.out
      }
      :resume => callers.pop() else panic("only a call leads into a function")
      :halt => return none
    }
  }
}

inline fn calculate<W: Watcher>(
  op: Op,
  at: u32,
  instruction: Instruction,
  edit registers: [F64],
  edit watcher: W,
) -> u32 {
  (x, y) = (registers[instruction.left], registers[instruction.right])
  z = compute(op, x, y)
  registers[instruction.out] = z
  watcher.computed(at, Instruction { ..instruction, op }, x, y, z)
  at + 1
}

inline fn branch<W: Watcher>(
  op: Op,
  at: u32,
  instruction: Instruction,
  code: Bytecode,
  registers: [F64],
  edit watcher: W,
) -> u32 fails Error {
  (x, y) = (registers[instruction.left], registers[instruction.right])

  // Taking either branch would hide the NaN, and give an answer that looks fine.
  if x.is_nan() or y.is_nan() { fail :compared_nan(code.place(at)) }
  watcher.compared(at, instruction, x, y)
  if holds(op, x, y) { at + 1 } else { instruction.out }
}

inline fn access<W: Watcher>(
  op: Op,
  at: u32,
  instruction: Instruction,
  code: Bytecode,
  edit registers: [F64],
  edit watcher: W,
) -> u32 fails Error {
  span = code.arrays[if op is :load { instruction.left } else { instruction.out }]
  index = registers[instruction.right]
  element = span.element(index) else fail :bad_index(code.place(at), index)
  move = Instruction { ..instruction, op }.as_move(element)
  registers[move.out] = registers[move.left]
  watcher.indexed(at, move, element, index)
  at + 1
}
