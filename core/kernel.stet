// A kernel is the body of a counted loop, in a form that can run many passes side by side.
//
// That's possible when no pass can see what another did. So the body may read whatever is around
// the loop, but all that it may change there is a total, which it increases and never reads.

import ./batch_limits { min_passes, pays_for_setup }
import ./bytecode { Op, Register, Span }

// Where a kernel keeps a number for each pass. The inputs come first, then the totals, then the
// loop's index, and then the slots that the steps share.
pub type Slot = u16

// A step applies only to the active passes, which are those that its branches and loops let in.
pub type Kind =
  | compute     // Makes a new value, in a slot that's neither operand's.
  | update      // Changes one of the pass's own variables.
  | contribute  // Adds `right` to a total.
  | load        // Reads the table `target`, at the index in `right`.
  | narrow      // Sets aside the passes in which the comparison fails.
  | otherwise   // Swaps the active passes for those that the latest `narrow` set aside.
  | next_pass   // Ends an inner loop's pass, and goes to `target` with those that have another.
  | rejoin      // Brings back the passes that were active before the latest `narrow`.

// `at` is the position of the instruction that the step stands for. If `narrow` or `otherwise`
// leaves no pass active, it goes to the step `target`.
pub data Step {
  kind: Kind,
  op: Op = :jump,
  has_own_kernel: Bool = false,  // For a `next_pass`, whether its loop could run in batches alone.
  out: Slot = 0,
  left: Slot = 0,
  right: Slot = 0,
  target: u16 = 0,
  at: u32 = 0,
}

pub fn Step.has_operands(self) -> Bool { @kind is not (:otherwise | :rejoin) }
pub fn Step.has_result(self) -> Bool { @kind is :compute | :update | :contribute | :load }

// An array that the kernel reads. `offset` is where it starts among the kernel's sources.
pub data Table { span: Span, offset: Size }

pub data Kernel {
  steps: List<Step>,
  inputs: List<Register>,
  totals: List<Register>,
  tables: List<Table>,
  slot_count: Size,
  source_count: Size,  // The sources are the inputs, and then the elements of each table.
  cost: Int,           // An estimate of how many steps a pass takes.
  end: u32,            // The position of the loop's `next_pass`.
}
  where inputs.size + totals.size < slot_count,
    every at, step in steps { step.fits(at, slot_count, tables.size) }

pub spec fn Step.names_slots(self, slot_count: Int) -> Bool {
  @out < slot_count
    and @left < slot_count
    and @right < slot_count
    and (if @kind is :compute { @out != @left })
    and (if @kind is :compute | :load { @out != @right })
    and (if @kind is :next_pass { @left != @right })
}

// Whether the step names only what its kernel has, and goes back only to repeat an inner loop. A
// step mustn't overwrite an operand that a variant or the recorder will look at afterward.
pub fn Step.fits(self, at: Int, slot_count: Size, table_count: Size) -> Bool {
  @out < slot_count and @left < slot_count and @right < slot_count and match @kind {
    :compute => @out != @left and @out != @right
    :load => @out != @right and @target < table_count
    :narrow | :otherwise => @target > at
    :next_pass => @target <= at and @left != @right
    :update | :contribute | :rejoin => true
  }
}

pub fn Kernel.index_slot(self) -> Int { @inputs.size + @totals.size }

// Returns how many passes a loop with this count makes, if running them side by side saves more
// than it costs to set up.
pub fn Kernel.pass_count(self, count: F64) -> Int? {
  if not pays_for_setup(count, @cost, @source_count) { return none }
  count.ceil().to_int(min_passes, 1 << 52)
}

// Picks the kernel's sources out of a list that has an item for each register.
pub fn Kernel.sources<T: Plain>(self, registers: [T]) -> List<T> {
  claim identical(result, sources_in(self, registers))

  var sources = List<T>()
  sources.reserve(@source_count)
  for i, register in @inputs {
    invariant identical(sources, picked(registers, @inputs[..i]))

    sources.push(registers[register])
  }

  for i, table in @tables {
    invariant identical(
      sources,
      picked(registers, @inputs) + @tables[..i].flat_map(it => picked_span(registers, it.span)),
    )

    sources.extend(registers[table.span.start..][..table.span.size])
  }

  sources
}

pub fn Kernel.starting_totals(self, registers: [F64]) -> List<F64> {
  claim identical(result, picked(registers, @totals))

  @totals.map(register => registers[register])
}

pub spec fn sources_in<T: Exact>(kernel: Kernel, registers: [T]) -> [T] {
  opaque

  picked(registers, kernel.inputs) + kernel.tables.flat_map(it => picked_span(registers, it.span))
}

pub spec fn picked<T: Exact>(registers: [T], wanted: [Register]) -> [T] {
  wanted.flat_map(it => picked_span(registers, Span { start: it, size: 1 }))
}

spec fn picked_span<T: Exact>(registers: [T], span: Span) -> [T] {
  if span.start + span.size > registers.size { return [] }
  registers[span.start..span.start + span.size]
}
