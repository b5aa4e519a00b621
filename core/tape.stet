// The tape, and the sweep that reads it backward.
//
// An entry holds only what the sweep can't find in the bytecode. Its parts are, in order:
//
//   8 bytes  the slope against the left operand, if that's live and the slope has to be stored
//   8 bytes  the same for the right operand
//   4 bytes  the element's register, if this is a load or a store
//   4 bytes  the position of the previous entry's instruction, if the gap doesn't fit the header
//   1 byte   the header: which operands are live, and the gap since the previous entry's instruction
//
// A number is live if it depends on a chosen measurement. The header comes last because it's read
// first. Arithmetic names no operands, since the sweep keeps one adjoint for each register and not
// one for each operation. So its memory doesn't grow with the run, and usually stays in the cache.
//
// A loop that ran in batches has one entry, with only a header, which stands for a LoopTape.

import ./arithmetic { chained }
import ./bytecode { Bytecode, Op, Register, SlopeSource }
import ./loop_tape { LoopTape }
import ./replay { Replay }

const left_is_live: u8 = 1
const right_is_live: u8 = 2
const gap_shift = 2
const max_gap = 63
pub const max_entry_size = 8 + 8 + 4 + 1

// How much of their tapes the loops of one run may keep, which is about what stays in the cache.
const room_for_loops = 512 << 10

// One sweep serves this many outputs, side by side in a vector.
const lanes = 4

// How fast each of the outputs moves with one register.
pub type Adjoint = [F64; lanes]

pub type Tape {
  bytes: List<u8> = [],
  pub readonly operations: Int = 0,
  last: u32 = 0,  // The position of the last entry's instruction.
  pub readonly loops: List<LoopTape> = [],
  kept_bytes: Size = 0,     // The sum for those loops,
  passing_bytes: Size = 0,  // and the largest for any of them.
}
  claim @bytes.size + @kept_bytes + @passing_bytes <= max_entry_size * @operations
  claim @loops.sum(it => it.size_of_kept()) <= min(@kept_bytes, 512 * 1024)

pub fn Tape.new() -> Tape { Tape {} }
pub fn Tape.size(self) -> Int { @bytes.size + @kept_bytes + @passing_bytes }
pub fn Tape.room_for_loop(self) -> Int { max(0, room_for_loops - @kept_bytes) }

// Records a run of the instruction at `at`. A slope is none if its operand isn't live.
pub inline fn Tape.push(edit self, at: u32, op: Op, left: F64?, right: F64?) {
  claim if left is none and right is none { identical(self, old self) }
  claim @size() <= (old self).size() + max_entry_size
  claim @operations == old @operations + Int(left is not none or right is not none)

  if left is none and right is none { return }
  var live_bits: u8 = 0
  if left is some(slope) {
    live_bits |= left_is_live
    if op.left is :stored { @bytes.put_le64(slope.bits()) }
  }

  if right is some(slope) {
    live_bits |= right_is_live
    if op.right is :stored { @bytes.put_le64(slope.bits()) }
  }

  end_entry(edit @bytes, edit @last, at, live_bits)
  @operations += 1
}

// Records a live result that follows no live operand. It has no slopes, but the sweep has to drop
// its adjoint here, or that would pass to whatever the register held before.
pub inline fn Tape.push_flat(edit self, at: u32) {
  claim @size() <= (old self).size() + max_entry_size
  claim @operations == old @operations + 1

  end_entry(edit @bytes, edit @last, at, 0)
  @operations += 1
}

// Records a `load` or a `store` of a live number.
pub inline fn Tape.push_element(edit self, at: u32, element: Register) {
  claim @size() <= (old self).size() + max_entry_size
  claim @operations == old @operations + 1

  @bytes.put_le32(element)
  end_entry(edit @bytes, edit @last, at, left_is_live)
  @operations += 1
}

// Records a loop that ran in batches.
pub fn Tape.push_loop(edit self, take added: LoopTape) {
  proved require added.is_small(), added.fits_in(@room_for_loop())
  claim @operations == old @operations + added.operations
  claim if added.is_empty() { @size() == (old self).size() }

  @operations += added.operations
  if added.is_empty() { return }
  end_entry(edit @bytes, edit @last, added.start, 0)
  @kept_bytes += added.kept_bytes
  @passing_bytes = max(@passing_bytes, added.passing_bytes)
  @loops.push(added)
}

inline fn end_entry(edit bytes: List<u8>, edit last: u32, at: u32, live_bits: u8) {
  gap = Int(at) - last
  if 1 <= gap <= max_gap {
    bytes.push(live_bits | u8(gap) << gap_shift)
  } else {
    bytes.put_le32(last)
    bytes.push(live_bits)
  }

  last = at
}

// Returns a row for each output, which has its slope against each of the sources, times `seed`.
pub fn Tape.slopes(
  self,
  code: Bytecode,
  outputs: [Register],
  sources: [Register],
  seed: F64 = 1.0,
) -> List<List<F64>> {
  var rows = List<List<F64>>()
  for group in outputs.chunks(lanes) {
    var adjoints = List.filled(code.registers.size, [0.0; lanes])
    for lane, output in group { adjoints[output][lane] = seed }
    @sweep(code, sources, edit adjoints, group.size)
    for lane in 0..group.size { rows.push(sources.map(source => adjoints[source][lane])) }
  }

  rows
}

// Takes each register's adjoint at the end of the run, and turns it into the one at the start.
simd fn Tape.sweep(
  self,
  code: Bytecode,
  chosen: [Register],
  edit adjoints: [Adjoint],
  output_count: Int = lanes,
) {
  var reader = Reader { bytes: @bytes, end: @bytes.size }, at = Int(@last), loops_left = @loops.size
  var replay = Replay(code, chosen, @loops)
  while reader.end > 0 {
    var instruction = code.instructions[at]
    header = reader.byte()
    gap = header >> gap_shift
    at = if gap == 0 { Int(reader.word()) } else { at - gap }
    if instruction.op is :first_pass {
      loops_left -= 1
      @loops[loops_left].sweep(code, edit replay, edit adjoints, output_count)
      continue
    }

    if instruction.op is :load | :store { instruction = instruction.as_move(reader.word()) }

    // This instruction overwrote the register, so what it held before has had no effect yet.
    adjoint = replace(edit adjoints[instruction.out], [0.0; lanes])
    if header & right_is_live != 0 {
      slope = reader.slope(instruction.op.right, code, instruction.right)
      accumulate(edit adjoints[instruction.right], adjoint, slope)
    }

    if header & left_is_live != 0 {
      slope = reader.slope(instruction.op.left, code, instruction.right)
      accumulate(edit adjoints[instruction.left], adjoint, slope)
    }
  }
}

inline fn accumulate(edit total: Adjoint, adjoint: Adjoint, slope: F64) {
  claim every lane in 0..lanes {
    if (adjoint[lane] == 0.0 or slope == 0.0) and identical(old total[lane], 0.0) {
      identical(total[lane], 0.0)
    }
  }

  for lane in 0..lanes { total[lane] += chained(adjoint[lane], slope) }
}

// Reads the bytes before `end`, from the back.
type Reader { bytes: [u8], end: Int }

inline fn Reader.byte(edit self) -> u8 {
  @end -= 1
  @bytes[@end]
}

inline fn Reader.word(edit self) -> u32 {
  @end -= 4
  @bytes.load_le32(@end)
}

inline fn Reader.slope(edit self, source: SlopeSource, code: Bytecode, constant: u32) -> F64 {
  match source {
    :zero => 0.0
    :one => 1.0
    :minus_one => -1.0
    :constant => code.registers[constant]
    :reciprocal => 1.0 / code.registers[constant]
    :stored => {
      @end -= 8
      F64.from_bits(@bytes.load_le64(@end))
    }
  }
}
