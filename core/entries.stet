// The entries of a batch's tape, and their bytes. An entry's parts are, in order:
//
//   16 bytes  the lanes of the left operand and of the right one, or, if the entry has few lanes,
//             a byte for each, with its number and the operands that are live in it
//   2 bytes   the step
//   1 byte    how many lanes are listed, or else 0, and which slopes are shared
//
// So however a batch's live operations fall among its lanes, none takes more than four bytes.

import ./bytecode { Op }
import ./rows { Lanes, has_lane }

// Says in which lanes each of a step's operands was live. An operand's slope is shared if it's the
// same in all of its lanes, and is then stored once.
pub data Entry {
  step: u16,
  left: Lanes,
  right: Lanes,
  is_left_shared: Bool = false,
  is_right_shared: Bool = false,
}

const max_size = 16 + 2 + 1
const max_listed = 4
const left_bit: u8 = 0x40
const right_bit: u8 = 0x80
const number_bits: u8 = 0x3f

pub inline fn Entry.lanes(self) -> Lanes { @left | @right }

// A `min` or a `max` never follows both operands. So in its entry, a lane that's given for both is
// flat, which means that the result is live there but follows no live operand. This leaves those
// out.
pub inline fn Entry.without_flat_lanes(self, op: Op) -> Entry {
  flat = if op is :min | :max { @left & @right } else { 0 }
  Entry { ..self, left: @left & ~flat, right: @right & ~flat }
}

pub inline fn Entry.size(self) -> Int {
  claim if @lanes() != 0 { result <= 4 * @lanes().count_ones() }

  count = @lanes().count_ones()
  3 + if count <= max_listed { count } else { 16 }
}

pub inline fn Entry.write(self, edit bytes: List<u8>) {
  require @lanes() != 0

  start = bytes.size
  bytes.grow_by(max_size, 0)
  edit room = bytes[start..][..max_size]
  count = @lanes().count_ones()
  if count > max_listed {
    room.store_le64(0, @left)
    room.store_le64(8, @right)
    @write_end(edit room[16..], 0)
    return
  }

  var rest = @lanes()
  for i in 0..count {
    lane = rest.trailing_zeros()
    room[i] = tagged(lane, has_lane(@left, lane), has_lane(@right, lane))
    rest &= rest - 1
  }

  @write_end(edit room[count..], count)
  bytes.truncate(start + @size())
}

inline fn Entry.write_end(self, edit room: [u8], listed: Int) {
  room.store_le16(0, @step)
  room[2] = tagged(listed, @is_left_shared, @is_right_shared)
}

inline fn tagged(number: Int, left: Bool, right: Bool) -> u8 {
  u8(number) | (if left { left_bit } else { 0 }) | (if right { right_bit } else { 0 })
}

// Reads the entry that stops at `end`, and moves that back to its start.
pub inline fn read_back(bytes: [u8], edit end: Int) -> Entry {
  last = bytes[end - 1]
  var entry = Entry {
    step: bytes.load_le16(end - 3),
    left: 0,
    right: 0,
    is_left_shared: last & left_bit != 0,
    is_right_shared: last & right_bit != 0,
  }

  count = Int(last & number_bits)
  end -= 3 + if count == 0 { 16 } else { count }
  if count == 0 {
    (entry.left, entry.right) = (bytes.load_le64(end), bytes.load_le64(end + 8))
  }

  for byte in bytes[end..][..count] {
    lane = u64(1) << (byte & number_bits)
    if byte & left_bit != 0 { entry.left |= lane }
    if byte & right_bit != 0 { entry.right |= lane }
  }

  entry
}
