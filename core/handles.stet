// Tells the handles that a builder made from those of any other.
//
// A builder is a plain value with no identity, so it's known by a digest of all the calls that it
// has had. Each handle is stamped with the digest as it was then, and the builder keeps the stamps.
// So a copy accepts the earlier handles, and refuses those from after its calls first differed.

import splitmix
import xxh

// The item is private, so nothing can use it without `open`.
pub type Handle<T: Plain> { stamp: u64, number: u32, item: T }

pub type Call =
  | measurement
  | output
  | label
  | number
  | arithmetic
  | variable
  | get
  | set
  | increase
  | array
  | load
  | store
  | condition
  | when
  | either
  | choose
  | repeat
  | repeat_while
  | function
  | call
  | end_of_block

pub type Ledger {
  digest: u64 = 1,
  stamps: List<u64> = [],
  pub readonly has_opened_foreign: Bool = false,
}

pub fn Ledger.new() -> Ledger { Ledger {} }

// Each of the builder's calls starts with this, and then notes or opens each of its arguments. The
// detail is its operation, or how many operands or parameters it has.
pub inline fn Ledger.note_call(edit self, call: Call, detail: Size = 0) {
  @note(splitmix.mix(u64(Int(call)) | u64(detail) <<% 8))
}

pub inline fn Ledger.note_number(edit self, number: F64) { @note(splitmix.mix(number.bits())) }
pub fn Ledger.note_text(edit self, text: Str) { @note(xxh.xxh64(text)) }

// The word has to be scrambled already, or two small differences could cancel. Without the
// rotation, a stamp that has just been issued would cancel the whole digest.
inline fn Ledger.note(edit self, word: u64) {
  @digest = (@digest.rotate_left(29) ^ word) *% splitmix.increment
}

pub inline fn Ledger.issue<T: Plain>(edit self, item: T) -> Handle<T> {
  number = u32(@stamps.size)
  stamp = @digest +% u64(number)  // One call may issue several handles.
  @stamps.push(stamp)
  Handle { stamp, number, item }
}

// Notes a handle as an argument, and returns its item. A foreign handle's means nothing here.
pub inline fn Ledger.open<T: Plain>(edit self, handle: Handle<T>) -> T {
  if @stamps.get(handle.number) != handle.stamp { @has_opened_foreign = true }
  @note(handle.stamp)
  handle.item
}
