// Counts the passes that a run's loops have finished, and can stop the run when there are too many.
//
// The count is the same whether or not a loop runs in batches, so what's stopped is too.

import ./bytecode { Instruction, Register }
import ./machine { Watcher }

// How many loop passes a try may make. One that keeps up with the unchanged run is well within
// this.
pub fn pass_limit(unchanged_passes: Int) -> Int { 10 * unchanged_passes + 1_000_000 }

pub type PassCounter { pub readonly limit: Int?, pub readonly passes: Int = 0 }

pub fn PassCounter.new(limit: Int? = none) -> PassCounter { PassCounter { limit } }

// Counts the passes of a loop that runs in batches, but for the last, which the machine finishes.
pub fn PassCounter.add_loop(edit self, pass_count: Int) { @passes += pass_count - 1 }

pub fn PassCounter.add_inner_passes(edit self, count: Int) { @passes += count }

pub PassCounter is Watcher {
  fn computed(edit self, _at: u32, _instruction: Instruction, _x: F64, _y: F64, _z: F64) {}
  fn compared(edit self, _at: u32, _instruction: Instruction, _x: F64, _y: F64) {}
  fn indexed(edit self, _at: u32, _move: Instruction, _element: Register, _index: F64) {}
  fn finished_pass(edit self) { @passes += 1 }
  fn has_had_enough(self) -> Bool { @limit is some(most) and @passes > most }
}
