// Every reason that a `repeat` may lose its batches, and be run one instruction at a time. Only its
// speed and the size of its tape depend on these. README.md has them in a user's words.
//
// - As it's built, a loop gets no kernel if it's `Unsuitable`.
// - As it's entered, it's left to the plain machine unless it has `min_passes` and
//   `pays_for_setup`.
// - As it runs, one of its batches may have to give up, and then they all do. See `GaveUp`.

import ./kernel { Step }
import ./rows { Lanes }

// Why translation.stet makes no kernel for a loop. The functions that it calls count too.
pub type Unsuitable =
  | too_short           // Its count is a constant with which it would never be entered in batches.
  | too_large           // See `max_kernel_size`.
  | too_deep            // See `max_nesting`.
  | stores              // Another pass might load that element.
  | sets_outer          // It changes a variable from outside, other than by increasing it.
  | reads_total         // It reads a variable that it increases.
  | has_while_loop      // A kernel's inner loops are all counted.
  | own_or_empty_array  // A kernel only loads from elements that are there before the loop.
  | unexpected_code     // The builder emits nothing like it.

// A kernel has about this many steps and numbers at most, so that a u16 can count them. It's made
// from no more instructions than that, since inlining can make a small program's calls vast.
pub const max_kernel_size = 60_000

// Translation recurses into calls, branches and loops, and gives up beyond this depth.
pub const max_nesting = 100

// With fewer passes than this, most of each vector would be wasted.
pub const min_passes = 16

// Setting up batches costs about this many steps, and one more for each number that they can read.
const setup_steps = 256

pub fn pays_for_setup(count: F64, steps_per_pass: Int, source_count: Size) -> Bool {
  not (count * F64(steps_per_pass) < F64(setup_steps + source_count))
}

// A loop that was entered in batches has to be run again without them. That's when:
// - a pass compares a NaN or has a bad index, which only the plain machine can report
// - a batch's inner loops go over `max_repeated_steps`
// - a batch `has_too_many_terms`, or when it's recorded, `has_too_many_deposits`
// - so little of a recorded loop is live that one batch's tape is longer than plain entries for the
//   whole loop might be, which `LoopTape.settle` finds once they've all run.
pub data GaveUp {}

// This bounds a batch's memory, and keeps an endless pass from hiding an earlier one's failure.
pub const max_repeated_steps = 1 << 16

// A step for only a few passes is slower than their instructions would be, so it counts for more.
const few_passes = 3
const sparse_step_weight = 32

// How much one repeated step counts toward `max_repeated_steps`.
pub inline fn weight_of(active: Lanes) -> Int {
  if active.count_ones() <= few_passes { sparse_step_weight } else { 1 }
}

// An inner loop is long if it has a kernel of its own, and goes back for this many more passes.
pub const long_streak = 1 << 10

// Counts how often an inner loop has gone back. Once one is long, the count stays.
pub inline fn streak_after(streak: u16, step: Step, staying: Lanes) -> u16 {
  if streak >= long_streak or not step.has_own_kernel { return streak }
  if staying == 0 { 0 } else { streak + 1 }
}

// A batch holds a term for each addition to a total, and its sweep makes a deposit for each read of
// a live number from outside. If a batch with a long inner loop needs more than these, that loop is
// better run in batches of its own. Any other batch may have any number, since the plain machine's
// tape would take far more memory than they do.
pub const max_terms = 1 << 10
const max_deposits = 1 << 10

pub inline fn has_too_many_terms(terms: Int, streak: u16) -> Bool {
  terms > max_terms and streak >= long_streak
}

pub inline fn has_too_many_deposits(deposits: Int, streak: u16) -> Bool {
  deposits > max_deposits and streak >= long_streak
}
