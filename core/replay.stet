// Finds what a loop started with, by running the program again.
//
// The sweep needs that to record a batch again. A copy on the tape would hold numbers that depend
// on no chosen measurement, and as many of them as the loop can read.
//
// The sweep asks for the loops from last to first. So one run gathers as many of the latest as fit
// in a fixed room, and pauses a few copies of itself on the way, from which to reach the others.

import ./bytecode { Bytecode, Register }
import ./loop_tape { LoopStart, LoopTape }
import ./loops
import ./machine { Run }
import ./marks { Marks }
import ./pass_counter { PassCounter }

// How many numbers are gathered at a time.
const default_room = 1 << 16

// A LoopStart takes about as much memory as this many numbers, apart from its sources.
const start_overhead = 12

// A run is paused once it has gone this fraction of the way that's left. So the count of pauses,
// and how often a loop is run, both grow only with the logarithm of the count of loops.
const pause_fraction = 8

// A run that has finished with `passed` loops.
data Runner { run: Run, marks: Marks, passed: Int = 0 }

pub type Replay {
  code: read Bytecode,
  chosen: [Register],
  taped: [LoopTape],  // The loops that are on the tape, in order.
  room: Int,
  paused: List<Runner> = [],       // The earliest is first.
  gathered: List<LoopStart> = [],  // So it is here, and their numbers have no gaps.
}

pub fn Replay.new(
  code: Bytecode,
  chosen: [Register],
  taped: [LoopTape],
  room: Int = default_room,
) -> Replay {
  // A pause copies every register, so it mustn't come more often than that many are gathered.
  Replay { code, chosen, taped, room: max(room, code.registers.size) }
}

// Returns the start of a loop that a recorded run entered after `number` others.
pub fn Replay.loop_start(edit self, number: Int) -> LoopStart {
  while @gathered.pop() is some(start) {
    if start.number == number { return start }
  }

  var runner = @latest_pause(number), last_pause = runner.passed, held = 0
  loop {
    start = runner.enter(@code)
    if start.number == number { return start }
    runner.pass(@code, start, @taped)
    held += start_overhead + start.sources.size
    @gathered.push(start)
    if held <= @room or runner.passed == number { continue }

    (@gathered, held) = ([], 0)
    if pause_fraction * (runner.passed - last_pause) >= number - runner.passed {
      @paused.push(runner)
      last_pause = runner.passed
    }
  }
}

fn Replay.latest_pause(edit self, number: Int) -> Runner {
  @paused.retain(runner => runner.passed <= number)
  @paused.last() else Runner { run: Run(@code), marks: Marks(@code, @chosen) }
}

fn Runner.enter(edit self, code: Bytecode) -> LoopStart {
  found = @run.advance(code, edit @marks) catch _ { none }
  entered = found else panic("the recorded run reached this loop")
  LoopStart(code, entered, @passed, @run.registers, @marks)
}

// Runs the loop in batches if the recorder did, so that the same loops are entered after it.
fn Runner.pass(edit self, code: Bytecode, start: LoopStart, taped: [LoopTape]) {
  @passed += 1
  found = taped.get(taped.partition_point(it => it.number < start.number))
  totals = if found is some(tape) and tape.number == start.number {
    @marks.make_live(tape.fresh_totals)
    var counter = PassCounter()
    loops.run(
      code.kernels[tape.start],
      @run.registers,
      start.entered.pass_count,
      edit counter,
    ) catch _ {
      panic("the recorder ran these batches")
    }
  } else {
    // Either nothing in it was live, or the recorder gave up.
    recorded = loop_tape.record(code, start, @run.registers, @marks, room: 0) catch _ { return }
    take recorded.totals
  }

  @run.skip(code, start.entered, totals)
}
