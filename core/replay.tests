import ./builder { Builder }
import ./recorder { Recorder }

// A loop runs in each of the steps. What it reads changes every time, and is live in two steps of
// three. In every fifth, it gives up because a pass is too long, and the inner loop is entered.
fn stepping_code(steps: Int) -> (Bytecode, Register) {
  var b = Builder()
  x = b.measurement("x", 1.5)
  state = b.variable(0.25)
  b.repeat(F64(steps), (edit step, t) => {
    (scale, total) = (step.get(state), step.variable(0.0))
    is_long = step.equal(step.multiply(step.floor(step.divide(t, 5.0)), 5.0), t)
    length = step.choose(is_long, (edit yes) => yes.number(1100.0), (edit no) => no.number(1.0))
    step.repeat(16.0, (edit pass, i) => pass.repeat(length, (edit inner, j) => {
      inner.increase(total, inner.multiply(scale, inner.add(i, j)))
    }))

    step.either(
      step.equal(step.multiply(step.floor(step.divide(t, 3.0)), 3.0), t),
      (edit yes) => yes.set(state, t),
      (edit no) => no.set(state, no.sin(no.add(x, no.get(total)))),
    )
  })

  program = b.finish()
  (program.code, program.measurements["x"].register)
}

test "a replay finds the same starts backward as one run does forward, whatever its room" {
  (code, x) = stepping_code(16)
  var recorder = Recorder(code, [x])
  _ = recorder.run(code)
  taped = recorder.tape.loops
  var runner = Runner { run: Run(code), marks: Marks(code, [x]) }, starts = List<LoopStart>()
  for _ in 0..16 + 4 * 16 - 1 {
    start = runner.enter(code)
    runner.pass(code, start, taped)
    starts.push(start)
  }

  expect starts.any(start => start.liveness.has(1))
    and starts.any(start => not start.liveness.has(1))
  (room, stride) = (each(0, 100, 10_000), each(1, 7))
  var replay = Replay(code, [x], taped, room)
  for start in reverse starts {
    if start.number % stride != 0 { continue }
    expect replay.loop_start(start.number) == start
    expect replay.paused.size <= 30 and replay.gathered.size * start_overhead <= 2 * replay.room
  }
}
