// Compares batches with the plain machine, which runs one instruction at a time, on every bit.

import ../demo/board
import ../tests/long_loops { any_long_loop }

fn Program.without_kernels(self) -> Program {
  var plain = copy self
  for start, _ in @code.kernels { plain.code.instructions[start].op = :unless_less }
  plain.code.kernels.clear()
  plain
}

fn evaluation(program: Program) -> Text {
  "{program.evaluate().values().map(value => value.bits())}" catch e { "{e}" }
}

fn expect_plain_answers(program: Program) {
  expect evaluation(program) == evaluation(program.without_kernels())
}

test "random long loops give the plain machine's answers" {
  batch = each(0..8)
  var with_kernels = 0
  for seed in 1000 + 40 * batch..1000 + 40 * (batch + 1) {
    program = any_long_loop(seed).build()
    expect_plain_answers(program)
    with_kernels += Int(not program.code.kernels.is_empty())
  }

  expect with_kernels >= 30
}

test "the surfboard gives the plain machine's answers, however it's cut" {
  (slices, strips) = each((200, 24), (16, 1), (65, 3), (3, 200), (1100, 2))
  surfboard = board.build(slices, strips)
  expect not surfboard.code.kernels.is_empty()
  expect_plain_answers(surfboard)
}
