import ./bytecode { Instruction }

fn size_of_entry(op: Op, left: F64?, right: F64?) -> Size {
  var tape = Tape()
  tape.push(1, op, left, right)
  tape.size()
}

test size_of_entry {
  :multiply, none, none => 0
  :add, 1.0, 1.0        => 1
  :scale, 5.0, none     => 1
  :multiply, 2.0, none  => 9
  :multiply, none, 3.0  => 9
  :multiply, 2.0, 3.0   => 17
}

// Instruction i multiplies register 0 by register i + 1, so each entry has to be traced back to its
// own instruction for the adjoints to come out right.
test "the sweep finds each entry, whatever the gap" {
  (first, second) = (each(0, 1, 63, 64, 70), each(0, 1, 2, 63, 64, 65, 127, 128, 133, 134))
  code = Bytecode {
    instructions: List.filled_by(135, i => Instruction { op: :multiply, right: u32(i + 1) }),
  }

  var tape = Tape()
  tape.push(u32(first), :multiply, 2.0, 3.0)
  tape.push(u32(second), :multiply, 5.0, 7.0)

  var adjoints = List.filled(136, [0.0; lanes])
  adjoints[0][0] = 1.0
  tape.sweep(code, [], edit adjoints)

  var expected = List.filled(136, 0.0)
  expected[0] = 2.0 * 5.0
  expected[first + 1] += 3.0 * 5.0
  expected[second + 1] += 7.0
  expect adjoints.map(adjoint => adjoint[0]) == expected
}

test "an infinite slope reaches only the outputs that use it" {
  code = Bytecode { instructions: [Instruction { op: :sqrt, out: 1 }] }
  var tape = Tape(), adjoints: List<Adjoint> = [[0.0; lanes], [0.0, 1.0, 0.0, 0.0]]
  tape.push(0, :sqrt, F64.infinity(), none)
  tape.sweep(code, [], edit adjoints)
  expect adjoints[0] == [0.0, F64.infinity(), 0.0, 0.0]
}
