// What each operation computes, and its slopes.

import ./bytecode { Op }

pub inline fn holds(op: Op, x: F64, y: F64) -> Bool {
  match op {
    :unless_less | :first_pass => x < y
    :unless_at_most => x <= y
    :unless_equal => x == y
    else => panic("only these compare")
  }
}

// What an operation is meant to give.
pub spec fn value_of(op: Op, x: F64, y: F64) -> F64 {
  opaque

  match op {
    :add => x + y
    :subtract => x - y
    :multiply | :scale => x * y
    :divide | :shrink => x / y
    :negate => -x
    :power => x.pow(y)
    :sqrt => x.sqrt()
    :exp => x.exp()
    :ln => x.ln()
    :sin => x.sin_full_range()
    :cos => x.cos_full_range()
    :atan => x.atan()
    :min => min(x, y)
    :max => max(x, y)
    :abs => x.abs()
    :floor => x.floor()
    else => x
  }
}

pub inline fn compute(op: Op, x: F64, y: F64) -> F64 {
  claim identical(result, value_of(op, x, y))

  match op {
    :move => x
    :add => x + y
    :subtract => x - y
    :multiply | :scale => x * y
    :divide | :shrink => x / y
    :negate => -x
    :power => x.pow(y)
    :sqrt => x.sqrt()
    :exp => x.exp()
    :ln => x.ln()
    :sin => x.sin_full_range()
    :cos => x.cos_full_range()
    :atan => x.atan()
    :min => min(x, y)
    :max => max(x, y)
    :abs => x.abs()
    :floor => x.floor()
    else => panic("only arithmetic is computed")
  }
}

// Whether `z = x op y` is right on the border between two formulas.
pub inline fn is_tie(op: Op, x: F64, y: F64, z: F64) -> Bool {
  match op {
    :min | :max => x == y
    :abs => x == 0.0
    :floor => x == z
    else => false
  }
}

// Whether z follows its left operand, and whether it follows its right one. A tie goes to the left.
pub inline fn operands_taken(op: Op, x: F64, z: F64) -> (Bool, Bool) {
  match op {
    :min | :max | :abs => (z == x, z != x)
    else => (op.left is not :zero, op.right is not :zero)
  }
}

// How fast `z = x op y` moves with x.
pub inline fn left_slope(op: Op, x: F64, y: F64, z: F64) -> F64 {
  match op {
    :move | :add | :subtract | :min | :max | :abs => 1.0
    :negate => -1.0
    :multiply | :scale => y
    :divide | :shrink => 1.0 / y
    :power => power_slope(x, y, z)
    :sqrt => 0.5 / z.abs()  // The root of -0 is -0.
    :exp => z
    :ln => 1.0 / x
    :sin => x.cos_full_range()
    :cos => -x.sin_full_range()
    :atan => 1.0 / (1.0 + x * x)
    else => panic("only arithmetic has a slope")
  }
}

// How fast `z = x op y` moves with y.
pub inline fn right_slope(op: Op, x: F64, y: F64, z: F64) -> F64 {
  match op {
    :add | :min | :max => 1.0
    :subtract | :abs => -1.0
    :multiply => x
    :divide => -z / y
    :power => if z == 0.0 and x >= 0.0 { 0.0 } else { z * x.ln() }
    else => panic("only these have a right operand that can be live")
  }
}

// An adjoint times a slope. Zero times anything is zero here, even infinity. Otherwise one vertical
// slope, in work that an output doesn't use, would turn that output's sensitivities into NaN.
pub inline fn chained(adjoint: F64, slope: F64) -> F64 {
  if adjoint == 0.0 or slope == 0.0 { 0.0 } else { adjoint * slope }
}

fn power_slope(x: F64, y: F64, z: F64) -> F64 {
  if y == 0.0 { return 0.0 }

  // Dividing saves a second call of pow, unless z has underflowed or overflowed.
  if F64.smallest_normal() <= z.abs() <= F64.max_value() { y * (z / x) } else { y * x.pow(y - 1.0) }
}
