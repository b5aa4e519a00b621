// The whole multiples of a grain, counted from zero. A grain is finite, and above zero.

// Any number of up to 15 digits prints just as it was typed.
const max_typed = 999_999_999_999_999

// This many grains from zero, multiples are closer together than F64s, so each F64 stands for one.
const max_count = 1 << 53

// Three grains of 0.1 are 0.3, which multiplying would miss. So this works in decimal, unless that
// takes too many digits, as it does for a grain of a third, or the grain is so tiny that its digits
// are only roughly its value.
fn multiple(count: Int, grain: F64) -> F64 {
  if grain >= F64.smallest_normal()
      and grain.decimal_digits() is some((digits, exponent))
      and count.checked_mul(digits) is some(product)
      and -max_typed <= product <= max_typed {
    return F64.from_decimal(product, exponent)
  }

  F64(count) * grain
}

pub spec fn is_multiple(value: F64, grain: F64) -> Bool {
  not ((value / grain).abs() <= F64(max_count))
    or any count: Int { value == multiple(count, grain) }
}

// Returns the multiples just below and above the value. If it's on one, that's both of them.
pub fn multiples_around(value: F64, grain: F64) -> (F64, F64) {
  claim if result.0 == value { is_multiple(value, grain) }

  var count: Int = (value / grain).floor().to_int(-max_count, max_count) else return (value, value)

  // The division's noise may have carried it past a multiple.
  while multiple(count, grain) > value { count -= 1 }
  while multiple(count + 1, grain) <= value { count += 1 }

  below = multiple(count, grain)
  (below, if below == value { below } else { multiple(count + 1, grain) })
}
