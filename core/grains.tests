import random

expect multiples_around(0.28, 0.1) == (0.2, 0.3)
expect multiples_around(-0.68, 0.1) == (-0.7, -0.6)
expect multiples_around(0.1 + 0.2, 0.1) == (0.3, 0.4)
expect multiples_around(1.9, 0.25) == (1.75, 2.0)
expect multiples_around(1234.0, 500.0) == (1000.0, 1500.0)
expect multiples_around(0.9, 1.0 / 3.0) == (2.0 / 3.0, 1.0)

test "zero is a multiple of any grain, and has no sign" {
  grain = each(0.1, 1.0 / 3.0, 1e300)
  expect multiples_around(1e-300, grain) == (0.0, grain)
  expect multiples_around(-1e-300, grain).1.bits() == 0
}

test "a grain that's finer than a number's last bit leaves it alone" {
  (value, grain) = each((12.3, 1e-20), (-1e300, 0.1), (1e300, 5e-324))
  expect multiples_around(value, grain) == (value, value)
}

test "the least grain of all, which prints as 1% more than it is, has every number as a multiple" {
  expect multiples_around(1e-310, 5e-324) == (1e-310, 1e-310)
}

fn typed(millionths: Int) -> F64 {
  (whole, part) = (millionths.abs() / 1_000_000, millionths.abs() % 1_000_000)
  sign = if millionths < 0 { "-" } else { "" }
  "{sign}{whole}.{part.zero_pad(6)}".to_float() else panic("it's a number")
}

test "with up to six places, and under a million, a multiple is the number that would be typed" {
  var rng = random.new(1)
  for _ in 0..20_000 {
    millionths = (1 + rng.below(10.pow(1 + rng.below(6)))) * 10.pow(rng.below(7))
    most = 10.pow(6 + rng.below(7)) / millionths
    count = rng.below(2 * most + 1) - most
    (grain, value) = (typed(millionths), typed(count * millionths))
    (before, after) = (typed((count - 1) * millionths), typed((count + 1) * millionths))
    expect multiples_around(value, grain) == (value, value)
    expect multiples_around(value.nextafter(before), grain) == (before, value)
    expect multiples_around(value.nextafter(after), grain) == (value, after)
  }
}

test "at any size, the multiples are a grain apart around the value, and each rounds to itself" {
  var rng = random.new(2)
  for _ in 0..20_000 {
    grain = F64.from_decimal(1 + rng.below(10.pow(1 + rng.below(17))), rng.below(590) - 323)
    value = grain * (2.0 * rng.float() - 1.0).ldexp(rng.below(58))
    (below, above) = multiples_around(value, grain)
    expect below <= value <= above
    expect above - below <= 1.5 * grain + 4.0 * F64.epsilon() * value.abs()
    for it in [below, above] { expect multiples_around(it, grain) == (it, it) }
  }
}
