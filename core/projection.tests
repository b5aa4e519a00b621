import random

const open = Interval { low: -F64.infinity(), high: F64.infinity() }

fn nearest_point(center: [F64], box: [Interval], demands: [Demand]) -> List<F64> {
  pulled = pull(center, box, demands)
  List.filled_by(box.size, j => box[j].nearest(pulled[j]))
}

fn is_near(found: [F64], expected: [F64]) -> Bool {
  every j in 0..found.size { found[j].is_near(expected[j], 1e-12 * expected[j].abs()) }
}

test "the point moves along a demand's slopes, and the box stops it" {
  demand = Demand { slopes: [3.0, 2.0, 0.0], wanted: 13.0, needed: 0.0 }
  short = Interval { low: -1.0, high: 1.0 }
  expect is_near(nearest_point([0.0, 0.0, 7.0], [open, open, open], [demand]), [3.0, 2.0, 7.0])
  expect is_near(nearest_point([0.0, 0.0, 7.0], [short, open, open], [demand]), [1.0, 5.0, 7.0])
  expect nearest_point([0.0, 0.0, 7.0], [short, short, short], [demand]) == [1.0, 1.0, 1.0]
  expect nearest_point([9.0, 0.0, 7.0], [open, open, open], [demand]) == [9.0, 0.0, 7.0]
}

test "demands that conflict give up the same share, and no other gives up anything" {
  demands = [
    Demand { slopes: [1.0, 0.0, 0.0], wanted: 2.0, needed: 0.0 },
    Demand { slopes: [0.0, 1.0, 0.0], wanted: 6.0, needed: 0.0 },
    Demand { slopes: [-1.0, -1.0, 0.0], wanted: -4.0, needed: -4.0 },
    Demand { slopes: [0.0, 0.0, 1.0], wanted: 5.0, needed: 0.0 },
  ]

  expect is_near(nearest_point([0.0, 0.0, 0.0], [open, open, open], demands), [1.0, 3.0, 5.0])
}

test "a length is found even if its square is too large or too small for a number" {
  scale = each(1.0, 1e300, 1e-300)
  expect length([3.0 * scale, -4.0 * scale]).is_near(5.0 * scale, 1e-15 * scale)
  expect length([]) == 0.0
}

// The answer is chosen first, with forces that hold it there, which makes it the nearest point.
test "the nearest point is found in random problems, with repeated and dependent demands" {
  batch = each(0..8)
  for seed in 250 * batch..250 * (batch + 1) {
    var rng = random.new(u64(seed))
    size = 1 + rng.below(12)
    box = List.filled_by(size, _ => Interval {
      low: [0.0, -1.0, -5.0 * rng.float(), open.low][rng.below(4)],
      high: [0.0, 1.0, 5.0 * rng.float(), open.high][rng.below(4)],
    })

    var rows = List<List<F64>>()
    for _ in 0..1 + rng.below(10) {
      if rows.size > 0 and rng.below(3) == 0 {
        (a, b) = (rows[rng.below(rows.size)], rows[rng.below(rows.size)])
        (p, q) = (F64(rng.below(5) - 2), F64(rng.below(3) - 1) / 3.0)
        rows.push(List.filled_by(size, j => p * a[j] + q * b[j]))
      } else {
        rows.push(List.filled_by(size, _ => F64(rng.below(3) - 1) * [1.0, rng.float()][seed % 2]))
      }
    }

    center = List.filled_by(size, _ => F64(rng.below(2)) * (4.0 * rng.float() - 2.0))
    forces = rows.map(_ => F64(rng.below(2)) * 3.0 * rng.float())
    expected = List.filled_by(size, j => {
      box[j].nearest(center[j] + math.sum_of_pairs(forces, rows, (force, row) => force * row[j]))
    })

    demands = List.filled_by(rows.size, i => {
      slack = if forces[i] > 0.0 { 0.0 } else { F64(rng.below(2)) * rng.float() }
      wanted = math.dot(rows[i], expected) - slack
      Demand { slopes: rows[i], wanted, needed: wanted }
    })

    found = nearest_point(center, box, demands)
    expect (seed, length(List.filled_by(size, j => found[j] - expected[j])) < 1e-8) == (seed, true)
  }
}
