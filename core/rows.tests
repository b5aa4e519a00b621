test "sharing a value leaves no lane out, wherever the odd ones are" (
  lanes: u64,
  odd: u8,
  also: u8,
) {
  if lanes == 0 { return }
  var x = [2.0; row_size]
  (x[odd % 64], x[also % 64]) = (3.0, 4.0)
  row = row_sharing(x, lanes, (value, k) => value + F64(k))
  for k in 0..row_size {
    if has_lane(lanes, k) { expect row[k] == x[k] + F64(k) }
  }
}

test "the runs of a set of lanes cover it exactly, in order" (lanes: u64) {
  var covered: Lanes = 0, last_end = -1
  for_each_run(lanes, (start, end) => {
    expect last_end < start < end
    covered |= first_lanes(end - start) << start
    last_end = end
  })

  expect covered == lanes
}
