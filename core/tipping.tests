import ../demo/board

test "only the tilt could tip the surfboard's tie, so the other 199 aren't tried both ways" {
  report = board.build().differentiate_all()
  expect report.could_tip.count(it => it) == 1
    and report.could_tip[try report.choice.column("tilt")]
}
