// A shaper's design session, which is the load that the package is tuned on.
//
// It prints a digest of every answer, so that two builds can be compared.

import adjoint { Goal, Program, Report }
import random
import ../demo/board

const coarse_rounds = 50
const goal = Goal { increase: "volume", hold: "balance", tolerance: 0.5 }

type Session { rng: random.Rng = random.new(1), digest: u64 = 0 }

fn Session.round(edit self, edit surfboard: Program, names: [Text]) {
  for _ in 0..3 {
    name = names[@rng.below(names.size)]
    surfboard.set(name, surfboard.get(name) * (0.98 + 0.04 * @rng.float()))
  }

  for _, value in surfboard.evaluate() { @see(value) }
  report = surfboard.differentiate_all()
  @read(report)
  @read(surfboard.differentiate(List.filled_by(12, _ => names[@rng.below(names.size)][..])))
  for it in surfboard.suggest(report, goal) {
    for number in [it.change, it.gain, it.drift] { @see(number) }
  }
}

fn Session.read(edit self, report: Report) {
  @see(F64(report.taped_operations))
  for output in ["volume", "balance"] {
    for it in report.ranked(output) { @see(it.effect()) }
  }

  for kink in report.kinks {
    for number in [F64(kink.place.instruction), kink.value, F64(kink.count)] { @see(number) }
  }
}

fn Session.see(edit self, number: F64) {
  @digest = (@digest.rotate_left(5) ^ number.bits()) *% 0x9e37_79b9_7f4a_7c15
}

// The argument is how many times to do fifty coarse rounds and a fine one.
fn main() {
  cycles = Env.args().first()?.to_int() else 100
  var coarse = board.build(200, 24), fine = board.build(2000, 240), session = Session {}
  names = coarse.measurement_names()

  var on_coarse = 0s, on_fine = 0s
  for _ in 0..cycles {
    start = Clock.monotonic()
    for _ in 0..coarse_rounds { session.round(edit coarse, names) }
    middle = Clock.monotonic()
    session.round(edit fine, names)
    on_coarse += middle - start
    on_fine += Clock.monotonic() - middle
  }

  Console.print("{session.digest}")
  Log.line("a round: {on_coarse / (cycles * coarse_rounds)} coarse, {on_fine / cycles} fine")
}
