// The ways in which building or running a program can fail.

import ./bytecode { Place }

// A mistake in the calls that built a program.
pub type BuildError =
  | duplicate_name(Text)
  | bad_measurement(Text)
  | out_of_scope
  | unfinished_block
  | wrong_argument_count(Int, Int)

BuildError is Shown {
  fn text(self) -> Text {
    match self {
      :duplicate_name(name) => "the name \"{name}\" is declared twice"
      :bad_measurement(name) =>
        "the measurement \"{name}\" needs a finite value, and a finite step above 0"
      :out_of_scope => "a value is used outside the block or the builder that made it"
      :unfinished_block => "finish is called inside a block"
      :wrong_argument_count(wanted, given) =>
        "a function has {wanted.with_noun("parameter", "parameters")}, and is given {given}"
    }
  }
}

pub type Error =
  | unknown_name(Text)
  | not_chosen(Text)
  | not_finite(Text)
  | compared_nan(Place)
  | bad_index(Place, F64)
  | bad_request(Text)

Error is Shown {
  fn text(self) -> Text {
    match self {
      :unknown_name(name) => "there's no \"{name}\" here"
      :not_chosen(name) => "\"{name}\" isn't one of the chosen measurements"
      :not_finite(name) => "\"{name}\" isn't a finite number"
      :compared_nan(place) => "a comparison at {place} was given a NaN"
      :bad_index(place, index) => "the array at {place} has no element {index}"
      :bad_request(name) => "\"{name}\" is listed twice, has a NaN, a lowest above its highest or a bad grain, or is outside its limits"
    }
  }
}
