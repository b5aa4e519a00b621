// The ways in which building or running a program can fail.

// A mistake in the calls that built a program.
pub type BuildError = duplicate_name(Text) | bad_measurement(Text) | out_of_scope

BuildError is Shown {
  fn text(self) -> Text {
    match self {
      :duplicate_name(name) => "the name \"{name}\" is declared twice"
      :bad_measurement(name) => "the measurement \"{name}\" needs a finite value"
      :out_of_scope => "a value is used outside the builder that made it"
    }
  }
}

pub type Error = unknown_name(Text) | not_chosen(Text) | not_finite(Text)

Error is Shown {
  fn text(self) -> Text {
    match self {
      :unknown_name(name) => "there's no \"{name}\" here"
      :not_chosen(name) => "\"{name}\" isn't one of the chosen measurements"
      :not_finite(name) => "\"{name}\" isn't a finite number"
    }
  }
}
