import adjoint { BuildError, Error, Place }

test "each mistake in building says what's wrong" {
  cases: List<(BuildError, Text)> = [
    (:duplicate_name("x"), `the name "x" is declared twice`),
    (:bad_measurement("x"), `the measurement "x" needs a finite value, and a finite step above 0`),
    (:out_of_scope, "a value is used outside the block or the builder that made it"),
    (:unfinished_block, "finish is called inside a block"),
    (:wrong_argument_count(1, 2), "a function has 1 parameter, and is given 2"),
  ]

  for (mistake, message) in cases { expect "{mistake}" == message }
}

test "each failure in running says what's wrong, and where" {
  place = Place { label: "rail", instruction: 7 }
  cases: List<(Error, Text)> = [
    (:unknown_name("x"), `there's no "x" here`),
    (:not_chosen("x"), `"x" isn't one of the chosen measurements`),
    (:not_finite("x"), `"x" isn't a finite number`),
    (:compared_nan(place), "a comparison at rail (instruction 7) was given a NaN"),
    (:bad_index(place, 0.5), "the array at rail (instruction 7) has no element 0.5"),
    (
      :bad_request("x"),
      `"x" is listed twice, has a NaN, a lowest above its highest or a bad grain, or is outside its limits`,
    ),
  ]

  for (failure, message) in cases { expect "{failure}" == message }
}
