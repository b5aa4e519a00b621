// What a recorded run and its sweep found.

import ./errors { Error }
import ./kinks { Kink }
import ./measurements { Choice }
import ./ranking { Sensitivity, may_precede }
import ./tape { Tape }

pub type Report {
  pub readonly values: Map<Text, F64>,  // Each output, just as `Program.evaluate` gives it.
  internal readonly choice: Choice,
  slopes: List<List<F64>>,                  // For each output, one for each chosen measurement.
  pub readonly kinks: List<Kink>,           // In the order that the run first met them.
  internal readonly could_tip: List<Bool>,  // Whether each chosen measurement could tip a tie.
  pub readonly tape_bytes: Size,
  pub readonly taped_operations: Int,
}
  claim @tape_bytes <= 21 * @taped_operations

internal fn Report.new(
  take values: Map<Text, F64>,
  take choice: Choice,
  take slopes: List<List<F64>>,
  take kinks: List<Kink>,
  take could_tip: List<Bool>,
  tape: Tape,
) -> Report {
  Report {
    values,
    choice,
    slopes,
    kinks,
    could_tip,
    tape_bytes: tape.size(),
    taped_operations: tape.operations,
  }
}

pub fn Report.value(self, output: Str) -> F64 fails Error {
  @values.get(output) else fail :unknown_name(output)
}

// Returns how fast the output moves with a chosen measurement, per unit of that measurement.
pub fn Report.slope(self, output: Str, measurement: Str) -> F64 fails Error {
  slopes = @slopes_of(output)
  slopes[@choice.column(measurement) else fail :not_chosen(measurement)]
}

// Returns every chosen measurement, starting with the one whose step moves the output furthest in
// either direction. Equal ones stay in the order that they were chosen.
pub fn Report.ranked(self, output: Str) -> List<Sensitivity> fails Error {
  claim succeeds == @values.has(output)

  // Nothing is left out or repeated, and each measurement has its own slope.
  claim if succeeds {
    every name: Text {
      @choice.has(name) == result.any(it => it.measurement == name)
    }
  }

  claim if succeeds {
    every i in 0..result.size {
      every j in 0..i { result[j].measurement != result[i].measurement }
    }
  }

  claim if succeeds {
    every it in result {
      @choice.column(it.measurement) is some(column)
        and identical(it.slope, @slope(output, it.measurement))
        and identical(it.step, @choice.measurement(column).step)
    }
  }

  claim if succeeds {
    every i in 0..result.size {
      every j in 0..i {
        @choice.column(result[j].measurement) is some(first)
          and @choice.column(result[i].measurement) is some(second)
          and may_precede(result[j].effect(), result[i].effect(), first < second)
      }
    }
  }

  slopes = @slopes_of(output)
  columns = @ranked_columns(slopes)
  ranked = columns.map(column => Sensitivity {
    measurement: @choice.name(column),
    slope: slopes[column],
    step: @choice.measurement(column).step,
  })

  prove every i, column in columns {
    @choice.column(ranked[i].measurement) is some(found) and found == column
  }

  prove every name: Text {
    if @choice.column(name) is not none { ranked.any(it => it.measurement == name) }
  } by {
    if @choice.column(name) is some(column) {
      prove column < @choice.size() and @choice.name(column) == name
    }
  }

  ranked
}

internal fn Report.ranked_columns(self, slopes: [F64]) -> List<Int> {
  claim is_permutation(result, range_list(0, @choice.size()))
  claim every i in 0..result.size {
    every j in 0..i {
      may_precede(@effect(slopes, result[j]), @effect(slopes, result[i]), result[j] < result[i])
    }
  }

  ranking.by_influence(List.filled_by(@choice.size(), column => @effect(slopes, column)))
}

fn Report.effect(self, slopes: [F64], column: Int) -> F64 {
  slopes[column] * @choice.measurement(column).step
}

internal fn Report.slopes_of(self, output: Str) -> [F64] fails Error {
  from self

  @slopes[@values.position(output) else fail :unknown_name(output)]
}
