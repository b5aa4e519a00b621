// What a loop that runs in batches is meant to add up to, for proofs.

import ./batch { Term }
import ./batch_meaning { terms_of }
import ./kernel { Kernel, picked, sources_in }
import ./loops { passes_of }
import ./rows { row_size }

// The totals after the loop, or none if a batch gives up.
pub spec fn totals_of(kernel: Kernel, registers: [F64], pass_count: Int) -> [F64]? {
  opaque

  start = picked(registers, kernel.totals)
  totals_after(
    kernel,
    sources_in(kernel, registers),
    pass_count,
    start,
    (pass_count + row_size - 1) / row_size,
  )
}

// The totals after the first `count` batches.
pub spec fn totals_after(
  kernel: Kernel,
  sources: [F64],
  pass_count: Int,
  start: [F64],
  count: Int,
) -> [F64]? {
  if count <= 0 { return start }
  before = try totals_after(kernel, sources, pass_count, start, count - 1)
  added_up(try batch_terms(kernel, sources, pass_count, count - 1), before)
}

pub spec fn batch_terms(kernel: Kernel, sources: [F64], pass_count: Int, number: Int) -> [Term]? {
  if not (0 <= number * row_size < pass_count <= 1 << 52) { return none }
  terms_of(kernel, sources, passes_of(number, pass_count))
}

// Each pass makes all of its additions before the next makes any, as on the plain machine.
pub spec fn added_up(terms: [Term], totals: [F64]) -> [F64] {
  opaque

  claim result.size == totals.size

  range_list(0, totals.size).map(total => after_lanes(terms, row_size, total, totals[total]))
}

pub spec fn after_lanes(terms: [Term], count: Int, total: Int, start: F64) -> F64 {
  if count <= 0 { return start }
  after_lane(terms, count - 1, total, after_lanes(terms, count - 1, total, start))
}

pub spec fn after_lane(terms: [Term], lane: Int, total: Int, start: F64) -> F64 {
  last = terms.last() else return start
  before = after_lane(terms[..terms.size - 1], lane, total, start)
  if last.total == total and has_bit(last.lanes, lane) {
    before + last.amounts[lane]
  } else {
    before
  }
}

// A total gets nothing from the terms of the others.
pub proof fn only_own_terms_count(terms: [Term], count: Int, total: Int, start: F64) {
  require every j in 0..terms.size {
    every i in 0..j { terms[i].total != terms[j].total }
  }

  claim if terms.all(term => term.total != total) {
    identical(after_lanes(terms, count, total, start), start)
  }

  claim every term in terms {
    if term.total == total {
      identical(after_lanes(terms, count, total, start), after_lanes([term], count, total, start))
    }
  }

  if count > 0 {
    only_own_terms_count(terms, count - 1, total, start)
    only_own_terms_count_in_lane(
      terms,
      count - 1,
      total,
      after_lanes(terms, count - 1, total, start),
    )
  }
}

proof fn only_own_terms_count_in_lane(terms: [Term], lane: Int, total: Int, start: F64) {
  require every j in 0..terms.size {
    every i in 0..j { terms[i].total != terms[j].total }
  }

  claim if terms.all(term => term.total != total) {
    identical(after_lane(terms, lane, total, start), start)
  }

  claim every term in terms {
    if term.total == total {
      identical(after_lane(terms, lane, total, start), after_lane([term], lane, total, start))
    }
  }

  if terms.size > 0 {
    only_own_terms_count_in_lane(terms[..terms.size - 1], lane, total, start)
  }
}

pub proof fn giving_up_is_final(
  kernel: Kernel,
  sources: [F64],
  pass_count: Int,
  start: [F64],
  count: Int,
) {
  claim every number in 0..count {
    if batch_terms(kernel, sources, pass_count, number) is none {
      totals_after(kernel, sources, pass_count, start, count) is none
    }
  }
}
