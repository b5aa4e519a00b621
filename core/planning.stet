// Plans many changes together, to bring outputs into the ranges that were asked for.

import ./errors { Error }
import ./program { Program }
import ./request { Request }

pub data Move { measurement: Text, old_value: F64, new_value: F64, is_on_limit: Bool }

pub data Plan {
  moves: List<Move>,  // The largest, in steps, is first. Equal ones are in the request's order.
  values: Map<Text, F64>,  // Every output, with all the moves made.
  unmet: List<Text>,  // The requested outputs that are still out of range.
  size: F64,  // The square root of the sum of the squared moves, each in steps.
}

pub fn Plan.is_met(self) -> Bool { @unmet.is_empty() }

internal fn plan(program: Program, request: Request) -> Plan fails Error {
  values = program.evaluate()
  request.check(program)
  unmet = request.outputs.filter(it => not it.has(values[it.name])).map(it => it.name)
  Plan { moves: [], values, unmet, size: 0.0 }
}
