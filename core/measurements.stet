// A program's measurements, and the ones that a caller has chosen from them.

import ./bytecode { Register }
import ./errors { Error }

pub data Measurement { register: Register, step: F64 }

// A program shares these with its copies and its reports, so that no name has to be copied.
pub type Measurements = Frozen<Map<Text, Measurement>>

// The chosen measurements are numbered in the order that they were chosen, as a report's columns.
pub type Choice {
  measurements: Measurements,
  positions: List<u32>,  // For each column, its place among the measurements.
  columns: List<u32?>,   // The other way around.
}

pub fn Choice.all(measurements: Measurements) -> Choice {
  positions = List.filled_by(measurements.size, i => u32(i))
  Choice { measurements, columns: positions.map(it => some(it)), positions }
}

pub fn Choice.of(measurements: Measurements, names: [Str]) -> Choice fails Error {
  var positions = List<u32>(), columns = List<u32?>.filled(measurements.size, none)
  for name in names {
    position = measurements.position(name) else fail :unknown_name(name)
    if columns[position] is not none { continue }
    columns[position] = u32(positions.size)
    positions.push(u32(position))
  }

  Choice { measurements, positions, columns }
}

pub fn Choice.column(self, name: Str) -> u32? { @columns[try @measurements.position(name)] }
pub fn Choice.name(self, column: Int) -> Str { @measurements.key_at(@positions[column]) }

pub fn Choice.measurement(self, column: Int) -> Measurement {
  @measurements.value_at(@positions[column])
}

pub fn Choice.registers(self) -> List<Register> {
  @positions.map(position => @measurements.value_at(position).register)
}
