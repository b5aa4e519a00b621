// A program's measurements, and the ones that a caller has chosen from them.

import ./bytecode { Register }
import ./errors { Error }

pub data Measurement { register: Register, step: F64 }

// A program shares these with its copies and its reports, so that no name has to be copied.
pub type Measurements = Frozen<Map<Text, Measurement>>

// The chosen measurements are numbered in the order that they were chosen, as a report's columns.
pub type Choice {
  measurements: Measurements,
  positions: List<u32>,  // For each column, its place among the measurements.
  columns: List<u32?>,   // The other way around.
}
  claim @columns.size == @measurements.size
  claim every column, position in @positions {
    position < @columns.size and @columns[position] is some(found) and found == column
  }
  claim every position, column in @columns {
    if column is some(found) { found < @positions.size and @positions[found] == position }
  }

pub fn Choice.all(measurements: Measurements) -> Choice {
  claim every name: Text { result.has(name) == measurements.has(name) }
  claim identical(result.measurements, measurements)
  claim every column in 0..result.size() { result.name(column) == measurements.key_at(column) }

  positions = List.filled_by(measurements.size, i => u32(i))
  Choice { measurements, columns: positions.map(it => some(it)), positions }
}

pub fn Choice.of(measurements: Measurements, names: [Str]) -> Choice fails Error {
  claim succeeds == names.all(name => measurements.has(name))
  claim if succeeds { identical(result.measurements, measurements) }
  claim if succeeds {
    every name: Text { result.has(name) == names.has(name) }
  }

  // The columns are in the order that their names first come.
  claim if succeeds {
    every i in 0..result.size() {
      every j in 0..i {
        (names.find(result.name(j)) else -1) < (names.find(result.name(i)) else -1)
      }
    }
  }

  var positions = List<u32>(), columns = List<u32?>.filled(measurements.size, none)
  for name in names {
    invariant every column, position in positions {
      position < columns.size and columns[position] is some(found) and found == column
    }

    invariant every position, column in columns {
      if column is some(found) { found < positions.size and positions[found] == position }
    }

    position = measurements.position(name) else fail :unknown_name(name)
    if columns[position] is not none { continue }
    columns[position] = u32(positions.size)
    positions.push(u32(position))
  }

  Choice { measurements, positions, columns }
}

pub fn Choice.size(self) -> Size { @positions.size }
pub spec fn Choice.has(self, name: Str) -> Bool { @column(name) is not none }
pub fn Choice.column(self, name: Str) -> u32? { @columns[try @measurements.position(name)] }
pub fn Choice.name(self, column: Int) -> Str { @measurements.key_at(@positions[column]) }

pub fn Choice.measurement(self, column: Int) -> Measurement {
  claim identical(@measurements.get(@name(column)), some(result))

  @measurements.value_at(@positions[column])
}

pub fn Choice.registers(self) -> List<Register> {
  claim result.size == @size()
  claim every column, register in result { register == @measurement(column).register }

  @positions.map(position => @measurements.value_at(position).register)
}
