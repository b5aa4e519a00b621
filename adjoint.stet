// A numeric bytecode machine that finds how every measurement affects every result.
//
// Build a Program with a Builder, and then evaluate it.

pub module

import ./core/builder
import ./core/errors
import ./core/program

pub type Builder = builder.Builder
pub type Value = builder.Value
pub type Program = program.Program
pub type BuildError = errors.BuildError
pub type Error = errors.Error
