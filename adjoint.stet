// A numeric bytecode machine that finds how every measurement affects every result.
//
// Build a Program with a Builder, and then evaluate it, or differentiate it to get a Report.
// README.md has an example.

pub module

import ./core/advice
import ./core/builder
import ./core/bytecode
import ./core/errors
import ./core/kinks
import ./core/planning
import ./core/program
import ./core/ranking
import ./core/report
import ./core/request

pub type Builder = builder.Builder
pub type Value = builder.Value
pub type Variable = builder.Variable
pub type Array = builder.Array
pub type Function = builder.Function
pub type Condition = builder.Condition
pub type Program = program.Program
pub type Report = report.Report
pub type Sensitivity = ranking.Sensitivity
pub type Goal = advice.Goal
pub type Suggestion = advice.Suggestion
pub type Request = request.Request
pub type Range = request.Range
pub type Plan = planning.Plan
pub type Move = planning.Move
pub type Kink = kinks.Kink
pub type KinkCause = kinks.Cause
pub type Place = bytecode.Place
pub type BuildError = errors.BuildError
pub type Error = errors.Error
