// Write the library here. Stet code can use whatever it marks `pub`, and other languages each
// `export fn`. If only other languages will call it, remove the line `pub module`.

pub module

import ./src/mix
import ./src/problem
import ./src/scale

pub type Value = scale.Value
pub type Position = scale.Position
pub type Channel = mix.Channel
pub type Change = mix.Change
pub type Problem = problem.Problem
