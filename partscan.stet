// Stores measured parts compactly, with rounding that never changes a pass or a fail.

pub module

import ./src/limits

pub type Value = limits.Value

pub type Distance = limits.Distance

pub type Limits = limits.Limits
pub type Point = limits.Point
pub type BadPoint = limits.BadPoint
pub type Interval = limits.Interval
pub type Verdict = limits.Verdict
