// Matches readings against a table of run, trend and zone rules, to notice a process that drifts
// while every single reading stays within its limits.

pub module

import ./src/charts
import ./src/monitors
import ./src/patterns
import ./src/probabilities
import ./src/zones

pub type Zones = zones.Zones
pub type InvalidZones = zones.InvalidZones
pub type Region = zones.Region
pub type Pattern = patterns.Pattern
pub type Direction = patterns.Direction
pub type Reading = patterns.Reading

pub type Rule = charts.Rule
pub type Severity = charts.Severity
pub type OnMissing = charts.OnMissing
pub type Chart = charts.Chart
pub type InvalidRule = charts.InvalidRule
pub type Flaw = charts.Flaw

pub type Monitor = monitors.Monitor
pub type Outcome = monitors.Outcome
pub type Verdict = monitors.Verdict
pub type Firing = monitors.Firing
pub type NotANumber = monitors.NotANumber

pub type Probabilities = probabilities.Probabilities
pub type InvalidProbabilities = probabilities.InvalidProbabilities
pub type NoWait = charts.NoWait
