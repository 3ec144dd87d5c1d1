// Matches readings against a table of run, trend and zone rules, to notice a process that drifts
// while every single reading stays within its limits.

pub module

import ./src/charts
import ./src/monitors
import ./src/panel_monitors
import ./src/panels
import ./src/patterns
import ./src/probabilities
import ./src/waits
import ./src/zones

pub type Zones = zones.Zones
pub type InvalidZones = zones.InvalidZones
pub type Region = zones.Region
pub type Pattern = patterns.Pattern
pub type Direction = patterns.Direction
pub type Reading = patterns.Reading

pub type Rule = charts.Rule
pub type Severity = charts.Severity
pub type OnMissing = charts.OnMissing
pub type Chart = charts.Chart
pub type InvalidRule = charts.InvalidRule
pub type Flaw = charts.Flaw

pub type Monitor = monitors.Monitor
pub type Outcome = monitors.Outcome
pub type Verdict = monitors.Verdict
pub type Firing = monitors.Firing
pub type NotANumber = monitors.NotANumber

pub type Probabilities = probabilities.Probabilities
pub type InvalidProbabilities = probabilities.InvalidProbabilities
pub type NoWait = waits.NoWait

pub type Level = panels.Level
pub type PanelPattern = panels.PanelPattern
pub type PanelRule = panels.PanelRule
pub type AfterRejection = panels.AfterRejection
pub type Panel = panels.Panel
pub type InvalidPanel = panels.InvalidPanel
pub type PanelFlaw = panels.PanelFlaw
pub type WrongLevelCount = panels.WrongLevelCount
pub type InvalidLevelProbabilities = panels.InvalidLevelProbabilities

pub type PanelMonitor = panel_monitors.PanelMonitor
pub type RoundOutcome = panel_monitors.RoundOutcome
pub type PanelFiring = panel_monitors.PanelFiring
pub type LevelReading = panel_monitors.LevelReading
pub type InvalidRound = panel_monitors.InvalidRound
pub type RoundFlaw = panel_monitors.RoundFlaw
pub type NoSuchLevel = panel_monitors.NoSuchLevel

// The tables below are for Zones.by_sigma. In a chart's, a reading beyond three sigma is rejected,
// and the other patterns only warn. Each is a plain list, so a caller can change a severity or drop
// a rule.

// The four rules of Western Electric's handbook (1956).
pub fn western_electric(on_missing: OnMissing) -> List<Rule> {
  [
    beyond_limits(on_missing),
    warning("2 of 3 beyond 2 sigma", :zone(2, 3, :same_side(2)), on_missing),
    warning("4 of 5 beyond 1 sigma", :zone(4, 5, :same_side(1)), on_missing),
    warning("8 on one side", :run(8, :same_side(0)), on_missing),
  ]
}

// Nelson's eight rules (1984), in his order.
pub fn nelson(on_missing: OnMissing) -> List<Rule> {
  [
    beyond_limits(on_missing),
    warning("9 on one side", :run(9, :same_side(0)), on_missing),
    warning("6 rising or falling", :trend(6, :rising_or_falling), on_missing),
    warning("14 alternating", :trend(14, :alternating), on_missing),
    warning("2 of 3 beyond 2 sigma", :zone(2, 3, :same_side(2)), on_missing),
    warning("4 of 5 beyond 1 sigma", :zone(4, 5, :same_side(1)), on_missing),
    warning("15 within 1 sigma", :run(15, :within(1)), on_missing),
    warning("8 beyond 1 sigma", :run(8, :either_side(1)), on_missing),
  ]
}

// Westgard's rules (1981), for a panel of two or three levels. The first warns, and the rest reject
// whether or not it fired.
pub fn westgard(on_missing: OnMissing) -> List<PanelRule> {
  four_off = Pattern.run(4, :same_side(1))
  ten_on_a_side = Pattern.run(10, :same_side(0))
  rows: List<(Str, PanelPattern, Severity)> = [
    ("1 beyond 2 sigma", :each_level(:run(1, :either_side(2))), :warn),
    ("1 beyond 3 sigma", :each_level(:run(1, :either_side(3))), :reject),
    ("2 beyond 2 sigma on a level", :each_level(:run(2, :same_side(2))), :reject),
    ("2 beyond 2 sigma in a round", :this_round(:zone(2, 3, :same_side(2))), :reject),
    ("spread beyond 2 sigma", :spread(2), :reject),
    ("4 beyond 1 sigma on a level", :each_level(four_off), :reject),
    ("4 beyond 1 sigma across levels", :across_levels(four_off), :reject),
    ("10 on one side on a level", :each_level(ten_on_a_side), :reject),
    ("10 on one side across levels", :across_levels(ten_on_a_side), :reject),
  ]

  rows.map(((name, pattern, severity)) => PanelRule { name, pattern, severity, on_missing })
}

fn beyond_limits(on_missing: OnMissing) -> Rule {
  Rule {
    name: "1 beyond 3 sigma",
    pattern: :run(1, :either_side(3)),
    severity: :reject,
    on_missing,
  }
}

fn warning(name: Str, pattern: Pattern, on_missing: OnMissing) -> Rule {
  Rule { name, pattern, severity: :warn, on_missing }
}
