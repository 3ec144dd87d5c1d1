// Helpers for a laboratory's cases, whose levels are "low" and "high". Rules go by their numbers in
// the table, from 1.

import runrules {
  AfterRejection, Level, OnMissing, Panel, PanelMonitor, PanelRule, RoundOutcome, Zones, westgard,
}
import /src/helpers { low_and_high, monitor_of, new_lot, panel_rule }

// A round's verdict and firings. "3: 0 low, 1 low" is rule 3, citing the low readings at positions
// 0 and 1.
fn described(outcome: RoundOutcome, panel: Panel) -> Text {
  var text: Text = outcome.verdict.name
  for firing in outcome.firings {
    number = 1 + (panel.rules.find(firing.rule) else panic("it's one of the panel's rules"))
    cited = firing.readings.map(r => "{r.position} {panel.levels[r.level].name}")
    text.add("; {number}: {cited.join(", ")}")
  }

  text
}

// The rounds have to get the same outcomes singly as in one batch, at the monitor's next positions.
pub fn fed(edit monitor: PanelMonitor, rounds: [List<F64?>]) -> List<Text> {
  start = monitor.next_position
  var batched = copy monitor
  outcomes = rounds.map(round => monitor.add(round))
  expect batched.add_all(rounds) == outcomes
  expect outcomes.map(outcome => outcome.position - start) == List.filled_by(rounds.size, i => i)
  outcomes.map(outcome => described(outcome, monitor.panel))
}

pub fn westgard_monitor(
  after_rejection: AfterRejection = :start_afresh,
  on_missing: OnMissing = :bridge,
) -> PanelMonitor {
  monitor = monitor_of(westgard(on_missing), after_rejection)
  expect monitor.next_position == 0
  monitor
}

// The outcomes that a new monitor with Westgard's table gives.
pub fn judged(
  rounds: [List<F64?>],
  after_rejection: AfterRejection = :start_afresh,
  on_missing: OnMissing = :bridge,
) -> List<Text> {
  var monitor = westgard_monitor(after_rejection, on_missing)
  fed(edit monitor, rounds)
}

pub fn trend_of(count: Size) -> PanelRule {
  panel_rule(:each_level(:trend(count, :rising_or_falling)), severity: :reject)
}

// Rounds with these low readings, and each high one on its center.
pub fn lows(values: [F64]) -> List<List<F64?>> {
  values.map(value => [some(value), some(200.0)].list())
}

pub fn are_accepted(outcomes: [Text]) -> Bool { outcomes.all(text => text == "accept") }

pub fn low_mid_and_high() -> List<Level> {
  var levels = low_and_high()
  levels.insert(1, Level { name: "mid", zones: Zones.by_sigma(150.0, 3.0) })
  levels
}

pub fn open_new_lot(edit monitor: PanelMonitor) { monitor.change_zones(0, new_lot()) }

pub fn open_old_lot(edit monitor: PanelMonitor) { monitor.change_zones(0, low_and_high()[0].zones) }
