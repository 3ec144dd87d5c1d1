import random
import ./charts { Chart, OnMissing, Rule, Severity }
import ./panel_monitors { PanelMonitor, RoundOutcome }
import ./panels { AfterRejection, Level, Panel, PanelPattern, PanelRule }
import ./patterns { Pattern }
import ./zones { Region, Zones }

pub fn rule(pattern: Pattern, on_missing: OnMissing = :bridge, severity: Severity = :warn) -> Rule {
  Rule { name: "{pattern}", pattern, severity, on_missing }
}

// The center is 0, and the boundaries are at 1, 2 and 3 on each side.
pub fn unit_chart(rules: [Rule]) -> Chart { Chart.new(Zones.by_sigma(0.0, 1.0), rules) }

// Whether a wait is right to nine significant digits.
pub fn is_close(found: F64, expected: F64) -> Bool { (found / expected).is_near(1.0, 1e-9) }

pub fn some_region(edit rng: random.Rng, line: Size) -> Region {
  regions: List<Region> = [
    :above(line),
    :below(line),
    :same_side(line),
    :either_side(line),
    :within(line),
  ]
  regions[rng.below(regions.size)]
}

pub fn panel_rule(
  pattern: PanelPattern,
  on_missing: OnMissing = :bridge,
  severity: Severity = :warn,
) -> PanelRule {
  PanelRule { name: "{pattern}", pattern, severity, on_missing }
}

pub fn low_and_high() -> List<Level> {
  [
    Level { name: "low", zones: Zones.by_sigma(100.0, 2.0) },
    Level { name: "high", zones: Zones.by_sigma(200.0, 5.0) },
  ]
}

// The second lot of "low". Its line 2 is at 104 and 116, where the first lot's is at 96 and 104.
pub fn new_lot() -> Zones { Zones.by_sigma(110.0, 3.0) }

pub fn monitor_of(rules: [PanelRule], after_rejection: AfterRejection = :keep) -> PanelMonitor {
  PanelMonitor.new(Panel.new(low_and_high(), rules, after_rejection))
}

// The position and level of each reading that each firing cites.
pub fn cited_in(outcome: RoundOutcome) -> List<List<(Size, Size)>> {
  outcome.firings.map(firing => firing.readings.map(r => (r.position, r.level)))
}

pub const two_high = Pattern.run(2, :above(2))
