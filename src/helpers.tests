import ./charts { Chart, OnMissing, Rule, Severity }
import ./patterns { Pattern }
import ./zones { Zones }

pub fn rule(pattern: Pattern, on_missing: OnMissing = :bridge, severity: Severity = :warn) -> Rule {
  Rule { name: "{pattern}", pattern, severity, on_missing }
}

// The center is 0, and the boundaries are at 1, 2 and 3 on each side.
pub fn unit_chart(rules: [Rule]) -> Chart { Chart.new(Zones.by_sigma(0.0, 1.0), rules) }

// Whether a wait is right to nine significant digits.
pub fn is_close(found: F64, expected: F64) -> Bool { (found / expected).is_near(1.0, 1e-9) }
