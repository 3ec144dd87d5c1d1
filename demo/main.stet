// A filling machine should put 500 g in each jar. It starts to drift, though no jar is ever
// outside the limits of 494 g and 506 g.

import runrules { Chart, Monitor, Outcome, Probabilities, Zones }

// The scale missed one jar.
const grams: List<F64?> = [
  499.1,
  501.2,
  498.0,
  500.4,
  500.9,
  501.7,
  none,
  502.3,
  504.4,
  503.0,
  504.8,
]

fn print_outcome(outcome: Outcome) {
  weight = outcome.value.map(value => "{value.to_fixed(1)} g") else "missing"
  Console.print("jar {outcome.position}: {weight}, {outcome.verdict.name}")
  for firing in outcome.firings {
    jars = firing.readings.map(reading => "{reading.position}").join(", ")
    Console.print("  {firing.rule.name}: jars {jars}")
  }
}

fn main() {
  zones = Zones.by_sigma(center: 500.0, sigma: 2.0)
  chart = Chart.new(zones, runrules.nelson(on_missing: :bridge))
  var monitor = Monitor.new(chart)
  for outcome in monitor.add_all(grams) { print_outcome(outcome) }

  // The wait is only defined for rules about zones, so the trends are left out.
  zone_chart = Chart.new(zones, chart.rules.filter(rule => rule.pattern.is_about_zones()))
  for mean in [500.0, 502.0] {
    wait = zone_chart.false_alarm_wait(Probabilities.normal(zones, mean, sigma: 2.0))
    Console.print(
      "At a mean of {mean} g, a zone rule fires after {wait.to_fixed(1)} jars on average."
    )
  }
}
