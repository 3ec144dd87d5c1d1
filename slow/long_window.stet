// Works out a wait for the longest window that the default budget allows, where the rounding that
// builds up along the window is at its worst. It takes about a minute, so the gate leaves it out.
//
//     stet build slow/long_window.stet -o tmp/long_window && tmp/long_window

import runrules { Chart, Probabilities, Rule, Zones }
import tasks

fn main() -> u8 {
  (window, p) = (100_000, 1.5e-15)
  rule = Rule {
    name: "two",
    pattern: :zone(2, window, :above(0)),
    severity: :warn,
    on_missing: :bridge,
  }

  chart = Chart.new(Zones.new(0.0, [], []), [rule])
  wait = tasks.isolated(limits: tasks.Limits { cpu: :total(5m) }, () => {
    chart.false_alarm_wait(Probabilities { below: [1.0 - p], above: [p] })
  })

  // The chance that the next hit comes within the window of the one before.
  in_time = -((-p).log1p() * F64(window - 1)).expm1()
  expected = (1.0 + 1.0 / in_time) / p
  Console.print("the wait is {wait}, and the formula gives {expected}")
  if (wait / expected).is_near(1.0, 1e-9) { 0 } else { 1 }
}
