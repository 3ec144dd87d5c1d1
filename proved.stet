// Laws about several calls. This file is only here for its proofs, and users can't import it.

import ./src/charts { Chart, as_log }
import ./src/monitors { Monitor, NotANumber, Outcome }
import ./src/panel_monitors { InvalidRound, NoSuchLevel, PanelMonitor, RoundOutcome, history_of }
import ./src/panels { InvalidPanel }
import ./src/probabilities { InvalidProbabilities, Probabilities }
import ./src/specs/due { as_due, entries_of }
import ./src/specs/histories { is_bad, is_moved, own_to_others, rounds_are_moved, spares_others }
import ./src/specs/lots { ZoneChange }
import ./src/waits { NoWait }
import ./src/zones { Zones }

// Feeds the same readings to two copies of a monitor: singly, and cut into batches at the given
// places. Both give every reading the same outcome, down to the readings that are cited.
pub fn batches_agree(monitor: Monitor, values: [F64?], cuts: [Size]) -> ProofOnly<Bool>
    fails NotANumber {
  claim succeeds == not values.any(value => value is some(number) and number.is_nan())
  claim if succeeds { result }

  single = feed_singly(monitor, values)
  batched = feed_in_batches(monitor, values, cuts)

  proof_only(identical(single, batched))
}

// The same for a panel: however its rounds are cut into batches, each gets the same outcome.
pub fn panel_batches_agree(
  monitor: PanelMonitor,
  rounds: [List<F64?>],
  cuts: [Size],
) -> ProofOnly<Bool> fails InvalidRound {
  claim succeeds == not rounds.any(values => is_bad(values, monitor.panel))
  claim if succeeds { result }

  single = feed_rounds_singly(monitor, rounds)
  batched = feed_rounds_in_batches(monitor, rounds, cuts)

  proof_only(identical(single, batched))
}

// Gives the same round to two copies of a monitor, one of which has just had a level's zones
// changed. The other levels' own runs set off the same rules in both, and cite the same readings.
pub fn change_spares_other_levels(
  monitor: PanelMonitor,
  level: Int,
  zones: Zones,
  values: [F64?],
) -> ProofOnly<Bool> fails NoSuchLevel | InvalidPanel | InvalidRound {
  claim if succeeds { result }

  var changed = copy monitor, steady = copy monitor
  changed.change_zones(level, zones)
  (found, expected) = (changed.add(values), steady.add(values))
  spec change = ZoneChange { position: monitor.next_position, level, zones }
  proof spares_others(
    monitor.panel.rules,
    history_of(monitor).lots,
    change,
    history_of(monitor).kept(),
    entries_of(monitor.next_position, values),
  )

  proof_only(
    identical(
      own_to_others(level, as_due(found.firings)),
      own_to_others(level, as_due(expected.firings)),
    )
  )
}

// Gives the same rounds to a monitor that has just started afresh, and to a new monitor of its
// panel. They get the same outcomes, apart from positions.
pub fn fresh_start_is_as_new(monitor: PanelMonitor, rounds: [List<F64?>]) -> ProofOnly<Bool>
    fails InvalidRound {
  claim succeeds == not rounds.any(values => is_bad(values, monitor.panel))
  claim if succeeds { result }

  var restarted = copy monitor, new = PanelMonitor.new(monitor.panel)
  restarted.start_afresh()
  (found, expected) = (restarted.add_all(rounds), new.add_all(rounds))
  prove every at, outcome in found { is_moved(outcome, expected[at], monitor.next_position) } by {
    rounds_are_moved(history_of(monitor).after_fresh_start(), rounds[..at + 1])
  }

  proof_only(every at, outcome in found { is_moved(outcome, expected[at], monitor.next_position) })
}

// If the wait for normal readings is infinite, then a real monitor accepts all readings, however
// wild. Only the center is left out, since a normal reading is never exactly on it.
pub fn infinite_wait_is_safe(
  chart: Chart,
  mean: F64,
  sigma: F64,
  budget: Size,
  values: List<F64>,
) -> Bool fails InvalidProbabilities | NoWait | NotANumber {
  require every value in values { value != chart.zones.center }

  claim if succeeds { result }

  normal = Probabilities.normal(chart.zones, mean, sigma)
  if chart.false_alarm_wait(normal, budget) < F64.infinity() { return true }

  var monitor = Monitor.new(chart)
  log = values.map(value => some(value))
  outcomes = monitor.add_all(log)
  prove every i, value in values { log[i] is not none and not value.is_nan() }
  prove every value in values { chart.zones.zone_of(value) != 0 }
  prove normal.allows_all(chart.zones, values)
  prove not chart.has_fired(values)
  prove every at in 0..values.size { identical(log[..at + 1], as_log(values[..at + 1])) }
  outcomes.all(outcome => outcome.verdict is :accept)
}

fn feed_singly(start: Monitor, values: [F64?]) -> List<Outcome> {
  claim succeeds == not values.any(value => value is some(number) and number.is_nan())
  claim if succeeds { are_right(result, start, values) }

  var monitor = copy start, outcomes = List<Outcome>()
  for done, value in values {
    invariant has_taken(monitor, start, values[..done])
      and are_right(outcomes, start, values[..done])

    outcomes.push(monitor.add(value))
  }

  outcomes
}

fn feed_in_batches(start: Monitor, values: [F64?], cuts: [Size]) -> List<Outcome> {
  claim if fails {
    values.any(value => value is some(number) and number.is_nan())
  }

  claim if succeeds { are_right(result, start, values) }

  var monitor = copy start, outcomes = List<Outcome>(), done = 0
  for cut in cuts {
    invariant has_taken(monitor, start, values[..done])
      and are_right(outcomes, start, values[..done])

    if not (done <= cut <= values.size) { continue }
    outcomes.append(monitor.add_all(values[done..cut]))
    done = cut
  }

  outcomes + monitor.add_all(values[done..])
}

spec fn has_taken(monitor: Monitor, start: Monitor, values: [F64?]) -> Bool {
  identical(monitor.chart, start.chart) and identical(monitor.log, start.log + values)
}

spec fn are_right(outcomes: [Outcome], start: Monitor, values: [F64?]) -> Bool {
  outcomes.size == values.size and every at, outcome in outcomes {
    monitors.is_right(outcome, start.chart, start.log + values[..at + 1])
  }
}

fn feed_rounds_singly(start: PanelMonitor, rounds: [List<F64?>]) -> List<RoundOutcome> {
  claim succeeds == not rounds.any(values => is_bad(values, start.panel))
  claim if succeeds { are_right_rounds(result, start, rounds) }

  var monitor = copy start, outcomes = List<RoundOutcome>()
  for done, values in rounds {
    invariant has_taken_rounds(monitor, start, rounds[..done])
      and are_right_rounds(outcomes, start, rounds[..done])

    outcomes.push(monitor.add(values))
  }

  outcomes
}

fn feed_rounds_in_batches(
  start: PanelMonitor,
  rounds: [List<F64?>],
  cuts: [Size],
) -> List<RoundOutcome> {
  claim if fails { rounds.any(values => is_bad(values, start.panel)) }
  claim if succeeds { are_right_rounds(result, start, rounds) }

  var monitor = copy start, outcomes = List<RoundOutcome>(), done = 0
  for cut in cuts {
    invariant has_taken_rounds(monitor, start, rounds[..done])
      and are_right_rounds(outcomes, start, rounds[..done])

    if not (done <= cut <= rounds.size) { continue }
    outcomes.append(monitor.add_all(rounds[done..cut]))
    done = cut
  }

  outcomes + monitor.add_all(rounds[done..])
}

spec fn has_taken_rounds(monitor: PanelMonitor, start: PanelMonitor, rounds: [List<F64?>]) -> Bool {
  identical(history_of(monitor), history_of(start).after(rounds))
}

spec fn are_right_rounds(
  outcomes: [RoundOutcome],
  start: PanelMonitor,
  rounds: [List<F64?>],
) -> Bool {
  outcomes.size == rounds.size and every at, outcome in outcomes {
    histories.is_right(outcome, history_of(start).after(rounds[..at + 1]))
  }
}
