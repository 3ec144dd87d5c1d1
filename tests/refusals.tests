// Zones, readings, panels and rounds that are refused, and what each refusal says.

import runrules {
  InvalidRound, Monitor, NoSuchLevel, Panel, PanelMonitor, PanelRule, RoundFlaw, RoundOutcome,
  Zones, westgard,
}
import /src/helpers { low_and_high, monitor_of, panel_rule, two_high, unit_chart }

test "a trend across levels, or three in a round of two, is refused" {
  trend = panel_rule(:across_levels(:trend(6, :rising)))
  expect Panel.new(low_and_high(), [trend], :start_afresh) fails :unusable_rule(
    0,
    _,
    :trend_not_for_each_level,
  )

  three = panel_rule(:this_round(:run(3, :above(0))))
  expect Panel.new(low_and_high(), [three], :start_afresh) fails :unusable_rule(
    0,
    _,
    :count_exceeds_levels,
  )
}

test "a bad round is refused with its position, and nothing of its batch is taken" {
  bad: List<List<F64?>> = [[], [105.0], [F64.nan(), none, none], [100.0, F64.nan()]]
  at = each(0..4)
  flaw: RoundFlaw = if at < 3 { :wrong_reading_count(2) } else { :not_a_number(1) }

  var monitor = monitor_of([panel_rule(:each_level(two_high), :break_run)])
  _ = monitor.add([105.0, 200.0])
  expect monitor.add(bad[at]) fails e and e == InvalidRound { position: 1, flaw }
  expect monitor.add_all([[none, none], bad[at], []]) fails later
    and later == InvalidRound { position: 2, flaw }
  expect monitor.add([105.0, 200.0]) is RoundOutcome { position: 1, verdict: :warn, .. }
}

test "a refused batch takes no position, and starts no run" {
  var monitor = monitor_of(westgard(:bridge), :start_afresh)
  expect monitor.add_all([[105.0, 200.0], [100.0]]) fails InvalidRound { position: 1, .. }
  expect monitor.add_all([[105.0, 200.0], [100.0, F64.nan()]]) fails InvalidRound {
    position: 1,
    ..,
  }

  outcome = monitor.add([105.0, 200.0])
  expect outcome.position == 0 and outcome.verdict == :warn
}

expect "{InvalidRound { position: 4, flaw: :wrong_reading_count(2) }}"
  == "the round at position 4 doesn't have 2 readings"

expect "{NoSuchLevel { level: 2 }}" == "the panel has no level at place 2"

test "a refusal of zones gives the number that's wrong" {
  expect Zones.new(10.0, [], [12.0, 11.0]) fails order
    and "{order}" == "the boundary 11 isn't farther out than the line before it"
  expect Zones.by_sigma(10.0, 0.0) fails sigma
    and "{sigma}" == "sigma has to be more than 0, and is 0"
}

test "a chart's refusal of a NaN gives its position, counting missing readings" {
  var monitor = Monitor.new(unit_chart([]))
  expect monitor.add_all([1.0, none, F64.nan()]) fails e
    and "{e}" == "the reading at position 2 isn't a number"
}

test "a panel's refusal of a NaN gives its round and its level" {
  var monitor = monitor_of([])
  expect monitor.add([100.0, F64.nan()]) fails e
    and "{e}" == "the round at position 0 has a reading that isn't a number, for level 1"
}

test "a panel of one level says that it needs one reading, and one set of probabilities" {
  var monitor = PanelMonitor.new(Panel.new(low_and_high()[..1], [], :keep))
  expect monitor.add([100.0, 200.0]) fails round
    and "{round}" == "the round at position 0 doesn't have 1 reading"
  expect monitor.panel.false_alarm_wait([]) fails sets
    and "{sets}" == "the panel needs 1 set of probabilities, one for each level"
}

test "a panel of one level says why it refuses a spread" {
  spread = PanelRule { ..panel_rule(:spread(2)), name: "s" }
  expect Panel.new(low_and_high()[..1], [spread], :keep) fails e
    and "{e}" == "the rule \"s\" can't be used: a spread needs at least 2 levels"
}
