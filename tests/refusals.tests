// Panels and rounds that are refused, and what each refusal says.

import runrules { InvalidRound, NoSuchLevel, Panel, RoundFlaw, RoundOutcome, westgard }
import /src/helpers { low_and_high, monitor_of, panel_rule, two_high }

test "a trend across levels, or three in a round of two, is refused" {
  trend = panel_rule(:across_levels(:trend(6, :rising)))
  expect Panel.new(low_and_high(), [trend], :start_afresh) fails :unusable_rule(
    0,
    _,
    :trend_not_for_each_level,
  )

  three = panel_rule(:this_round(:run(3, :above(0))))
  expect Panel.new(low_and_high(), [three], :start_afresh) fails :unusable_rule(
    0,
    _,
    :count_exceeds_levels,
  )
}

test "a bad round is refused with its position, and nothing of its batch is taken" {
  bad: List<List<F64?>> = [[], [105.0], [F64.nan(), none, none], [100.0, F64.nan()]]
  at = each(0..4)
  flaw: RoundFlaw = if at < 3 { :wrong_reading_count(2) } else { :not_a_number(1) }

  var monitor = monitor_of([panel_rule(:each_level(two_high), :break_run)])
  _ = monitor.add([105.0, 200.0])
  expect monitor.add(bad[at]) fails e and e == InvalidRound { position: 1, flaw }
  expect monitor.add_all([[none, none], bad[at], []]) fails later
    and later == InvalidRound { position: 2, flaw }
  expect monitor.add([105.0, 200.0]) is RoundOutcome { position: 1, verdict: :warn, .. }
}

test "a refused batch takes no position, and starts no run" {
  var monitor = monitor_of(westgard(:bridge), :start_afresh)
  expect monitor.add_all([[105.0, 200.0], [100.0]]) fails InvalidRound { position: 1, .. }
  expect monitor.add_all([[105.0, 200.0], [100.0, F64.nan()]]) fails InvalidRound {
    position: 1,
    ..,
  }

  outcome = monitor.add([105.0, 200.0])
  expect outcome.position == 0 and outcome.verdict == :warn
}

expect "{InvalidRound { position: 4, flaw: :wrong_reading_count(2) }}"
  == "the round at position 4 doesn't have 2 readings"

expect "{NoSuchLevel { level: 2 }}" == "the panel has no level at place 2"
