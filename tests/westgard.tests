// A laboratory's cases, with Westgard's table. Its rules go by their numbers, from 1.

import runrules {
  AfterRejection, InvalidRound, Level, OnMissing, Panel, PanelMonitor, Pattern, Zones, westgard,
}
import /src/helpers { low_and_high, panel_rule }

// Each round's verdict and firings. "3: 0 low, 1 low" is rule 3, citing the low readings at
// positions 0 and 1. The rounds have to get the same outcomes singly as in one batch.
fn judged(
  rounds: [List<F64?>],
  after_rejection: AfterRejection = :start_afresh,
  on_missing: OnMissing = :bridge,
) -> List<Text> {
  panel = Panel.new(low_and_high(), westgard(on_missing), after_rejection)
  var single = PanelMonitor.new(panel), batched = PanelMonitor.new(panel)
  outcomes = rounds.map(round => single.add(round))
  expect batched.add_all(rounds) == outcomes
  expect outcomes.map(outcome => Int(outcome.position)) == List.filled_by(rounds.size, i => i)

  outcomes.map(outcome => {
    var text: Text = outcome.verdict.name
    for firing in outcome.firings {
      number = 1 + (panel.rules.find(firing.rule) else panic("it's one of the panel's rules"))
      cited = firing.readings.map(r => "{r.position} {panel.levels[r.level].name}")
      text.add("; {number}: {cited.join(", ")}")
    }

    text
  })
}

test "both levels high, or one high and one low, reject a round" {
  expect judged([[105.0, 200.0], [100.0, 200.0], [105.0, 211.0], [105.0, 189.0], [104.0, 189.0]])
    == [
      "warn; 1: 0 low",
      "accept",
      "reject; 1: 2 low; 1: 2 high; 4: 2 low, 2 high",
      "reject; 1: 3 low; 1: 3 high; 5: 3 low, 3 high",
      "warn; 1: 4 high",
    ]
}

test "far readings of different levels in different rounds only warn" {
  expect judged([[100.0, 211.0], [105.0, 200.0], [100.0, 189.0]])
    == ["warn; 1: 0 high", "warn; 1: 1 low", "warn; 1: 2 high"]
}

test "the round after a rejection is judged as the panel declares" {
  (after_rejection, third) = each(
    (AfterRejection.keep, "reject; 1: 2 low; 3: 1 low, 2 low"),
    (AfterRejection.drop, "reject; 1: 2 low; 3: 0 low, 2 low"),
    (AfterRejection.start_afresh, "warn; 1: 2 low"),
  )

  expect judged([[105.0, 200.0], [105.0, 200.0], [105.0, 200.0]], after_rejection)
    == ["warn; 1: 0 low", "reject; 1: 1 low; 3: 0 low, 1 low", third]
}

test "a rule across levels can fire twice in a round, unless a gap breaks its run" {
  rounds: List<List<F64?>> = [[103.0, 206.0], [none, 206.0], [103.0, 206.0]]
  expect judged(rounds) == [
    "accept",
    "accept",
    "reject; 7: 0 low, 0 high, 1 high, 2 low; 7: 0 high, 1 high, 2 low, 2 high",
  ]
  expect judged(rounds, on_missing: :break_run) == ["accept", "accept", "accept"]
}

test "a dropped round's missing reading breaks nothing" {
  expect judged([[105.0, 200.0], [none, 220.0], [105.0, 200.0], [none, none]], :drop, :break_run)
    == [
      "warn; 1: 0 low",
      "reject; 1: 1 high; 2: 1 high",
      "reject; 1: 2 low; 3: 0 low, 2 low",
      "accept",
    ]
}

test "the rules about long runs reject with no warning, on either side" {
  side = each(1.0, -1.0)
  (low, high, size, last) = each(
    (2.1, 0.0, 4, "reject; 6: 0 low, 1 low, 2 low, 3 low"),
    (2.1, 5.1, 2, "reject; 7: 0 low, 0 high, 1 low, 1 high"),
    (0.0, 0.1, 10, "reject; 8: 0 high, 1 high"),
    (0.1, 0.1, 5, "reject; 9: 0 low, 0 high"),
  )

  round: List<F64?> = [100.0 + side * low, 200.0 + side * high]
  outcomes = judged(List.filled(size, round))
  expect outcomes[..size - 1].all(text => text == "accept") and outcomes[size - 1].starts_with(last)
}

test "a trend across levels, or three in a round of two, is refused" {
  trend = panel_rule(:across_levels(:trend(6, :rising)))
  expect Panel.new(low_and_high(), [trend], :start_afresh) fails :unusable_rule(
    0,
    _,
    :trend_not_for_each_level,
  )

  three = panel_rule(:this_round(:run(3, :above(0))))
  expect Panel.new(low_and_high(), [three], :start_afresh) fails :unusable_rule(
    0,
    _,
    :count_exceeds_levels,
  )
}

test "the table is refused if a level lacks its third boundary on one side" {
  high = Level { name: "high", zones: Zones.new(200.0, [195.0, 190.0], [205.0, 210.0, 215.0]) }
  expect Panel.new(
    [low_and_high()[0], high],
    westgard(:bridge),
    :start_afresh,
  ) fails :unusable_rule(1, "1 beyond 3 sigma", :no_such_line(1, "high"))
}

test "a refused batch takes no position, and starts no run" {
  var monitor = PanelMonitor.new(Panel.new(low_and_high(), westgard(:bridge), :start_afresh))
  expect monitor.add_all([[105.0, 200.0], [100.0]]) fails InvalidRound { position: 1, .. }
  expect monitor.add_all([[105.0, 200.0], [100.0, F64.nan()]]) fails InvalidRound {
    position: 1,
    ..,
  }

  outcome = monitor.add([105.0, 200.0])
  expect outcome.position == 0 and outcome.verdict == :warn
}

test "every rule of the table treats gaps as its caller declares" {
  on_missing = each(OnMissing.all)
  expect westgard(on_missing).all(rule => rule.on_missing == on_missing)
}
