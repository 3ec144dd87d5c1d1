// What a panel's rules forget after a rejection, and when its monitor is told to start afresh.

import runrules { AfterRejection, Pattern, westgard }
import ./laboratory { are_accepted, fed, judged, lows, open_new_lot, trend_of, westgard_monitor }
import /src/helpers { monitor_of, panel_rule }

test "the round after a rejection is judged as the panel declares" {
  (after_rejection, third) = each(
    (AfterRejection.keep, "reject; 1: 2 low; 3: 1 low, 2 low"),
    (AfterRejection.drop, "reject; 1: 2 low; 3: 0 low, 2 low"),
    (AfterRejection.start_afresh, "warn; 1: 2 low"),
  )

  expect judged([[105.0, 200.0], [105.0, 200.0], [105.0, 200.0]], after_rejection)
    == ["warn; 1: 0 low", "reject; 1: 1 low; 3: 0 low, 1 low", third]
}

// A round is rejected if it has a reading beyond line 3. Before that comes a round that only warns.
test "after a rejection, every scope and level sees just the rounds that were declared" {
  (after_rejection, expected) = each(
    (AfterRejection.keep, [0, 1, 2].list()),
    (AfterRejection.drop, [0, 2].list()),
    (AfterRejection.start_afresh, [2].list()),
  )

  high = Pattern.zone(1, 9, :above(0))
  rules = [
    panel_rule(:each_level(high)),
    panel_rule(:across_levels(high)),
    panel_rule(:each_level(:run(1, :above(3))), severity: :reject),
  ]

  var monitor = monitor_of(rules, after_rejection)
  outcomes = monitor.add_all([[101.0, 201.0], [107.0, 201.0], [101.0, 201.0]])
  expect outcomes.map(outcome => outcome.verdict) == [:warn, :reject, :warn]
  expect outcomes[1].firings.map(firing => firing.readings.size) == [2, 2, 3, 4, 1]
  expect outcomes[2].position == 2 and outcomes[2].firings.size == 4
  for firing in outcomes[2].firings {
    expect Set.of(firing.readings.map(r => Int(r.position))).keys() == expected
  }
}

test "a dropped round's missing reading breaks nothing" {
  expect judged([[105.0, 200.0], [none, 220.0], [105.0, 200.0], [none, none]], :drop, :break_run)
    == [
      "warn; 1: 0 low",
      "reject; 1: 1 high; 2: 1 high",
      "reject; 1: 2 low; 3: 0 low, 2 low",
      "accept",
    ]
}

test "starting afresh frees a panel that drops, and would reject every round" {
  rules = westgard(:bridge) + [trend_of(7)]
  var monitor = monitor_of(rules, :drop)
  expect are_accepted(fed(edit monitor, lows([
    100.4, 100.6, 100.5, 101.8, 101.5, 101.2, 100.9, 100.6, 100.3,
  ])))
  expect fed(edit monitor, lows([100.0, 101.0])) == [
    "reject; 10: 3 low, 4 low, 5 low, 6 low, 7 low, 8 low, 9 low",
    "reject; 8: 0 low, 1 low, 2 low, 3 low, 4 low, 5 low, 6 low, 7 low, 8 low, 10 low",
  ]

  monitor.start_afresh()
  expect monitor.next_position == 11
  expect fed(edit monitor, lows([100.0, 101.0])) == ["accept", "accept"]
}

test "a monitor can start afresh at any time, and keeps its positions and its latest zones" {
  var monitor = westgard_monitor(:keep)
  monitor.start_afresh()
  open_new_lot(edit monitor)
  expect fed(edit monitor, lows([117.0])) == ["warn; 1: 0 low"]

  monitor.start_afresh()
  monitor.start_afresh()
  expect fed(edit monitor, lows([117.0, 117.0]))
    == ["warn; 1: 1 low", "reject; 1: 2 low; 3: 1 low, 2 low"]
}
