// How a round is judged, and what the monitor keeps of it.

import ./charts { OnMissing }
import ./helpers { cited_in, low_and_high, monitor_of, new_lot, panel_rule, two_high }
import ./panels { Level, PanelPattern }

// What's cited in the last of the rounds.
fn cited(rule: PanelRule, rounds: [List<F64?>]) -> List<List<(Size, Size)>> {
  var monitor = monitor_of([rule])
  cited_in(monitor.add_all(rounds)[rounds.size - 1])
}

test "an outcome has the round, its verdict, and the readings responsible" {
  rule = panel_rule(:this_round(two_high))
  readings: List<LevelReading> = [
    LevelReading { position: 1, level: 0, value: 105.0 },
    LevelReading { position: 1, level: 1, value: 211.0 },
  ]

  var monitor = monitor_of([rule])
  expect monitor.add([none, 211.0])
    == RoundOutcome { position: 0, values: [none, 211.0], verdict: :accept, firings: [] }
  expect monitor.add([105.0, 211.0]) == RoundOutcome {
    position: 1,
    values: [105.0, 211.0],
    verdict: :warn,
    firings: [PanelFiring { rule, readings }],
  }
}

test "a rule's scope says which readings are neighbors" {
  rounds: List<List<F64?>> = [[105.0, 211.0], [105.0, 211.0]]
  expect cited(panel_rule(:each_level(two_high)), rounds) == [[(0, 0), (1, 0)], [(0, 1), (1, 1)]]
  expect cited(panel_rule(:across_levels(two_high)), rounds) == [[(0, 1), (1, 0)], [(1, 0), (1, 1)]]
  expect cited(panel_rule(:this_round(two_high)), rounds) == [[(1, 0), (1, 1)]]
}

test "each reading is judged against its own level's zones" {
  rule = panel_rule(:across_levels(:run(2, :same_side(0))))
  expect cited(rule, [[150.0, 150.0]]).is_empty()
  expect cited(rule, [[99.0, 150.0]]) == [[(0, 0), (0, 1)]]
}

test "a missing reading is a gap at its place, and in no other level's run" {
  rounds: List<List<F64?>> = [[105.0, none], [105.0, 211.0]]
  expect cited(panel_rule(:across_levels(two_high), :bridge), rounds)
    == [[(0, 0), (1, 0)], [(1, 0), (1, 1)]]
  expect cited(panel_rule(:across_levels(two_high), :break_run), rounds) == [[(1, 0), (1, 1)]]
  expect cited(panel_rule(:each_level(two_high), each(OnMissing.all)), rounds) == [[(0, 0), (1, 0)]]
}

test "a trend follows one level's values" {
  rounds: List<List<F64?>> = [[100.0, 203.0], [101.0, 202.0], [102.0, 202.0]]
  expect cited(panel_rule(:each_level(:trend(3, :rising_or_falling))), rounds)
    == [[(0, 0), (1, 0), (2, 0)]]
}

test "a spread fires once and cites all that are beyond its line, whatever is missing" {
  levels = low_and_high() + [Level { name: "third", zones: Zones.by_sigma(300.0, 10.0) }]
  rule = panel_rule(:spread(2), each(OnMissing.all), :reject)
  var monitor = PanelMonitor.new(Panel.new(levels, [rule], :start_afresh))
  outcomes = monitor.add_all([[105.0, none, 279.0], [105.0, 211.0, 279.0], [105.0, 211.0, 280.0]])
  expect outcomes.map(outcome => outcome.verdict) == [:reject, :reject, :accept]
  expect outcomes.map(outcome => outcome.firings.map(f => f.readings.map(r => r.level)))
    == [[[0, 2]], [[0, 1, 2]], []]
}

test "a spread never looks at an earlier round" {
  expect cited(panel_rule(:spread(2)), [[100.0, 211.0], [95.0, none]]).is_empty()
}

test "the most severe firing sets the round's verdict, and firings keep the table's order" {
  var rules: List<PanelRule> = [
    panel_rule(:each_level(:run(1, :below(2)))),
    panel_rule(:each_level(:run(1, :above(2))), severity: :reject),
  ]
  if each(false, true) { rules.reverse() }
  var monitor = monitor_of(rules)
  outcome = monitor.add([105.0, 189.0])
  expect outcome.verdict == :reject and outcome.firings.map(firing => firing.rule) == rules
}

test "memory doesn't grow with the rounds, even while a bridged level stays missing" {
  patterns: List<PanelPattern> = [
    :each_level(two_high),
    :across_levels(:run(5, :below(0))),
    :this_round(:zone(2, 99, :below(0))),
  ]
  var monitor = monitor_of(patterns.map(pattern => panel_rule(pattern)))
  _ = monitor.add([100.0, 211.0])
  for _ in 0..1000 {
    expect monitor.add([100.0, none]).verdict == :accept
    expect monitor.windows.sum(windows => windows.sum(window => window.size)) <= 2 * 2 + 5 + 2
  }

  expect monitor.add([100.0, 211.0]).firings[0].readings.map(r => r.position) == [0, 1001]
}

test "a window may be far longer than the rounds" {
  rule = panel_rule(:across_levels(:zone(2, Size.largest(), :above(0))))
  expect cited(rule, [[101.0, 200.0], [100.0, 201.0]]) == [[(0, 0), (1, 1)]]
}

// This test and the next look at the monitor's private fields. The rest on lots are in tests/.
test "a refused change leaves the monitor just as it was" {
  var monitor = monitor_of([panel_rule(:each_level(two_high)), panel_rule(:spread(1))])
  _ = monitor.add([105.0, 211.0])
  before = copy monitor

  place = each(-1, 2, Int.min_value(), Int.max_value())
  expect monitor.change_zones(place, new_lot()) fails NoSuchLevel { level } and level == place
  expect monitor.change_zones(1, Zones.new(0.0, [], [1.0, 2.0])) fails :unusable_rule(
    1,
    _,
    :no_such_line(1, "high"),
  )
  expect monitor.panel == before.panel and monitor.windows == before.windows
  expect monitor.next_position == 1
}

test "a bridged reading keeps its mark through any number of changes, which take no memory" {
  var monitor = monitor_of([panel_rule(:each_level(two_high))])
  _ = monitor.add([105.0, none])
  for center in 0..=1000 {
    monitor.change_zones(0, Zones.by_sigma(F64(center), 1.0))
    expect monitor.add([none, none]).verdict == :accept
    expect monitor.windows[0].sum(window => window.size) == 1
  }

  expect cited_in(monitor.add([1003.0, none])) == [[(0, 0), (1002, 0)]]
}
