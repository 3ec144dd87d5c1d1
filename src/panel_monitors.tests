import ./charts { OnMissing }
import ./helpers { low_and_high, panel_rule }
import ./panels { PanelPattern }
import ./patterns { Direction }

fn monitor_of(rules: [PanelRule], after_rejection: AfterRejection = :keep) -> PanelMonitor {
  PanelMonitor.new(Panel.new(low_and_high(), rules, after_rejection))
}

// The position and level of each reading that each firing cites, in the last of the rounds.
fn cited(rule: PanelRule, rounds: [List<F64?>]) -> List<List<(Size, Size)>> {
  var monitor = monitor_of([rule])
  cited_in(monitor.add_all(rounds)[rounds.size - 1])
}

fn cited_in(outcome: RoundOutcome) -> List<List<(Size, Size)>> {
  outcome.firings.map(firing => firing.readings.map(r => (r.position, r.level)))
}

const two_high = Pattern.run(2, :above(2))

test "an outcome has the round, its verdict, and the readings responsible" {
  rule = panel_rule(:this_round(two_high))
  readings: List<LevelReading> = [
    LevelReading { position: 1, level: 0, value: 105.0 },
    LevelReading { position: 1, level: 1, value: 211.0 },
  ]

  var monitor = monitor_of([rule])
  expect monitor.add([none, 211.0])
    == RoundOutcome { position: 0, values: [none, 211.0], verdict: :accept, firings: [] }
  expect monitor.add([105.0, 211.0]) == RoundOutcome {
    position: 1,
    values: [105.0, 211.0],
    verdict: :warn,
    firings: [PanelFiring { rule, readings }],
  }
}

test "a rule's scope says which readings are neighbors" {
  rounds: List<List<F64?>> = [[105.0, 211.0], [105.0, 211.0]]
  expect cited(panel_rule(:each_level(two_high)), rounds) == [[(0, 0), (1, 0)], [(0, 1), (1, 1)]]
  expect cited(panel_rule(:across_levels(two_high)), rounds) == [[(0, 1), (1, 0)], [(1, 0), (1, 1)]]
  expect cited(panel_rule(:this_round(two_high)), rounds) == [[(1, 0), (1, 1)]]
}

test "each reading is judged against its own level's zones" {
  rule = panel_rule(:across_levels(:run(2, :same_side(0))))
  expect cited(rule, [[150.0, 150.0]]).is_empty()
  expect cited(rule, [[99.0, 150.0]]) == [[(0, 0), (0, 1)]]
}

test "a missing reading is a gap at its place, and in no other level's run" {
  rounds: List<List<F64?>> = [[105.0, none], [105.0, 211.0]]
  expect cited(panel_rule(:across_levels(two_high), :bridge), rounds)
    == [[(0, 0), (1, 0)], [(1, 0), (1, 1)]]
  expect cited(panel_rule(:across_levels(two_high), :break_run), rounds) == [[(1, 0), (1, 1)]]
  expect cited(panel_rule(:each_level(two_high), each(OnMissing.all)), rounds) == [[(0, 0), (1, 0)]]
}

test "a trend follows one level's values" {
  rounds: List<List<F64?>> = [[100.0, 203.0], [101.0, 202.0], [102.0, 202.0]]
  expect cited(panel_rule(:each_level(:trend(3, :rising_or_falling))), rounds)
    == [[(0, 0), (1, 0), (2, 0)]]
}

test "a spread fires once and cites all that are beyond its line, whatever is missing" {
  levels = low_and_high() + [Level { name: "third", zones: Zones.by_sigma(300.0, 10.0) }]
  rule = panel_rule(:spread(2), each(OnMissing.all), :reject)
  var monitor = PanelMonitor.new(Panel.new(levels, [rule], :start_afresh))
  outcomes = monitor.add_all([[105.0, none, 279.0], [105.0, 211.0, 279.0], [105.0, 211.0, 280.0]])
  expect outcomes.map(outcome => outcome.verdict) == [:reject, :reject, :accept]
  expect outcomes.map(outcome => outcome.firings.map(f => f.readings.map(r => r.level)))
    == [[[0, 2]], [[0, 1, 2]], []]
}

test "a spread never looks at an earlier round" {
  expect cited(panel_rule(:spread(2)), [[100.0, 211.0], [95.0, none]]).is_empty()
}

test "the most severe firing sets the round's verdict, and firings keep the table's order" {
  var rules: List<PanelRule> = [
    panel_rule(:each_level(:run(1, :below(2)))),
    panel_rule(:each_level(:run(1, :above(2))), severity: :reject),
  ]
  if each(false, true) { rules.reverse() }
  var monitor = monitor_of(rules)
  outcome = monitor.add([105.0, 189.0])
  expect outcome.verdict == :reject and outcome.firings.map(firing => firing.rule) == rules
}

// A round is rejected if it has a reading beyond line 3. Before that comes a round that only warns.
test "after a rejection, every scope and level sees just the rounds that were declared" {
  (after_rejection, expected) = each(
    (AfterRejection.keep, [0, 1, 2].list()),
    (AfterRejection.drop, [0, 2].list()),
    (AfterRejection.start_afresh, [2].list()),
  )

  high = Pattern.zone(1, 9, :above(0))
  rules = [
    panel_rule(:each_level(high)),
    panel_rule(:across_levels(high)),
    panel_rule(:each_level(:run(1, :above(3))), severity: :reject),
  ]

  var monitor = monitor_of(rules, after_rejection)
  outcomes = monitor.add_all([[101.0, 201.0], [107.0, 201.0], [101.0, 201.0]])
  expect outcomes.map(outcome => outcome.verdict) == [:warn, :reject, :warn]
  expect outcomes[1].firings.map(firing => firing.readings.size) == [2, 2, 3, 4, 1]
  expect outcomes[2].position == 2 and outcomes[2].firings.size == 4
  for firing in outcomes[2].firings {
    expect Set.of(firing.readings.map(r => Int(r.position))).keys() == expected
  }
}

test "a bad round is refused with its position, and nothing of its batch is taken" {
  bad: List<List<F64?>> = [[], [105.0], [F64.nan(), none, none], [100.0, F64.nan()]]
  at = each(0..4)
  flaw: RoundFlaw = if at < 3 { :wrong_reading_count(2) } else { :not_a_number(1) }

  var monitor = monitor_of([panel_rule(:each_level(two_high), :break_run)])
  _ = monitor.add([105.0, 200.0])
  expect monitor.add(bad[at]) fails e and e == InvalidRound { position: 1, flaw }
  expect monitor.add_all([[none, none], bad[at], []]) fails later
    and later == InvalidRound { position: 2, flaw }
  expect monitor.add([105.0, 200.0]) is RoundOutcome { position: 1, verdict: :warn, .. }
}

expect "{InvalidRound { position: 4, flaw: :wrong_reading_count(2) }}"
  == "the round at position 4 doesn't have 2 readings"

test "memory doesn't grow with the rounds, even while a bridged level stays missing" {
  patterns: List<PanelPattern> = [
    :each_level(two_high),
    :across_levels(:run(5, :below(0))),
    :this_round(:zone(2, 99, :below(0))),
  ]
  var monitor = monitor_of(patterns.map(pattern => panel_rule(pattern)))
  _ = monitor.add([100.0, 211.0])
  for _ in 0..1000 {
    expect monitor.add([100.0, none]).verdict == :accept
    expect monitor.windows.sum(windows => windows.sum(window => window.size)) <= 2 * 2 + 5 + 2
  }

  expect monitor.add([100.0, 211.0]).firings[0].readings.map(r => r.position) == [0, 1001]
}

test "a window may be far longer than the rounds" {
  rule = panel_rule(:across_levels(:zone(2, 1 << 56, :above(0))))
  expect cited(rule, [[101.0, 200.0], [100.0, 201.0]]) == [[(0, 0), (1, 1)]]
}

// Line 2 is at 104 and 116, where the first lot of "low" has it at 96 and 104.
fn new_lot() -> Zones { Zones.by_sigma(110.0, 3.0) }

// What's cited in the last round, if "low" gets the new lot just before it.
fn cited_by_new_lot(pattern: PanelPattern, rounds: [List<F64?>]) -> List<List<(Size, Size)>> {
  var monitor = monitor_of([panel_rule(pattern, each(OnMissing.all))])
  _ = monitor.add_all(rounds[..rounds.size - 1])
  monitor.change_zones(0, new_lot())
  cited_in(monitor.add(rounds[rounds.size - 1]))
}

test "a change alters one level's zones, and nothing else in the panel" {
  (place, after_rejection) = (each(0, 1), each(AfterRejection.all))
  rules = [panel_rule(:each_level(two_high)), panel_rule(:spread(1))]
  var monitor = monitor_of(rules, after_rejection), levels = low_and_high()
  monitor.change_zones(place, new_lot())
  levels[place].zones = new_lot()
  expect monitor.panel == Panel.new(levels, rules, after_rejection) and monitor.next_position == 0
}

test "an earlier reading isn't judged again by the new zones" {
  two_low = each(Pattern.run(2, :below(2)), Pattern.zone(2, 3, :same_side(2)))
  expect cited_by_new_lot(:each_level(two_low), [[100.0, 200.0], [103.0, 200.0]]).is_empty()
  expect cited_by_new_lot(:across_levels(two_low), [[100.0, 200.0], [103.0, 200.0]]).is_empty()
}

test "a run carries on through a change, on every level and across them" {
  rounds: List<List<F64?>> = [[105.0, 211.0], [117.0, 211.0]]
  expect cited_by_new_lot(:each_level(two_high), rounds) == [[(0, 0), (1, 0)], [(0, 1), (1, 1)]]
  expect cited_by_new_lot(:across_levels(:run(4, :same_side(2))), rounds)
    == [[(0, 0), (0, 1), (1, 0), (1, 1)]]
}

test "a trend in any direction starts again if any one line differs, and only then" {
  (zones, are_equal) = each(
    (Zones.new(0.0, [-1.0], [1.0]), true),
    (Zones.new(-0.0, [-1.0], [1.0]), true),
    (Zones.new(0.5, [-1.0], [1.0]), false),
    (Zones.new(0.0, [-2.0], [1.0]), false),
    (Zones.new(0.0, [-1.0], [2.0]), false),
    (Zones.new(0.0, [-1.0], [1.0, 2.0]), false),
  )

  (direction, step) = each(
    (Direction.rising, 1.0),
    (Direction.falling, -1.0),
    (Direction.rising_or_falling, 1.0),
    (Direction.alternating, 1.0),
  )

  var monitor = monitor_of([panel_rule(:each_level(:trend(2, direction)), each(OnMissing.all))])
  monitor.change_zones(1, Zones.new(0.0, [-1.0], [1.0]))
  _ = monitor.add([none, 0.0])
  monitor.change_zones(1, zones)
  expect monitor.add([none, step]).firings.size == if are_equal { 1 } else { 0 }
  expect cited_in(monitor.add([none, 2.0 * step])) == [[(1, 1), (2, 1)]]
}

test "a dropped round takes neither a change nor the run before it away" {
  out = panel_rule(:each_level(:run(1, :above(3))), severity: :reject)
  var monitor = monitor_of([panel_rule(:each_level(two_high)), out], :drop)
  _ = monitor.add([105.0, 200.0])
  monitor.change_zones(0, new_lot())
  expect monitor.add([110.0, 220.0]).verdict == :reject
  expect cited_in(monitor.add([117.0, 200.0])) == [[(0, 0), (2, 0)]]
}

test "a refused change leaves the monitor just as it was" {
  var monitor = monitor_of([panel_rule(:each_level(two_high)), panel_rule(:spread(1))])
  _ = monitor.add([105.0, 211.0])
  before = copy monitor

  place = each(-1, 2, Int.min_value(), Int.max_value())
  expect monitor.change_zones(place, new_lot()) fails NoSuchLevel { level } and level == place
  expect monitor.change_zones(1, Zones.new(0.0, [], [1.0, 2.0])) fails :unusable_rule(
    1,
    _,
    :no_such_line(1, "high"),
  )
  expect monitor.panel == before.panel and monitor.windows == before.windows
  expect monitor.next_position == 1
}

expect "{NoSuchLevel { level: 2 }}" == "the panel has no level at place 2"

test "a bridged reading keeps its mark through any number of changes, which take no memory" {
  var monitor = monitor_of([panel_rule(:each_level(two_high))])
  _ = monitor.add([105.0, none])
  for center in 0..=1000 {
    monitor.change_zones(0, Zones.by_sigma(F64(center), 1.0))
    expect monitor.add([none, none]).verdict == :accept
    expect monitor.windows[0].sum(window => window.size) == 1
  }

  expect cited_in(monitor.add([1003.0, none])) == [[(0, 0), (1002, 0)]]
}
