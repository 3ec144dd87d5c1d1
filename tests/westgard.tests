// A laboratory's cases, with Westgard's table. Its rules go by their numbers, from 1.

import random
import runrules {
  AfterRejection, InvalidRound, Level, NoSuchLevel, OnMissing, Panel, PanelMonitor, PanelRule,
  Pattern, Probabilities, RoundOutcome, Zones, westgard,
}
import /src/helpers { low_and_high, panel_rule }

// A round's verdict and firings. "3: 0 low, 1 low" is rule 3, citing the low readings at positions
// 0 and 1.
fn described(outcome: RoundOutcome, panel: Panel) -> Text {
  var text: Text = outcome.verdict.name
  for firing in outcome.firings {
    number = 1 + (panel.rules.find(firing.rule) else panic("it's one of the panel's rules"))
    cited = firing.readings.map(r => "{r.position} {panel.levels[r.level].name}")
    text.add("; {number}: {cited.join(", ")}")
  }

  text
}

// The rounds have to get the same outcomes singly as in one batch, at the monitor's next positions.
fn fed(edit monitor: PanelMonitor, rounds: [List<F64?>]) -> List<Text> {
  start = monitor.next_position
  var batched = copy monitor
  outcomes = rounds.map(round => monitor.add(round))
  expect batched.add_all(rounds) == outcomes
  expect outcomes.map(outcome => outcome.position - start) == List.filled_by(rounds.size, i => i)
  outcomes.map(outcome => described(outcome, monitor.panel))
}

fn new_monitor(
  after_rejection: AfterRejection = :start_afresh,
  on_missing: OnMissing = :bridge,
) -> PanelMonitor {
  monitor = PanelMonitor.new(Panel.new(low_and_high(), westgard(on_missing), after_rejection))
  expect monitor.next_position == 0
  monitor
}

fn judged(
  rounds: [List<F64?>],
  after_rejection: AfterRejection = :start_afresh,
  on_missing: OnMissing = :bridge,
) -> List<Text> {
  var monitor = new_monitor(after_rejection, on_missing)
  fed(edit monitor, rounds)
}

test "both levels high, or one high and one low, reject a round" {
  expect judged([[105.0, 200.0], [100.0, 200.0], [105.0, 211.0], [105.0, 189.0], [104.0, 189.0]])
    == [
      "warn; 1: 0 low",
      "accept",
      "reject; 1: 2 low; 1: 2 high; 4: 2 low, 2 high",
      "reject; 1: 3 low; 1: 3 high; 5: 3 low, 3 high",
      "warn; 1: 4 high",
    ]
}

test "far readings of different levels in different rounds only warn" {
  expect judged([[100.0, 211.0], [105.0, 200.0], [100.0, 189.0]])
    == ["warn; 1: 0 high", "warn; 1: 1 low", "warn; 1: 2 high"]
}

test "the round after a rejection is judged as the panel declares" {
  (after_rejection, third) = each(
    (AfterRejection.keep, "reject; 1: 2 low; 3: 1 low, 2 low"),
    (AfterRejection.drop, "reject; 1: 2 low; 3: 0 low, 2 low"),
    (AfterRejection.start_afresh, "warn; 1: 2 low"),
  )

  expect judged([[105.0, 200.0], [105.0, 200.0], [105.0, 200.0]], after_rejection)
    == ["warn; 1: 0 low", "reject; 1: 1 low; 3: 0 low, 1 low", third]
}

test "a rule across levels can fire twice in a round, unless a gap breaks its run" {
  rounds: List<List<F64?>> = [[103.0, 206.0], [none, 206.0], [103.0, 206.0]]
  expect judged(rounds) == [
    "accept",
    "accept",
    "reject; 7: 0 low, 0 high, 1 high, 2 low; 7: 0 high, 1 high, 2 low, 2 high",
  ]
  expect judged(rounds, on_missing: :break_run) == ["accept", "accept", "accept"]
}

test "a dropped round's missing reading breaks nothing" {
  expect judged([[105.0, 200.0], [none, 220.0], [105.0, 200.0], [none, none]], :drop, :break_run)
    == [
      "warn; 1: 0 low",
      "reject; 1: 1 high; 2: 1 high",
      "reject; 1: 2 low; 3: 0 low, 2 low",
      "accept",
    ]
}

test "the rules about long runs reject with no warning, on either side" {
  side = each(1.0, -1.0)
  (low, high, size, last) = each(
    (2.1, 0.0, 4, "reject; 6: 0 low, 1 low, 2 low, 3 low"),
    (2.1, 5.1, 2, "reject; 7: 0 low, 0 high, 1 low, 1 high"),
    (0.0, 0.1, 10, "reject; 8: 0 high, 1 high"),
    (0.1, 0.1, 5, "reject; 9: 0 low, 0 high"),
  )

  round: List<F64?> = [100.0 + side * low, 200.0 + side * high]
  outcomes = judged(List.filled(size, round))
  expect outcomes[..size - 1].all(text => text == "accept") and outcomes[size - 1].starts_with(last)
}

test "a trend across levels, or three in a round of two, is refused" {
  trend = panel_rule(:across_levels(:trend(6, :rising)))
  expect Panel.new(low_and_high(), [trend], :start_afresh) fails :unusable_rule(
    0,
    _,
    :trend_not_for_each_level,
  )

  three = panel_rule(:this_round(:run(3, :above(0))))
  expect Panel.new(low_and_high(), [three], :start_afresh) fails :unusable_rule(
    0,
    _,
    :count_exceeds_levels,
  )
}

test "the table is refused if a level lacks its third boundary on one side" {
  high = Level { name: "high", zones: Zones.new(200.0, [195.0, 190.0], [205.0, 210.0, 215.0]) }
  expect Panel.new(
    [low_and_high()[0], high],
    westgard(:bridge),
    :start_afresh,
  ) fails :unusable_rule(1, "1 beyond 3 sigma", :no_such_line(1, "high"))
}

test "a refused batch takes no position, and starts no run" {
  var monitor = PanelMonitor.new(Panel.new(low_and_high(), westgard(:bridge), :start_afresh))
  expect monitor.add_all([[105.0, 200.0], [100.0]]) fails InvalidRound { position: 1, .. }
  expect monitor.add_all([[105.0, 200.0], [100.0, F64.nan()]]) fails InvalidRound {
    position: 1,
    ..,
  }

  outcome = monitor.add([105.0, 200.0])
  expect outcome.position == 0 and outcome.verdict == :warn
}

test "every rule of the table treats gaps as its caller declares" {
  on_missing = each(OnMissing.all)
  expect westgard(on_missing).all(rule => rule.on_missing == on_missing)
}

fn open_new_lot(edit monitor: PanelMonitor) { monitor.change_zones(0, Zones.by_sigma(110.0, 3.0)) }

test "a new lot can come before the first round" {
  var monitor = new_monitor()
  open_new_lot(edit monitor)
  expect fed(edit monitor, [[110.0, 200.0], [117.0, 200.0], [100.0, 200.0]])
    == ["accept", "warn; 1: 1 low", "reject; 1: 2 low; 2: 2 low"]
}

test "positions carry on after a new lot" {
  var monitor = new_monitor()
  expect fed(edit monitor, [[100.0, 200.0], [107.0, 200.0]])
    == ["accept", "reject; 1: 1 low; 2: 1 low"]
  open_new_lot(edit monitor)
  expect monitor.next_position == 2
  expect fed(edit monitor, [[110.0, 200.0], [107.0, 200.0]]) == ["accept", "accept"]
}

test "a new lot on one level costs the other none of its runs" {
  var monitor = new_monitor()
  expect fed(edit monitor, [[100.0, 211.0]]) == ["warn; 1: 0 high"]
  open_new_lot(edit monitor)
  expect fed(edit monitor, [[110.0, 211.0]]) == ["reject; 1: 1 high; 3: 0 high, 1 high"]
}

test "a new lot outlasts a fresh start, and serves the rules about one round" {
  var monitor = new_monitor()
  open_new_lot(edit monitor)
  expect fed(edit monitor, [[117.0, 211.0], [117.0, 189.0], [116.0, 189.0]]) == [
    "reject; 1: 0 low; 1: 0 high; 4: 0 low, 0 high",
    "reject; 1: 1 low; 1: 1 high; 5: 1 low, 1 high",
    "warn; 1: 2 high",
  ]
}

test "any level can change, and the later of two changes stands" {
  var monitor = new_monitor()
  open_new_lot(edit monitor)
  monitor.change_zones(1, Zones.by_sigma(190.0, 4.0))
  monitor.change_zones(0, Zones.by_sigma(90.0, 1.0))
  expect fed(edit monitor, [[90.0, 190.0], [92.5, 190.0], [90.0, 203.0]])
    == ["accept", "warn; 1: 1 low", "reject; 1: 2 high; 2: 2 high"]
}

test "a refused change costs no run, and leaves the zones as they were" {
  var monitor = new_monitor()
  expect fed(edit monitor, [[105.0, 200.0]]) == ["warn; 1: 0 low"]
  expect monitor.change_zones(2, Zones.by_sigma(110.0, 3.0)) fails NoSuchLevel { level: 2 }

  short = Zones.new(110.0, [107.0, 104.0], [113.0, 116.0, 119.0])
  expect monitor.change_zones(0, short) fails :unusable_rule(
    1,
    "1 beyond 3 sigma",
    :no_such_line(0, "low"),
  )
  expect fed(edit monitor, [[105.0, 200.0]]) == ["reject; 1: 1 low; 3: 0 low, 1 low"]
}

test "the monitor's panel shows the new lot, and gives its wait" {
  var monitor = PanelMonitor.new(Panel.new(low_and_high(), westgard(:bridge)[1..2], :start_afresh))
  open_new_lot(edit monitor)
  (low, high) = (monitor.panel.levels[0], monitor.panel.levels[1])
  expect low.name == "low" and low.zones.center == 110.0

  (mean, sigma, expected) = each((110.0, 3.0, "185.4495"), (100.0, 2.0, "1.4445"))
  wait = monitor.panel.false_alarm_wait([
    Probabilities.normal(low.zones, mean, sigma),
    Probabilities.normal(high.zones, 200.0, 5.0),
  ])
  expect wait.to_fixed(4) == expected
}

fn trend_of(count: Size) -> PanelRule {
  panel_rule(:each_level(:trend(count, :rising_or_falling)), severity: :reject)
}

// Rounds with these low readings, and each high one on its center.
fn lows(values: [F64]) -> List<List<F64?>> {
  values.map(value => [some(value), some(200.0)].list())
}

fn are_accepted(outcomes: [Text]) -> Bool { outcomes.all(text => text == "accept") }

test "starting afresh frees a panel that drops, and would reject every round" {
  rules = westgard(:bridge) + [trend_of(7)]
  var monitor = PanelMonitor.new(Panel.new(low_and_high(), rules, :drop))
  expect are_accepted(fed(edit monitor, lows([
    100.4, 100.6, 100.5, 101.8, 101.5, 101.2, 100.9, 100.6, 100.3,
  ])))
  expect fed(edit monitor, lows([100.0, 101.0])) == [
    "reject; 10: 3 low, 4 low, 5 low, 6 low, 7 low, 8 low, 9 low",
    "reject; 8: 0 low, 1 low, 2 low, 3 low, 4 low, 5 low, 6 low, 7 low, 8 low, 10 low",
  ]

  monitor.start_afresh()
  expect monitor.next_position == 11
  expect fed(edit monitor, lows([100.0, 101.0])) == ["accept", "accept"]
}

test "a monitor can start afresh at any time, and keeps its positions and its latest zones" {
  var monitor = new_monitor(:keep)
  monitor.start_afresh()
  open_new_lot(edit monitor)
  expect fed(edit monitor, lows([117.0])) == ["warn; 1: 0 low"]

  monitor.start_afresh()
  monitor.start_afresh()
  expect fed(edit monitor, lows([117.0, 117.0]))
    == ["warn; 1: 1 low", "reject; 1: 2 low; 3: 1 low, 2 low"]
}

fn open_old_lot(edit monitor: PanelMonitor) { monitor.change_zones(0, Zones.by_sigma(100.0, 2.0)) }

test "a new lot starts its own level's trend again, and no other's" {
  var monitor = PanelMonitor.new(Panel.new(low_and_high(), [trend_of(6)], :keep))
  expect are_accepted(fed(edit monitor, [[99.0, 196.0], [99.5, 197.0], [100.0, 198.0]]))
  open_new_lot(edit monitor)
  expect fed(edit monitor, [[107.0, 199.0], [108.0, 200.0], [109.0, 201.0]])
    == ["accept", "accept", "reject; 1: 0 high, 1 high, 2 high, 3 high, 4 high, 5 high"]
  expect fed(edit monitor, lows([110.0, 111.0, 112.0]))
    == ["accept", "accept", "reject; 1: 3 low, 4 low, 5 low, 6 low, 7 low, 8 low"]
}

test "a change to the same zones ends no trend, nor does one that's undone before a reading" {
  var monitor = PanelMonitor.new(Panel.new(low_and_high(), [trend_of(6)], :keep))
  expect are_accepted(fed(edit monitor, lows([99.0, 99.5])))
  open_old_lot(edit monitor)
  expect are_accepted(fed(edit monitor, lows([100.0])))
  open_new_lot(edit monitor)
  open_old_lot(edit monitor)
  expect are_accepted(fed(edit monitor, lows([100.5])))
  open_new_lot(edit monitor)
  expect are_accepted(fed(edit monitor, [[none, 200.0]]))
  open_old_lot(edit monitor)
  expect fed(edit monitor, lows([101.0, 101.5]))
    == ["accept", "reject; 1: 0 low, 1 low, 2 low, 3 low, 5 low, 6 low"]
}

test "a dropped reading under a new lot neither completes the old lot's trend nor ends it" {
  rules = westgard(:bridge) + [trend_of(6)]
  var monitor = PanelMonitor.new(Panel.new(low_and_high(), rules, :drop))
  expect are_accepted(fed(edit monitor, lows([99.0, 99.5, 100.0, 100.5, 101.0])))
  open_new_lot(edit monitor)
  expect fed(edit monitor, lows([130.0])) == ["reject; 1: 5 low; 2: 5 low"]

  var undone = copy monitor
  expect fed(edit monitor, lows([110.0])) == ["accept"]
  open_old_lot(edit undone)
  expect fed(edit undone, lows([101.5])) == ["reject; 10: 0 low, 1 low, 2 low, 3 low, 4 low, 6 low"]
}

fn low_mid_and_high() -> List<Level> {
  var levels = low_and_high()
  levels.insert(1, Level { name: "mid", zones: Zones.by_sigma(150.0, 3.0) })
  levels
}

fn first_round(levels: [Level], round: [F64?], on_missing: OnMissing = :bridge) -> Text {
  var monitor = PanelMonitor.new(Panel.new(levels, westgard(on_missing), :start_afresh))
  fed(edit monitor, [round.list()])[0]
}

test "two of three controls beyond line 2 on one side reject a round" {
  levels = low_mid_and_high()
  expect first_round(levels, [105.0, 150.0, 211.0])
    == "reject; 1: 0 low; 1: 0 high; 4: 0 low, 0 high"
  expect first_round(levels, [95.0, none, 189.0]) == "reject; 1: 0 low; 1: 0 high; 4: 0 low, 0 high"
  expect first_round(levels, [95.0, none, 189.0], :break_run) == "warn; 1: 0 low; 1: 0 high"
  expect first_round(levels, [105.0, 157.0, 211.0])
    == "reject; 1: 0 low; 1: 0 mid; 1: 0 high; 4: 0 low, 0 mid; 4: 0 low, 0 mid, 0 high"
  expect first_round(levels, [105.0, 150.0, 200.0]) == "warn; 1: 0 low"
}

fn unit_levels(count: Size) -> List<Level> {
  List.filled(count, Level { name: "", zones: Zones.by_sigma(0.0, 1.0) })
}

// A reading in every zone, and a missing one.
const scores: List<F64?> = [none, -3.5, -2.5, -1.5, -0.5, 0.0, 0.5, 1.5, 2.5, 3.5]

test "a round of three is rejected for any two beyond line 2 or one beyond line 3, in any order" {
  round = [scores[each(0..scores.size)], scores[each(0..scores.size)], scores[each(0..scores.size)]]
  distances = round.filter_map(score => score?.abs())
  is_out =
    distances.count(distance => distance > 2.0) >= 2 or distances.any(distance => distance > 3.0)
  expect first_round(unit_levels(3), round).starts_with("reject") == is_out
}

test "with more levels, the fourth rule looks at a round's last three readings" {
  expect first_round(unit_levels(4), [0.0, 2.5, 0.0, 2.5]).starts_with("reject")
  expect first_round(unit_levels(4), [2.5, none, 0.0, 2.5]).starts_with("reject")
  expect first_round(unit_levels(4), [2.5, 0.0, 0.0, 2.5]).starts_with("warn")
}

test "with two levels, the fourth rule is just two in a row" (seed: u32) {
  var rng = random.new(seed)
  rules = westgard(each(OnMissing.all))
  var in_a_row = copy rules
  in_a_row[3].pattern = :this_round(:run(2, :same_side(2)))

  after_rejection = each(AfterRejection.all)
  var found = PanelMonitor.new(Panel.new(unit_levels(2), rules, after_rejection))
  var expected = PanelMonitor.new(Panel.new(unit_levels(2), in_a_row, after_rejection))
  rounds = List.filled_by(20, _ => List.filled_by(2, _ => scores[rng.below(scores.size)]))
  expect fed(edit found, rounds) == fed(edit expected, rounds)
}
