// Westgard's table, with two levels and with more. Its rules go by their numbers, from 1.

import random
import runrules { AfterRejection, Level, OnMissing, Panel, PanelMonitor, Zones, westgard }
import ./laboratory { fed, judged, low_mid_and_high }
import /src/helpers { low_and_high }

test "both levels high, or one high and one low, reject a round" {
  expect judged([[105.0, 200.0], [100.0, 200.0], [105.0, 211.0], [105.0, 189.0], [104.0, 189.0]])
    == [
      "warn; 1: 0 low",
      "accept",
      "reject; 1: 2 low; 1: 2 high; 4: 2 low, 2 high",
      "reject; 1: 3 low; 1: 3 high; 5: 3 low, 3 high",
      "warn; 1: 4 high",
    ]
}

test "infinite readings are beyond every line on their sides" {
  expect judged([[F64.infinity(), -F64.infinity()]], :keep)
    == ["reject; 1: 0 low; 1: 0 high; 2: 0 low; 2: 0 high; 5: 0 low, 0 high"]
}

test "far readings of different levels in different rounds only warn" {
  expect judged([[100.0, 211.0], [105.0, 200.0], [100.0, 189.0]])
    == ["warn; 1: 0 high", "warn; 1: 1 low", "warn; 1: 2 high"]
}

test "a rule across levels can fire twice in a round, unless a gap breaks its run" {
  rounds: List<List<F64?>> = [[103.0, 206.0], [none, 206.0], [103.0, 206.0]]
  expect judged(rounds) == [
    "accept",
    "accept",
    "reject; 7: 0 low, 0 high, 1 high, 2 low; 7: 0 high, 1 high, 2 low, 2 high",
  ]
  expect judged(rounds, on_missing: :break_run) == ["accept", "accept", "accept"]
}

test "the rules about long runs reject with no warning, on either side" {
  side = each(1.0, -1.0)
  (low, high, size, last) = each(
    (2.1, 0.0, 4, "reject; 6: 0 low, 1 low, 2 low, 3 low"),
    (2.1, 5.1, 2, "reject; 7: 0 low, 0 high, 1 low, 1 high"),
    (0.0, 0.1, 10, "reject; 8: 0 high, 1 high"),
    (0.1, 0.1, 5, "reject; 9: 0 low, 0 high"),
  )

  round: List<F64?> = [100.0 + side * low, 200.0 + side * high]
  outcomes = judged(List.filled(size, round))
  expect outcomes[..size - 1].all(text => text == "accept") and outcomes[size - 1].starts_with(last)
}

test "the table is refused if a level lacks its third boundary on one side" {
  high = Level { name: "high", zones: Zones.new(200.0, [195.0, 190.0], [205.0, 210.0, 215.0]) }
  expect Panel.new(
    [low_and_high()[0], high],
    westgard(:bridge),
    :start_afresh,
  ) fails :unusable_rule(1, "1 beyond 3 sigma", :no_such_line(1, "high"))
}

test "every rule of the table treats gaps as its caller declares" {
  on_missing = each(OnMissing.all)
  expect westgard(on_missing).all(rule => rule.on_missing == on_missing)
}

fn first_round(levels: [Level], round: [F64?], on_missing: OnMissing = :bridge) -> Text {
  var monitor = PanelMonitor.new(Panel.new(levels, westgard(on_missing), :start_afresh))
  fed(edit monitor, [round.list()])[0]
}

test "two of three controls beyond line 2 on one side reject a round" {
  levels = low_mid_and_high()
  expect first_round(levels, [105.0, 150.0, 211.0])
    == "reject; 1: 0 low; 1: 0 high; 4: 0 low, 0 high"
  expect first_round(levels, [95.0, none, 189.0]) == "reject; 1: 0 low; 1: 0 high; 4: 0 low, 0 high"
  expect first_round(levels, [95.0, none, 189.0], :break_run) == "warn; 1: 0 low; 1: 0 high"
  expect first_round(levels, [105.0, 157.0, 211.0])
    == "reject; 1: 0 low; 1: 0 mid; 1: 0 high; 4: 0 low, 0 mid; 4: 0 low, 0 mid, 0 high"
  expect first_round(levels, [105.0, 150.0, 200.0]) == "warn; 1: 0 low"
}

fn unit_levels(count: Size) -> List<Level> {
  List.filled(count, Level { name: "", zones: Zones.by_sigma(0.0, 1.0) })
}

// A reading in every zone, and a missing one.
const scores: List<F64?> = [none, -3.5, -2.5, -1.5, -0.5, 0.0, 0.5, 1.5, 2.5, 3.5]

test "a round of three is rejected for any two beyond line 2 or one beyond line 3, in any order" {
  round = [scores[each(0..scores.size)], scores[each(0..scores.size)], scores[each(0..scores.size)]]
  distances = round.filter_map(score => score?.abs())
  is_out =
    distances.count(distance => distance > 2.0) >= 2 or distances.any(distance => distance > 3.0)
  expect first_round(unit_levels(3), round).starts_with("reject") == is_out
}

test "with more levels, the fourth rule looks at a round's last three readings" {
  expect first_round(unit_levels(4), [0.0, 2.5, 0.0, 2.5]).starts_with("reject")
  expect first_round(unit_levels(4), [2.5, none, 0.0, 2.5]).starts_with("reject")
  expect first_round(unit_levels(4), [2.5, 0.0, 0.0, 2.5]).starts_with("warn")
}

test "with two levels, the fourth rule is just two in a row" (seed: u32) {
  var rng = random.new(seed)
  rules = westgard(each(OnMissing.all))
  var in_a_row = copy rules
  in_a_row[3].pattern = :this_round(:run(2, :same_side(2)))

  after_rejection = each(AfterRejection.all)
  var found = PanelMonitor.new(Panel.new(unit_levels(2), rules, after_rejection))
  var expected = PanelMonitor.new(Panel.new(unit_levels(2), in_a_row, after_rejection))
  rounds = List.filled_by(20, _ => List.filled_by(2, _ => scores[rng.below(scores.size)]))
  expect fed(edit found, rounds) == fed(edit expected, rounds)
}
