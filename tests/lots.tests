// A level gets new zones when its lot changes. What that does to a trend is in trends.tests.

import runrules {
  AfterRejection, NoSuchLevel, OnMissing, Panel, PanelPattern, Pattern, Probabilities, Zones,
  westgard,
}
import ./laboratory { fed, open_new_lot, westgard_monitor }
import /src/helpers { cited_in, low_and_high, monitor_of, new_lot, panel_rule, two_high }

test "a change alters one level's zones, and nothing else in the panel" {
  (place, after_rejection) = (each(0, 1), each(AfterRejection.all))
  rules = [panel_rule(:each_level(two_high)), panel_rule(:spread(1))]
  var monitor = monitor_of(rules, after_rejection), levels = low_and_high()
  monitor.change_zones(place, new_lot())
  levels[place].zones = new_lot()
  expect monitor.panel == Panel.new(levels, rules, after_rejection) and monitor.next_position == 0
}

test "a new lot can come before the first round" {
  var monitor = westgard_monitor()
  open_new_lot(edit monitor)
  expect fed(edit monitor, [[110.0, 200.0], [117.0, 200.0], [100.0, 200.0]])
    == ["accept", "warn; 1: 1 low", "reject; 1: 2 low; 2: 2 low"]
}

test "positions carry on after a new lot" {
  var monitor = westgard_monitor()
  expect fed(edit monitor, [[100.0, 200.0], [107.0, 200.0]])
    == ["accept", "reject; 1: 1 low; 2: 1 low"]
  open_new_lot(edit monitor)
  expect monitor.next_position == 2
  expect fed(edit monitor, [[110.0, 200.0], [107.0, 200.0]]) == ["accept", "accept"]
}

test "any level can change, and the later of two changes stands" {
  var monitor = westgard_monitor()
  open_new_lot(edit monitor)
  monitor.change_zones(1, Zones.by_sigma(190.0, 4.0))
  monitor.change_zones(0, Zones.by_sigma(90.0, 1.0))
  expect fed(edit monitor, [[90.0, 190.0], [92.5, 190.0], [90.0, 203.0]])
    == ["accept", "warn; 1: 1 low", "reject; 1: 2 high; 2: 2 high"]
}

test "the monitor's panel shows the new lot, and gives its wait" {
  var monitor = monitor_of(westgard(:bridge)[1..2], :start_afresh)
  open_new_lot(edit monitor)
  (low, high) = (monitor.panel.levels[0], monitor.panel.levels[1])
  expect low.name == "low" and low.zones.center == 110.0

  (mean, sigma, expected) = each((110.0, 3.0, "185.4495"), (100.0, 2.0, "1.4445"))
  wait = monitor.panel.false_alarm_wait([
    Probabilities.normal(low.zones, mean, sigma),
    Probabilities.normal(high.zones, 200.0, 5.0),
  ])
  expect wait.to_fixed(4) == expected
}

// What's cited in the last round, if "low" gets the new lot just before it.
fn cited_by_new_lot(pattern: PanelPattern, rounds: [List<F64?>]) -> List<List<(Size, Size)>> {
  var monitor = monitor_of([panel_rule(pattern, each(OnMissing.all))])
  _ = monitor.add_all(rounds[..rounds.size - 1])
  monitor.change_zones(0, new_lot())
  cited_in(monitor.add(rounds[rounds.size - 1]))
}

test "an earlier reading isn't judged again by the new zones" {
  two_low = each(Pattern.run(2, :below(2)), Pattern.zone(2, 3, :same_side(2)))
  expect cited_by_new_lot(:each_level(two_low), [[100.0, 200.0], [103.0, 200.0]]).is_empty()
  expect cited_by_new_lot(:across_levels(two_low), [[100.0, 200.0], [103.0, 200.0]]).is_empty()
}

test "a run carries on through a change, on every level and across them" {
  rounds: List<List<F64?>> = [[105.0, 211.0], [117.0, 211.0]]
  expect cited_by_new_lot(:each_level(two_high), rounds) == [[(0, 0), (1, 0)], [(0, 1), (1, 1)]]
  expect cited_by_new_lot(:across_levels(:run(4, :same_side(2))), rounds)
    == [[(0, 0), (0, 1), (1, 0), (1, 1)]]
}

test "a new lot on one level costs the other none of its runs" {
  var monitor = westgard_monitor()
  expect fed(edit monitor, [[100.0, 211.0]]) == ["warn; 1: 0 high"]
  open_new_lot(edit monitor)
  expect fed(edit monitor, [[110.0, 211.0]]) == ["reject; 1: 1 high; 3: 0 high, 1 high"]
}

test "a new lot outlasts a fresh start, and serves the rules about one round" {
  var monitor = westgard_monitor()
  open_new_lot(edit monitor)
  expect fed(edit monitor, [[117.0, 211.0], [117.0, 189.0], [116.0, 189.0]]) == [
    "reject; 1: 0 low; 1: 0 high; 4: 0 low, 0 high",
    "reject; 1: 1 low; 1: 1 high; 5: 1 low, 1 high",
    "warn; 1: 2 high",
  ]
}

test "a dropped round takes neither a change nor the run before it away" {
  out = panel_rule(:each_level(:run(1, :above(3))), severity: :reject)
  var monitor = monitor_of([panel_rule(:each_level(two_high)), out], :drop)
  _ = monitor.add([105.0, 200.0])
  monitor.change_zones(0, new_lot())
  expect monitor.add([110.0, 220.0]).verdict == :reject
  expect cited_in(monitor.add([117.0, 200.0])) == [[(0, 0), (2, 0)]]
}

test "a refused change costs no run, and leaves the zones as they were" {
  var monitor = westgard_monitor()
  expect fed(edit monitor, [[105.0, 200.0]]) == ["warn; 1: 0 low"]
  expect monitor.change_zones(2, new_lot()) fails NoSuchLevel { level: 2 }

  short = Zones.new(110.0, [107.0, 104.0], [113.0, 116.0, 119.0])
  expect monitor.change_zones(0, short) fails :unusable_rule(
    1,
    "1 beyond 3 sigma",
    :no_such_line(0, "low"),
  )
  expect fed(edit monitor, [[105.0, 200.0]]) == ["reject; 1: 1 low; 3: 0 low, 1 low"]
}
