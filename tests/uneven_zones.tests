// Charts whose zones have more boundaries on one side than on the other.

import random
import runrules { Chart, InvalidRule, Monitor, Pattern, Probabilities, Region, Zones }
import /src/helpers { rule, some_region }

fn two_below_three_above() -> Zones { Zones.new(100.0, [98.0, 96.0], [102.0, 104.0, 106.0]) }
fn upper_limits_only() -> Zones { Zones.new(100.0, [], [102.0, 104.0, 106.0]) }

test "a rule about both sides is refused if only one of them has its line" {
  second = rule(each(Pattern.run(3, :within(3)), Pattern.zone(2, 3, :same_side(3))))
  expect Chart.new(two_below_three_above(), [rule(:run(1, :above(3))), second]) fails InvalidRule {
    index: 1,
    name,
    flaw: :no_such_line,
  } and name == second.name
}

test "a rule about one side only needs its line there" {
  rules = [rule(:run(1, :above(3)), severity: :reject), rule(:zone(2, 3, :same_side(2)))]
  var monitor = Monitor.new(Chart.new(two_below_three_above(), rules))
  outcomes = monitor.add_all([95.0, 100.0, 95.0, 107.0])
  expect outcomes.map(outcome => outcome.verdict) == [:accept, :accept, :warn, :reject]

  cited = outcomes.map(outcome => outcome.firings.flat_map(f => f.readings.map(r => r.position)))
  expect cited == [[], [], [0, 2], [3]]
}

test "a side with no boundaries has just the center for a line" {
  centered = rule(:run(2, :same_side(0)))
  expect Chart.new(upper_limits_only(), [centered]).rules == [centered]
  expect Chart.new(upper_limits_only(), [rule(:run(1, :either_side(1)))]) fails InvalidRule {
    index: 0,
    flaw: :no_such_line,
    ..,
  }
}

test "a chart with only an upper limit has a wait" {
  chart = Chart.new(upper_limits_only(), [rule(:run(1, :above(3)))])
  wait = chart.false_alarm_wait(Probabilities.normal(chart.zones, 100.0, 2.0))
  expect wait.to_fixed(4) == "740.7967"
}

fn is_on_its_sides(region: Region, zones: Zones) -> Bool {
  (line, sides) = match region {
    :above(n) => (n, [zones.above].list())
    :below(n) => (n, [zones.below].list())
    :same_side(n) | :either_side(n) | :within(n) => (n, [zones.above, zones.below].list())
  }

  sides.all(boundaries => line <= boundaries.size)
}

test "a refusal names the first rule that lacks its line on a side that it looks at" (seed: u32) {
  var rng = random.new(seed)
  zones = Zones.new(0.0, [-1.0, -2.0, -3.0][..rng.below(4)], [1.0, 2.0, 3.0][..rng.below(4)])
  regions = List.filled_by(rng.between(1, 4), _ => some_region(edit rng, rng.below(4)))
  rules =
    regions.map(region => rule(if rng.chance(0.5) { :run(2, region) } else { :zone(2, 3, region) }))

  if regions.find_where(region => not is_on_its_sides(region, zones)) is some(first) {
    expect Chart.new(zones, rules) fails InvalidRule { index, name, flaw: :no_such_line }
      and index == first
      and name == rules[first].name
  } else {
    expect Chart.new(zones, rules).rules == rules
  }
}
