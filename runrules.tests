// The verdict on the last value and the rules that it set off, after checking that none fired
// sooner. The values' mirror image has to get the same outcomes.
fn first_alarm(rules: [Rule], values: [F64]) -> (Verdict, List<Text>) {
  var monitor = Monitor.new(Chart.new(Zones.by_sigma(0.0, 1.0), rules))
  outcomes = monitor.add_all(values.map(value => some(value)))
  expect outcomes[..values.size - 1].all(outcome => outcome.verdict is :accept)

  var mirror = Monitor.new(monitor.chart)
  for at, outcome in mirror.add_all(values.map(value => some(-value))) {
    expect outcome.firings.map(f => f.rule) == outcomes[at].firings.map(f => f.rule)
  }

  last = outcomes[values.size - 1]
  (last.verdict, last.firings.map(firing => firing.rule.name))
}

fn cycle(size: Size, values: [F64]) -> List<F64> {
  List.filled_by(size, i => values[i % values.size])
}

test "each of the Western Electric rules fires on its own example" {
  rules = western_electric(:bridge)
  expect first_alarm(rules, [3.0, -3.1]) == (:reject, ["1 beyond 3 sigma"])
  expect first_alarm(rules, [2.1, 0.0, 2.1]) == (:warn, ["2 of 3 beyond 2 sigma"])
  expect first_alarm(rules, [1.1, 1.1, 0.0, 1.1, 1.1]) == (:warn, ["4 of 5 beyond 1 sigma"])
  expect first_alarm(rules, cycle(8, [-0.1])) == (:warn, ["8 on one side"])
}

test "each of Nelson's rules fires on its own example" {
  rules = nelson(:bridge)
  expect first_alarm(rules, [3.0, -3.1]) == (:reject, ["1 beyond 3 sigma"])
  expect first_alarm(rules, cycle(9, [0.1])) == (:warn, ["9 on one side"])
  expect first_alarm(rules, [0.3, 0.2, 0.1, 0.0, -0.1, -0.2]) == (:warn, ["6 rising or falling"])
  expect first_alarm(rules, cycle(14, [0.1, -0.1])) == (:warn, ["14 alternating"])
  expect first_alarm(rules, [2.1, 0.0, 2.1]) == (:warn, ["2 of 3 beyond 2 sigma"])
  expect first_alarm(rules, [1.1, 1.1, 0.0, 1.1, 1.1]) == (:warn, ["4 of 5 beyond 1 sigma"])
  expect first_alarm(rules, cycle(15, [1.0, 1.0, -1.0])) == (:warn, ["15 within 1 sigma"])
  expect first_alarm(rules, cycle(8, [1.1, -1.1])) == (:warn, ["8 beyond 1 sigma"])
}

test "Nelson's eighth rule fires even if all 8 are on one side" {
  expect first_alarm(nelson(:bridge)[7..], cycle(8, [1.1])) == (:warn, ["8 beyond 1 sigma"])
}

test "neither table fires on readings that are too far apart, or on both sides" {
  rules = each(western_electric(:bridge), nelson(:bridge))
  expect first_alarm(rules, [2.1, 0.0, 0.0, 2.1]).0 == :accept
  expect first_alarm(rules, [1.1, 1.1, 0.0, 0.0, 1.1, 1.1]).0 == :accept
  expect first_alarm(rules, [2.1, -2.1, 1.1, -1.1]).0 == :accept
  expect first_alarm(rules, cycle(12, [0.1, -0.1])).0 == :accept
}

test "every rule of a table treats gaps as its caller declares" {
  on_missing = each(OnMissing.all)
  rules = western_electric(on_missing) + nelson(on_missing)
  expect rules.all(rule => rule.on_missing == on_missing)
}

test "both tables are refused if a side lacks its third boundary" {
  zones = each(
    Zones.new(100.0, [98.0, 96.0], [102.0, 104.0, 106.0]),
    Zones.new(100.0, [98.0, 96.0, 94.0], [102.0, 104.0]),
  )

  expect Chart.new(zones, each(western_electric(:bridge), nelson(:bridge))) fails InvalidRule {
    index: 0,
    name: "1 beyond 3 sigma",
    flaw: :no_such_line,
  }
}
