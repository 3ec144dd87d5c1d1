import ./helpers { rule, unit_chart }
import ./patterns { Pattern }

fn outcomes(rules: [Rule], values: [F64?]) -> List<Outcome> {
  var monitor = Monitor.new(unit_chart(rules))
  values.map(value => monitor.add(value))
}

fn verdicts(rules: [Rule], values: [F64?]) -> List<Verdict> {
  outcomes(rules, values).map(outcome => outcome.verdict)
}

test "an outcome has the rule that fired and the readings responsible" {
  two_of_three = rule(:zone(2, 3, :same_side(2)))
  readings: List<Reading> = [
    Reading { position: 0, value: 2.5 },
    Reading { position: 3, value: 2.1 },
  ]
  expect outcomes([two_of_three], [2.5, none, 0.0, 2.1])[3] == Outcome {
    position: 3,
    value: 2.1,
    verdict: :warn,
    firings: [Firing { rule: two_of_three, readings }],
  }
}

test "the most severe firing sets the verdict, wherever its rule is in the table" {
  var rules: List<Rule> = [rule(:run(1, :above(2))), rule(:run(1, :above(3)), severity: :reject)]
  if each(false, true) { rules.reverse() }
  expect verdicts(rules, [1.5, 2.5, 3.5, 0.0]) == [:accept, :warn, :reject, :accept]
  expect outcomes(rules, [3.5])[0].firings.map(firing => firing.rule) == rules
}

test "rules that share a name, or are just the same, each fire in the table's order" {
  one = Rule { ..rule(:run(1, :above(2))), name: "far" }
  two = Rule { ..rule(:run(2, :above(1)), severity: :reject), name: "far" }
  found = outcomes([one, two, one], [1.5, 2.5])
  expect found.map(outcome => outcome.verdict) == [:accept, :reject]
  expect found[1].firings.map(firing => firing.rule) == [one, two, one]
  expect found[1].firings.map(f => f.readings.map(r => r.position)) == [[1], [0, 1], [1]]
}

test "a gap breaks or bridges each kind of pattern as its own rule declares" {
  pattern =
    each(Pattern.run(2, :above(0)), Pattern.zone(2, 5, :above(0)), Pattern.trend(2, :rising))
  rules = [rule(pattern, :bridge, :warn), rule(pattern, :break_run, :reject)]
  expect verdicts(rules, [1.0, none, none, 2.0, 3.0]) == [:accept, :accept, :accept, :warn, :reject]
}

test "a missing reading is accepted, even while a rule keeps firing" {
  expect outcomes([rule(:run(1, :above(0)), each(OnMissing.all))], [1.0, none])[1]
    == Outcome { position: 1, value: none, verdict: :accept, firings: [] }
}

test "missing readings are accepted, however many come in a row" {
  rules = [rule(:run(1, :within(3)), each(OnMissing.all))]
  expect verdicts(rules, List.filled_by(1000, _ => none)) == List.filled(1000, Verdict.accept)
}

test "an infinite reading is beyond every boundary" {
  expect verdicts([rule(:run(1, :below(3)))], [-F64.infinity(), F64.infinity()]) == [:warn, :accept]
}

test "a NaN is refused, and neither takes a position nor breaks a run" {
  var monitor = Monitor.new(unit_chart([rule(:run(2, :above(0)), :break_run)]))
  _ = monitor.add(1.0)
  expect monitor.add(F64.nan()) fails NotANumber { position: 1 }
  expect monitor.add(1.0) is Outcome { position: 1, verdict: :warn, .. }
}

test "a long stream needs no more memory than two of the longest windows" {
  var monitor = Monitor.new(unit_chart([rule(:run(2, :below(0))), rule(:trend(7, :rising))]))
  for i in 0..1000 {
    expect monitor.add(F64(i)).verdict == if i < 6 { :accept } else { :warn }
    expect monitor.recent.size <= 14
  }
}

test "a window may be far longer than the readings" {
  expect verdicts([rule(:zone(2, Size.largest(), :above(0)))], [1.0, 0.0, 1.0])
    == [:accept, :accept, :warn]
}

test "a run carries on from one batch to the next" {
  var monitor = Monitor.new(unit_chart([rule(:run(3, :above(0)))]))
  expect monitor.add_all([1.0, 1.0]).all(outcome => outcome.verdict is :accept)
  expect monitor.add_all([]).is_empty()
  expect monitor.add_all([1.0, 0.0]).map(outcome => outcome.verdict) == [:warn, :accept]
}

test "a batch with a NaN changes nothing" {
  var monitor = Monitor.new(unit_chart([rule(:run(2, :above(0)), :break_run)]))
  _ = monitor.add(1.0)
  expect monitor.add_all([-1.0, none, F64.nan()]) fails NotANumber { position: 3 }
  expect monitor.add(1.0) is Outcome { position: 1, verdict: :warn, .. }
}
