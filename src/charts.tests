import ./helpers { rule, unit_chart }

test "a rule that would watch for nothing is refused, with its place in the table" {
  (pattern, flaw) = each(
    (Pattern.run(0, :above(0)), Flaw.no_readings),
    (Pattern.zone(0, 3, :above(0)), Flaw.no_readings),
    (Pattern.zone(3, 2, :above(0)), Flaw.count_exceeds_window),
    (Pattern.run(1, :same_side(4)), Flaw.no_such_line),
    (Pattern.zone(2, 3, :within(4)), Flaw.no_such_line),
    (Pattern.trend(1, :rising), Flaw.trend_too_short),
  )

  expect unit_chart([rule(:run(1, :above(3))), rule(pattern)]) fails InvalidRule {
    index: 1,
    flaw: found,
    ..,
  } and found == flaw
}

test "the smallest rules of each kind are accepted, and so is an empty table" {
  rules = [rule(:run(1, :below(3))), rule(:zone(1, 1, :within(0))), rule(:trend(2, :falling))]
  expect unit_chart(rules).rules == rules
  expect unit_chart([]).rules.is_empty()
}

expect "{InvalidRule { index: 0, name: "drift", flaw: :no_readings }}"
  == "the rule \"drift\" can't be used: its count is 0"
