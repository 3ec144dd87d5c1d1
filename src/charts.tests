import random
import ./helpers { is_close, rule, unit_chart }
import ./wait_helpers {
  expect_to_settle_despite_rounding, expect_to_settle_early, some_longest_window,
  some_probabilities, some_rarity, some_zone_pattern,
}

test "a rule that would watch for nothing is refused, with its place in the table" {
  (pattern, flaw) = each(
    (Pattern.run(0, :above(0)), Flaw.no_readings),
    (Pattern.zone(0, 3, :above(0)), Flaw.no_readings),
    (Pattern.zone(3, 2, :above(0)), Flaw.count_exceeds_window),
    (Pattern.run(1, :same_side(4)), Flaw.no_such_line),
    (Pattern.zone(2, 3, :within(4)), Flaw.no_such_line),
    (Pattern.trend(1, :rising), Flaw.trend_too_short),
  )

  expect unit_chart([rule(:run(1, :above(3))), rule(pattern)]) fails InvalidRule {
    index: 1,
    flaw: found,
    ..,
  } and found == flaw
}

test "the smallest rules of each kind are accepted, and so is an empty table" {
  rules = [rule(:run(1, :below(3))), rule(:zone(1, 1, :within(0))), rule(:trend(2, :falling))]
  expect unit_chart(rules).rules == rules
  expect unit_chart([]).rules.is_empty()
}

expect "{InvalidRule { index: 0, name: "drift", flaw: :no_readings }}"
  == "the rule \"drift\" can't be used: its count is 0"

// The states of a random chart's chain, and how far back its rules reach. Returns none if the chain
// is large or has no alarm.
fn some_states(seed: u32) -> (List<markov.State>, Size)? {
  var rng = random.new(seed)
  longest = some_longest_window(edit rng)
  rules = List.filled_by(rng.between(1, 3), _ => rule(some_zone_pattern(edit rng, longest)))
  chart = unit_chart(rules)
  probabilities = some_probabilities(edit rng, some_rarity(edit rng))

  chain = chart.chain(probabilities, 300) catch NoWait.over_budget(_) { return none }
  if has_alarm(chain.rows) { (chain.states(), chart.reach(chain)) } else { none }
}

test "the wait settles in a twentieth of the steps that it's allowed" (seed: u32) {
  (states, reach) = some_states(seed) else return
  expect_to_settle_early([states], reach)
}

test "rounding never keeps the wait from settling" (seed: u32) {
  (states, reach) = some_states(seed) else return
  expect_to_settle_despite_rounding([states], reach)
}

test "a vast window that the chain never fills doesn't overflow the step limit" {
  chart = unit_chart([rule(:zone(1, Size.largest(), :above(0)))])
  expect is_close(chart.false_alarm_wait(Probabilities.normal(chart.zones, 0.0, 1.0)), 2.0)
}
