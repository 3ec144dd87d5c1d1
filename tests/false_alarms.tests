import math
import runrules { Chart, NoWait, Pattern, Probabilities, Rule, Zones, nelson }
import /src/helpers { is_close, rule, unit_chart }

// Readings are normal, and their mean has moved by `shift` standard deviations.
fn normal_wait(patterns: [Pattern], shift: F64 = 0.0, budget: Size = 100_000) -> F64 {
  chart = unit_chart(patterns.map(pattern => rule(pattern)))
  chart.false_alarm_wait(Probabilities.normal(chart.zones, shift, 1.0), budget)
}

const limit = Pattern.run(1, :either_side(3))
const two_of_three = Pattern.zone(2, 3, :same_side(2))
const four_of_five = Pattern.zone(4, 5, :same_side(1))
const eight_in_a_row = Pattern.run(8, :same_side(0))

// From Champ and Woodall, "Exact Results for Shewhart Control Charts With Supplementary Runs
// Rules" (1987), which gives two decimal places.
test "the waits are the published ones" {
  (patterns, in_control, shifted) = each(
    ([limit].list(), 370.40, 43.89),
    ([limit, two_of_three].list(), 225.44, 20.01),
    ([limit, four_of_five].list(), 166.05, 12.66),
    ([limit, eight_in_a_row].list(), 152.73, 14.58),
    ([limit, two_of_three, four_of_five, eight_in_a_row].list(), 91.75, 9.22),
  )

  expect normal_wait(patterns).is_near(in_control, 0.005)
  expect normal_wait(patterns, shift: 1.0).is_near(shifted, 0.005)
}

test "n in a row on the same side takes 2^n - 1 readings" {
  n = each(1, 2, 8, 60, 500)
  expect is_close(normal_wait([:run(n, :same_side(0))]), F64(2).powi(n) - 1.0)
}

// The wait for 2 hits within a window, if each reading is a hit with probability p.
fn wait_for_two(window: Size, p: F64) -> F64 {
  // The chance that the next hit comes within the window of the one before.
  in_time = -((-p).log1p() * F64(window - 1)).expm1()
  (1.0 + 1.0 / in_time) / p
}

test "2 of a long window takes as long as the formula says" {
  (window, p) = (each(2, 30, 500), each(1e-6, 0.01, 0.4))
  chart = unit_chart([rule(:zone(2, window, :above(3)))])
  given = Probabilities { below: [1.0 - p, 0.0, 0.0, 0.0], above: [0.0, 0.0, 0.0, p] }
  expect is_close(chart.false_alarm_wait(given), wait_for_two(window, p))
}

test "a chart with as many zones as a fine histogram has a wait" {
  (lines, p) = (100_000, 1e-6)
  zones = Zones.new(0.0, [], List.filled_by(lines, i => F64(i + 1)))
  chart = Chart.new(zones, [rule(:zone(2, 10, :above(lines)))])
  given = Probabilities { below: [0.0], above: List.filled(lines, (1.0 - p) / F64(lines)) + [p] }
  expect is_close(chart.false_alarm_wait(given), wait_for_two(10, p))
}

test "a budget of exactly the states that are needed is enough, and one less isn't" {
  (patterns, needed) =
    each(([limit].list(), 1), ([eight_in_a_row].list(), 15), ([limit, two_of_three].list(), 7))

  expect normal_wait(patterns, budget: needed) == normal_wait(patterns)
  expect normal_wait(patterns, budget: needed - 1) fails NoWait.over_budget(_)
}

fn choose(n: Int, k: Int) -> Int {
  if k == 0 { 1 } else { choose(n - 1, k - 1) * n / k }
}

test "k of the last n needs n choose k - 1 states, however unlikely they are" {
  window = each(1..=9)
  (count, p) = (each(1..=window), each(0.5, 1e-20))
  chart = Chart.new(Zones.new(0.0, [], []), [rule(:zone(count, window, :above(0)))])
  (given, needed) = (Probabilities { below: [1.0 - p], above: [p] }, choose(window, count - 1))
  expect chart.false_alarm_wait(given, needed) == chart.false_alarm_wait(given)
  expect chart.false_alarm_wait(given, needed - 1) fails NoWait.over_budget(_)
}

// It needs 167,960 states.
const ten_of_twenty = Pattern.zone(10, 20, :above(0))

test "a budget that's larger than the default is honored" {
  expect normal_wait([ten_of_twenty], budget: 200_000).to_fixed(6) == "23.615576"
}

test "the default budget is 100,000" {
  chart = unit_chart([rule(:zone(16, 20, :same_side(0)))])
  normal = Probabilities.normal(chart.zones, 0.0, 1.0)
  expect chart.false_alarm_wait(normal).to_fixed(4) == "356.3742"
  expect unit_chart([rule(ten_of_twenty)]).false_alarm_wait(normal) fails NoWait.over_budget(
    100_000
  )
}

test "a rule with a vast number of states stops at the budget" {
  vast = each(Pattern.zone(500, 1000, :above(0)), Pattern.run(Size.largest(), :above(0)))
  expect normal_wait([vast], budget: 1000) fails NoWait.over_budget(1000)
}

test "a trend rule is refused by name" {
  trend = Pattern.trend(6, :rising)
  expect not trend.is_about_zones() and limit.is_about_zones() and two_of_three.is_about_zones()
  expect normal_wait([limit, trend]) fails NoWait.has_trend_rule(name) and name == "{trend}"
}

// What a chart says in refusing a wait with a budget of 0.
fn refusal_of(rules: [Rule], given: Probabilities) -> Text {
  _ = unit_chart(rules).false_alarm_wait(given, 0) catch e { return "{e}" }
  panic("the wait was given")
}

test "a trend is refused first, then the probabilities, and then the budget" {
  halves = Probabilities { below: [0.5], above: [0.5] }
  expect refusal_of(nelson(:bridge), halves)
    == "the zones' probabilities don't say how often \"6 rising or falling\" fires"

  zone_rules = nelson(:bridge).filter(each => each.pattern.is_about_zones())
  expect refusal_of(zone_rules, halves)
    == "the zones need 4 probabilities below the center and 4 above it"
  expect refusal_of(zone_rules, Probabilities.normal(Zones.by_sigma(0.0, 1.0), 0.0, 1.0))
    == "the rules need more states than the state_budget, 0"
}

test "the wait is infinite only if no rule can fire" {
  inner = Probabilities { below: [0.5, 0.0, 0.0, 0.0], above: [0.25, 0.25, 0.0, 0.0] }
  expect unit_chart([rule(limit), rule(two_of_three)]).false_alarm_wait(inner) == F64.infinity()
  expect normal_wait([]) == F64.infinity()
  expect normal_wait([:run(200, :above(3))]) fails NoWait.too_long
}

test "a zone that's too rare for a float makes the wait too long, and not infinite" {
  chart = unit_chart([rule(limit)])
  normal = Probabilities.normal(chart.zones, 0.0, each(0.08, 0.07, 1e-300, 5e-324))
  expect chart.false_alarm_wait(normal) fails NoWait.too_long
  expect normal_wait([:run(1, :below(0))], shift: each(40.0, 1e300)) fails NoWait.too_long
}

test "a zone that's too rare for a float doesn't disturb the other rules' wait" {
  chart = unit_chart([rule(limit), rule(eight_in_a_row)])
  expect is_close(chart.false_alarm_wait(Probabilities.normal(chart.zones, 0.0, 0.07)), 255.0)
}

test "a normal reading is never exactly on the center" {
  expect normal_wait([:run(1, :within(0))]) == F64.infinity()
}

test "a zone that's far narrower than sigma has a finite wait" {
  (chart, sigma) = (unit_chart([rule(:run(1, :within(1)))]), each(1e9, 1e17, 1e200))
  wait = chart.false_alarm_wait(Probabilities.normal(chart.zones, 0.0, sigma))
  expect is_close(wait, sigma * (math.pi / 2.0).sqrt())
}
