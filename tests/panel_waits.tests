import random
import runrules {
  AfterRejection, Chart, InvalidLevelProbabilities, InvalidProbabilities, Level, NoWait, Panel,
  PanelPattern, PanelRule, Probabilities, WrongLevelCount, Zones, westgard,
}
import ./laboratory { low_mid_and_high }
import /src/helpers { is_close, low_and_high, panel_rule }

// The readings of "low" and "high" are normal, with these means.
fn normal(low: F64 = 100.0, high: F64 = 200.0) -> List<Probabilities> {
  levels = low_and_high()
  [
    Probabilities.normal(levels[0].zones, low, 2.0),
    Probabilities.normal(levels[1].zones, high, 5.0),
  ]
}

// Westgard's rules from the second up to and including this one.
fn rejecting(last: Size, after_rejection: AfterRejection = :start_afresh) -> Panel {
  Panel.new(low_and_high(), westgard(:bridge)[1..last], after_rejection)
}

// Every level's readings are above the center with probability p, and otherwise below it.
fn wait_for(pattern: PanelPattern, levels: Size, p: F64, budget: Size = 100_000) -> F64 {
  level = Level { name: "", zones: Zones.new(0.0, [], []) }
  panel = Panel.new(List.filled(levels, level), [panel_rule(pattern)], :keep)
  panel.false_alarm_wait(
    List.filled(levels, Probabilities { below: [1.0 - p], above: [p] }),
    budget,
  )
}

test "Westgard's rules have their known waits, whatever follows a rejection" {
  (last, expected) = each((2, "185.4495"), (5, "112.8701"), (9, "64.0606"))
  expect rejecting(last, each(AfterRejection.all)).false_alarm_wait(normal()).to_fixed(4)
    == expected
}

// The wait for "low", "mid" and "high", with normal readings at each one's own center and sigma.
fn wait_of_three(rules: [PanelRule], budget: Size = 100_000) -> F64 {
  levels = low_mid_and_high()
  var given = normal()
  given.insert(1, Probabilities.normal(levels[1].zones, 150.0, 3.0))
  Panel.new(levels, rules, :keep).false_alarm_wait(given, budget)
}

test "with three levels, Westgard's rules 2 to 5 have their known wait" {
  expect wait_of_three(westgard(:bridge)[1..5]).to_fixed(4) == "63.9438"
}

test "a spread over three levels needs a budget of 3" {
  expect wait_of_three(westgard(:bridge)[4..5], 3).to_fixed(4) == "329.5151"
  expect wait_of_three(westgard(:bridge)[4..5], 2) fails NoWait.over_budget(2)
}

test "a shift of one sigma is noticed in about six rounds" {
  expect rejecting(9).false_alarm_wait(normal(102.0, 205.0)).to_fixed(4) == "5.8915"
}

test "Westgard's rules don't fit in a budget of 10" {
  expect rejecting(9).false_alarm_wait(normal(), 10) fails NoWait.over_budget(10)
}

test "a budget of exactly the states that some level needs is enough, and one less isn't" {
  (pattern, needed) = each(
    (PanelPattern.each_level(:run(1, :above(0))), 1),
    (PanelPattern.each_level(:run(4, :above(0))), 4 * 4 * 4),
    (PanelPattern.across_levels(:run(8, :same_side(0))), 15),
    (PanelPattern.this_round(:run(2, :above(0))), 2),
    (PanelPattern.spread(0), 2),
  )

  expect wait_for(pattern, 3, 0.5, needed) == wait_for(pattern, 3, 0.5)
  expect wait_for(pattern, 3, 0.5, needed - 1) fails NoWait.over_budget(_)
}

test "the default budget is 100,000, and a larger one is honored" {
  ten_of_twenty = PanelPattern.across_levels(:zone(10, 20, :above(0)))  // It needs 167,960 states.
  level = Level { name: "", zones: Zones.new(0.0, [], []) }
  panel = Panel.new([level], [panel_rule(ten_of_twenty)], :keep)
  fair = Probabilities { below: [0.5], above: [0.5] }
  expect panel.false_alarm_wait([fair]) fails NoWait.over_budget(100_000)
  expect panel.false_alarm_wait([fair], 200_000).to_fixed(6) == "23.615576"
}

test "a rule with a vast number of states stops at the budget, even within one round" {
  vast = each(
    PanelPattern.each_level(:run(2, :above(0))),
    PanelPattern.across_levels(:run(Size.largest(), :above(0))),
    PanelPattern.this_round(:zone(20, 40, :above(0))),
  )

  expect wait_for(vast, 60, 0.5, 1000) fails NoWait.over_budget(1000)
}

test "many levels have the waits that the formulas give" {
  (levels, p) = (each(2, 60), each(1e-12, 0.01, 0.5))
  any_high = -((-p).log1p() * F64(levels)).expm1()
  expect is_close(wait_for(:each_level(:run(1, :above(0))), levels, p), 1.0 / any_high)
  expect is_close(wait_for(:spread(0), levels, p), 1.0 / (any_high - p.powi(levels)))
}

test "a count of a whole round needs a state for each count, and not for each order" {
  // Most of an odd number of fair tosses are heads half the time.
  expect is_close(wait_for(:this_round(:zone(31, 61, :above(0))), 61, 0.5, budget: 31), 2.0)
}

test "an alarm that's certain comes in the very round that has its reading" {
  levels = each(1..=4)
  expect wait_for(:across_levels(:run(7, :above(0))), levels, 1.0) == F64(Int(7).ceil_div(levels))
  expect wait_for(:each_level(:run(7, :above(0))), levels, 1.0) == 7.0
  expect wait_for(:this_round(:run(1, :above(0))), levels, 1.0) == 1.0
}

test "the wait is infinite only if no rule can fire" {
  expect wait_for(:spread(0), 2, 1.0) == F64.infinity()
  expect rejecting(1).false_alarm_wait(normal()) == F64.infinity()
  expect wait_for(:this_round(:run(2, :above(0))), 2, 1e-200) fails NoWait.too_long
  expect is_close(wait_for(:this_round(:run(2, :above(0))), 2, 1e-140), 1e280)
}

test "a trend rule is refused by name" {
  trend = panel_rule(:each_level(:trend(6, :rising)))
  rules = westgard(:bridge) + [trend]
  expect rules.filter(rule => rule.pattern.is_about_zones()) == westgard(:bridge)
  expect Panel.new(low_and_high(), rules, :keep)
      .false_alarm_wait(normal()) fails NoWait.has_trend_rule(name)
    and name == trend.name
}

test "each level needs probabilities of its own, which fit its zones" {
  (panel, fair) = (rejecting(2), normal())
  expect panel.false_alarm_wait((fair + fair)[..each(0, 1, 3)]) fails WrongLevelCount {
    expected: 2,
  }

  expect panel.false_alarm_wait([
    fair[0],
    Probabilities { below: [0.5], above: [0.5] },
  ]) fails InvalidLevelProbabilities {
    level: 1,
    level_name: "high",
    reason: :wrong_zone_count(4, 4),
  }
}

expect "{WrongLevelCount { expected: 2 }}"
  == "the panel needs 2 sets of probabilities, one for each level"

// What Westgard's table says in refusing these probabilities.
fn refusal_of(given: [Probabilities]) -> Text {
  _ = Panel.new(low_and_high(), westgard(:bridge), :keep).false_alarm_wait(given) catch e {
    return "{e}"
  }

  panic("the probabilities were accepted")
}

test "a refusal of probabilities says whose they are, and why" {
  side: List<F64> = [0.3, 0.1, 0.05, 0.05]
  good = Probabilities { below: side, above: side }
  mistyped = Probabilities { below: side, above: [0.3, 0.1, 0.05, 0.06] }
  halves = Probabilities { below: [0.5], above: [0.5] }
  (low, high) = ("the level \"low\", at place 0,", "the level \"high\", at place 1,")
  wrong_total = "the zones' probabilities add up to 1.01, and not to 1"
  wrong_count = "the zones need 4 probabilities below the center and 4 above it"

  expect refusal_of([good, mistyped]) == "{high} has unusable probabilities: {wrong_total}"
  expect refusal_of([good, halves]) == "{high} has unusable probabilities: {wrong_count}"
  expect refusal_of([halves, halves]) == "{low} has unusable probabilities: {wrong_count}"
}

test "a panel refuses the first level that a chart would, for the chart's reason" (seed: u32) {
  var rng = random.new(seed)
  levels = List.filled_by(rng.between(1, 5), _ => Level {
    name: "lot {rng.below(3)}",
    zones: Zones.new(0.0, [], [1.0][..rng.below(2)]),
  })

  // Each level may have the wrong number of zones, a negative number or the wrong total.
  given = levels.map(level => Probabilities {
    below: List.filled(if rng.chance(0.15) { 2 } else { 1 }, 0.5),
    above: [[-0.5, 0.6, 0.5][min(rng.below(7), 2)]] + level.zones.above.map(_ => 0.0),
  })

  panel = Panel.new(levels, [], :keep)
  for place, level in levels {
    _ = Chart.new(level.zones, [])
        .false_alarm_wait(given[place]) catch InvalidProbabilities(reason) {
      expect panel.false_alarm_wait(given) fails InvalidLevelProbabilities(found)
        and found == InvalidLevelProbabilities { level: place, level_name: level.name, reason }
      return
    }
  }

  expect panel.false_alarm_wait(given) == F64.infinity()
}

test "a trend is refused first, then the number of sets, a level's own set, and the budget" {
  trend = panel_rule(:each_level(:trend(3, :rising)), severity: :reject)
  side: List<F64> = [0.3, 0.1, 0.05, 0.05]
  good = Probabilities { below: side, above: side }
  halves = Probabilities { below: [0.5], above: [0.5] }

  with_trend = Panel.new(low_and_high(), westgard(:bridge) + [trend], :keep)
  expect with_trend.false_alarm_wait([good], 0) fails NoWait.has_trend_rule(name)
    and name == trend.name

  panel = Panel.new(low_and_high(), westgard(:bridge), :keep)
  expect panel.false_alarm_wait([good], 0) fails WrongLevelCount { expected: 2 }
  expect panel.false_alarm_wait([good, halves], 0) fails InvalidLevelProbabilities {
    level: 1,
    level_name: "high",
    reason: :wrong_zone_count(4, 4),
  }

  expect panel.false_alarm_wait([good, good], 0) fails NoWait.over_budget(0)
}
