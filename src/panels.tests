import random
import ./helpers { low_and_high, panel_rule }
import ./wait_helpers {
  expect_to_settle_despite_rounding, expect_to_settle_early, some_longest_window,
  some_probabilities, some_rarity, some_zone_pattern,
}

fn panel_of(levels: [Level], patterns: [PanelPattern]) -> Panel {
  Panel.new(levels, patterns.map(pattern => panel_rule(pattern)), :keep)
}

// The flaw of a rule that comes between a usable one and one that's unusable.
fn flaw_of(pattern: PanelPattern, levels: [Level]) -> PanelFlaw {
  patterns: List<PanelPattern> = [
    :each_level(:run(1, :above(0))),
    pattern,
    :each_level(:run(0, :above(0))),
  ]
  _ = panel_of(levels, patterns) catch :unusable_rule(index, name, flaw) {
    expect index == 1 and name == "{pattern}"
    return flaw
  }

  panic("the panel was accepted")
}

fn in_each_scope(pattern: Pattern) -> List<PanelPattern> {
  [:each_level(pattern), :across_levels(pattern), :this_round(pattern)]
}

test "a panel with no levels is refused, whatever its rules" {
  expect panel_of([], []) fails :no_levels
  expect panel_of([], [:across_levels(:trend(6, :rising))]) fails :no_levels
}

test "a rule that any chart would refuse is refused in every scope" {
  (pattern, flaw) = each(
    (Pattern.run(0, :above(0)), Flaw.no_readings),
    (Pattern.zone(3, 2, :above(9)), Flaw.count_exceeds_window),
    (Pattern.trend(1, :rising), Flaw.trend_too_short),
  )

  expect flaw_of(in_each_scope(pattern)[each(0..3)], low_and_high()) == :bad_count(flaw)
}

test "a refusal gives the first level that lacks the line" {
  short = Zones.new(0.0, [-1.0], [1.0, 2.0])
  levels = low_and_high() + [Level { name: "a", zones: short }, Level { name: "b", zones: short }]
  scope = each(0..3)
  expect flaw_of(in_each_scope(:run(1, :same_side(2)))[scope], levels) == :no_such_line(2, "a")
  expect flaw_of(in_each_scope(:run(1, :above(4)))[scope], levels) == :no_such_line(0, "low")
  expect panel_of(levels, in_each_scope(:run(1, :above(2)))).rules.size == 3
}

test "a trend has to be for each level, even if there's only one" {
  (levels, trends) = (low_and_high()[..each(1, 2)].list(), in_each_scope(:trend(2, :rising)))
  expect panel_of(levels, trends[..1]).rules.size == 1
  expect flaw_of(trends[each(1, 2)], levels) == :trend_not_for_each_level
}

test "a rule for this round can't count more readings than there are levels" {
  pattern = each(Pattern.run(3, :above(0)), Pattern.zone(3, 5, :above(0)))
  expect flaw_of(:this_round(pattern), low_and_high()) == :count_exceeds_levels
  expect panel_of(low_and_high(), [
    :across_levels(pattern),
    :this_round(:zone(2, 5, :above(0))),
  ]).rules.size == 2
}

test "a spread needs two levels, and its line on each side of every level" {
  expect flaw_of(:spread(each(0, 9)), low_and_high()[..1]) == :spread_with_one_level
  zones = each(Zones.new(0.0, [-1.0], [1.0, 2.0]), Zones.new(0.0, [-1.0, -2.0], [1.0]))
  levels = low_and_high() + [Level { name: "short", zones }]
  expect flaw_of(:spread(2), levels) == :no_such_line(2, "short")
  expect panel_of(levels, [:spread(1)]).rules.size == 1
}

test "levels may share a name, and a panel may have no rules" {
  expect panel_of(low_and_high() + low_and_high(), []).levels.size == 4
}

expect "{InvalidPanel.unusable_rule(1, "far", :no_such_line(1, "high"))}"
  == "the rule \"far\" can't be used: the level \"high\" doesn't have the line that it names"

test "the wait settles in a twentieth of the steps that it's allowed, whatever the rounding" (
  seed: u32,
) {
  var rng = random.new(seed)
  levels = List.filled([2, 3, 7][rng.below(3)], low_and_high()[0])
  panel = panel_of(levels, List.filled_by(rng.between(1, 3), _ => {
    pattern = some_zone_pattern(edit rng, some_longest_window(edit rng))
    fits_a_round = pattern is :zone(count, _, _) and count <= levels.size
    in_each_scope(pattern)[rng.below(if fits_a_round { 3 } else { 2 })]
  }))

  rarity = some_rarity(edit rng)
  given = levels.map(_ => some_probabilities(edit rng, rarity))

  chain = panel.chain(given, 300) catch NoWait.over_budget(_) { return }
  if not chain.has_alarm() { return }
  expect_to_settle_early(chain.stages(), panel.reach(chain))
  expect_to_settle_despite_rounding(chain.stages(), panel.reach(chain))
}
