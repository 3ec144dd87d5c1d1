// Probabilities that were rounded before they were written down, in charts and in panels.

import random
import runrules {
  Chart, InvalidLevelProbabilities, InvalidProbabilities, Level, Panel, Pattern, Probabilities,
  Zones,
}
import /src/helpers { panel_rule, rule }

// The wait of a chart with one rule, or of the panel that has it as its one level.
fn wait_for(is_panel: Bool, zones: Zones, pattern: Pattern, given: Probabilities) -> F64 {
  if not is_panel {
    return Chart.new(zones, [rule(pattern)]).false_alarm_wait(given)
  }

  panel = Panel.new([Level { name: "only", zones }], [panel_rule(:each_level(pattern))], :keep)
  panel.false_alarm_wait([given]) catch InvalidLevelProbabilities(e) { fail e.reason }
}

fn wait_for_high(below: F64, on_center: F64, above: F64) -> F64 {
  given = Probabilities { below: [below], on_center, above: [above] }
  wait_for(each(false, true), Zones.new(0.0, [], []), :run(1, :above(0)), given)
}

test "a six-place table that adds up to 0.999999 has a wait" {
  given = Probabilities {
    below: [0.060598, 0.005977, 0.000229, 0.000003],
    above: [0.241730, 0.382925, 0.241730, 0.066807],
  }

  wait = wait_for(each(false, true), Zones.by_sigma(0.0, 1.0), :run(1, :either_side(3)), given)
  expect wait.to_fixed(4) == "14.9678"
}

test "a total may be a millionth off, on either side" {
  expect wait_for_high(0.333333, 0.333333, 0.333333).to_fixed(4) == "3.0000"
  expect wait_for_high(0.5, 0.0, 0.500001).to_fixed(6) == "1.999998"
}

test "a total that's two millionths off is refused" {
  expect wait_for_high(
    0.5,
    0.0,
    each(0.499998, 0.500002),
  ) fails InvalidProbabilities.total_is_not_one(_)
}

// Decimals with this many places, which add up to exactly `total` units of the last place.
fn some_decimals(edit rng: random.Rng, count: Size, places: Size, total: Int) -> List<F64> {
  cuts = [0] + List.filled_by(count - 1, _ => rng.between(0, total)).sorted() + [total]
  List.filled_by(count, i => F64.from_decimal(cuts[i + 1] - cuts[i], -places))
}

test "it's the total as written that decides, however many numbers and places there are" (
  seed: u32,
) {
  var rng = random.new(seed)
  (lines, places) = (rng.below([2, 5, 300][rng.below(3)]), rng.between(6, 15))
  (one, millionth) = (Int(10).pow(places), Int(10).pow(places - 6))
  billionth = millionth / 1000
  off = each(rng.between(0, millionth), millionth, millionth + billionth + 1)
  p = some_decimals(edit rng, lines + 3, places, one + each(-off, off))

  zones = Zones.new(0.0, [], List.filled_by(lines, i => F64(i + 1)))
  given = Probabilities { below: [p[0]], on_center: p[1], above: p[2..] }
  _ = wait_for(each(false, true), zones, :run(1, :above(0)), given) catch e {
    expect off > millionth and e is InvalidProbabilities(:total_is_not_one(_))
    return
  }

  expect off <= millionth
}
