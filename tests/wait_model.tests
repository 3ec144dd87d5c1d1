// Compares the wait for a false alarm with a slow model. The model has a state for each history of
// recent values, asks a real monitor which of them fire, and solves the equations directly.

import random
import runrules {
  AfterRejection, Chart, Level, Monitor, NoWait, OnMissing, Panel, PanelMonitor, PanelPattern,
  Pattern, Probabilities, Region, Rule, Severity, Zones,
}
import /src/helpers { is_close, panel_rule, rule, some_region }
import /src/wait_helpers { as_probabilities, scaled, scaled_with_one_likely, some_chances }

const longest_window = 4

// One value from each zone, lowest first.
const zone_values = [-1.5, -0.5, 0.0, 0.5, 1.5]

fn ends_in_alarm(chart: Chart, history: [F64]) -> Bool {
  var monitor = Monitor.new(chart)
  outcomes = monitor.add_all(history.map(value => some(value)))
  outcomes[history.size - 1].verdict is not :accept
}

// Readings have the given values, each with the chance at the same index.
fn model_wait(chart: Chart, values: [F64], chances: [F64], window: Size) -> F64 {
  solved_wait(chances, window, history => ends_in_alarm(chart, history.map(each => values[each])))
}

// A history gives each reading, or each round, as the index of its chance.
fn solved_wait(chances: [F64], window: Size, is_alarm: fn([Int]) -> Bool) -> F64 {
  // Each row holds the terms of one equation: wait - the expected wait after a reading = 1.
  var histories: List<List<Int>> = [[]], rows = List<List<(Int, F64)>>(), can_fire = false
  while rows.size < histories.size {
    var terms: List<(Int, F64)> = [(rows.size, 1.0)]
    for zone, chance in chances {
      if chance == 0.0 { continue }
      longer = histories[rows.size] + [zone]
      if is_alarm(longer) {
        can_fire = true
        continue
      }

      kept = copy longer.last_items(window - 1)
      histories.push_unique(kept)
      terms.push((histories.find(kept) else panic("it was just added"), -chance))
    }

    rows.push(terms)
  }

  if can_fire { first_unknown(rows) } else { F64.infinity() }
}

// Gaussian elimination, from the last unknown to the first.
fn first_unknown(rows: [List<(Int, F64)>]) -> F64 {
  var matrix = List.filled(rows.size, List.filled(rows.size, 0.0))
  var right = List.filled(rows.size, 1.0)
  for i, terms in rows {
    for (j, factor) in terms { matrix[i][j] += factor }
  }

  for last in reverse 1..rows.size {
    for i in 0..last {
      factor = matrix[i][last] / matrix[last][last]
      if factor == 0.0 { continue }
      for j in 0..last { matrix[i][j] -= factor * matrix[last][j] }
      right[i] -= factor * right[last]
    }
  }

  right[0] / matrix[0][0]
}

fn some_zone_rule(edit rng: random.Rng) -> Rule {
  (line, window) = (rng.below(2), rng.between(2, longest_window))
  region = some_region(edit rng, line)
  rule(
    if rng.chance(0.3) {
      :run(window, region)
    } else {
      :zone(rng.between(2, window), window, region)
    }
  )
}

test "the wait is that of the rules as a monitor applies them" (seed: u32) {
  var rng = random.new(seed)
  rules = List.filled_by(rng.between(1, 4), _ => some_zone_rule(edit rng))
  chart = Chart.new(Zones.new(0.0, [-1.0], [1.0]), rules)

  // Some zones can't occur, which makes for periodic chains and rules that never fire.
  weights = List.filled_by(zone_values.size, _ => F64(rng.below(3)))
  p = scaled_with_one_likely(edit rng, weights)

  found = chart.false_alarm_wait(as_probabilities(p, 2))
  expected = model_wait(chart, zone_values, p, longest_window)
  expect found == expected or is_close(found, expected)
}

// The model needs a state for every history, so the longer the windows, the fewer zones occur.
test "it is with long windows and lopsided zones too" (seed: u32) {
  var rng = random.new(seed)
  (zones_in_use, longest) = [(2, 8), (3, 5), (10, 3)][rng.below(3)]
  rules = List.filled_by(rng.between(1, 3), _ => {
    (window, drawn) = (rng.between(1, longest), some_region(edit rng, rng.below(4)))

    // The side above has one more line.
    region = if drawn is :above(_) { Region.above(rng.below(5)) } else { drawn }
    pattern: Pattern = if rng.chance(0.3) {
      :run(window, region)
    } else {
      :zone(rng.between(1, window), window, region)
    }

    rule(pattern, OnMissing.all[rng.below(2)], Severity.all[rng.below(2)])
  })

  chart = Chart.new(Zones.new(10.0, [8.0, 5.0, 1.0], [11.0, 13.0, 17.0, 22.0]), rules)
  values = [0.0, 3.0, 7.0, 9.0, 10.0, 10.5, 12.0, 15.0, 20.0, 25.0]
  p = some_chances(edit rng, values.size, zones_in_use)

  found = chart.false_alarm_wait(as_probabilities(p, 4))
  expected = model_wait(chart, values, p, longest)
  expect found == expected or is_close(found, expected)
}

// The model loses its precision on rare alarms, so these are checked by a law instead. The test
// also shows that the search for the wait ends, however lopsided the probabilities are.
test "one more rule never makes the wait longer, even with very rare zones" (seed: u32) {
  var rng = random.new(seed)
  rules = List.filled_by(rng.between(2, 4), _ => some_zone_rule(edit rng))
  exponents = [0, 0, -1, -8, -17, -80, -160, -320]
  weights = List.filled_by(zone_values.size, _ => F64.from_decimal(1, exponents[rng.below(8)]))
  probabilities = as_probabilities(scaled_with_one_likely(edit rng, weights), 2)

  waits = [rules[1..], rules[..]].map(some_rules => {
    chart = Chart.new(Zones.new(0.0, [-1.0], [1.0]), some_rules)
    chart.false_alarm_wait(probabilities) catch NoWait.too_long { F64.infinity() }
  })

  expect 2.0 <= waits[1] <= waits[0] * (1.0 + 1e-9)
}

// The wait, when each zone of width 1 is cut into equally likely pieces. The outermost two are left
// whole, and the rules name the same boundaries as before.
fn wait_in_pieces(rules: [(Size, Size, Region)], p: [F64], pieces: Size) -> F64 {
  lines = List.filled_by(pieces, i => F64(i + 1) / F64(pieces))
  zones = Zones.new(0.0, lines.map(line => -line), lines)
  chart = Chart.new(zones, rules.map(((count, window, region)) => {
    moved: Region = match region {
      :above(line) => :above(line * pieces)
      :below(line) => :below(line * pieces)
      :same_side(line) => :same_side(line * pieces)
      :either_side(line) => :either_side(line * pieces)
      :within(line) => :within(line * pieces)
    }

    rule(:zone(count, window, moved))
  }))

  chart.false_alarm_wait(Probabilities {
    below: List.filled(pieces, p[1] / F64(pieces)) + [p[0]],
    on_center: p[2],
    above: List.filled(pieces, p[3] / F64(pieces)) + [p[4]],
  })
}

// Dividing by a power of two is exact, so any difference is rounding that grows with the number of
// zones. With enough of them, that would cost the wait its digits or keep it from settling.
test "boundaries that no rule names make no difference to the wait" (seed: u32) {
  var rng = random.new(seed)
  rules = List.filled_by(rng.between(1, 3), _ => {
    window = rng.between(1, longest_window)
    (Size(rng.between(1, window)), Size(window), some_region(edit rng, rng.below(2)))
  })

  p = scaled(List.filled_by(zone_values.size, _ => F64(10).pow(-6.0 * rng.float())))
  expect wait_in_pieces(rules, p, 1 << rng.between(1, 8)) == wait_in_pieces(rules, p, 1)
}

// A pattern that spans at most this many rounds.
fn some_panel_pattern(edit rng: random.Rng, levels: Size, rounds: Size) -> PanelPattern {
  kind = rng.below(if levels == 1 { 3 } else { 4 })
  window = rng.between(1, [rounds, (rounds - 1) * levels + 1, levels + 1, 1][kind])
  count = rng.between(min(2, window), window)
  region = some_region(edit rng, rng.below(2))
  match kind {
    0 => :each_level(:zone(count, window, region))
    1 if count == window => :across_levels(:run(count, region))
    1 => :across_levels(:zone(count, window, region))
    2 => :this_round(:zone(min(count, levels), window, region))
    else => :spread(rng.below(2))
  }
}

// The model takes each combination of the levels' zones as one reading. So the more levels there
// are, the fewer zones occur, and the shorter the windows.
test "a panel's wait is that of the rules as its monitor applies them" (seed: u32) {
  var rng = random.new(seed)
  (size, zones_in_use, span) = [(1, 5, 3), (2, 2, 4), (2, 3, 3), (3, 3, 2), (5, 2, 2)][rng.below(5)]
  rules = List.filled_by(rng.between(1, 3), _ => {
    pattern = some_panel_pattern(edit rng, size, span)
    panel_rule(pattern, OnMissing.all[rng.below(2)], Severity.all[rng.below(2)])
  })

  var levels = List<Level>(), given = List<Probabilities>()
  var rounds: List<(List<F64?>, F64)> = [([], 1.0)]
  for level in 0..size {
    center = F64(level)
    levels.push(Level { name: "{level}", zones: Zones.new(center, [center - 1.0], [center + 1.0]) })
    p = some_chances(edit rng, zone_values.size, zones_in_use)
    given.push(as_probabilities(p, 2))
    rounds = rounds
      .flat_map(((values, chance)) => {
        List.filled_by(5, i => (values + [some(center + zone_values[i])], chance * p[i]))
      })
      .filter(round => round.1 > 0.0)
  }

  panel = Panel.new(levels, rules, AfterRejection.all[rng.below(3)])
  expected = solved_wait(rounds.map(round => round.1), span, history => {
    var monitor = PanelMonitor.new(panel)
    monitor.add_all(history.map(each => rounds[each].0)).any(o => o.verdict is not :accept)
  })

  found = panel.false_alarm_wait(given)
  expect found == expected or is_close(found, expected)
}

test "a one-level panel has its chart's wait, and needs the same budget" (seed: u32) {
  var rng = random.new(seed)
  rules = List.filled_by(rng.between(1, 4), _ => some_zone_rule(edit rng))
  chart = Chart.new(Zones.new(0.0, [-1.0], [1.0]), rules)
  panel_rules = rules.map(each => {
    panel_rule(
      if rng.chance(0.5) { :each_level(each.pattern) } else { :across_levels(each.pattern) }
    )
  })

  panel = Panel.new([Level { name: "only", zones: chart.zones }], panel_rules, :keep)
  normal = Probabilities.normal(chart.zones, rng.float(), 1.0)
  for budget in 0..1000 {
    wait = chart.false_alarm_wait(normal, budget) catch NoWait.over_budget(_) {
      expect panel.false_alarm_wait([normal], budget) fails NoWait.over_budget(_)
      continue
    }

    expect panel.false_alarm_wait([normal], budget) == wait
    return
  }

  panic("these rules need far fewer states")
}
