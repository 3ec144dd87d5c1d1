// Compares a panel's monitor with a slow model, which keeps whole rounds and calls none of the
// package, and with the chart of a panel that has one level.

import random
import runrules {
  AfterRejection, Chart, Direction, InvalidPanel, Level, Monitor, OnMissing, Panel, PanelMonitor,
  PanelPattern, PanelRule, Pattern, Region, RoundOutcome, Rule, Severity, Verdict, Zones,
}
import /src/helpers { panel_rule, some_region }

// Each lot's lines, from the center outward. They overlap, so that a reading would often be judged
// differently against another lot's zones. Each level starts with the lot at its own place.
const lines_above: List<List<F64>> = [
  [10.0, 11.0, 13.0],
  [8.0, 9.0, 12.0, 14.0],
  [11.0, 12.0, 13.0],
]

const lines_below: List<List<F64>> = [[10.0, 8.0, 6.0], [8.0, 7.0, 6.0], [11.0, 10.0, 7.0, 6.0]]

// A reading's position, level and value, and the lot that its level had when it came.
type Entry = (Int, Int, F64?, Int)

fn is_over(line: Int, entry: Entry) -> Bool {
  entry.2 is some(value) and lines_above[entry.3].count(each => value > each) > line
}

fn is_under(line: Int, entry: Entry) -> Bool {
  entry.2 is some(value) and lines_below[entry.3].count(each => value < each) > line
}

// Each of the groups of readings that could make up a pattern in the region.
fn groups(region: Region, window: [Entry]) -> List<List<Entry>> {
  match region {
    :above(line) => [window.filter(e => is_over(line, e))]
    :below(line) => [window.filter(e => is_under(line, e))]
    :same_side(line) => groups(:above(line), window) + groups(:below(line), window)
    :either_side(line) => [window.filter(e => is_over(line, e) or is_under(line, e))]
    :within(line) => [window.filter(e => not is_over(line, e) and not is_under(line, e))]
  }
}

fn moves(direction: Direction, window: [Entry]) -> Bool {
  values = window.filter_map(entry => entry.2)
  var steps = ""
  for i in 1..values.size {
    steps.add(
      if values[i] > values[i - 1] { "u" } else if values[i] < values[i - 1] { "d" } else { "=" }
    )
  }

  not steps.contains("=") and match direction {
    :rising => not steps.contains("d")
    :falling => not steps.contains("u")
    :rising_or_falling => not steps.contains("ud") and not steps.contains("du")
    :alternating => not steps.contains("uu") and not steps.contains("dd")
  }
}

// The readings that are cited if the sequence's last entry completes the pattern.
fn cited(pattern: Pattern, on_missing: OnMissing, sequence: [Entry]) -> List<Entry>? {
  gap = if on_missing is :break_run { sequence.find_last_where(e => e.2 is none) else 0 } else { 0 }
  run = sequence[gap..].filter(e => e.2 is not none)
  (needed, candidates) = match pattern {
    :run(count, region) => (count, groups(region, run.last_items(count)))
    :zone(count, size, region) => (count, groups(region, run.last_items(size)))
    :trend(count, direction) => {
      of_one_lot =
        [run.last_items(count).list()].filter(window => window.all(e => e.3 == window[0].3))
      (count, of_one_lot.filter(window => moves(direction, window)))
    }
  }

  candidates.first_where(group => group.size >= needed and group.has(sequence[sequence.size - 1]))
}

// What each of a rule's firings cites.
fn citations(rule: PanelRule, kept: [Entry], round: [Entry]) -> List<List<Entry>> {
  levels = List.filled_by(round.size, level => level)
  match rule.pattern {
    :each_level(pattern) => levels.filter_map(level => {
      cited(pattern, rule.on_missing, (kept + round).filter(entry => entry.1 == level))
    })
    :across_levels(pattern) => {
      levels.filter_map(level => cited(pattern, rule.on_missing, kept + round[..level + 1]))
    }
    :this_round(pattern) => {
      levels.filter_map(level => cited(pattern, rule.on_missing, round[..level + 1]))
    }
    :spread(line) if groups(:same_side(line), round).any(side => side.is_empty()) => []
    :spread(line) => groups(:either_side(line), round)
  }
}

fn some_rule(edit rng: random.Rng, levels: Size) -> PanelRule {
  kind = rng.below(if levels == 1 { 4 } else { 5 })
  (count, region) =
    (rng.between(1, if kind == 2 { levels } else { 5 }), some_region(edit rng, rng.below(3)))
  about_zones: Pattern = if rng.chance(0.5) {
    :run(count, region)
  } else {
    :zone(count, count + rng.below(5), region)
  }

  pattern: PanelPattern = match kind {
    0 => :each_level(about_zones)
    1 => :across_levels(about_zones)
    2 => :this_round(about_zones)
    3 => :each_level(:trend(count + 1, Direction.all[rng.below(4)]))
    else => :spread(rng.below(3))
  }

  panel_rule(pattern, OnMissing.all[rng.below(2)], Severity.all[rng.below(2)])
}

fn zones_of(lot: Int) -> Zones {
  Zones.new(lines_above[lot][0], lines_below[lot][1..], lines_above[lot][1..])
}

fn first_levels(count: Size) -> List<Level> {
  List.filled_by(count, i => Level { name: "{i}", zones: zones_of(i) })
}

fn some_round(edit rng: random.Rng, levels: Size) -> List<F64?> {
  List.filled_by(levels, _ => if rng.chance(0.15) { none } else { F64(rng.between(10, 29)) / 2.0 })
}

test "single rounds and batches both get the model's outcomes" (seed: u32) {
  var rng = random.new(seed)
  (levels, after_rejection) = (rng.between(1, 3), each(AfterRejection.all))
  rules = List.filled_by(rng.below(7), _ => some_rule(edit rng, levels))
  rounds = List.filled_by(60, _ => some_round(edit rng, levels))
  panel = Panel.new(first_levels(levels), rules, after_rejection)

  // The levels that get another lot before each round.
  chance_of_change = each(0.0, 0.1, 0.6)
  changes = rounds.map(_ => {
    count = if rng.chance(chance_of_change) { rng.between(1, 3) } else { 0 }
    List.filled_by(count, _ => (rng.below(levels), rng.below(lines_above.size)))
  })

  // Whether the monitor is told to start afresh before each round.
  chance_of_start = each(0.0, 0.1)
  starts = rounds.map(_ => rng.chance(chance_of_start))

  var single = PanelMonitor.new(panel), batched = PanelMonitor.new(panel), kept = List<Entry>()
  var lots = List.filled_by(levels, level => Int(level)), outcomes = List<RoundOutcome>()
  for position, values in rounds {
    for (level, lot) in changes[position] {
      single.change_zones(level, zones_of(lot))
      lots[level] = lot
    }

    if starts[position] {
      single.start_afresh()
      kept.clear()
    }

    outcome = single.add(values)
    outcomes.push(outcome)
    round: List<Entry> =
      List.filled_by(levels, level => (position, level, values[level], lots[level]))
    expected = rules.flat_map(
      rule => citations(rule, kept, round)
        .map(readings => (rule, readings.map(e => (e.0, e.1, e.2))))
    )
    expect outcome.position == position and outcome.values == values
    expect expected == outcome.firings.map(firing => {
      (firing.rule, firing.readings.map(r => (Int(r.position), Int(r.level), some(r.value))))
    })

    worst = expected.map(((rule, _)) => Int(rule.severity) + 1).max() else 0
    expect outcome.verdict == Verdict.all[worst]
    if worst < 2 or after_rejection is :keep {
      kept.append(round)
    } else if after_rejection is :start_afresh {
      kept.clear()
    }
  }

  while batched.next_position < rounds.size {
    start = batched.next_position
    if starts[start] { batched.start_afresh() }
    for (level, lot) in changes[start] { batched.change_zones(level, zones_of(lot)) }

    unchanged = changes[start + 1..].find_where(due => not due.is_empty()) else rounds.size
    unbroken = starts[start + 1..].find(true) else rounds.size
    end = min(start + min(rng.below(20), min(unchanged, unbroken) + 1), rounds.size)
    expect batched.add_all(rounds[start..end]) == outcomes[start..end]
  }
}

// The outcome, with each of its positions counted from this one.
fn counted_from(start: Size, take outcome: RoundOutcome) -> RoundOutcome {
  outcome.position -= start
  for edit firing in outcome.firings {
    for edit reading in firing.readings { reading.position -= start }
  }

  outcome
}

test "whatever came before, a monitor that starts afresh is like a new one but for positions" (
  seed: u32,
) {
  var rng = random.new(seed)
  (levels, after_rejection) = (rng.between(1, 3), each(AfterRejection.all))
  rules = List.filled_by(rng.below(7), _ => some_rule(edit rng, levels))
  var monitor = PanelMonitor.new(Panel.new(first_levels(levels), rules, after_rejection))
  var fresh = copy monitor, start = 0
  for _ in 0..100 {
    match rng.below(10) {
      0 => {
        (fresh, start) = (PanelMonitor.new(monitor.panel), monitor.next_position)
        monitor.start_afresh()
      }
      1 | 2 => {
        (level, zones) = (rng.below(levels), zones_of(rng.below(lines_above.size)))
        monitor.change_zones(level, zones)
        fresh.change_zones(level, zones)
      }
      else => {
        round = some_round(edit rng, levels)
        expect counted_from(start, monitor.add(round)) == fresh.add(round)
      }
    }

    expect monitor.panel == fresh.panel and monitor.next_position == start + fresh.next_position
  }
}

// Rejected rounds are kept here, since otherwise a change could cause a rejection that's forgotten.
test "changes on the first level make no difference to another's own firings" (seed: u32) {
  var rng = random.new(seed)
  rules =
    List.filled_by(12, _ => some_rule(edit rng, 3)).filter(rule => rule.pattern is :each_level(_))
  var changed = PanelMonitor.new(Panel.new(first_levels(3), rules, :keep)), steady = copy changed
  for _ in 0..60 {
    changed.change_zones(0, zones_of(rng.below(lines_above.size)))
    round = some_round(edit rng, 3)
    expect changed.add(round).firings.filter(firing => firing.readings[0].level != 0)
      == steady.add(round).firings.filter(firing => firing.readings[0].level != 0)
  }
}

test "a change is refused just as a new panel with its zones is" (seed: u32) {
  var rng = random.new(seed)
  rules = List.filled_by(rng.below(4), _ => some_rule(edit rng, 3))
  var levels = first_levels(3), monitor = PanelMonitor.new(Panel.new(levels, rules, :drop))
  (place, zones) =
    (each(0..3), Zones.new(0.0, [-1.0, -2.0][..each(0..3)], [1.0, 2.0][..each(0..3)]))
  levels[place].zones = zones
  expected = Panel.new(levels, rules, :drop) catch reason {
    expect monitor.change_zones(place, zones) fails InvalidPanel(given) and given == reason
    expect monitor.panel.levels == first_levels(3)
    return
  }

  monitor.change_zones(place, zones)
  expect monitor.panel == expected
}

test "a one-level panel that keeps rejected rounds agrees with its chart" (seed: u32) {
  var rng = random.new(seed)
  rules = List
    .filled_by(rng.below(7), _ => some_rule(edit rng, 1))
    .filter(rule => rule.pattern is not :this_round(_))
  chart = Chart.new(first_levels(1)[0].zones, rules.map(rule => {
    (:each_level(pattern) | :across_levels(pattern)) = rule.pattern else panic("it has one level")
    Rule { name: rule.name, pattern, severity: rule.severity, on_missing: rule.on_missing }
  }))

  var of_panel = PanelMonitor.new(Panel.new(first_levels(1), rules, :keep))
  var of_chart = Monitor.new(chart)
  for _ in 0..100 {
    round = some_round(edit rng, 1)
    (found, expected) = (of_panel.add(round), of_chart.add(round[0]))
    expect found.position == expected.position and found.verdict == expected.verdict
    expect found.firings.map(f => (f.rule.name, f.readings.map(r => (r.position, r.value))))
      == expected.firings.map(f => (f.rule.name, f.readings.map(r => (r.position, r.value))))
  }
}
