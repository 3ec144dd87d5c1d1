// Compares a monitor with a slow model, which keeps every reading and calls none of the package.

import random
import runrules {
  Chart, Direction, Monitor, OnMissing, Pattern, Region, Rule, Severity, Verdict, Zones,
}

// The zones are lopsided, and the values fall on lines, between them and on each other.
const lines_above: List<F64> = [10.0, 11.0, 13.0, 16.0]
const lines_below: List<F64> = [10.0, 8.0, 5.0]

const some_values: List<F64?> = [
  none,
  4.0,
  5.0,
  7.0,
  8.0,
  9.0,
  10.0,
  10.5,
  11.0,
  12.0,
  13.0,
  16.0,
  17.0,
]

fn is_over(line: Int, value: F64) -> Bool { lines_above.count(each => value > each) > line }
fn is_under(line: Int, value: F64) -> Bool { lines_below.count(each => value < each) > line }

// Walks back from the last reading, and returns up to `size` of them, oldest first.
fn look_back(log: [F64?], size: Int, on_missing: OnMissing) -> List<(Int, F64)> {
  var found = List<(Int, F64)>()
  for position, entry in reverse log {
    if found.size == size or (entry is none and on_missing is :break_run) { break }
    if entry is some(value) { found.insert(0, (position, value)) }
  }

  found
}

// Each of the groups of readings that could make up a pattern in the region.
fn groups(region: Region, window: [(Int, F64)]) -> List<List<(Int, F64)>> {
  match region {
    :above(line) => [window.filter(r => is_over(line, r.1))]
    :below(line) => [window.filter(r => is_under(line, r.1))]
    :same_side(line) => groups(:above(line), window) + groups(:below(line), window)
    :either_side(line) => [window.filter(r => is_over(line, r.1) or is_under(line, r.1))]
    :within(line) => [window.filter(r => not is_over(line, r.1) and not is_under(line, r.1))]
  }
}

fn moves(direction: Direction, window: [(Int, F64)]) -> Bool {
  var steps = ""
  for i in 1..window.size {
    change = window[i].1 - window[i - 1].1
    steps.add(if change > 0.0 { "u" } else if change < 0.0 { "d" } else { "=" })
  }

  not steps.contains("=") and match direction {
    :rising => not steps.contains("d")
    :falling => not steps.contains("u")
    :rising_or_falling => not steps.contains("ud") and not steps.contains("du")
    :alternating => not steps.contains("uu") and not steps.contains("dd")
  }
}

fn cited(rule: Rule, log: [F64?]) -> List<(Int, F64)>? {
  (needed, candidates) = match rule.pattern {
    :run(count, region) => (count, groups(region, look_back(log, count, rule.on_missing)))
    :zone(count, size, region) => (count, groups(region, look_back(log, size, rule.on_missing)))
    :trend(count, direction) => {
      (count, [look_back(log, count, rule.on_missing)].filter(window => moves(direction, window)))
    }
  }

  candidates.first_where(group => group.size >= needed and group.any(r => r.0 == log.size - 1))
}

fn some_rule(edit rng: random.Rng) -> Rule {
  (line, count) = (rng.below(3), rng.between(1, 5))
  regions: List<Region> = [
    :above(rng.below(4)),
    :below(line),
    :same_side(line),
    :either_side(line),
    :within(line),
  ]
  region = regions[rng.below(regions.size)]
  pattern: Pattern = match rng.below(3) {
    0 => :run(count, region)
    1 => :zone(count, count + rng.below(5), region)
    else => :trend(count + 1, Direction.all[rng.below(4)])
  }

  Rule {
    name: "{pattern}",
    pattern,
    severity: Severity.all[rng.below(2)],
    on_missing: OnMissing.all[rng.below(2)],
  }
}

test "single readings and batches both get the model's outcomes" (seed: u32) {
  var rng = random.new(seed)
  rules = List.filled_by(rng.below(7), _ => some_rule(edit rng))
  log = List.filled_by(120, _ => some_values[rng.below(some_values.size)])
  chart = Chart.new(Zones.new(10.0, lines_below[1..], lines_above[1..]), rules)

  var single = Monitor.new(chart), batched = Monitor.new(chart)
  outcomes = log.map(value => single.add(value))
  for position, outcome in outcomes {
    expected = rules.filter_map(rule => (rule, try cited(rule, log[..position + 1])))
    expect outcome.position == position and outcome.value == log[position]
    expect outcome.firings.map(f => (f.rule, f.readings.map(r => (Int(r.position), r.value))))
      == expected

    worst = expected.map(((rule, _)) => Int(rule.severity) + 1).max() else 0
    expect outcome.verdict == Verdict.all[worst]
  }

  while batched.next_position < log.size {
    start = batched.next_position
    end = min(start + rng.below(20), log.size)
    expect batched.add_all(log[start..end]) == outcomes[start..end]
  }
}
