// The firings that a panel's rules call for in a round, given the entries that were kept before it.

part proofs/runs

import ./lots { Lots, lies_in }
import ../monitors { Verdict }
import ../panel_monitors { LevelReading, PanelFiring }
import ../panels { PanelRule }
import ../charts { OnMissing }
import ../patterns { Pattern, Reading, all_move, size_of_window }
import ../zones { Region }

// A level's place in a round, with its reading unless that's missing.
pub spec data Entry { position: Int, level: Int, value: F64? }

pub spec fn Entry.reading(self) -> LevelReading? {
  LevelReading { position: try Size.of(@position), level: try Size.of(@level), value: try @value }
}

pub spec fn entries_of(position: Int, values: [F64?]) -> [Entry] {
  range_list(0, values.size).map(level => Entry { position, level, value: values[level] })
}

// A firing that's called for.
pub spec data Due { rule: PanelRule, readings: List<LevelReading> }

pub spec fn as_due(firings: [PanelFiring]) -> [Due] {
  firings.map(firing => Due { rule: firing.rule, readings: firing.readings })
}

pub spec fn most_severe(firings: [Due]) -> Verdict {
  if any firing in firings { firing.rule.severity is :reject } { return :reject }
  if any firing in firings { firing.rule.severity is :warn } { :warn } else { :accept }
}

pub spec fn all_due(rules: [PanelRule], lots: Lots, kept: [Entry], round: [Entry]) -> [Due] {
  rules.flat_map(rule => due(rule, lots, kept, round))
}

pub spec fn due(rule: PanelRule, lots: Lots, kept: [Entry], round: [Entry]) -> [Due] {
  match rule.pattern {
    :each_level(pattern) | :across_levels(pattern) | :this_round(pattern) => {
      due_along(rule, pattern, lots, kept, round)
    }
    :spread(line) if is_spread(line, lots, round) => [
      Due { rule, readings: all_beyond(line, lots, round) },
    ]
    :spread(_) => []
  }
}

// A rule is tried on each of the round's readings in turn.
pub spec fn due_along(
  rule: PanelRule,
  pattern: Pattern,
  lots: Lots,
  kept: [Entry],
  round: [Entry],
) -> [Due] {
  newest = round.last() else return []
  earlier = due_along(rule, pattern, lots, kept, round[..round.size - 1])
  window = window_of(rule, pattern, newest.position, newest.level, kept + round)
  if newest.value is none or not completes(pattern, lots, window) { return earlier }
  earlier + [Due { rule, readings: involved(pattern, lots, window) }]
}

// Which entries a rule takes as one sequence.
pub spec type Sequence = of_level(Int) | of_all | of_round(Int)

pub spec fn Sequence.takes(self, entry: Entry) -> Bool {
  match self {
    :of_level(level) => entry.level == level
    :of_all => true
    :of_round(position) => entry.position == position
  }
}

pub spec fn sequence_of(rule: PanelRule, position: Int, level: Int) -> Sequence {
  match rule.pattern {
    :each_level(_) => :of_level(level)
    :across_levels(_) => :of_all
    :this_round(_) | :spread(_) => :of_round(position)
  }
}

// The sequence's readings that are taken as one unbroken run, up to the end of the entries.
pub spec fn run_of(entries: [Entry], sequence: Sequence, on_missing: OnMissing) -> [LevelReading] {
  entry = entries.last() else return []
  earlier = run_of(entries[..entries.size - 1], sequence, on_missing)
  if not sequence.takes(entry) { return earlier }
  if entry.reading() is some(reading) { return earlier + [reading] }
  if on_missing is :bridge { earlier } else { [] }
}

// What the rule looks at when it's tried on the reading at this position and level.
pub spec fn window_of(
  rule: PanelRule,
  pattern: Pattern,
  position: Int,
  level: Int,
  entries: [Entry],
) -> [LevelReading] {
  run_of(entries, sequence_of(rule, position, level), rule.on_missing)
    .last_items(size_of_window(pattern))
}

// Whether the window holds the pattern, with its newest reading as part of it.
pub spec fn completes(pattern: Pattern, lots: Lots, window: [LevelReading]) -> Bool {
  newest = window.last() else return false
  match pattern {
    :run(count, region) => {
      window.size == count and every r in window { counts_with(lots, region, newest, r) }
    }
    :zone(count, _, region) => {
      counts_with(lots, region, newest, newest)
        and window.count(r => counts_with(lots, region, newest, r)) >= count
    }
    :trend(count, direction) => {
      window.size == count
        and all_move(direction, without_levels(window))
        and every r in window { lots.zones_of(r) == lots.zones_of(newest) }
    }
  }
}

// Every reading of the window that has a part in the pattern which its newest completes.
pub spec fn involved(pattern: Pattern, lots: Lots, window: [LevelReading]) -> [LevelReading] {
  :zone(_, _, region) = pattern else return window
  newest = window.last() else return []
  window.filter(r => counts_with(lots, region, newest, r))
}

// Whether a reading counts toward the same pattern in the region as the newest one does.
pub spec fn counts_with(
  lots: Lots,
  region: Region,
  newest: LevelReading,
  reading: LevelReading,
) -> Bool {
  :same_side(line) = region else return lies_in(lots, region, reading)
  (lies_in(lots, :above(line), newest) and lies_in(lots, :above(line), reading))
    or (lies_in(lots, :below(line), newest) and lies_in(lots, :below(line), reading))
}

pub spec fn without_levels(readings: [LevelReading]) -> [Reading] {
  readings.map(r => Reading { position: r.position, value: r.value })
}

pub spec fn is_spread(line: Size, lots: Lots, round: [Entry]) -> Bool {
  readings = run_of(round, :of_all, :bridge)
  (any r in readings { lies_in(lots, :above(line), r) })
    and any r in readings { lies_in(lots, :below(line), r) }
}

pub spec fn all_beyond(line: Size, lots: Lots, round: [Entry]) -> [LevelReading] {
  run_of(round, :of_all, :bridge).filter(r => lies_in(lots, :either_side(line), r))
}
