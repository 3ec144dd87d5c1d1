// Why a monitor that starts afresh judges its later rounds as a new one would.

part of histories

// Whether the first outcome is the second, with each of its positions later by `start`.
pub spec fn is_moved(outcome: RoundOutcome, of_new: RoundOutcome, start: Int) -> Bool {
  outcome.position == start + of_new.position
    and identical(outcome.values, of_new.values)
    and outcome.verdict == of_new.verdict
    and are_firings_moved(as_due(outcome.firings), as_due(of_new.firings), start)
}

spec fn are_firings_moved(firings: [Due], of_new: [Due], start: Int) -> Bool {
  firings.size == of_new.size and every i, firing in firings {
    firing.rule == of_new[i].rule and are_moved(firing.readings, of_new[i].readings, start)
  }
}

spec fn are_moved(readings: [LevelReading], of_new: [LevelReading], start: Int) -> Bool {
  readings.size == of_new.size and every i, r in readings {
    r.position == start + of_new[i].position
      and r.level == of_new[i].level
      and identical(r.value, of_new[i].value)
  }
}

// The position of a fresh start, with the zones of that monitor and those of a new one.
spec data FreshStart { position: Int, lots: Lots, new_lots: Lots }

spec fn FreshStart.has_same_zones(self, position: Int, level: Int) -> Bool {
  identical(@lots.zones_at(@position + position, level), @new_lots.zones_at(position, level))
}

spec fn FreshStart.pairs_readings(self, readings: [LevelReading], of_new: [LevelReading]) -> Bool {
  are_moved(readings, of_new, @position)
    and every r in of_new { @has_same_zones(r.position, r.level) }
}

spec fn FreshStart.pairs_entries(self, entries: [Entry], of_new: [Entry]) -> Bool {
  entries.size == of_new.size and every i, entry in of_new {
    0 <= entry.position <= entries[i].position
      and fits_size(entries[i].position)
      and entries[i].position == @position + entry.position
      and entries[i].level == entry.level
      and identical(entries[i].value, entry.value)
      and @has_same_zones(entry.position, entry.level)
  }
}

proof fn run_is_moved(
  start: FreshStart,
  entries: [Entry],
  of_new: [Entry],
  sequence: Sequence,
  new_sequence: Sequence,
  on_missing: OnMissing,
) {
  require start.pairs_entries(entries, of_new)
  require every i, entry in entries { sequence.takes(entry) == new_sequence.takes(of_new[i]) }

  claim start.pairs_readings(
    run_of(entries, sequence, on_missing),
    run_of(of_new, new_sequence, on_missing),
  )

  if entries.size > 0 {
    last = entries.size - 1
    run_is_moved(start, entries[..last], of_new[..last], sequence, new_sequence, on_missing)
  }
}

proof fn filter_is_moved(
  readings: [LevelReading],
  of_new: [LevelReading],
  start: Int,
  passes: fn(LevelReading) -> Bool,
  passes_new: fn(LevelReading) -> Bool,
) {
  require are_moved(readings, of_new, start),
    every i, r in readings { passes(r) == passes_new(of_new[i]) }

  claim are_moved(readings.filter(passes), of_new.filter(passes_new), start)
  claim readings.count(passes) == of_new.count(passes_new)

  if readings.size > 0 {
    last = readings.size - 1
    filter_is_moved(readings[..last], of_new[..last], start, passes, passes_new)
  }
}

proof fn window_is_moved(
  start: FreshStart,
  pattern: Pattern,
  window: [LevelReading],
  of_new: [LevelReading],
) {
  require start.pairs_readings(window, of_new)

  claim completes(pattern, start.lots, window) == completes(pattern, start.new_lots, of_new)
  claim are_moved(
    involved(pattern, start.lots, window),
    involved(pattern, start.new_lots, of_new),
    start.position,
  )

  if window.size == 0 { return }
  prove every i, r in window {
    identical(start.lots.zones_of(r), start.new_lots.zones_of(of_new[i]))
  }

  (:run(_, region) | :zone(_, _, region)) = pattern else return
  (newest, new_newest) = (window[window.size - 1], of_new[window.size - 1])
  prove every i, r in window {
    counts_with(start.lots, region, newest, r)
      == counts_with(start.new_lots, region, new_newest, of_new[i])
  }

  filter_is_moved(
    window,
    of_new,
    start.position,
    r => counts_with(start.lots, region, newest, r),
    r => counts_with(start.new_lots, region, new_newest, r),
  )
}

proof fn along_is_moved(
  start: FreshStart,
  rule: PanelRule,
  pattern: Pattern,
  kept: [Entry],
  new_kept: [Entry],
  round: [Entry],
  new_round: [Entry],
) {
  require start.pairs_entries(kept, new_kept), start.pairs_entries(round, new_round)

  claim are_firings_moved(
    due_along(rule, pattern, start.lots, kept, round),
    due_along(rule, pattern, start.new_lots, new_kept, new_round),
    start.position,
  )

  if round.size == 0 { return }
  last = round.size - 1
  (position, new_position, level) =
    (round[last].position, new_round[last].position, round[last].level)
  along_is_moved(start, rule, pattern, kept, new_kept, round[..last], new_round[..last])
  run_is_moved(
    start,
    kept + round,
    new_kept + new_round,
    sequence_of(rule, position, level),
    sequence_of(rule, new_position, level),
    rule.on_missing,
  )
  window_is_moved(
    start,
    pattern,
    window_of(rule, pattern, position, level, kept + round),
    window_of(rule, pattern, new_position, level, new_kept + new_round),
  )
}

proof fn spread_is_moved(start: FreshStart, line: Size, round: [Entry], new_round: [Entry]) {
  require start.pairs_entries(round, new_round)

  claim is_spread(line, start.lots, round) == is_spread(line, start.new_lots, new_round)
  claim are_moved(
    all_beyond(line, start.lots, round),
    all_beyond(line, start.new_lots, new_round),
    start.position,
  )

  (readings, of_new) = (run_of(round, :of_all, :bridge), run_of(new_round, :of_all, :bridge))
  run_is_moved(start, round, new_round, :of_all, :of_all, :bridge)
  prove every i, r in readings {
    identical(start.lots.zones_of(r), start.new_lots.zones_of(of_new[i]))
  }

  filter_is_moved(
    readings,
    of_new,
    start.position,
    r => lies_in(start.lots, :either_side(line), r),
    r => lies_in(start.new_lots, :either_side(line), r),
  )
}

proof fn all_due_are_moved(
  start: FreshStart,
  rules: [PanelRule],
  kept: [Entry],
  new_kept: [Entry],
  round: [Entry],
  new_round: [Entry],
) {
  require start.pairs_entries(kept, new_kept), start.pairs_entries(round, new_round)

  claim are_firings_moved(
    all_due(rules, start.lots, kept, round),
    all_due(rules, start.new_lots, new_kept, new_round),
    start.position,
  )

  rule = rules.last() else return
  all_due_are_moved(start, rules[..rules.size - 1], kept, new_kept, round, new_round)
  match rule.pattern {
    :each_level(pattern) | :across_levels(pattern) | :this_round(pattern) => {
      along_is_moved(start, rule, pattern, kept, new_kept, round, new_round)
    }
    :spread(line) => spread_is_moved(start, line, round, new_round)
  }
}

// The rounds after a fresh start have the firings that they'd have in a new monitor, so long as the
// two give each reading the same zones.
pub proof fn rounds_are_moved(restarted: History, rounds: [List<F64?>]) {
  spec history = restarted.after(rounds)
  spec of_new = History.of_new_monitor(restarted.panel, rounds)
  spec start = FreshStart { position: restarted.since, lots: history.lots, new_lots: of_new.lots }

  require restarted.since == restarted.log.size, fits_size(history.log.size)
  require every position, values in rounds {
    every level in 0..values.size { start.has_same_zones(position, level) }
  }

  claim start.pairs_entries(history.kept(), of_new.kept())
  claim if rounds.size > 0 {
    are_firings_moved(history.due_at_end(), of_new.due_at_end(), start.position)
      and most_severe(history.due_at_end()) == most_severe(of_new.due_at_end())
  }

  values = rounds.last() else return
  earlier = rounds[..rounds.size - 1]
  rounds_are_moved(restarted, earlier)
  all_due_are_moved(
    start,
    history.panel.rules,
    restarted.after(earlier).kept(),
    of_new.before(earlier.size).kept(),
    entries_of(history.log.size - 1, values),
    entries_of(earlier.size, values),
  )
}
