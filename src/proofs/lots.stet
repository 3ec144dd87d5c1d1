// Why a reading's mark is all that a rule needs of its zones, and a change leaves the past alone.

part of panel_monitors

spec fn marks_complete(pattern: Pattern, window: [Marked]) -> Bool {
  newest = window.last() else return false
  match pattern {
    :run(count, _) => {
      newest.mark is not :miss
        and window.size == count
        and every each in window { each.mark == newest.mark }
    }
    :zone(count, _, _) =>
      newest.mark is not :miss and window.count(each => each.mark == newest.mark) >= count
    :trend(count, direction) => {
      window.size == count and all_move(direction, without_levels(window.map(each => each.reading)))
    }
  }
}

spec fn marks_involve(pattern: Pattern, window: [Marked]) -> [LevelReading] {
  newest = window.last() else return []
  if pattern is not :zone(_, _, _) { return window.map(each => each.reading) }
  window.filter(each => each.mark == newest.mark).map(each => each.reading)
}

proof fn marks_decide(window: [Marked], pattern: Pattern, lots: Lots, readings: [LevelReading]) {
  require is_window_for(window, pattern, lots, readings), readings.size <= size_of_window(pattern)

  claim marks_complete(pattern, window) == completes(pattern, lots, readings)
  claim if marks_complete(pattern, window) {
    identical(marks_involve(pattern, window), involved(pattern, lots, readings))
  }

  newest = window.last() else return
  if window.size < readings.size { return }
  prove identical(window.map(each => each.reading), readings)
  (:run(_, region) | :zone(_, _, region)) = pattern else return
  prove (newest.mark is not :miss) == counts_with(lots, region, newest.reading, newest.reading)
  prove if newest.mark is not :miss {
    every i, r in readings {
      (window[i].mark == newest.mark) == counts_with(lots, region, newest.reading, r)
    }
  }
}

proof fn run_ends_with_latest(entries: [Entry], sequence: Sequence, on_missing: OnMissing) {
  claim if run_of(entries, sequence, on_missing).last() is some(latest) {
    identical(run_of(entries, sequence, :bridge).last(), some(latest))
  }

  if entries.size > 0 {
    run_ends_with_latest(entries[..entries.size - 1], sequence, on_missing)
  }
}

// A level's run, once this many of a round's entries have come.
proof fn level_in_round(
  kept: [Entry],
  position: Size,
  values: [F64?],
  size: Int,
  level: Size,
  on_missing: OnMissing,
) {
  require 0 <= size <= values.size, level < values.size

  spec earlier = run_of(kept, :of_level(level), on_missing)
  spec run = run_of(kept + entries_of(position, values)[..size], :of_level(level), on_missing)

  claim if size <= level or (values[level] is none and on_missing is :bridge) {
    identical(run, earlier)
  }

  claim if size > level and values[level] is some(value) {
    identical(run, earlier + [LevelReading { position, level, value }])
  }

  if size > 0 {
    level_in_round(kept, position, values, size - 1, level, on_missing)
  }
}

proof fn trend_moves_on(
  before: [Marked],
  after: [Marked],
  pattern: Pattern,
  lots: Lots,
  run: [LevelReading],
  reading: LevelReading,
  former: Zones?,
  present: Zones,
) {
  spec count = size_of_window(pattern)

  require pattern is :trend(_, _),
    count >= 2,
    is_window_for(before, pattern, lots, run.last_items(count))
  require is_former(former, present, lots, run), identical(lots.zones_of(reading), some(present))
  require identical(
    after,
    before.last_items(if former is none { count - 1 } else { 0 })
      + [Marked { reading, mark: :miss }],
  )

  claim is_window_for(after, pattern, lots, (run + [reading]).last_items(count))
}

proof fn former_zones_end(
  before: Map<Size, Zones>,
  after: Map<Size, Zones>,
  levels: [Level],
  lots: Lots,
  kept: [Entry],
  position: Size,
  values: [F64?],
) {
  require are_former(before, levels, lots, kept), lots.are_at(position, levels)
  require values.size == levels.size, every level, _ in after { before.has(level) }
  require every level, value in values {
    identical(after.get(level), if value is none { before.get(level) } else { none })
  }

  spec entries = kept + entries_of(position, values)

  claim are_former(after, levels, lots, entries)

  prove every place, level in levels {
    is_former(after.get(place), level.zones, lots, run_of(entries, :of_level(place), :bridge))
  } by {
    level_in_round(kept, position, values, values.size, place, :bridge)
  }
}

// Whether the reading came before the change, or is of another level.
spec fn ZoneChange.spares(self, position: Int, level: Int) -> Bool {
  position < @position or level != @level
}

proof fn window_stands(pattern: Pattern, lots: Lots, change: ZoneChange, window: [LevelReading]) {
  require every r in window { change.spares(r.position, r.level) }

  spec later = lots.after(change)

  claim completes(pattern, later, window) == completes(pattern, lots, window)
  claim identical(involved(pattern, later, window), involved(pattern, lots, window))

  (:run(_, region) | :zone(_, _, region)) = pattern else return
  newest = window.last() else return

  filter_same(
    window,
    r => counts_with(later, region, newest, r),
    r => counts_with(lots, region, newest, r),
  )
}

proof fn along_stands(
  rule: PanelRule,
  pattern: Pattern,
  lots: Lots,
  change: ZoneChange,
  kept: [Entry],
  round: [Entry],
) {
  require every entry in kept + round { entry.position < change.position }

  claim identical(
    due_along(rule, pattern, lots.after(change), kept, round),
    due_along(rule, pattern, lots, kept, round),
  )

  newest = round.last() else return
  entries = kept + round
  along_stands(rule, pattern, lots, change, kept, round[..round.size - 1])
  run_is_from_entries(entries, sequence_of(rule, newest.position, newest.level), rule.on_missing)
  window = window_of(rule, pattern, newest.position, newest.level, entries)
  window_stands(pattern, lots, change, window)
}

proof fn spread_stands(line: Size, lots: Lots, change: ZoneChange, round: [Entry]) {
  require every entry in round { entry.position < change.position }

  spec later = lots.after(change)

  claim is_spread(line, later, round) == is_spread(line, lots, round)
  claim identical(all_beyond(line, later, round), all_beyond(line, lots, round))

  readings = run_of(round, :of_all, :bridge)
  prove every r in readings {
    lies_in(later, :above(line), r) == lies_in(lots, :above(line), r)
  }

  filter_same(
    readings,
    r => lies_in(later, :either_side(line), r),
    r => lies_in(lots, :either_side(line), r),
  )
}

proof fn all_due_stand(
  rules: [PanelRule],
  lots: Lots,
  change: ZoneChange,
  kept: [Entry],
  round: [Entry],
) {
  require every entry in kept { entry.position < change.position }
  require every entry in round { entry.position < change.position }

  claim identical(
    all_due(rules, lots.after(change), kept, round),
    all_due(rules, lots, kept, round),
  )

  rule = rules.last() else return
  all_due_stand(rules[..rules.size - 1], lots, change, kept, round)
  match rule.pattern {
    :each_level(pattern) | :across_levels(pattern) | :this_round(pattern) => {
      along_stands(rule, pattern, lots, change, kept, round)
    }
    :spread(line) => spread_stands(line, lots, change, round)
  }
}

// The rounds before a change have the firings that they had, and so the same ones are kept.
proof fn past_stands(
  before: Panel,
  after: Panel,
  lots: Lots,
  change: ZoneChange,
  since: Int,
  log: [List<F64?>],
) {
  require after.rules == before.rules, after.after_rejection == before.after_rejection
  require log.size <= change.position

  claim identical(
    due_at_end(after, lots.after(change), since, log),
    due_at_end(before, lots, since, log),
  )
  claim identical(kept_of(after, lots.after(change), since, log), kept_of(before, lots, since, log))

  values = log.last() else return
  earlier = log[..log.size - 1]
  past_stands(before, after, lots, change, since, earlier)
  (kept, round) = (kept_of(before, lots, since, earlier), entries_of(earlier.size, values))
  all_due_stand(before.rules, lots, change, kept, round)
}

proof fn marks_stand(
  windows: [Windows],
  panel: Panel,
  lots: Lots,
  change: ZoneChange,
  kept: [Entry],
) {
  require all_hold(windows, panel, lots, kept),
    every entry in kept { entry.position < change.position }

  claim all_hold(windows, panel, lots.after(change), kept)

  prove every i, rule in panel.rules {
    hold(windows[i], rule, panel.levels.size, lots.after(change), kept)
  } by {
    rule_marks_stand(windows[i], rule, panel.levels.size, lots, change, kept)
  }
}

proof fn rule_marks_stand(
  windows: Windows,
  rule: PanelRule,
  levels: Int,
  lots: Lots,
  change: ZoneChange,
  kept: [Entry],
) {
  require hold(windows, rule, levels, lots, kept),
    every entry in kept { entry.position < change.position }

  claim hold(windows, rule, levels, lots.after(change), kept)

  prove every level in 0..windows.size {
    every r in run_of(kept, sequence_of(rule, 0, level), rule.on_missing) {
      r.position < change.position
    }
  }
}

// The firings that rules for each level give on the levels other than this one.
pub spec fn own_to_others(level: Int, firings: [Due]) -> [Due] {
  firings.filter(firing => {
    firing.rule.pattern is :each_level(_) and any r in firing.readings { r.level != level }
  })
}

proof fn along_spares_others(
  rule: PanelRule,
  pattern: Pattern,
  lots: Lots,
  change: ZoneChange,
  kept: [Entry],
  round: [Entry],
) {
  claim identical(
    own_to_others(change.level, due_along(rule, pattern, lots.after(change), kept, round)),
    own_to_others(change.level, due_along(rule, pattern, lots, kept, round)),
  )

  newest = round.last() else return
  entries = kept + round
  along_spares_others(rule, pattern, lots, change, kept, round[..round.size - 1])
  if rule.pattern is not :each_level(_) { return }
  run_is_from_entries(entries, :of_level(newest.level), rule.on_missing)
  window = window_of(rule, pattern, newest.position, newest.level, entries)
  prove every r in window { r.level == newest.level }
  if newest.level != change.level {
    window_stands(pattern, lots, change, window)
  } else {
    prove every r in involved(pattern, lots, window) { r.level == change.level }
    prove every r in involved(pattern, lots.after(change), window) { r.level == change.level }
  }
}

pub proof fn spares_others(
  rules: [PanelRule],
  lots: Lots,
  change: ZoneChange,
  kept: [Entry],
  round: [Entry],
) {
  claim identical(
    own_to_others(change.level, all_due(rules, lots.after(change), kept, round)),
    own_to_others(change.level, all_due(rules, lots, kept, round)),
  )

  rule = rules.last() else return
  spares_others(rules[..rules.size - 1], lots, change, kept, round)
  if rule.pattern.inner() is some(pattern) {
    along_spares_others(rule, pattern, lots, change, kept, round)
  }
}
