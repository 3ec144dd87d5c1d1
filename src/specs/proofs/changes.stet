// Why a change of zones leaves the past alone, and spares the other levels' own firings.

part of histories

// Whether the reading came before the change, or is of another level.
spec fn spares(change: ZoneChange, position: Int, level: Int) -> Bool {
  position < change.position or level != change.level
}

proof fn window_stands(pattern: Pattern, lots: Lots, change: ZoneChange, window: [LevelReading]) {
  require every r in window { spares(change, r.position, r.level) }

  spec later = lots.after(change)

  claim completes(pattern, later, window) == completes(pattern, lots, window)
  claim identical(involved(pattern, later, window), involved(pattern, lots, window))

  (:run(_, region) | :zone(_, _, region)) = pattern else return
  newest = window.last() else return

  filter_same(
    window,
    r => counts_with(later, region, newest, r),
    r => counts_with(lots, region, newest, r),
  )
}

proof fn along_stands(
  rule: PanelRule,
  pattern: Pattern,
  lots: Lots,
  change: ZoneChange,
  kept: [Entry],
  round: [Entry],
) {
  require every entry in kept + round { entry.position < change.position }

  claim identical(
    due_along(rule, pattern, lots.after(change), kept, round),
    due_along(rule, pattern, lots, kept, round),
  )

  newest = round.last() else return
  entries = kept + round
  along_stands(rule, pattern, lots, change, kept, round[..round.size - 1])
  run_is_from_entries(entries, sequence_of(rule, newest.position, newest.level), rule.on_missing)
  window = window_of(rule, pattern, newest.position, newest.level, entries)
  window_stands(pattern, lots, change, window)
}

proof fn spread_stands(line: Size, lots: Lots, change: ZoneChange, round: [Entry]) {
  require every entry in round { entry.position < change.position }

  spec later = lots.after(change)

  claim is_spread(line, later, round) == is_spread(line, lots, round)
  claim identical(all_beyond(line, later, round), all_beyond(line, lots, round))

  readings = run_of(round, :of_all, :bridge)
  prove every r in readings {
    lies_in(later, :above(line), r) == lies_in(lots, :above(line), r)
  }

  filter_same(
    readings,
    r => lies_in(later, :either_side(line), r),
    r => lies_in(lots, :either_side(line), r),
  )
}

proof fn all_due_stand(
  rules: [PanelRule],
  lots: Lots,
  change: ZoneChange,
  kept: [Entry],
  round: [Entry],
) {
  require every entry in kept { entry.position < change.position }
  require every entry in round { entry.position < change.position }

  claim identical(
    all_due(rules, lots.after(change), kept, round),
    all_due(rules, lots, kept, round),
  )

  rule = rules.last() else return
  all_due_stand(rules[..rules.size - 1], lots, change, kept, round)
  match rule.pattern {
    :each_level(pattern) | :across_levels(pattern) | :this_round(pattern) => {
      along_stands(rule, pattern, lots, change, kept, round)
    }
    :spread(line) => spread_stands(line, lots, change, round)
  }
}

// The rounds before a change have the firings that they had, and so the same ones are kept.
pub proof fn past_stands(history: History, change: ZoneChange, panel: Panel) {
  require panel.rules == history.panel.rules, panel.after_rejection == history.panel.after_rejection
  require history.log.size <= change.position
  decreases history.log.size

  spec changed = history.after_change(change, panel)

  claim identical(changed.due_at_end(), history.due_at_end())
  claim identical(changed.kept(), history.kept())

  values = history.log.last() else return
  last = history.log.size - 1
  earlier = history.before(last)
  past_stands(earlier, change, panel)
  all_due_stand(history.panel.rules, history.lots, change, earlier.kept(), entries_of(last, values))
}

// The firings that rules for each level give on the levels other than this one.
pub spec fn own_to_others(level: Int, firings: [Due]) -> [Due] {
  firings.filter(firing => {
    firing.rule.pattern is :each_level(_) and any r in firing.readings { r.level != level }
  })
}

proof fn along_spares_others(
  rule: PanelRule,
  pattern: Pattern,
  lots: Lots,
  change: ZoneChange,
  kept: [Entry],
  round: [Entry],
) {
  claim identical(
    own_to_others(change.level, due_along(rule, pattern, lots.after(change), kept, round)),
    own_to_others(change.level, due_along(rule, pattern, lots, kept, round)),
  )

  newest = round.last() else return
  entries = kept + round
  along_spares_others(rule, pattern, lots, change, kept, round[..round.size - 1])
  if rule.pattern is not :each_level(_) { return }
  run_is_from_entries(entries, :of_level(newest.level), rule.on_missing)
  window = window_of(rule, pattern, newest.position, newest.level, entries)
  prove every r in window { r.level == newest.level }
  if newest.level != change.level {
    window_stands(pattern, lots, change, window)
  } else {
    prove every r in involved(pattern, lots, window) { r.level == change.level }
    prove every r in involved(pattern, lots.after(change), window) { r.level == change.level }
  }
}

pub proof fn spares_others(
  rules: [PanelRule],
  lots: Lots,
  change: ZoneChange,
  kept: [Entry],
  round: [Entry],
) {
  claim identical(
    own_to_others(change.level, all_due(rules, lots.after(change), kept, round)),
    own_to_others(change.level, all_due(rules, lots, kept, round)),
  )

  rule = rules.last() else return
  spares_others(rules[..rules.size - 1], lots, change, kept, round)
  if rule.pattern.inner() is some(pattern) {
    along_spares_others(rule, pattern, lots, change, kept, round)
  }
}
