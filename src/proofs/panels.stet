// Why a panel's triggers fire just when its rules do.

part of panels

// The regions that a rule counts readings in.
spec fn PanelRule.sides(self) -> [Region] {
  match @pattern {
    :each_level(pattern) | :across_levels(pattern) | :this_round(pattern) => sides_of(pattern)
    :spread(line) => [:above(line), :below(line)]
  }
}

// The region that a trigger counts readings in.
spec fn counted_region(trigger: Trigger) -> Region {
  match trigger {
    :on_level(_, counter) | :across_levels(counter) | :in_round(counter) => counter.region
    :tally(_, first, _) => first
  }
}

spec fn count_of(pattern: Pattern) -> Int {
  match pattern {
    :run(count, _) | :zone(count, _, _) | :trend(count, _) => count
  }
}

spec fn is_trigger_for(trigger: Trigger, rule: PanelRule, levels: Int) -> Bool {
  side = counted_region(trigger)
  rule.sides().has(side) and match rule.pattern {
    :each_level(pattern) => {
      trigger is :on_level(level, counter)
        and level < levels
        and is_counter_for(counter, pattern, side)
    }
    :across_levels(pattern) =>
      trigger is :across_levels(counter) and is_counter_for(counter, pattern, side)
    :this_round(pattern) if size_of_window(pattern) < levels => {
      trigger is :in_round(counter) and is_counter_for(counter, pattern, side)
    }
    :this_round(pattern) =>
      trigger is :tally(count, _, last) and count + 1 == count_of(pattern) and last == side
    :spread(_) => trigger is :tally(1, _, last) and rule.sides().has(last) and last != side
  }
}

spec fn watches(trigger: Trigger, side: Region, level: Int) -> Bool {
  counted_region(trigger) == side and if trigger is :on_level(own, _) { own == level }
}

// Whether the rule has a trigger for each of its sides, on every level.
spec fn cover(triggers: [Trigger], rule: PanelRule, levels: Int) -> Bool {
  rule.pattern.is_about_zones() and every side in rule.sides() {
    every level in 0..levels {
      any trigger in triggers {
        is_trigger_for(trigger, rule, levels) and watches(trigger, side, level)
      }
    }
  }
}

spec fn are_triggers_for(triggers: [Trigger], rules: [PanelRule], levels: Int) -> Bool {
  (every rule in rules { cover(triggers, rule, levels) }) and every trigger in triggers {
    any rule in rules { is_trigger_for(trigger, rule, levels) }
  }
}

// With no gaps, a rule sees every reading of its sequence, whatever it would do about one.
proof fn run_has_no_gaps(entries: [Entry], sequence: Sequence, on_missing: OnMissing, levels: Int) {
  require are_in_turn(entries, levels)

  claim identical(run_of(entries, sequence, on_missing), run_of(entries, sequence, :bridge))

  if entries.size > 0 {
    run_has_no_gaps(entries[..entries.size - 1], sequence, on_missing, levels)
  }
}

proof fn round_so_far(entries: [Entry], levels: Int) {
  require are_in_turn(entries, levels)

  spec place = place_after(entries, levels)

  claim run_of(entries, :of_round(place.0), :bridge).size == place.1

  if place.1 > 0 { round_so_far(entries[..entries.size - 1], levels) }
}

spec fn has_enough(levels: [Level], side: Region, count: Int, window: [LevelReading]) -> Bool {
  window.last() is some(newest)
    and lies_in(unchanged(levels), side, newest)
    and window.count(r => lies_in(unchanged(levels), side, r)) >= count
}

// A run of n is n of the last n.
proof fn completes_on_a_side(pattern: Pattern, levels: [Level], window: [LevelReading]) {
  require pattern is not :trend(_, _), window.size <= size_of_window(pattern)

  claim completes(pattern, unchanged(levels), window)
    == any side in sides_of(pattern) { has_enough(levels, side, count_of(pattern), window) }
}

proof fn trigger_has_enough(
  trigger: Trigger,
  rule: PanelRule,
  pattern: Pattern,
  levels: [Level],
  entries: [Entry],
) {
  require entries.size > 0, are_in_turn(entries, levels.size)
  require rule.pattern.inner() == pattern, is_trigger_for(trigger, rule, levels.size)

  spec newest = entries[entries.size - 1]
  spec side = counted_region(trigger)
  spec window = window_of(rule, pattern, newest.position, newest.level, entries)

  claim trigger.fires_on(levels, entries)
    == (watches(trigger, side, newest.level)
      and has_enough(levels, side, count_of(pattern), window))

  sequence = sequence_of(rule, newest.position, newest.level)
  run_has_no_gaps(entries, sequence, rule.on_missing, levels.size)
  round_so_far(entries[..entries.size - 1], levels.size)
  prove hits_of(entries, sequence, levels, side).last_items(size_of_window(pattern))
    == window.map(r => lies_in(unchanged(levels), side, r))
}

spec fn fires_during(trigger: Trigger, levels: [Level], kept: [Entry], round: [Entry]) -> Bool {
  round.size > 0
    and (fires_during(trigger, levels, kept, round[..round.size - 1])
      or trigger.fires_on(levels, kept + round))
}

proof fn pattern_fires_alike(
  rule: PanelRule,
  pattern: Pattern,
  triggers: [Trigger],
  levels: [Level],
  kept: [Entry],
  round: [Entry],
) {
  require rule.pattern.inner() == pattern,
    cover(triggers, rule, levels.size),
    are_in_turn(kept + round, levels.size)

  claim (due_along(rule, pattern, unchanged(levels), kept, round).size > 0)
    == any trigger in triggers {
      is_trigger_for(trigger, rule, levels.size) and fires_during(trigger, levels, kept, round)
    }

  newest = round.last() else return
  entries = kept + round
  pattern_fires_alike(rule, pattern, triggers, levels, kept, round[..round.size - 1])
  window = window_of(rule, pattern, newest.position, newest.level, entries)
  completes_on_a_side(pattern, levels, window)
  prove every trigger in triggers {
    if is_trigger_for(trigger, rule, levels.size) {
      trigger.fires_on(levels, entries)
        == (watches(trigger, counted_region(trigger), newest.level)
          and has_enough(levels, counted_region(trigger), count_of(pattern), window))
    }
  } by {
    trigger_has_enough(trigger, rule, pattern, levels, entries)
  }

  // So the newest reading completes the pattern just if it sets off one of the rule's triggers.
  prove completes(pattern, unchanged(levels), window) == any trigger in triggers {
    is_trigger_for(trigger, rule, levels.size) and trigger.fires_on(levels, entries)
  }
}

proof fn round_starts_empty(kept: [Entry], round: [Entry], position: Int) {
  require every entry in kept { entry.position < position }
  require every entry in round { entry.position == position }

  claim identical(
    run_of(kept + round, :of_round(position), :bridge),
    run_of(round, :of_all, :bridge),
  )

  if round.size == 0 {
    run_is_from_entries(kept, :of_round(position), :bridge)
  } else {
    round_starts_empty(kept, round[..round.size - 1], position)
  }
}

// The reading that completes a spread is on one side, and comes after one on the other.
proof fn spread_fires_alike(
  line: Size,
  levels: [Level],
  kept: [Entry],
  round: [Entry],
  position: Int,
) {
  require every entry in kept { entry.position < position }
  require every entry in round { entry.position == position }

  claim is_spread(line, unchanged(levels), round)
    == (fires_during(:tally(1, :above(line), :below(line)), levels, kept, round)
      or fires_during(:tally(1, :below(line), :above(line)), levels, kept, round))

  newest = round.last() else return
  earlier = round[..round.size - 1]
  prove identical((kept + round)[..kept.size + round.size - 1], kept + earlier)
  spread_fires_alike(line, levels, kept, earlier, position)
  round_starts_empty(kept, earlier, position)
  reading = newest.reading() else return
  prove not (lies_in(unchanged(levels), :above(line), reading)
    and lies_in(unchanged(levels), :below(line), reading))
  before = run_of(earlier, :of_all, :bridge)
  prove every side: Region {
    (hits_of(kept + earlier, :of_round(position), levels, side).count(is_hit => is_hit) >= 1)
      == any r in before { lies_in(unchanged(levels), side, r) }
  }
}

proof fn rule_fires_alike(
  rule: PanelRule,
  triggers: [Trigger],
  levels: [Level],
  kept: [Entry],
  round: [Entry],
  position: Int,
) {
  require levels.size >= 1,
    cover(triggers, rule, levels.size),
    are_in_turn(kept + round, levels.size)
  require every entry in kept { entry.position < position }
  require every entry in round { entry.position == position }

  claim (due(rule, unchanged(levels), kept, round).size > 0) == any trigger in triggers {
    is_trigger_for(trigger, rule, levels.size) and fires_during(trigger, levels, kept, round)
  }

  match rule.pattern {
    :each_level(pattern) | :across_levels(pattern) | :this_round(pattern) => {
      pattern_fires_alike(rule, pattern, triggers, levels, kept, round)
    }
    :spread(line) => {
      spread_fires_alike(line, levels, kept, round, position)
      prove any trigger in triggers {
        is_trigger_for(trigger, rule, levels.size) and watches(trigger, rule.sides()[0], 0)
      }

      prove any trigger in triggers {
        is_trigger_for(trigger, rule, levels.size) and watches(trigger, rule.sides()[1], 0)
      }
    }
  }
}

proof fn fire_in_round(triggers: [Trigger], levels: [Level], kept: [Entry], round: [Entry]) {
  claim have_fired(triggers, levels, kept + round)
    == (have_fired(triggers, levels, kept)
      or any trigger in triggers { fires_during(trigger, levels, kept, round) })

  if round.size > 0 {
    fire_in_round(triggers, levels, kept, round[..round.size - 1])
  }
}

spec fn are_full(log: [List<F64?>], levels: Int) -> Bool {
  levels >= 1 and fits_size(levels) and fits_size(log.size) and every values in log {
    values.size == levels and every value in values { value is not none }
  }
}

proof fn round_is_in_turn(kept: [Entry], position: Size, values: [F64?], size: Int) {
  require values.size >= 1,
    fits_size(values.size),
    0 <= size <= values.size,
    every value in values { value is not none }
  require are_in_turn(kept, values.size), place_after(kept, values.size) == (position, 0)

  spec round = entries_of(position, values)

  claim are_in_turn(kept + round[..size], values.size)

  if size > 0 { round_is_in_turn(kept, position, values, size - 1) }
}

proof fn log_is_in_turn(log: [List<F64?>], levels: Int) {
  require are_full(log, levels)

  claim are_in_turn(all_entries(log), levels)
    and place_after(all_entries(log), levels) == (log.size, 0)
  claim every entry in all_entries(log) {
    0 <= entry.position < log.size and identical(entry.value, log[entry.position][entry.level])
  }

  values = log.last() else return
  log_is_in_turn(log[..log.size - 1], levels)
  round_is_in_turn(all_entries(log[..log.size - 1]), log.size - 1, values, levels)
}

proof fn has_columns(
  panel: Panel,
  chain: PanelChain,
  probabilities: [Probabilities],
  log: [List<F64?>],
) {
  require fits_size(log.size),
    panel.can_occur(log, probabilities),
    panel.are_chances(chain.chances, probabilities)

  claim are_full(log, panel.levels.size) and are_in_turn(all_entries(log), panel.levels.size)
  claim every entry in all_entries(log) { chain.column_of(panel.levels, entry) is not none }

  log_is_in_turn(log, panel.levels.size)
}

// Until a rule first fires, nothing is rejected, and so nothing is forgotten.
proof fn fire_alike(panel: Panel, triggers: [Trigger], log: [List<F64?>]) {
  require are_full(log, panel.levels.size),
    are_triggers_for(triggers, panel.rules, panel.levels.size)

  claim have_fired(triggers, panel.levels, all_entries(log)) == panel.has_fired(log)
  claim panel.has_fired(log)
    or identical(History.of_new_monitor(panel, log).kept(), all_entries(log))

  values = log.last() else return
  (earlier, levels) = (log[..log.size - 1], panel.levels)
  (kept, round) = (all_entries(earlier), entries_of(earlier.size, values))
  history = History.of_new_monitor(panel, log)
  prove panel.has_fired(log) == (panel.has_fired(earlier) or history.due_at_end().size > 0)
  fire_alike(panel, triggers, earlier)
  log_is_in_turn(earlier, levels.size)
  log_is_in_turn(log, levels.size)
  fire_in_round(triggers, levels, kept, round)
  prove every rule in panel.rules {
    (due(rule, unchanged(levels), kept, round).size > 0) == any trigger in triggers {
      is_trigger_for(trigger, rule, levels.size) and fires_during(trigger, levels, kept, round)
    }
  } by {
    rule_fires_alike(rule, triggers, levels, kept, round, earlier.size)
  }

  prove (all_due(panel.rules, unchanged(levels), kept, round).size > 0)
    == any rule in panel.rules { due(rule, unchanged(levels), kept, round).size > 0 }
}
