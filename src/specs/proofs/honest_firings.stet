// Why a panel's firings are what someone would find by hand, from the rounds that it was given.

part of histories

// Whether the round at this position is forgotten by the end of the log, through a fresh start or
// as the panel declared.
pub spec fn History.is_forgotten(self, position: Int) -> Bool {
  position < @since or match @panel.after_rejection {
    :keep => false
    :drop => @was_rejected(position)
    :start_afresh => any later in position..@log.size { @was_rejected(later) }
  }
}

pub spec fn History.was_rejected(self, position: Int) -> Bool {
  0 <= position < @log.size and most_severe(@before(position + 1).due_at_end()) is :reject
}

// A reading, or a gap, is kept unless its round was declared forgotten.
pub proof fn forgets_just_as_declared(history: History, position: Int, level: Int) {
  require 0 <= position < history.log.size, 0 <= level < history.log[position].size
  decreases history.log.size

  claim (any entry in history.kept() { entry.position == position and entry.level == level })
    == not history.is_forgotten(position)

  last = history.log.size - 1

  if position < last {
    earlier = history.before(last)
    forgets_just_as_declared(earlier, position, level)
    prove every at in 0..last { identical(earlier.before(at + 1), history.before(at + 1)) }
    prove identical(history.before(last + 1), history)
  } else {
    prove identical(history.before(last + 1), history)
    prove entries_of(position, history.log[position])[level].level == level
  }
}

// What someone would check by hand against the log, to see that no firing is a false accusation.
pub proof fn firings_are_honest(outcome: RoundOutcome, history: History) {
  spec panel = history.panel
  spec lots = history.lots

  require is_right(outcome, history),
    every values in history.log { values.size == panel.levels.size }

  claim every firing in outcome.firings {
    panel.rules.has(firing.rule)
      and is_well_cited(firing.rule, firing.readings, lots, outcome.position)
      and every r in firing.readings { history.may_cite(r) }
  }

  last = history.log.size - 1
  earlier = history.before(last)
  (kept, round) = (earlier.kept(), entries_of(last, history.log[last]))
  kept_is_in_order(earlier)
  prove every entry in kept { not earlier.is_forgotten(entry.position) } by {
    forgets_just_as_declared(earlier, entry.position, entry.level)
  }

  prove every rule in panel.rules {
    every firing in due(rule, lots, kept, round) {
      firing.rule == rule
        and is_well_cited(rule, firing.readings, lots, outcome.position)
        and are_among(firing.readings, kept + round)
    }
  } by {
    due_is_honest(rule, lots, kept, round, outcome.position)
  }

  prove every firing in as_due(outcome.firings) {
    panel.rules.has(firing.rule)
      and is_well_cited(firing.rule, firing.readings, lots, outcome.position)
      and are_among(firing.readings, kept + round)
  }
}

// The reading is in the log, and wasn't forgotten before the last round.
spec fn History.may_cite(self, reading: LevelReading) -> Bool {
  reading.position < @log.size
    and reading.level < @log[reading.position].size
    and identical(@log[reading.position][reading.level], some(reading.value))
    and not @before(@log.size - 1).is_forgotten(reading.position)
}

// The readings are in order, end in this round, are in the rule's scope and make up its pattern.
spec fn is_well_cited(rule: PanelRule, cited: [LevelReading], lots: Lots, position: Int) -> Bool {
  newest = cited.last() else return false
  newest.position == position
    and is_in_order(cited)
    and (every r in cited {
      match rule.pattern {
        :each_level(_) => r.level == newest.level
        :across_levels(_) => true
        :this_round(_) | :spread(_) => r.position == position
      }
    })
    and match rule.pattern {
      :each_level(pattern) | :across_levels(pattern) | :this_round(pattern) =>
        satisfies(pattern, lots, cited)
      :spread(line) => {
        all_lie_in(lots, :either_side(line), cited)
          and not all_lie_in(lots, :same_side(line), cited)
      }
    }
}

spec fn satisfies(pattern: Pattern, lots: Lots, cited: [LevelReading]) -> Bool {
  match pattern {
    :run(count, region) => cited.size == count and all_lie_in(lots, region, cited)
    :zone(count, window, region) =>
      count <= cited.size <= window and all_lie_in(lots, region, cited)
    :trend(count, direction) => {
      cited.size == count
        and all_move(direction, without_levels(cited))
        and came_under_same_zones(lots, cited)
    }
  }
}

spec fn came_under_same_zones(lots: Lots, cited: [LevelReading]) -> Bool {
  every a in cited {
    every b in cited { lots.zones_of(a) == lots.zones_of(b) }
  }
}

spec fn all_lie_in(lots: Lots, region: Region, cited: [LevelReading]) -> Bool {
  :same_side(line) = region else return every r in cited { lies_in(lots, region, r) }
  (every r in cited { lies_in(lots, :above(line), r) })
    or every r in cited { lies_in(lots, :below(line), r) }
}

spec fn is_in_order(readings: [LevelReading]) -> Bool {
  every j, b in readings {
    every i in 0..j {
      readings[i].position < b.position
        or (readings[i].position == b.position and readings[i].level < b.level)
    }
  }
}

spec fn are_among(readings: [LevelReading], entries: [Entry]) -> Bool {
  every r in readings {
    any entry in entries { identical(entry.reading(), some(r)) }
  }
}

spec fn come_in_order(entries: [Entry]) -> Bool {
  every j, b in entries {
    every i in 0..j {
      entries[i].position < b.position
        or (entries[i].position == b.position and entries[i].level < b.level)
    }
  }
}

proof fn kept_is_in_order(history: History) {
  decreases history.log.size

  claim come_in_order(history.kept())

  if history.log.size > 0 { kept_is_in_order(history.before(history.log.size - 1)) }
}

proof fn run_is_in_order(entries: [Entry], sequence: Sequence, on_missing: OnMissing) {
  require come_in_order(entries)

  claim is_in_order(run_of(entries, sequence, on_missing))

  if entries.size > 0 {
    run_is_in_order(entries[..entries.size - 1], sequence, on_missing)
  }
}

proof fn involved_satisfy(pattern: Pattern, lots: Lots, window: [LevelReading]) {
  require completes(pattern, lots, window),
    window.size <= size_of_window(pattern),
    is_in_order(window)

  spec cited = involved(pattern, lots, window)

  claim satisfies(pattern, lots, cited)
  claim is_in_order(cited)
  claim identical(cited.last(), window.last())
  claim every r in cited {
    any seen in window { identical(r, seen) }
  }
}

proof fn along_is_honest(
  rule: PanelRule,
  pattern: Pattern,
  lots: Lots,
  kept: [Entry],
  round: [Entry],
  position: Size,
) {
  require rule.pattern.inner() == pattern, come_in_order(kept + round)
  require every entry in round {
    entry.position == position and Size.of(entry.level) is not none
  }

  claim every firing in due_along(rule, pattern, lots, kept, round) {
    firing.rule == rule
      and is_well_cited(rule, firing.readings, lots, position)
      and are_among(firing.readings, kept + round)
  }

  newest = round.last() else return
  entries = kept + round
  along_is_honest(rule, pattern, lots, kept, round[..round.size - 1], position)
  window = window_of(rule, pattern, position, newest.level, entries)
  if newest.value is not none and completes(pattern, lots, window) {
    sequence = sequence_of(rule, position, newest.level)
    run_is_from_entries(entries, sequence, rule.on_missing)
    run_is_in_order(entries, sequence, rule.on_missing)
    involved_satisfy(pattern, lots, window)
    prove identical(window.last(), newest.reading())
    prove are_among(involved(pattern, lots, window), entries)
  }
}

proof fn due_is_honest(rule: PanelRule, lots: Lots, kept: [Entry], round: [Entry], position: Size) {
  require come_in_order(kept + round)
  require every entry in round {
    entry.position == position and Size.of(entry.level) is not none
  }

  claim every firing in due(rule, lots, kept, round) {
    firing.rule == rule
      and is_well_cited(rule, firing.readings, lots, position)
      and are_among(firing.readings, kept + round)
  }

  if rule.pattern.inner() is some(pattern) {
    along_is_honest(rule, pattern, lots, kept, round, position)
  } else if rule.pattern is :spread(line) and is_spread(line, lots, round) {
    prove every i, entry in round { identical((kept + round)[kept.size + i], entry) }
    spread_is_honest(rule, line, lots, round, position)
  }
}

proof fn spread_is_honest(rule: PanelRule, line: Size, lots: Lots, round: [Entry], position: Size) {
  require rule.pattern == :spread(line), is_spread(line, lots, round), come_in_order(round)
  require every entry in round { entry.position == position }

  spec cited = all_beyond(line, lots, round)

  claim is_well_cited(rule, cited, lots, position) and are_among(cited, round)

  run_is_from_entries(round, :of_all, :bridge)
  run_is_in_order(round, :of_all, :bridge)
  prove are_among(cited, round)
  prove is_in_order(cited)
  prove any r in cited { lies_in(lots, :above(line), r) }
  prove any r in cited { lies_in(lots, :below(line), r) }
}
