// Why what a trigger remembers is enough for the chain to raise the alarm just when one fires.

part of panel_chains

spec fn is_row(
  row: Row,
  memory: Memory,
  memories: [Memory],
  triggers: [Trigger],
  levels: [Level],
  level: Int,
  chances: [Chance],
) -> Bool {
  row.size == chances.size and every i, chance in chances {
    (row[i] is none) == any_alarms(memory, triggers, levels, level, chance.value)
      and if row[i] is some(to) {
        to < memories.size
          and all_step_to(memory, triggers, levels, level, chance.value, memories[to])
      }
  }
}

spec fn are_rows(
  rows: [List<Row>],
  memories: [Set<Memory>],
  triggers: [Trigger],
  levels: [Level],
  chances: [List<Chance>],
) -> Bool {
  rows.size == memories.size == chances.size == levels.size and every level in 0..levels.size {
    rows[level].size <= memories[level].size and every state, row in rows[level] {
      is_row(
        row,
        memories[level].key_at(state),
        memories[level_following(level, levels.size)].keys(),
        triggers,
        levels,
        level,
        chances[level],
      )
    }
  }
}

proof fn one_more_is_reached(
  memory: Memory,
  next: Memory,
  level: Int,
  triggers: [Trigger],
  levels: [Level],
  chances: [List<Chance>],
) {
  require 0 <= level < levels.size, chances.size == levels.size
  require is_reached(memory, level, triggers, levels, chances)
  require leads_to(memory, next, triggers, levels, level, chances[level])

  spec following = level_following(level, levels.size)

  claim is_reached(next, following, triggers, levels, chances)

  prove every readings: ReadingCount {
    if is_reached_in(readings.count, memory, level, triggers, levels, chances) {
      is_reached(next, following, triggers, levels, chances)
    }
  } by {
    reached_in(
      ReadingCount { count: max(readings.count, 0) + 1 },
      next,
      following,
      triggers,
      levels,
      chances,
    )
  }
}

proof fn reached_in(
  readings: ReadingCount,
  memory: Memory,
  level: Int,
  triggers: [Trigger],
  levels: [Level],
  chances: [List<Chance>],
) {
  require is_reached_in(readings.count, memory, level, triggers, levels, chances)

  claim is_reached(memory, level, triggers, levels, chances)
}

// Whether the streaks are right for the reading that comes after the entries.
spec fn Trigger.remembers(self, streaks: [Streak], levels: [Level], entries: [Entry]) -> Bool {
  sequence = @sequence(place_after(entries, levels.size).0)
  match self {
    :on_level(_, counter) | :across_levels(counter) | :in_round(counter) => {
      counter.remembers(streaks, hits_of(entries, sequence, levels, counter.region))
    }
    :tally(count, first, _) => {
      streaks.sum(streak => streak.hits)
        == min(count, hits_of(entries, sequence, levels, first).count(is_hit => is_hit))
    }
  }
}

spec fn all_remember(
  memory: Memory,
  triggers: [Trigger],
  levels: [Level],
  entries: [Entry],
) -> Bool {
  memory.size == triggers.size
    and every i, trigger in triggers { trigger.remembers(memory[i], levels, entries) }
}

// The value is any in the newest reading's zone.
proof fn trigger_is_right(
  trigger: Trigger,
  streaks: [Streak],
  next: [Streak],
  levels: [Level],
  entries: [Entry],
  value: F64,
) {
  require entries.size > 0, are_in_turn(entries, levels.size)

  spec earlier = entries[..entries.size - 1]
  spec newest = entries[entries.size - 1]
  spec zones = levels[newest.level].zones
  spec ends_round = newest.level == levels.size - 1 and trigger.is_about_one_round()

  require trigger.remembers(streaks, levels, earlier)
  require newest.value is some(real) and zones.zone_of(real) == zones.zone_of(value)

  claim trigger.alarms(streaks, newest.level, zones, value) == trigger.fires_on(levels, entries)
  claim if ends_round and next.is_empty() { trigger.remembers(next, levels, entries) }
  claim if not ends_round and trigger.steps_to(streaks, newest.level, zones, value, next) {
    trigger.remembers(next, levels, entries)
  }

  real = newest.value else return
  sequence = trigger.sequence(newest.position)
  run_is_from_entries(entries, :of_round(newest.position + 1), :bridge)
  prove run_of(entries, :of_round(newest.position + 1), :bridge).size == 0
  region = match trigger {
    :on_level(_, counter) | :across_levels(counter) | :in_round(counter) => counter.region
    :tally(_, first, _) => first
  }

  zone_decides(zones, region, real, value)
  (before, is_hit) = (hits_of(earlier, sequence, levels, region), zones.is_in(region, value))
  prove hits_of(entries, sequence, levels, region)
    == if sequence.takes(newest) { before + [is_hit] } else { before }
  match trigger {
    :on_level(_, counter) | :across_levels(counter) | :in_round(counter) => {
      step_is_right(counter, streaks, next, before, is_hit)
    }
    :tally(_, _, last) => zone_decides(zones, last, real, value)
  }
}

// Readings always lead to a state whose memory is right for them.
proof fn chain_follows(
  chain: PanelChain,
  memories: [Set<Memory>],
  triggers: [Trigger],
  levels: [Level],
  entries: [Entry],
) {
  require are_rows(chain.rows, memories, triggers, levels, chain.chances),
    are_in_turn(entries, levels.size)
  require every level, rows in chain.rows { rows.size == memories[level].size }
  require is_blank(memories[0].key_at(0), triggers)

  spec ahead = memories[place_after(entries, levels.size).1]

  claim chain.follows(triggers, levels, entries)
  claim if chain.state_after(levels, entries) is some(state) {
    0 <= state < ahead.size and all_remember(ahead.key_at(state), triggers, levels, entries)
  }

  newest = entries.last() else return
  (earlier, level) = (entries[..entries.size - 1], newest.level)
  chain_follows(chain, memories, triggers, levels, earlier)
  state = chain.state_after(levels, earlier) else return
  column = chain.column_of(levels, newest) else return
  (memory, value) = (memories[level].key_at(state), chain.chances[level][column].value)
  prove every i, trigger in triggers {
    trigger.alarms(memory[i], level, levels[level].zones, value)
      == trigger.fires_on(levels, entries)
  } by {
    trigger_is_right(trigger, memory[i], [], levels, entries, value)
  }

  prove is_row(
    chain.rows[level][state],
    memory,
    ahead.keys(),
    triggers,
    levels,
    level,
    chain.chances[level],
  )
  to = chain.rows[level][state][column] else return
  prove every i, trigger in triggers {
    trigger.remembers(ahead.key_at(to)[i], levels, entries)
  } by {
    trigger_is_right(trigger, memory[i], ahead.key_at(to)[i], levels, entries, value)
  }
}

pub proof fn stays_quiet(chain: PanelChain, levels: [Level], entries: [Entry]) {
  require not chain.has_alarm(), chain.rows.size == levels.size, are_in_turn(entries, levels.size)
  require every entry in entries { chain.column_of(levels, entry) is not none }

  claim chain.state_after(levels, entries) is some(state)
    and 0 <= state < chain.rows[place_after(entries, levels.size).1].size

  if entries.size > 0 { stays_quiet(chain, levels, entries[..entries.size - 1]) }
}
