// Why what a counter remembers is enough for the chain to raise the alarm just when one fires.

part of chains

// The hits that have had at most this many misses since. Each reading is true if it's a hit.
spec fn recent_hits(readings: [Bool], misses: Int) -> Int {
  claim result >= 0

  is_hit = readings.last() else return 0
  if misses < 0 { return 0 }
  earlier = readings[..readings.size - 1]
  if is_hit { recent_hits(earlier, misses) + 1 } else { recent_hits(earlier, misses - 1) }
}

pub spec fn Counter.remembers(self, streaks: [Streak], readings: [Bool]) -> Bool {
  @are_fresh(streaks) and every misses in 0..=@window - @count {
    held(streaks, misses) == recent_hits(readings, misses)
  }
}

pub spec fn Counter.is_set_off_by(self, readings: [Bool]) -> Bool {
  readings.last() == true and readings.last_items(@window).count(is_hit => is_hit) >= @count
}

// A window has enough hits just if that many come before too many misses, counting back.
proof fn hits_in_window(readings: [Bool], hits: Int, misses: Int) {
  require hits >= 0, misses >= -1

  spec window = readings[readings.size - min(max(hits + misses, 0), readings.size)..]

  claim (window.count(is_hit => is_hit) >= hits) == (recent_hits(readings, misses) >= hits)

  if readings.last() is some(is_hit) and hits > 0 and misses >= 0 {
    earlier = readings[..readings.size - 1]
    if is_hit {
      hits_in_window(earlier, hits - 1, misses)
    } else {
      hits_in_window(earlier, hits, misses - 1)
    }
  }
}

// A counter that remembers the earlier readings raises the alarm just if the newest sets it off,
// and otherwise remembers that one too.
pub proof fn step_is_right(
  counter: Counter,
  streaks: [Streak],
  next: [Streak],
  earlier: [Bool],
  is_hit: Bool,
) {
  require counter.remembers(streaks, earlier)

  spec readings = earlier + [is_hit]

  claim alarms(counter, streaks, is_hit) == counter.is_set_off_by(readings)
  claim if counter.steps_to(streaks, is_hit, next) { counter.remembers(next, readings) }

  prove readings[..readings.size - 1] == earlier
  hits_in_window(readings, counter.count, counter.window - counter.count)
}

spec fn Counter.hits_in(self, zones: Zones, history: [F64]) -> [Bool] {
  history.map(value => zones.is_in(@region, value))
}

proof fn hits_decide(counter: Counter, zones: Zones, history: [F64]) {
  require history.size > 0

  spec earlier = counter.hits_in(zones, history[..history.size - 1])
  spec readings = counter.hits_in(zones, history)

  claim readings == earlier + [zones.is_in(counter.region, history[history.size - 1])]
  claim counter.fires_on(zones, history) == counter.is_set_off_by(readings)
}

spec fn all_remember(memory: Memory, counters: [Counter], zones: Zones, history: [F64]) -> Bool {
  memory.size == counters.size and every i, counter in counters {
    counter.remembers(memory[i], counter.hits_in(zones, history))
  }
}

proof fn memory_is_enough(
  memory: Memory,
  next: Memory,
  counters: [Counter],
  zones: Zones,
  history: [F64],
) {
  require history.size > 0, all_remember(memory, counters, zones, history[..history.size - 1])

  spec newest = history[history.size - 1]

  claim any_alarms(memory, counters, zones, newest)
    == any counter in counters { counter.fires_on(zones, history) }
  claim if all_step_to(memory, counters, zones, newest, next) {
    all_remember(next, counters, zones, history)
  }

  prove every i, counter in counters {
    alarms(counter, memory[i], zones.is_in(counter.region, newest))
      == counter.fires_on(zones, history)
  } by {
    hits_decide(counter, zones, history)
    earlier = counter.hits_in(zones, history[..history.size - 1])
    step_is_right(counter, memory[i], [], earlier, zones.is_in(counter.region, newest))
  }

  if all_step_to(memory, counters, zones, newest, next) {
    prove every i, counter in counters {
      counter.remembers(next[i], counter.hits_in(zones, history))
    }
  }
}

spec fn is_blank(memory: Memory, counters: [Counter]) -> Bool {
  memory.size == counters.size and every streaks in memory { streaks.is_empty() }
}

spec fn is_row(
  row: Row,
  memory: Memory,
  memories: [Memory],
  counters: [Counter],
  zones: Zones,
  chances: [Chance],
) -> Bool {
  row.size == chances.size and every i, chance in chances {
    (row[i] is none) == any_alarms(memory, counters, zones, chance.value)
      and if row[i] is some(to) {
        to < memories.size and all_step_to(memory, counters, zones, chance.value, memories[to])
      }
  }
}

spec fn are_rows(
  rows: [Row],
  memories: [Memory],
  counters: [Counter],
  zones: Zones,
  chances: [Chance],
) -> Bool {
  rows.size <= memories.size and every state, row in rows {
    is_row(row, memories[state], memories, counters, zones, chances)
  }
}

// Readings always lead to a state whose memory is right for them.
proof fn chain_follows(
  chain: Chain,
  memories: [Memory],
  counters: [Counter],
  zones: Zones,
  history: [F64],
) {
  require memories.size == chain.rows.size, is_blank(memories[0], counters)
  require are_rows(chain.rows, memories, counters, zones, chain.chances)

  claim chain.follows(counters, zones, history)
  claim if chain.state_after(zones, history) is some(state) {
    0 <= state < memories.size and all_remember(memories[state], counters, zones, history)
  }

  newest = history.last() else return
  earlier = history[..history.size - 1]
  chain_follows(chain, memories, counters, zones, earlier)
  state = chain.state_after(zones, earlier) else return
  column = chain.column_of(zones, newest) else return
  value = chain.chances[column].value
  prove every counter in counters {
    zones.is_in(counter.region, value) == zones.is_in(counter.region, newest)
  } by {
    zone_decides(zones, counter.region, value, newest)
  }

  to = chain.rows[state][column] else state
  memory_is_enough(memories[state], memories[to], counters, zones, history)
}

pub proof fn stays_quiet(chain: Chain, zones: Zones, history: [F64]) {
  require not chain.has_alarm(),
    every value in history { chain.column_of(zones, value) is not none }

  claim chain.state_after(zones, history) is some(state) and 0 <= state < chain.rows.size

  if history.size > 0 { stays_quiet(chain, zones, history[..history.size - 1]) }
}
