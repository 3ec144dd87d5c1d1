// Why a chart's chain raises the alarm just when one of its counters fires.

part of chains

spec fn hits_in(counter: Counter, zones: Zones, history: [F64]) -> [Bool] {
  history.map(value => zones.is_in(counter.region, value))
}

proof fn hits_decide(counter: Counter, zones: Zones, history: [F64]) {
  require history.size > 0

  spec earlier = hits_in(counter, zones, history[..history.size - 1])
  spec readings = hits_in(counter, zones, history)

  claim readings == earlier + [zones.is_in(counter.region, history[history.size - 1])]
  claim fires_on(counter, zones, history) == counter.is_set_off_by(readings)
}

spec fn all_remember(memory: Memory, counters: [Counter], zones: Zones, history: [F64]) -> Bool {
  memory.size == counters.size and every i, counter in counters {
    counter.remembers(memory[i], hits_in(counter, zones, history))
  }
}

proof fn memory_is_enough(
  memory: Memory,
  next: Memory,
  counters: [Counter],
  zones: Zones,
  history: [F64],
) {
  require history.size > 0, all_remember(memory, counters, zones, history[..history.size - 1])

  spec newest = history[history.size - 1]

  claim any_alarms(memory, counters, zones, newest)
    == any counter in counters { fires_on(counter, zones, history) }
  claim if all_step_to(memory, counters, zones, newest, next) {
    all_remember(next, counters, zones, history)
  }

  prove every i, counter in counters {
    alarms(counter, memory[i], zones.is_in(counter.region, newest))
      == fires_on(counter, zones, history)
  } by {
    hits_decide(counter, zones, history)
    earlier = hits_in(counter, zones, history[..history.size - 1])
    step_is_right(counter, memory[i], [], earlier, zones.is_in(counter.region, newest))
  }

  if all_step_to(memory, counters, zones, newest, next) {
    prove every i, counter in counters {
      counter.remembers(next[i], hits_in(counter, zones, history))
    }
  }
}

spec fn is_blank(memory: Memory, counters: [Counter]) -> Bool {
  memory.size == counters.size and every streaks in memory { streaks.is_empty() }
}

spec fn is_row(
  row: Row,
  memory: Memory,
  memories: [Memory],
  counters: [Counter],
  zones: Zones,
  chances: [Chance],
) -> Bool {
  row.size == chances.size and every i, chance in chances {
    (row[i] is none) == any_alarms(memory, counters, zones, chance.value)
      and if row[i] is some(to) {
        to < memories.size and all_step_to(memory, counters, zones, chance.value, memories[to])
      }
  }
}

spec fn are_rows(
  rows: [Row],
  memories: [Memory],
  counters: [Counter],
  zones: Zones,
  chances: [Chance],
) -> Bool {
  rows.size <= memories.size and every state, row in rows {
    is_row(row, memories[state], memories, counters, zones, chances)
  }
}

// Readings always lead to a state whose memory is right for them.
proof fn chain_follows(
  chain: Chain,
  memories: [Memory],
  counters: [Counter],
  zones: Zones,
  history: [F64],
) {
  require memories.size == chain.rows.size, is_blank(memories[0], counters)
  require are_rows(chain.rows, memories, counters, zones, chain.chances)

  claim chain.follows(counters, zones, history)
  claim if chain.state_after(zones, history) is some(state) {
    0 <= state < memories.size and all_remember(memories[state], counters, zones, history)
  }

  newest = history.last() else return
  earlier = history[..history.size - 1]
  chain_follows(chain, memories, counters, zones, earlier)
  state = chain.state_after(zones, earlier) else return
  column = chain.column_of(zones, newest) else return
  value = chain.chances[column].value
  prove every counter in counters {
    zones.is_in(counter.region, value) == zones.is_in(counter.region, newest)
  } by {
    zone_decides(zones, counter.region, value, newest)
  }

  to = chain.rows[state][column] else state
  memory_is_enough(memories[state], memories[to], counters, zones, history)
}

pub proof fn stays_quiet(chain: Chain, zones: Zones, history: [F64]) {
  require not has_alarm(chain.rows),
    every value in history { chain.column_of(zones, value) is not none }

  claim chain.state_after(zones, history) is some(state) and 0 <= state < chain.rows.size

  if history.size > 0 { stays_quiet(chain, zones, history[..history.size - 1]) }
}
