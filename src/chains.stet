// Turns a chart's zone rules into a Markov chain, whose states are what the rules remember of past
// readings.
//
// panel_chains.stet has its own `build` and `memory_after`, which go from level to level. A chart
// could use those as a panel of one level, but its wait would take a few percent more work, and its
// proof would have to go through rounds and levels. What the two share is in waits.stet.

part proofs/chains

import ./counters { Counter, Memory, Streak, alarms, step_is_right }
import ./markov { State }
import ./probabilities { Chance }
import ./waits { Row, has_alarm, row_for, states_of }
import ./zones { Zones, zone_decides }

// Which state follows which, kept apart from how likely that is so that it can be proved exactly.
pub type Chain { pub readonly chances: List<Chance>, pub readonly rows: List<Row> }
  claim @rows.size >= 1
  claim every row in @rows {
    row.size == @chances.size and every entry in row {
      if entry is some(to) { to < @rows.size }
    }
  }

// Returns none if any counter fires on the value.
fn memory_after(memory: Memory, counters: [Counter], zones: Zones, value: F64) -> Memory? {
  require memory.size == counters.size

  claim (result is none) == any_alarms(memory, counters, zones, value)
  claim if result is some(next) { all_step_to(memory, counters, zones, value, next) }

  var next = Memory()
  for i, counter in counters {
    next.push(try counter.after(memory[i], zones.is_in(counter.region, value)))
  }

  next
}

// Returns the states that readings can reach without an alarm, starting with that of no readings.
// Returns none as soon as it finds more than the budget.
pub fn build(
  counters: [Counter],
  zones: Zones,
  take chances: List<Chance>,
  budget: Size,
) -> Chain? {
  claim if result is some(chain) { 1 <= chain.rows.size <= budget }
  claim if result is none { need_more_than(budget, counters, zones, old chances) }
  claim if result is some(chain) { identical(chain.chances, old chances) }
  claim if result is some(chain) {
    every history: List<F64> { chain.follows(counters, zones, history) }
  }

  claim terminates

  // A memory's position in the set is its state's number. Those without a row are still to do.
  var memories = Set<Memory>(), rows = List<Row>()
  memories.add(counters.map(_ => List<Streak>()))
  while rows.size < memories.size {
    invariant are_rows(rows, memories.keys(), counters, zones, chances)
    invariant are_reached(memories.keys(), counters, zones, chances)
    decreases budget - rows.size

    if memories.size > budget { return none }
    memory = copy memories.key_at(rows.size)
    rows.push(
      row_for(chances, edit memories, value => memory_after(memory, counters, zones, value))
    )
  }

  chain = Chain { chances, rows }
  prove every history: List<F64> { chain.follows(counters, zones, history) } by {
    chain_follows(chain, memories.keys(), counters, zones, history)
  }

  chain
}

pub fn Chain.states(self) -> List<State> { states_of(@rows, @chances) }

// The claims are written in terms of these definitions, which are never compiled.

// A history is the values of all the readings so far, oldest first.
pub spec fn fires_on(counter: Counter, zones: Zones, history: [F64]) -> Bool {
  history.last() is some(newest)
    and zones.is_in(counter.region, newest)
    and history.last_items(counter.window).count(value => zones.is_in(counter.region, value))
      >= counter.count
}

// Whether any counter has fired, on the newest reading or before.
pub spec fn have_fired(counters: [Counter], zones: Zones, history: [F64]) -> Bool {
  history.size > 0
    and (have_fired(counters, zones, history[..history.size - 1])
      or any counter in counters { fires_on(counter, zones, history) })
}

// Which of the chances is for the value's zone.
pub spec fn Chain.column_of(self, zones: Zones, value: F64) -> Int? {
  @chances.find_where(chance => zones.zone_of(chance.value) == zones.zone_of(value))
}

// The state that the readings lead to, or none if they raise the alarm on the way.
pub spec fn Chain.state_after(self, zones: Zones, history: [F64]) -> Int? {
  newest = history.last() else return 0
  state = try @state_after(zones, history[..history.size - 1])
  row = try @rows.get(state)
  to = try try row.get(try @column_of(zones, newest))
  Int(to)
}

// Whether the chain raises the alarm just if a counter fires, given that it has each reading's
// zone.
pub spec fn Chain.follows(self, counters: [Counter], zones: Zones, history: [F64]) -> Bool {
  if every value in history { @column_of(zones, value) is not none } {
    (@state_after(zones, history) is none) == have_fired(counters, zones, history)
  }
}

// Whether readings can bring the counters to more different memories than this, with no alarm.
pub spec fn need_more_than(
  budget: Int,
  counters: [Counter],
  zones: Zones,
  chances: [Chance],
) -> Bool {
  any memories: Set<Memory> {
    memories.size > budget and are_reached(memories.keys(), counters, zones, chances)
  }
}

// Whether the first memory is that of no readings, and each other follows from one before it.
spec fn are_reached(
  memories: [Memory],
  counters: [Counter],
  zones: Zones,
  chances: [Chance],
) -> Bool {
  memories.size > 0 and is_blank(memories[0], counters) and every to in 1..memories.size {
    any from in 0..to {
      leads_to(memories[from], memories[to], counters, zones, chances)
    }
  }
}

spec fn leads_to(
  memory: Memory,
  next: Memory,
  counters: [Counter],
  zones: Zones,
  chances: [Chance],
) -> Bool {
  any chance in chances {
    not any_alarms(memory, counters, zones, chance.value)
      and all_step_to(memory, counters, zones, chance.value, next)
  }
}

spec fn any_alarms(memory: Memory, counters: [Counter], zones: Zones, value: F64) -> Bool {
  memory.size == counters.size and any i, counter in counters {
    alarms(counter, memory[i], zones.is_in(counter.region, value))
  }
}

spec fn all_step_to(
  memory: Memory,
  counters: [Counter],
  zones: Zones,
  value: F64,
  next: Memory,
) -> Bool {
  memory.size == counters.size and next.size == counters.size and every i, counter in counters {
    counter.steps_to(memory[i], zones.is_in(counter.region, value), next[i])
  }
}
