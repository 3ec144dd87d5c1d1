// Turns a chart's zone rules into a Markov chain, whose states are what the rules remember of past
// readings.

part proofs/chains

import math
import ./counters { Counter, Memory, Streak, alarms, step_is_right }
import ./markov { Move, State }
import ./probabilities { Chance }
import ./zones { Zones, zone_decides }

// Which state follows which, kept apart from how likely that is so that it can be proved exactly.
pub type Chain { pub readonly chances: List<Chance>, pub readonly rows: List<Row> }
  claim @rows.size >= 1
  claim every row in @rows {
    row.size == @chances.size and every entry in row {
      if entry is some(to) { to < @rows.size }
    }
  }

// A state's row has an entry for each of the chain's chances: the state that a reading in that zone
// leads to, or none if it raises the alarm.
pub type Row = List<Size?>

// Returns none if any counter fires on the value.
fn memory_after(memory: Memory, counters: [Counter], zones: Zones, value: F64) -> Memory? {
  require memory.size == counters.size

  claim (result is none) == any_alarms(memory, counters, zones, value)
  claim if result is some(next) { all_step_to(memory, counters, zones, value, next) }

  var next = Memory()
  for i, counter in counters {
    next.push(try counter.after(memory[i], zones.is_in(counter.region, value)))
  }

  next
}

// Returns the states that readings can reach without an alarm, starting with that of no readings.
// Returns none as soon as it finds more than the budget.
pub fn build(
  counters: [Counter],
  zones: Zones,
  take chances: List<Chance>,
  budget: Size,
) -> Chain? {
  claim if result is some(chain) { 1 <= chain.rows.size <= budget }
  claim if result is none { need_more_than(budget, counters, zones, old chances) }
  claim if result is some(chain) { identical(chain.chances, old chances) }
  claim if result is some(chain) {
    every history: List<F64> { chain.follows(counters, zones, history) }
  }

  claim terminates

  // A memory's position in the set is its state's number. Those without a row are still to do.
  var memories = Set<Memory>(), rows = List<Row>()
  memories.add(counters.map(_ => List<Streak>()))
  while rows.size < memories.size {
    invariant are_rows(rows, memories.keys(), counters, zones, chances)
    invariant are_reached(memories.keys(), counters, zones, chances)
    decreases budget - rows.size

    if memories.size > budget { return none }
    rows.push(row_for(rows.size, edit memories, counters, zones, chances))
  }

  chain = Chain { chances, rows }
  prove every history: List<F64> { chain.follows(counters, zones, history) } by {
    chain_follows(chain, memories.keys(), counters, zones, history)
  }

  chain
}

// Adds the memories that the state leads to, if they're new.
fn row_for(
  state: Size,
  edit memories: Set<Memory>,
  counters: [Counter],
  zones: Zones,
  chances: [Chance],
) -> Row {
  require state < memories.size

  claim (old memories).keys().is_prefix_of(memories.keys())
  claim is_row(result, (old memories).key_at(state), memories.keys(), counters, zones, chances)
  claim every added in (old memories).size..memories.size {
    leads_to((old memories).key_at(state), memories.key_at(added), counters, zones, chances)
  }

  memory = copy memories.key_at(state)
  var row = Row()
  for chance in chances {
    next = memory_after(memory, counters, zones, chance.value) else {
      row.push(none)
      continue
    }

    row.push(number_of(next, edit memories))
  }

  row
}

// The number of the memory's state, which is added if it's new.
pub fn number_of(take memory: Memory, edit memories: Set<Memory>) -> Size {
  memories.position(memory) else {
    _ = memories.put(memory)
    memories.size - 1
  }
}

pub fn Chain.has_alarm(self) -> Bool { @rows.any(row => row.has(none)) }

pub fn Chain.states(self) -> List<State> { states_of(@rows, @chances) }

// The states with the probability of each step. Zones that lead to the same state make one move, so
// that neither the work nor the rounding in each step of the search grows with the number of zones.
pub fn states_of(rows: [Row], chances: [Chance]) -> List<State> {
  rows.map(row => {
    next_states = Set.of(row.filter_map(entry => entry))
    moves = next_states.map(to => Move { to, probability: probability_of(row, to, chances) })
    State { alarm: probability_of(row, none, chances), moves }
  })
}

// The probability that a reading is in any of the zones for which the row has this entry.
fn probability_of(row: Row, entry: Size?, chances: [Chance]) -> F64 {
  var probabilities = List<F64>()
  for i, chance in chances {
    if row[i] == entry { probabilities.push(chance.probability) }
  }

  math.exact_sum(probabilities)
}

// The claims are written in terms of these definitions, which are never compiled.

// A history is the values of all the readings so far, oldest first.
pub spec fn fires_on(counter: Counter, zones: Zones, history: [F64]) -> Bool {
  history.last() is some(newest)
    and zones.is_in(counter.region, newest)
    and history.last_items(counter.window).count(value => zones.is_in(counter.region, value))
      >= counter.count
}

// Whether any counter has fired, on the newest reading or before.
pub spec fn have_fired(counters: [Counter], zones: Zones, history: [F64]) -> Bool {
  history.size > 0
    and (have_fired(counters, zones, history[..history.size - 1])
      or any counter in counters { fires_on(counter, zones, history) })
}

// Which of the chances is for the value's zone.
pub spec fn Chain.column_of(self, zones: Zones, value: F64) -> Int? {
  @chances.find_where(chance => zones.zone_of(chance.value) == zones.zone_of(value))
}

// The state that the readings lead to, or none if they raise the alarm on the way.
pub spec fn Chain.state_after(self, zones: Zones, history: [F64]) -> Int? {
  newest = history.last() else return 0
  state = try @state_after(zones, history[..history.size - 1])
  row = try @rows.get(state)
  to = try try row.get(try @column_of(zones, newest))
  Int(to)
}

// Whether the chain raises the alarm just if a counter fires, given that it has each reading's
// zone.
pub spec fn Chain.follows(self, counters: [Counter], zones: Zones, history: [F64]) -> Bool {
  if every value in history { @column_of(zones, value) is not none } {
    (@state_after(zones, history) is none) == have_fired(counters, zones, history)
  }
}

// Whether readings can bring the counters to more different memories than this, with no alarm.
pub spec fn need_more_than(
  budget: Int,
  counters: [Counter],
  zones: Zones,
  chances: [Chance],
) -> Bool {
  any memories: Set<Memory> {
    memories.size > budget and are_reached(memories.keys(), counters, zones, chances)
  }
}

// Whether the first memory is that of no readings, and each other follows from one before it.
spec fn are_reached(
  memories: [Memory],
  counters: [Counter],
  zones: Zones,
  chances: [Chance],
) -> Bool {
  memories.size > 0 and is_blank(memories[0], counters) and every to in 1..memories.size {
    any from in 0..to {
      leads_to(memories[from], memories[to], counters, zones, chances)
    }
  }
}

spec fn leads_to(
  memory: Memory,
  next: Memory,
  counters: [Counter],
  zones: Zones,
  chances: [Chance],
) -> Bool {
  any chance in chances {
    not any_alarms(memory, counters, zones, chance.value)
      and all_step_to(memory, counters, zones, chance.value, next)
  }
}

spec fn any_alarms(memory: Memory, counters: [Counter], zones: Zones, value: F64) -> Bool {
  memory.size == counters.size and any i, counter in counters {
    alarms(counter, memory[i], zones.is_in(counter.region, value))
  }
}

spec fn all_step_to(
  memory: Memory,
  counters: [Counter],
  zones: Zones,
  value: F64,
  next: Memory,
) -> Bool {
  memory.size == counters.size and next.size == counters.size and every i, counter in counters {
    counter.steps_to(memory[i], zones.is_in(counter.region, value), next[i])
  }
}
