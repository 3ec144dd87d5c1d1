// What a chart's wait for a false alarm shares with a panel's. Each turns its rules into a chain of
// states, in chains.stet or panel_chains.stet, and the wait is worked out from that.

import math
import ./counters { Memory }
import ./markov { Move, State }
import ./probabilities { Chance }

// How many states a wait may use, unless its caller says otherwise.
pub const default_budget = 100_000

pub type NoWait =
  | has_trend_rule(name: Text)
  | over_budget(state_budget: Size)
  | too_long
  | not_settled  // Rounding kept the sum from settling. No chart is known to cause this.

pub NoWait is Shown {
  fn text(self) -> Text {
    match self {
      :has_trend_rule(name) => "the zones' probabilities don't say how often \"{name}\" fires"
      :over_budget(state_budget) =>
        "the rules need more states than the state_budget, {state_budget}"
      :too_long => "the wait is more than {markov.longest_wait} readings"
      :not_settled => "the wait can't be worked out precisely enough in floats"
    }
  }
}

// The sum for a wait settles as the start is forgotten, which took under 25 windows on every chart
// that was tried. This limit is only here so that rounding can't keep the search going forever.
pub const windows_to_settle = 1000

// The wait of a chain whose every state can lead to an alarm, which depends on at most `reach`
// steps.
pub fn wait_for_alarm(stages: [markov.Stage], reach: Size) -> F64 fails NoWait {
  markov.expected_wait(stages, windows_to_settle * reach) catch problem {
    match problem {
      :too_long => fail NoWait.too_long
      :not_settled => fail NoWait.not_settled
    }
  }
}

// A state's row has an entry for each of the chain's chances: the state that a reading in that zone
// leads to, or none if it raises the alarm.
pub type Row = List<Size?>

// The row of a state, where `after` gives the memory that a reading's value leads to, or none if it
// raises the alarm. Adds those memories, if they're new.
pub fn row_for(
  chances: [Chance],
  edit memories: Set<Memory>,
  after: pure fn(F64) -> Memory?,
) -> Row {
  claim every chance in chances { successor(chance, after) returns _ }
  claim (old memories).keys().is_prefix_of(memories.keys())
  claim result.size == chances.size and every i, chance in chances {
    if successor(chance, after) returns next {
      (result[i] is none) == (next is none)
        and if result[i] is some(to) { to < memories.size and next == memories.keys()[to] }
    }
  }

  claim every memory in memories.keys()[(old memories).size..] {
    any chance in chances {
      if successor(chance, after) returns next { next == memory }
    }
  }

  var row = Row()
  for chance in chances {
    next = successor(chance, after) else {
      row.push(none)
      continue
    }

    row.push(number_of(next, edit memories))
  }

  row
}

// The proofs of row_for's callers need to know that `after` returned. A claim can say that of a
// function, but not of a closure.
fn successor(chance: Chance, after: pure fn(F64) -> Memory?) -> Memory? { after(chance.value) }

// The number of the memory's state, which is added if it's new.
fn number_of(take memory: Memory, edit memories: Set<Memory>) -> Size {
  memories.position(memory) else {
    _ = memories.put(memory)
    memories.size - 1
  }
}

pub fn has_alarm(rows: [Row]) -> Bool { rows.any(row => row.has(none)) }

// The states with the probability of each step. Zones that lead to the same state make one move, so
// that neither the work nor the rounding in each step of the search grows with the number of zones.
pub fn states_of(rows: [Row], chances: [Chance]) -> List<State> {
  rows.map(row => {
    next_states = Set.of(row.filter_map(entry => entry))
    moves = next_states.map(to => Move { to, probability: probability_of(row, to, chances) })
    State { alarm: probability_of(row, none, chances), moves }
  })
}

// The probability that a reading is in any of the zones for which the row has this entry.
fn probability_of(row: Row, entry: Size?, chances: [Chance]) -> F64 {
  var probabilities = List<F64>()
  for i, chance in chances {
    if row[i] == entry { probabilities.push(chance.probability) }
  }

  math.exact_sum(probabilities)
}
