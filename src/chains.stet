// Turns zone rules into a Markov chain, whose states are what the rules remember of past readings.

import ./markov { Move, State }
import ./probabilities { Chance }
import ./zones { Region, Zones }

// Fires when `count` of the last `window` readings are hits, which are those in its region.
pub data Counter { region: Region, count: Size, window: Size }

// Some hits that came in a row, and the number of misses since then.
type Streak { hits: Size, misses: Size }

// The streaks that each counter remembers, oldest first.
type Memory = List<List<Streak>>

// A rule about the same side needs a counter for each side.
pub fn counters_for(region: Region, count: Size, window: Size) -> List<Counter> {
  sides: List<Region> = if region is :same_side(line) {
    [:above(line), :below(line)]
  } else {
    [region]
  }

  sides.map(side => Counter { region: side, count, window })
}

// Returns what the counter remembers after one more reading, or none if it fires.
//
// A hit is forgotten as soon as too many misses have followed for it to be part of a firing. So
// histories with the same future share a state, and a run of n needs n states and not 2^n.
fn Counter.after(self, streaks: [Streak], is_hit: Bool) -> List<Streak>? {
  if not is_hit {
    useful = streaks.filter(streak => streak.misses < @window - @count)
    return useful.map(streak => Streak { ..streak, misses: streak.misses + 1 })
  }

  if streaks.sum(streak => streak.hits) + 1 >= @count { return none }
  var next = copy streaks
  if edit next.last() is some(latest) and latest.misses == 0 {
    latest.hits += 1
  } else {
    next.push(Streak { hits: 1, misses: 0 })
  }

  next
}

// Returns none if any counter fires on the value.
fn memory_after(memory: Memory, counters: [Counter], zones: Zones, value: F64) -> Memory? {
  var next = Memory()
  for i, counter in counters {
    next.push(try counter.after(memory[i], zones.is_in(counter.region, value)))
  }

  next
}

// Returns the states that readings can reach without an alarm, starting with that of no readings.
// Returns none as soon as it finds more than the budget.
pub fn build(counters: [Counter], zones: Zones, chances: [Chance], budget: Size) -> List<State>? {
  claim if result is some(states) { 1 <= states.size <= budget }

  start: Memory = counters.map(_ => List<Streak>())
  var numbers = Map<Memory, Size>(), waiting = Deque<Memory>(), states = List<State>()
  numbers[start] = 0
  waiting.push_back(start)
  while waiting.pop_front() is some(memory) {
    decreases budget - states.size

    if states.size + 1 + waiting.size > budget { return none }
    var state = State { alarm: 0.0, moves: [] }
    for chance in chances {
      next = memory_after(memory, counters, zones, chance.value) else {
        state.alarm += chance.probability
        continue
      }

      known = numbers.size
      to = numbers.get_or_insert(next, known)
      if to == known { waiting.push_back(next) }
      state.moves.push(Move { to, probability: chance.probability })
    }

    states.push(state)
  }

  states
}
