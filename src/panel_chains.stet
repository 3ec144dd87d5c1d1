// Turns a panel's zone rules into a Markov chain with a stage for each level. A stage's states are
// what the rules remember when that level's reading comes.

import ./chains { Counter, Memory, Row, Streak, number_of, states_of }
import ./markov { Stage }
import ./panels { Level }
import ./probabilities { Chance }
import ./zones { Region, Zones }

// One way in which a rule can fire.
pub type Trigger =
  | on_level(level: Size, counter: Counter)
  | across_levels(Counter)
  | in_round(Counter)
  // A reading is in `last`, and at least `count` earlier ones of its round were in `first`.
  | tally(count: Size, first: Region, last: Region)

// Returns what the trigger remembers after a level's reading, or none if it fires.
fn Trigger.after(self, streaks: [Streak], level: Size, zones: Zones, value: F64) -> List<Streak>? {
  match self {
    :on_level(own, _) if own != level => copy streaks
    :on_level(_, counter) | :across_levels(counter) | :in_round(counter) => {
      counter.after(streaks, zones.is_in(counter.region, value))
    }
    :tally(count, first, last) => {
      hits = streaks.sum(streak => streak.hits)
      if hits >= count and zones.is_in(last, value) { return none }
      if hits >= count or not zones.is_in(first, value) { return copy streaks }
      [Streak { hits: hits + 1, misses: 0 }]
    }
  }
}

fn Trigger.is_about_one_round(self) -> Bool { self is :in_round(_) or self is :tally(_, _, _) }

// Returns none if any trigger fires on the level's reading.
fn memory_after(
  memory: Memory,
  triggers: [Trigger],
  levels: [Level],
  level: Size,
  value: F64,
) -> Memory? {
  var next = Memory()
  for i, trigger in triggers {
    streaks = try trigger.after(memory[i], level, levels[level].zones, value)
    next.push(if level == levels.size - 1 and trigger.is_about_one_round() { [] } else { streaks })
  }

  next
}

// Each level has its chances and its rows. A row's entries are states of the level that comes next.
pub type PanelChain { pub readonly chances: List<List<Chance>>, pub readonly rows: List<List<Row>> }

// Returns the states that rounds can reach without an alarm, starting with that of no readings.
// Returns none as soon as it finds that some level has more than the budget.
pub fn build(
  triggers: [Trigger],
  levels: [Level],
  take chances: List<List<Chance>>,
  budget: Size,
) -> PanelChain? {
  // A memory's position in its level's set is its state's number. Those without a row are still to
  // do, and a level's are all done before the next one's.
  var memories = levels.map(_ => Set<Memory>())
  var rows = levels.map(_ => List<Row>())
  var level: Size = 0
  memories[0].add(triggers.map(_ => List<Streak>()))
  while rows[level].size < memories[level].size {
    next = level_after(level, levels.size)
    if max(memories[level].size, memories[next].size) > budget { return none }
    memory = copy memories[level].key_at(rows[level].size)
    rows[level].push(row_for(memory, edit memories[next], triggers, levels, level, chances[level]))
    if rows[level].size == memories[level].size { level = next }
  }

  PanelChain { chances, rows }
}

fn level_after(level: Size, levels: Size) -> Size {
  if level + 1 < levels { level + 1 } else { 0 }
}

// Adds the memories that this one leads to, if they're new to the next level.
fn row_for(
  memory: Memory,
  edit memories: Set<Memory>,
  triggers: [Trigger],
  levels: [Level],
  level: Size,
  chances: [Chance],
) -> Row {
  var row = Row()
  for chance in chances {
    next = memory_after(memory, triggers, levels, level, chance.value) else {
      row.push(none)
      continue
    }

    row.push(number_of(next, edit memories))
  }

  row
}

pub fn PanelChain.has_alarm(self) -> Bool { @rows.any(rows => rows.any(row => row.has(none))) }

pub fn PanelChain.stages(self) -> List<Stage> {
  List.filled_by(@rows.size, level => states_of(@rows[level], @chances[level]))
}
