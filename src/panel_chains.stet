// Turns a panel's zone rules into a Markov chain with a stage for each level. A stage's states are
// what the rules remember when that level's reading comes.
//
// chains.stet has a plainer and faster `build` and `memory_after`, for a chart's one stage of
// counters. What the two share is in waits.stet.

part proofs/panel_chains

import ./counters { Counter, Memory, Streak, alarms, step_is_right }
import ./markov { Stage }
import ./panels { Level }
import ./probabilities { Chance }
import ./specs/due { Entry, Sequence, run_is_from_entries, run_of }
import ./specs/lots { lies_in, unchanged }
import ./waits { Row, has_alarm, row_for, states_of }
import ./zones { Region, Zones, zone_decides }

// One way in which a rule can fire.
pub type Trigger =
  | on_level(level: Size, counter: Counter)
  | across_levels(Counter)
  | in_round(Counter)
  // A reading is in `last`, and at least `count` earlier ones of its round were in `first`.
  | tally(count: Size, first: Region, last: Region)

// Returns what the trigger remembers after a level's reading, or none if it fires.
fn Trigger.after(self, streaks: [Streak], level: Size, zones: Zones, value: F64) -> List<Streak>? {
  claim (result is none) == @alarms(streaks, level, zones, value)
  claim if result is some(next) { @steps_to(streaks, level, zones, value, next) }

  match self {
    :on_level(own, _) if own != level => copy streaks
    :on_level(_, counter) | :across_levels(counter) | :in_round(counter) => {
      counter.after(streaks, zones.is_in(counter.region, value))
    }
    // A tally only needs a count, and its hits needn't have come in a row. It keeps that as one
    // streak with no misses, or as no streak for 0, so that every trigger's memory has one type and
    // starts out empty. The count stops at what's needed, since more would only add states.
    :tally(count, first, last) => {
      hits = streaks.sum(streak => streak.hits)
      if hits >= count and zones.is_in(last, value) { return none }
      if hits >= count or not zones.is_in(first, value) { return copy streaks }
      [Streak { hits: hits + 1, misses: 0 }]
    }
  }
}

fn Trigger.is_about_one_round(self) -> Bool { self is :in_round(_) or self is :tally(_, _, _) }

// Returns none if any trigger fires on the level's reading.
fn memory_after(
  memory: Memory,
  triggers: [Trigger],
  levels: [Level],
  level: Size,
  value: F64,
) -> Memory? {
  require memory.size == triggers.size

  claim (result is none) == any_alarms(memory, triggers, levels, level, value)
  claim if result is some(next) { all_step_to(memory, triggers, levels, level, value, next) }

  var next = Memory()
  for i, trigger in triggers {
    streaks = try trigger.after(memory[i], level, levels[level].zones, value)
    next.push(if level == levels.size - 1 and trigger.is_about_one_round() { [] } else { streaks })
  }

  next
}

// Each level has its chances and its rows. A row's entries are states of the level that comes next.
pub type PanelChain { pub readonly chances: List<List<Chance>>, pub readonly rows: List<List<Row>> }
  claim @rows.size == @chances.size >= 1 and @rows[0].size >= 1
  claim every level, rows in @rows {
    every row in rows {
      row.size == @chances[level].size and every entry in row {
        if entry is some(to) { to < @rows[level_following(level, @rows.size)].size }
      }
    }
  }

// Returns the states that rounds can reach without an alarm, starting with that of no readings.
// Returns none as soon as it finds that some level has more than the budget.
pub fn build(
  triggers: [Trigger],
  levels: [Level],
  take chances: List<List<Chance>>,
  budget: Size,
) -> PanelChain? {
  require chances.size == levels.size >= 1

  claim if result is some(chain) {
    every rows in chain.rows { rows.size <= budget }
  }

  claim if result is none { need_more_than(budget, triggers, levels, old chances) }
  claim if result is some(chain) { identical(chain.chances, old chances) }
  claim if result is some(chain) {
    every list: EntryList { chain.follows(triggers, levels, list.entries) }
  }

  claim terminates

  // A memory's position in its level's set is its state's number. Those without a row are still to
  // do, and a level's are all done before the next one's.
  var memories = levels.map(_ => Set<Memory>())
  var rows = levels.map(_ => List<Row>())
  var level: Size = 0
  memories[0].add(triggers.map(_ => List<Streak>()))
  while rows[level].size < memories[level].size {
    invariant level < levels.size and rows.size == levels.size and memories.size == levels.size
    invariant memories[0].size >= 1 and is_blank(memories[0].key_at(0), triggers)
    invariant are_rows(rows, memories, triggers, levels, chances)
    invariant are_reached(memories, triggers, levels, chances)
    invariant every each in rows { each.size <= budget }
    invariant every other in 0..levels.size {
      rows[other].size == memories[other].size
        or (rows[level].size < memories[level].size
          and (other == level or other == level_following(level, levels.size)))
    }

    decreases rows.sum(each => budget - each.size)

    next = level_after(level, levels.size)
    if max(memories[level].size, memories[next].size) > budget { return none }
    memory = copy memories[level].key_at(rows[level].size)
    spec before = memories
    rows[level].push(
      row_for(
        chances[level],
        edit memories[next],
        value => memory_after(memory, triggers, levels, level, value),
      )
    )
    prove every added in before[next].size..memories[next].size {
      is_reached(memories[next].key_at(added), next, triggers, levels, chances)
    } by {
      one_more_is_reached(memory, memories[next].key_at(added), level, triggers, levels, chances)
    }

    if rows[level].size == memories[level].size { level = next }
  }

  chain = PanelChain { chances, rows }
  prove every list: EntryList { chain.follows(triggers, levels, list.entries) } by {
    if are_in_turn(list.entries, levels.size) {
      chain_follows(chain, memories, triggers, levels, list.entries)
    }
  }

  chain
}

fn level_after(level: Size, levels: Size) -> Size {
  if level + 1 < levels { level + 1 } else { 0 }
}

pub fn PanelChain.has_alarm(self) -> Bool { @rows.any(rows => has_alarm(rows)) }

pub fn PanelChain.stages(self) -> List<Stage> {
  List.filled_by(@rows.size, level => states_of(@rows[level], @chances[level]))
}

// The claims are written in terms of these definitions, which are never compiled.

// `every entries: List<Entry>` would stop at what a list in the code can hold, and the rounds of a
// log can have more readings than that. A list in a spec type has no limit.
spec data EntryList { entries: List<Entry> }

pub spec fn level_following(level: Int, levels: Int) -> Int {
  if level + 1 < levels { level + 1 } else { 0 }
}

// The position and level of the reading that comes after the entries.
pub spec fn place_after(entries: [Entry], levels: Int) -> (Int, Int) {
  newest = entries.last() else return (0, 0)
  if newest.level + 1 < levels {
    (newest.position, newest.level + 1)
  } else {
    (newest.position + 1, 0)
  }
}

// Whether these are a new monitor's first readings, with none missing.
pub spec fn are_in_turn(entries: [Entry], levels: Int) -> Bool {
  claim if result {
    every entry in entries {
      0 <= entry.level < levels
        and entry.reading() is not none
        and 0 <= entry.position <= place_after(entries, levels).0
        and if entry.position == place_after(entries, levels).0 {
          entry.level < place_after(entries, levels).1
        }
    }
  }

  newest = entries.last() else return true
  earlier = entries[..entries.size - 1]
  levels >= 1
    and are_in_turn(earlier, levels)
    and (newest.position, newest.level) == place_after(earlier, levels)
    and newest.reading() is not none
}

pub spec fn Trigger.sequence(self, position: Int) -> Sequence {
  match self {
    :on_level(level, _) => :of_level(level)
    :across_levels(_) => :of_all
    :in_round(_) | :tally(_, _, _) => :of_round(position)
  }
}

// Whether each of the sequence's readings is in the region.
pub spec fn hits_of(
  entries: [Entry],
  sequence: Sequence,
  levels: [Level],
  region: Region,
) -> [Bool] {
  run_of(entries, sequence, :bridge).map(r => lies_in(unchanged(levels), region, r))
}

pub spec fn Trigger.fires_on(self, levels: [Level], entries: [Entry]) -> Bool {
  newest = entries.last() else return false
  sequence = @sequence(newest.position)
  sequence.takes(newest) and match self {
    :on_level(_, counter) | :across_levels(counter) | :in_round(counter) => {
      counter.is_set_off_by(hits_of(entries, sequence, levels, counter.region))
    }
    :tally(count, first, last) => {
      newest.reading() is some(reading)
        and lies_in(unchanged(levels), last, reading)
        and hits_of(entries[..entries.size - 1], sequence, levels, first).count(is_hit => is_hit)
          >= count
    }
  }
}

// Whether any trigger has fired, on the newest reading or before.
pub spec fn have_fired(triggers: [Trigger], levels: [Level], entries: [Entry]) -> Bool {
  entries.size > 0
    and (have_fired(triggers, levels, entries[..entries.size - 1])
      or any trigger in triggers { trigger.fires_on(levels, entries) })
}

// Which of its level's chances is for the entry's zone.
pub spec fn PanelChain.column_of(self, levels: [Level], entry: Entry) -> Int? {
  (level, value) = (try levels.get(entry.level), try entry.value)
  chances = try @chances.get(entry.level)
  chances.find_where(chance => level.zones.zone_of(chance.value) == level.zones.zone_of(value))
}

// The state that the readings lead to, or none if they raise the alarm on the way.
pub spec fn PanelChain.state_after(self, levels: [Level], entries: [Entry]) -> Int? {
  newest = entries.last() else return 0
  state = try @state_after(levels, entries[..entries.size - 1])
  rows = try @rows.get(newest.level)
  row = try rows.get(state)
  to = try try row.get(try @column_of(levels, newest))
  Int(to)
}

// Whether the chain raises the alarm just if a trigger fires, given that it has each reading's
// zone.
pub spec fn PanelChain.follows(
  self,
  triggers: [Trigger],
  levels: [Level],
  entries: [Entry],
) -> Bool {
  if are_in_turn(entries, levels.size)
      and every entry in entries { @column_of(levels, entry) is not none } {
    (@state_after(levels, entries) is none) == have_fired(triggers, levels, entries)
  }
}

// Whether readings can bring the triggers to more different memories than this at some level, with
// no alarm.
pub spec fn need_more_than(
  budget: Int,
  triggers: [Trigger],
  levels: [Level],
  chances: [List<Chance>],
) -> Bool {
  any memories: List<Set<Memory>> {
    are_reached(memories, triggers, levels, chances) and any each in memories { each.size > budget }
  }
}

spec fn are_reached(
  memories: [Set<Memory>],
  triggers: [Trigger],
  levels: [Level],
  chances: [List<Chance>],
) -> Bool {
  every level, each in memories {
    every memory in each.keys() { is_reached(memory, level, triggers, levels, chances) }
  }
}

// `any count: Int` would stop at 64 bits, and the proof has to be able to add one to any count. An
// Int in a spec type has no limit.
spec data ReadingCount { count: Int }

spec fn is_reached(
  memory: Memory,
  level: Int,
  triggers: [Trigger],
  levels: [Level],
  chances: [List<Chance>],
) -> Bool {
  any readings: ReadingCount {
    is_reached_in(readings.count, memory, level, triggers, levels, chances)
  }
}

spec fn is_reached_in(
  readings: Int,
  memory: Memory,
  level: Int,
  triggers: [Trigger],
  levels: [Level],
  chances: [List<Chance>],
) -> Bool {
  if readings <= 0 { return level == 0 and is_blank(memory, triggers) }
  previous = if level == 0 { levels.size - 1 } else { level - 1 }
  0 <= previous < chances.size and any earlier: Memory {
    is_reached_in(readings - 1, earlier, previous, triggers, levels, chances)
      and leads_to(earlier, memory, triggers, levels, previous, chances[previous])
  }
}

spec fn is_blank(memory: Memory, triggers: [Trigger]) -> Bool {
  memory.size == triggers.size and every streaks in memory { streaks.is_empty() }
}

spec fn leads_to(
  memory: Memory,
  next: Memory,
  triggers: [Trigger],
  levels: [Level],
  level: Int,
  chances: [Chance],
) -> Bool {
  any chance in chances {
    not any_alarms(memory, triggers, levels, level, chance.value)
      and all_step_to(memory, triggers, levels, level, chance.value, next)
  }
}

spec fn Trigger.alarms(self, streaks: [Streak], level: Int, zones: Zones, value: F64) -> Bool {
  match self {
    :on_level(own, _) if own != level => false
    :on_level(_, counter) | :across_levels(counter) | :in_round(counter) => {
      alarms(counter, streaks, zones.is_in(counter.region, value))
    }
    :tally(count, _, last) =>
      zones.is_in(last, value) and streaks.sum(streak => streak.hits) >= count
  }
}

spec fn Trigger.steps_to(
  self,
  streaks: [Streak],
  level: Int,
  zones: Zones,
  value: F64,
  next: [Streak],
) -> Bool {
  match self {
    :on_level(own, _) if own != level => next == streaks
    :on_level(_, counter) | :across_levels(counter) | :in_round(counter) => {
      counter.steps_to(streaks, zones.is_in(counter.region, value), next)
    }
    :tally(count, first, _) => {
      hits = streaks.sum(streak => streak.hits)
      if hits < count and zones.is_in(first, value) {
        next.size == 1 and next[0].hits == hits + 1 and next[0].misses == 0
      } else {
        next == streaks
      }
    }
  }
}

spec fn any_alarms(
  memory: Memory,
  triggers: [Trigger],
  levels: [Level],
  level: Int,
  value: F64,
) -> Bool {
  memory.size == triggers.size
    and 0 <= level < levels.size
    and any i, trigger in triggers { trigger.alarms(memory[i], level, levels[level].zones, value) }
}

spec fn all_step_to(
  memory: Memory,
  triggers: [Trigger],
  levels: [Level],
  level: Int,
  value: F64,
  next: Memory,
) -> Bool {
  memory.size == triggers.size and next.size == triggers.size and every i, trigger in triggers {
    0 <= level < levels.size
      and if level == levels.size - 1 and trigger.is_about_one_round() {
        next[i].is_empty()
      } else {
        trigger.steps_to(memory[i], level, levels[level].zones, value, next[i])
      }
  }
}
