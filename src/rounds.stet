// Tries a panel's rules on one round.

import ./former_zones { FormerZones }
import ./panel_monitors { LevelReading, PanelFiring }
import ./panels { Level, PanelRule }
import ./patterns { Pattern }
import ./specs/due {
  Due, Entry, all_beyond, all_due, as_due, due, due_along, entries_of, is_spread,
  run_is_from_entries, run_of, sequence_of, window_of,
}
import ./specs/lots { Lots, lies_in }
import ./windows {
  Windows, are_ready, hold, is_ready_for, responsible_by_marks, slide, zones_to_come,
}
import ./zones { Region }

// The round that's being judged, with a value for each level. Only claims read the last two fields.
pub data Round {
  position: Size,
  levels: [Level],
  values: [F64?],
  lots: ProofOnly<Lots>,
  kept: ProofOnly<List<Entry>>,  // The earlier entries that it may use.
}

// Moves every rule's windows on by the round, and returns the firings in the table's order. It's
// inline because a table of just a spread took a tenth longer a round without that.
pub inline fn try_rules(
  rules: [PanelRule],
  former_zones: FormerZones,
  edit windows: List<Windows>,
  round: Round,
) -> List<PanelFiring> {
  proved require round.is_sound() and former_zones.are_right(round.levels, round.lots, round.kept)
  proved require windows.size == rules.size and every i, rule in rules {
    rule.pattern.suits(round.levels)
      and hold(windows[i], rule, round.levels.size, round.lots, round.kept)
  }

  claim windows.size == rules.size
    and every i, rule in rules { round.has_entered(windows[i], rule) }
  claim identical(as_due(result), all_due(rules, round.lots, round.kept, round.entries()))

  var firings = List<PanelFiring>()
  for i, rule in rules {
    former_zones.end_trends(rule, edit windows[i], round)
    firings.append(try_rule(rule, edit windows[i], round))
  }

  firings
}

// Moves the rule's windows on by the round, and returns the rule's firings.
fn try_rule(rule: PanelRule, edit windows: Windows, round: Round) -> List<PanelFiring> {
  proved require round.is_sound()
    and rule.pattern.suits(round.levels)
    and round.can_enter(windows, rule)

  claim round.has_entered(windows, rule)
  claim identical(as_due(result), due(rule, round.lots, round.kept, round.entries()))

  if rule.pattern.inner() is some(pattern) {
    try_pattern(rule, pattern, edit windows, round)
  } else if rule.pattern is :spread(line) and spread_beyond(line, round) is some(readings) {
    [PanelFiring { rule, readings }]
  } else {
    []
  }
}

// Tries the rule's pattern on each of the round's readings in turn.
fn try_pattern(
  rule: PanelRule,
  pattern: Pattern,
  edit windows: Windows,
  round: Round,
) -> List<PanelFiring> {
  proved require round.is_sound()
    and rule.pattern.suits(round.levels)
    and round.can_enter(windows, rule)
  proved require rule.pattern.inner() == pattern

  claim round.has_entered(windows, rule)
  claim identical(as_due(result), round.due_up_to(round.values.size, rule, pattern))

  if rule.pattern is :this_round(_) { windows[0].clear() }
  var firings = List<PanelFiring>()
  proof run_is_from_entries(round.kept, :of_round(round.position), rule.on_missing)
  for level, entry in round.values {
    invariant identical(as_due(firings), round.due_up_to(level, rule, pattern))
    invariant windows.size == (old windows).size
      and round.has_entered_up_to(level, windows, rule, pattern)

    edit window = windows[if rule.pattern is :each_level(_) { level } else { 0 }]
    if entry is some(value) {
      reading = LevelReading { position: round.position, level, value }
      spec run = round.run_before(level, rule)
      slide(edit window, pattern, round.levels[level].zones, reading, round.lots, proof_only(run))
      if responsible_by_marks(pattern, window) is some(readings) {
        firings.push(PanelFiring { rule, readings })
      }
    } else if rule.on_missing is :break_run {
      window.clear()
    }
  }

  firings
}

// If the round has readings beyond the line on both sides, returns all those that are beyond it.
fn spread_beyond(line: Size, round: Round) -> List<LevelReading>? {
  proved require round.is_sound()

  claim (result is not none) == is_spread(line, round.lots, round.entries())
  claim if result is some(cited) {
    identical(cited, all_beyond(line, round.lots, round.entries()))
  }

  Round { position, levels, values, .. } = round
  var beyond = List<LevelReading>()
  for level, entry in values {
    invariant identical(beyond, all_beyond(line, round.lots, round.entries()[..level]))

    if entry is some(value) and levels[level].zones.is_in(:either_side(line), value) {
      beyond.push(LevelReading { position, level, value })
    }
  }

  proof {
    run_is_from_entries(round.entries(), :of_all, :bridge)
    prove every r in beyond { r.position == position and r.level < levels.size }
    prove every r in beyond {
      is_in(:above(line), r, levels) == lies_in(round.lots, :above(line), r)
    }

    prove every r in beyond {
      is_in(:below(line), r, levels) == lies_in(round.lots, :below(line), r)
    }
  }

  has_high = beyond.any(r => is_in(:above(line), r, levels))
  has_low = beyond.any(r => is_in(:below(line), r, levels))
  if has_high and has_low { beyond } else { none }
}

fn is_in(region: Region, reading: LevelReading, levels: [Level]) -> Bool {
  levels[reading.level].zones.is_in(region, reading.value)
}

// The claims are written in terms of these definitions, which are never compiled.

pub spec fn Round.entries(self) -> [Entry] { entries_of(@position, @values) }

// Whether its levels have the zones that its lots give them, and it comes after the kept entries.
pub spec fn Round.is_sound(self) -> Bool {
  @values.size == @levels.size >= 1
    and @lots.are_at(@position, @levels)
    and every entry in @kept { entry.position < @position and entry.level < @levels.size }
}

// Whether these are the windows that the rule needs as the round comes.
pub spec fn Round.can_enter(self, windows: Windows, rule: PanelRule) -> Bool {
  are_ready(windows, rule, @levels, @lots, @kept, @values)
}

// Whether they're the ones that it needs afterward.
pub spec fn Round.has_entered(self, windows: Windows, rule: PanelRule) -> Bool {
  hold(windows, rule, @levels.size, @lots, @kept + @entries())
}

// Whether they're the ones that it needs when this level's turn comes.
spec fn Round.has_entered_up_to(
  self,
  level: Int,
  windows: Windows,
  rule: PanelRule,
  pattern: Pattern,
) -> Bool {
  0 <= level <= @values.size and every lane, window in windows {
    next = if lane >= level { zones_to_come(@levels, @values, lane) } else { none }
    readings = window_of(rule, pattern, @position, lane, @kept + @entries()[..level])
    is_ready_for(next, window, pattern, @lots, readings)
  }
}

spec fn Round.due_up_to(self, level: Int, rule: PanelRule, pattern: Pattern) -> [Due] {
  require 0 <= level <= @values.size

  due_along(rule, pattern, @lots, @kept, @entries()[..level])
}

// The run that this level's reading joins.
spec fn Round.run_before(self, level: Int, rule: PanelRule) -> [LevelReading] {
  require 0 <= level <= @values.size

  run_of(@kept + @entries()[..level], sequence_of(rule, @position, level), rule.on_missing)
}
