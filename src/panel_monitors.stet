// A panel's monitor takes its rounds in order, and gives one verdict on each.

import ./monitors { Verdict, is_nan, verdict_for }
import ./panels { AfterRejection, Level, Panel, PanelRule }
import ./patterns { Pattern, Reading, is_trend, side_of }

// The position is that of the reading's round, and the level is a place in the panel, from 0.
pub data LevelReading { position: Size, level: Size, value: F64 }

// The readings are in order by round and then by level.
pub data PanelFiring { rule: PanelRule, readings: List<LevelReading> }

// The firings are in the order of the panel's rules, and then of the levels that set them off.
pub data RoundOutcome {
  position: Size,
  values: List<F64?>,
  verdict: Verdict,
  firings: List<PanelFiring>,
}

pub data InvalidRound { position: Size, flaw: RoundFlaw }
pub type RoundFlaw = wrong_reading_count(expected: Size) | not_a_number(level: Size)

pub InvalidRound is Shown {
  fn text(self) -> Text {
    "the round at position {@position} " + match @flaw {
      :wrong_reading_count(expected) => "doesn't have {expected.with_noun("reading", "readings")}"
      :not_a_number(level) => "has a reading that isn't a number, for level {level}"
    }
  }
}

// The latest readings of each sequence that a rule judges, oldest first. A rule for each level has
// a window for every level, and any other has just one.
type Windows = List<List<LevelReading>>

pub type PanelMonitor {
  pub readonly panel: Panel,
  pub readonly next_position: Size = 0,
  windows: List<Windows>,  // For each of the panel's rules.
}

pub fn PanelMonitor.new(take panel: Panel) -> PanelMonitor {
  windows = empty_windows(panel)
  PanelMonitor { panel, windows }
}

fn empty_windows(panel: Panel) -> List<Windows> {
  panel.rules.map(rule => {
    sequences = if rule.pattern is :each_level(_) { panel.levels.size } else { 1 }
    List.filled(sequences, List<LevelReading>())
  })
}

// Judges the next round, which has a reading for each level in turn, or none if that's missing.
pub fn PanelMonitor.add(edit self, values: [F64?]) -> RoundOutcome fails InvalidRound {
  if flaw_in(values, @panel) is some(flaw) { fail InvalidRound { position: @next_position, flaw } }
  @judge(values)
}

// Judges each of the rounds in turn. If any of them is refused, none of them is taken.
pub fn PanelMonitor.add_all(edit self, rounds: [List<F64?>]) -> List<RoundOutcome>
    fails InvalidRound {
  for at, values in rounds {
    if flaw_in(values, @panel) is some(flaw) {
      fail InvalidRound { position: @next_position + at, flaw }
    }
  }

  var outcomes = List<RoundOutcome>()
  for values in rounds { outcomes.push(@judge(values)) }
  outcomes
}

fn flaw_in(values: [F64?], panel: Panel) -> RoundFlaw? {
  if values.size != panel.levels.size { return :wrong_reading_count(panel.levels.size) }
  :not_a_number(try values.find_where(is_nan))
}

fn PanelMonitor.judge(edit self, values: [F64?]) -> RoundOutcome {
  position = @next_position
  var windows = copy @windows, firings = List<PanelFiring>()
  for i, rule in @panel.rules {
    firings.append(try_rule(rule, @panel.levels, edit windows[i], position, values))
  }

  verdict = verdict_for(firings, firing => firing.rule.severity)
  match if verdict is :reject { @panel.after_rejection } else { AfterRejection.keep } {
    :keep => @windows = windows
    :drop => {}
    :start_afresh => @windows = empty_windows(@panel)
  }

  @next_position += 1
  RoundOutcome { position, values, verdict, firings }
}

// Moves the rule's windows on by a round, and tries it on each of the round's readings.
fn try_rule(
  rule: PanelRule,
  levels: [Level],
  edit windows: Windows,
  position: Size,
  values: [F64?],
) -> List<PanelFiring> {
  pattern = match rule.pattern {
    :each_level(pattern) | :across_levels(pattern) | :this_round(pattern) => pattern
    :spread(line) => {
      readings = spread_beyond(line, levels, position, values) else return []
      return [PanelFiring { rule, readings }]
    }
  }

  if rule.pattern is :this_round(_) { windows[0].clear() }
  var firings = List<PanelFiring>()
  for level, entry in values {
    edit window = windows[if rule.pattern is :each_level(_) { level } else { 0 }]
    if entry is some(value) {
      if window.size == pattern.window() { window.remove(0) }
      window.push(LevelReading { position, level, value })
      if responsible(pattern, levels, window) is some(readings) {
        firings.push(PanelFiring { rule, readings })
      }
    } else if rule.on_missing is :break_run {
      window.clear()
    }
  }

  firings
}

// If the window's newest reading completes the pattern, returns the readings responsible. Unlike a
// chart's, each is judged against the zones of its own level.
fn responsible(pattern: Pattern, levels: [Level], window: [LevelReading]) -> List<LevelReading>? {
  newest = try window.last()
  match pattern {
    :run(count, region) | :zone(count, _, region) => {
      side = side_of(levels[newest.level].zones, region, newest.value)
      if not levels[newest.level].zones.is_in(side, newest.value) { return none }
      hits = window.filter(r => levels[r.level].zones.is_in(side, r.value))
      if hits.size < count { none } else { hits }
    }
    :trend(count, direction) => {
      if window.size < count { return none }
      readings = window.map(r => Reading { position: r.position, value: r.value })
      if is_trend(direction, readings) { copy window } else { none }
    }
  }
}

// If the round has readings beyond the line on both sides, returns all those that are beyond it.
fn spread_beyond(
  line: Size,
  levels: [Level],
  position: Size,
  values: [F64?],
) -> List<LevelReading>? {
  var beyond = List<LevelReading>()
  for level, entry in values {
    if entry is some(value) and levels[level].zones.is_in(:either_side(line), value) {
      beyond.push(LevelReading { position, level, value })
    }
  }

  has_high = beyond.any(r => levels[r.level].zones.is_in(:above(line), r.value))
  has_low = beyond.any(r => levels[r.level].zones.is_in(:below(line), r.value))
  if has_high and has_low { beyond } else { none }
}
