// A panel's monitor takes its rounds in order, and gives one verdict on each.

part proofs/marks

import ./former_zones { FormerZones, former_zones_end, trends_end_in_time }
import ./monitors { Verdict, is_nan, verdict_for }
import ./panels { AfterRejection, InvalidPanel, Level, Panel, PanelRule }
import ./patterns { Pattern, Reading, all_move, is_trend, size_of_window }
import ./specs/due {
  Entry, all_beyond, all_due, as_due, completes, counts_with, due, due_along, entries_of, involved,
  is_spread, level_in_round, run_ends_with_latest, run_is_from_entries, run_of, sequence_of,
  window_of, without_levels,
}
import ./specs/histories { History, is_bad, is_right, past_stands }
import ./specs/lots { Lots, ZoneChange, lies_in, with_zones }
import ./zones { Region, Zones }

// The position is that of the reading's round, and the level is a place in the panel, from 0.
pub data LevelReading { position: Size, level: Size, value: F64 }

// The readings are in order by round and then by level.
pub data PanelFiring { rule: PanelRule, readings: List<LevelReading> }

// The firings are in the order of the panel's rules, and then of the levels that set them off.
pub data RoundOutcome {
  position: Size,
  values: List<F64?>,
  verdict: Verdict,
  firings: List<PanelFiring>,
}

pub data InvalidRound { position: Size, flaw: RoundFlaw }
pub type RoundFlaw = wrong_reading_count(expected: Size) | not_a_number(level: Size)

pub InvalidRound is Shown {
  fn text(self) -> Text {
    "the round at position {@position} " + match @flaw {
      :wrong_reading_count(expected) => "doesn't have {expected.with_noun("reading", "readings")}"
      :not_a_number(level) => "has a reading that isn't a number, for level {level}"
    }
  }
}

pub data NoSuchLevel { level: Int }

pub NoSuchLevel is Shown {
  fn text(self) -> Text { "the panel has no level at place {@level}" }
}

// The latest readings of each sequence that a rule judges, oldest first. A rule for each level has
// a window for every level, and any other has just one. A trend's readings all came under the same
// zones.
pub type Windows = List<List<Marked>>

// A reading is judged against its level's zones just once, as it comes, and keeps that mark.
pub data Marked { reading: LevelReading, mark: Mark }

// Whether a reading is in a rule's region. Readings only count together if their marks are equal,
// so a rule about the same side has one for each side.
pub type Mark = miss | hit | hit_above | hit_below

pub type PanelMonitor {
  pub readonly panel: Panel,
  pub readonly next_position: Size = 0,
  windows: List<Windows>,  // For each of the panel's rules.
  former_zones: FormerZones,

  // All that it has been told. Only claims can read this, and it takes no memory.
  history: ProofOnly<History>,
}
  claim identical(@history.panel, @panel)
  claim 0 <= @history.since <= @history.log.size == @next_position
  claim every values in @history.log { values.size == @panel.levels.size }
  claim @history.lots.have_led_to(@panel.levels, @next_position)
  claim all_hold(@windows, @panel, @history.lots, @history.kept())
  claim @former_zones.are_right(@panel.levels, @history.lots, @history.kept())

pub fn PanelMonitor.new(take panel: Panel) -> PanelMonitor {
  claim identical(result.panel, old panel)
  claim identical(result.history, History.of_new_monitor(result.panel, []))

  windows = empty_windows(panel)
  spec history = History.of_new_monitor(panel, [])
  PanelMonitor { panel, windows, former_zones: FormerZones.new(), history: proof_only(history) }
}

fn empty_windows(panel: Panel) -> List<Windows> {
  claim every lots: Lots { all_hold(result, panel, lots, []) }

  panel.rules.map(rule => {
    sequences = if rule.pattern is :each_level(_) { panel.levels.size } else { 1 }
    List.filled(sequences, List<Marked>())
  })
}

// Judges the next round, which has a reading for each level in turn, or none if that's missing.
pub fn PanelMonitor.add(edit self, values: [F64?]) -> RoundOutcome fails InvalidRound {
  claim fails == is_bad(values, @panel)
  claim if fails InvalidRound { position, .. } { position == @next_position }
  claim if fails { identical(self, old self) }
  claim if succeeds {
    identical(@history, (old @history).after([values])) and is_right(result, @history)
  }

  claim identical(@panel, old @panel)

  if flaw_in(values, @panel) is some(flaw) { fail InvalidRound { position: @next_position, flaw } }
  @judge(values)
}

// Judges each of the rounds in turn. If any of them is refused, none of them is taken.
pub fn PanelMonitor.add_all(edit self, rounds: [List<F64?>]) -> List<RoundOutcome>
    fails InvalidRound {
  claim fails == any values in rounds { is_bad(values, @panel) }
  claim if fails InvalidRound { position, .. } {
    rounds.find_where(values => is_bad(values, @panel)) == position - @next_position
  }

  claim if fails { identical(self, old self) }
  claim if succeeds {
    identical(@history, (old @history).after(rounds)) and result.size == rounds.size
  }

  claim if succeeds {
    every at, outcome in result { is_right(outcome, (old @history).after(rounds[..at + 1])) }
  }

  claim identical(@panel, old @panel)

  for at, values in rounds {
    if flaw_in(values, @panel) is some(flaw) {
      fail InvalidRound { position: @next_position + at, flaw }
    }
  }

  var outcomes = List<RoundOutcome>()
  for done, values in rounds {
    // Each round so far has been taken, and has its outcome.
    invariant identical(@history, (old @history).after(rounds[..done])) and outcomes.size == done

    outcomes.push(@judge(values))
  }

  outcomes
}

// Gives the level at this place, from 0, new zones from the next round on. Its earlier readings
// still count, as they were judged when they came, so no run is lost. But a trend never spans
// readings that came under different zones.
pub fn PanelMonitor.change_zones(edit self, level: Int, take zones: Zones)
    fails NoSuchLevel | InvalidPanel {
  spec before = old @panel
  spec has_level = 0 <= level < before.levels.size
  spec wanted = with_zones(before.levels, level, old zones)
  spec change = ZoneChange { position: old @next_position, level, zones: old zones }

  claim succeeds == (has_level and every rule in before.rules { rule.pattern.suits(wanted) })
  claim (fails NoSuchLevel { .. }) == not has_level
  claim never fails InvalidPanel.no_levels
  claim if fails InvalidPanel.unusable_rule(index, name, _) {
    before.rules.find_where(rule => not rule.pattern.suits(wanted)) == index
      and name == before.rules[index].name
  }

  claim if fails { identical(self, old self) }
  claim if succeeds {
    identical(@panel.levels, wanted)
      and @panel.rules == before.rules
      and @panel.after_rejection == before.after_rejection
      and identical(@history, (old @history).after_change(change, @panel))
  }

  // It isn't a round, and no reading or gap is forgotten or brought back.
  claim @next_position == old @next_position and identical(@history.kept(), (old @history).kept())

  if not (0 <= level < @panel.levels.size) { fail NoSuchLevel { level } }
  var levels = @panel.levels
  levels[level].zones = zones
  changed = Panel.new(levels, copy @panel.rules, @panel.after_rejection)
  @former_zones.note_change(level, from: @panel.levels[level].zones, to: zones)
  @panel = changed
  proof past_stands(@history, change, @panel)
  proof marks_stand(@windows, before, @history.lots, change, @history.kept())
  @history = proof_only(@history.after_change(change, @panel))
}

// Makes every rule forget all readings and gaps so far, on every level. This is the way out for a
// panel that drops rejected rounds and has come to reject them all.
pub fn PanelMonitor.start_afresh(edit self) {
  claim identical(@history, (old @history).after_fresh_start()) and @history.kept().size == 0

  // It isn't a round, and the latest zones stay.
  claim @next_position == old @next_position and identical(@panel, old @panel)

  (@windows, @former_zones) = (empty_windows(@panel), FormerZones.new())
  @history = proof_only(@history.after_fresh_start())
}

fn flaw_in(values: [F64?], panel: Panel) -> RoundFlaw? {
  if values.size != panel.levels.size { return :wrong_reading_count(panel.levels.size) }
  :not_a_number(try values.find_where(is_nan))
}

fn PanelMonitor.judge(edit self, values: [F64?]) -> RoundOutcome {
  proved require values.size == @panel.levels.size

  claim identical(@history, (old @history).after([values])) and identical(@panel, old @panel)
  claim is_right(result, @history)

  spec lots = @history.lots
  spec kept = @history.kept()
  spec round = entries_of(@next_position, values)
  position = @next_position
  var windows = copy @windows, firings = List<PanelFiring>()
  for i, rule in @panel.rules {
    invariant identical(as_due(firings), all_due(@panel.rules[..i], lots, kept, round))
    invariant windows.size == @windows.size
    invariant every j, each in @panel.rules {
      if j < i {
        hold(windows[j], each, @panel.levels.size, lots, kept + round)
      } else {
        identical(windows[j], @windows[j])
      }
    }

    @former_zones.end_trends(rule, edit windows[i], values)
    proof trends_end_in_time(
      @former_zones,
      rule,
      @windows[i],
      windows[i],
      @panel.levels,
      lots,
      kept,
      values,
    )
    firings.append(
      try_rule(
        rule,
        @panel.levels,
        edit windows[i],
        position,
        values,
        proof_only(lots),
        proof_only(kept),
      )
    )
  }

  verdict = verdict_for(firings, firing => firing.rule.severity)
  match if verdict is :reject { @panel.after_rejection } else { AfterRejection.keep } {
    :keep => {
      @windows = windows
      @former_zones.note_kept(values)
      proof former_zones_end(
        old @former_zones,
        @former_zones,
        @panel.levels,
        lots,
        kept,
        position,
        values,
      )
    }
    :drop => {}
    :start_afresh => (@windows, @former_zones) = (empty_windows(@panel), FormerZones.new())
  }

  @next_position += 1
  @history = proof_only(@history.after([values]))
  RoundOutcome { position, values, verdict, firings }
}

// Moves the rule's windows on by a round, and tries it on each of the round's readings.
fn try_rule(
  rule: PanelRule,
  levels: [Level],
  edit windows: Windows,
  position: Size,
  values: [F64?],
  lots: ProofOnly<Lots>,
  kept: ProofOnly<List<Entry>>,
) -> List<PanelFiring> {
  proved require values.size == levels.size and levels.size >= 1 and rule.pattern.suits(levels)
  proved require lots.are_at(position, levels)
    and are_ready(windows, rule, levels, lots, kept, values)
  proved require every entry in kept { entry.position < position and entry.level < levels.size }

  spec round = entries_of(position, values)

  claim hold(windows, rule, levels.size, lots, kept + round)
  claim identical(as_due(result), due(rule, lots, kept, round))

  pattern = match rule.pattern {
    :each_level(pattern) | :across_levels(pattern) | :this_round(pattern) => pattern
    :spread(line) => {
      readings = spread_beyond(line, levels, position, values, lots) else return []
      return [PanelFiring { rule, readings }]
    }
  }

  if rule.pattern is :this_round(_) { windows[0].clear() }
  var firings = List<PanelFiring>()
  proof run_is_from_entries(kept, :of_round(position), rule.on_missing)
  for level, entry in values {
    invariant identical(as_due(firings), due_along(rule, pattern, lots, kept, round[..level]))
    invariant windows.size == (old windows).size
    invariant every lane, window in windows {
      is_ready_for(
        if lane >= level { zones_to_come(levels, values, lane) } else { none },
        window,
        pattern,
        lots,
        window_of(rule, pattern, position, lane, kept + round[..level]),
      )
    }

    spec entries = kept + round[..level + 1]
    prove identical(entries[..entries.size - 1], kept + round[..level])
    edit window = windows[if rule.pattern is :each_level(_) { level } else { 0 }]
    if entry is some(value) {
      spec before = window
      if window.size == pattern.window() { window.remove(0) }
      mark = mark_of(pattern, levels[level].zones, value)
      window.push(Marked { reading: LevelReading { position, level, value }, mark })
      proof window_moves_on(
        before,
        window,
        pattern,
        lots,
        run_of(kept + round[..level], sequence_of(rule, position, level), rule.on_missing),
        LevelReading { position, level, value },
        levels[level].zones,
      )
      proof marks_decide(window, pattern, lots, window_of(rule, pattern, position, level, entries))
      if responsible(pattern, window) is some(readings) {
        firings.push(PanelFiring { rule, readings })
      }
    } else if rule.on_missing is :break_run {
      window.clear()
    }
  }

  firings
}

fn mark_of(pattern: Pattern, zones: Zones, value: F64) -> Mark {
  // A trend has no region.
  (:run(_, region) | :zone(_, _, region)) = pattern else return :miss
  :same_side(line) = region else return if zones.is_in(region, value) { :hit } else { :miss }
  if zones.is_in(:above(line), value) { return :hit_above }
  if zones.is_in(:below(line), value) { :hit_below } else { :miss }
}

// If the window's newest reading completes the pattern, returns the readings responsible.
fn responsible(pattern: Pattern, window: [Marked]) -> List<LevelReading>? {
  proved require window.size <= size_of_window(pattern)

  claim (result is not none) == marks_complete(pattern, window)
  claim if result is some(cited) { identical(cited, marks_involve(pattern, window)) }

  mark = (try window.last()).mark
  match pattern {
    :run(count, _) => {
      if mark is :miss or window.size < count { return none }
      if not window.all(each => each.mark == mark) { return none }
      window.map(each => each.reading)
    }
    :zone(count, _, _) => {
      if mark is :miss or window.count(each => each.mark == mark) < count { return none }
      window.filter_map(each => if each.mark == mark { each.reading } else { none })
    }
    :trend(count, direction) => {
      if window.size < count { return none }
      readings =
        window.map(each => Reading { position: each.reading.position, value: each.reading.value })
      if is_trend(direction, readings) { window.map(each => each.reading) } else { none }
    }
  }
}

// If the round has readings beyond the line on both sides, returns all those that are beyond it.
fn spread_beyond(
  line: Size,
  levels: [Level],
  position: Size,
  values: [F64?],
  lots: ProofOnly<Lots>,
) -> List<LevelReading>? {
  proved require values.size == levels.size and lots.are_at(position, levels)

  spec round = entries_of(position, values)

  claim (result is not none) == is_spread(line, lots, round)
  claim if result is some(cited) { identical(cited, all_beyond(line, lots, round)) }

  var beyond = List<LevelReading>()
  for level, entry in values {
    invariant identical(beyond, all_beyond(line, lots, round[..level]))

    if entry is some(value) and levels[level].zones.is_in(:either_side(line), value) {
      beyond.push(LevelReading { position, level, value })
    }
  }

  proof run_is_from_entries(round, :of_all, :bridge)
  prove every r in beyond { r.position == position and r.level < levels.size }
  prove every r in beyond {
    r.is_in(:above(line), levels) == lies_in(lots, :above(line), r)
  }

  prove every r in beyond {
    r.is_in(:below(line), levels) == lies_in(lots, :below(line), r)
  }

  has_high = beyond.any(r => r.is_in(:above(line), levels))
  has_low = beyond.any(r => r.is_in(:below(line), levels))
  if has_high and has_low { beyond } else { none }
}

fn LevelReading.is_in(self, region: Region, levels: [Level]) -> Bool {
  levels[@level].zones.is_in(region, @value)
}

// The claims are written in terms of these definitions and those in specs/, which are never
// compiled.

// For the laws in proved.stet. If the field were public, or this were a method, runrules.stet would
// have to export History and all of its parts, which no caller can use.
pub spec fn history_of(monitor: PanelMonitor) -> History { monitor.history }

spec fn all_hold(windows: [Windows], panel: Panel, lots: Lots, kept: [Entry]) -> Bool {
  windows.size == panel.rules.size
    and every i, rule in panel.rules { hold(windows[i], rule, panel.levels.size, lots, kept) }
}

// Whether these are the windows that the rule needs for the round after the entries. However many
// those are, no window is longer than the rule's own.
pub spec fn hold(
  windows: Windows,
  rule: PanelRule,
  levels: Int,
  lots: Lots,
  kept: [Entry],
) -> Bool {
  windows.size == (if rule.pattern is :each_level(_) { levels } else { 1 })
    and every level, window in windows {
      match rule.pattern {
        :each_level(pattern) | :across_levels(pattern) =>
          is_window_for(window, pattern, lots, window_of(rule, pattern, 0, level, kept))
        :this_round(pattern) => window.size <= size_of_window(pattern)
        :spread(_) => window.size == 0
      }
    }
}

// The same, once a trend's windows are empty wherever this round's reading starts it again.
pub spec fn are_ready(
  windows: Windows,
  rule: PanelRule,
  levels: [Level],
  lots: Lots,
  kept: [Entry],
  values: [F64?],
) -> Bool {
  :each_level(pattern) = rule.pattern else return hold(windows, rule, levels.size, lots, kept)
  windows.size == levels.size and every level, window in windows {
    is_ready_for(
      zones_to_come(levels, values, level),
      window,
      pattern,
      lots,
      window_of(rule, pattern, 0, level, kept),
    )
  }
}

// The zones that the level's reading in this round comes under, unless it's missing.
spec fn zones_to_come(levels: [Level], values: [F64?], level: Int) -> Zones? {
  if values.get(level) is some(some(_)) { levels.get(level)?.zones } else { none }
}

// Whether the window is right for these readings, with the next about to come under those zones.
spec fn is_ready_for(
  next: Zones?,
  window: [Marked],
  pattern: Pattern,
  lots: Lots,
  readings: [LevelReading],
) -> Bool {
  ends_trend = pattern is :trend(_, _)
    and next is not none
    and readings.last() is some(latest)
    and lots.zones_of(latest) != next
  if ends_trend { window.size == 0 } else { is_window_for(window, pattern, lots, readings) }
}

// Whether the window has all of the readings, or for a trend, those since their zones last
// differed.
spec fn is_window_for(
  window: [Marked],
  pattern: Pattern,
  lots: Lots,
  readings: [LevelReading],
) -> Bool {
  start = readings.size - window.size
  start >= 0
    and are_marked(window, pattern, lots, readings[start..])
    and if pattern is :trend(_, _) { trend_starts_at(start, lots, readings) } else { start == 0 }
}

spec fn trend_starts_at(start: Int, lots: Lots, readings: [LevelReading]) -> Bool {
  newest = readings.last() else return true
  0 <= start < readings.size
    and (every i in start..readings.size { lots.zones_of(readings[i]) == lots.zones_of(newest) })
    and (start == 0 or lots.zones_of(readings[start - 1]) != lots.zones_of(newest))
}

spec fn are_marked(
  window: [Marked],
  pattern: Pattern,
  lots: Lots,
  readings: [LevelReading],
) -> Bool {
  window.size == readings.size and every i, reading in readings {
    identical(window[i].reading, reading)
      and lots.zones_of(reading) is some(zones)
      and window[i].mark == mark_of(pattern, zones, reading.value)
  }
}
