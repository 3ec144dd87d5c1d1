// The latest readings that a panel's rule remembers, and how its pattern is matched against them.

part proofs/marks

import ./panel_monitors { LevelReading }
import ./panels { Level, Panel, PanelRule }
import ./patterns { Pattern, Reading, all_move, is_trend, size_of_window }
import ./specs/due {
  Entry, completes, counts_with, involved, run_of, sequence_of, window_of, without_levels,
}
import ./specs/lots { Lots, ZoneChange }
import ./zones { Zones }

// The latest readings of one sequence, oldest first. A trend's all came under the same zones.
pub type Window = List<Marked>

// A rule for each level has a window for every level, and any other has just one.
pub type Windows = List<Window>

// A reading is judged against its level's zones just once, as it comes, and keeps that mark.
pub data Marked { reading: LevelReading, mark: Mark }

// Whether a reading counts toward a rule's pattern. Readings only count together if their marks are
// equal, so a rule about the same side has one for each side.
pub type Mark = miss | hit | hit_above | hit_below

pub fn empty_windows(panel: Panel) -> List<Windows> {
  claim every lots: Lots { all_hold(result, panel, lots, []) }

  panel.rules.map(rule => {
    sequences = if rule.pattern is :each_level(_) { panel.levels.size } else { 1 }
    List.filled(sequences, Window())
  })
}

// Adds a reading that came under these zones, in place of the oldest if the window is full. The run
// is the one that the reading joins.
pub fn slide(
  edit window: Window,
  pattern: Pattern,
  zones: Zones,
  reading: LevelReading,
  lots: ProofOnly<Lots>,
  run: ProofOnly<List<LevelReading>>,
) {
  spec size = size_of_window(pattern)
  spec readings = (run + [reading]).last_items(size)

  proved require size >= 1 and identical(lots.zones_of(reading), some(zones))
  proved require is_ready_for(some(zones), window, pattern, lots, run.last_items(size))

  claim is_window_for(window, pattern, lots, readings)

  // Its marks then say all that the readings' zones would.
  claim marks_complete(pattern, window) == completes(pattern, lots, readings)
  claim if marks_complete(pattern, window) {
    identical(marks_involve(pattern, window), involved(pattern, lots, readings))
  }

  if window.size == pattern.window() { window.remove(0) }
  window.push(Marked { reading, mark: mark_of(pattern, zones, reading.value) })
  proof marks_decide(window, pattern, lots, readings)
}

// A chart handles "the same side" by side_of instead, which asks the zones about each reading
// again.
fn mark_of(pattern: Pattern, zones: Zones, value: F64) -> Mark {
  // A trend has no region, so every reading counts.
  (:run(_, region) | :zone(_, _, region)) = pattern else return :hit
  :same_side(line) = region else return if zones.is_in(region, value) { :hit } else { :miss }
  if zones.is_in(:above(line), value) { return :hit_above }
  if zones.is_in(:below(line), value) { :hit_below } else { :miss }
}

// If the window's newest reading completes the pattern, returns the readings responsible.
//
// This is a panel's form of responsible_by_zones, in patterns.stet, which says why they aren't one
// function. It goes by marks, since a window's readings can be of different levels and lots, and
// the zones that they came under may be gone.
pub fn responsible_by_marks(pattern: Pattern, window: [Marked]) -> List<LevelReading>? {
  proved require window.size <= size_of_window(pattern)

  claim (result is not none) == marks_complete(pattern, window)
  claim if result is some(cited) { identical(cited, marks_involve(pattern, window)) }

  mark = (try window.last()).mark
  match pattern {
    :run(count, _) => {
      if mark is :miss or window.size < count { return none }
      if not window.all(each => each.mark == mark) { return none }
      window.map(each => each.reading)
    }
    :zone(count, _, _) => {
      if mark is :miss or window.count(each => each.mark == mark) < count { return none }
      window.filter_map(each => if each.mark == mark { each.reading } else { none })
    }
    :trend(count, direction) => {
      if window.size < count { return none }
      readings =
        window.map(each => Reading { position: each.reading.position, value: each.reading.value })
      if is_trend(direction, readings) { window.map(each => each.reading) } else { none }
    }
  }
}

// The claims are written in terms of these definitions, which are never compiled.

pub spec fn all_hold(windows: [Windows], panel: Panel, lots: Lots, kept: [Entry]) -> Bool {
  windows.size == panel.rules.size
    and every i, rule in panel.rules { hold(windows[i], rule, panel.levels.size, lots, kept) }
}

// Whether these are the windows that the rule needs for the round after the entries. However many
// those are, no window is longer than the rule's own.
pub spec fn hold(
  windows: Windows,
  rule: PanelRule,
  levels: Int,
  lots: Lots,
  kept: [Entry],
) -> Bool {
  windows.size == (if rule.pattern is :each_level(_) { levels } else { 1 })
    and every level, window in windows {
      match rule.pattern {
        :each_level(pattern) | :across_levels(pattern) =>
          is_window_for(window, pattern, lots, window_of(rule, pattern, 0, level, kept))
        :this_round(pattern) => window.size <= size_of_window(pattern)
        :spread(_) => window.size == 0
      }
    }
}

// The same, once a trend's windows are empty wherever this round's reading starts it again.
pub spec fn are_ready(
  windows: Windows,
  rule: PanelRule,
  levels: [Level],
  lots: Lots,
  kept: [Entry],
  values: [F64?],
) -> Bool {
  :each_level(pattern) = rule.pattern else return hold(windows, rule, levels.size, lots, kept)
  windows.size == levels.size and every level, window in windows {
    is_ready_for(
      zones_to_come(levels, values, level),
      window,
      pattern,
      lots,
      window_of(rule, pattern, 0, level, kept),
    )
  }
}

// The zones that the level's reading in this round comes under, unless it's missing.
pub spec fn zones_to_come(levels: [Level], values: [F64?], level: Int) -> Zones? {
  if values.get(level) is some(some(_)) { levels.get(level)?.zones } else { none }
}

// Whether the window is right for these readings, with the next about to come under those zones.
pub spec fn is_ready_for(
  next: Zones?,
  window: [Marked],
  pattern: Pattern,
  lots: Lots,
  readings: [LevelReading],
) -> Bool {
  ends_trend = pattern is :trend(_, _)
    and next is not none
    and readings.last() is some(latest)
    and lots.zones_of(latest) != next
  if ends_trend { window.size == 0 } else { is_window_for(window, pattern, lots, readings) }
}

// Whether the window has all of the readings, or for a trend, those since their zones last
// differed.
spec fn is_window_for(
  window: [Marked],
  pattern: Pattern,
  lots: Lots,
  readings: [LevelReading],
) -> Bool {
  start = readings.size - window.size
  start >= 0
    and are_marked(window, pattern, lots, readings[start..])
    and if pattern is :trend(_, _) { trend_starts_at(start, lots, readings) } else { start == 0 }
}

spec fn trend_starts_at(start: Int, lots: Lots, readings: [LevelReading]) -> Bool {
  newest = readings.last() else return true
  0 <= start < readings.size
    and (every i in start..readings.size { lots.zones_of(readings[i]) == lots.zones_of(newest) })
    and (start == 0 or lots.zones_of(readings[start - 1]) != lots.zones_of(newest))
}

spec fn are_marked(
  window: [Marked],
  pattern: Pattern,
  lots: Lots,
  readings: [LevelReading],
) -> Bool {
  window.size == readings.size and every i, reading in readings {
    identical(window[i].reading, reading)
      and lots.zones_of(reading) is some(zones)
      and window[i].mark == mark_of(pattern, zones, reading.value)
  }
}
