// Ends a level's trends when its lot changes.
//
// A change can't end them itself, since it may be undone before the level has another reading kept,
// and the trends then carry on. So the monitor only notes the change, and the level's next reading
// ends them. That also spares every other reading a comparison of zones.

part proofs/trends

import ./panel_monitors { LevelReading }
import ./panels { Level, PanelRule }
import ./patterns { fits_size }
import ./rounds { Round }
import ./specs/due { Entry, level_in_round, run_ends_with_latest, run_of }
import ./specs/lots { Lots }
import ./windows { Windows, hold }
import ./zones { Zones }

// The zones that a level's latest kept reading came under, for each level that has different ones
// now. It's usually empty.
pub type FormerZones { by_level: Map<Size, Zones> }

pub fn FormerZones.new() -> FormerZones { FormerZones { by_level: Map() } }

pub fn FormerZones.clear(edit self) { @by_level.clear() }

pub fn FormerZones.note_change(edit self, level: Size, from: Zones, to: Zones) {
  former = @by_level.get(level) else from
  if former == to { _ = @by_level.swap_remove(level) } else { @by_level[level] = copy former }
}

// If the rule is a trend, empties its window for each level whose reading in this round comes under
// different zones from the one before.
pub fn FormerZones.end_trends(self, rule: PanelRule, edit windows: Windows, round: Round) {
  proved require round.is_sound() and @are_right(round.levels, round.lots, round.kept)
  proved require hold(windows, rule, round.levels.size, round.lots, round.kept)

  claim round.can_enter(windows, rule)

  if rule.pattern is not :each_level(:trend(_, _)) { return }
  for level, _ in @by_level {
    invariant windows.size == (old windows).size and every lane, window in windows {
      has_ended = @ends_trend(lane, round) and not _rest.has(lane)
      identical(window, if has_ended { [] } else { (old windows)[lane] })
    }

    if round.values[level] is not none { windows[level].clear() }
  }

  proof trends_end_in_time(self, rule, old windows, windows, round)
}

// Once a round is kept, the latest reading of each level that it measured is under the present
// zones. A round that's dropped leaves the former zones, as it does the windows.
pub fn FormerZones.note_kept(edit self, round: Round) {
  proved require round.is_sound() and @are_right(round.levels, round.lots, round.kept)

  claim @are_right(round.levels, round.lots, round.kept + round.entries())

  if not @by_level.is_empty() { @by_level.retain((level, _) => round.values[level] is none) }
  proof former_zones_end(old self, self, round)
}

// The claims are written in terms of these definitions, which are never compiled.

pub spec fn FormerZones.are_right(self, levels: [Level], lots: Lots, kept: [Entry]) -> Bool {
  fits_size(levels.size)
    and (every place, _ in @by_level { place < levels.size })
    and every place, level in levels {
      is_former(@by_level.get(place), level.zones, lots, run_of(kept, :of_level(place), :bridge))
    }
}

spec fn FormerZones.ends_trend(self, level: Int, round: Round) -> Bool {
  @by_level.has(level) and round.values.get(level) is some(some(_))
}

spec fn is_former(former: Zones?, present: Zones, lots: Lots, readings: [LevelReading]) -> Bool {
  former != some(present)
    and if readings.last() is some(latest) { lots.zones_of(latest) == some(former else present) }
}
