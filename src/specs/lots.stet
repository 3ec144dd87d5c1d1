// The zones that each level of a panel has had. Like all in this folder, these definitions are only
// for claims, and are never compiled.

import ../panel_monitors { LevelReading }
import ../panels { Level }
import ../zones { Region, Zones }

// The levels that a monitor began with, and each change of zones that it has accepted, in order.
pub spec data Lots { first: List<Level>, changes: List<ZoneChange> }

// The position is that of the round that came next.
pub spec data ZoneChange { position: Int, level: Int, zones: Zones }

// The lots of a monitor whose zones have never changed.
pub spec fn unchanged(levels: [Level]) -> Lots { Lots { first: levels, changes: [] } }

pub spec fn Lots.after(self, change: ZoneChange) -> Lots {
  Lots { first: @first, changes: @changes + [change] }
}

// The zones that the level's reading at this position is judged by. The latest change stands.
pub spec fn Lots.zones_at(self, position: Int, level: Int) -> Zones? {
  latest = @changes.last_where(change => change.level == level and change.position <= position)
  if latest is some(change) { change.zones } else { @first.get(level)?.zones }
}

pub spec fn Lots.zones_of(self, reading: LevelReading) -> Zones? {
  @zones_at(reading.position, reading.level)
}

pub spec fn Lots.are_at(self, position: Int, levels: [Level]) -> Bool {
  every place, level in levels { identical(@zones_at(position, place), some(level.zones)) }
}

// Whether these levels judge every round from this position on.
pub spec fn Lots.have_led_to(self, levels: [Level], position: Int) -> Bool {
  every later: Int {
    if later >= position { @are_at(later, levels) }
  }
}

pub spec fn with_zones(levels: [Level], place: Int, zones: Zones) -> [Level] {
  range_list(0, levels.size).map(i => Level {
    name: levels[i].name,
    zones: if i == place { zones } else { levels[i].zones },
  })
}

pub spec fn lies_in(lots: Lots, region: Region, reading: LevelReading) -> Bool {
  lots.zones_of(reading) is some(zones) and zones.is_in(region, reading.value)
}
