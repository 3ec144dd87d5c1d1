// The patterns that a rule can look for, and how one is matched against the latest readings.

import ./zones { Region, Zones }

// Positions count from 0, and a missing reading takes one up.
pub data Reading { position: Size, value: F64 }

// Every count is of readings, so six rising in a row is five steps up.
pub type Pattern =
  | run(count: Size, region: Region)                 // This many in a row are in the region.
  | zone(count: Size, window: Size, region: Region)  // At least count of the last window are.
  | trend(count: Size, direction: Direction)         // This many in a row move in the direction.

// Two equal readings in a row end every kind of trend.
pub type Direction = rising | falling | rising_or_falling | alternating

// How many of the latest readings the pattern looks at.
pub fn Pattern.window(self) -> Size {
  match self {
    :run(count, _) | :trend(count, _) => count
    :zone(_, window, _) => window
  }
}

// If the newest reading completes the pattern, returns the readings responsible, oldest first.
pub fn responsible(pattern: Pattern, zones: Zones, recent: [Reading]) -> List<Reading>? {
  window = recent.last_items(pattern.window())
  newest = try window.last()
  match pattern {
    :run(count, region) => {
      side = side_of(zones, region, newest.value)
      if window.size < count or not window.all(r => zones.is_in(side, r.value)) { return none }
      copy window
    }
    :zone(count, _, region) => {
      side = side_of(zones, region, newest.value)
      if not zones.is_in(side, newest.value) { return none }
      if window.count(r => zones.is_in(side, r.value)) < count { return none }
      window.filter(r => zones.is_in(side, r.value))
    }
    :trend(count, direction) => {
      if window.size < count or not is_trend(direction, window) { return none }
      copy window
    }
  }
}

// Narrows "the same side" to the side that the newest value is on.
fn side_of(zones: Zones, region: Region, newest: F64) -> Region {
  :same_side(line) = region else return region
  if zones.is_in(:above(line), newest) { :above(line) } else { :below(line) }
}

fn is_trend(direction: Direction, readings: [Reading]) -> Bool {
  match direction {
    :rising => steps_go(readings, _ => true)
    :falling => steps_go(readings, _ => false)
    :rising_or_falling => steps_go(readings, _ => true) or steps_go(readings, _ => false)
    :alternating => steps_go(readings, to => to % 2 == 0) or steps_go(readings, to => to % 2 == 1)
  }
}

// Whether the step to each reading goes up where is_up says so, and down everywhere else.
fn steps_go(readings: [Reading], is_up: fn(Int) -> Bool) -> Bool {
  for to in 1..readings.size {
    (before, after) = (readings[to - 1].value, readings[to].value)
    if not (if is_up(to) { after > before } else { after < before }) { return false }
  }

  true
}
