// The patterns that a rule can look for, and how one is matched against the latest readings.

import ./zones { Region, Zones }

// Positions count from 0, and a missing reading takes one up.
pub data Reading { position: Size, value: F64 }

// Every count is of readings, so six rising in a row is five steps up.
pub type Pattern =
  | run(count: Size, region: Region)                 // This many in a row are in the region.
  | zone(count: Size, window: Size, region: Region)  // At least count of the last window are.
  | trend(count: Size, direction: Direction)         // This many in a row move in the direction.

// Two equal readings in a row end every kind of trend.
pub type Direction = rising | falling | rising_or_falling | alternating

// How many of the latest readings the pattern looks at.
pub fn Pattern.window(self) -> Size {
  match self {
    :run(count, _) | :trend(count, _) => count
    :zone(_, window, _) => window
  }
}

// Whether the pattern only depends on which zone each reading is in. A run does, and a trend
// doesn't.
pub fn Pattern.is_about_zones(self) -> Bool { self is not :trend(_, _) }

// If the newest reading completes the pattern, returns the readings responsible, oldest first.
//
// This is for a chart, whose zones never change, so its rules can share one list of plain readings
// and ask the zones about them. A panel has responsible_by_marks, in windows.stet, since its zones
// can. One function for both, with closures for what differs, made charts up to 8% slower.
pub fn responsible_by_zones(pattern: Pattern, zones: Zones, recent: [Reading]) -> List<Reading>? {
  spec latest = recent.last_items(size_of_window(pattern))

  claim (result is not none) == completes(pattern, zones, latest)
  claim if result is some(cited) {
    satisfies(pattern, zones, cited) and is_drawn_from(cited, latest)
  }

  claim if result is some(cited) { identical(cited, all_involved(pattern, zones, latest)) }

  window = recent.last_items(pattern.window())
  newest = try window.last()
  match pattern {
    :run(count, region) => {
      side = side_of(zones, region, newest.value)
      if window.size < count or not window.all(r => zones.is_in(side, r.value)) { return none }
      copy window
    }
    :zone(count, _, region) => {
      side = side_of(zones, region, newest.value)
      if not zones.is_in(side, newest.value) { return none }
      if window.count(r => zones.is_in(side, r.value)) < count { return none }
      window.filter(r => zones.is_in(side, r.value))
    }
    :trend(count, direction) => {
      if window.size < count or not is_trend(direction, window) { return none }
      copy window
    }
  }
}

// Narrows "the same side" to the side that the newest value is on. A panel gets the same effect
// from mark_of, which gives each side a mark of its own.
pub fn side_of(zones: Zones, region: Region, newest: F64) -> Region {
  :same_side(line) = region else return region
  if zones.is_in(:above(line), newest) { :above(line) } else { :below(line) }
}

pub fn is_trend(direction: Direction, readings: [Reading]) -> Bool {
  claim result == all_move(direction, readings)

  match direction {
    :rising => steps_go(readings, _ => true)
    :falling => steps_go(readings, _ => false)
    :rising_or_falling => steps_go(readings, _ => true) or steps_go(readings, _ => false)
    :alternating => steps_go(readings, to => to % 2 == 0) or steps_go(readings, to => to % 2 == 1)
  }
}

// Whether the step to each reading goes up where is_up says so, and down everywhere else.
fn steps_go(readings: [Reading], is_up: pure fn(Int) -> Bool) -> Bool {
  claim result == every to in 1..readings.size {
    if is_up(to) { goes_up(readings, to) } else { goes_down(readings, to) }
  }

  for to in 1..readings.size {
    (before, after) = (readings[to - 1].value, readings[to].value)
    if not (if is_up(to) { after > before } else { after < before }) { return false }
  }

  true
}

// The claims are written in terms of these definitions, which are never compiled.

// A proof's lists and numbers have no limit, but a position or a level's place has to be a Size to
// go in a reading. So lemmas that make readings require this, which any list in a program meets.
pub spec fn fits_size(number: Int) -> Bool { number <= Size.largest() }

pub spec fn size_of_window(pattern: Pattern) -> Size {
  match pattern {
    :run(count, _) => count
    :zone(_, window, _) => window
    :trend(count, _) => count
  }
}

// Whether the window holds the pattern, with its newest reading as part of it.
pub spec fn completes(pattern: Pattern, zones: Zones, window: [Reading]) -> Bool {
  window.size > 0 and match pattern {
    :zone(count, _, :same_side(line)) => {
      has_enough(zones, :above(line), count, window)
        or has_enough(zones, :below(line), count, window)
    }
    :zone(count, _, region) => has_enough(zones, region, count, window)
    :run(_, _) | :trend(_, _) => satisfies(pattern, zones, window)
  }
}

pub spec fn has_enough(zones: Zones, region: Region, count: Int, window: [Reading]) -> Bool {
  window.last() is some(newest)
    and zones.is_in(region, newest.value)
    and window.count(r => zones.is_in(region, r.value)) >= count
}

// Every reading of the window that has a part in the pattern which its newest completes.
pub spec fn all_involved(pattern: Pattern, zones: Zones, window: [Reading]) -> [Reading] {
  :zone(_, _, region) = pattern else return window
  newest = window.last() else return []
  window.filter(r => counts_with(zones, region, newest.value, r.value))
}

// Whether a value counts toward the same pattern in the region as the newest value does.
pub spec fn counts_with(zones: Zones, region: Region, newest: F64, value: F64) -> Bool {
  zones.is_in(region, value)
    and if region is :same_side(_) { (value > zones.center) == (newest > zones.center) }
}

// Whether these readings, with no others, make up the pattern.
pub spec fn satisfies(pattern: Pattern, zones: Zones, cited: [Reading]) -> Bool {
  match pattern {
    :run(count, region) => cited.size == count and all_lie_in(zones, region, cited)
    :zone(count, _, region) => cited.size >= count and all_lie_in(zones, region, cited)
    :trend(count, direction) => cited.size == count and all_move(direction, cited)
  }
}

spec fn all_lie_in(zones: Zones, region: Region, cited: [Reading]) -> Bool {
  if region is :same_side(line) {
    (every r in cited { zones.is_in(:above(line), r.value) })
      or every r in cited { zones.is_in(:below(line), r.value) }
  } else {
    every r in cited { zones.is_in(region, r.value) }
  }
}

pub spec fn all_move(direction: Direction, cited: [Reading]) -> Bool {
  rises = every i in 1..cited.size { goes_up(cited, i) }
  falls = every i in 1..cited.size { goes_down(cited, i) }
  match direction {
    :rising => rises
    :falling => falls
    :rising_or_falling => rises or falls
    :alternating => {
      (every i in 1..cited.size { goes_up(cited, i) or goes_down(cited, i) })
        and every i in 2..cited.size { goes_up(cited, i) != goes_up(cited, i - 1) }
    }
  }
}

spec fn goes_up(cited: [Reading], to: Int) -> Bool {
  1 <= to < cited.size and cited[to].value > cited[to - 1].value
}

spec fn goes_down(cited: [Reading], to: Int) -> Bool {
  1 <= to < cited.size and cited[to].value < cited[to - 1].value
}

// Whether the cited readings all come from the window, keep its order, and end with its newest.
pub spec fn is_drawn_from(cited: [Reading], window: [Reading]) -> Bool {
  cited.size > 0
    and identical(cited.last(), window.last())
    and (every r in cited {
      any seen in window { identical(r, seen) }
    })
    and if is_in_order(window) { is_in_order(cited) }
}

pub spec fn is_in_order(readings: [Reading]) -> Bool {
  every j in 0..readings.size {
    every i in 0..j { readings[i].position < readings[j].position }
  }
}
