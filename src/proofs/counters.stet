// Why what a counter remembers is enough for it to fire just when it should.

part of counters

// The hits that have had at most this many misses since. Each reading is true if it's a hit.
spec fn recent_hits(readings: [Bool], misses: Int) -> Int {
  claim result >= 0

  is_hit = readings.last() else return 0
  if misses < 0 { return 0 }
  earlier = readings[..readings.size - 1]
  if is_hit { recent_hits(earlier, misses) + 1 } else { recent_hits(earlier, misses - 1) }
}

pub spec fn Counter.remembers(self, streaks: [Streak], readings: [Bool]) -> Bool {
  @are_fresh(streaks) and every misses in 0..=@window - @count {
    held(streaks, misses) == recent_hits(readings, misses)
  }
}

pub spec fn Counter.is_set_off_by(self, readings: [Bool]) -> Bool {
  readings.last() == true and readings.last_items(@window).count(is_hit => is_hit) >= @count
}

// A window has enough hits just if that many come before too many misses, counting back.
proof fn hits_in_window(readings: [Bool], hits: Int, misses: Int) {
  require hits >= 0, misses >= -1

  spec window = readings[readings.size - min(max(hits + misses, 0), readings.size)..]

  claim (window.count(is_hit => is_hit) >= hits) == (recent_hits(readings, misses) >= hits)

  if readings.last() is some(is_hit) and hits > 0 and misses >= 0 {
    earlier = readings[..readings.size - 1]
    if is_hit {
      hits_in_window(earlier, hits - 1, misses)
    } else {
      hits_in_window(earlier, hits, misses - 1)
    }
  }
}

// A counter that remembers the earlier readings raises the alarm just if the newest sets it off,
// and otherwise remembers that one too.
pub proof fn step_is_right(
  counter: Counter,
  streaks: [Streak],
  next: [Streak],
  earlier: [Bool],
  is_hit: Bool,
) {
  require counter.remembers(streaks, earlier)

  spec readings = earlier + [is_hit]

  claim alarms(counter, streaks, is_hit) == counter.is_set_off_by(readings)
  claim if counter.steps_to(streaks, is_hit, next) { counter.remembers(next, readings) }

  prove readings[..readings.size - 1] == earlier
  hits_in_window(readings, counter.count, counter.window - counter.count)
}
