// A counter is a zone rule as a wait sees it. It remembers as little as it can of past readings,
// since each different memory costs the wait a state. Charts and panels both use them.

part proofs/counters

import ./patterns { Pattern }
import ./zones { Region }

// Fires when `count` of the last `window` readings are hits, which are those in its region.
pub data Counter { region: Region, count: Size, window: Size } where 1 <= count <= window

// Some hits that came in a row, and the number of misses since then.
pub data Streak { hits: Size, misses: Size }

// The streaks that each counter remembers, oldest first.
pub type Memory = List<List<Streak>>

// A trend has none, since it isn't about zones.
pub fn counters_of(pattern: Pattern) -> List<Counter>? {
  match pattern {
    :run(count, region) => counters_for(region, count, count)
    :zone(count, window, region) => counters_for(region, count, window)
    :trend(_, _) => none
  }
}

// A rule about the same side needs a counter for each side.
fn counters_for(region: Region, count: Size, window: Size) -> List<Counter> {
  require 1 <= count <= window

  claim watch_for(result, region, count, window)

  sides: List<Region> = if region is :same_side(line) {
    [:above(line), :below(line)]
  } else {
    [region]
  }

  sides.map(side => Counter { region: side, count, window })
}

// Returns what the counter remembers after one more reading, or none if it fires.
//
// A hit is forgotten as soon as too many misses have followed for it to be part of a firing. So
// histories with the same future share a state, and a run of n needs n states and not 2^n.
pub fn Counter.after(self, streaks: [Streak], is_hit: Bool) -> List<Streak>? {
  claim if result is some(next) { @steps_to(streaks, is_hit, next) }
  claim (result is none) == alarms(self, streaks, is_hit)

  if not is_hit {
    useful = streaks.filter(streak => streak.misses < @window - @count)
    return useful.map(streak => Streak { ..streak, misses: streak.misses + 1 })
  }

  if streaks.sum(streak => streak.hits) + 1 >= @count { return none }
  var next = copy streaks
  if edit next.last() is some(latest) and latest.misses == 0 {
    latest.hits += 1
  } else {
    next.push(Streak { hits: 1, misses: 0 })
  }

  next
}

// The claims are written in terms of these definitions, which are never compiled.

// Whether these are just the counters for `count` of `window` in the region.
spec fn watch_for(counters: [Counter], region: Region, count: Int, window: Int) -> Bool {
  (every counter in counters { counter.count == count and counter.window == window })
    and if region is :same_side(line) {
      counters.size == 2
        and counters[0].region == :above(line)
        and counters[1].region == :below(line)
    } else {
      counters.size == 1 and counters[0].region == region
    }
}

pub spec fn is_counter_for(counter: Counter, pattern: Pattern, region: Region) -> Bool {
  counter.region == region and match pattern {
    :run(count, _) => counter.count == count and counter.window == count
    :zone(count, window, _) => counter.count == count and counter.window == window
    :trend(_, _) => false
  }
}

// The regions that a pattern counts readings in.
pub spec fn sides_of(pattern: Pattern) -> [Region] {
  match pattern {
    :run(_, :same_side(line)) | :zone(_, _, :same_side(line)) => [:above(line), :below(line)]
    :run(_, region) | :zone(_, _, region) => [region]
    :trend(_, _) => []
  }
}

// The remembered hits that have had at most this many misses since.
spec fn held(streaks: [Streak], misses: Int) -> Int {
  streaks.sum(streak => if streak.misses <= misses { streak.hits } else { 0 })
}

// Whether each streak is recent enough to be part of a firing.
spec fn Counter.are_fresh(self, streaks: [Streak]) -> Bool {
  every streak in streaks { streak.misses <= @window - @count }
}

// Whether no streak is empty, split in two or out of order. There's then just one way to hold the
// same hits, so they can't take up two states.
spec fn are_tidy(streaks: [Streak]) -> Bool {
  every j, streak in streaks {
    streak.hits >= 1 and every i in 0..j { streaks[i].misses > streak.misses }
  }
}

pub spec fn alarms(counter: Counter, streaks: [Streak], is_hit: Bool) -> Bool {
  is_hit and streaks.sum(streak => streak.hits) + 1 >= counter.count
}

// A hit adds to the hits held, and a miss makes each of them one miss older.
pub spec fn Counter.steps_to(self, streaks: [Streak], is_hit: Bool, next: [Streak]) -> Bool {
  (if @are_fresh(streaks) { @are_fresh(next) })
    and (if are_tidy(streaks) { are_tidy(next) })
    and every misses in 0..=@window - @count {
      held(next, misses)
        == if is_hit { held(streaks, misses) + 1 } else { held(streaks, misses - 1) }
    }
}
