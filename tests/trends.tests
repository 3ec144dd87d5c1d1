// Trends in a panel, which only span readings that came under the same zones.

import runrules { Direction, OnMissing, PanelRule, Zones, westgard }
import ./laboratory { are_accepted, fed, lows, open_new_lot, open_old_lot, trend_of }
import /src/helpers { cited_in, monitor_of, panel_rule }

test "a new lot starts its own level's trend again, and no other's" {
  var monitor = monitor_of([trend_of(6)], :keep)
  expect are_accepted(fed(edit monitor, [[99.0, 196.0], [99.5, 197.0], [100.0, 198.0]]))
  open_new_lot(edit monitor)
  expect fed(edit monitor, [[107.0, 199.0], [108.0, 200.0], [109.0, 201.0]])
    == ["accept", "accept", "reject; 1: 0 high, 1 high, 2 high, 3 high, 4 high, 5 high"]
  expect fed(edit monitor, lows([110.0, 111.0, 112.0]))
    == ["accept", "accept", "reject; 1: 3 low, 4 low, 5 low, 6 low, 7 low, 8 low"]
}

test "a trend in any direction starts again if any one line differs, and only then" {
  (zones, are_equal) = each(
    (Zones.new(0.0, [-1.0], [1.0]), true),
    (Zones.new(-0.0, [-1.0], [1.0]), true),
    (Zones.new(0.5, [-1.0], [1.0]), false),
    (Zones.new(0.0, [-2.0], [1.0]), false),
    (Zones.new(0.0, [-1.0], [2.0]), false),
    (Zones.new(0.0, [-1.0], [1.0, 2.0]), false),
  )

  (direction, step) = each(
    (Direction.rising, 1.0),
    (Direction.falling, -1.0),
    (Direction.rising_or_falling, 1.0),
    (Direction.alternating, 1.0),
  )

  var monitor = monitor_of([panel_rule(:each_level(:trend(2, direction)), each(OnMissing.all))])
  monitor.change_zones(1, Zones.new(0.0, [-1.0], [1.0]))
  _ = monitor.add([none, 0.0])
  monitor.change_zones(1, zones)
  expect monitor.add([none, step]).firings.size == if are_equal { 1 } else { 0 }
  expect cited_in(monitor.add([none, 2.0 * step])) == [[(1, 1), (2, 1)]]
}

test "a change to the same zones ends no trend, nor does one that's undone before a reading" {
  var monitor = monitor_of([trend_of(6)], :keep)
  expect are_accepted(fed(edit monitor, lows([99.0, 99.5])))
  open_old_lot(edit monitor)
  expect are_accepted(fed(edit monitor, lows([100.0])))
  open_new_lot(edit monitor)
  open_old_lot(edit monitor)
  expect are_accepted(fed(edit monitor, lows([100.5])))
  open_new_lot(edit monitor)
  expect are_accepted(fed(edit monitor, [[none, 200.0]]))
  open_old_lot(edit monitor)
  expect fed(edit monitor, lows([101.0, 101.5]))
    == ["accept", "reject; 1: 0 low, 1 low, 2 low, 3 low, 5 low, 6 low"]
}

test "a dropped reading under a new lot neither completes the old lot's trend nor ends it" {
  rules = westgard(:bridge) + [trend_of(6)]
  var monitor = monitor_of(rules, :drop)
  expect are_accepted(fed(edit monitor, lows([99.0, 99.5, 100.0, 100.5, 101.0])))
  open_new_lot(edit monitor)
  expect fed(edit monitor, lows([130.0])) == ["reject; 1: 5 low; 2: 5 low"]

  var undone = copy monitor
  expect fed(edit monitor, lows([110.0])) == ["accept"]
  open_old_lot(edit undone)
  expect fed(edit undone, lows([101.5])) == ["reject; 10: 0 low, 1 low, 2 low, 3 low, 4 low, 6 low"]
}

fn three_rising() -> PanelRule {
  panel_rule(:each_level(:trend(3, :rising)), severity: :reject)
}

test "a lot that opened before a fresh start ends just the trend that began after it" {
  var monitor = monitor_of([three_rising()], :keep)
  expect are_accepted(fed(edit monitor, lows([99.0, 100.0])))
  open_new_lot(edit monitor)
  monitor.start_afresh()
  expect are_accepted(fed(edit monitor, lows([107.0])))
  open_old_lot(edit monitor)
  expect fed(edit monitor, lows([108.0, 109.0, 110.0]))
    == ["accept", "accept", "reject; 1: 3 low, 4 low, 5 low"]
}

test "going back to the old lot brings back no trend that a rejection ended" {
  var monitor = monitor_of([three_rising()], :start_afresh)
  expect are_accepted(fed(edit monitor, [[99.0, 196.0], [100.0, 197.0]]))
  open_new_lot(edit monitor)
  expect fed(edit monitor, [[none, 198.0]]) == ["reject; 1: 0 high, 1 high, 2 high"]
  open_old_lot(edit monitor)
  expect fed(edit monitor, lows([101.0, 102.0, 103.0]))
    == ["accept", "accept", "reject; 1: 3 low, 4 low, 5 low"]
}

test "infinite readings are part of a trend, and two alike are a tie" {
  var monitor = monitor_of([three_rising()], :keep)
  expect fed(edit monitor, lows([-F64.infinity(), 100.0, F64.infinity(), F64.infinity()]))
    == ["accept", "accept", "reject; 1: 0 low, 1 low, 2 low", "accept"]
}
