// Why a reading's mark is all that a rule needs of its zones, even once those have changed.

part of windows

spec fn marks_complete(pattern: Pattern, window: [Marked]) -> Bool {
  newest = window.last() else return false
  match pattern {
    :run(count, _) => {
      newest.mark is not :miss
        and window.size == count
        and every each in window { each.mark == newest.mark }
    }
    :zone(count, _, _) =>
      newest.mark is not :miss and window.count(each => each.mark == newest.mark) >= count
    :trend(count, direction) => {
      window.size == count and all_move(direction, without_levels(window.map(each => each.reading)))
    }
  }
}

spec fn marks_involve(pattern: Pattern, window: [Marked]) -> [LevelReading] {
  newest = window.last() else return []
  if pattern is not :zone(_, _, _) { return window.map(each => each.reading) }
  window.filter(each => each.mark == newest.mark).map(each => each.reading)
}

proof fn marks_decide(window: [Marked], pattern: Pattern, lots: Lots, readings: [LevelReading]) {
  require is_window_for(window, pattern, lots, readings), readings.size <= size_of_window(pattern)

  claim marks_complete(pattern, window) == completes(pattern, lots, readings)
  claim if marks_complete(pattern, window) {
    identical(marks_involve(pattern, window), involved(pattern, lots, readings))
  }

  newest = window.last() else return
  if window.size < readings.size { return }
  prove identical(window.map(each => each.reading), readings)
  (:run(_, region) | :zone(_, _, region)) = pattern else return
  prove (newest.mark is not :miss) == counts_with(lots, region, newest.reading, newest.reading)
  prove if newest.mark is not :miss {
    every i, r in readings {
      (window[i].mark == newest.mark) == counts_with(lots, region, newest.reading, r)
    }
  }
}

pub proof fn marks_stand(
  windows: [Windows],
  panel: Panel,
  lots: Lots,
  change: ZoneChange,
  kept: [Entry],
) {
  require all_hold(windows, panel, lots, kept),
    every entry in kept { entry.position < change.position }

  claim all_hold(windows, panel, lots.after(change), kept)

  prove every i, rule in panel.rules {
    hold(windows[i], rule, panel.levels.size, lots.after(change), kept)
  } by {
    rule_marks_stand(windows[i], rule, panel.levels.size, lots, change, kept)
  }
}

proof fn rule_marks_stand(
  windows: Windows,
  rule: PanelRule,
  levels: Int,
  lots: Lots,
  change: ZoneChange,
  kept: [Entry],
) {
  require hold(windows, rule, levels, lots, kept),
    every entry in kept { entry.position < change.position }

  claim hold(windows, rule, levels, lots.after(change), kept)

  prove every level in 0..windows.size {
    every r in run_of(kept, sequence_of(rule, 0, level), rule.on_missing) {
      r.position < change.position
    }
  }
}
