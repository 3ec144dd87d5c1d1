// Why the former zones say just when a trend has to start again.

part of former_zones

pub proof fn trends_end_in_time(
  former: FormerZones,
  rule: PanelRule,
  before: Windows,
  after: Windows,
  levels: [Level],
  lots: Lots,
  kept: [Entry],
  values: [F64?],
) {
  require former.are_right(levels, lots, kept), hold(before, rule, levels.size, lots, kept)
  require values.size == levels.size,
    after.size == before.size,
    every level, window in after {
      identical(window, if former.ends_trend(rule, level, values) { [] } else { before[level] })
    }

  claim are_ready(after, rule, levels, lots, kept, values)

  prove every level in 0..levels.size {
    if run_of(kept, :of_level(level), rule.on_missing).last() is some(latest) {
      identical(run_of(kept, :of_level(level), :bridge).last(), some(latest))
    }
  } by {
    run_ends_with_latest(kept, :of_level(level), rule.on_missing)
  }
}

pub proof fn former_zones_end(
  before: FormerZones,
  after: FormerZones,
  levels: [Level],
  lots: Lots,
  kept: [Entry],
  position: Size,
  values: [F64?],
) {
  require before.are_right(levels, lots, kept), lots.are_at(position, levels)
  require values.size == levels.size,
    every level, _ in after.by_level { before.by_level.has(level) }
  require every level, value in values {
    identical(
      after.by_level.get(level),
      if value is none { before.by_level.get(level) } else { none },
    )
  }

  spec entries = kept + entries_of(position, values)

  claim after.are_right(levels, lots, entries)

  prove every place, level in levels {
    is_former(
      after.by_level.get(place),
      level.zones,
      lots,
      run_of(entries, :of_level(place), :bridge),
    )
  } by {
    level_in_round(kept, position, values, values.size, place, :bridge)
  }
}
