// Why the former zones say just when a trend has to start again.

part of panel_monitors

proof fn trend_moves_on(
  before: [Marked],
  after: [Marked],
  pattern: Pattern,
  lots: Lots,
  run: [LevelReading],
  reading: LevelReading,
  former: Zones?,
  present: Zones,
) {
  spec count = size_of_window(pattern)

  require pattern is :trend(_, _),
    count >= 2,
    is_window_for(before, pattern, lots, run.last_items(count))
  require is_former(former, present, lots, run), identical(lots.zones_of(reading), some(present))
  require identical(
    after,
    before.last_items(if former is none { count - 1 } else { 0 })
      + [Marked { reading, mark: :miss }],
  )

  claim is_window_for(after, pattern, lots, (run + [reading]).last_items(count))
}

proof fn former_zones_end(
  before: Map<Size, Zones>,
  after: Map<Size, Zones>,
  levels: [Level],
  lots: Lots,
  kept: [Entry],
  position: Size,
  values: [F64?],
) {
  require are_former(before, levels, lots, kept), lots.are_at(position, levels)
  require values.size == levels.size, every level, _ in after { before.has(level) }
  require every level, value in values {
    identical(after.get(level), if value is none { before.get(level) } else { none })
  }

  spec entries = kept + entries_of(position, values)

  claim are_former(after, levels, lots, entries)

  prove every place, level in levels {
    is_former(after.get(place), level.zones, lots, run_of(entries, :of_level(place), :bridge))
  } by {
    level_in_round(kept, position, values, values.size, place, :bridge)
  }
}
