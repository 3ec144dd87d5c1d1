// Why the former zones say just when a trend has to start again.

part of former_zones

proof fn trends_end_in_time(
  former: FormerZones,
  rule: PanelRule,
  before: Windows,
  after: Windows,
  round: Round,
) {
  require round.is_sound(), former.are_right(round.levels, round.lots, round.kept)
  require rule.pattern is :each_level(:trend(_, _))
  require hold(before, rule, round.levels.size, round.lots, round.kept)
  require after.size == before.size,
    every level, window in after {
      identical(window, if former.ends_trend(level, round) { [] } else { before[level] })
    }

  claim round.can_enter(after, rule)

  prove every level in 0..round.levels.size {
    if run_of(round.kept, :of_level(level), rule.on_missing).last() is some(latest) {
      identical(run_of(round.kept, :of_level(level), :bridge).last(), some(latest))
    }
  } by {
    run_ends_with_latest(round.kept, :of_level(level), rule.on_missing)
  }
}

proof fn former_zones_end(before: FormerZones, after: FormerZones, round: Round) {
  require round.is_sound(), before.are_right(round.levels, round.lots, round.kept)
  require every level, _ in after.by_level { before.by_level.has(level) }
  require every level, value in round.values {
    identical(
      after.by_level.get(level),
      if value is none { before.by_level.get(level) } else { none },
    )
  }

  spec entries = round.kept + round.entries()

  claim after.are_right(round.levels, round.lots, entries)

  prove every place, level in round.levels {
    run = run_of(entries, :of_level(place), :bridge)
    is_former(after.by_level.get(place), level.zones, round.lots, run)
  } by {
    level_in_round(round.kept, round.position, round.values, round.values.size, place, :bridge)
  }
}
