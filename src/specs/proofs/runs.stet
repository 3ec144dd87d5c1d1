// What the proofs about panels need to know of a run.

part of due

pub proof fn run_is_from_entries(entries: [Entry], sequence: Sequence, on_missing: OnMissing) {
  claim every reading in run_of(entries, sequence, on_missing) {
    any entry in entries {
      sequence.takes(entry) and identical(entry.reading(), some(reading))
    }
  }

  if entries.size > 0 {
    run_is_from_entries(entries[..entries.size - 1], sequence, on_missing)
  }
}

pub proof fn run_ends_with_latest(entries: [Entry], sequence: Sequence, on_missing: OnMissing) {
  claim if run_of(entries, sequence, on_missing).last() is some(latest) {
    identical(run_of(entries, sequence, :bridge).last(), some(latest))
  }

  if entries.size > 0 {
    run_ends_with_latest(entries[..entries.size - 1], sequence, on_missing)
  }
}

// A level's run, once this many of a round's entries have come.
pub proof fn level_in_round(
  kept: [Entry],
  position: Size,
  values: [F64?],
  size: Int,
  level: Size,
  on_missing: OnMissing,
) {
  require 0 <= size <= values.size, level < values.size

  spec earlier = run_of(kept, :of_level(level), on_missing)
  spec run = run_of(kept + entries_of(position, values)[..size], :of_level(level), on_missing)

  claim if size <= level or (values[level] is none and on_missing is :bridge) {
    identical(run, earlier)
  }

  claim if size > level and values[level] is some(value) {
    identical(run, earlier + [LevelReading { position, level, value }])
  }

  if size > 0 {
    level_in_round(kept, position, values, size - 1, level, on_missing)
  }
}
