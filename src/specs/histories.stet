// The outcomes that a panel's monitor has to give, for all that it has been told. A log is every
// round that it has been given, up to and including the one that's being judged. `since` is the
// position at which it was last told to start afresh.

part proofs/changes, proofs/fresh_starts, proofs/honest_firings, proofs/one_level

import ./due {
  Due, Entry, Sequence, all_beyond, all_due, as_due, completes, counts_with, due, due_along,
  entries_of, involved, is_spread, most_severe, run_is_from_entries, run_of, sequence_of, window_of,
  without_levels,
}
import ./lots { Lots, ZoneChange, lies_in, unchanged }
import /src/charts { Chart, OnMissing, Rule }
import /src/monitors { Outcome }
import /src/panel_monitors { LevelReading, RoundOutcome }
import /src/panels { Level, Panel, PanelRule }
import /src/patterns { Pattern, all_move, size_of_window }
import /src/zones { Region }

pub spec fn is_bad(values: [F64?], panel: Panel) -> Bool {
  values.size != panel.levels.size
    or any value in values { value is some(number) and number.is_nan() }
}

pub spec fn is_right(
  outcome: RoundOutcome,
  panel: Panel,
  lots: Lots,
  since: Int,
  log: [List<F64?>],
) -> Bool {
  since <= outcome.position == log.size - 1
    and identical(outcome.values, log[outcome.position])
    and identical(as_due(outcome.firings), due_at_end(panel, lots, since, log))
    and outcome.verdict == most_severe(as_due(outcome.firings))
}

// The entries of the log that the round after it may use.
pub spec fn kept_of(panel: Panel, lots: Lots, since: Int, log: [List<F64?>]) -> [Entry] {
  claim every entry in result {
    0 <= entry.position < log.size
      and 0 <= entry.level < log[entry.position].size
      and identical(entry.value, log[entry.position][entry.level])
  }

  if log.size <= since { return [] }
  values = log.last() else return []
  kept = kept_of(panel, lots, since, log[..log.size - 1])
  round = entries_of(log.size - 1, values)
  if most_severe(all_due(panel.rules, lots, kept, round)) is not :reject { return kept + round }

  match panel.after_rejection {
    :keep => kept + round
    :drop => kept
    :start_afresh => []
  }
}

// The firings of the log's last round.
pub spec fn due_at_end(panel: Panel, lots: Lots, since: Int, log: [List<F64?>]) -> [Due] {
  values = log.last() else return []
  kept = kept_of(panel, lots, since, log[..log.size - 1])
  all_due(panel.rules, lots, kept, entries_of(log.size - 1, values))
}
