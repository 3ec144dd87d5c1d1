// All that a panel's monitor has been told, and the outcome that it has to give for that.

part proofs/changes, proofs/fresh_starts, proofs/honest_firings, proofs/one_level

import ./due {
  Due, Entry, Sequence, all_beyond, all_due, as_due, completes, counts_with, due, due_along,
  entries_of, involved, is_spread, most_severe, run_is_from_entries, run_of, sequence_of, window_of,
  without_levels,
}
import ./lots { Lots, ZoneChange, lies_in, unchanged }
import ../charts { Chart, OnMissing, Rule }
import ../monitors { Outcome }
import ../panel_monitors { LevelReading, RoundOutcome }
import ../panels { Level, Panel, PanelRule }
import ../patterns { Pattern, all_move, fits_size, size_of_window }
import ../zones { Region }

pub spec data History {
  panel: Panel,           // As it stands, with the latest zones.
  lots: Lots,             // Every level's zones so far.
  since: Int,             // The position at which it was last told to start afresh, or 0.
  log: List<List<F64?>>,  // Every round so far. The last is the one that was just judged.
}

// The history of a new monitor that has been given these rounds, and told nothing else.
pub spec fn History.of_new_monitor(panel: Panel, rounds: [List<F64?>]) -> History {
  History { panel, lots: unchanged(panel.levels), since: 0, log: rounds }
}

pub spec fn History.after(self, rounds: [List<F64?>]) -> History {
  History { ..self, log: @log + rounds }
}

// The panel is the one that the change leads to.
pub spec fn History.after_change(self, change: ZoneChange, panel: Panel) -> History {
  History { ..self, panel, lots: @lots.after(change) }
}

pub spec fn History.after_fresh_start(self) -> History { History { ..self, since: @log.size } }

// The same history, without the rounds from this position on.
pub spec fn History.before(self, position: Int) -> History {
  require 0 <= position <= @log.size

  History { ..self, log: @log[..position] }
}

// The entries of the log that the next round may use.
pub spec fn History.kept(self) -> [Entry] {
  decreases @log.size

  claim every entry in result {
    0 <= entry.position < @log.size
      and 0 <= entry.level < @log[entry.position].size
      and identical(entry.value, @log[entry.position][entry.level])
  }

  if @log.size <= @since { return [] }
  values = @log.last() else return []
  kept = @before(@log.size - 1).kept()
  round = entries_of(@log.size - 1, values)
  if most_severe(all_due(@panel.rules, @lots, kept, round)) is not :reject { return kept + round }

  match @panel.after_rejection {
    :keep => kept + round
    :drop => kept
    :start_afresh => []
  }
}

// The firings of the log's last round.
pub spec fn History.due_at_end(self) -> [Due] {
  values = @log.last() else return []
  all_due(@panel.rules, @lots, @before(@log.size - 1).kept(), entries_of(@log.size - 1, values))
}

// Whether this is the outcome that the history's last round has to get.
pub spec fn is_right(outcome: RoundOutcome, history: History) -> Bool {
  history.since <= outcome.position == history.log.size - 1
    and identical(outcome.values, history.log[outcome.position])
    and identical(as_due(outcome.firings), history.due_at_end())
    and outcome.verdict == most_severe(as_due(outcome.firings))
}

// Whether a round has to be refused.
pub spec fn is_bad(values: [F64?], panel: Panel) -> Bool {
  values.size != panel.levels.size
    or any value in values { value is some(number) and number.is_nan() }
}
