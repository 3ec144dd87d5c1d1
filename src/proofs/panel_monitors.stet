// Why a panel's firings are what someone would find by hand, from the rounds that it was given.

part of panel_monitors

proof fn run_is_from_entries(entries: [Entry], sequence: Sequence, on_missing: OnMissing) {
  claim every reading in run_of(entries, sequence, on_missing) {
    any entry in entries {
      sequence.takes(entry) and identical(entry.reading(), some(reading))
    }
  }

  if entries.size > 0 {
    run_is_from_entries(entries[..entries.size - 1], sequence, on_missing)
  }
}
