// Why a one-level panel that keeps rejected rounds agrees with its chart, if its zones never
// change and it's never told to start afresh.

part of histories

// Given the same readings, their monitors give the same verdict, from the same rules, which cite
// the same readings.
pub proof fn agrees_with_chart(
  panel: Panel,
  chart: Chart,
  rounds: [List<F64?>],
  log: [F64?],
  of_panel: RoundOutcome,
  of_chart: Outcome,
) {
  require is_panel_of(panel, chart), are_rounds_of(rounds, log)
  require is_right(of_panel, History.of_new_monitor(panel, rounds)),
    monitors.is_right(of_chart, chart, log)

  claim of_panel.position == of_chart.position and of_panel.verdict == of_chart.verdict
  claim of_panel.firings.size == of_chart.firings.size and every i, firing in of_panel.firings {
    is_same_rule(firing.rule, of_chart.firings[i].rule)
      and identical(without_levels(firing.readings), of_chart.firings[i].readings)
  }

  rules_agree(panel, chart, rounds, log, panel.rules.size)
  found = as_due(of_panel.firings)
  rules = monitors.rules_set_off(chart, log)
  prove every i, firing in of_chart.firings {
    firing.rule == rules[i] and found[i].rule.severity == rules[i].severity
  }
}

spec fn is_panel_of(panel: Panel, chart: Chart) -> Bool {
  panel.levels.size == 1
    and panel.after_rejection is :keep
    and identical(panel.levels[0].zones, chart.zones)
    and panel.rules.size == chart.rules.size
    and every i, rule in panel.rules { is_same_rule(rule, chart.rules[i]) }
}

spec fn is_same_rule(rule: PanelRule, of_chart: Rule) -> Bool {
  (rule.pattern == :each_level(of_chart.pattern)
      or rule.pattern == :across_levels(of_chart.pattern))
    and rule.name == of_chart.name
    and rule.severity == of_chart.severity
    and rule.on_missing == of_chart.on_missing
}

spec fn are_rounds_of(rounds: [List<F64?>], log: [F64?]) -> Bool {
  rounds.size == log.size
    and every at, values in rounds { values.size == 1 and identical(values[0], log[at]) }
}

// Whether these are the firings that the chart gives, if it's these rules that are set off.
spec fn are_due_for(found: [Due], rules: [Rule], chart: Chart, log: [F64?]) -> Bool {
  found.size == rules.size and every i, rule in rules {
    is_same_rule(found[i].rule, rule)
      and identical(
        without_levels(found[i].readings),
        patterns.all_involved(rule.pattern, chart.zones, monitors.window_of(rule, log)),
      )
  }
}

proof fn runs_agree(
  panel: Panel,
  rounds: [List<F64?>],
  log: [F64?],
  sequence: Sequence,
  on_missing: OnMissing,
) {
  require panel.after_rejection is :keep, are_rounds_of(rounds, log), fits_size(log.size - 1)
  require sequence is :of_all or sequence == :of_level(0)

  spec run = run_of(History.of_new_monitor(panel, rounds).kept(), sequence, on_missing)

  claim identical(without_levels(run), monitors.run_of(log, on_missing))
  claim every r in run { r.level == 0 }

  if log.size > 0 {
    last = log.size - 1
    runs_agree(panel, rounds[..last], log[..last], sequence, on_missing)
  }
}

proof fn patterns_agree(pattern: Pattern, levels: [Level], window: [LevelReading]) {
  require levels.size == 1, every r in window { r.level == 0 }

  spec plain = without_levels(window)
  spec zones = levels[0].zones

  claim completes(pattern, unchanged(levels), window) == patterns.completes(pattern, zones, plain)
  claim if completes(pattern, unchanged(levels), window) {
    identical(
      without_levels(involved(pattern, unchanged(levels), window)),
      patterns.all_involved(pattern, zones, plain),
    )
  }
}

proof fn rule_agrees(panel: Panel, chart: Chart, rounds: [List<F64?>], log: [F64?], index: Int) {
  require is_panel_of(panel, chart),
    are_rounds_of(rounds, log),
    log.size >= 1,
    fits_size(log.size - 1)
  require 0 <= index < panel.rules.size

  spec last = log.size - 1
  spec kept = History.of_new_monitor(panel, rounds[..last]).kept()
  spec round = entries_of(last, rounds[last])
  spec rule = chart.rules[index]

  claim are_due_for(
    due(panel.rules[index], unchanged(panel.levels), kept, round),
    if monitors.is_set_off(rule, chart, log) { [rule] } else { [] },
    chart,
    log,
  )

  runs_agree(panel, rounds, log, sequence_of(panel.rules[index], last, 0), rule.on_missing)
  window = window_of(panel.rules[index], rule.pattern, last, 0, kept + round)
  prove identical(History.of_new_monitor(panel, rounds).kept(), kept + round)
  prove identical(without_levels(window), monitors.window_of(rule, log))
  patterns_agree(rule.pattern, panel.levels, window)
}

proof fn rules_agree(panel: Panel, chart: Chart, rounds: [List<F64?>], log: [F64?], count: Int) {
  require is_panel_of(panel, chart),
    are_rounds_of(rounds, log),
    log.size >= 1,
    fits_size(log.size - 1)
  require 0 <= count <= panel.rules.size

  spec last = log.size - 1

  claim are_due_for(
    all_due(
      panel.rules[..count],
      unchanged(panel.levels),
      History.of_new_monitor(panel, rounds[..last]).kept(),
      entries_of(last, rounds[last]),
    ),
    chart.rules[..count].filter(rule => monitors.is_set_off(rule, chart, log)),
    chart,
    log,
  )

  if count > 0 {
    rules_agree(panel, chart, rounds, log, count - 1)
    rule_agrees(panel, chart, rounds, log, count - 1)
  }
}
