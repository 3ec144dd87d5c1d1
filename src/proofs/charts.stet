// Why a chart's counters fire just when its rules do.

part of charts

spec fn are_counters_for(counters: [Counter], rules: [Rule]) -> Bool {
  (every rule in rules {
    rule.pattern is not :trend(_, _) and every side in sides_of(rule.pattern) {
      any counter in counters { is_counter_for(counter, rule.pattern, side) }
    }
  })
    and every counter in counters {
      any rule in rules {
        sides_of(rule.pattern).has(counter.region)
          and is_counter_for(counter, rule.pattern, counter.region)
      }
    }
}

// With no gaps, a rule sees every reading, whatever it would do about one.
proof fn run_is_history(history: [F64], on_missing: OnMissing) {
  require fits_size(history.size)

  spec run = run_of(as_log(history), on_missing)

  claim run.size == history.size
    and every i, reading in run { identical(reading.value, history[i]) }

  if history.size > 0 {
    earlier = history[..history.size - 1]
    run_is_history(earlier, on_missing)
  }
}

// A run of n is n of the last n.
proof fn completes_on_a_side(pattern: Pattern, zones: Zones, window: [Reading], count: Int) {
  require count >= 1
  require match pattern {
    :run(n, _) => n == count and window.size <= count
    :zone(n, _, _) => n == count
    :trend(_, _) => false
  }

  claim completes(pattern, zones, window)
    == any side in sides_of(pattern) { has_enough(zones, side, count, window) }
}

proof fn counter_has_enough(counter: Counter, zones: Zones, history: [F64], on_missing: OnMissing) {
  require fits_size(history.size)

  spec window = run_of(as_log(history), on_missing).last_items(counter.window)

  claim fires_on(counter, zones, history)
    == has_enough(zones, counter.region, counter.count, window)

  run_is_history(history, on_missing)
}

proof fn rule_fires_alike(chart: Chart, rule: Rule, counters: [Counter], history: [F64]) {
  require history.size >= 1,
    fits_size(history.size),
    is_usable(rule.pattern, chart.zones),
    rule.pattern is not :trend(_, _)
  require every side in sides_of(rule.pattern) {
    any counter in counters { is_counter_for(counter, rule.pattern, side) }
  }

  claim is_set_off(rule, chart, as_log(history)) == any counter in counters {
    sides_of(rule.pattern).has(counter.region)
      and is_counter_for(counter, rule.pattern, counter.region)
      and fires_on(counter, chart.zones, history)
  }

  (count, size) = match rule.pattern {
    :run(count, _) | :trend(count, _) => (count, count)
    :zone(count, size, _) => (count, size)
  }

  window = run_of(as_log(history), rule.on_missing).last_items(size)
  completes_on_a_side(rule.pattern, chart.zones, window, count)
  prove every counter in counters {
    if counter.count == count and counter.window == size {
      fires_on(counter, chart.zones, history)
        == has_enough(chart.zones, counter.region, count, window)
    }
  } by {
    counter_has_enough(counter, chart.zones, history, rule.on_missing)
  }
}

proof fn newest_fires_alike(chart: Chart, counters: [Counter], history: [F64]) {
  require history.size >= 1, fits_size(history.size), are_counters_for(counters, chart.rules)

  claim (rules_set_off(chart, as_log(history)).size > 0)
    == any counter in counters { fires_on(counter, chart.zones, history) }

  prove every rule in chart.rules {
    is_set_off(rule, chart, as_log(history)) == any counter in counters {
      sides_of(rule.pattern).has(counter.region)
        and is_counter_for(counter, rule.pattern, counter.region)
        and fires_on(counter, chart.zones, history)
    }
  } by {
    rule_fires_alike(chart, rule, counters, history)
  }
}

proof fn fire_alike(chart: Chart, counters: [Counter], history: [F64]) {
  require fits_size(history.size), are_counters_for(counters, chart.rules)

  claim have_fired(counters, chart.zones, history) == chart.has_fired(history)

  if history.size > 0 {
    earlier = history[..history.size - 1]
    fire_alike(chart, counters, earlier)
    newest_fires_alike(chart, counters, history)
  }
}
