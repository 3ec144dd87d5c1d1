// A monitor takes a chart's readings in order, and gives a verdict on each.

import ./charts { Chart, OnMissing, Rule, Severity }
import ./patterns {
  Reading, all_involved, completes, counts_with, is_drawn_from, is_in_order, responsible_by_zones,
  satisfies, size_of_window,
}

pub type Verdict = accept | warn | reject

// The readings are oldest first, and end with the one that was being judged.
pub data Firing { rule: Rule, readings: List<Reading> }

// The value is none for a missing reading. The firings are in the order of the chart's rules.
pub data Outcome { position: Size, value: F64?, verdict: Verdict, firings: List<Firing> }

// A NaN isn't taken for a missing reading, since it could then bridge a run with nobody knowing.
pub data NotANumber { position: Size }

pub NotANumber is Shown {
  fn text(self) -> Text { "the reading at position {@position} isn't a number" }
}

pub type Monitor {
  pub readonly chart: Chart,
  pub readonly next_position: Size = 0,
  longest_window: Size,
  recent: List<Reading> = [],  // The latest readings that weren't missing, oldest first.
  unbroken: Size = 0,  // How many readings have come since the last missing one.
  pub readonly log: ProofOnly<List<F64?>> = proof_only([]),  // Every reading so far.
}
  claim @log.size == @next_position
  claim every rule in @chart.rules { size_of_window(rule.pattern) <= @longest_window }
  claim @longest_window == 0
    or any rule in @chart.rules { size_of_window(rule.pattern) == @longest_window }
  claim @recent.size <= max(2 * @longest_window, 1)
  claim is_tail(@recent, run_of(@log, :bridge), @longest_window)
  claim @unbroken == run_of(@log, :break_run).size

pub fn Monitor.new(take chart: Chart) -> Monitor {
  claim identical(result.chart, old chart) and result.log.size == 0

  var longest_window: Size = 0
  for rule in chart.rules { longest_window = max(longest_window, rule.pattern.window()) }
  Monitor { chart, longest_window }
}

// Judges the next reading, which is none if it's missing.
pub fn Monitor.add(edit self, value: F64?) -> Outcome fails NotANumber {
  claim fails == (value is some(number) and number.is_nan())
  claim if fails { identical(self, old self) }
  claim if succeeds {
    identical(@log, old @log + [value]) and is_right(result, @chart, @log)
  }

  claim identical(@chart, old @chart)

  if is_nan(value) { fail NotANumber { position: @next_position } }
  @judge(value)
}

// Judges each of the readings in turn. If any of them is refused, none of them is taken.
pub fn Monitor.add_all(edit self, values: [F64?]) -> List<Outcome> fails NotANumber {
  claim fails == any value in values { value is some(number) and number.is_nan() }
  claim if fails { identical(self, old self) }
  claim if succeeds {
    identical(@log, old @log + values) and result.size == values.size
  }

  claim if succeeds {
    every at, outcome in result { is_right(outcome, @chart, old @log + values[..at + 1]) }
  }

  claim identical(@chart, old @chart)

  if values.find_where(is_nan) is some(at) { fail NotANumber { position: @next_position + at } }
  var outcomes = List<Outcome>()
  for done, value in values {
    invariant identical(@log, old @log + values[..done]) and outcomes.size == done

    outcomes.push(@judge(value))
  }

  outcomes
}

pub fn is_nan(value: F64?) -> Bool { value is some(number) and number.is_nan() }

fn Monitor.judge(edit self, value: F64?) -> Outcome {
  claim identical(@log, old @log + [value]) and identical(@chart, old @chart)
  claim is_right(result, @chart, @log)

  position = @next_position
  @remember(value)
  firings = if value is none { [] } else { @firings() }
  verdict = verdict_for(firings, firing => firing.rule.severity)
  Outcome { position, value, verdict, firings }
}

fn Monitor.remember(edit self, value: F64?) {
  claim identical(@log, old @log + [value]) and identical(@chart, old @chart)

  if value is some(number) {
    // Old readings are dropped many at a time, so that each is only moved once.
    if @recent.size / 2 >= @longest_window {
      @recent.remove_range(0, @recent.size - @longest_window)
    }

    @recent.push(Reading { position: @next_position, value: number })
    @unbroken += 1
  } else {
    @unbroken = 0
  }

  @next_position += 1
  @log = proof_only(@log + [value])
}

// The rules that the newest reading sets off.
fn Monitor.firings(self) -> List<Firing> {
  proved require @log.last() is some(some(_))

  claim result.map(firing => firing.rule) == rules_set_off(@chart, @log)
  claim every firing in result { is_honest(firing, @chart, @log) }
  claim every firing in result { cites_all(firing, @chart, @log) }

  var firings = List<Firing>()
  for done, rule in @chart.rules {
    invariant firings.map(firing => firing.rule)
      == @chart.rules[..done].filter(each => is_set_off(each, @chart, @log))
    invariant every firing in firings { is_honest(firing, @chart, @log) }
    invariant every firing in firings { cites_all(firing, @chart, @log) }

    if responsible_by_zones(rule.pattern, @chart.zones, @seen_by(rule.on_missing))
        is some(readings) {
      proof window_is_honest(Firing { rule, readings }, @chart, @log)
      firings.push(Firing { rule, readings })
    }
  }

  firings
}

// The recent readings that a rule may use.
fn Monitor.seen_by(self, on_missing: OnMissing) -> [Reading] {
  claim is_tail(result, run_of(@log, on_missing), @longest_window)

  proof unbroken_is_tail(@log)
  match on_missing {
    :break_run => @recent.last_items(@unbroken)
    :bridge => @recent
  }
}

pub fn verdict_for<T>(firings: [T], severity_of: pure fn(T) -> Severity) -> Verdict {
  if firings.any(firing => severity_of(firing) is :reject) { return :reject }
  if firings.is_empty() { :accept } else { :warn }
}

// The claims are written in terms of these definitions, which are never compiled. A log is every
// reading that a monitor has been given, up to and including the one that's being judged.

pub spec fn is_right(outcome: Outcome, chart: Chart, log: [F64?]) -> Bool {
  outcome.position == log.size - 1
    and identical(outcome.value, log[outcome.position])
    and outcome.firings.map(firing => firing.rule) == rules_set_off(chart, log)
    and (every firing in outcome.firings { is_honest(firing, chart, log) })
    and (every firing in outcome.firings { cites_all(firing, chart, log) })
    and outcome.verdict == most_severe(outcome.firings.map(firing => firing.rule))
}

pub spec fn most_severe(rules: [Rule]) -> Verdict {
  if any rule in rules { rule.severity is :reject } { return :reject }
  if any rule in rules { rule.severity is :warn } { :warn } else { :accept }
}

pub spec fn rules_set_off(chart: Chart, log: [F64?]) -> [Rule] {
  chart.rules.filter(rule => is_set_off(rule, chart, log))
}

pub spec fn is_set_off(rule: Rule, chart: Chart, log: [F64?]) -> Bool {
  log.last() is some(some(_)) and completes(rule.pattern, chart.zones, window_of(rule, log))
}

pub spec fn window_of(rule: Rule, log: [F64?]) -> [Reading] {
  run_of(log, rule.on_missing).last_items(size_of_window(rule.pattern))
}

spec fn cites_all(firing: Firing, chart: Chart, log: [F64?]) -> Bool {
  Firing { rule, readings } = firing
  identical(readings, all_involved(rule.pattern, chart.zones, window_of(rule, log)))
}

// The same, as someone would check it by hand: a firing cites each reading of the log that it may,
// apart from those that are outside a zone rule's region, or on its other side.
pub proof fn none_is_left_out(outcome: Outcome, chart: Chart, log: [F64?], reading: Reading) {
  require is_right(outcome, chart, log)

  claim every firing in outcome.firings {
    if may_cite(firing.rule, reading, log)
        and outcome.value is some(newest)
        and (if firing.rule.pattern is :zone(_, _, region) {
          counts_with(chart.zones, region, newest, reading.value)
        }) {
      any cited in firing.readings { identical(cited, reading) }
    }
  }

  prove every firing in outcome.firings {
    if may_cite(firing.rule, reading, log) {
      any seen in window_of(firing.rule, log) { identical(seen, reading) }
    }
  } by {
    window_has(firing.rule, reading, log)
  }
}

// The readings that a rule takes as one unbroken run, up to the end of the log.
pub spec fn run_of(log: [F64?], on_missing: OnMissing) -> [Reading] {
  position = Size.of(log.size - 1) else return []
  earlier = run_of(log[..position], on_missing)
  if log[position] is some(value) { return earlier + [Reading { position, value }] }
  if on_missing is :bridge { earlier } else { [] }
}

// What someone would check by hand against the log, to see that a firing is no false accusation.
spec fn is_honest(firing: Firing, chart: Chart, log: [F64?]) -> Bool {
  Firing { rule, readings } = firing
  satisfies(rule.pattern, chart.zones, readings)
    and is_in_order(readings)
    and readings.last() is some(newest)
    and newest.position == log.size - 1
    and every reading in readings { may_cite(rule, reading, log) }
}

// The reading is in the log, is within the rule's window, and is behind no gap that breaks the run.
spec fn may_cite(rule: Rule, reading: Reading, log: [F64?]) -> Bool {
  reading.position < log.size
    and identical(log[reading.position], some(reading.value))
    and log[reading.position..].count(entry => entry is not none) <= size_of_window(rule.pattern)
    and (rule.on_missing is :bridge
      or every at in reading.position..log.size { log[at] is not none })
}

// Whether `tail` is the end of the run, and has either all of it or at least `wanted` readings.
spec fn is_tail(tail: [Reading], run: [Reading], wanted: Int) -> Bool {
  min(wanted, run.size) <= tail.size <= run.size and identical(tail, run[run.size - tail.size..])
}

proof fn unbroken_is_tail(log: [F64?]) {
  claim is_tail(run_of(log, :break_run), run_of(log, :bridge), 0)
}

proof fn run_is_from_log(log: [F64?], on_missing: OnMissing) {
  spec run = run_of(log, on_missing)

  claim every reading in run {
    reading.position < log.size and identical(log[reading.position], some(reading.value))
  }

  claim is_in_order(run)
  claim every i, reading in run {
    log[reading.position..].count(entry => entry is not none) == run.size - i
  }

  claim every reading in run {
    on_missing is :bridge or every at in reading.position..log.size { log[at] is not none }
  }

  if log.size > 0 { run_is_from_log(log[..log.size - 1], on_missing) }
}

proof fn window_is_honest(firing: Firing, chart: Chart, log: [F64?]) {
  require log.last() is some(some(_))
  require satisfies(firing.rule.pattern, chart.zones, firing.readings)
  require is_drawn_from(firing.readings, window_of(firing.rule, log))

  claim is_honest(firing, chart, log)

  run_is_from_log(log, firing.rule.on_missing)
}

proof fn window_has(rule: Rule, reading: Reading, log: [F64?]) {
  require Size.of(log.size - 1) is not none, may_cite(rule, reading, log)

  claim any seen in window_of(rule, log) { identical(seen, reading) }

  run_has(rule.on_missing, reading, log)
}

proof fn run_has(on_missing: OnMissing, reading: Reading, log: [F64?]) {
  require Size.of(log.size - 1) is not none
  require reading.position < log.size and identical(log[reading.position], some(reading.value))
  require on_missing is :bridge or every at in reading.position..log.size { log[at] is not none }

  spec run = run_of(log, on_missing)
  spec back = log[reading.position..].count(entry => entry is not none)

  claim 1 <= back <= run.size and identical(run[run.size - back], reading)

  if reading.position < log.size - 1 { run_has(on_missing, reading, log[..log.size - 1]) }
}
