// A monitor takes a chart's readings in order, and gives a verdict on each.

import ./charts { Chart, OnMissing, Rule }
import ./patterns { Reading, responsible }

pub type Verdict = accept | warn | reject

// The readings are oldest first, and end with the one that was being judged.
pub data Firing { rule: Rule, readings: List<Reading> }

// The value is none for a missing reading. The firings are in the order of the chart's rules.
pub data Outcome { position: Size, value: F64?, verdict: Verdict, firings: List<Firing> }

// A NaN isn't taken for a missing reading, since it could then bridge a run with nobody knowing.
pub data NotANumber { position: Size }

pub NotANumber is Shown {
  fn text(self) -> Text { "the reading at position {@position} isn't a number" }
}

pub type Monitor {
  pub readonly chart: Chart,
  pub readonly next_position: Size = 0,
  longest_window: Size,
  recent: List<Reading> = [],  // The latest readings that weren't missing, oldest first.
  unbroken: Size = 0,          // How many readings have come since the last missing one.
}

pub fn Monitor.new(take chart: Chart) -> Monitor {
  var longest_window: Size = 0
  for rule in chart.rules { longest_window = max(longest_window, rule.pattern.window()) }
  Monitor { chart, longest_window }
}

// Judges the next reading, which is none if it's missing.
pub fn Monitor.add(edit self, value: F64?) -> Outcome fails NotANumber {
  if is_nan(value) { fail NotANumber { position: @next_position } }
  @judge(value)
}

// Judges each of the readings in turn. If any of them is refused, none of them is taken.
pub fn Monitor.add_all(edit self, values: [F64?]) -> List<Outcome> fails NotANumber {
  if values.find_where(is_nan) is some(at) { fail NotANumber { position: @next_position + at } }
  var outcomes = List<Outcome>()
  for value in values { outcomes.push(@judge(value)) }
  outcomes
}

fn is_nan(value: F64?) -> Bool { value is some(number) and number.is_nan() }

fn Monitor.judge(edit self, value: F64?) -> Outcome {
  position = @next_position
  @remember(value)
  firings = if value is none { [] } else { @firings() }
  Outcome { position, value, verdict: verdict_for(firings), firings }
}

fn Monitor.remember(edit self, value: F64?) {
  if value is some(number) {
    // Old readings are dropped many at a time, so that each is only moved once.
    if @recent.size / 2 >= @longest_window {
      @recent.remove_range(0, @recent.size - @longest_window)
    }

    @recent.push(Reading { position: @next_position, value: number })
    @unbroken += 1
  } else {
    @unbroken = 0
  }

  @next_position += 1
}

// The rules that the newest reading sets off.
fn Monitor.firings(self) -> List<Firing> {
  var firings = List<Firing>()
  for rule in @chart.rules {
    if responsible(rule.pattern, @chart.zones, @seen_by(rule.on_missing)) is some(readings) {
      firings.push(Firing { rule, readings })
    }
  }

  firings
}

// The recent readings that a rule may use.
fn Monitor.seen_by(self, on_missing: OnMissing) -> [Reading] {
  match on_missing {
    :break_run => @recent.last_items(@unbroken)
    :bridge => @recent
  }
}

fn verdict_for(firings: [Firing]) -> Verdict {
  if firings.any(firing => firing.rule.severity is :reject) { return :reject }
  if firings.is_empty() { :accept } else { :warn }
}
