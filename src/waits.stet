// What a chart's wait for a false alarm shares with a panel's. Each turns its rules into a chain of
// states, in chains.stet or panel_chains.stet, and the wait is worked out from that.

import ./markov

// How many states a wait may use, unless its caller says otherwise.
pub const default_budget = 100_000

pub type NoWait =
  | has_trend_rule(name: Text)
  | over_budget(state_budget: Size)
  | too_long
  | not_settled  // Rounding kept the sum from settling. No chart is known to cause this.

pub NoWait is Shown {
  fn text(self) -> Text {
    match self {
      :has_trend_rule(name) => "the zones' probabilities don't say how often \"{name}\" fires"
      :over_budget(state_budget) =>
        "the rules need more states than the state_budget, {state_budget}"
      :too_long => "the wait is more than {markov.longest_wait} readings"
      :not_settled => "the wait can't be worked out precisely enough in floats"
    }
  }
}

// The sum for a wait settles as the start is forgotten, which took under 25 windows on every chart
// that was tried. This limit is only here so that rounding can't keep the search going forever.
pub const windows_to_settle = 1000

// The wait of a chain whose every state can lead to an alarm, which depends on at most `reach`
// steps.
pub fn wait_for_alarm(stages: [markov.Stage], reach: Size) -> F64 fails NoWait {
  markov.expected_wait(stages, windows_to_settle * reach) catch problem {
    match problem {
      :too_long => fail NoWait.too_long
      :not_settled => fail NoWait.not_settled
    }
  }
}
