// A chart is a table of rules, together with the zones that they refer to.

part proofs/charts

import ./chains { Chain, fires_on, have_fired, need_more_than }
import ./counters { Counter, counters_of, is_counter_for, sides_of }
import ./markov
import ./monitors { is_set_off, rules_set_off, run_of }
import ./patterns { Pattern, Reading, completes, fits_size, has_enough }
import ./probabilities { Chance, InvalidProbabilities, Probabilities, chances, stand_for }
import ./waits { NoWait, default_budget, has_alarm, wait_for_alarm }
import ./zones { Zones }

pub type Severity = warn | reject

// With break_run, a rule forgets every reading before a missing one. With bridge, it carries on as
// if the readings on each side of the gap were neighbors.
pub type OnMissing = break_run | bridge

// on_missing has no default, so that a gap is only ever treated as someone declared.
pub data Rule { name: Text, pattern: Pattern, severity: Severity, on_missing: OnMissing }

pub type Chart { pub readonly zones: Zones, pub readonly rules: List<Rule> }
  claim every rule in @rules { is_usable(rule.pattern, @zones) }

// A rule with one of these flaws would watch for nothing, or be blind to a side that it looks at.
pub table Flaw         | message: Str {
  no_readings          | "its count is 0"
  count_exceeds_window | "its count is more than its window"
  trend_too_short      | "a trend needs at least 2 readings"
  no_such_line         | "the zones don't have the line that it names"
}

// The index is the rule's place in the table, from 0.
pub data InvalidRule { index: Size, name: Text, flaw: Flaw }

pub InvalidRule is Shown {
  fn text(self) -> Text { "the rule \"{@name}\" can't be used: {@flaw.message}" }
}

pub fn Chart.new(take zones: Zones, take rules: List<Rule>) -> Chart fails InvalidRule {
  claim succeeds == every rule in old rules { is_usable(rule.pattern, old zones) }
  claim if succeeds {
    identical(result.zones, old zones) and result.rules == old rules
  }

  for index, rule in rules {
    if flaw_in(rule.pattern, zones) is some(flaw) {
      fail InvalidRule { index, name: rule.name, flaw }
    }
  }

  Chart { zones, rules }
}

pub fn flaw_in(pattern: Pattern, zones: Zones) -> Flaw? {
  match pattern {
    :run(0, _) | :zone(0, _, _) => :no_readings
    :zone(count, window, _) if count > window => :count_exceeds_window
    :run(_, region) | :zone(_, _, region) if not zones.has_line_for(region) => :no_such_line
    :trend(count, _) if count < 2 => :trend_too_short
    else => none
  }
}

pub spec fn is_usable(pattern: Pattern, zones: Zones) -> Bool {
  match pattern {
    :run(count, region) => count >= 1 and zones.watches_its_sides(region)
    :zone(count, window, region) => 1 <= count <= window and zones.watches_its_sides(region)
    :trend(count, _) => count >= 2
  }
}

// The expected number of readings that a new monitor takes, up to and including the first on which
// any rule fires, if they're independent and none is missing. It's also called the average run
// length. It's infinite if the probabilities let no rule fire.
//
// A trend rule is refused and not skipped, since a wait that left it out would be too hopeful.
pub fn Chart.false_alarm_wait(
  self,
  probabilities: Probabilities,
  state_budget: Size = default_budget,
) -> F64 fails InvalidProbabilities | NoWait {
  // It's infinite only if no readings that can occur would ever set off a rule.
  claim if succeeds and not (result <= markov.longest_wait) {
    result == F64.infinity() and every history: List<F64> {
      if probabilities.allows_all(@zones, history) { not @has_fired(history) }
    }
  }

  // The budget is only blamed if the rules really need more states than the caller allowed.
  claim if fails :over_budget(told) {
    told == state_budget and @needs_more_than(state_budget, probabilities)
  }

  claim terminates

  chain = @chain(probabilities, state_budget)
  if not has_alarm(chain.rows) {
    prove every history: List<F64> {
      if probabilities.allows_all(@zones, history) {
        chain.state_after(@zones, history) is not none
      }
    } by {
      chains.stays_quiet(chain, @zones, history)
    }

    return F64.infinity()
  }

  // A rule that can fire at all can do so from every state, given enough hits in a row.
  wait_for_alarm([chain.states()], @reach(chain))
}

// How many readings back an alarm can depend on. A chain needs a state for each of those that it
// remembers, so a window that's longer than the chain is never used in full.
fn Chart.reach(self, chain: Chain) -> Size {
  min(@rules.map(rule => rule.pattern.window()).max() else 0, chain.rows.size)
}

fn Chart.chain(self, probabilities: Probabilities, state_budget: Size) -> Chain
    fails InvalidProbabilities | NoWait {
  claim if succeeds { 1 <= result.rows.size <= state_budget }
  claim if succeeds { identical(result.chances, chances(@zones, probabilities)) }

  claim if fails :over_budget(told) {
    told == state_budget and @needs_more_than(state_budget, probabilities)
  }

  // Whatever readings come, the chain raises the alarm on the very one that a monitor first does.
  claim if succeeds {
    every history: List<F64> {
      if probabilities.allows_all(@zones, history) {
        (result.state_after(@zones, history) is none) == @has_fired(history)
      }
    }
  }

  counters = @counters()
  chain = chains.build(counters, @zones, chances(@zones, probabilities), state_budget)
    else fail NoWait.over_budget(state_budget)
  prove every history: List<F64> {
    have_fired(counters, @zones, history) == @has_fired(history)
  } by {
    fire_alike(self, counters, history)
  }

  chain
}

fn Chart.counters(self) -> List<Counter> fails NoWait {
  claim fails == any rule in @rules { rule.pattern is :trend(_, _) }
  claim if succeeds { are_counters_for(result, @rules) }

  var counters = List<Counter>()
  for rule in @rules {
    counters.append(counters_of(rule.pattern) else fail NoWait.has_trend_rule(rule.name))
  }

  counters
}

// Whether the rules' counters need more states than this, for readings in the zones that can occur.
spec fn Chart.needs_more_than(self, states: Int, probabilities: Probabilities) -> Bool {
  any counters: List<Counter> {
    are_counters_for(counters, @rules) and any possible: List<Chance> {
      stand_for(possible, @zones, probabilities)
        and need_more_than(states, counters, @zones, possible)
    }
  }
}

// Whether a new monitor fires on any of these readings. Its own claims say that it fires just the
// rules_set_off.
pub spec fn Chart.has_fired(self, history: [F64]) -> Bool {
  any size in 1..=history.size { rules_set_off(self, as_log(history[..size])).size > 0 }
}

pub spec fn as_log(history: [F64]) -> [F64?] { history.map(value => some(value)) }
