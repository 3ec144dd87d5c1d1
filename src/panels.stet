// A panel is one table of rules for several levels, which are measured together in rounds.

part proofs/panels

import ./charts { Flaw, OnMissing, Severity, flaw_in, is_usable }
import ./counters { Counter, counters_of, is_counter_for, sides_of }
import ./markov
import ./panel_chains {
  PanelChain, Trigger, are_in_turn, have_fired, hits_of, need_more_than, place_after,
}
import ./panel_monitors { LevelReading }
import ./patterns { Pattern, fits_size, size_of_window }
import ./probabilities { Chance, InvalidProbabilities, Probabilities, chances, stand_for }
import ./specs/due {
  Entry, Sequence, all_due, completes, due, due_along, entries_of, is_spread, run_is_from_entries,
  run_of, sequence_of, window_of,
}
import ./specs/histories { History }
import ./specs/lots { lies_in, unchanged }
import ./waits { NoWait, default_budget, wait_for_alarm }
import ./zones { Region, Zones }

// A control material, with the zones that its readings are judged against.
pub data Level { name: Text, zones: Zones }

// A chart's pattern, together with the readings that it's tried on. A spread has no scope to
// declare, since it's always about one round.
pub type PanelPattern =
  | each_level(Pattern)     // Every level's own readings, separately.
  | across_levels(Pattern)  // All the readings as one sequence, by round and then by level.
  | this_round(Pattern)     // The same, but none from an earlier round.
  | spread(line: Size)      // The round has readings beyond the line on both sides.

// The chart's pattern that it's made from. A spread has none.
pub fn PanelPattern.inner(self) -> Pattern? {
  match self {
    :each_level(pattern) | :across_levels(pattern) | :this_round(pattern) => pattern
    :spread(_) => none
  }
}

// Whether the pattern only depends on which zone each reading is in, as all but a trend do.
pub fn PanelPattern.is_about_zones(self) -> Bool { @inner() is not some(:trend(_, _)) }

pub data PanelRule { name: Text, pattern: PanelPattern, severity: Severity, on_missing: OnMissing }

// A rejected round is judged in full. This says what later rounds see of it.
pub type AfterRejection =
  | keep          // They see it like any other.
  | drop          // They're judged as if it had never come.
  | start_afresh  // Every rule forgets it and all before it.

pub type Panel {
  pub readonly levels: List<Level>,
  pub readonly rules: List<PanelRule>,
  pub readonly after_rejection: AfterRejection,
}
  claim @levels.size >= 1
  claim every rule in @rules { rule.pattern.suits(@levels) }

// The index is the rule's place in the table, from 0.
pub type InvalidPanel = no_levels | unusable_rule(index: Size, name: Text, flaw: PanelFlaw)

pub type PanelFlaw =
  | bad_count(Flaw)                              // Any chart would refuse it, whatever its zones.
  | no_such_line(level: Size, level_name: Text)  // This is the first level that lacks the line.
  | trend_not_for_each_level
  | count_exceeds_levels
  | spread_with_one_level

pub InvalidPanel is Shown {
  fn text(self) -> Text {
    match self {
      :no_levels => "a panel needs at least one level"
      :unusable_rule(_, name, flaw) => "the rule \"{name}\" can't be used: {flaw.message()}"
    }
  }
}

fn PanelFlaw.message(self) -> Text {
  match self {
    :bad_count(flaw) => flaw.message
    :no_such_line(_, name) => "the level \"{name}\" doesn't have the line that it names"
    :trend_not_for_each_level => "a trend has to be for each level"
    :count_exceeds_levels => "its count is more than the readings in a round"
    :spread_with_one_level => "a spread needs at least 2 levels"
  }
}

// after_rejection has no default, so that a reading is only ever forgotten as someone declared.
pub fn Panel.new(
  take levels: List<Level>,
  take rules: List<PanelRule>,
  after_rejection: AfterRejection,
) -> Panel fails InvalidPanel {
  spec given = old levels
  spec listed = old rules

  claim succeeds == (given.size >= 1 and every rule in listed { rule.pattern.suits(given) })
  claim if succeeds {
    identical(result.levels, given)
      and result.rules == listed
      and result.after_rejection == after_rejection
  }

  claim if given.size == 0 { fails :no_levels }
  claim if fails :no_levels { given.size == 0 }

  // A refusal names the first rule that can't be used.
  claim if fails :unusable_rule(index, name, _) {
    listed.find_where(rule => not rule.pattern.suits(given)) == index and name == listed[index].name
  }

  if levels.is_empty() { fail :no_levels }
  for index, rule in rules {
    if rule.pattern.flaw(levels) is some(flaw) { fail :unusable_rule(index, rule.name, flaw) }
  }

  Panel { levels, rules, after_rejection }
}

fn PanelPattern.flaw(self, levels: [Level]) -> PanelFlaw? {
  claim if levels.size >= 1 { (result is none) == @suits(levels) }

  match self {
    :each_level(pattern) | :across_levels(pattern) | :this_round(pattern) => {
      flaw_in_charts(pattern, levels) else @flaw_in_scope(levels.size)
    }
    :spread(_) if levels.size == 1 => :spread_with_one_level
    :spread(line) => flaw_in_charts(:run(1, :either_side(line)), levels)
  }
}

// Why the first level whose chart would refuse the pattern would do so.
fn flaw_in_charts(pattern: Pattern, levels: [Level]) -> PanelFlaw? {
  for place, level in levels {
    flaw = flaw_in(pattern, level.zones) else continue
    return if flaw is :no_such_line { :no_such_line(place, level.name) } else { :bad_count(flaw) }
  }

  none
}

fn PanelPattern.flaw_in_scope(self, levels: Size) -> PanelFlaw? {
  match self {
    :across_levels(:trend(_, _)) | :this_round(:trend(_, _)) => :trend_not_for_each_level
    :this_round(:run(count, _)) | :this_round(:zone(count, _, _)) if count > levels => {
      :count_exceeds_levels
    }
    else => none
  }
}

pub data WrongLevelCount { expected: Size }

pub WrongLevelCount is Shown {
  fn text(self) -> Text {
    "the panel needs {@expected.with_noun("set", "sets")} of probabilities, one for each level"
  }
}

// The level is the place, from 0, of the first whose probabilities a chart would refuse.
pub data InvalidLevelProbabilities { level: Size, level_name: Text, reason: InvalidProbabilities }

pub InvalidLevelProbabilities is Shown {
  fn text(self) -> Text {
    "the level \"{@level_name}\", at place {@level}, has unusable probabilities: {@reason}"
  }
}

// The expected number of rounds that a new monitor takes, up to and including the first with any
// firing, if all readings are independent and none is missing. The probabilities are those of each
// level in turn. The rest is as for a chart, and what follows a rejection makes no difference.
pub fn Panel.false_alarm_wait(
  self,
  probabilities: [Probabilities],
  state_budget: Size = default_budget,
) -> F64 fails WrongLevelCount | InvalidLevelProbabilities | NoWait {
  // It's infinite only if no rounds that can occur would ever set off a rule.
  claim if succeeds and not (result <= markov.longest_wait) {
    result == F64.infinity() and every log: List<List<F64?>> {
      if @can_occur(log, probabilities) { not @has_fired(log) }
    }
  }

  // The budget is only blamed if the rules really need more states than the caller allowed.
  claim if fails NoWait.over_budget(told) {
    told == state_budget and @needs_more_than(state_budget, probabilities)
  }

  claim terminates

  chain = @chain(probabilities, state_budget)
  if not chain.has_alarm() {
    prove every log: List<List<F64?>> {
      if @can_occur(log, probabilities) { chain.state_after(@levels, all_entries(log)) is not none }
    } by {
      has_columns(self, chain, probabilities, log)
      panel_chains.stays_quiet(chain, @levels, all_entries(log))
    }

    return F64.infinity()
  }

  // As in a chart, a rule that can fire at all can do so from every state.
  wait_for_alarm(chain.stages(), @reach(chain))
}

// How many rounds back an alarm can depend on, which is no more than there are states to hold them.
fn Panel.reach(self, chain: PanelChain) -> Size {
  longest = @rules.map(rule => rule.pattern.inner()?.window() else 1).max() else 0
  min(longest, chain.rows[0].size)
}

fn Panel.chain(self, probabilities: [Probabilities], state_budget: Size) -> PanelChain
    fails WrongLevelCount | InvalidLevelProbabilities | NoWait {
  claim if succeeds {
    every rows in result.rows { rows.size <= state_budget }
  }

  claim if succeeds { @are_chances(result.chances, probabilities) }
  claim if succeeds {
    every i, level in @levels {
      identical(result.chances[i], chances(level.zones, probabilities[i]))
    }
  }

  claim if fails NoWait.over_budget(told) {
    told == state_budget and @needs_more_than(state_budget, probabilities)
  }

  // Whatever rounds come, the chain raises the alarm in the very one that a monitor first does.
  claim if succeeds {
    every log: List<List<F64?>> {
      if @can_occur(log, probabilities) {
        (result.state_after(@levels, all_entries(log)) is none) == @has_fired(log)
      }
    }
  }

  triggers = @triggers()
  if probabilities.size != @levels.size { fail WrongLevelCount { expected: @levels.size } }
  var possible = List<List<Chance>>()
  for i, level in @levels {
    found = chances(level.zones, probabilities[i]) catch reason {
      fail InvalidLevelProbabilities { level: i, level_name: level.name, reason }
    }

    possible.push(found)
  }

  chain = panel_chains.build(triggers, @levels, possible, state_budget)
    else fail NoWait.over_budget(state_budget)
  prove every log: List<List<F64?>> {
    if @can_occur(log, probabilities) {
      (chain.state_after(@levels, all_entries(log)) is none) == @has_fired(log)
    }
  } by {
    has_columns(self, chain, probabilities, log)
    fire_alike(self, triggers, log)
  }

  chain
}

fn Panel.triggers(self) -> List<Trigger> fails NoWait {
  claim fails == any rule in @rules { not rule.pattern.is_about_zones() }
  claim if fails { fails :has_trend_rule(_) }
  claim if succeeds { are_triggers_for(result, @rules, @levels.size) }

  var triggers = List<Trigger>()
  for rule in @rules { triggers.append(rule.triggers(@levels.size)) }

  triggers
}

fn PanelRule.triggers(self, levels: Size) -> List<Trigger> fails NoWait {
  claim fails == not @pattern.is_about_zones()
  claim if fails { fails :has_trend_rule(_) }
  claim if succeeds { cover(result, self, levels) }
  claim if succeeds {
    every trigger in result { is_trigger_for(trigger, self, levels) }
  }

  match @pattern {
    :each_level(pattern) => {
      @counters(pattern)
        .flat_map(counter => List.filled_by(levels, at => Trigger.on_level(at, counter)))
    }
    :across_levels(pattern) => @counters(pattern).map(counter => Trigger.across_levels(counter))
    :this_round(pattern) => @counters(pattern).map(counter => trigger_in_round(counter, levels))
    :spread(line) => [:tally(1, :above(line), :below(line)), :tally(1, :below(line), :above(line))]
  }
}

fn PanelRule.counters(self, pattern: Pattern) -> List<Counter> fails NoWait {
  counters_of(pattern) else fail NoWait.has_trend_rule(@name)
}

// If the window holds a whole round, it only matters how many hits there were, and not where. That
// needs far fewer states.
fn trigger_in_round(counter: Counter, levels: Size) -> Trigger {
  if counter.window < levels { return :in_round(counter) }
  :tally(counter.count - 1, counter.region, counter.region)
}

// The claims are written in terms of these definitions, which are never compiled.

pub spec fn PanelPattern.suits(self, levels: [Level]) -> Bool {
  (if @inner() is some(pattern) {
    every level in levels { is_usable(pattern, level.zones) }
  })
    and match self {
      :each_level(_) => true
      :across_levels(pattern) => pattern is not :trend(_, _)
      :this_round(:trend(_, _)) => false
      :this_round(:run(count, _)) | :this_round(:zone(count, _, _)) => count <= levels.size
      :spread(line) => {
        levels.size >= 2
          and every level in levels { level.zones.watches_its_sides(:either_side(line)) }
      }
    }
}

// Whether a new monitor fires in any of these rounds. Its own claims say that it gives just the
// firings that are due.
pub spec fn Panel.has_fired(self, log: [List<F64?>]) -> Bool {
  any size in 1..=log.size {
    History.of_new_monitor(self, log[..size]).due_at_end().size > 0
  }
}

// Whether each round has a reading for every level, in a zone whose probability isn't 0.
pub spec fn Panel.can_occur(self, log: [List<F64?>], probabilities: [Probabilities]) -> Bool {
  probabilities.size == @levels.size and every values in log {
    values.size == @levels.size and every i, level in @levels {
      values[i] is some(value) and probabilities[i].allows(level.zones, value)
    }
  }
}

// Whether the rules' triggers need more states than this at some level, for readings in the zones
// that can occur.
spec fn Panel.needs_more_than(self, states: Int, probabilities: [Probabilities]) -> Bool {
  any triggers: List<Trigger> {
    are_triggers_for(triggers, @rules, @levels.size) and any possible: List<List<Chance>> {
      @are_chances(possible, probabilities) and need_more_than(states, triggers, @levels, possible)
    }
  }
}

spec fn Panel.are_chances(self, possible: [List<Chance>], probabilities: [Probabilities]) -> Bool {
  possible.size == probabilities.size == @levels.size
    and every i, level in @levels { stand_for(possible[i], level.zones, probabilities[i]) }
}

spec fn all_entries(log: [List<F64?>]) -> [Entry] {
  values = log.last() else return []
  all_entries(log[..log.size - 1]) + entries_of(log.size - 1, values)
}
