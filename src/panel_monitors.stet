// A panel's monitor takes its rounds in order, and gives one verdict on each.

import ./former_zones { FormerZones }
import ./monitors { Verdict, is_nan, verdict_for }
import ./panels { AfterRejection, InvalidPanel, Panel, PanelRule }
import ./rounds { Round, try_rules }
import ./specs/histories { History, is_bad, is_right, past_stands }
import ./specs/lots { ZoneChange, with_zones }
import ./windows { Windows, all_hold, empty_windows, marks_stand }
import ./zones { Zones }

// The position is that of the reading's round, and the level is a place in the panel, from 0.
pub data LevelReading { position: Size, level: Size, value: F64 }

// The readings are in order by round and then by level.
pub data PanelFiring { rule: PanelRule, readings: List<LevelReading> }

// The firings are in the order of the panel's rules, and then of the levels that set them off.
pub data RoundOutcome {
  position: Size,
  values: List<F64?>,
  verdict: Verdict,
  firings: List<PanelFiring>,
}

pub data InvalidRound { position: Size, flaw: RoundFlaw }
pub type RoundFlaw = wrong_reading_count(expected: Size) | not_a_number(level: Size)

pub InvalidRound is Shown {
  fn text(self) -> Text {
    "the round at position {@position} " + match @flaw {
      :wrong_reading_count(expected) => "doesn't have {expected.with_noun("reading", "readings")}"
      :not_a_number(level) => "has a reading that isn't a number, for level {level}"
    }
  }
}

pub data NoSuchLevel { level: Int }

pub NoSuchLevel is Shown {
  fn text(self) -> Text { "the panel has no level at place {@level}" }
}

pub type PanelMonitor {
  pub readonly panel: Panel,
  pub readonly next_position: Size = 0,
  windows: List<Windows>,  // For each of the panel's rules.
  former_zones: FormerZones,

  // All that it has been told. Only claims can read this, and it takes no memory.
  history: ProofOnly<History>,
}
  claim identical(@history.panel, @panel)
  claim 0 <= @history.since <= @history.log.size == @next_position
  claim every values in @history.log { values.size == @panel.levels.size }
  claim @history.lots.have_led_to(@panel.levels, @next_position)
  claim all_hold(@windows, @panel, @history.lots, @history.kept())
  claim @former_zones.are_right(@panel.levels, @history.lots, @history.kept())

pub fn PanelMonitor.new(take panel: Panel) -> PanelMonitor {
  claim identical(result.panel, old panel)
  claim identical(result.history, History.of_new_monitor(result.panel, []))

  windows = empty_windows(panel)
  spec history = History.of_new_monitor(panel, [])
  PanelMonitor { panel, windows, former_zones: FormerZones.new(), history: proof_only(history) }
}

// Judges the next round, which has a reading for each level in turn, or none if that's missing.
pub fn PanelMonitor.add(edit self, values: [F64?]) -> RoundOutcome fails InvalidRound {
  claim fails == is_bad(values, @panel)
  claim if fails InvalidRound { position, .. } { position == @next_position }
  claim if fails { identical(self, old self) }
  claim if succeeds {
    identical(@history, (old @history).after([values])) and is_right(result, @history)
  }

  claim identical(@panel, old @panel)

  if flaw_in(values, @panel) is some(flaw) { fail InvalidRound { position: @next_position, flaw } }
  @judge(values)
}

// Judges each of the rounds in turn. If any of them is refused, none of them is taken.
pub fn PanelMonitor.add_all(edit self, rounds: [List<F64?>]) -> List<RoundOutcome>
    fails InvalidRound {
  claim fails == any values in rounds { is_bad(values, @panel) }
  claim if fails InvalidRound { position, .. } {
    rounds.find_where(values => is_bad(values, @panel)) == position - @next_position
  }

  claim if fails { identical(self, old self) }
  claim if succeeds {
    identical(@history, (old @history).after(rounds)) and result.size == rounds.size
  }

  claim if succeeds {
    every at, outcome in result { is_right(outcome, (old @history).after(rounds[..at + 1])) }
  }

  claim identical(@panel, old @panel)

  for at, values in rounds {
    if flaw_in(values, @panel) is some(flaw) {
      fail InvalidRound { position: @next_position + at, flaw }
    }
  }

  var outcomes = List<RoundOutcome>()
  for done, values in rounds {
    // Each round so far has been taken, and has its outcome.
    invariant identical(@history, (old @history).after(rounds[..done])) and outcomes.size == done

    outcomes.push(@judge(values))
  }

  outcomes
}

// Gives the level at this place, from 0, new zones from the next round on. Its earlier readings
// still count, as they were judged when they came, so no run is lost. But a trend never spans
// readings that came under different zones.
pub fn PanelMonitor.change_zones(edit self, level: Int, take zones: Zones)
    fails NoSuchLevel | InvalidPanel {
  spec before = old @panel
  spec has_level = 0 <= level < before.levels.size
  spec wanted = with_zones(before.levels, level, old zones)
  spec change = ZoneChange { position: old @next_position, level, zones: old zones }

  claim succeeds == (has_level and every rule in before.rules { rule.pattern.suits(wanted) })
  claim (fails NoSuchLevel { .. }) == not has_level
  claim never fails InvalidPanel.no_levels
  claim if fails InvalidPanel.unusable_rule(index, name, _) {
    before.rules.find_where(rule => not rule.pattern.suits(wanted)) == index
      and name == before.rules[index].name
  }

  claim if fails { identical(self, old self) }
  claim if succeeds {
    identical(@panel.levels, wanted)
      and @panel.rules == before.rules
      and @panel.after_rejection == before.after_rejection
      and identical(@history, (old @history).after_change(change, @panel))
  }

  // It isn't a round, and no reading or gap is forgotten or brought back.
  claim @next_position == old @next_position and identical(@history.kept(), (old @history).kept())

  if not (0 <= level < @panel.levels.size) { fail NoSuchLevel { level } }
  var levels = @panel.levels
  levels[level].zones = zones
  changed = Panel.new(levels, copy @panel.rules, @panel.after_rejection)
  @former_zones.note_change(level, from: @panel.levels[level].zones, to: zones)
  @panel = changed
  proof past_stands(@history, change, @panel)
  proof marks_stand(@windows, before, @history.lots, change, @history.kept())
  @history = proof_only(@history.after_change(change, @panel))
}

// Makes every rule forget all readings and gaps so far, on every level. This is the way out for a
// panel that drops rejected rounds and has come to reject them all.
pub fn PanelMonitor.start_afresh(edit self) {
  claim identical(@history, (old @history).after_fresh_start()) and @history.kept().size == 0

  // It isn't a round, and the latest zones stay.
  claim @next_position == old @next_position and identical(@panel, old @panel)

  forget_all(edit @windows, edit @former_zones, @panel)
  @history = proof_only(@history.after_fresh_start())
}

// Both ways of starting afresh come here. With no reading kept, no level has former zones.
fn forget_all(edit windows: List<Windows>, edit former_zones: FormerZones, panel: Panel) {
  windows = empty_windows(panel)
  former_zones.clear()
}

fn flaw_in(values: [F64?], panel: Panel) -> RoundFlaw? {
  if values.size != panel.levels.size { return :wrong_reading_count(panel.levels.size) }
  :not_a_number(try values.find_where(is_nan))
}

fn PanelMonitor.judge(edit self, values: [F64?]) -> RoundOutcome {
  proved require values.size == @panel.levels.size

  claim identical(@history, (old @history).after([values])) and identical(@panel, old @panel)
  claim is_right(result, @history)

  position = @next_position
  round = Round {
    position,
    levels: @panel.levels,
    values,
    lots: proof_only(@history.lots),
    kept: proof_only(@history.kept()),
  }

  // A dropped round has to leave the windows as they were, and its verdict isn't known until every
  // rule has moved its own on. So the rules work on a copy, which only a kept round makes current.
  var windows = copy @windows
  firings = try_rules(@panel.rules, @former_zones, edit windows, round)
  verdict = verdict_for(firings, firing => firing.rule.severity)
  match if verdict is :reject { @panel.after_rejection } else { AfterRejection.keep } {
    :keep => {
      @windows = windows
      @former_zones.note_kept(round)
    }
    :drop => {}
    :start_afresh => forget_all(edit @windows, edit @former_zones, @panel)
  }

  @next_position += 1
  @history = proof_only(@history.after([values]))
  RoundOutcome { position, values, verdict, firings }
}

// For the laws in proved.stet. If the field were public, or this were a method, runrules.stet would
// have to export History and all of its parts, which no caller can use.
pub spec fn history_of(monitor: PanelMonitor) -> History { monitor.history }
