// A chart is a table of rules, together with the zones that they refer to.

import ./patterns { Pattern }
import ./zones { Zones }

pub type Severity = warn | reject

// With break_run, a rule forgets every reading before a missing one. With bridge, it carries on as
// if the readings on each side of the gap were neighbors.
pub type OnMissing = break_run | bridge

// on_missing has no default, so that a gap is only ever treated as someone declared.
pub data Rule { name: Text, pattern: Pattern, severity: Severity, on_missing: OnMissing }

pub type Chart { pub readonly zones: Zones, pub readonly rules: List<Rule> }

// A rule with one of these flaws would never fire or always fire, and so would watch for nothing.
pub table Flaw         | message: Str {
  no_readings          | "its count is 0"
  count_exceeds_window | "its count is more than its window"
  trend_too_short      | "a trend needs at least 2 readings"
  no_such_line         | "the zones don't have the line that it names"
}

// The index is the rule's place in the table, from 0.
pub data InvalidRule { index: Size, name: Text, flaw: Flaw }

pub InvalidRule is Shown {
  fn text(self) -> Text { "the rule \"{@name}\" can't be used: {@flaw.message}" }
}

pub fn Chart.new(take zones: Zones, take rules: List<Rule>) -> Chart fails InvalidRule {
  for index, rule in rules {
    if flaw_in(rule.pattern, zones) is some(flaw) {
      fail InvalidRule { index, name: rule.name, flaw }
    }
  }

  Chart { zones, rules }
}

fn flaw_in(pattern: Pattern, zones: Zones) -> Flaw? {
  match pattern {
    :run(0, _) | :zone(0, _, _) => :no_readings
    :zone(count, window, _) if count > window => :count_exceeds_window
    :run(_, region) | :zone(_, _, region) if not zones.has_line_for(region) => :no_such_line
    :trend(count, _) if count < 2 => :trend_too_short
    else => none
  }
}
