# runrules
A Stet package that notices a process drifting while every single reading stays within its limits. You give it a center, zone boundaries and a table of rules. It gives each reading a verdict of `accept`, `warn` or `reject`, with the readings responsible. It also works out how long zone rules take to fire by chance. A [panel](#panels) does the same for several control levels that are measured together.

Add it to your project with `stet add PATH_TO_THIS_FOLDER quality/runrules`, and then:

```stet
import quality/runrules { Chart, Monitor, Probabilities, Rule, Zones }

fn main() {
  zones = Zones.new(center: 100.0, below: [98.0, 96.0, 94.0], above: [102.0, 104.0, 106.0])
  chart = Chart.new(zones, [
    Rule { name: "out", pattern: :run(1, :either_side(3)), severity: :reject, on_missing: :bridge },
    Rule { name: "far", pattern: :zone(2, 3, :same_side(2)), severity: :warn, on_missing: :bridge },
  ])

  var monitor = Monitor.new(chart)
  _ = monitor.add_all([104.5, none, 101.0])  // none is a missing reading.
  outcome = monitor.add(105.0)
  Console.print(outcome.verdict.name)  // warn
  for firing in outcome.firings {
    Console.print("{firing.rule.name}: {firing.readings.map(r => r.position)}")  // far: [0, 3]
  }

  wait = chart.false_alarm_wait(Probabilities.normal(zones, mean: 100.0, sigma: 2.0))
  Console.print("a false alarm after {wait.to_fixed(0)} readings")  // 225, on average
}
```

demo/main.stet is a longer example, which `stet build demo/main.stet -o tmp/demo && tmp/demo` builds and runs.

## Zones
`Zones.new` takes each side's boundaries from the center outward, and the sides needn't match. `Zones.by_sigma(center, sigma)` puts them at 1, 2 and 3 standard deviations. Rules refer to *lines*: line 0 is the center, line 1 is the first boundary, and so on. A reading exactly on a line isn't beyond it, so one on the center is on neither side.

## Rules
| Pattern | Fires when |
|-|-|
| `:run(n, region)` | The last n readings are all in the region. |
| `:zone(k, n, region)` | At least k of the last n are in the region, and the newest is one of them. It needn't wait for n readings. |
| `:trend(n, direction)` | The last n are `:rising`, `:falling`, `:rising_or_falling` or `:alternating` up and down. A tie ends a trend. |

| Region | The readings are |
|-|-|
| `:above(line)`, `:below(line)` | Beyond the line on that side. |
| `:same_side(line)` | Beyond the line, all above or all below. |
| `:either_side(line)` | Beyond the line, in any mix of above and below. |
| `:within(line)` | Beyond the line on neither side. |

A rule's line has to exist on every side that the rule looks at, which is both sides for `:same_side`, `:either_side` and `:within`. Otherwise `Chart.new` fails with `:no_such_line`, and gives the place and name of the first rule that can't be used.

To chart something that has only an upper limit, give no boundaries below the center, and write its rules with `:above`. Line 0 is on both sides, so `:same_side(0)` works too. For only a lower limit, do the same with `:below`.

```stet
zones = Zones.new(center: 100.0, below: [], above: [102.0, 104.0, 106.0])
chart = Chart.new(zones, [
  Rule { name: "too high", pattern: :run(1, :above(3)), severity: :reject, on_missing: :bridge },
  Rule { name: "high", pattern: :zone(2, 3, :above(2)), severity: :warn, on_missing: :bridge },
])
```

Each rule has a severity, `:warn` or `:reject`, and says what a missing reading does. With `:break_run` the rule forgets everything before the gap, and with `:bridge` it carries on as if there were none.

`runrules.western_electric(on_missing)` and `runrules.nelson(on_missing)` return the usual tables. They reject a reading beyond line 3, and warn of the other patterns. So they need three boundaries on each side. Nelson's eighth rule fires on any 8 in a row beyond line 1, even if all are on one side, where he asks for both.

## Readings
`add` takes one reading and `add_all` takes a batch. Each outcome has the reading's position (from 0, counting missing ones), its value, its verdict and every rule that fired. A missing reading sets off no rule, so it's accepted, however many come in a row. A dead sensor therefore raises no alarm, and to notice one, look for outcomes with no value. A NaN is refused, along with the rest of its batch.

A monitor keeps at most about twice its longest window, and a reading takes time in proportion to the rules' windows at worst. Nelson's eight rules judged about 10 million readings a second on one core.

## False alarms
`chart.false_alarm_wait(probabilities, state_budget)` returns the *average run length*: the expected number of readings from a fresh start, up to and including the first on which any of the chart's rules fires. It assumes that readings are independent and that none is missing. It's good to about nine significant digits, and is infinite if no rule can fire. One that's finite but more than 1e300 fails with `:too_long`.

- List each side's probabilities from the center outward, as in `Probabilities { below: [0.45, 0.05], above: [0.45, 0.05] }` for one boundary a side. Add `on_center` if readings can equal the center. They have to add up to between 0.999999 and 1.000001, ends included, and are then scaled to add up to 1. `Probabilities.normal` works them out for a normal distribution.
- How often a trend fires doesn't follow from the zones' probabilities, so a chart with one is refused. Leave those out with `rules.filter(rule => rule.pattern.is_about_zones())`. To get the wait for a rejection, leave out the rules that only warn.
- A state is something that the rules may have to remember of past readings. Every state that can be reached counts, however unlikely. If they need more than `state_budget`, which is 100,000 by default, the call fails with `:over_budget`. The budget doesn't limit the time, which grows with the states times the longest window. Nelson's zone rules took a millisecond, 16 of 20 on one side took 40 ms, and a window of 100,000 took about two minutes.

## Panels
A laboratory measures two or three control materials at a time, and needs one verdict. A *panel* has named *levels*, each with its own zones, and one table of rules. A *round* gives one reading for each level, in the panel's order, and any may be missing.

```stet
import quality/runrules { Level, Panel, PanelMonitor, Probabilities, Zones }

fn main() {
  low = Level { name: "low", zones: Zones.by_sigma(center: 100.0, sigma: 2.0) }
  high = Level { name: "high", zones: Zones.by_sigma(center: 200.0, sigma: 5.0) }
  rules = runrules.westgard(on_missing: :bridge)
  panel = Panel.new([low, high], rules, after_rejection: :start_afresh)

  var monitor = PanelMonitor.new(panel)
  _ = monitor.add_all([[101.0, 198.0], [none, 203.0]])
  outcome = monitor.add([105.0, 189.0])
  Console.print(outcome.verdict.name)  // reject
  for firing in outcome.firings {
    cited = firing.readings.map(r => "{r.position} {panel.levels[r.level].name}").join(", ")
    Console.print("{firing.rule.name}: {cited}")  // The last is "spread beyond 2 sigma: 2 low, 2 high".
  }

  // The first rule only warns, so it's left out of the wait for a rejection.
  wait = Panel.new([low, high], rules[1..], :start_afresh).false_alarm_wait([
    Probabilities.normal(low.zones, mean: 100.0, sigma: 2.0),
    Probabilities.normal(high.zones, mean: 200.0, sigma: 5.0),
  ])
  Console.print("a false rejection after {wait.to_fixed(0)} rounds")  // 64, on average
}
```

A `PanelRule` is like a chart's rule, but its pattern also declares its scope, as in `:across_levels(:run(4, :same_side(1)))`.

| Pattern | What it judges |
|-|-|
| `:each_level(pattern)` | Every level's own readings separately, as a chart does. |
| `:across_levels(pattern)` | All readings as one sequence, by round and then by level, each against its own level's zones. It's tried on every reading, so it can fire twice in a round. A missing reading is a gap at its place. |
| `:this_round(pattern)` | The same, but it never looks at an earlier round. |
| `:spread(line)` | This round alone. It fires once if there are readings beyond the line on both sides, whatever is missing, and cites all that are beyond it. |

Each outcome has the round's position (from 0), its values, its verdict and its firings, in the table's order and then by the level that set them off. A cited reading gives its round's position, its level's place in the panel, and its value. A round with a NaN or the wrong number of readings fails with `InvalidRound`, which gives its position, and nothing of its batch is taken.

A rejected round is judged in full, and the panel declares what follows. Positions carry on regardless, and a round that only warns is always kept.

| After a rejection | Later rounds |
|-|-|
| `:keep` | See it, as on a chart. |
| `:drop` | Are judged as if it had never come, so its missing readings break nothing. The rounds before it still count. |
| `:start_afresh` | See neither it nor anything before it, in any rule or on any level. |

**With `:drop`, a panel can reject every round for ever, though nothing is wrong.** [Starting afresh](#starting-afresh) is the way out.

`Panel.new` fails with `:no_levels`, or with `:unusable_rule` and the first such rule's place, name and flaw. If a level lacks the rule's line, the flaw names the first that does. A rule is unusable if any level's chart would refuse it, or if it's a trend that isn't for each level, a rule for this round whose count exceeds the number of levels, or a spread with only one level or without its line on each side of every level.

`runrules.westgard(on_missing)` returns Westgard's table for two or three levels, which need three boundaries on each side. The first rule warns, and the rest reject whether or not it fired.
1. One beyond line 2, each level.
2. One beyond line 3, each level.
3. Two in a row beyond line 2 on one side, each level.
4. Two of the last three beyond line 2 on one side, this round.
5. A spread at line 2.
6. Four in a row beyond line 1 on one side, each level.
7. The same, across levels.
8. Ten in a row on one side, each level.
9. The same, across levels.

With up to three levels, rule 4 catches any two in a round, unless you declare that a missing reading between them breaks it. The order of the levels still matters with more than three, since it only looks at a round's last three readings, and in the rules across levels.

A monitor keeps one window of readings for each rule, or one on every level for a rule about each level, and at most one earlier lot's zones for each level. A round takes time in proportion to the levels times the rules' windows at worst. Westgard's table judged about 2 million rounds a second on one core.

`panel.false_alarm_wait(probabilities, state_budget)` takes a list with each level's probabilities, and fails with `WrongLevelCount` if there are more or fewer. If a chart would refuse a level's, it fails with `InvalidLevelProbabilities`, which gives the first such level's place and name, and the chart's reason. It returns the expected number of rounds up to and including the first with any firing, taking the levels as independent, so what follows a rejection makes no difference. Its precision, its default budget and its other refusals are a chart's.

The budget limits the states that the rules can be in when any one level's reading comes, counting what they remember of the round so far. Rules for each level multiply their states with every level. Westgard's rejecting rules took 40 ms for two levels. For three they're over the default budget, and with one of 3 million they took 10 s and 3.4 GB. A state also takes more memory with every level, so lower the budget if you have dozens: with 100 levels, those rules took 7 GB to reach the default.

### Starting afresh
A dropped round changes nothing, so once every reading would complete some rule, a panel that drops is stuck. Below, a low reading under 100.3 would be the seventh falling, and any other the tenth above the center. That can happen by chance: with this table and nothing wrong, about 1 monitor in 200 sticks within 1,000 rounds.

```stet
import quality/runrules { Level, Panel, PanelMonitor, PanelRule, Zones }

fn main() {
  low = Level { name: "low", zones: Zones.by_sigma(center: 100.0, sigma: 2.0) }
  high = Level { name: "high", zones: Zones.by_sigma(center: 200.0, sigma: 5.0) }
  trend = PanelRule {
    name: "7 rising or falling",
    pattern: :each_level(:trend(7, :rising_or_falling)),
    severity: :reject,
    on_missing: :bridge,
  }

  var monitor = PanelMonitor.new(Panel.new([low, high], runrules.westgard(:bridge) + [trend], :drop))
  for value in [100.4, 100.6, 100.5, 101.8, 101.5, 101.2, 100.9, 100.6, 100.3] {
    _ = monitor.add([value, 200.0])
  }

  Console.print(monitor.add([100.0, 200.0]).verdict.name)  // reject
  Console.print(monitor.add([101.0, 200.0]).verdict.name)  // reject

  monitor.start_afresh()
  outcome = monitor.add([100.0, 200.0])
  Console.print("{outcome.verdict.name} at position {outcome.position}")  // accept at position 11
}
```

You can call `monitor.start_afresh()` at any time between rounds, whatever the panel's choice after a rejection. Later rounds see no earlier reading or gap, in any rule or on any level. It isn't a round, so positions carry on, and the panel and its latest zones stay. A real drift is forgotten too, so look into the rejections first.

### A change of lot
When a laboratory opens a new lot of one control material, `monitor.change_zones(level, zones)` gives the level at that place, from 0, new zones from the next round on.

```stet
import quality/runrules { Level, Panel, PanelMonitor, Zones }

fn main() {
  low = Level { name: "low", zones: Zones.by_sigma(center: 100.0, sigma: 2.0) }
  high = Level { name: "high", zones: Zones.by_sigma(center: 200.0, sigma: 5.0) }
  panel = Panel.new([low, high], runrules.westgard(:bridge), :start_afresh)

  var monitor = PanelMonitor.new(panel)
  Console.print(monitor.add([100.0, 211.0]).verdict.name)  // warn

  monitor.change_zones(0, Zones.by_sigma(center: 110.0, sigma: 3.0))
  Console.print("{monitor.panel.levels[0].zones.center}")  // 110

  // "low" is on its new center, and "high" is beyond line 2 for the second round in a row.
  outcome = monitor.add([110.0, 211.0])
  Console.print("{outcome.verdict.name} at position {outcome.position}")  // reject at position 1
}
```

- A change isn't a round, so it has no verdict and takes no position. Any level can change, as often as you like, and the latest change stands. `monitor.panel` shows the new zones, and gives the wait for them, which is from a fresh start as always.
- Runs and zone rules carry on, on every level and across levels. Each reading is judged by the zones that its level had when it came, so one beyond the old lot's line 2 and the next beyond the new lot's, on the same side, are two in a row.
- All the readings of a trend have to have come under the same zones, with an equal center and equal boundaries. So a level's trend starts again with its first reading under different zones. A change to the same zones ends no trend, and neither does one that's undone with no reading of that level kept in between.
- A change fails with `NoSuchLevel` if there's no level at that place, and with the same `InvalidPanel` as `Panel.new` if the zones would make a rule unusable. Either leaves the monitor as it was.

## What's proved
For all zones and charts:
- Zones are accepted exactly when their lines are finite and each boundary is farther out than the one before. `Zones.new` keeps the lines that it's given.
- A chart keeps the zones and rules that it's given, in their order. It's accepted exactly when each rule is usable: its count is at least 1 (2 for a trend) and within its window, and its line exists on every side that it looks at. So on each of those sides, a reading that's far enough out is beyond the line.

For any readings, given singly or in batches:
- Each firing cites readings that were really given, at those positions, in order and ending with the one being judged. They satisfy the rule's pattern, and lie within its window.
- None of those responsible is left out. A run or a trend cites its whole window. A zone rule cites every reading of its window that's in its region, which for `:same_side` means on the newest one's side.
- A rule fires exactly when the newest reading completes its pattern.
- A `:break_run` rule uses nothing from before a missing reading, and a `:bridge` rule looks past any number of them.
- The most severe firing sets the verdict, and a reading with no firing is accepted.
- However the readings are cut into batches, they get the outcomes that they get singly, down to the readings cited (proved.stet).
- A reading or a batch is refused only if it has a NaN, and then the monitor is unchanged.
- A monitor keeps at most twice as many readings as its longest window, or one if it has no rules.

For all panels, and any rounds, given singly or in batches, with any changes of zones and fresh starts between them:
- A panel keeps the levels, rules and choice after a rejection that it's given. It's accepted exactly when it has a level and each rule is usable, and a refusal gives the place and name of the first that isn't.
- A round gets exactly the firings that its rules call for, in their scopes and with gaps treated as declared, in the table's order and then by level. Every reading is judged by the zones that its level had when it came. Each firing cites all the readings responsible, and the most severe sets the verdict.
- Each cited reading was really given, at that position and level. A firing's readings are in order, end in the round being judged, are in the rule's scope and satisfy its pattern.
- No trend cites readings that came under different zones, and none whose readings came under equal zones is overlooked.
- After a rejection, the rules forget just the readings and gaps that you declared, and no later firing cites one.
- `start_afresh` makes the rules forget every reading and gap so far, and no later firing cites one. It takes no position, and leaves the panel as it is. The rounds after it get the outcomes that a new monitor of the current panel gives, apart from positions, for as long as the zones don't change again (proved.stet).
- However the rounds are cut into batches, they get the outcomes that they get singly (proved.stet).
- A batch is refused exactly when a round has a NaN or the wrong number of readings. The refusal gives the first such round's position, and the monitor is unchanged.
- A change of zones is accepted exactly when there's a level at its place and each rule is still usable. It alters those zones and nothing else in the panel, takes no position, and forgets no reading or gap. A refusal leaves the monitor unchanged, and if it's for a rule, gives the place and name of the first that's unusable.
- In the first round after a change, the other levels' own runs fire just as they would have without it (proved.stet). Later rounds can differ, since the change can cause or prevent a rejection, and `:drop` and `:start_afresh` act on every level.
- No window that a monitor keeps is longer than its rule's, however many rounds and changes have come.
- A one-level panel that keeps rejected rounds, with a chart's rules for each level or across levels, gives that chart's positions, verdicts, firings and cited readings, so long as its zones don't change and it isn't told to start afresh.

The number that's given for a wait is only tested. It's worked out from a *chain*, which is a table of the rules' states and of where each zone leads from them. Below, a *possible* reading is one that isn't missing, in a zone whose probability isn't 0. For charts and panels alike, this much is proved:
- For any possible readings, the chain raises its alarm on the very reading, or in the very round, that first sets off a new monitor whose zones don't change and that isn't told to start afresh.
- The chain has each possible zone once, with the probability that it's handed, divided by a total that's within 1.001 millionths of 1. It has no more states, at any level, than the budget that it's handed.
- The wait is infinite only if no possible readings would ever set off a rule. `Probabilities.normal` gives no zone a probability of 0, so with it a chart's wait is infinite only if a monitor accepts all readings that are off the center (proved.stet).
- The call fails with `:over_budget` only if possible readings lead to more states than you allowed, and the failure gives your own budget. What every rule remembers is counted, even if that rule could never be the first to fire.
- The call always ends. That holds because the search has a limit of 1,000 windows ahead, which is checked on every call, and fails with `:not_settled` beyond it. For the longest windows, reaching that limit would take hours.

## What's only tested
- The number that's given for a wait, and its nine digits. Waits are compared with published values, with formulas, and with a slow model that asks a real monitor, for windows of up to 8 and lopsided zones. The formulas go up to 100,000 zones, and slow/long_window.stet, which is run by hand, to a window of 100,000.
- The number that's given for a panel's wait. It's compared with Westgard's table's known values, with formulas for up to 61 levels, and with a slow model that asks a real monitor, for up to 5 levels. A one-level panel's wait, and the budget that it needs, are compared with its chart's.
- That `false_alarm_wait` hands the chain your probabilities and no more than your budget, and that the default budget is 100,000.
- That a wait is given when it should be, for a chart or a panel: `:too_long` is only for waits beyond 1e300, and the wait is infinite whenever no rule can fire. No chart or panel is known that fails with `:not_settled`, and no chart that needs more than 25 windows. Windows so long that they need more than the default budget haven't been tried.
- Which probabilities are refused, and the reason that any refusal gives, including the level that it names. Drawn tables of decimals are compared with their exact totals, a panel's refusal of probabilities with each level's chart's, and a refused change of zones with a new panel's refusal.
- That a monitor which has started afresh still agrees with a new one after both get further changes of zones.
- `by_sigma`'s boundaries, the values of the normal probabilities, and the three ready-made tables.

The proofs don't limit time, or the memory that a wait takes. Indexes and arithmetic are checked at run time where the compiler couldn't prove them safe.
