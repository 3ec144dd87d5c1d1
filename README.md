# runrules
A process can drift while every single reading stays within its limits, and this Stet package notices when it does. You give it a center, zone boundaries and a table of rules, such as "two of the last three are far out". It gives each reading a verdict of `accept`, `warn` or `reject`, and cites the readings responsible. It also works out how long your zone rules take to raise a false alarm.

A *chart* watches one series of readings. A [*panel*](#panels) watches several that are measured together, such as a laboratory's low and high controls.

## Try it
Make a project and add this package to it:

```sh
stet new watch tool empty && cd watch
stet add PATH_TO_THIS_FOLDER quality/runrules
```

Save this as example.stet, and run it with `stet run example.stet`.

```stet
import quality/runrules { Chart, Monitor, Probabilities, Rule, Zones }

fn main() {
  zones = Zones.new(center: 100.0, below: [98.0, 96.0, 94.0], above: [102.0, 104.0, 106.0])

  // Reject one reading beyond the third boundary, and warn of two out of three beyond the second.
  chart = Chart.new(zones, [
    Rule { name: "out", pattern: :run(1, :either_side(3)), severity: :reject, on_missing: :bridge },
    Rule { name: "far", pattern: :zone(2, 3, :same_side(2)), severity: :warn, on_missing: :bridge },
  ])

  var monitor = Monitor.new(chart)
  _ = monitor.add_all([104.5, none, 101.0])  // none is a missing reading.
  outcome = monitor.add(105.0)
  Console.print(outcome.verdict.name)
  for firing in outcome.firings {
    Console.print("{firing.rule.name}: {firing.readings.map(r => r.position)}")
  }

  wait = chart.false_alarm_wait(Probabilities.normal(zones, mean: 100.0, sigma: 2.0))
  Console.print("a false alarm after {wait.to_fixed(0)} readings, on average")
}
```

The readings at positions 0 and 3 are both above 104, so it prints:

```text
warn
far: [0, 3]
a false alarm after 225 readings, on average
```

For a longer example, run `stet run demo/main.stet` in this folder.

## What's proved
The compiler has proved what follows for every input, and not just for the cases in the tests.

**The verdicts follow your rules.** In a chart or a panel, a rule fires exactly when a new reading completes its pattern. The firing cites all of the readings responsible, and they are readings that you really gave. The most severe firing sets the verdict, and a reading with no firing is accepted. A missing reading breaks a run or is bridged, just as you declared. You get the same outcomes whether you give readings singly or in batches.

**Zones, rules and readings are refused just when they should be.** Zones are accepted exactly when their lines are finite and in order. A chart is accepted exactly when it can use every rule, and so is a panel that has a level. Each keeps what you gave it. Readings are refused exactly when one is a NaN, or a round has the wrong number of them. A refused batch or change of zones leaves the monitor as it was.

**A panel forgets only what you tell it to.** After a rejection or a fresh start, its rules forget just the readings that you declared. A monitor that has started afresh gives the outcomes that a new one would, apart from positions, for as long as its zones don't change again.

**A change of lot doesn't disturb the past.** Each reading is judged by the zones that its level had when it came. No trend spans different zones, and none under equal zones is overlooked. In the first round after a change, the other levels' own runs fire just as they would have without it. Later rounds can differ, since the change can cause or prevent a rejection.

**A panel of one level agrees with its chart,** if it keeps rejected rounds, has the chart's rules for each level or across levels, and is never given new zones or a fresh start.

**A monitor keeps only its latest readings.** A chart keeps at most twice its longest window, or one reading if it has no rules. None of a panel's windows grows longer than its rule's.

**The wait is about the rules that judge your readings.** It's worked out from a table of states, which raises its alarm just when a new monitor first would, for any readings that your probabilities allow, with none missing and no change of zones or fresh start. The wait is infinite only if no such readings set off a rule, and you're told that you're over budget only if the rules need more states than you allowed. The call always ends, because it checks a limit on its search every time.

## What's only tested
**The number that you get for a wait isn't proved,** and nor are its nine digits. Tests compare it with published values, with formulas, and with a slow model that asks a real monitor. The model goes up to windows of 8 and panels of 5 levels, and the formulas to 100,000 zones and 61 levels. slow/long_window.stet, which is run by hand, tries a window of 100,000. Windows so long that they need more than the default budget haven't been tried.

It's also only tested that the wait uses your probabilities and keeps to your budget, that it's infinite whenever no rule can fire, and that it's only called too long beyond 1e300. The same goes for which probabilities are refused, for the reason that any refusal gives, and for a monitor that has started afresh agreeing with a new one through further changes of zones. The boundaries from `Zones.by_sigma`, the values from `Probabilities.normal` and the three ready-made tables are only tested too.

The proofs don't limit time, or the memory that a wait takes. Indexes and arithmetic are checked at run time where the compiler couldn't prove them safe.

## Zones
`Zones.new` takes each side's boundaries from the center outward, and the sides needn't match. The center and the boundaries have to be finite. `Zones.by_sigma(center, sigma)` puts the boundaries at 1, 2 and 3 standard deviations.

Rules refer to *lines*: line 0 is the center, line 1 is the first boundary, and so on. A reading exactly on a line isn't beyond it, so one on the center is on neither side.

## Rules
| Pattern | Fires when |
|-|-|
| `:run(n, region)` | The last n readings are all in the region. |
| `:zone(k, n, region)` | At least k of the last n are in the region, and the newest is one of them. It needn't wait for n readings. |
| `:trend(n, direction)` | The last n are `:rising`, `:falling`, `:rising_or_falling` or `:alternating` up and down. A tie ends a trend. |

| Region | The readings are |
|-|-|
| `:above(line)`, `:below(line)` | Beyond the line on that side. |
| `:same_side(line)` | Beyond the line, all above or all below. |
| `:either_side(line)` | Beyond the line, in any mix of above and below. |
| `:within(line)` | Beyond the line on neither side. |

Each rule has a severity, `:warn` or `:reject`, and says what a missing reading does. With `:break_run` the rule forgets everything before the gap, and with `:bridge` it carries on as if there were none.

A rule's count has to be at least 1, or 2 for a trend, and no more than its window. Its line has to exist on every side that it looks at, which is both sides for `:same_side`, `:either_side` and `:within`. Otherwise `Chart.new` fails, and gives the place, name and flaw of the first rule that can't be used.

To chart something that has only an upper limit, give no boundaries below the center, and write its rules with `:above`. Line 0 is on both sides, so `:same_side(0)` works too. For only a lower limit, do the same with `:below`.

`runrules.western_electric(on_missing)` and `runrules.nelson(on_missing)` return the usual tables. They reject a reading beyond line 3, and warn of the other patterns. So they need three boundaries on each side. Nelson's eighth rule fires on any 8 in a row beyond line 1, even if all are on one side, where he asks for both.

## Readings
`add` takes one reading and `add_all` takes a batch. Each outcome has the reading's position (from 0, counting missing ones), its value, its verdict and every rule that fired. A NaN is refused, along with the rest of its batch.

**A dead sensor raises no alarm.** A missing reading sets off no rule, so it's accepted, however many come in a row. To notice that, look for outcomes with no value.

A reading takes time in proportion to the rules' windows at worst. Nelson's eight rules judged about 10 million readings a second on one core.

## False alarms
`chart.false_alarm_wait(probabilities, state_budget)` returns the *average run length*. That's the expected number of readings from a fresh start, up to and including the first on which any rule fires. It assumes that readings are independent and that none is missing. It's good to about nine significant digits, and is infinite if no rule can fire. To get the wait for a rejection, leave out the rules that only warn.

List each side's probabilities from the center outward, as in `Probabilities { below: [0.45, 0.05], above: [0.45, 0.05] }` for one boundary a side. Add `on_center` if readings can equal the center. They have to add up to between 0.999999 and 1.000001, ends included, and are then scaled to add up to 1. `Probabilities.normal` works them out for a normal distribution, and never gives a zone a probability of 0.

The call can also fail for these reasons:

| Failure | Why |
|-|-|
| `:has_trend_rule` | The zones' probabilities don't say how often a trend fires. Leave trends out with `rules.filter(rule => rule.pattern.is_about_zones())`. |
| `:over_budget` | The rules need more states than `state_budget`, which is 100,000 by default. |
| `:too_long` | The wait is finite, but more than 1e300. |
| `:not_settled` | The search looked 1,000 of the longest windows ahead without an answer, which for very long windows would take hours. No chart or panel is known to do this, and no chart to need more than 25. |

A *state* is something that the rules may have to remember of past readings. Every state that can be reached counts, however unlikely, and even if its rule could never be the first to fire. The budget doesn't limit the time, which grows with the states times the longest window. Nelson's zone rules took a millisecond, 16 of 20 on one side took 40 ms, and a window of 100,000 took about two minutes.

## Panels
A laboratory measures two or three control materials at a time, and needs one verdict. A *panel* has named *levels*, each with its own zones, and one table of rules. A *round* gives one reading for each level, in the panel's order, and any may be missing.

```stet
import quality/runrules { Level, Panel, PanelMonitor, Probabilities, Zones }

fn main() {
  low = Level { name: "low", zones: Zones.by_sigma(center: 100.0, sigma: 2.0) }
  high = Level { name: "high", zones: Zones.by_sigma(center: 200.0, sigma: 5.0) }
  rules = runrules.westgard(on_missing: :bridge)
  panel = Panel.new([low, high], rules, after_rejection: :start_afresh)

  var monitor = PanelMonitor.new(panel)
  _ = monitor.add_all([[101.0, 198.0], [none, 203.0]])
  outcome = monitor.add([105.0, 189.0])
  Console.print(outcome.verdict.name)  // reject
  for firing in outcome.firings {
    cited = firing.readings.map(r => "{r.position} {panel.levels[r.level].name}").join(", ")
    Console.print("{firing.rule.name}: {cited}")  // The last is "spread beyond 2 sigma: 2 low, 2 high".
  }

  // The first rule only warns, so it's left out of the wait for a rejection.
  wait = Panel.new([low, high], rules[1..], :start_afresh).false_alarm_wait([
    Probabilities.normal(low.zones, mean: 100.0, sigma: 2.0),
    Probabilities.normal(high.zones, mean: 200.0, sigma: 5.0),
  ])
  Console.print("a false rejection after {wait.to_fixed(0)} rounds")  // 64, on average
}
```

A `PanelRule` is like a chart's rule, but its pattern also declares its scope, as in `:across_levels(:run(4, :same_side(1)))`.

| Pattern | What it judges |
|-|-|
| `:each_level(pattern)` | Every level's own readings separately, as a chart does. |
| `:across_levels(pattern)` | All readings as one sequence, by round and then by level, each against its own level's zones. It's tried on every reading, so it can fire twice in a round. A missing reading is a gap at its place. |
| `:this_round(pattern)` | The same, but it never looks at an earlier round. |
| `:spread(line)` | This round alone. It fires once if there are readings beyond the line on both sides, whatever is missing, and cites all that are beyond it. |

Each outcome has the round's position (from 0), its values, its verdict and its firings, in the table's order and then by the level that set them off. A cited reading gives its round's position, its level's place in the panel (from 0), and its value. A batch fails with `InvalidRound` at its first round with a NaN or the wrong number of readings, and nothing of it is taken.

**A round with every reading missing is accepted,** however many come in a row. So `accept` doesn't mean that any control was measured.

`Panel.new` fails if it has no levels, or with the place, name and flaw of the first rule that it can't use. If a level lacks the rule's line, the flaw names the first that does. Every level's chart has to accept the rule, a trend has to be for each level, and a rule for this round can't count more readings than there are levels. A spread needs at least two levels, and its line on both sides of each.

### Westgard's table
`runrules.westgard(on_missing)` returns Westgard's table for two or three levels, which need three boundaries on each side. The first rule warns, and the rest reject whether or not it fired.
1. One beyond line 2, each level.
2. One beyond line 3, each level.
3. Two in a row beyond line 2 on one side, each level.
4. Two of the last three beyond line 2 on one side, this round.
5. A spread at line 2.
6. Four in a row beyond line 1 on one side, each level.
7. The same, across levels.
8. Ten in a row on one side, each level.
9. The same, across levels.

With up to three levels, rule 4 catches any two in a round, unless you declare that a missing reading between them breaks it. The order of the levels still matters with more than three, since it only looks at a round's last three readings, and in the rules across levels.

### After a rejection
A rejected round is judged in full, and the panel declares what follows. Positions carry on regardless, and a round that only warns is always kept.

| After a rejection | Later rounds |
|-|-|
| `:keep` | See it, as on a chart. |
| `:drop` | Are judged as if it had never come, so its missing readings break nothing. The rounds before it still count. |
| `:start_afresh` | See neither it nor anything before it, in any rule or on any level. |

**With `:drop`, a panel can reject every round for ever, though nothing is wrong.** A dropped round changes nothing, so once every reading would complete some rule, the panel is stuck. Take Westgard's table and a rejecting trend of 7, rising or falling. After low readings of 100.4, 100.6, 100.5, 101.8, 101.5, 101.2, 100.9, 100.6 and 100.3, one under 100.3 would be the seventh falling, and any other the tenth above the center. With that table, about 1 monitor in 200 sticks by chance within 1,000 rounds.

The way out is `monitor.start_afresh()`, which you can call between any two rounds, whatever the panel's choice after a rejection. Later rounds see no earlier reading or gap, in any rule or on any level. Positions carry on, and the panel and its latest zones stay. A real drift is forgotten too, so look into the rejections first.

### A change of lot
When a laboratory opens a new lot of one control material, a call such as `monitor.change_zones(0, Zones.by_sigma(110.0, 3.0))` gives the level at that place new zones from the next round on. A change isn't a round, so it has no verdict and takes no position. Any level can change, as often as you like, and the latest change stands. `monitor.panel` shows the new zones, and gives the wait for them from a fresh start.

Runs and zone rules carry on, on every level and across levels. Each reading is judged by the zones that its level had when it came. So one beyond the old lot's line 2 and the next beyond the new lot's, on the same side, are two in a row.

A level's trend starts again with its first reading under different zones. A change to the same center and boundaries ends no trend, and neither does one that's undone with no reading of that level kept in between.

A change fails with `NoSuchLevel` if there's no level at that place, and with the same `InvalidPanel` as `Panel.new` if the zones would make a rule unusable.

### A panel's false alarms
`panel.false_alarm_wait(probabilities, state_budget)` returns the expected number of rounds up to and including the first with any firing, so what follows a rejection makes no difference. It takes the levels as independent, and needs a list with each one's probabilities. It fails with `WrongLevelCount` if there are more or fewer. If a chart would refuse a level's, it fails with `InvalidLevelProbabilities`, which gives the first such level's place and name, and the chart's reason. Its precision, its default budget and its other refusals are a chart's.

The budget limits the states that the rules can be in when any one level's reading comes, counting what they remember of the round so far. Rules for each level multiply their states with every level. Westgard's rejecting rules took 40 ms for two levels. **For three levels they're over the default budget,** and with one of 3 million they took 10 s and 3.4 GB. A state also takes more memory with every level, so lower the budget if you have dozens: with 100 levels, those rules took 7 GB to reach the default.

### Speed and memory
A monitor keeps one window of readings for each rule, or one on every level for a rule about each level, and at most one earlier lot's zones for each level. Westgard's table judged about 2 million rounds a second on one core.

**A very long window is far slower in a panel than in a chart,** since every round takes time in proportion to all that the windows hold. With 5 of the last 100,000 beyond line 2, and few readings that far out, 200,000 readings took a chart 0.02 s and a panel of one level 12 s. With a window of 1,000, the panel took 0.09 s.

## Working on it
runrules.stet lists what callers can use, and has the ready-made tables. The code is in src/, with each function's claims at its top. src/specs/ defines what a panel has to answer, and proved.stet has the laws about several calls. NOTES.md has the rules that must always hold. Before a change lands, `stet prove --thorough` and `stet test --thorough --scripts` have to pass.
