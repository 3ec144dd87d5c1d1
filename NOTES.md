# Notes

## Open questions
None.

## Rules that must always hold
1. Every firing cites readings that I really gave, and they really satisfy its rule. It leaves out none of those responsible.
2. No pattern is overlooked: if my latest reading completes a rule's pattern, that rule fires.
3. The most severe firing sets the verdict, and a reading with no firing is accepted.
4. A missing reading breaks a run or is bridged, just as I declared for that rule.
5. I get the same verdicts, citing the same readings, whether I feed readings singly or in batches of any size.
6. The wait for a false alarm is that of the very rules that judge my readings. If it can't be worked out within my state budget, I'm told so, and never given a guess.
7. The wait is infinite only if no rule can fire.
8. Asking for a wait always comes to an end, with an answer or a refusal.
9. A chart judges by just the rules and zones that I gave it. Each of its rules is usable, and each boundary is farther out than the one before.
10. If my chart is accepted, each rule's line exists on every side that the rule looks at.
11. I'm told that I'm over budget only if the rules need more states than I allowed.
12. Rules 1 to 11 hold for a panel too, with a round for a reading, and on every level.
13. No rule uses a reading that I declared forgotten, after a rejection or by starting afresh, and no rule forgets any other. A round that only warns is always kept, and positions carry on regardless.
14. A rule uses only the readings in its scope: one level's, all levels' or this round's. Each is judged against the zones that its own level had when it came.
15. A round with a NaN or the wrong number of readings is refused with its position, and nothing of its batch is taken.
16. A panel's memory doesn't grow with the number of rounds, or of changes of zones.
17. A one-level panel that keeps rejected rounds agrees with its chart, so long as its zones don't change and I don't tell it to start afresh.
18. New zones judge their level from the next round on, and the monitor's panel shows them. A change takes no position, and alters nothing else in the panel.
19. A change on one level costs no other level its own runs or trends.
20. A change is refused if there's no level at its place, or if a new panel with those zones would be, and then it names the same rule and level. A refused change leaves the monitor just as it was.
21. A monitor whose zones never change is no slower for being able to change them.
22. I can start a panel's monitor afresh between any two rounds. My rounds then get the outcomes that a new monitor of the current panel would give, apart from positions, which carry on.
23. Runs and zone rules carry on over a change of zones, on that level and across levels.
24. No trend cites readings that came under different zones, and no trend under the same zones is overlooked. Zones are the same if their centers and boundaries are equal. Only the kept readings' own zones count, so a change that's undone before the level has a reading kept ends no trend.
25. Probabilities that add up to anything from 0.999999 to 1.000001, as I wrote them, are accepted in charts and panels. A total that's more than a billionth outside those ends is refused.
26. When a panel refuses a level's probabilities, the failure and its message give the first such level's place and name, and the reason that a chart would give.

## Other rules
- A missing reading is accepted, however many come in a row.
- "k of the last n" fires only on a reading that's one of the k, and needn't wait for n readings.
- The wait assumes independent readings, with none missing.
- The budget limits states, and not time. Every state that can be reached counts, however unlikely.
- A panel's budget also limits what the rules remember partway through a round, at each level separately. So a spread can need a budget of 3, though it carries nothing to the next round.
- Nelson's eighth rule fires on any 8 in a row beyond line 1, even if all are on one side.
- A firing doesn't reset its rule, so a run that goes on fires on every further reading. To start a chart afresh, make a new monitor. In a panel, a rejection can reset the rules and `start_afresh` does, but new zones can only end their level's trends.
- An infinite reading is taken as beyond every boundary on its side. The center and the boundaries have to be finite.
- `Zones.by_sigma` works out its boundaries in decimal, so 0.8 is exactly one sigma of 0.7 above 0.1. If that takes more than about 18 digits, it uses floats.
- A chart refuses a rule with a count of 0, a count above its window, a trend of fewer than 2 readings, or a line that's missing from a side that it looks at. It gives the place and name of the first such rule.
- A chart may have no rules, and then accepts everything. Rules may share a name.
- A wait of more than about 1e300 readings fails with `:too_long`.
- `Probabilities.normal` never gives a zone a probability of 0. One that's too small for a float is given as 5e-324.
- The search for a wait looks at most 1,000 of the longest windows ahead, and then fails with `:not_settled`. No chart is known to need more than 25.
- A spread has no scope to declare, since it's always about one round. It ignores what its rule says of missing readings.
- Levels may share a name, so a cited reading gives its level by its place in the panel, from 0. A panel may have no rules.
- In a rule for this round, only the count is limited by the number of levels. "2 of the last 5" is allowed with two levels.
- If a panel's rule has several flaws, the reason is one that a chart would give, if there is one. A spread with one level is refused for that, whatever its line.
- A batch is refused at its first bad round. One that has both a NaN and the wrong number of readings is refused for the number.
- A panel's wait is refused unless it's given just one set of probabilities for each level.
- A change of zones at a negative place is refused, like any other where there's no level.
