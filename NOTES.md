# Notes

## Open questions
None.

## Rules that must always hold
These are for charts and panels alike. In a panel they hold on every level, with a round for a reading.

1. Every firing cites readings that I really gave, and they really satisfy its rule. It leaves out none of those responsible.
2. No pattern is overlooked: if my latest reading completes a rule's pattern, that rule fires.
3. The most severe firing sets the verdict, and a reading with no firing is accepted.
4. A missing reading breaks a run or is bridged, just as I declared for that rule.
5. I get the same verdicts, citing the same readings, whether I feed readings singly or in batches of any size.
6. My readings are judged by just the rules and zones that I gave. Each boundary is farther out than the one before, and each rule is usable, so its line exists on every side that it looks at.
7. The wait for a false alarm is that of the very rules that judge my readings, and is infinite only if none of them can fire.
8. Asking for a wait always comes to an end, with an answer or a refusal, and never with a guess. I'm told that I'm over budget if the rules need more states than I allowed, and only then.
9. Probabilities that add up to anything from 0.999999 to 1.000001, as I wrote them, are accepted. A total that's more than a billionth outside those ends is refused.

These are for panels.

10. No rule uses a reading that I declared forgotten, after a rejection or by starting afresh, and no rule forgets any other. A round that only warns is always kept. I can start afresh between any two rounds, and then get the outcomes that a new monitor of the current panel would give, apart from positions, which always carry on.
11. A rule uses only the readings in its scope: one level's, all levels' or this round's. Each is judged against the zones that its own level had when it came. So runs and zone rules carry on over a change of zones, on that level and across levels, and the change costs no other level its own runs or trends.
12. No trend cites readings that came under different zones, and no trend under the same zones is overlooked. Zones are the same if their centers and boundaries are equal. Only the kept readings' own zones count, so a change that's undone before the level has a reading kept ends no trend.
13. New zones judge their level from the next round on, and the monitor's panel shows them. A change takes no position, and alters nothing else in the panel. It's refused if there's no level at its place, or if a new panel with those zones would be, and then it names the same rule and level. A refused change leaves the monitor just as it was.
14. A round with a NaN or the wrong number of readings is refused with its position, and nothing of its batch is taken.
15. When a panel refuses a level's probabilities, the failure and its message give the first such level's place and name, and the reason that a chart would give.
16. A panel's memory doesn't grow with the number of rounds, or of changes of zones.
17. A one-level panel that keeps rejected rounds agrees with its chart, so long as its zones don't change and I don't tell it to start afresh.

## Other rules
- A firing doesn't reset its rule, so a run that goes on fires on every further reading. To start a chart afresh, make a new monitor.
- An infinite reading is taken as beyond every boundary on its side.
- `Zones.by_sigma` works out its boundaries in decimal, so 0.8 is exactly one sigma of 0.7 above 0.1. If that takes more than about 18 digits, it uses floats.
- A chart or a panel may have no rules, and then accepts everything. Rules may share a name, and so may levels.
- `Probabilities.normal` gives a probability that's too small for a float as 5e-324.
- A spread can need a budget of 3, though it carries nothing to the next round.
- In a rule for this round, the window may be longer than the round. "2 of the last 5" is allowed with two levels.
- If a panel's rule has several flaws, the reason is one that a chart would give, if there is one. A spread with one level is refused for that, whatever its line.
- A round that has both a NaN and the wrong number of readings is refused for the number.
- A change of zones at a negative place is refused, like any other where there's no level.
