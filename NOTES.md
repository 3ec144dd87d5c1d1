# Notes

## Open questions
SPEC.md is silent on these. Each has the answer that the package gives today.

- **What is the verdict on a missing reading?** There are only three verdicts, and no rule fires on a reading that isn't there, so it's `accept`. Its outcome has no value, so a caller can tell it from a good reading.
- **Does "two of the last three far out" fire on far, far, normal?** It fires on the second reading, without waiting for a third, and not on the third. A reading is only warned about or rejected if it's one of those responsible.
- **Can readings be missing during the wait for a false alarm?** No. The wait assumes that every reading arrives, and that each is independent of the others.

## Rules that must always hold
1. Every firing cites readings that I really gave, and they really satisfy its rule.
2. No pattern is overlooked: if my latest reading completes a rule's pattern, that rule fires.
3. The most severe firing sets the verdict, and a reading with no firing is accepted.
4. A missing reading breaks a run or is bridged, just as I declared for that rule.
5. I get the same verdicts whether I feed readings singly or in batches of any size.
6. The wait for a false alarm is that of the very rules that judge my readings. If it can't be worked out within my state budget, I'm told so, and never given a guess.
