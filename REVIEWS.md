# Reviews

## 2027-01-09, of b397121
One small bug. No verdict, cited reading or wait was found to be wrong.

### What I tried
All of it went through a separate program that added the package.
- README.md's three programs, which print what it says.
- 8,000 random charts and panels against a model of my own, with many ties, gaps, infinities, bad batches and changes of lot, both accepted and refused. All agreed.
- 7,558 waits against a 200-digit solution, with zones as rare as 1e-120. The worst was off by 5e-12 of itself. Of 6,000 larger panels, none failed with `:not_settled`.
- 60,000 `by_sigma` calls against exact decimals, and 6,000 sets of normal probabilities against 120-digit ones.
- Windows and budgets of 2^56, a budget of 0, panels of up to 1,536 levels, a copied monitor, and building or editing zones and panels from outside, which the compiler refuses.
- Speed with no change of zones, against the build before the ticket. Westgard's table took 0.91 of the time, and most other tables 0.92 to 1.08. A table of just one trend of 6 took 1.2, which is 20 ns more a round and 3% more instructions. I don't count that as a bug.

### Bugs
1. **Probabilities that are just a millionth from adding up to 1 are often refused.** This is minor, since it's a refusal and not a wrong number.
   - Input: `Zones.by_sigma(0.0, 1.0)`, the one rule `:run(1, :either_side(3))`, and the six-place normal table for a shift of 1.5 sigma, `Probabilities { below: [0.060598, 0.005977, 0.000229, 0.000003], above: [0.241730, 0.382925, 0.241730, 0.066807] }`.
   - Right answer: a wait of about 14.968. These add up to 0.999999, and NOTES.md asks for 1 within a millionth.
   - What it did: `false_alarm_wait` failed with "the zones' probabilities add up to 0.999999, and not to 1".
   - The edge isn't simply left out. With no boundaries, 0.5 and 0.499999 are accepted, while three of 0.333333 have the same total and are refused. Of the 301 six-place tables for shifts from 0 to 3 sigma, 148 are just a millionth off, and 80 of those were accepted and 68 refused.

### For the owner to decide
These are as README.md or NOTES.md describes, but could hurt a user. The first two use the ticket's levels and its new lot, which gives "low" a center of 110 and a sigma of 3.
1. **A change of lot can make a false trend, and that can cost another level its run** (open question 2). Take `:trend(6, :rising_or_falling)` and `:run(2, :same_side(2))` for each level, both rejecting, in a panel that starts afresh.
   - Give (99, 200), (99.5, 201), (100, 200), (100.5, 201), (101, 200), the new lot, (107, 211) and (108, 211).
   - (107, 211) is rejected for six rising, though "low" fell from half a sigma above its center to one below. That clears "high", so (108, 211) is **accepted**, with "high" beyond line 2 twice in a row.
   - With no change, and "low" at the same sigmas (98 and 98.7), the first is accepted and the second rejected. The ticket says that a change costs no other level its own runs.
   - A jump also hides a real trend: 99, 99.5, 100, 100.5, a lot with center 90 and sigma 2, and then 91, 91.5 and 92 are all accepted.
2. **The old lot's bias rejects the new lot's first round** (open question 1). With Westgard's table, give nine rounds with "low" at 101 and "high" at 199 and 201 in turn, then the new lot, and then (110.1, 199). It's rejected for ten on one side, nine of them from the old lot. With `:drop`, those nine stay, so each round with "low" above its new center is rejected until a round is kept.
3. **Three levels get no wait by default.** Westgard's rejecting rules fail with `:over_budget`. With a budget of 3 million they gave 40.35, in 12 s and 3.5 GB. The budget doesn't limit memory either: with 100 levels, the default took 4 GB before it refused.
4. **A rule that can never be the first to fire still uses up the budget.** `:run(2, :above(0))` has a wait of 6 for centered normal readings. Adding `:zone(23, 40, :above(0))` can't change that, but the call then fails with `:over_budget`.
5. **A panel is far slower than a chart with a long window.** For `:zone(5, 100_000, :either_side(2))` and 200,000 readings, few of them beyond the line, a chart took 0.02 s and a one-level panel 12 s. With a window of 1,000 the panel took 0.09 s.
6. **A round with every reading missing is accepted,** however many come in a row. The owner has settled this for a missing reading, but for a laboratory it means "accept" with no control measured.

## 2027-01-09, second review, of 67ec2a8
No new bug. The code is as the first review found it, so its bug and its six gaps still stand. There are three more gaps below, and the first can stop a laboratory for good.

### What I tried
I looked where the first review didn't, again through a separate program that added the package.
- Long lives under `:drop`, looking for a monitor that can't recover. See gap 1.
- Waits at large sizes: windows of 10,000 over the whole range of probabilities, panels of 1,000 levels, levels that almost always alternate, and waits on each side of 1e300. None failed with `:not_settled`, and none took 3 s. I checked 25 against formulas in 400 digits, and the worst was off by 1.3e-11 of itself.
- Westgard's wait against a real monitor, over 20 million normal rounds with a wider sigma, and as many with a shift too. They gave 17.990 for 17.990, and 11.229 for 11.228.
- Memory over 10 million rounds with each choice after a rejection, with gaps, changes of lot and refusals among them, and over 10 million readings of a chart. It stayed under 14 MB, and so did a development build's over a million.
- The same 15,000 rounds and readings, and 50 waits, in native, JavaScript and WebAssembly builds. The output was identical.
- NaN, infinite, vast, tiny and negative-zero probabilities, centers and sigmas. Each got a right answer or a refusal, and none a panic.
- `stet release` of the package, which passes.

### For the owner to decide
Every verdict here is the one that README.md calls for, so I don't count these as bugs. They use the ticket's "low" and "high".
1. **With `:drop`, a panel can reject every round for ever, though nothing is wrong.** A dropped round changes nothing, so if every reading would complete some rule, the monitor never moves on. Take Westgard's table and add `:each_level(:trend(7, :rising_or_falling))`, rejecting, with missing readings bridged.
   - **After a change of lot** (open question 2). With "high" at 200, give "low" 98.5, 99, 99.5, 100, 100.5 and 101, and then the new lot, with center 110 and sigma 3. (110, 200) is rejected for seven rising, and so were **all of the next 100,000** normal rounds at the new center and sigma. A reading above 101 completes the old lot's trend, and one below is beyond the new line 3. Only exactly 101 gets through.
   - **With no change.** With "high" at 200, give "low" 100.4, 100.6, 100.5, 101.8, 101.5, 101.2, 100.9, 100.6 and 100.3, which are all accepted. Now a reading below 100.3 is the seventh falling, and any other is the tenth above the center. All 20,001 readings from 90 to 110 were rejected, and so is (100, 200).
   - A missing reading doesn't free it, unless the rules say `:break_run`. There's no call to reset a monitor, and a new one loses the positions and the other levels' runs. With `:keep` or `:start_afresh`, that last case rejects (100, 200) once and then accepts it.
   - It happens by chance. I ran 1,000 monitors on normal readings with no drift and no change of lot, and counted 5,000 rejections in a row as stuck. With this table, 5 were stuck within 1,000 rounds. With Nelson's eight rules for each level, all rejecting, 202 were, and half within about 3,100. Westgard's table alone never stuck in 10 million rounds.
   - README.md doesn't warn of it. Starting a trend again at a new lot would end the first case, but not the second.
2. **Westgard's table takes three levels, and then its verdict depends on their order.** README.md says that the table is for two, but nothing refuses three, and it gives timings for them. Add "mid", with center 150 and sigma 3. With the order low, mid, high, (105, 150, 211) **only warns**, though two controls are beyond line 2 on one side in one round. With the order low, high, mid, the same readings are rejected by rule 4. A laboratory with three levels would want two of the three.
3. **A panel's refusal of probabilities doesn't say which level's are wrong.** Giving "high" just one a side fails with "the zones need 4 probabilities below the center and 4 above it", and the failure has no level in it. This is minor.
