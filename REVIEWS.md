# Reviews

## 2027-01-06, after plans got their own crossing times
**No bug was found.**

### What was tried
- 15,000 random corridors with plans, crossings, schedules, crashes, outages and bad links, many with the least spare green that's accepted. A separate checker read each trace, for the order and real length of every interval, the hold at a start, the true error, the plan taken and the summary's counts. It agreed with all 10,872 runs and 4,128 refusals, and no run panicked or was BROKEN.
- A plan's `walk` at each limit and a millisecond either side, and in odd JSON. Odd names, times and seeds. A file that's cut short, doubled, linked or piped in, and a full disk.
- A year of the example weekday, and a year with hour-long greens, day-long delays and clocks at 50,000 ppm. README.md's sample output still matches.

### For the owner to decide
These follow the written rules, and each run ends with "Every rule held", but they could hurt someone. The runs use Oak (the reference) and Elm, a maximum drift of 100 ppm, and the ticket's plan School from 08:00 to 09:00. It raises side's walk and flashing from 7 and 9 s to 12 and 13 s.

1. **Should a signal that doesn't know the time give children the shorter crossing?** Crash Elm at 08:10 for 5 s, and cut it off for an hour. It restarts on `base`, so the hour's remaining 50 side crossings get 9 s of flashing and not 13. The schedule's table still shows a 20 s wait and no miss for School, since Elm had been on time before it crashed. The rule about `base` was settled before plans could change a crossing. The alternative is to give the longest scheduled crossing while there's no estimate, or at least to report such crossings.
2. **Should the school hour drift with the reference's clock?** The schedule goes by that clock, which nothing corrects, while the trace shows real time. With Oak at `"drift_ppm": 100`, School runs from 07:55:46 to 08:55:46 on day 30, and from 07:07 to 08:07 on day 365. Nothing in the output flags it. The alternatives are an outside time source for the reference, or a line that says how far it has strayed.
3. **Should a plan's crossings have a floor?** A `walk` and `flashing` of 0.001 s are accepted, as they are for the intersection's own. So a slip such as 1.3 for 13 runs without a warning.
4. **Does the long way round still suit, now that a long crossing can use up the spare green?** Give Elm a School plan all day with 0.13 s of spare green, 50% corrections, a 2 s limit, delays of up to 1 s and a poll every 600 s. On each of six seeds it got in step, and later went 30 to 35 s out while still coordinated. NOTES.md allows this.
5. NOTES.md's open question, the longer hold at every start, is as described. A scheduled flashing of 28 s takes Elm's hold at midnight from 20 to 34 s.

### Small things
- A field given twice in a plan is refused by its position alone, as `plans[0].intersections[0].side.walk`, without the plan's or the intersection's name.
- README.md allows `max_drift_ppm` up to 100,000, but from 62,500 no timings have enough to cut. The refusal still advises a longer green or a larger correction.
