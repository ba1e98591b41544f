# Reviews
The owner has settled every question below. NOTES.md and README.md say what holds today.

## 2027-01-06, after plans got their own crossing times
**No bug was found.**

### What was tried
- 15,000 random corridors with plans, crossings, schedules, crashes, outages and bad links, many with the least spare green that's accepted. A separate checker read each trace, for the order and real length of every interval, the hold at a start, the true error, the plan taken and the summary's counts. It agreed with all 10,872 runs and 4,128 refusals, and no run panicked or was BROKEN.
- A plan's `walk` at each limit and a millisecond either side, and in odd JSON. Odd names, times and seeds. A file that's cut short, doubled, linked or piped in, and a full disk.
- A year of the example weekday, and a year with hour-long greens, day-long delays and clocks at 50,000 ppm. README.md's sample output still matches.

### For the owner to decide
These follow the written rules, and each run ends with "Every rule held", but they could hurt someone. The runs use Oak (the reference) and Elm, a maximum drift of 100 ppm, and the ticket's plan School from 08:00 to 09:00. It raises side's walk and flashing from 7 and 9 s to 12 and 13 s.

1. **Should a signal that doesn't know the time give children the shorter crossing?** Crash Elm at 08:10 for 5 s, and cut it off for an hour. It restarts on `base`, so the hour's remaining 50 side crossings get 9 s of flashing and not 13. The schedule's table still shows a 20 s wait and no miss for School, since Elm had been on time before it crashed. The rule about `base` was settled before plans could change a crossing. The alternative is to give the longest scheduled crossing while there's no estimate, or at least to report such crossings.
2. **Should the school hour drift with the reference's clock?** The schedule goes by that clock, which nothing corrects, while the trace shows real time. With Oak at `"drift_ppm": 100`, School runs from 07:55:46 to 08:55:46 on day 30, and from 07:07 to 08:07 on day 365. Nothing in the output flags it. The alternatives are an outside time source for the reference, or a line that says how far it has strayed.
3. **Should a plan's crossings have a floor?** A `walk` and `flashing` of 0.001 s are accepted, as they are for the intersection's own. So a slip such as 1.3 for 13 runs without a warning.
4. **Does the long way round still suit, now that a long crossing can use up the spare green?** Give Elm a School plan all day with 0.13 s of spare green, 50% corrections, a 2 s limit, delays of up to 1 s and a poll every 600 s. On each of six seeds it got in step, and later went 30 to 35 s out while still coordinated. NOTES.md allows this.
5. NOTES.md's open question, the longer hold at every start, is as described. A scheduled flashing of 28 s takes Elm's hold at midnight from 20 to 34 s.

### Small things
- A field given twice in a plan is refused by its position alone, as `plans[0].intersections[0].side.walk`, without the plan's or the intersection's name.
- README.md allows `max_drift_ppm` up to 100,000, but from 62,500 no timings have enough to cut. The refusal still advises a longer green or a larger correction.

## 2027-01-06, a second look, where the review above didn't go
**No bug was found.** The questions above are still open.

### What was tried
- **The ticket's promise that older scenarios don't change.** On 3,000 random scenarios with no crossing in any plan, the program printed the same bytes as a build from before the ticket (28ab078), refusals included. Sixty days of the example weekday took 1.5 s in both.
- **Clocks beyond the drift limit,** at followers and at the reference, in 8,000 random scenarios. None panicked, and no run with such a clock said "Every rule held". In another 2,529 traces, half of them drawn the same way, every short interval and uncovered error was in the verdict, and no controller that had caught a bad clock rejoined without restarting.
- **Changes that shouldn't matter,** on those 2,529: `--only`, `--messages`, `--summary`, `--seed` for the file's seed, a shorter run, reordered plans, an unscheduled copy of a plan, and a plan that spells out the intersection's own crossings. None changed anything else.
- **Extremes within the limit,** in 30,000 random scenarios, with 1 ms intervals, day-long delays and limits, polls up to 60 cycles apart, and crashes at time 0 or of no length. All 23,394 that were accepted ended with "Every rule held".
- Loss, repeats and random crashes come at the rates asked for. A year's trace with `--messages` is 3.8 GB, and took 48 s and 14 MB of memory.
- Odd command lines, files with a byte order mark or in other encodings, JSON nested a million deep, and names in other scripts or like options.

### For the owner to decide
These follow the written rules, but they could hurt someone.

1. **Should a signal that's coordinated most of the day be able to miss every green, with "Every rule held"?** Take Oak and Elm from scenarios/weekday.json, with no plans or outage. Give Elm an offset of 6, and set both delays to exactly 0.03 s with no loss, `uncertainty_limit` to 0.045 and `poll_interval` to 90, which is the cycle. Elm is 71.7% coordinated, but has 0 of 960 greens on time on each of four seeds, and slides from 17 to 35 s late. It drops out at the same point in every cycle, so its one spare green is never corrected. NOTES.md allows this. With a poll every 10 s, 958 are on time. The alternatives are to correct by the last estimate that was good enough, or to warn of it.
2. **Should one bad clock at the reference take the schedule away from everyone else?** In scenarios/weekday.json, give Oak `"drift_ppm": 400`. Each follower catches it and stays out until it restarts, so it's coordinated for under 1% of the day and runs `base` through both rush hours, apart from six minutes after Maple restarts. It would give `base`'s crossings through a school hour too. Oak, the one at fault, stays 100% coordinated and keeps changing plan. The verdict is BROKEN and names Oak's clock. The alternative is to let a follower start its estimate afresh, or keep to the schedule by its last good one.
3. **Should a controller that has caught a bad clock keep timing yellows by its own, with no more padding?** With Elm at `"drift_ppm": 20000` and a limit of 100, it catches the fault after 10 s. All day it then gives 3.92 s for a 4 s yellow and 8.83 s for a 9 s flashing. The verdict is BROKEN. The alternative is more padding, or flashing red, once the fault is known.
4. **Should a yellow have a floor too?** This adds to question 3 of the review above. Yellows of 0.4 s with no all-red run with "Every rule held", as long as the cycle adds up.
5. **Should a `network` on the reference be refused, and not ignored?** An engineer who puts `"loss_percent": 100` on Oak, to try losing the reference, gets the healthy corridor's output with no warning. README.md does say so.

### Small things
- NOTES.md says that a green is corrected only if the controller is in coordination as it ends. One that leaves partway through a stretch ends the green at once, but keeps what it has added, as in `own cycle … main yellow (spare green took 11.769 s of 11.000 s)`. The program can do no better, so it's the sentence that's loose.
- With `--messages`, a request that's dropped by an outage at the reference isn't marked `(lost)`, though one that's dropped by the sender's own outage is.
- `--only Oak --only Elm` is accepted, though only one intersection can be traced.
- `max_drift_ppm` has to be a whole number, so 12.5 and even 50.0 are refused. So is a `max_correction_percent` of 12.5. The messages are clear, but README.md doesn't say so.
