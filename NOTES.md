# Notes

## Open questions about the spec
None.

## Rules that must always hold
Each holds under every plan, and across every change of plan. README.md uses the same numbers. *Corridor time* is the reference's clock, and a controller's error is measured against that. Yellow and pedestrian intervals are measured in real time.

1. No clock correction or change of plan shortens a yellow, an all-red, a walk or a flashing don't-walk. Each lasts at least as long as the running plan asks, in real time, and none is skipped. Only a crash may cut one short: the cabinet falls back to flashing red, an all-way stop, and the verdict doesn't count that interval.
2. A controller's clock is never further from corridor time than it says, however messages are lost, delayed in either direction, reordered or repeated.
3. Uncertainty grows while no fresh exchange succeeds, as fast as two clocks can part, which is twice the maximum drift. Hearing an old reply again doesn't bring it down.
4. A controller whose uncertainty is over the limit, or that has had no exchange since it restarted, runs its own cycle: the greens and crossings of the plan that it's on, or those of rule 10, with no correction. It joins when its uncertainty is down to `rejoin_uncertainty`, and no sooner.
5. After a restart, nobody gets a green until a person who had just stepped off the curb has had time to cross, by the timings of the plan that was running then.
6. No street waits for ever: a correction changes a green only by a bounded share, and a controller that stays in coordination gets in step with any accepted plan that lasts long enough.
7. A controller starts and restarts on `base`, and changes plan only as a main green begins. It then takes the plan that's due at its estimate less its stated uncertainty, in coordination or not, or `base` if it has no estimate.
8. While clocks keep to the drift limit, no signal changes to a plan before its entry's time has truly come, or goes back to an earlier entry except by restarting.
9. A change of plan alone never gives a BROKEN verdict.
10. A cycle that begins with no estimate, for any reason and at any hour, has the *longest crossings*: no walk or flashing is shorter than `base` or any scheduled plan asks, unless a crash cuts it. That stands even if the signal joins partway through.
11. With `--messages`, every copy of a message that arrives before the run ends has exactly one line at its receiver.

## Other rules that a user would notice
### Clocks and messages
- Every controller, the reference included, powers up at time 0 and has to work its way into step. The reference's clock starts at 0, and any other comes up at an arbitrary time at each start.
- The reference's clock runs through a crash, so a restarted reference rejoins at once, after the same all-red hold as any other controller. Nobody takes over while it's down.
- The reference states an uncertainty of 1 ms, so with a `rejoin_uncertainty` of 0 nobody joins.
- A reply is fresh the first time that it's heard, however late, if its request was sent since the last restart. A repeated request gets two replies, and each is fresh.
- A controller whose replies contradict each other has no estimate until it restarts, and gets no more padding. Its return to `base` doesn't count as going back under rule 8.
- When crashes overlap, the controller is down until the last one ends.
- An outage drops what its controller sends or would receive while it lasts. One at the reference cuts everybody off.

### Lights
- A signal that leaves coordination during a spare green gives up that green's correction, but for any stretch that has already run. So one that drops out at that point in every cycle can stay out of step, with no rule broken.
- A signal that joins partway through a cycle with the longest crossings finishes that cycle uncorrected. If those crossings are just `base`'s own, corrections begin at once.
- With very little spare green, a small jump in the estimate can send a coordinated signal the long way round, up to half a cycle from the plan.
- Padding grows with the drift limit, and isn't won back out of coordination, so a signal on its own cycle slowly falls behind the plan.
- Yellows, walks and flashings have no floor above a millisecond. Choosing them is the engineer's job.
- The longest crossings, and the all-red hold that follows from them, are the same at every hour and at the first power-up. A plan that's in no schedule entry counts for neither.

### Plans and the schedule
- Plans are told apart by name. An entry for the plan that a signal is already running starts a new wait, but adds no `BEGINS` line. Nor does a restart's return to `base`.
- There is a day before the run. If a controller's estimate less its uncertainty is just before time 0 as a main green begins, it runs the last entry's plan for that cycle, even if there's an entry at 00:00. The hours before the first day's first entry start no wait.
- A plan's cycles don't start again at midnight, even if they don't divide a day.
- An entry whose time is the very moment that the run ends never came, so the entry before it isn't missed.

### The command and its output
- A file with several faults is refused for the first in this order: its JSON and values, an unknown reference, each intersection's name and own timings, each plan's name and list of intersections, each plan's timings, the schedule, and a `network` on the reference.
- If `--seed` is given twice, the last one counts.
- `--only` narrows the trace, but the summary and the verdict always cover the whole corridor.
- A spare green may last no time at all, and still gets a line in the trace.
- The verdict reports a broken rule even if a clock beyond the drift limit caused it.
