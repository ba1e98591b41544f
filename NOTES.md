# Notes

## Open questions about the spec
- **Must a signal that keeps leaving and rejoining get in step?** We correct a green only if the controller is in coordination as that green ends, since otherwise it has to run its own cycle. With a poll once a cycle and a tight limit, it can be out at that point in every cycle. It then stays seconds late for hours, though it's coordinated most of the time, and the verdict is that every rule held. The alternative is to finish, on its own cycle, a correction that it worked out while coordinated.
- **May a small jump in the estimate put a signal far out of step?** We go whichever way takes fewer cycles. With only a tenth or two of a second of spare green, a jump of under a second can send a coordinated signal the long way round, up to half a cycle from the plan. The alternative is always to cut when it's only a little late, which takes longer but stays close.
- **What should a `network` on the reference's own intersection do?** The reference has no link to itself, so we ignore it, even at 100% loss. That lets an engineer change `reference` and nothing else. The alternatives are to refuse it, or to apply it to every link, as we do the reference's outages.
- **What is the "true" time?** Every clock drifts, the reference's too. We take *corridor time* to be the reference's clock, and measure a controller's error against that. Yellow and pedestrian intervals are measured in real time.
- **What does a restarted reference have to justify?** We assume that its clock has a battery and runs through a crash. Its clock is still corridor time, so it rejoins at once, after the same all-red hold as any other controller. Nobody takes over while it's down.
- **May a crash cut a yellow or a crossing short?** A dead controller can't time anything, so we assume that its cabinet falls back to flashing red, an all-way stop, and the verdict doesn't count the interval that was cut. Rule 5 covers the restart.

## Rules that must always hold
1. No clock correction shortens a yellow, an all-red, a walk or a flashing don't-walk. Each lasts at least as long as the engineer asked, in real time, and none is skipped.
2. A controller's clock is never further from corridor time than it says, however messages are lost, delayed in either direction, reordered or repeated.
3. Uncertainty grows while no fresh exchange succeeds, as fast as two clocks can part, which is twice the maximum drift. Hearing an old reply again doesn't bring it down.
4. A controller whose uncertainty is over the limit, or that has had no exchange since it restarted, runs its own cycle with the engineer's timings. It joins when its uncertainty is down to `rejoin_uncertainty`, and no sooner.
5. After a restart, nobody gets a green until a person who had just stepped off the curb has had time to cross.
6. No street waits for ever: a correction changes a green only by a bounded share, and a controller that stays in coordination gets back in step.

## Other rules that a user would notice
- A controller whose replies contradict each other has caught some clock beyond the drift limit. It leaves coordination and stays out until it restarts.
- A reply is fresh the first time that it's heard, however late, if its request was sent since the last restart. A repeated request gets two replies, and each is fresh.
- The reference states an uncertainty of 1 ms, so with a `rejoin_uncertainty` of 0 nobody joins.
- With a maximum drift of 0, the uncertainty never grows.
- A plan is refused if its greens have too little to cut to win back what padding and drift lose each cycle, since it could never stay in step.
- A protected interval runs a few milliseconds long, and more at a high drift limit, so a signal on its own cycle slowly falls behind the plan.
- A spare green may last no time at all, and still gets a line in the trace.
- Every controller, the reference included, powers up at time 0 and has to work its way into step. The reference's clock starts at 0, and any other comes up at an arbitrary time at each start.
- When crashes overlap, the controller is down until the last one ends.
- An outage drops what its controller sends or would receive while it lasts. One at the reference cuts everybody off.
- `--only` narrows the trace, but the summary and the verdict always cover the whole corridor.
