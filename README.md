# Corridor signal clock sync

Simulates traffic signal controllers that keep their clocks in step over an unreliable network. You give it signal timings, a maximum drift rate and an uncertainty limit. It prints a trace of each intersection, a summary, and a verdict on the rules in [NOTES.md](NOTES.md).

    stet build                                             # writes tmp/main
    tmp/main scenarios/bad-day.json                        # an hour of loss, an outage and crashes
    tmp/main scenarios/bad-day.json --only Elm --messages  # one intersection, with its exchanges
    tmp/main scenarios/bad-day.json --summary --seed 7     # another run, without the trace
    tmp/main scenarios/bad-clock.json --summary            # a clock beyond the limit breaks rules
    tmp/main scenarios/weekday.json --summary              # a day of rush-hour and night plans

Give `--only` once for each intersection to trace. Their lines keep the full trace's order, and an unknown name is refused. With `--messages`, a copy that reaches a controller in an outage or a crash has a line there, such as `misses a request from Elm (cut off)` or `misses a reply (down)`. One that's both down and cut off is `(down)`.

It exits with 0 if it saw no rule broken, 1 if it saw one, 2 if the input is refused and 101 if the output couldn't be written. Here are a few lines of Elm's trace, as it corrects a green and then loses its link for 25 minutes:

           time  where  mode         uncertainty  true error  event
    0:00:00.000  Elm    own cycle        unknown           -  STARTS, all red
    0:00:20.142  Elm    coordinated        74 ms    -43.8 ms  JOINS coordination
    0:00:23.004  Elm    coordinated        74 ms    -43.9 ms  main green, walk, 1.004 s late (held all red 23.004 s)
    0:01:16.022  Elm    coordinated        60 ms    -25.2 ms  main yellow (spare green took 31.013 s of 32.000 s)
    0:01:20.524  Elm    coordinated        61 ms    -25.5 ms  all red (yellow took 4.502 s of 4.500 s)
    0:22:21.028  Elm    own cycle         201 ms    -62.3 ms  LEAVES coordination
    0:35:10.128  Elm    coordinated        88 ms    -72.8 ms  JOINS coordination

*Uncertainty* is what the controller says of its clock, and *true error* is what only the simulator knows. In the summary, *left* counts the times it left coordination other than by crashing, the worst figures are the worst that the audit saw while it was in coordination, and a main-street green is on time if it starts within a second of the plan that the signal is running, and that plan is truly due.

With a schedule, each change adds a line such as `BEGINS plan AM` to the trace, and a second table shows what each entry costs, over every signal and every day. In the example weekday, Elm is cut off as the evening rush begins:

    from    plan  longest wait  where  missed
    06:30     AM     330.016 s   Pine       0
    09:00   base     251.025 s   Pine       0
    15:30     PM    1895.013 s    Elm       0
    19:00   base     382.028 s    Elm       0
    22:00  Night     135.437 s   Pine       0

A *wait* runs, in corridor time, from an entry's time to a signal's next green on time. Failing that, it ends at the next entry's time, which is one *miss*, or at the end of the run, which isn't. A tie names the first intersection in the scenario. An entry whose time never came shows `-`, `-` and 0.

## How it works
- **Estimating the time** (src/estimate.stet). The reference stamps its reply somewhere within the round trip, which bounds the clock offset from both sides however the delay is split. A controller keeps the tightest bound on each side and uses the middle. The bounds spread as fast as two clocks can drift apart.
- **Correcting** (src/plan.stet, src/signal.stet). Each street's turn is walk, flashing don't-walk, *spare green*, yellow and all-red. All are timed on a clock that's never adjusted. A correction only cuts or stretches spare green, whichever gets in step in fewer cycles. The other intervals are padded for drift.
- **Leaving and rejoining** (src/controller.stet). Above the limit, or after a restart, a controller runs the engineer's timings uncorrected. It rejoins once an exchange brings its uncertainty down to `rejoin_uncertainty`.
- **Changing plans** (src/schedule.stet, src/controller.stet). As each main green begins, a controller takes the plan that's due at its estimate less its uncertainty, so it's never early and may skip a brief entry. With no estimate it takes `base`. The usual corrections then bring it into step.
- **Crossing with no estimate** (src/controller.stet). Any plan may be due then. So a cycle that begins with no estimate is on `base`, but each street gets the longest walk, and separately the longest flashing, that `base` or any scheduled plan gives it. The extra comes out of that street's spare green, and the green grows only by what doesn't fit. The trace shows these as the planned lengths, with no `BEGINS` line, and lateness goes by `base`.
- **Restarting** (src/controller.stet). A controller holds all red at every start, for the longest flashing, yellow and all-red of either street. It can't tell which plan it crashed under, so it takes the longest of `base` and every plan in the schedule.

## The scenario file
It's JSON, as in [scenarios/bad-day.json](scenarios/bad-day.json). Times are in seconds, to the millisecond.

| Field | Meaning | Default |
|-|-|-|
| `duration` | How long to simulate, up to 366 days | |
| `seed` | The same seed gives the same run | 1 |
| `cycle` | The common cycle. Each intersection's greens, yellows and all-reds add up to it | |
| `max_drift_ppm` | The most that any clock gains or loses, a whole number up to 100,000 | |
| `uncertainty_limit` | A controller leaves coordination above this | |
| `rejoin_uncertainty` | It joins at or below this | 80% of the limit |
| `poll_interval` | How often it asks the reference the time | 10 |
| `max_correction_percent` | How much of a green one correction may add or take, a whole number from 1 to 50 | 20 |
| `reference` | The name of the intersection whose clock is corridor time | |
| `network` | The link between each controller and the reference | see below |
| `random_crashes` | `{"mean_uptime", "lasts"}`, for every controller | none |
| `intersections` | A list of the following | |
| . `name`, `offset` | Main's green starts `offset` into each cycle of corridor time | |
| . `main`, `side` | `{"green", "walk", "flashing", "yellow", "all_red"}`, each up to an hour. Walk and flashing are part of the green | |
| . `drift_ppm` | Fixes this clock's rate, even beyond the maximum | wanders within it |
| . `network` | Replaces the whole of `network` for this link. The reference has no link, so one there is refused unless it's `null`. Cut it off with `outages` | |
| . `crashes`, `outages` | Lists of `{"at", "lasts"}`. An outage cuts it off from the network | none |
| `plans` | Other timings, as in [scenarios/weekday.json](scenarios/weekday.json). The scenario's own are the plan `base` | none |
| . `name`, `cycle` | Every plan's cycles count from corridor time 0, which is midnight | |
| . `intersections` | `{"name", "offset", "main": {"green"}, "side": {"green"}}` for each intersection, in any order. Each keeps its own yellow and all-red | |
| . . `walk`, `flashing` | Beside `green` in `main` or `side`, as in `{"green": 32, "walk": 12, "flashing": 13}`. Each may be longer or shorter than the intersection's own, and is still part of the green | the intersection's own |
| `schedule` | A list of `{"from": "HH:MM", "plan"}`, each later than the last. It repeats daily, and the last entry covers the hours before the first | `base` all day |

Every plan, scheduled or not, is refused for whatever the scenario's own timings would be, such as a walk and flashing that don't fit in its green or leave too little to cut.

A `network` has delays `to_reference` and `from_reference` (each `{"min", "max"}`, by default 0.01 to 0.05), and `loss_percent`, `repeat_percent` and `straggler_percent` (by default 0). A straggler is delayed by up to `straggler_delay` (60) more.

## What's proved and what's tested
The proofs are about one controller and its exchanges with the reference. They assume that every clock keeps within the maximum drift, that a controller reads its own clock correctly and is woken when it asks, that messages aren't altered or misdelivered, and that each restart has a new boot number. They assume nothing about delays.

Two limits apply throughout:
- **The time is the reference's.** Errors, offsets and the schedule go by its clock, which nothing corrects. At 100 ppm it can stray 9 seconds a day from real time, which is what the trace shows.
- **A crossing is protected by the plan that the signal is running, which may not be the one that's due.** A signal that has an estimate, but is unsure of it, changes plan late, and the verdict allows that. Only a cycle that begins with no estimate at all gets the longest crossings.

**Proved,** numbered as the rules are in NOTES.md
1. Unless it crashes, a controller gives every yellow, all-red, walk and flashing don't-walk the full real time that its running plan asks, and never skips one. No clock correction changes their lengths, and no plan changes a yellow or an all-red.
2. Its stated uncertainty covers its true error. An exchange leaves the uncertainty at no more than about half the round trip.
3. Between exchanges a follower's uncertainty grows at twice the maximum drift or a little more, give or take a millisecond. A repeated reply, or one from before a restart, changes nothing that it knows.
4. It starts out of coordination, and joins exactly when its uncertainty is down to `rejoin_uncertainty`, which for a follower takes a reply. It leaves exactly when the uncertainty is over the limit or its replies contradict each other. A reply that's clearly outside its stated uncertainty is a contradiction, even with a faulty clock. Out of coordination, it corrects no green.
5. After a start, it holds all red for at least the longer street's flashing, yellow and all-red, under whichever plan it was running when it crashed.
6. A correction changes a green by no more than the allowed share, and a follower keeps polling. A coordinated signal steers by a time that's within the uncertainty limit of the reference's. From any lateness at a main green, it gets into step and stays there, as long as it stays in coordination and on one plan, and no cycle *slips* by more than half of what that plan's greens can cut.
7. It starts on `base`, and changes plan only as a main green begins. It then takes the plan that's due at its estimate less its uncertainty, or `base` if it has no estimate or no schedule.
8. It never changes to a plan before that entry's time, and never goes back to an earlier entry except by restarting.

Rule 10 is proved too. In a cycle that begins with no estimate, each walk and flashing gets the full real time that `base` or any scheduled plan asks, even if the signal joins partway through. Each is planned as the longest of those and no more, and a green grows only by what doesn't fit.

In rule 6, a cycle's slip is the padding for drift, plus the time by which its phases overrun and the distance that the estimate moves. In step means that each main green begins within the largest such slip of the engineer's offset, by the controller's estimate. Getting there takes at most 1 + 2 × cycle / (cut + stretch) cycles, rounded up, where cut and stretch are what one cycle's corrections may take and add. Every plan that's accepted has room to slip by its padding, a millisecond in each phase and three times the maximum drift.

It's also proved that a controller's arithmetic can't overflow, and that it's given the limits, schedule and timings as they were read. A walk or flashing that a plan leaves out is the intersection's own.

**Only tested**
- That a signal gets back in step when its estimate jumps by more than its plan has room for.
- The simulator: that it keeps to the proofs' assumptions, hands each controller that schedule, wakes each controller on time and makes the trouble that the scenario asks for.
- Reading the scenario: that a good one is accepted, and that each of a plan's timings ends up at the intersection that it names.
- The output and the audit itself. The waits are compared with a slow model.
- That a change of plan alone never gives a BROKEN verdict (rule 9).
- That every copy of a message has one line at its receiver (rule 11).

**Checked on every run.** An audit (src/audit.stet, src/pace.stet, src/changes.stet, src/longest_crossings.stet) gives the verdict. It takes its numbers from the scenario, and calls none of the controller's code. The tests feed it runs that break each rule, and run it on corridors with generated timings, crossings, schedules and faults.

| Rule | What the audit checks |
|-|-|
| 1, 5 | The order of the phases, and each one's real time, against the plan that the signal is running. The hold at a start goes by `base` and every scheduled plan. Real time is in whole milliseconds, so it also checks, to the nanosecond, that the clock's readings would have been enough on the fastest clock allowed |
| 10 | The same, for a cycle that begins with no estimate, against the longest walk and flashing of `base` and the scheduled plans |
| 2 | The true error, at each event and the millisecond before it. The proof covers the moments between |
| 3 | The uncertainty falls only at a fresh reply, and otherwise grows at twice the maximum drift, less a millisecond. The simulator says which replies are fresh, and not the controller |
| 4 | Joining and leaving, against both thresholds and neither early nor late, and the greens of its own cycle |
| 6 | Each green's share. After two more cycles than the proof needs, with no more slip than it allows, every main green is in step. With any slip, a green ends near the plan in true corridor time, give or take the uncertainty limit, within a bounded number of cycles |
| 7 | A change comes only as a main green begins, and each main green has the plan that's due by the stated estimate and uncertainty |
| 8 | At each change, that entry's time has come in true corridor time, and it's no earlier than any that the controller has gone by since it started |

The proofs don't cover a clock that's set to drift beyond the limit, and a lapse of a millisecond or two can hide between events. So such a run never ends with "Every rule held". At best it says that no broken rule was seen, and names the clock. With clocks within the limit, a test compares the verdict with an audit of every millisecond.

The count of cycles starts again each time a controller joins or changes plan. So the verdict doesn't judge getting into step in a short run, in a short spell of coordination or under a brief entry. The summary's *greens on time* and waits show how those went.

A year of four intersections takes 5 to 10 seconds with `--summary`, and so does a day of a thousand.
