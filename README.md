# Corridor signal clock sync

The traffic lights along a road, or *corridor*, can turn green in sequence only if their controllers agree on the time. But each controller has its own clock, clocks drift, and the network between them loses, delays and repeats messages. This program simulates such a corridor, so that a traffic engineer can try out timings and limits before using them on a street.

You describe the corridor and its troubles in a file. A run then tells you how much of the time each signal kept to the sequence, how wrong its clock got, and how long it took to recover from a crash, an outage or a change of plan. It also tells you whether any rule was broken, such as by a yellow or a pedestrian crossing that was cut short. The rules are listed in [NOTES.md](NOTES.md).

## The ideas behind it
- **The reference** is the one controller whose clock everybody goes by. The others, its *followers*, regularly ask it the time.
- **Corridor time** is the time on the reference's clock. A follower has only an *estimate* of it, and states an *uncertainty*, which is the most that the estimate could be wrong by. The *true error* is how wrong it really is, which only the simulator knows.
- **A cycle** gives the main street a *turn*, and then the side street. A turn is a green, a yellow and an all-red. The green begins with the walk and the flashing don't-walk of the crosswalk beside it, which together are the *crossing*.
- **Spare green** is what's left of a green after the crossing. It's the only part of a cycle that's ever cut or stretched to make up time, and such a change is a *correction*.
- **Coordination** means steering by corridor time. Each intersection has an *offset*, which is how far into each cycle its main green should begin. A coordinated signal corrects its spare greens until it's *in step* with that offset. A signal that's too unsure of the time leaves coordination and runs its *own cycle*, which is the engineer's timings with no correction.
- **A plan** is a set of timings for the whole corridor. The scenario's own timings are the plan `base`, and a *schedule* can bring in other plans at set times of day.

## Running it
This scenario, [scenarios/two-signals.json](scenarios/two-signals.json), runs two intersections for 90 seconds. Oak is the reference, and Elm's main green should begin 5 seconds after Oak's.

```json
{
  "duration": 90,
  "cycle": 60,
  "max_drift_ppm": 100,
  "uncertainty_limit": 0.2,
  "reference": "Oak",
  "intersections": [
    {
      "name": "Oak",
      "offset": 20,
      "main": { "green": 28, "walk": 7, "flashing": 14, "yellow": 4, "all_red": 2 },
      "side": { "green": 20, "walk": 7, "flashing": 9, "yellow": 4, "all_red": 2 }
    },
    {
      "name": "Elm",
      "offset": 25,
      "main": { "green": 28, "walk": 7, "flashing": 14, "yellow": 4, "all_red": 2 },
      "side": { "green": 20, "walk": 7, "flashing": 9, "yellow": 4, "all_red": 2 }
    }
  ]
}
```

These commands build the program as tmp/main, and run it with a trace of Elm.

```sh
stet build
tmp/main scenarios/two-signals.json --only Elm
```

The run prints a trace, a summary and a verdict.

```text
       time  where  mode         uncertainty  true error  event
0:00:00.000  Elm    own cycle        unknown           -  STARTS, all red
0:00:00.083  Elm    coordinated        45 ms     -4.0 ms  JOINS coordination
0:00:20.003  Elm    coordinated        32 ms     12.1 ms  main green, walk, 4.997 s early (held all red 20.003 s)
0:00:27.005  Elm    coordinated        26 ms      4.8 ms  main green, flashing don't-walk (walk took 7.002 s of 7.000 s)
0:00:41.008  Elm    coordinated        20 ms      2.3 ms  main green, don't walk (flashing don't-walk took 14.003 s of 14.000 s)
0:00:52.996  Elm    coordinated        22 ms      1.8 ms  main yellow (spare green took 11.988 s of 7.000 s)
0:00:56.998  Elm    coordinated        23 ms      1.6 ms  all red (yellow took 4.002 s of 4.000 s)
0:00:59.000  Elm    coordinated        23 ms      1.5 ms  side green, walk (all-red took 2.002 s of 2.000 s)
0:01:06.002  Elm    coordinated        25 ms      1.2 ms  side green, flashing don't-walk (walk took 7.002 s of 7.000 s)
0:01:15.004  Elm    coordinated        27 ms      0.8 ms  side green, don't walk (flashing don't-walk took 9.002 s of 9.000 s)
0:01:18.996  Elm    coordinated        27 ms      0.7 ms  side yellow (spare green took 3.992 s of 4.000 s)
0:01:22.998  Elm    coordinated        18 ms      0.5 ms  all red (yellow took 4.002 s of 4.000 s)
0:01:24.999  Elm    coordinated        19 ms      1.4 ms  main green, walk, 0.002 s late (all-red took 2.001 s of 2.000 s)

where  crashes  left  coordinated  worst uncertainty  worst error  greens on time
Oak          0     0       100.0%               1 ms       0.9 ms          2 of 2
Elm          0     0        99.9%              47 ms      12.5 ms          1 of 2

Every rule held.
```

**The trace** has a line for each event, in real time. Elm joins coordination after its first exchange with Oak. Its first main green is 5 seconds early, so it stretches that spare green from 7 seconds to 12, and its next main green is on time. Yellows and crossings run a few milliseconds long, because they're *padded* in case the clock is fast.

**The summary** has a row for each intersection. *Left* counts the times that it left coordination other than by crashing. The worst uncertainty and error are the worst that were seen while it was in coordination. A main green is *on time* if it starts within a second of its place in the plan that the signal is running, and that plan is truly due.

**The verdict** has a BROKEN line for each rule that an intersection broke, and names any clock that was set to drift beyond the limit. If there's neither, it says "Every rule held".

The program exits with 0 if it saw no rule broken, 1 if it saw one, 2 if the input is refused and 101 if the output couldn't be written.

### Options and more examples
| Option | What it does |
|-|-|
| `--only NAME` | Traces just this intersection. Give it once for each that you want, and their lines keep the full trace's order. An unknown name is refused. |
| `--messages` | Adds the exchanges with the reference to the trace. |
| `--summary` | Leaves out the trace. |
| `--seed N` | Uses this seed in place of the file's, for another run of the same scenario. |

With `--messages`, a copy of a message that reaches a controller in an outage or a crash has a line there, such as `misses a request from Elm (cut off)` or `misses a reply (down)`. A controller that's both down and cut off is shown as `(down)`.

    tmp/main scenarios/bad-day.json              # an hour of loss, an outage and crashes
    tmp/main scenarios/bad-clock.json --summary  # a clock beyond the limit breaks rules
    tmp/main scenarios/weekday.json --summary    # a day of rush-hour and night plans

A year of four intersections takes 5 to 10 seconds with `--summary`, and so does a day of a thousand.

### What a schedule adds
With a schedule, each change adds a line such as `BEGINS plan AM` to the trace. A second table shows what each entry in the schedule costs, over every signal and every day. In the example weekday, Elm is cut off as the evening rush begins:

    from    plan  longest wait  where  missed
    06:30     AM     330.016 s   Pine       0
    09:00   base     251.025 s   Pine       0
    15:30     PM    1895.013 s    Elm       0
    19:00   base     382.028 s    Elm       0
    22:00  Night     135.437 s   Pine       0

A *wait* runs, in corridor time, from an entry's time to a signal's next green on time. Failing that, it ends at the next entry's time, which counts as one *miss*, or at the end of the run, which doesn't. A tie names the first intersection in the scenario. An entry whose time never came shows `-`, `-` and 0.

## The scenario file
A scenario is JSON, and its times are in seconds, to the millisecond. [scenarios/bad-day.json](scenarios/bad-day.json) shows the kinds of trouble. In this table, a field that follows a dot goes inside the nearest field above it that has fewer dots.

| Field | Meaning | Default |
|-|-|-|
| `duration` | How long to simulate, up to 366 days | |
| `seed` | The same seed gives the same run | 1 |
| `cycle` | The common cycle. Each intersection's greens, yellows and all-reds add up to it | |
| `max_drift_ppm` | The most that any clock gains or loses, in parts per million. It's a whole number up to 100,000, but no timings are accepted from about 62,500, as explained below | |
| `uncertainty_limit` | A controller leaves coordination above this | |
| `rejoin_uncertainty` | It joins at or below this | 80% of the limit |
| `poll_interval` | How often it asks the reference the time | 10 |
| `max_correction_percent` | How much of a green one correction may add or take, a whole number from 1 to 50 | 20 |
| `reference` | The name of the intersection whose clock is corridor time | |
| `network` | The link between each controller and the reference | see below |
| `random_crashes` | `{"mean_uptime", "lasts"}`, for every controller | none |
| `intersections` | A list of the following | |
| . `name`, `offset` | Main's green starts `offset` into each cycle of corridor time | |
| . `main`, `side` | `{"green", "walk", "flashing", "yellow", "all_red"}`, each up to an hour. Walk and flashing are part of the green | |
| . `drift_ppm` | Fixes this clock's rate, even beyond `max_drift_ppm`. It's a whole number from -100,000 to 100,000, and a negative one is a slow clock | wanders within the maximum |
| . `network` | Replaces the whole of `network` for this link. The reference has no link, so one there is refused unless it's `null`. Cut it off with `outages` | |
| . `crashes`, `outages` | Lists of `{"at", "lasts"}`. An outage cuts it off from the network | none |
| `plans` | Other timings, as in [scenarios/weekday.json](scenarios/weekday.json). The scenario's own are the plan `base` | none |
| . `name`, `cycle` | Every plan's cycles count from corridor time 0, which is midnight | |
| . `intersections` | `{"name", "offset", "main": {"green"}, "side": {"green"}}` for each intersection, in any order. Each keeps its own yellow and all-red | |
| . . `walk`, `flashing` | Beside `green` in `main` or `side`, as in `{"green": 32, "walk": 12, "flashing": 13}`. Each may be longer or shorter than the intersection's own, and is still part of the green. A `null` counts as left out | the intersection's own |
| `schedule` | A list of `{"from": "HH:MM", "plan"}`, each later than the last. It repeats daily, and the last entry covers the hours before the first | `base` all day |

A `network` has delays `to_reference` and `from_reference` (each `{"min", "max"}`, by default 0.01 to 0.05), and `loss_percent`, `repeat_percent` and `straggler_percent` (by default 0). A straggler is delayed by up to `straggler_delay` (60) more.

Timings are refused if a walk and flashing don't fit in their green. They're also refused if corrections couldn't cut enough spare green to win back what padding and drift lose in each cycle, with a margin, since the signal has to gain on its plan to get in step. A higher `max_drift_ppm` needs more to cut. From about 62,500 it needs over half of the cycle, which is more than corrections may ever take, so no timings are accepted. Every plan, scheduled or not, is refused for whatever the scenario's own timings would be.

## How a controller works
- **It estimates the time** (src/estimate.stet). The reference stamps its reply somewhere within the round trip, which bounds corridor time from both sides however the delay is split. A controller keeps the tightest bound on each side and uses the middle. The bounds spread as fast as two clocks can drift apart.
- **It corrects its greens** (src/plan.stet, src/signal.stet). Every interval is timed on a clock that's never adjusted. A correction either cuts or stretches spare green, whichever gets in step in fewer cycles. The other intervals are padded for drift.
- **It leaves and rejoins coordination** (src/controller.stet). It runs its own cycle once its uncertainty is above the limit, and after a restart. It rejoins when an exchange brings its uncertainty down to `rejoin_uncertainty`.
- **It changes plan** (src/schedule.stet, src/controller.stet). As each main green begins, it takes the plan that's due at its estimate less its uncertainty, so it's never early and may skip a brief entry. With no estimate it takes `base`. The usual corrections then bring it into step.
- **It gives the longest crossings when it has no estimate** (src/settings.stet). Any plan may be due then. So a cycle that begins with no estimate is on `base`, but each street gets the longest walk, and separately the longest flashing, that `base` or any scheduled plan gives it. The extra comes out of that street's spare green, and the green grows only by what doesn't fit. The trace shows these as the planned lengths, with no `BEGINS` line, and lateness goes by `base`.
- **It holds all red at every start** (src/settings.stet). It can't tell which plan it crashed under, so it goes by the longest crossings. The hold lasts for one street's flashing, yellow and all-red, on whichever street those take longer.

## What's proved, what's tested and what the verdict checks
The rules here have the numbers that they have in [NOTES.md](NOTES.md). Two limits apply throughout:
- **The time is the reference's.** Errors, offsets and the schedule go by its clock, which nothing corrects. At 100 ppm it can stray 9 seconds a day from the real time that the trace shows.
- **A crossing is protected by the plan that the signal is running, which may not be the one that's due.** A signal that has an estimate, but is unsure of it, changes plan late, and the verdict allows that. Only a cycle that begins with no estimate at all gets the longest crossings.

### What's proved
The proofs are about one controller and its exchanges with the reference. They assume that every clock keeps within the maximum drift, that a controller reads its own clock correctly and is woken when it asks, that messages aren't altered or misdelivered, and that a controller numbers each of its starts differently. They assume nothing about delays.

| Rule | What's proved of a controller |
|-|-|
| 1 | Unless it crashes, a controller gives every yellow, all-red, walk and flashing don't-walk the full real time that its running plan asks, and never skips one. No clock correction changes their lengths, and no plan changes a yellow or an all-red. |
| 2 | Its stated uncertainty covers its true error. An exchange leaves the uncertainty at no more than about half the round trip. |
| 3 | Between exchanges a follower's uncertainty grows at twice the maximum drift or a little more, give or take a millisecond. A repeated reply, or one from before a restart, changes nothing that it knows. |
| 4 | It starts out of coordination, and joins exactly when its uncertainty is down to `rejoin_uncertainty`, which for a follower takes a reply. It leaves exactly when the uncertainty is over the limit or its replies contradict each other. A reply that's clearly outside its stated uncertainty is a contradiction, even with a faulty clock. Out of coordination, it corrects no green. |
| 5 | After a start, it holds all red for at least the longer street's flashing, yellow and all-red, under whichever plan it was running when it crashed. |
| 6 | A correction changes a green by no more than the allowed share, and a follower keeps polling. A coordinated signal steers by a time that's within the uncertainty limit of the reference's. From any lateness at a main green, it gets into step and stays there, as long as it stays in coordination and on one plan, and no cycle slips by more than half of what that plan's greens can cut, as explained below. |
| 7 | It starts on `base`, and changes plan only as a main green begins. It then takes the plan that's due at its estimate less its uncertainty, or `base` if it has no estimate or no schedule. |
| 8 | It never changes to a plan before that entry's time, and never goes back to an earlier entry except by restarting. |
| 10 | In a cycle that begins with no estimate, each walk and flashing gets the full real time that `base` or any scheduled plan asks, unless a crash cuts it, even if the signal joins partway through. Each is planned as the longest of those and no more, and a green grows only by what doesn't fit. |

It's also proved that a controller's arithmetic can't overflow, that it's given the limits, schedule and timings as they were read, and that a walk or flashing that a plan leaves out is the intersection's own.

**Getting in step (rule 6).** Even a signal that's in step is pushed a little off its offset in every cycle, for three reasons. Its yellows, all-reds and crossings are padded. A phase may end a little after it was due to. And a reply may move its estimate of the time. The sum of these over one cycle is that cycle's *slip*, and corrections have to win it back.

The proof applies as long as no cycle slips by more than half of what one cycle's corrections may cut. In step then means that each main green begins within the largest such slip of its offset, by the controller's estimate. Getting there takes at most 1 + 2 × cycle / (cut + stretch) cycles, rounded up, where *cut* and *stretch* are the most that one cycle's corrections may take and add.

For example, Elm above may change each green by 20%. That's 5.6 seconds of main's and 4 of side's, and both have that much to spare, so cut and stretch are each 9.6 seconds. If no cycle slips by more than 4.8 seconds, Elm is in step within 8 cycles, however far out it began.

It's proved that every plan that's accepted can bear a slip made up of its padding, a millisecond's overrun in each phase, and an estimate that moves at three times the maximum drift. An estimate can jump by more than that, and the proof doesn't cover a jump that's more than the plan can bear.

### What's only tested
- A signal gets back in step when its estimate jumps by more than its plan can bear.
- The simulator keeps to the proofs' assumptions, hands each controller the scenario's schedule, wakes each controller on time and makes the trouble that the scenario asks for.
- A good scenario is accepted, and each of a plan's timings ends up at the intersection that it names.
- The output is right, and so is the audit that gives the verdict. The waits are compared with a slow model.
- A change of plan alone never gives a BROKEN verdict (rule 9).
- Every copy of a message has one line at its receiver (rule 11).

### What the verdict checks
An audit watches every run and gives the verdict. It's in src/audit.stet, with src/pace.stet, src/changes.stet, src/running_plans.stet and src/longest_crossings.stet. It takes its numbers from the scenario, and calls none of the controller's code. The tests feed it runs that break each rule, and run it on corridors with generated timings, crossings, schedules and faults.

| Rule | What the audit checks |
|-|-|
| 1, 5 | It checks the order of the phases, and each one's real time, against the plan that the signal is running. The hold at a start goes by `base` and every scheduled plan. Real time is in whole milliseconds, so it also checks, to the nanosecond, that the clock's readings would have been enough on the fastest clock allowed. |
| 2 | It checks the true error at each event and in the millisecond before it. The proof covers the moments between. |
| 3 | The uncertainty may fall only at a fresh reply, and otherwise has to grow at twice the maximum drift, less a millisecond. The simulator says which replies are fresh, and not the controller. |
| 4 | It checks joining and leaving against both thresholds, so that neither is early or late. It also checks the greens of a signal's own cycle. |
| 6 | No green may change by more than its share. If the slips are within what the proof allows, every main green has to be in step after two more cycles than the proof needs. With any slip, a green has to end near its planned place in true corridor time, give or take the uncertainty limit, within a bounded number of cycles. |
| 7 | A plan may change only as a main green begins, and each main green has to have the plan that's due by the stated estimate and uncertainty. |
| 8 | At each change of plan, that entry's time has to have come in true corridor time. The entry may be no earlier than any that the controller has gone by since it started. |
| 10 | In a cycle that begins with no estimate, it makes the checks of rule 1 against the longest walk and flashing of `base` and the scheduled plans. |

The proofs don't cover a clock that's set to drift beyond the limit, and a lapse of a millisecond or two can hide between events. So such a run never ends with "Every rule held". At best it says that no broken rule was seen, and names the clock. With clocks within the limit, a test compares the verdict with an audit of every millisecond.

The audit's count of cycles for rule 6 starts again each time a controller joins or changes plan. So the verdict doesn't judge getting into step in a short run, in a short spell of coordination or under a brief entry. The summary's greens on time and its waits show how those went.
