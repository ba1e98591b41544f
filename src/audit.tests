// These feed the audit runs that no real controller would make, to show that it objects to each.
import ./controller { Receipt }
import ./records { at_elm }
import ./running_plans { RunningPlans }
import ./samples { crossing_file, sample_file, scheduled_file }
import ./simulation { Event, Freshness }
import ./validation

const fresh_reply: Event = :hears(:used, :fresh)

fn enters(interval: Interval) -> Event { :enters(:serving(:main, interval)) }

// Puts these on a clock that runs 1% fast, so that a phase always has enough ticks, and only its
// real time is in question.
fn on_fast_clock(run: [Record]) -> List<Record> {
  run.map(record => Record { ..record, reading: record.at + record.at / 100 })
}

// Returns the rules that Elm breaks, if it starts at time 0 and then does this.
fn broken_as_read(records: [Record], file: Str = sample_file) -> List<Rule> {
  corridor = validation.parse(file)
  var audit = Audit.new(corridor), plans = RunningPlans.new(corridor)
  start = Record { ..at_elm(0, :starts), reading: 0 }
  for record in [start] + records { audit.check(record, plans.follow(record)) }
  audit.violations().map(violation => violation.rule)
}

fn broken_by(records: [Record], file: Str = sample_file) -> List<Rule> {
  broken_as_read(on_fast_clock(records), file)
}

// Elm runs its own cycle exactly as far as its spare green, at 34 s, and then does this.
fn after_crossing(records: [Record]) -> List<Record> {
  opening: List<Record> = [
    at_elm(17_000, enters(:walk)),
    at_elm(24_000, enters(:flashing)),
    at_elm(34_000, enters(:spare_green)),
  ]
  opening + records
}

fn broken_after_crossing(records: [Record]) -> List<Rule> { broken_by(after_crossing(records)) }

test "a protected interval may not be a millisecond short" {
  expect broken_by([at_elm(16_999, enters(:walk))]) == [:restart_hold]
  expect broken_by([at_elm(17_000, enters(:walk)), at_elm(23_999, enters(:flashing))])
    == [:protected_time]

  yellow = at_elm(47_000, enters(:yellow))
  expect broken_after_crossing([yellow, at_elm(51_000, enters(:all_red))]) == []
  expect broken_after_crossing([yellow, at_elm(50_999, enters(:all_red))]) == [:protected_time]
}

test "a protected interval may not risk being short by less than a millisecond" {
  // At 100 ppm, 17 s takes 17,001.7 ms of the fastest clock, and 4 s takes 4,000.4 ms.
  walk = at_elm(17_000, enters(:walk))
  expect broken_as_read([Record { ..walk, reading: 17_003 }]) == []
  expect broken_as_read([Record { ..walk, reading: 17_002 }]) == [:enough_padding]

  // The yellow begins as the clock reads 47,470.
  to_yellow = on_fast_clock(after_crossing([at_elm(47_000, enters(:yellow))]))
  red = at_elm(51_001, enters(:all_red))
  expect broken_as_read(to_yellow + [Record { ..red, reading: 47_470 + 4_002 }]) == []
  expect broken_as_read(to_yellow + [Record { ..red, reading: 47_470 + 4_001 }])
    == [:enough_padding]
}

test "the hold at a start has to allow for a plan's longer flashing, if that plan is scheduled" {
  expect broken_by([at_elm(21_000, enters(:walk))], crossing_file) == []
  expect broken_by([at_elm(20_999, enters(:walk))], crossing_file) == [:restart_hold]

  unscheduled = crossing_file.replace(`"plan": "AM"`, `"plan": "base"`)
  expect broken_by([at_elm(17_000, enters(:walk))], unscheduled) == []
  expect broken_by([at_elm(21_000, enters(:walk))], unscheduled) == [:bounded_phase]
}

// Elm's first cycle as far as main's yellow, with no estimate. AM's main walk is 9 s, not 7 s, and
// its flashing is 11 s, not 10 s, which leave base's green 10 s to spare.
fn broken_by_lengths(walk: Int, flashing: Int, spare: Int, scheduled: Str = "AM") -> List<Rule> {
  file = scheduled_file
    .replace(`"green": 46`, `"green": 46, "walk": 9, "flashing": 11`)
    .replace(`"plan": "AM"`, `"plan": "` + scheduled + `"`)
  records = [
    at_elm(17_000, enters(:walk)),
    at_elm(17_000 + walk, enters(:flashing)),
    at_elm(17_000 + walk + flashing, enters(:spare_green)),
    at_elm(17_000 + walk + flashing + spare, enters(:yellow)),
  ]
  broken_by(records, file)
}

test "with no estimate, a crossing may not be a millisecond shorter than a scheduled plan's" {
  expect broken_by_lengths(9_000, 11_000, 10_000) == []
  expect broken_by_lengths(8_999, 11_000, 10_000) == [:protected_time]
  expect broken_by_lengths(9_000, 10_999, 10_000) == [:protected_time]
  expect broken_by_lengths(9_000, 11_000, 13_000) == [:own_cycle]
  expect broken_by_lengths(7_000, 10_000, 13_000, scheduled: "base") == []
}

test "joining partway through a cycle doesn't excuse a shorter crossing" {
  file = scheduled_file.replace(`"green": 46`, `"green": 46, "walk": 9`)
  opening: List<Record> = [
    at_elm(17_000, enters(:walk)),
    at_elm(18_000, fresh_reply, :coordinated(20)),
  ]
  expect broken_by(opening + [at_elm(26_000, enters(:flashing), :coordinated(22))], file) == []
  expect broken_by(opening + [at_elm(25_999, enters(:flashing), :coordinated(22))], file)
    == [:protected_time]
}

test "a phase may not be skipped, or go on and on" {
  expect broken_after_crossing([at_elm(47_000, enters(:all_red))]) == [:phase_order]
  expect broken_by([at_elm(17_100, :observed)]) == [:bounded_phase]
}

test "a green may change only in coordination, and only by its share" {
  expect broken_after_crossing([at_elm(each(46_900, 47_100), enters(:yellow))]) == [:own_cycle]

  reply = at_elm(35_000, fresh_reply, :coordinated(20))
  expect broken_after_crossing([
    reply,
    at_elm(each(41_000, 53_000), enters(:yellow), :coordinated(24)),
  ]) == []
  expect broken_after_crossing([
    reply,
    at_elm(each(40_900, 53_100), enters(:yellow), :coordinated(24)),
  ]) == [:bounded_phase]
}

test "the error may not be a nanosecond more than the uncertainty" {
  sign = each(-1, 1)
  expect broken_by([at_elm(40, fresh_reply, :coordinated(20), error_ns: sign * 20_000_000)]) == []
  expect broken_by([at_elm(40, fresh_reply, :coordinated(20), error_ns: sign * 20_000_001)])
    == [:covered_error]
}

test "the uncertainty may neither fall nor stand still without an exchange" {
  reply = at_elm(40, fresh_reply, :coordinated(20))
  expect broken_by([reply, at_elm(50, :hears(:nothing_new, :heard_before), :coordinated(19))])
    == [:growing_uncertainty]
  expect broken_after_crossing([reply, at_elm(40_000, :observed, :coordinated(20))])
    == [:growing_uncertainty]
}

test "the uncertainty has to grow as fast as two clocks can part" {
  // In 40 s, clocks that are each 100 ppm out can part by 8 ms.
  reply = at_elm(40, fresh_reply, :coordinated(20))
  expect broken_after_crossing([reply, at_elm(40_040, :observed, :coordinated(27))]) == []
  expect broken_after_crossing([reply, at_elm(40_040, :observed, :coordinated(26))])
    == [:growing_uncertainty]
}

test "an old reply may not bring the uncertainty down, whatever the controller says of it" {
  grown = [at_elm(40, fresh_reply, :coordinated(20)), at_elm(9_000, :observed, :coordinated(30))]
  receipt = each(Receipt.all)
  old_reply: Event = :hears(receipt, each(Freshness.heard_before, :asked_before_restart))
  expect broken_by(grown + [at_elm(9_001, :hears(receipt, :fresh), :coordinated(20))]) == []
  expect broken_by(grown + [at_elm(9_001, old_reply, :coordinated(30))]) == []
  expect broken_by(grown + [at_elm(9_001, old_reply, :coordinated(29))]) == [:growing_uncertainty]
}

test "coordination takes an exchange since the restart, and an uncertainty within the limit" {
  expect broken_by([
    at_elm(40, fresh_reply, :coordinated(20)),
    at_elm(50, :observed, :coordinated(100)),
  ]) == []
  expect broken_by([
    at_elm(40, fresh_reply, :coordinated(20)),
    at_elm(50, :observed, :coordinated(101)),
  ]) == [:justified_mode]

  restart = [
    at_elm(40, fresh_reply, :coordinated(20)),
    at_elm(50, :crashes),
    at_elm(60, :starts),
    at_elm(60, :joins, :coordinated(20)),
  ]
  expect broken_by(restart) == [:justified_mode]
  expect broken_by([at_elm(40, :hears(:used, :asked_before_restart), :coordinated(20))])
    == [:justified_mode]
}

test "a controller joins at the rejoin threshold, neither sooner nor later" {
  expect broken_by([at_elm(40, fresh_reply, :coordinated(80))]) == []
  expect broken_by([at_elm(40, fresh_reply, :coordinated(81))]) == [:justified_mode]
  expect broken_by([at_elm(40, fresh_reply, :own_cycle(81))]) == []
  expect broken_by([at_elm(40, fresh_reply, :own_cycle(80))]) == [:prompt_joining]
}

test "a controller may not leave within the limit, or make nothing of a fresh reply" {
  expect broken_by([
    at_elm(40, fresh_reply, :coordinated(20)),
    at_elm(50, :leaves, :own_cycle(101)),
  ]) == []
  expect broken_by([
    at_elm(40, fresh_reply, :coordinated(20)),
    at_elm(50, :leaves, :own_cycle(100)),
  ]) == [:prompt_joining]
  expect broken_by([at_elm(40, fresh_reply, :coordinated(20)), at_elm(50, :leaves)])
    == [:prompt_joining]
  expect broken_by([at_elm(40, :hears(each(Receipt.all), :fresh))]) == [:prompt_joining]
}
