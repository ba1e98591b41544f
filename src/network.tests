import ./scenario { Delay }

// Returns what becomes of 10,000 requests.
fn send_many(link: Link) -> List<List<Int>> {
  var rng = random.new(7), fates = List<List<Int>>()
  for _ in 0..10_000 { fates.push(draw_delays(link, :to_reference, edit rng)) }
  fates
}

test "each direction has its own delay" {
  link = Link {
    to_reference: Delay { min: 0.2, max: 0.2 },
    from_reference: Delay { min: 0.003, max: 0.003 },
  }

  var rng = random.new(1)
  expect draw_delays(link, :to_reference, edit rng) == [200]
  expect draw_delays(link, :from_reference, edit rng) == [3]
}

test "0% is never, and 100% is always" {
  expect send_many(Link {}).all(delays => delays is [delay] and 10 <= delay <= 50)
  expect send_many(Link { loss_percent: 100 }).all(delays => delays.is_empty())
  expect send_many(Link { repeat_percent: 100 }).all(delays => delays.size == 2)
}

test "messages are lost, repeated and held up about as often as asked" {
  fates = send_many(Link { loss_percent: 20, repeat_percent: 25, straggler_percent: 10 })
  expect 1_850 < fates.count(delays => delays.is_empty()) < 2_150
  expect 1_850 < fates.count(delays => delays.size == 2) < 2_150
  expect 880 < fates.sum(delays => delays.count(delay => delay > 50)) < 1_120
}

test "an outage includes its start and not its end" {
  outages = Outages.new([Window { at: 50, lasts: 1 }, Window { at: 2, lasts: 3 }])
  expect [1_999, 2_000, 4_999, 5_000, 50_500].map(at => outages.cover(at))
    == [false, true, true, false, true]
}
