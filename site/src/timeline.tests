fn sample() -> Timeline { Timeline(City(1), 20_000, Story {}, 0) }

test "the counts agree with a plain search of the ledger" {
  timeline = sample()
  for now in [0, 1499, 1500, 60_000, 300_000, timeline.arrival().ends - 1, timeline.ends] {
    past = timeline.tellings().filter(telling => telling.ends <= now)
    expect timeline.lit_count(now) == Set.of(past.map(telling => telling.listener)).size
    expect timeline.version_count(now) == Set.of(past.map(telling => telling.story)).size
  }
}

test "the subject's window is the last to light" {
  timeline = sample()
  arrives = timeline.arrival().ends
  expect timeline.latest_heard(20_000, arrives - 1) is none
    and timeline.lit_count(arrives - 1) == 39_999
  expect timeline.latest_heard(20_000, arrives) == timeline.rumour.arrival
    and timeline.lit_count(arrives) == 40_000
}

test "a home that's told again has the newer version" {
  timeline = sample()
  arrival = timeline.arrival()
  expect timeline.latest_heard(arrival.teller, arrival.begins) == arrival.source
  expect timeline.latest_heard(arrival.teller, timeline.rumour.race_begins) is some(first)
    and first < 100
}

test "the acts come in order, and end with the whole chain traced" {
  timeline = sample()
  var acts: List<Act> = []
  for now in 0..=timeline.ends by 1000 {
    if acts.last() != timeline.act_at(now) { acts.push(timeline.act_at(now)) }
  }

  expect acts == Act.all
  expect timeline.traced_count(timeline.arrival().ends) == 0
  expect timeline.traced_count(timeline.ends) == timeline.winning_chain.size
}

test "the race's tails are its last thirty seconds of retellings" {
  timeline = sample()
  begins = timeline.rumour.race_begins
  expect timeline.race_tails(begins) == []

  tails = timeline.race_tails(begins + 50_000)
  expect tails.size > 30
  expect tails == timeline.tellings().filter(it => begins + 20_000 < it.ends <= begins + 50_000)
}

test "a tuba muddles those who are in earshot, and leaves the past alone" {
  (city, quiet) = (City(1), sample())
  tuba = Tuba { at: city.address(quiet.tellings()[20_000].listener), begins: 100_000 }
  noisy = Timeline(city, 20_000, Story {}, 0, tubas: [tuba])
  expect noisy.tellings().filter(it => it.begins < 100_000)
    == quiet.tellings().filter(it => it.begins < 100_000)
  expect versions_near(tuba, noisy, city) > 3 * versions_near(tuba, quiet, city)

  too_late = Tuba { ..tuba, begins: quiet.tellings()[35_000].begins }
  expect Timeline(city, 20_000, Story {}, 0, tubas: [too_late]).tellings() == quiet.tellings()
}

fn versions_near(tuba: Tuba, timeline: Timeline, city: City) -> Size {
  nearby =
    timeline.tellings().filter(it => city.address(it.listener).squared_distance_to(tuba.at) < 100)
  Set.of(nearby.map(it => it.story)).size
}
