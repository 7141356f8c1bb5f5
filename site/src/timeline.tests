import ./family { Census }
import ./samples { goldfish, sentence }
import ./tuba { earshot }

test "the counts agree with a plain search of the ledger" {
  timeline = goldfish()
  for now in [0, 1499, 1500, 60_000, 300_000, timeline.arrival().ends - 1, timeline.ends] {
    past = timeline.tellings().filter(telling => telling.ends <= now)
    expect timeline.lit_count(now) == Set.of(past.map(telling => telling.listener)).size
    expect timeline.version_count(now) == Set.of(past.map(telling => telling.story)).size
  }
}

test "the subject's window is the last to light" {
  timeline = goldfish()
  arrives = timeline.arrival().ends
  expect timeline.latest_heard(20_000, arrives - 1) is none
    and timeline.lit_count(arrives - 1) == 39_999
  expect timeline.latest_heard(20_000, arrives) == timeline.rumour.arrival
    and timeline.lit_count(arrives) == 40_000
}

test "a home that's told again has the newer version" {
  timeline = goldfish()
  arrival = timeline.arrival()
  expect timeline.latest_heard(arrival.teller, arrival.begins) == arrival.source
  expect timeline.latest_heard(arrival.teller, timeline.rumour.race_begins) is some(first)
    and first < 100
}

test "whoever tells the subject has that version in their window until they've finished" {
  timeline = Timeline(City(1), 14_501, Story {}, 0)
  arrival = timeline.arrival()
  expect timeline.latest_heard(arrival.teller, arrival.ends - 1) == arrival.source
}

test "all through any conversation, the teller's window has the version that they're passing on" {
  timeline = Timeline(City(each(1, 2)), each(0, 5690, 15_237, 22_549), Story {}, 0)
  for telling in timeline.tellings()[1..] {
    for now in [telling.begins, telling.ends - 1] {
      expect timeline.latest_heard(telling.teller, now) == telling.source
    }
  }
}

test "the acts come in order, and end with the whole chain traced" {
  timeline = goldfish()
  var acts: List<Act> = []
  for now in 0..=timeline.ends by 1000 {
    if acts.last() != timeline.act_at(now) { acts.push(timeline.act_at(now)) }
  }

  expect acts == Act.all
  expect timeline.traced_count(timeline.arrival().ends) == 0
  expect timeline.traced_count(timeline.ends) == timeline.winning_chain.size
}

test "the race's tails are its last thirty seconds of retellings" {
  timeline = goldfish()
  begins = timeline.rumour.race_begins
  expect timeline.race_tails(begins) == []

  tails = timeline.race_tails(begins + 50_000)
  expect tails.size > 30
  expect tails == timeline.tellings().filter(it => begins + 20_000 < it.ends <= begins + 50_000)
}

test "a tuba muddles those who are in earshot, and leaves the past alone" {
  (city, quiet) = (City(1), goldfish())
  tuba = Tuba { player: quiet.tellings()[20_000].listener, begins: 100_000 }
  noisy = quiet.with_tuba(tuba, city)
  expect noisy.tellings().filter(it => it.begins < 100_000)
    == quiet.tellings().filter(it => it.begins < 100_000)
  expect versions_near(tuba, noisy, city) > 3 * versions_near(tuba, quiet, city)

  too_late = Tuba { ..tuba, begins: quiet.tellings()[35_000].begins }
  expect quiet.with_tuba(too_late, city).tellings() == quiet.tellings()
}

test "a tuba that has been put away doesn't muddle the subject's own telling" {
  city = City(1)
  noisy = goldfish().with_tuba(Tuba { player: 19_997, begins: 1000 }, city)
  encore = noisy.tellings()[noisy.rumour.arrival + 1..]
  expect encore.count(it => it.story != noisy.tellings()[it.source].story) < encore.size / 10
}

// Neighbours in one block seldom mishear, and by a tuba they do one time in three.
test "in every act, neighbours are muddled just while a tuba can be seen within earshot" {
  set_time_limit(2m)
  (city, subject) = (City(1), each(777, 20_000))
  var timeline = Timeline(city, subject, Story {}, 0)
  begins = each(0, 30_000, timeline.rumour.race_begins + 60_000)
  for player in [subject - 3, 9000, 30_000] {
    timeline = timeline.with_tuba(Tuba { player, begins }, city)
  }

  var outcomes = Map<(Act, Bool), List<Bool>>()
  for telling in timeline.tellings()[1..] {
    there = city.address(telling.listener)
    if city.address(telling.teller).block != there.block { continue }

    is_noisy = timeline.tubas_out(telling.begins)
      .any(tuba => city.address(tuba.player).squared_distance_to(there) <= earshot * earshot)
    is_misheard = telling.story != timeline.tellings()[telling.source].story
    outcomes.get_or_insert((timeline.act_at(telling.begins), is_noisy), []).push(is_misheard)
  }

  for (_, is_noisy), misheard in outcomes {
    if misheard.size >= 20 {
      expect (misheard.count(it => it) > misheard.size / 8) == is_noisy
    }
  }
}

fn versions_near(tuba: Tuba, timeline: Timeline, city: City) -> Size {
  nearby = timeline.tellings()
    .filter(it => city.address(it.listener).squared_distance_to(city.address(tuba.player)) < 100)
  Set.of(nearby.map(it => it.story)).size
}

// What the page says of the rumour at each half second, up to `end`.
fn commentary(timeline: Timeline, end: Time) -> List<(Act, Size, Size, Telling?)> {
  List.filled_by(end / 500 + 1, k => {
    now = k * 500
    (
      timeline.act_at(now),
      timeline.lit_count(now),
      timeline.version_count(now),
      timeline.highlight_at(now),
    )
  })
}

// Somebody who's about to be told, and can't hear a tuba yet, so that theirs will make a
// difference.
fn next_player(timeline: Timeline, now: Time, city: City) -> Home {
  begun = timeline.tubas_as_started.filter(tuba => tuba.begins <= now)
  telling = timeline.tellings().first_where(
    it => it.begins > now + 5000
      and begun.all(
        tuba => city.address(tuba.player).squared_distance_to(city.address(it.listener)) > 100
      )
  )
  telling?.listener else panic("nobody is left")
}

test "each of several tubas leaves the past alone, even after a rewind" {
  set_time_limit(2m)
  (city, subject) = (City(1), each(777, 20_000))
  var before = Timeline(city, subject, Story {}, 0)
  for now in [60_000, 150_000, 150_000, 90_000, 20_000, 200_000, 0, 40_000] {
    since = before.with_tuba(Tuba { player: next_player(before, now, city), begins: now }, city)
    expect since.tellings() != before.tellings()
    expect since.tellings().filter(it => it.begins < now)
      == before.tellings().filter(it => it.begins < now)
    for home in 0..40_000 {
      expect since.latest_heard(home, now) == before.latest_heard(home, now)
    }

    expect commentary(since, now) == commentary(before, now)
    before = since
  }
}

// A digest of everything about a rumour but its colours.
fn digest(timeline: Timeline) -> Int {
  var sum = 0
  for it in timeline.tellings() {
    Story { who, place, deed, amount, thing } = it.story
    for n in [
      it.source,
      it.teller,
      it.listener,
      it.begins,
      it.ends,
      who,
      place,
      deed,
      amount,
      thing,
    ] {
      sum = (sum * 31 + n) % 1_000_000_007
    }
  }

  sum
}

// People share cities by their addresses, so these should only change on purpose.
test "rumours keep their conversations, words and times" {
  noisy = goldfish().with_tuba(Tuba { player: 9000, begins: 60_000 }, City(1))
  elsewhere = Timeline(City(42), 777, Story { who: 5, thing: 11 }, 3)
  expect [goldfish(), noisy, elsewhere].map(digest) == [356_376_075, 737_976_250, 500_754_469]
}

fn heard_by(home: Home, now: Time, timeline: Timeline) -> Telling? {
  timeline.tellings()[try timeline.latest_heard(home, now)]
}

test "two false stories that have wandered back toward gold stay clear of it" {
  (home, now, words) = each(
    (11_915, 58_286, "The baker on the thirteenth floor is hiding a hundred goldfish."),
    (18_936, 499_281, "The banker on the dance floor has buttered a hundred goldfinches."),
  )
  heard = heard_by(home, now, goldfish()) else panic("they have heard")
  expect sentence(heard.story, 13) == words
  expect heard.hue is not 21..=59
}

test "when the race begins, the gold windows are the 567 that have the truth" {
  timeline = goldfish()
  expect timeline.rumour.race_begins == 609_061 and timeline.arrival().ends == 883_040
  expect sentence(timeline.arrival().story, 13)
    == "The barber in the revolving door is juggling a haughty armchair."
  expect timeline.version_count(timeline.ends) == 329

  golden = List
    .filled_by(40_000, home => home)
    .filter_map(home => heard_by(home, 609_061, timeline))
    .filter(it => it.hue is 21..=59)
  expect golden.size == 567
  expect golden.all(it => it.hue == 40 and it.story == Story {})
}

test "false versions light the city in every colour from green round to red" {
  timeline = Timeline(City(each(1, 2)), each(777, 20_000), Story {}, 0)
  for from in [150, 195, 240, 285, 330] {
    homes = timeline.tellings().count(it => (it.hue - from).floor_mod(360) < 45)
    expect 1000 < homes < 20_000
  }
}

fn with_players(players: [Home], begins: Time) -> Timeline {
  var (city, timeline) = (City(1), goldfish())
  for player in players { timeline = timeline.with_tuba(Tuba { player, begins }, city) }
  timeline
}

fn told_before_race(teller: Home, timeline: Timeline) -> List<Home> {
  timeline.tellings()
    .filter(it => it.teller == teller and it.begins < timeline.rumour.race_begins)
    .map(it => it.listener)
}

test "without a tuba, homes 10494 and 34037 pass the story on" {
  timeline = goldfish()
  expect heard_by(10_494, 62_238, timeline)?.ends == 62_238
  expect told_before_race(10_494, timeline) == [10_488, 10_495]
  expect told_before_race(34_037, timeline) == [34_044, 34_038, 34_036]
}

test "a player hears the story out, and then tells nobody until the race" {
  timeline = with_players([10_494], 60_000)
  heard = heard_by(10_494, 62_238, timeline) else panic("they have heard")
  expect (heard.teller, heard.begins, heard.ends, heard.hue) == (11_098, 57_192, 62_238, 40)
  expect told_before_race(10_494, timeline) == []

  race = timeline.rumour.race_begins
  expect [59_999, 60_000, race - 1, race].map(now => timeline.tubas_out(now).size) == [0, 1, 1, 0]
}

test "a player can be a birthplace, but no other window's thread passes through them" {
  timeline = with_players([34_037], 35_473)
  branch = genealogy.branch_of(34_037, 35_474, timeline)
  expect timeline.birth_of(branch).listener == 34_037
  expect genealogy.words_of(branch, timeline)
    == "The baker on the thirteenth floor is hiding a second goldfish."

  census = Census(timeline, 35_474)
  expect [branch, genealogy.truth].map(it => (census.homes[it], census.families[it]))
    == [(1, 1), (84, 94)]
  expect told_before_race(34_037, timeline) == []
  expect timeline.lit_count(timeline.rumour.race_begins) == 39_999
}

test "the story goes round two players, one of whom mishears it" {
  timeline = with_players([10_494, 33_971], 60_000)
  heard = heard_by(33_971, 61_225, timeline) else panic("they have heard")
  expect heard.ends == 61_225
  expect sentence(heard.story, 13)
    == "The baker on the thirteenth floor is juggling a second goldfish."
  expect told_before_race(10_494, timeline) == [] and told_before_race(33_971, timeline) == []
  expect timeline.tubas_out(59_999) == []
}

test "a telling that's under way when its teller's tuba begins is finished, and is their last" {
  first = goldfish().tellings().first_where(it => it.teller == 10_494) else panic("they tell two")
  timeline = with_players([10_494], first.begins + 1)
  expect timeline.tellings().has(first) and told_before_race(10_494, timeline) == [10_488]
  expect told_before_race(10_494, with_players([10_494], first.begins)) == []
}

test "tubas all round a home, or at the witness's, only hold the story up" {
  set_time_limit(2m)
  players = each([19_999], City(1).network.ties[9000], City(1).network.ties[19_999])
  timeline = with_players(players + [30_000], 0)
  rumour.expect_tuba_rules_kept(timeline.rumour)
  race = timeline.rumour.race_begins
  expect timeline.lit_count(race) == 39_999
  expect timeline.tubas_out(race - 1).size == players.size
}

test "a tuba muddles nobody once its player has given in" {
  (city, timeline) = (City(1), with_players([19_999], 0))
  nearby = timeline.tellings().filter(
    it => city.address(it.listener).squared_distance_to(city.address(19_999)) < 100
      and city.address(it.listener).block == city.address(it.teller).block
  )
  expect nearby.size > 100
  expect nearby.count(it => it.story != timeline.tellings()[it.source].story) < nearby.size / 10
}
