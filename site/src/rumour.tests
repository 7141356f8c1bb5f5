import ./ledger { Telling }
import ./network { terrace }

fn rumour_in(city: City, subject: Home, secret: Story) -> Rumour {
  var luck = Luck(city.plan.addresses, subject)
  Rumour.about(subject, secret, city.network, [], edit luck) else panic("no rumour began")
}

// The rumour about the first of a few homes in a row.
fn rumour_in_terrace(length: u16) -> Rumour? {
  addresses = List.filled_by(length, k => Address { column: u16(k), row: 0, block: 0 })
  var luck = Luck(addresses, 1)
  Rumour.about(0, Story {}, terrace(length), [], edit luck)
}

test "the subject is the last of forty thousand to hear, hears nothing true, and passes it on" {
  (subject, secret) = (each(0, 777, 20_000, 39_999), Story { who: 5, deed: 23, thing: 11 })
  rumour = rumour_in(City(each(1, 2, 3)), subject, secret)
  tellings = rumour.ledger.tellings
  arrival = tellings[rumour.arrival]

  expect tellings.filter(telling => telling.listener == subject) == [arrival]
  expect Detail.all.all(detail => arrival.story.word(detail) != secret.word(detail))
  expect Set.of(
    tellings.filter(telling => telling.ends < arrival.ends).map(telling => telling.listener)
  ).size == 39_999
  expect tellings.any(telling => telling.source == rumour.arrival)
}

test "everybody hears about the tenant on whom the west end of city 9083 once hung" {
  tellings = rumour_in(City(9083), 75, Story {}).ledger.tellings
  expect Set.of(tellings.map(telling => telling.listener)).size == 40_000
}

test "next door notices, even if the subject also has a pipe that goes 49 rows down" {
  (city, subject) = (City(1), 26_283)
  expect city.address(subject).row - city.address(city.network.ties[subject][0]).row == 49

  witness = city.address(rumour_in(city, subject, Story {}).ledger.tellings[0].listener)
  expect witness == Address { ..city.address(subject), column: city.address(subject).column + 1 }
}

// In the last of these cities, the last home to be built has no window next to its own.
test "whoever the subject is, the witness is next door, or failing that is in the close-up" {
  city = City(each(0, 1, 2, 3, 9083, 2_997_507_522))
  for subject, here in city.plan.addresses {
    witness = choose_witness(subject, city.network, city.plan.addresses) else panic("no witness")
    next_doors = [-1, 1].filter_map(side => city.home_at(Int(here.column) + side, here.row))
    expect next_doors.is_empty() or next_doors.has(witness)

    there = city.address(witness)
    expect (Int(here.column) - there.column).abs() <= 3 and (Int(here.row) - there.row).abs() <= 3
  }
}

test "a rumour has many versions, and its winning chain is long" {
  rumour = rumour_in(City(1), each(5000, 20_000), Story {})
  expect Set.of(rumour.ledger.tellings.map(telling => telling.story)).size > 100
  expect rumour.ledger.chain_to(rumour.arrival).size > 100
}

test "any window of a city can be the subject" {
  ties = City(u32(each(0..12))).network.ties
  for subject, neighbours in ties {
    expect neighbours.any(neighbour => ties[neighbour].any(other => other != subject))
  }
}

test "in a town of three, two neighbours wear the truth away between them" {
  rumour = rumour_in_terrace(3) else panic("no rumour began")
  chain = rumour.ledger.chain_to(rumour.arrival)
  expect chain.map(telling => telling.listener) == [1, 2, 1, 2, 1, 2, 1, 0]
  expect chain.last()?.story == Story { who: 3, place: 3, deed: 3, amount: 3, thing: 3 }
}

test "in a town of two there's nobody to gossip with" { expect rumour_in_terrace(2) is none }

// A ring of thirty homes, in blocks of two. It's small enough that a tuba can decide whether the
// truth wears away by itself.
fn rumour_in_village(seed: Int, tubas: [Tuba], shortcuts: [(Villager, Villager)] = []) -> Rumour {
  var network = terrace(30)
  network.tie(0, 29)
  for (one, other) in shortcuts {
    if one != other { network.tie(one, other) }
  }

  addresses = List.filled_by(30, k => Address { column: u16(k), row: 0, block: u16(k / 2) })
  var luck = Luck(addresses, seed)
  Rumour.about(0, Story {}, network, tubas, edit luck) else panic("no rumour began")
}

type Villager = u16 where it < 30
type Second = Int where 0 <= it < 200

// Starts the tubas one after another. One that begins before the last stands for a rewind.
fn expect_past_kept(seed: Int, practices: [(Villager, Second)]) {
  var tubas = List<Tuba>(), before = rumour_in_village(seed, []).ledger.tellings
  for (player, second) in practices {
    begins = second * 1000
    tubas.push(Tuba { player, begins })
    since = rumour_in_village(seed, tubas).ledger.tellings
    expect since.filter(it => it.begins < begins) == before.filter(it => it.begins < begins)
    before = since
  }
}

test "any tubas, in any order, leave the past alone" (
  seed: Int,
  practices: List<(Villager, Second)>,
) {
  expect_past_kept(seed, practices)
}

test "a tuba that wears the truth away doesn't undo two neighbours' talking it over" {
  expect_past_kept(each(0..20), [(15, 8)])
}

// Whose tubas are out.
fn players_at(now: Int, rumour: Rumour) -> List<Home> {
  rumour.tubas_as_put_away.filter(tuba => tuba.begins <= now < tuba.ends).map(tuba => tuba.player)
}

// Checks the README's rules for tubas against the ledger, without knowing how it was worked out.
pub fn expect_tuba_rules_kept(rumour: Rumour) {
  (tellings, ties) = (rumour.ledger.tellings, rumour.ledger.network.ties)
  var lit_at = List.filled(ties.size, Int.max_value())
  for telling in tellings {
    lit_at[telling.listener] = min(lit_at[telling.listener], telling.ends)
  }

  for telling in tellings[1..] {
    expect not players_at(telling.begins, rumour).has(telling.teller)
  }

  lit_at[rumour.ledger.subject] = 0
  all_lit_at = lit_at.max() else panic("somebody lives here")
  expect all_lit_at <= rumour.race_begins

  for tuba in rumour.tubas_as_put_away {
    expect tuba.ends <= all_lit_at
    if tuba.ends == all_lit_at { continue }

    // It was put away early. So the town had fallen silent, only players had anybody left to tell,
    // and this one then told somebody.
    silent_from = tuba.ends - 5000
    expect tellings.filter(it => it.begins < tuba.ends).map(it => it.ends).max() == silent_from
    for home, neighbours in ties {
      if home != rumour.ledger.subject
          and lit_at[home] <= silent_from
          and neighbours.any(other => lit_at[other] > silent_from) {
        expect players_at(silent_from, rumour).has(home)
      }
    }

    expect tellings.filter(it => it.begins == tuba.ends).map(it => it.teller) == [tuba.player]
  }
}

type Nudge = Int where -1 <= it <= 1

// Each tuba begins within a millisecond of when some conversation does, where slips are likeliest.
test "wherever and whenever tubas begin, their players keep quiet and everybody hears" (
  seed: Int,
  shortcuts: List<(Villager, Villager)>,
  practices: List<(Villager, u8, Nudge)>,
) {
  var tubas = List<Tuba>(), before = rumour_in_village(seed, [], shortcuts: shortcuts)
  for (player, position, nudge) in practices {
    tellings = before.ledger.tellings
    begins = max(tellings[position % tellings.size].begins + nudge, 0)
    tubas.push(Tuba { player, begins })
    since = rumour_in_village(seed, tubas, shortcuts: shortcuts)
    expect_tuba_rules_kept(since)

    expect since.ledger.tellings.filter(it => it.begins < begins)
      == tellings.filter(it => it.begins < begins)
    for now in (before.tubas_as_put_away + since.tubas_as_put_away).flat_map(it => [
      it.ends - 1,
      it.ends,
    ]) {
      if now < begins { expect players_at(now, since) == players_at(now, before) }
    }

    before = since
  }
}

test "a witness with a tuba gives in after five seconds, and a second tuba stops them again" {
  tubas = [Tuba { player: 1, begins: 1000 }, Tuba { player: 1, begins: 7000 }]
  rumour = rumour_in_village(1, tubas, shortcuts: [(1, 15), (1, 20)])
  expect_tuba_rules_kept(rumour)
  expect rumour.tubas_as_put_away[0].ends == 6500 and rumour.tubas_as_put_away[1].ends > 7000
  expect rumour.ledger.tellings
      .filter(it => it.teller == 1 and it.begins < rumour.tubas_as_put_away[1].ends)
      .map(it => it.begins)
    == [6500]
}

test "of two players in the way, the one who has waited longer gives in, and the other plays on" {
  // Home 3 knows 4 and 29, which are the only ways to the homes between them.
  tubas = [Tuba { player: 4, begins: 0 }, Tuba { player: 29, begins: 0 }]
  rumour = rumour_in_village(each(0..10), tubas, shortcuts: [(3, 29)])
  expect_tuba_rules_kept(rumour)

  [first, second] = rumour.ledger.tellings.filter(it => it.teller == 3)[..2].map(it => it.listener)
    else panic("home 3 tells both")
  gives_in = rumour.tubas_as_put_away.map(it => it.ends).min() else panic("there are two")
  expect players_at(gives_in - 1, rumour).has(first) and players_at(gives_in, rumour) == [second]
}

fn first_goldfish_telling(attempt: Int, tubas: [Tuba], city: City) -> Telling {
  Rumour.across(city, 20_000, Story {}, attempt, tubas).ledger.tellings[1]
}

test "a tuba that's out by the first telling muddles it one time in three" {
  set_time_limit(10m)
  (city, tuba) = (City(1), Tuba { player: 19_997, begins: each(0, 1, 1000, 1500) })
  firsts = List.filled_by(60, attempt => first_goldfish_telling(attempt, [tuba], city))
  expect firsts.all(it => (it.teller, it.listener, it.begins) == (19_999, 19_998, 1500))
  expect firsts.count(it => it.story != Story {}) == 19
}

test "a tuba that's a moment too late for the first telling leaves it alone" {
  set_time_limit(10m)
  (city, tuba) = (City(1), Tuba { player: 19_997, begins: 1501 })
  for attempt in 0..60 {
    expect first_goldfish_telling(attempt, [tuba], city)
      == first_goldfish_telling(attempt, [], city)
  }
}

test "any telling that begins by a tuba is misheard one time in three, however new the tuba is" {
  set_time_limit(10m)
  (position, lead) = (each(1..29), each(0, 1, 1000))
  var misheard = 0
  for seed in 0..900 {
    due = rumour_in_village(seed, []).ledger.tellings[position]
    tuba = Tuba { player: due.listener, begins: due.begins - lead }
    tellings = rumour_in_village(seed, [tuba]).ledger.tellings
    told = tellings[position]
    expect told.listener == tuba.player and told.begins >= tuba.begins
    if told.story != tellings[told.source].story { misheard += 1 }
  }

  // The nearest odds without a tuba would give 225 or 450.
  expect 250 < misheard < 350
}
