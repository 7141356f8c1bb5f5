// A whole rumour, from the first glimpse until its subject has passed it on. It's all worked out at
// once, and the page then plays it back.
import ./architecture { Address }
import ./bottlenecks { has_no_bottleneck }
import ./city { City }
import ./gossip
import ./ledger { Ledger, Mishearing, Time, after }
import ./luck { Luck }
import ./network { Home, Network }
import ./race
import ./story { Detail, Story }
import ./tuba { Tuba, are_cut_short, are_heeded_from, are_in_town, put_all_away }

const most_runners = 7

// How many homes hear the subject's own telling before everybody goes to bed.
const encore_size = 120

// How long the subject is too scandalised to speak.
const gasp_length = 2500

// `arrival` is the position of the telling at which the subject hears the story.
pub type Rumour {
  pub readonly ledger: Ledger,
  pub readonly race_begins: Time,
  pub readonly arrival: Size,
  pub readonly tubas_as_put_away: List<Tuba>,
}
  claim @arrival < @ledger.tellings.size and @ledger.tellings[@arrival].listener == @ledger.subject
  // The subject hears only once, at the end of the race.
  claim every k in 0..@ledger.tellings.size {
    k == @arrival or @ledger.tellings[k].listener != @ledger.subject
  }
  claim @race_begins <= @ledger.tellings[@arrival].begins < @ledger.tellings[@arrival].ends
  // Everybody else has heard by the time that it begins.
  claim if has_no_bottleneck(@ledger.network) { have_all_others_heard(@ledger, @race_begins) }
  // The subject passes it on.
  claim if has_no_bottleneck(@ledger.network) { @ledger.is_passed_on(@arrival, @arrival + 1) }
  // Nobody begins to tell the story while their tuba is out. The first entry is only a glimpse.
  claim are_heeded_from(1, @tubas_as_put_away, @ledger.tellings)
  // The tubas have all been put away by the time that the race begins.
  claim every tuba in @tubas_as_put_away { tuba.ends <= @race_begins }

pub spec fn have_all_others_heard(ledger: Ledger, time: Time) -> Bool {
  every home in 0..ledger.network.home_count() {
    home == ledger.subject or any k in 0..ledger.tellings.size {
      ledger.tellings[k].listener == home and ledger.tellings[k].ends <= time
    }
  }
}

// Says that nobody whom the subject knows lives nearer to them than the witness does.
spec fn is_nearest(witness: Home, subject: Home, network: Network, addresses: [Address]) -> Bool {
  subject < network.ties.size == addresses.size
    and witness < addresses.size
    and every other in network.ties[subject] {
      addresses[subject].squared_distance_to(addresses[witness])
        <= addresses[subject].squared_distance_to(addresses[other])
    }
}

// In a city, a rumour always runs its whole course. The same `attempt` always gives the same one.
pub fn Rumour.across(
  city: City,
  subject: Home,
  secret: Story,
  attempt: Int,
  tubas: [Tuba],
) -> Rumour {
  require subject < city.network.home_count()
  require tubas.all(tuba => tuba.player < city.network.home_count())
  claim result.ledger.subject == subject and result.ledger.secret == secret
  claim result.ledger.network == city.network
  claim is_nearest(result.ledger.tellings[0].listener, subject, city.network, city.plan.addresses)
  claim have_all_others_heard(result.ledger, result.race_begins)
  claim result.ledger.is_passed_on(result.arrival, result.arrival + 1)
  claim are_cut_short(result.tubas_as_put_away, tubas)
  claim terminates
  claim never panics except [after]

  // The subject has a neighbour, and each of their neighbours knows somebody else.
  prove city.network.are_tied(1, 0) and city.network.are_tied(0, 1)
  prove every neighbour in city.network.ties[subject] {
    any other in city.network.ties[neighbour] { other != subject }
  } by {
    bottlenecks.knows_another(neighbour, subject, city.network)
  }

  seed = i128(attempt) * city.network.home_count() + subject
  var luck = Luck(city.plan.addresses, seed)
  Rumour.about(subject, secret, city.network, tubas, edit luck)
    else panic("everybody in a city knows two people")
}

fn Rumour.about(
  subject: Home,
  secret: Story,
  network: Network,
  tubas_as_started: [Tuba],
  edit luck: Luck,
) -> Rumour? {
  require subject < network.home_count() == luck.addresses.size
  require tubas_as_started.all(tuba => tuba.player < network.home_count())

  // A rumour only needs a neighbour who knows somebody else, and then it always comes back.
  claim (result is none) == (every neighbour in network.ties[subject] {
    every other in network.ties[neighbour] { other == subject }
  })

  claim if result is some(rumour) {
    rumour.ledger.subject == subject
      and rumour.ledger.secret == secret
      and rumour.ledger.network == network
      and rumour.ledger.tellings[0].listener == choose_witness(subject, network, old luck.addresses)
      and are_cut_short(rumour.tubas_as_put_away, tubas_as_started)
  }

  claim terminates
  claim never panics except [after]

  witness = try choose_witness(subject, network, luck.addresses)
  confidant = try network.ties[witness].first_where(other => other != subject)

  var ledger = Ledger(network, subject, secret, witness), tubas: List<Tuba> = tubas_as_started
  gossip.spread(edit ledger, 0, 0, network.home_count(), edit tubas, edit luck)
  put_all_away(edit tubas, ledger.last_word())
  spec (spread, curfew) = (ledger, ledger.last_word())

  var starters = choose_starters(ledger, edit luck)
  if starters.is_empty() { starters = [talk_over(edit ledger, confidant)] }

  race_begins = ledger.last_word()
  spec before_race = ledger
  prove if has_no_bottleneck(network) { have_all_others_heard(before_race, race_begins) }
  arrival = race.run(edit ledger, starters, race_begins, edit luck)

  // Nothing since the spread has begun before the tubas were put away.
  prove race_begins >= curfew and ledger.waits_from(spread.tellings.size, curfew)
  prove are_heeded_from(1, tubas, ledger.tellings)
  proof bottlenecks.knows_another(subject, ledger.tellings[arrival].teller, network)
  gossip.spread(
    edit ledger,
    arrival,
    after(ledger.tellings[arrival].ends, gasp_length),
    encore_size,
    edit tubas,
    edit luck,
  )
  prove if has_no_bottleneck(network) { have_all_others_heard(ledger, race_begins) }
  Rumour { ledger, race_begins, arrival, tubas_as_put_away: tubas }
}

// The secret is seen by the nearest neighbour who has somebody else to tell. Next door comes before
// upstairs or downstairs.
fn choose_witness(subject: Home, network: Network, addresses: [Address]) -> Home? {
  require subject < network.home_count() == addresses.size

  here = addresses[subject]
  network.ties[subject]
    .filter(neighbour => network.ties[neighbour].any(other => other != subject))
    .min_by(it => (here.squared_distance_to(addresses[it]), addresses[it].row != here.row))
}

// Picks a few tellings that have no truth left in them, each of a different version.
fn choose_starters(ledger: Ledger, edit luck: Luck) -> List<Size> {
  claim every source in result { ledger.is_unrecognisable(source) }
  claim luck.addresses.size == old luck.addresses.size

  var candidates = List<Size>(), starters = List<Size>()
  for source in 0..ledger.tellings.size {
    invariant every candidate in candidates { ledger.is_unrecognisable(candidate) }

    if ledger.is_unrecognisable(source) { candidates.push(source) }
  }

  if candidates.is_empty() { return [] }
  for _ in 0..3 * most_runners {
    // The later ones are farther away, which makes for a longer race.
    source = luck.pick(candidates[candidates.size / 2..])
    is_new = starters.all(other => ledger.tellings[other].story != ledger.tellings[source].story)
    if is_new and starters.size < most_runners { starters.push(source) }
  }

  starters
}

// If the whole town hasn't worn the truth away, the witness and a friend go over it together until
// they have. They wait for the town to finish, since until then a tuba could make that needless.
fn talk_over(edit ledger: Ledger, confidant: Home) -> Size {
  proved require confidant != ledger.subject
    and ledger.network.are_tied(ledger.tellings[0].listener, confidant)
    and ledger.is_current(0)
  claim ledger.continues(old ledger)
    and ledger.is_unrecognisable(result)
    and ledger.is_current(result)
  claim ledger.spares_subject_from(old ledger.tellings.size)
  claim every k in old ledger.tellings.size..ledger.tellings.size {
    ledger.tellings[k].begins >= (old ledger).last_word()
  }

  begins = ledger.last_word()
  var source: Size = 0, listener = confidant
  loop {
    invariant listener != ledger.subject and ledger.tellings[source].listener != ledger.subject
    decreases ledger.tellings[source].story.shared_with(ledger.secret)

    heard = ledger.tellings[source]
    detail = Detail.all.first_where(it => heard.story.word(it) == ledger.secret.word(it))
      else return source
    source =
      ledger.retell(source, listener, begins, 2000, mishearing: Mishearing { detail, slip: 3 })
    listener = heard.listener
  }
}
