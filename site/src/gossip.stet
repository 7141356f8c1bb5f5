// How a story spreads: whoever hears it tells each of their neighbours who hasn't, one at a time.
import ./bottlenecks { has_no_bottleneck, has_run_its_course }
import ./ledger { Ledger, Mishearing, Time, after }
import ./luck { Luck, odds_against_mishearing }
import ./network { Home }
import ./story { Story }
import ./tuba { Tuba, are_cut_short, are_heeded_from, are_in_town, has_tuba_out }

// How long the town is silent before a tuba player who's in the story's way gives in.
const awkward_silence = 5000

// The listener of the telling at `source` is free to talk at this time. If their tuba is out
// then, their turn is put off until nobody else has anybody to tell.
data Turn { time: Time, source: Size, is_put_off: Bool = false }

fn is_sooner(one: Turn, other: Turn) -> Bool {
  (one.is_put_off, one.time) < (other.is_put_off, other.time)
}

spec fn has_turn(source: Size, turns: [Turn]) -> Bool {
  any turn in turns { turn.source == source }
}

// Spreads the telling at `first` until `most` more homes have heard it, or there's nobody left to
// tell. It's never told to the subject.
pub fn spread(
  edit ledger: Ledger,
  first: Size,
  begins: Time,
  most: Size,
  edit tubas: List<Tuba>,
  edit luck: Luck,
) {
  require first < ledger.tellings.size and luck.addresses.size == ledger.network.home_count()
  proved require first == ledger.tellings.size - 1 and are_in_town(tubas, luck.addresses.size)
  claim ledger.continues(old ledger) and luck.addresses.size == old luck.addresses.size
  claim ledger.spares_subject_from(old ledger.tellings.size)

  // Nobody begins a telling while their tuba is out.
  claim are_cut_short(tubas, old tubas)
  claim are_heeded_from(old ledger.tellings.size, tubas, ledger.tellings)

  // It tells nobody twice.
  claim every k in first..ledger.tellings.size { ledger.is_current(k) }

  // Its first listener passes it on, if they know anybody new to tell.
  spec opening = old ledger.tellings[first]
  claim if most > 0 and any other in ledger.network.ties[opening.listener] {
    other != ledger.subject and other != opening.teller
  } {
    ledger.is_passed_on(first, old ledger.tellings.size)
  }

  // Left to run from the first glimpse, it reaches everybody else.
  claim if first == 0
      and most >= ledger.network.home_count()
      and has_no_bottleneck(ledger.network) {
    every home in 0..ledger.network.home_count() {
      home == ledger.subject or ledger.has_reached(home)
    }
  }

  start = ledger.tellings[first]
  var is_skipped = List.filled_by(
    ledger.network.home_count(),
    home => home == ledger.subject or home == start.teller or home == start.listener,
  )
  var turns = Heap<Turn>(), left = most
  turns.push(Turn { time: begins, source: first }, is_sooner)

  // Where in the ledger each home heard the story.
  spec var heard_at: List<Size> = List.filled(is_skipped.size, first)
  spec skipped_at_first = is_skipped
  while left > 0 {
    invariant ledger.continues(old ledger) and ledger.spares_subject_from(old ledger.tellings.size)
    invariant are_heeded_from(old ledger.tellings.size, tubas, ledger.tellings)

    // Nothing changes until the first listener has had their turn.
    invariant if not ledger.is_passed_on(first, old ledger.tellings.size) {
      ledger.tellings.size == old ledger.tellings.size
        and left == most
        and is_skipped == skipped_at_first
        and (every turn in turns.items() { turn.source == first })
        and (turns.size > 0
          or every other in ledger.network.ties[start.listener] { is_skipped[other] })
    }

    invariant heard_at.size == is_skipped.size and is_skipped[start.listener]
    invariant most < is_skipped.size or is_skipped.count(it => not it) <= left
    invariant if first == 0 {
      every home in 0..is_skipped.size {
        if is_skipped[home] and home != ledger.subject {
          heard_at[home] < ledger.tellings.size and ledger.tellings[heard_at[home]].listener == home
        }
      }
    }

    // Whoever has heard either has a turn to come, or has nobody left to tell.
    invariant if first == 0 {
      every home in 0..is_skipped.size {
        if is_skipped[home] and home != ledger.subject {
          has_turn(heard_at[home], turns.items())
            or every other in ledger.network.ties[home] { is_skipped[other] }
        }
      }
    }

    invariant is_skipped.size == ledger.network.home_count() and is_skipped[ledger.subject]
    invariant every turn in turns.items() { first <= turn.source < ledger.tellings.size }
    invariant every k in first..ledger.tellings.size {
      is_skipped[ledger.tellings[k].listener] and ledger.is_current(k)
    }

    decreases (left, turns.size, turns.items().count(turn => not turn.is_put_off))

    spec waiting = turns.items()
    turn = turns.pop(is_sooner) else break
    heard = ledger.tellings[turn.source]
    untold = ledger.network.ties[heard.listener].filter(home => not is_skipped[home])
    if untold.is_empty() { continue }

    (teller, listener) = (heard.listener, luck.pick(untold))
    ready = get_ready(turn, teller, listener, ledger, edit tubas) else {
      turns.push(Turn { ..turn, is_put_off: true }, is_sooner)
      prove every earlier in waiting { has_turn(earlier.source, turns.items()) }

      continue
    }

    told = tell(edit ledger, turn.source, listener, ready, tubas, edit luck)
    is_skipped[listener] = true
    spec heard_at[listener] = told
    left -= 1

    time = ledger.tellings[told].ends
    turns.push(Turn { time, source: turn.source }, is_sooner)
    turns.push(Turn { time, source: told }, is_sooner)
    prove every earlier in waiting { has_turn(earlier.source, turns.items()) }
    prove has_turn(told, turns.items())
  }

  prove if first == 0 and most >= is_skipped.size and has_no_bottleneck(ledger.network) {
    every home in 0..is_skipped.size { is_skipped[home] }
  } by {
    // Every turn has been taken, including those that were put off.
    prove has_run_its_course(is_skipped, ledger.subject, ledger.network)
    bottlenecks.reaches_all_or_none(is_skipped, ledger.subject, ledger.network)
  }
}

// When the teller is ready to take their turn, or none if they're too busy with the tuba. A turn
// that was put off comes round only when the story has no other way, so then they put it away.
fn get_ready(
  turn: Turn,
  teller: Home,
  listener: Home,
  ledger: Ledger,
  edit tubas: List<Tuba>,
) -> Time? {
  proved require ledger.network.are_tied(teller, listener)
  claim are_cut_short(tubas, old tubas)
  claim if result is some(ready) {
    not has_tuba_out(teller, ledger.first_chance(teller, listener, ready), tubas)
  } else {
    not turn.is_put_off
  }

  if turn.is_put_off {
    ready = after(ledger.last_word(), awkward_silence)
    tuba.put_away(edit tubas, teller, ledger.first_chance(teller, listener, ready))
    return ready
  }

  is_busy = has_tuba_out(teller, ledger.first_chance(teller, listener, turn.time), tubas)
  if is_busy { none } else { turn.time }
}

// Passes on the telling at `source`, as luck has it, and returns the new telling's position.
fn tell(
  edit ledger: Ledger,
  source: Size,
  listener: Home,
  ready: Time,
  tubas: [Tuba],
  edit luck: Luck,
) -> Size {
  proved require luck.addresses.size == ledger.network.home_count() and listener != ledger.subject
  proved require are_in_town(tubas, luck.addresses.size)
  proved require ledger.is_current(source)
    and ledger.network.are_tied(ledger.tellings[source].listener, listener)
  claim luck.addresses.size == old luck.addresses.size
  claim ledger.continues(old ledger)
    and result == old ledger.tellings.size == ledger.tellings.size - 1
  claim ledger.tellings[result].source == source and ledger.tellings[result].listener == listener
  claim ledger.tellings[result].teller == ledger.tellings[source].listener
  claim ledger.tellings[result].begins
    == (old ledger).first_chance(ledger.tellings[source].listener, listener, ready)

  // What's misheard goes by the tubas that are out as the telling begins, and by no other draw.
  claim draw_mishearing.calls.size == 1 and Luck.mishearing.calls.size == 1
  claim every draw_mishearing(_, _, time, _, _, its_tubas, _) returned _ {
    time == ledger.tellings[result].begins and its_tubas == tubas
  }

  heard = ledger.tellings[source]
  begins = ledger.first_chance(heard.listener, listener, ready)
  duration = luck.duration(heard.listener, listener, heard.story.shared_with(ledger.secret))
  mishearing =
    draw_mishearing(heard.listener, listener, begins, heard.story, ledger.secret, tubas, edit luck)
  ledger.retell(source, listener, ready, duration, mishearing: mishearing)
}

// What's misheard in a telling that begins at this time.
pub fn draw_mishearing(
  teller: Home,
  listener: Home,
  time: Time,
  story: Story,
  secret: Story,
  tubas: [Tuba],
  edit luck: Luck,
) -> Mishearing? {
  require teller < luck.addresses.size and listener < luck.addresses.size
  proved require are_in_town(tubas, luck.addresses.size)

  are_strangers = luck.addresses[teller].block != luck.addresses[listener].block
  odds = if tuba.is_drowned_out(listener, time, tubas, luck.addresses) {
    tuba.odds_in_earshot
  } else {
    odds_against_mishearing(are_strangers, story == secret)
  }

  luck.mishearing(odds, story, secret)
}

// Until it begins, one more tuba changes neither what's misheard nor the luck that's still to come.
pub proof fn a_tuba_is_silent_until_it_begins(
  quiet: [Tuba],
  noisy: [Tuba],
  extra: Tuba,
  teller: Home,
  listener: Home,
  time: Time,
  story: Story,
  secret: Story,
  luck: Luck,
) {
  require noisy == quiet + [extra] and time < extra.begins
  require teller < luck.addresses.size and listener < luck.addresses.size
  require are_in_town(noisy, luck.addresses.size)
  claim identical(
    outcome(teller, listener, time, story, secret, noisy, luck),
    outcome(teller, listener, time, story, secret, quiet, luck),
  )
}

// A claim can't make a call that edits, so this makes it on a copy.
fn outcome(
  teller: Home,
  listener: Home,
  time: Time,
  story: Story,
  secret: Story,
  tubas: [Tuba],
  before: Luck,
) -> (Mishearing?, Luck) {
  require teller < before.addresses.size and listener < before.addresses.size
  proved require are_in_town(tubas, before.addresses.size)
  claim never panics
  claim terminates

  var luck = copy before
  mishearing = draw_mishearing(teller, listener, time, story, secret, tubas, edit luck)
  (mishearing, luck)
}
