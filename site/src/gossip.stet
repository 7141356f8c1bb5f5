// How a story spreads: whoever hears it tells each of their neighbours who hasn't, one at a time.
import ./bottlenecks { has_no_bottleneck, has_run_its_course }
import ./ledger { Ledger, Time, after }
import ./luck { Luck }

// How long the town is silent before a tuba player who's in the story's way gives in.
const awkward_silence = 5000

// The listener of the telling at `source` is free to talk at this time. If they're playing the tuba
// then, their turn is put off until nobody else has anybody to tell.
data Turn { time: Time, source: Size, is_put_off: Bool = false }

fn is_sooner(one: Turn, other: Turn) -> Bool {
  (one.is_put_off, one.time) < (other.is_put_off, other.time)
}

// Spreads the telling at `first` until `most` more homes have heard it, or there's nobody left to
// tell. It's never told to the subject.
pub fn spread(edit ledger: Ledger, first: Size, begins: Time, most: Size, edit luck: Luck) {
  require first < ledger.tellings.size and luck.addresses.size == ledger.network.home_count()
  proved require first == ledger.tellings.size - 1
  claim ledger.continues(old ledger) and luck.addresses.size == old luck.addresses.size
  claim ledger.spares_subject_from(old ledger.tellings.size)

  // It tells nobody twice.
  claim every k in first..ledger.tellings.size { ledger.is_current(k) }

  // Its first listener passes it on, if they know anybody new to tell.
  spec opening = old ledger.tellings[first]
  claim if most > 0 and any other in ledger.network.ties[opening.listener] {
    other != ledger.subject and other != opening.teller
  } {
    ledger.is_passed_on(first, old ledger.tellings.size)
  }

  // Left to run from the first glimpse, it reaches everybody else.
  claim if first == 0
      and most >= ledger.network.home_count()
      and has_no_bottleneck(ledger.network) {
    every home in 0..ledger.network.home_count() {
      home == ledger.subject or ledger.has_reached(home)
    }
  }

  start = ledger.tellings[first]
  var is_skipped = List.filled_by(
    ledger.network.home_count(),
    home => home == ledger.subject or home == start.teller or home == start.listener,
  )
  var turns = Heap<Turn>(), left = most
  turns.push(Turn { time: begins, source: first }, is_sooner)

  // Where in the ledger each home heard the story.
  spec var heard_at: List<Size> = List.filled(is_skipped.size, first)
  spec skipped_at_first = is_skipped
  while left > 0 {
    invariant ledger.continues(old ledger) and ledger.spares_subject_from(old ledger.tellings.size)

    // Nothing changes until the first listener has had their turn.
    invariant if not ledger.is_passed_on(first, old ledger.tellings.size) {
      ledger.tellings.size == old ledger.tellings.size
        and left == most
        and is_skipped == skipped_at_first
        and (every turn in turns.items() { turn.source == first })
        and (turns.size > 0
          or every other in ledger.network.ties[start.listener] { is_skipped[other] })
    }

    invariant heard_at.size == is_skipped.size and is_skipped[start.listener]
    invariant most < is_skipped.size or is_skipped.count(it => not it) <= left
    invariant if first == 0 {
      every home in 0..is_skipped.size {
        if is_skipped[home] and home != ledger.subject {
          heard_at[home] < ledger.tellings.size and ledger.tellings[heard_at[home]].listener == home
        }
      }
    }

    // Whoever has heard either has a turn to come, or has nobody left to tell.
    invariant if first == 0 {
      every home in 0..is_skipped.size {
        if is_skipped[home] and home != ledger.subject {
          (any turn in turns.items() { turn.source == heard_at[home] })
            or every other in ledger.network.ties[home] { is_skipped[other] }
        }
      }
    }

    invariant is_skipped.size == ledger.network.home_count() and is_skipped[ledger.subject]
    invariant every turn in turns.items() { first <= turn.source < ledger.tellings.size }
    invariant every k in first..ledger.tellings.size {
      is_skipped[ledger.tellings[k].listener] and ledger.is_current(k)
    }

    decreases (left, turns.size, turns.items().count(turn => not turn.is_put_off))

    turn = turns.pop(is_sooner) else break
    heard = ledger.tellings[turn.source]
    untold = ledger.network.ties[heard.listener].filter(home => not is_skipped[home])
    if untold.is_empty() { continue }

    (teller, listener) = (heard.listener, luck.pick(untold))
    ready = if turn.is_put_off { after(ledger.last_word(), awkward_silence) } else { turn.time }
    speaks_at = ledger.first_chance(teller, listener, ready)
    if turn.is_put_off {
      luck.put_tuba_away(teller, speaks_at)
    } else if luck.is_playing(teller, speaks_at) {
      turns.push(Turn { ..turn, is_put_off: true }, is_sooner)
      continue
    }

    duration = luck.duration(teller, listener, heard.story.shared_with(ledger.secret))
    mishearing = luck.mishearing(teller, listener, ready, heard.story, ledger.secret)
    told = ledger.retell(turn.source, listener, ready, duration, mishearing: mishearing)
    is_skipped[listener] = true
    spec heard_at[listener] = told
    left -= 1

    time = ledger.tellings[told].ends
    turns.push(Turn { time, source: turn.source }, is_sooner)
    turns.push(Turn { time, source: told }, is_sooner)
  }

  prove if first == 0 and most >= is_skipped.size and has_no_bottleneck(ledger.network) {
    every home in 0..is_skipped.size { is_skipped[home] }
  } by {
    prove has_run_its_course(is_skipped, ledger.subject, ledger.network)
    bottlenecks.reaches_all_or_none(is_skipped, ledger.subject, ledger.network)
  }
}
