// How a story spreads: whoever hears it tells each of their neighbours who hasn't, one at a time.
import ./ledger { Ledger, Time }
import ./luck { Luck }

// The listener of the telling at `source` is free to talk at this time.
data Turn { time: Time, source: Size }

fn is_sooner(one: Turn, other: Turn) -> Bool { one.time < other.time }

// Spreads the telling at `first` until `most` more homes have heard it, or there's nobody left to
// tell. It's never told to the subject.
pub fn spread(edit ledger: Ledger, first: Size, begins: Time, most: Size, edit luck: Luck) {
  require first < ledger.tellings.size and luck.addresses.size == ledger.network.home_count()
  claim ledger.continues(old ledger) and luck.addresses.size == old luck.addresses.size

  start = ledger.tellings[first]
  var is_skipped = List.filled_by(
    ledger.network.home_count(),
    home => home == ledger.subject or home == start.teller or home == start.listener,
  )
  var turns = Heap<Turn>(), left = most
  turns.push(Turn { time: begins, source: first }, is_sooner)
  while left > 0 {
    invariant is_skipped.size == ledger.network.home_count() and is_skipped[ledger.subject]
    invariant every turn in turns.items() { turn.source < ledger.tellings.size }
    decreases (left, turns.size)

    turn = turns.pop(is_sooner) else return
    heard = ledger.tellings[turn.source]
    untold = ledger.network.ties[heard.listener].filter(home => not is_skipped[home])
    if untold.is_empty() { continue }

    listener = luck.pick(untold)
    duration = luck.duration(heard.listener, listener, heard.story.shared_with(ledger.secret))
    mishearing = luck.mishearing(heard.listener, listener, turn.time, heard.story, ledger.secret)
    told = ledger.retell(turn.source, listener, turn.time, duration, mishearing: mishearing)
    is_skipped[listener] = true
    left -= 1

    time = ledger.tellings[told].ends
    turns.push(Turn { time, source: turn.source }, is_sooner)
    turns.push(Turn { time, source: told }, is_sooner)
  }
}
