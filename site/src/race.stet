// The race to the last dark window. A version with no truth left in it is news even to those who've
// heard another, so several are relayed back across town, from door to door.
import ./ledger { Ledger, Time }
import ./luck { Luck }
import ./network { Signpost }

// `source` is the runner's latest telling, and `distance` is how far its listener is from the
// subject.
data Runner { source: Size, distance: Size }

const longest_detour = 50

// The winner takes the time to tell it properly.
const last_telling_length = 4500

// Relays a telling toward some cousin across town, and returns the position of the last retelling.
// Without this, a version would come home by the very road that it went out on.
pub fn detour(edit ledger: Ledger, first: Size, begins: Time, edit luck: Luck) -> Size {
  proved require ledger.is_unrecognisable(first)
    and luck.addresses.size == ledger.network.home_count()
  claim ledger.continues(old ledger) and luck.addresses.size == old luck.addresses.size
  claim ledger.is_unrecognisable(result) and ledger.spares_subject_from(old ledger.tellings.size)

  cousin = luck.any_home()
  signposts = ledger.network.signposts_to(cousin)
  var source = first
  for _ in 0..longest_detour {
    (teller, next) = (ledger.tellings[source].listener, signpost_at(source, ledger, signposts).next)
    if teller == cousin or next == ledger.subject { break }
    source = ledger.retell(source, next, begins, luck.hurried_duration(teller, next))
  }

  source
}

// Relays the tellings at `starters` until one reaches the subject, and returns that last telling's
// position.
pub fn run(edit ledger: Ledger, starters: [Size], begins: Time, edit luck: Luck) -> Size {
  proved require starters.size > 0 and luck.addresses.size == ledger.network.home_count()
  proved require every source in starters { ledger.is_unrecognisable(source) }
  proved require ledger.spares_subject_from(0)
  claim ledger.continues(old ledger) and luck.addresses.size == old luck.addresses.size
  claim result < ledger.tellings.size and ledger.tellings[result].listener == ledger.subject
  claim result == ledger.tellings.size - 1
  claim every k in 0..result { ledger.tellings[k].listener != ledger.subject }
  claim begins <= ledger.tellings[result].begins < ledger.tellings[result].ends

  signposts = ledger.network.signposts_to(ledger.subject)
  var runners = starters.map(source => Runner {
    source,
    distance: signpost_at(source, ledger, signposts).distance,
  })

  loop {
    invariant ledger.continues(old ledger) and luck.addresses.size == ledger.network.home_count()
    invariant runners.size > 0 and ledger.spares_subject_from(0)
    invariant every runner in runners {
      ledger.is_unrecognisable(runner.source)
        and runner.distance == signpost_at(runner.source, ledger, signposts).distance
    }

    decreases runners.sum(runner => runner.distance)

    lane = next_to_move(runners, ledger)
    source = runners[lane].source
    teller = ledger.tellings[source].listener
    next = signpost_at(source, ledger, signposts).next
    if next == ledger.subject {
      return ledger.retell(source, next, begins, last_telling_length)
    }

    told = ledger.retell(source, next, begins, luck.hurried_duration(teller, next))
    runners[lane] = Runner { source: told, distance: signpost_at(told, ledger, signposts).distance }
  }
}

fn signpost_at(source: Size, ledger: Ledger, signposts: [Signpost?]) -> Signpost {
  signposts[ledger.tellings[source].listener] else panic("every home has a signpost")
}

fn next_to_move(runners: [Runner], ledger: Ledger) -> Size {
  var soonest = 0
  for lane, runner in runners {
    invariant 0 <= soonest and (soonest == 0 or soonest < runners.size)

    if ledger.tellings[runner.source].ends < ledger.tellings[runners[soonest].source].ends {
      soonest = lane
    }
  }

  soonest
}
