// The race to the last dark window. A version with no truth left in it is news even to those who've
// heard another, so several are relayed back across town, from door to door.
import ./ledger { Ledger, Time, after }
import ./luck { Luck }
import ./network { Home, Network, Signpost, all_lead_to }

// `source` is the runner's latest telling, whose listener is at position `step` of the `route`.
data Runner { source: Size, route: List<Home>, step: Size = 0 }

const longest_detour = 50

// The winner takes the time to tell it properly.
const last_telling_length = 4500

// Relays the tellings at `starters` until one reaches the subject, and returns that last telling's
// position.
pub fn run(edit ledger: Ledger, starters: [Size], begins: Time, edit luck: Luck) -> Size {
  proved require starters.size > 0 and luck.addresses.size == ledger.network.home_count()
  proved require every source in starters {
    ledger.is_unrecognisable(source) and ledger.is_current(source)
  }

  proved require ledger.spares_subject_from(0)
  claim ledger.continues(old ledger) and luck.addresses.size == old luck.addresses.size
  claim result < ledger.tellings.size and ledger.tellings[result].listener == ledger.subject
  claim result == ledger.tellings.size - 1
  claim every k in 0..result { ledger.tellings[k].listener != ledger.subject }
  claim begins <= ledger.tellings[result].begins < ledger.tellings[result].ends
  claim ledger.waits_from(old ledger.tellings.size, begins)
  claim terminates
  claim never panics except [after]

  homeward = ledger.network.signposts_to(ledger.subject)
  var runners = List<Runner>()
  for source in starters {
    route = route_from(ledger.tellings[source].listener, luck.any_home(), ledger, homeward)
    runners.push(Runner { source, route })
  }

  loop {
    invariant ledger.continues(old ledger) and luck.addresses.size == ledger.network.home_count()
    invariant ledger.waits_from(old ledger.tellings.size, begins)
    invariant runners.size > 0 and ledger.spares_subject_from(0)
    invariant every runner in runners { ledger.is_unrecognisable(runner.source) }
    invariant every runner in runners { ledger.is_current(runner.source) }
    invariant every runner in runners { is_on_course(runner, ledger) }
    decreases runners.sum(runner => runner.route.size - runner.step)

    // Each turn takes a step, or drops a runner who still had some to take.
    spec steps_left = runners.sum(runner => runner.route.size - runner.step)
    prove every runner in runners { runner.route.size - runner.step > 0 }
    prove steps_left >= 0

    lane = next_to_move(runners, ledger)
    (source, step) = (runners[lane].source, runners[lane].step)
    (teller, next) = (runners[lane].route[step], runners[lane].route[step + 1])
    if next == ledger.subject {
      return ledger.retell(source, next, begins, last_telling_length)
    }

    // Whoever has another runner's news to pass on won't stop to listen, so this one drops out.
    if runners.any(rival => ledger.tellings[rival.source].listener == next) {
      _ = runners.remove(lane)
      prove runners.sum(runner => runner.route.size - runner.step) < steps_left
      continue
    }

    runners[lane].source = ledger.retell(source, next, begins, luck.hurried_duration(teller, next))
    prove runners.sum(runner => runner.route.size - runner.step) == steps_left
    runners[lane].step += 1
    prove runners.sum(runner => runner.route.size - runner.step) == steps_left - 1
  }
}

// Says that the runner is on their route, and that it leads to the subject.
spec fn is_on_course(runner: Runner, ledger: Ledger) -> Bool {
  runner.source < ledger.tellings.size
    and runner.step + 1 < runner.route.size
    and runner.route[runner.step] == ledger.tellings[runner.source].listener
    and is_way_to(ledger.subject, runner.route, ledger.network)
}

spec fn is_way_to(goal: Home, route: [Home], network: Network) -> Bool {
  route.last() == goal and every k in 1..route.size { network.are_tied(route[k - 1], route[k]) }
}

// Heads toward some cousin across town, and then for the subject. Without that detour, a version
// would come home by the very road that it went out on.
fn route_from(start: Home, cousin: Home, ledger: Ledger, homeward: [Signpost?]) -> List<Home> {
  proved require start < ledger.network.home_count() and cousin < ledger.network.home_count()
  proved require all_lead_to(ledger.subject, homeward, ledger.network)
  claim result.first() == start and is_way_to(ledger.subject, result, ledger.network)

  outward = ledger.network.signposts_to(cousin)
  var route: List<Home> = [start], here = start
  for _ in 0..longest_detour {
    next = signpost_at(here, outward).next
    if here == cousin or next == ledger.subject { break }
    here = next
    route.push(here)
  }

  while here != ledger.subject {
    invariant route.first() == start and is_way_to(here, route, ledger.network)
    decreases signpost_at(here, homeward).distance

    here = signpost_at(here, homeward).next
    route.push(here)
  }

  route
}

fn signpost_at(home: Home, signposts: [Signpost?]) -> Signpost {
  signposts[home] else panic("every home has a signpost")
}

fn next_to_move(runners: [Runner], ledger: Ledger) -> Size {
  proved require runners.size > 0
    and every runner in runners { runner.source < ledger.tellings.size }
  claim result < runners.size

  var soonest = 0
  for lane, runner in runners {
    if ledger.tellings[runner.source].ends < ledger.tellings[runners[soonest].source].ends {
      soonest = lane
    }
  }

  soonest
}
