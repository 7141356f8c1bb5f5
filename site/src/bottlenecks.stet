// Whether news can get round any one home. The subject of a rumour tells nobody, so a home that was
// the only way into some corner of the city would leave that corner dark.
import ./network { Home, Network }

// Says that whoever has been told has told all of their neighbours, apart from the silent one.
pub spec fn has_run_its_course(is_told: [Bool], silent: Home, network: Network) -> Bool {
  is_told.size == network.ties.size and every home in 0..is_told.size {
    if home != silent and is_told[home] {
      every other in network.ties[home] { other == silent or is_told[other] }
    }
  }
}

// Says that whichever home keeps silent, news that has run its course has reached either all of the
// others or none of them.
pub spec fn has_no_bottleneck(network: Network) -> Bool {
  opaque

  every silent in 0..network.ties.size {
    every is_told: List<Bool> {
      if has_run_its_course(is_told, silent, network) { is_all_or_none(is_told, silent) }
    }
  }
}

pub spec fn is_all_or_none(is_told: [Bool], silent: Home) -> Bool {
  every one in 0..is_told.size {
    every other in 0..is_told.size {
      one == silent or other == silent or is_told[one] == is_told[other]
    }
  }
}

pub proof fn reaches_all_or_none(is_told: List<Bool>, silent: Home, network: Network) {
  require has_no_bottleneck(network) and silent < network.ties.size
  require has_run_its_course(is_told, silent, network)
  claim is_all_or_none(is_told, silent)
}

// A home that knew only one other would be cut off by that one's silence.
pub proof fn knows_another(home: Home, friend: Home, network: Network) {
  require network.ties.size >= 3 and network.are_tied(friend, home)
  claim if has_no_bottleneck(network) {
    any other in network.ties[home] { other != friend }
  }

  if has_no_bottleneck(network) and network.ties[home].all(other => other == friend) {
    is_told = List.filled_by(network.ties.size, other => other == home)
    reaches_all_or_none(is_told, friend, network)
    prove is_told[home] and (every other in 0..3 { other == friend or is_told[other] })
  }
}

// Nothing is proved about the search for ranks, since the check of its answer is what decides.
pub fn are_ruled_out(network: Network) -> Bool {
  claim if result { has_no_bottleneck(network) and network.ties.size >= 3 }

  if network.ties.size < 3 { return false }

  ranks = propose_ranks(network)
  if not is_ladder(ranks, network) { return false }

  proof a_ladder_has_no_bottleneck(ranks, network)
  true
}

// Whether every home but the first two has a neighbour of a lower rank, and one of a higher. If so,
// it has two ways to the first two homes, down and up, and no one home can be on both.
fn is_ladder(ranks: [Size], network: Network) -> Bool {
  claim result
    == (ranks.size == network.ties.size
      and every home in 2..ranks.size { is_between_neighbours(home, ranks, network) })

  if ranks.size != network.ties.size { return false }

  for home in 2..ranks.size {
    if not is_between_neighbours(home, ranks, network) { return false }
  }

  true
}

fn is_between_neighbours(home: Home, ranks: [Size], network: Network) -> Bool {
  require home < ranks.size == network.ties.size

  network.ties[home].any(other => ranks[other] < ranks[home])
    and network.ties[home].any(other => ranks[other] > ranks[home])
}

proof fn a_ladder_has_no_bottleneck(ranks: [Size], network: Network) {
  require network.ties.size >= 2 and is_ladder(ranks, network)
  claim has_no_bottleneck(network)

  prove every silent in 0..network.ties.size {
    every is_told: List<Bool> {
      if has_run_its_course(is_told, silent, network) { is_all_or_none(is_told, silent) }
    }
  } by {
    prove every home in 0..is_told.size {
      if home != silent {
        is_told[home] == is_told[if silent == 0 { 1 } else { 0 }]
      }
    } by {
      climb_away(home, silent, is_told, ranks, network)
    }
  }
}

// A home has been told just if the first two have, since it can climb to them by ranks that lead
// away from the silent home's.
proof fn climb_away(home: Home, silent: Home, is_told: [Bool], ranks: [Size], network: Network) {
  require network.ties.size >= 2 and is_ladder(ranks, network)
  require has_run_its_course(is_told, silent, network)
  require home < ranks.size and silent < ranks.size and home != silent
  claim is_told[home] == is_told[if silent == 0 { 1 } else { 0 }]
  decreases if ranks[home] <= ranks[silent] { ranks[home] } else { (1 << 56) - ranks[home] }

  prove network.ties[1][0] == 0 and network.are_tied(1, 0) and network.are_tied(0, 1)

  if home < 2 { return }

  next = if ranks[home] <= ranks[silent] {
    network.ties[home].first_where(other => ranks[other] < ranks[home])
  } else {
    network.ties[home].first_where(other => ranks[other] > ranks[home])
  }

  if next is some(other) { climb_away(other, silent, is_told, ranks, network) }
}

// What a depth-first search finds out about a home. `highest` is the home nearest the top of the
// search that it's tied to, or that any of the homes found through it are.
data Visit { parent: Home, depth: Size, highest: Home }

// Searches from home 0, and so by way of home 1. Also lists the homes in the order they were found.
fn search(network: Network) -> (List<Visit>, List<Home>) {
  var visits = List.filled(network.ties.size, Visit { parent: 0, depth: 0, highest: 0 })
  var tried = List.filled(network.ties.size, 0), found: List<Home> = [0], home: Home = 0
  loop {
    if network.ties[home].get(tried[home]) is some(other) {
      tried[home] += 1
      if tried[other] == 0 {
        visits[other] = Visit { parent: home, depth: visits[home].depth + 1, highest: home }
        found.push(other)
        home = other
      } else {
        raise(edit visits, home, other)
      }
    } else {
      if home == 0 { return (visits, found) }

      finished = visits[home]
      home = finished.parent
      raise(edit visits, home, finished.highest)
    }
  }
}

fn raise(edit visits: [Visit], home: Home, reached: Home) {
  if visits[reached].depth < visits[visits[home].highest].depth { visits[home].highest = reached }
}

// Tarjan's st-numbering, which makes a ladder of any network that has no bottleneck. It lines the
// homes up from 0 to 1, and puts each beside its parent, on the side toward its highest tie.
fn propose_ranks(network: Network) -> List<Size> {
  (visits, found) = search(network)
  var before: List<Home> = List.filled(visits.size, 0)
  var after: List<Home> = List.filled(visits.size, 1)
  var precedes_latest_child = List.filled(visits.size, true)
  for home in found[2..] {
    (parent, goes_first) = (visits[home].parent, precedes_latest_child[visits[home].highest])
    (left, right) = if goes_first { (before[parent], parent) } else { (parent, after[parent]) }
    (before[home], after[home]) = (left, right)
    (after[left], before[right]) = (home, home)
    precedes_latest_child[parent] = not goes_first
  }

  var ranks: List<Size> = List.filled(visits.size, 0), next: Home = 0
  for rank in 0..visits.size {
    ranks[next] = rank
    next = after[next]
  }

  ranks
}
