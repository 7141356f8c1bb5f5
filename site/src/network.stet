// Who can talk to whom. The network has no idea where anybody lives.

// Homes are numbered in the order that they were built.
pub type Home = Size

// `ties` has a list for each home, of the homes that it's on speaking terms with.
pub type Network { pub readonly ties: List<List<Home>> }
  // A tie joins two different homes, and works both ways.
  claim every home in 0..@ties.size {
    every other in @ties[home] {
      other < @ties.size and other != home and @ties[other].has(home)
    }
  }
  // Every newcomer knows somebody who was there before, which is why nobody is cut off.
  claim every home in 1..@ties.size { @ties[home].size > 0 and @ties[home][0] < home }

// A network begins with one home.
pub fn Network.new() -> Network { Network { ties: [[]] } }

pub fn Network.home_count(self) -> Size { @ties.size }

pub fn Network.are_tied(self, home: Home, other: Home) -> Bool {
  home < @ties.size and @ties[home].has(other)
}

pub fn Network.add_home(edit self, neighbour: Home) -> Home {
  require neighbour < @ties.size

  home = @ties.size
  @ties.push([neighbour])
  @ties[neighbour].push(home)
  home
}

pub fn Network.tie(edit self, home: Home, other: Home) {
  require home < @ties.size and other < @ties.size and home != other

  if @ties[home].has(other) { return }
  @ties[home].push(other)
  @ties[other].push(home)
}

// The next home on the way to somewhere, and how many conversations away that somewhere is.
pub data Signpost { next: Home, distance: Size }

// Says that following the signposts from any home at all ends at the goal.
pub spec fn all_lead_to(goal: Home, signposts: [Signpost?], network: Network) -> Bool {
  signposts.size == network.ties.size and every home in 0..signposts.size {
    signposts[home] is not none and points_nearer(home, goal, signposts, network)
  }
}

pub spec fn points_nearer(
  home: Home,
  goal: Home,
  signposts: [Signpost?],
  network: Network,
) -> Bool {
  if home == goal or home >= signposts.size { return true }
  here = signposts[home] else return true
  network.are_tied(home, here.next)
    and here.next < signposts.size
    and signposts[here.next] is some(there)
    and there.distance < here.distance
}

// Finds the shortest way to the goal from everywhere, by searching outward from it.
pub fn Network.signposts_to(self, goal: Home) -> List<Signpost?> {
  require goal < @ties.size
  claim all_lead_to(goal, result, self)
  claim terminates
  claim never panics

  var signposts: List<Signpost?> = List.filled(@ties.size, none)
  signposts[goal] = Signpost { next: goal, distance: 0 }
  var reached: List<Home> = [goal], searched = 0
  while searched < reached.size {
    invariant is_partway(goal, signposts, reached, searched, self)
    decreases @ties.size - searched

    home = reached[searched]
    here = signposts[home] else panic("a home that's been reached has a signpost")
    for tried, other in @ties[home] {
      invariant is_partway(goal, signposts, reached, searched, self)
      invariant searched < reached.size and reached[searched] == home and signposts[home] == here
      invariant every k in 0..tried { signposts[@ties[home][k]] is not none }

      if signposts[other] is none {
        signposts[other] = Signpost { next: home, distance: here.distance + 1 }
        reached.push(other)
      }
    }

    searched += 1
  }

  proof nobody_is_cut_off(goal, signposts, self)
  prove every home in 0..@ties.size { signposts[home] is not none } by {
    nobody_is_cut_off(home, signposts, self)
  }

  signposts
}

// The search has signposted just the homes that it has reached, and has been all round the first
// `searched` of them.
spec fn is_partway(
  goal: Home,
  signposts: [Signpost?],
  reached: [Home],
  searched: Int,
  network: Network,
) -> Bool {
  signposts.size == network.ties.size
    and goal < signposts.size
    and signposts[goal] is not none
    and 0 <= searched <= reached.size
    and reached.size + signposts.count(signpost => signpost is none) == signposts.size
    and (every home in reached {
      home < signposts.size and signposts[home] is some(here) and here.distance < reached.size
    })
    and (every home in 0..signposts.size { points_nearer(home, goal, signposts, network) })
    and (every home in 0..signposts.size { signposts[home] is none or reached.has(home) })
    and (every k in 0..searched {
      every other in network.ties[reached[k]] { signposts[other] is not none }
    })
}

// A search that has crossed every tie has either reached every home or none, since each is joined
// to the first through older and older neighbours.
proof fn nobody_is_cut_off(home: Home, signposts: [Signpost?], network: Network) {
  require home < signposts.size == network.ties.size
  require every one in 0..signposts.size {
    signposts[one] is none or every other in network.ties[one] { signposts[other] is not none }
  }

  claim (signposts[home] is none) == (signposts[0] is none)
  decreases home

  if home > 0 { nobody_is_cut_off(network.ties[home][0], signposts, network) }
}
