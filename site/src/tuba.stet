// A tuba is *out* from when the viewer starts it until it's put away. While it's out it can be
// seen, its player is too busy to gossip, and those nearby mishear. gossip.stet keeps to those
// rules.
import ./architecture { Address }
import ./ledger { Telling, Time }
import ./network { Home }

// A tuba drowns out conversations up to this many windows away.
pub const earshot = 11

// One in this many of those is misheard, as README.md and a dark window's bubble promise.
pub const odds_in_earshot = 3

// Nobody knows when a tuba `ends` until the rumour has been worked out, and it has been put away.
pub data Tuba { player: Home, begins: Time, ends: Time = Int.max_value() }

pub fn Tuba.is_out(self, time: Time) -> Bool { @begins <= time < @ends }

// Says that these are the earlier tubas, though some may have been put away since.
pub spec fn are_cut_short(tubas: [Tuba], earlier: [Tuba]) -> Bool {
  tubas.size == earlier.size and every k in 0..tubas.size {
    tubas[k].player == earlier[k].player
      and tubas[k].begins == earlier[k].begins
      and tubas[k].ends <= earlier[k].ends
  }
}

// Says that none of the tellings from this position on begins while its teller's tuba is out.
pub spec fn are_heeded_from(first: Size, tubas: [Tuba], tellings: [Telling]) -> Bool {
  every k in first..tellings.size {
    every tuba in tubas {
      tuba.player != tellings[k].teller or not (tuba.begins <= tellings[k].begins < tuba.ends)
    }
  }
}

// Says that each player is one of a town's homes.
pub spec fn are_in_town(tubas: [Tuba], home_count: Size) -> Bool {
  every tuba in tubas { tuba.player < home_count }
}

pub fn has_tuba_out(home: Home, time: Time, tubas: [Tuba]) -> Bool {
  tubas.any(tuba => tuba.player == home and tuba.is_out(time))
}

pub fn is_drowned_out(listener: Home, time: Time, tubas: [Tuba], addresses: [Address]) -> Bool {
  proved require listener < addresses.size and are_in_town(tubas, addresses.size)

  tubas.any(
    tuba => tuba.is_out(time)
      and addresses[tuba.player].squared_distance_to(addresses[listener]) <= earshot * earshot
  )
}

// A rewind can give one player several tubas. Any that hasn't begun yet is left for later.
pub fn put_away(edit tubas: List<Tuba>, player: Home, time: Time) {
  claim are_cut_short(tubas, old tubas) and not has_tuba_out(player, time, tubas)

  for edit tuba in tubas {
    if tuba.player == player and tuba.is_out(time) { tuba.ends = time }
  }
}

pub fn put_all_away(edit tubas: List<Tuba>, time: Time) {
  claim are_cut_short(tubas, old tubas) and every tuba in tubas { tuba.ends <= time }

  for edit tuba in tubas { tuba.ends = min(tuba.ends, time) }
}
