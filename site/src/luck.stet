// Everything about a rumour that's left to chance: who's told next, how long that takes, and what's
// misheard. The numbers here set the look of the city, and no rule depends on them.
import random { Rng }
import ./architecture { Address }
import ./ledger { Mishearing, Telling, Time }
import ./means { Means }
import ./network { Home }
import ./story { Detail, Slip, Story }

const slips: [Slip; _] = [-3, -2, -1, -1, 1, 1, 2, 3]

// A tuba drowns out conversations up to this many windows away.
pub const earshot = 11

// Nobody knows when a tuba `ends` until the rumour has been worked out, and it has been put away.
pub data Tuba { player: Home, begins: Time, ends: Time = Int.max_value() }

pub fn Tuba.is_out(self, time: Time) -> Bool { @begins <= time < @ends }

// Says that these are the earlier tubas, though some may have been put away since.
pub spec fn are_cut_short(tubas: [Tuba], earlier: [Tuba]) -> Bool {
  tubas.size == earlier.size and every k in 0..tubas.size {
    tubas[k].player == earlier[k].player
      and tubas[k].begins == earlier[k].begins
      and tubas[k].ends <= earlier[k].ends
  }
}

// Says that none of the tellings from this position on begins while its teller's tuba is out.
pub spec fn are_heeded_from(first: Size, tubas: [Tuba], tellings: [Telling]) -> Bool {
  every k in first..tellings.size {
    every tuba in tubas {
      tuba.player != tellings[k].teller or not (tuba.begins <= tellings[k].begins < tuba.ends)
    }
  }
}

pub type Luck { pub readonly addresses: [Address], pub readonly tubas: List<Tuba>, rng: Rng }
  claim every tuba in @tubas { tuba.player < @addresses.size }

pub fn Luck.new(addresses: [Address], seed: i128, tubas: [Tuba] = []) -> Luck {
  require tubas.all(tuba => tuba.player < addresses.size)

  Luck { addresses, tubas, rng: random.new(seed) }
}

pub fn Luck.is_playing(self, home: Home, time: Time) -> Bool {
  @tubas.any(tuba => tuba.player == home and tuba.is_out(time))
}

// A rewind can give one player several tubas. Any that hasn't begun yet is left for later.
pub fn Luck.put_tuba_away(edit self, player: Home, time: Time) {
  claim are_cut_short(@tubas, old @tubas) and not @is_playing(player, time)
  claim @addresses.size == old @addresses.size

  for edit tuba in @tubas {
    if tuba.player == player and tuba.is_out(time) { tuba.ends = time }
  }
}

pub fn Luck.put_tubas_away(edit self, time: Time) {
  claim are_cut_short(@tubas, old @tubas) and every tuba in @tubas { tuba.ends <= time }
  claim @addresses.size == old @addresses.size

  for edit tuba in @tubas { tuba.ends = min(tuba.ends, time) }
}

pub fn Luck.pick(edit self, choices: [Size]) -> Size {
  require choices.size > 0
  claim choices.has(result)

  choices[@rng.below(choices.size)]
}

pub fn Luck.any_home(edit self) -> Home {
  require @addresses.size > 0

  @rng.below(@addresses.size)
}

// The less truth that's left in a story, the faster it's told, which lets a new version overtake
// its parent. News lingers at the edge of a block, so that each tends to take one colour.
pub fn Luck.duration(edit self, teller: Home, listener: Home, true_details: Int) -> u16 {
  require teller < @addresses.size and listener < @addresses.size and 0 <= true_details <= 5

  (here, there) = (@addresses[teller], @addresses[listener])
  shyness = if here.block == there.block { 0 } else { @rng.below(4000) }
  u16(Int(Means.between(here, there).duration) + shyness + @rng.below(200 + true_details * 300))
}

// Nobody is shy during the race.
pub fn Luck.hurried_duration(edit self, teller: Home, listener: Home) -> u16 {
  require teller < @addresses.size and listener < @addresses.size

  u16(Int(Means.between(@addresses[teller], @addresses[listener]).duration) + @rng.below(300))
}

// Neighbours seldom get it wrong, but strangers from another block often do. The plain truth is the
// hardest thing to remember.
table odds_against_mishearing(are_strangers: Bool, is_true: Bool) -> Int {
  true  | true  => 2
  true  | false => 4
  false | true  => 50
  false | false => 600
}

pub fn Luck.mishearing(
  edit self,
  teller: Home,
  listener: Home,
  time: Time,
  story: Story,
  secret: Story,
) -> Mishearing? {
  require teller < @addresses.size and listener < @addresses.size

  are_strangers = @addresses[teller].block != @addresses[listener].block

  odds = if @is_drowned_out(listener, time) {
    3
  } else {
    odds_against_mishearing(are_strangers, story == secret)
  }

  if @rng.below(odds) > 0 { return none }

  // A second try makes the dull, true details the likelier ones to go.
  var detail = @any_detail()
  if story.word(detail) != secret.word(detail) { detail = @any_detail() }
  Mishearing { detail, slip: slips[@rng.below(slips.size)] }
}

fn Luck.is_drowned_out(self, listener: Home, time: Time) -> Bool {
  @tubas.any(
    tuba => tuba.is_out(time)
      and @addresses[tuba.player].squared_distance_to(@addresses[listener]) <= earshot * earshot
  )
}

fn Luck.any_detail(edit self) -> Detail { Detail.all[@rng.below(Detail.all.size)] }

// Until it begins, one more tuba changes neither what's misheard nor the luck that's still to come.
pub proof fn a_tuba_is_silent_until_it_begins(
  quiet: Luck,
  noisy: Luck,
  tuba: Tuba,
  teller: Home,
  listener: Home,
  time: Time,
  story: Story,
  secret: Story,
) {
  require noisy.tubas == quiet.tubas + [tuba] and time < tuba.begins
  require noisy.addresses == quiet.addresses and identical(noisy.rng, quiet.rng)
  require teller < quiet.addresses.size and listener < quiet.addresses.size
  claim identical(
    noisy.outcome(teller, listener, time, story, secret),
    quiet.outcome(teller, listener, time, story, secret),
  )
}

// A claim can't make a call that edits, so this makes it on a copy.
fn Luck.outcome(
  self,
  teller: Home,
  listener: Home,
  time: Time,
  story: Story,
  secret: Story,
) -> (Mishearing?, Rng) {
  require teller < @addresses.size and listener < @addresses.size
  claim never panics
  claim terminates

  var luck = copy self
  mishearing = luck.mishearing(teller, listener, time, story, secret)
  (mishearing, luck.rng)
}
