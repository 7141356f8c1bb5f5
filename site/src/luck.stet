// Everything about a rumour that's left to chance: who's told next, how long that takes, and what's
// misheard. The numbers here set the look of the city, and no rule depends on them.
import random { Rng }
import ./architecture { Address }
import ./ledger { Mishearing }
import ./means { Means }
import ./network { Home }
import ./story { Detail, Slip, Story }

const slips: [Slip; _] = [-3, -2, -1, -1, 1, 1, 2, 3]

pub type Luck { pub readonly addresses: [Address], rng: Rng }

pub fn Luck.new(addresses: [Address], seed: i128) -> Luck {
  Luck { addresses, rng: random.new(seed) }
}

pub fn Luck.pick(edit self, choices: [Size]) -> Size {
  require choices.size > 0
  claim choices.has(result)

  choices[@rng.below(choices.size)]
}

pub fn Luck.any_home(edit self) -> Home {
  require @addresses.size > 0

  @rng.below(@addresses.size)
}

// The less truth that's left in a story, the faster it's told, which lets a new version overtake
// its parent. News lingers at the edge of a block, so that each tends to take one colour.
pub fn Luck.duration(edit self, teller: Home, listener: Home, true_details: Int) -> u16 {
  require teller < @addresses.size and listener < @addresses.size and 0 <= true_details <= 5

  (here, there) = (@addresses[teller], @addresses[listener])
  shyness = if here.block == there.block { 0 } else { @rng.below(4000) }
  u16(Int(Means.between(here, there).duration) + shyness + @rng.below(200 + true_details * 300))
}

// Nobody is shy during the race.
pub fn Luck.hurried_duration(edit self, teller: Home, listener: Home) -> u16 {
  require teller < @addresses.size and listener < @addresses.size

  u16(Int(Means.between(@addresses[teller], @addresses[listener]).duration) + @rng.below(300))
}

// Neighbours seldom get it wrong, but strangers from another block often do. The plain truth is the
// hardest thing to remember.
pub table odds_against_mishearing(are_strangers: Bool, is_true: Bool) -> Int {
  true  | true  => 2
  true  | false => 4
  false | true  => 50
  false | false => 600
}

// What's misheard in a telling of this story, which goes wrong one time in `odds`. It's inline
// because it's asked of every telling, while the page waits.
pub inline fn Luck.mishearing(edit self, odds: Int, story: Story, secret: Story) -> Mishearing? {
  require odds > 0

  if @rng.below(odds) > 0 { return none }

  // A second try makes the dull, true details the likelier ones to go.
  var detail = @any_detail()
  if story.word(detail) != secret.word(detail) { detail = @any_detail() }
  Mishearing { detail, slip: slips[@rng.below(slips.size)] }
}

fn Luck.any_detail(edit self) -> Detail { Detail.all[@rng.below(Detail.all.size)] }
