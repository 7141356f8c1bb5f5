// A city is a cliff of blocks, with the balconies, pipes, walkways and strings that join its homes.
import random
import ./architecture { Address, Plan }
import ./bottlenecks { has_no_bottleneck }
import ./draft { Draft }
import ./grid { Grid }
import ./means { are_in_reach }
import ./network { Home, Network }

pub type City { pub readonly plan: Plan, pub readonly network: Network, grid: Grid }
  claim @plan.addresses.size == 40_000 and @network.ties.size == 40_000
  // News can get round any one home.
  claim has_no_bottleneck(@network)
  // Homes that talk are under 34 columns and 60 rows apart.
  claim every home in 0..40_000 {
    every other in @network.ties[home] {
      -34 < Int(@plan.addresses[home].column) - @plan.addresses[other].column < 34
        and -60 < Int(@plan.addresses[home].row) - @plan.addresses[other].row < 60
    }
  }

// Now and then a draft has a corner that hangs on one home, and the seed goes on to draw another.
pub fn City.new(seed: u32) -> City {
  var rng = random.new(seed)
  loop {
    if inspected(Draft(edit rng)) is some(city) { return city }
  }
}

fn inspected(take draft: Draft) -> City? {
  Draft { plan, network, grid } = take draft
  is_sound = plan.addresses.size == architecture.home_count == network.home_count()
    and are_all_in_reach(network, plan.addresses)
    and bottlenecks.are_ruled_out(network)
  if is_sound { City { plan, network, grid } } else { none }
}

fn are_all_in_reach(network: Network, addresses: [Address]) -> Bool {
  require network.home_count() == addresses.size
  claim result == every home in 0..addresses.size {
    every other in network.ties[home] { are_in_reach(addresses[home], addresses[other]) }
  }

  for home, others in network.ties {
    if not others.all(other => are_in_reach(addresses[home], addresses[other])) { return false }
  }

  true
}

// The number of rows, from the quay to the highest roof.
pub fn City.height(self) -> Int { @grid.height() }

pub fn City.address(self, home: Home) -> Address { @plan.addresses[home] }

pub fn City.floor_of(self, home: Home) -> Size {
  address = @address(home)
  Int(address.row) - @plan.blocks[address.block].base
}

pub fn City.home_at(self, column: Int, row: Int) -> Home? { @grid.home_at(column, row) }
