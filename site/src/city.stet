// A city is a cliff of blocks, with the balconies, pipes, walkways and strings that join its homes.
import random
import ./architecture { Address, Plan }
import ./draft { Draft }
import ./grid { Grid }
import ./network { Home, Network }

pub type City { pub readonly plan: Plan, pub readonly network: Network, grid: Grid }

pub fn City.new(seed: u32) -> City {
  var rng = random.new(seed)
  Draft { plan, network, grid } = Draft(edit rng)
  City { plan, network, grid }
}

// The number of rows, from the quay to the highest roof.
pub fn City.height(self) -> Int { @grid.height() }

pub fn City.address(self, home: Home) -> Address { @plan.addresses[home] }

pub fn City.floor_of(self, home: Home) -> Size {
  address = @address(home)
  Int(address.row) - @plan.blocks[address.block].base
}

pub fn City.home_at(self, column: Int, row: Int) -> Home? { @grid.home_at(column, row) }
