// A city is a cliff of blocks, with the balconies, pipes, walkways and strings that join its homes.
import random { Rng }
import ./architecture { Address, Plan, columns }
import ./means { are_in_reach, walkway_stride }
import ./network { Home, Network }

const telephone_count = 70

// `grid` says whose window is in each cell, row by row.
pub type City { pub readonly plan: Plan, pub readonly network: Network, grid: List<Home?> }

pub fn City.new(seed: u32) -> City {
  var rng = random.new(seed)
  plan = Plan(edit rng)
  var grid: List<Home?> = List.filled(columns * height_of(plan), none)
  for home, address in plan.addresses { grid[Int(address.row) * columns + address.column] = home }

  var city = City { plan, network: Network(), grid }
  for home in 1..architecture.home_count { city.move_in(home) }
  for _ in 0..telephone_count { city.string_telephone(edit rng) }
  for home in 0..architecture.home_count {
    if city.network.ties[home].size == 1 { city.befriend(home) }
  }

  city
}

fn height_of(plan: Plan) -> Int { plan.skyline.max() else panic("a city has columns") }

// The number of rows, from the quay to the highest roof.
pub fn City.height(self) -> Int { @grid.size / columns }

pub fn City.address(self, home: Home) -> Address { @plan.addresses[home] }

pub fn City.floor_of(self, home: Home) -> Size {
  address = @address(home)
  Int(address.row) - @plan.blocks[address.block].base
}

pub fn City.home_at(self, column: Int, row: Int) -> Home? {
  if 0 <= column < columns and 0 <= row < @height() { @grid[row * columns + column] } else { none }
}

// Ties a home to those that were built before it. Pipes run up both ends of every floor, so that
// news can always get round the subject.
fn City.move_in(edit self, home: Home) {
  address = @address(home)
  (column, row, block) = (Int(address.column), Int(address.row), @plan.blocks[address.block])
  (next_door, downstairs) = (@home_at(column - 1, row), @downstairs_from(address))

  // On the waterfront, and just above its alleys, the nearest neighbour may be in the last block.
  known = next_door
    else downstairs
    else @first_below(column - 1, row)
    else @home_at(column - 2, row)
    else panic("an alley is one column wide")
  _ = @network.add_home(known)

  pipe_spacing = 3 + Int(block.style) % 2
  if downstairs is some(other) {
    has_pipe =
      (column - block.left) % pipe_spacing == 0 or @ends_a_floor(home) or @ends_a_floor(other)
    if has_pipe { @network.tie(home, other) }
  }

  has_walkway = (block.top - row) % 5 == 3
  if has_walkway
      and (column - block.left) % walkway_stride == 0
      and @home_at(column - walkway_stride, row) is some(other)
      and other < home {
    @network.tie(home, other)
  }
}

fn City.ends_a_floor(self, home: Home) -> Bool {
  (column, row) = (Int(@address(home).column), @address(home).row)
  @home_at(column - 1, row) is none or @home_at(column + 1, row) is none
}

// A subject who knew only one person would have nobody to pass the story on to, so they meet
// someone from the next block.
fn City.befriend(edit self, loner: Home) {
  (here, friend) = (@address(loner), @network.ties[loner][0])
  strangers = List
    .filled_by(architecture.home_count, home => home)
    .filter(home => home != friend and @address(home).block != here.block)
  nearest = strangers.min_by(home => @address(home).squared_distance_to(here))
    else panic("a city has many blocks")
  @network.tie(loner, nearest)
}

// Side walls can hide one column for most of the cliff's height. The home above them then lets a
// string down to the next column, in place of a pipe.
fn City.downstairs_from(self, address: Address) -> Home? {
  below = try @first_below(address.column, address.row)
  if are_in_reach(address, @address(below)) { return below }

  [-1, 1]
    .filter_map(side => @first_below(Int(address.column) + side, address.row))
    .filter(home => are_in_reach(address, @address(home)))
    .min_by(home => @address(home).row)
}

fn City.first_below(self, column: Int, row: Int) -> Home? {
  for lower in reverse 0..row {
    if @home_at(column, lower) is some(home) { return home }
  }

  none
}

// Joins two homes that are a few blocks apart, which lets a rumour leap ahead of itself.
fn City.string_telephone(edit self, edit rng: Rng) {
  home = rng.below(architecture.home_count)
  from = @address(home)
  other =
    @home_at(Int(from.column) + 14 + rng.below(20), Int(from.row) - 14 + rng.below(29)) else return
  @network.tie(home, other)
}
