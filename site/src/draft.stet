// Joins a plan's homes by balconies, pipes, walkways and strings. The result is only a draft, until
// city.stet has inspected it.
import random { Rng }
import ./architecture { Address, Plan }
import ./grid { Grid }
import ./means { are_in_reach, walkway_stride }
import ./network { Home, Network }

const telephone_count = 70

pub data Draft { plan: Plan, network: Network, grid: Grid }

pub fn Draft.new(edit rng: Rng) -> Draft {
  plan = Plan(edit rng)
  var draft = Draft { grid: Grid(plan), plan, network: Network() }
  for home in 1..architecture.home_count { draft.move_in(home) }
  for _ in 0..telephone_count { draft.string_telephone(edit rng) }
  for home in 0..architecture.home_count {
    if draft.network.ties[home].size == 1 { draft.befriend(home) }
  }

  draft
}

fn Draft.address(self, home: Home) -> Address { @plan.addresses[home] }

// Ties a home to those that were built before it. Pipes run up both ends of every floor, so that
// news can get round the subject.
fn Draft.move_in(edit self, home: Home) {
  address = @address(home)
  (column, row, block) = (Int(address.column), Int(address.row), @plan.blocks[address.block])
  (next_door, downstairs) = (@grid.home_at(column - 1, row), @downstairs_from(address))

  // On the waterfront, and just above its alleys, the nearest neighbour may be in the last block.
  known = next_door
    else downstairs
    else @grid.first_below(column - 1, row)
    else @grid.home_at(column - 2, row)
    else panic("an alley is one column wide")
  _ = @network.add_home(known)

  pipe_spacing = 3 + Int(block.style) % 2
  if downstairs is some(other) {
    has_pipe =
      (column - block.left) % pipe_spacing == 0 or @ends_a_floor(home) or @ends_a_floor(other)
    if has_pipe { @network.tie(home, other) }
  }

  has_walkway = (block.top - row) % 5 == 3
  if has_walkway
      and (column - block.left) % walkway_stride == 0
      and @grid.home_at(column - walkway_stride, row) is some(other)
      and other < home {
    @network.tie(home, other)
  }
}

fn Draft.ends_a_floor(self, home: Home) -> Bool {
  (column, row) = (Int(@address(home).column), @address(home).row)
  @grid.home_at(column - 1, row) is none or @grid.home_at(column + 1, row) is none
}

// A subject who knew only one person would have nobody to pass the story on to, so they meet
// someone from the next block.
fn Draft.befriend(edit self, loner: Home) {
  (here, friend) = (@address(loner), @network.ties[loner][0])
  strangers = List
    .filled_by(architecture.home_count, home => home)
    .filter(home => home != friend and @address(home).block != here.block)
  nearest = strangers.min_by(home => @address(home).squared_distance_to(here))
    else panic("a city has many blocks")
  @network.tie(loner, nearest)
}

// Side walls can hide one column for most of the cliff's height. The home above them then lets a
// string down to the next column, in place of a pipe.
fn Draft.downstairs_from(self, address: Address) -> Home? {
  below = try @grid.first_below(address.column, address.row)
  if are_in_reach(address, @address(below)) { return below }

  [-1, 1]
      .filter_map(side => @grid.first_below(Int(address.column) + side, address.row))
      .filter(home => are_in_reach(address, @address(home)))
      .min_by(home => @address(home).row)
    else below
}

// Joins two homes that are a few blocks apart, which lets a rumour leap ahead of itself.
fn Draft.string_telephone(edit self, edit rng: Rng) {
  home = rng.below(architecture.home_count)
  from = @address(home)
  other = @grid.home_at(Int(from.column) + 14 + rng.below(20), Int(from.row) - 14 + rng.below(29))
    else return
  @network.tie(home, other)
}
