// Piles apartment blocks into a cliff. The city stands on a grid that has a cell for each window,
// with columns counted from the left, and rows from the quay up.
import math { pi }
import random { Rng }
import shading { noise, vec2 }

pub const home_count = 40_000
pub const columns = 400

// No window is built in the rows just behind a roof.
pub const roof_rows = 2

pub type Roof = gables | mansard | dome | water_tanks | garden | battlements | pagoda

// A block has windows in `width` columns, from the row `base` to the one below `top`, except where
// the blocks in front of it hide them. `style` picks its paint and the shape of its windows.
pub data Block { left: Int, width: Int, base: Int, top: Int, roof: Roof, style: u16 }

// Where a home's window is. `block` is a position in the list of blocks.
pub data Address { column: u16, row: u16, block: u16 }

pub fn Address.squared_distance_to(self, other: Address) -> Int {
  (across, up) = (Int(@column) - other.column, Int(@row) - other.row)
  across * across + up * up
}

// Blocks are listed from front to back, and each one's homes from left to right and then upward.
// `skyline` has the lowest row of each column that nothing hides.
pub type Plan {
  pub readonly blocks: List<Block> = [],
  pub readonly addresses: List<Address> = [],
  pub readonly skyline: List<Int> = List.filled(columns, 0),
}

pub fn Plan.new(edit rng: Rng) -> Plan {
  outline = cliff_outline(edit rng)
  var plan = Plan {}
  plan.build_waterfront(edit rng)
  while plan.addresses.size < home_count {
    plan.build_behind(plan.lowest_column(outline), edit rng)
  }

  plan
}

// How high each column should grow, compared with the others.
fn cliff_outline(edit rng: Rng) -> List<F64> {
  (crags, summit) = (F32(rng.float() * 100.0), 0.48 + rng.float() * 0.2)
  List.filled_by(columns, column => {
    across = (F64(column) + 0.5) / F64(columns)
    shoulders = (across * pi).sin().pow(0.5)
    peak = (-((across - summit) * 5.0).powi(2)).exp()
    0.1 + shoulders * (0.6 + 0.35 * peak + 0.45 * F64(noise(vec2(F32(across * 8.0), crags))))
  })
}

fn Plan.lowest_column(self, outline: [F64]) -> Int {
  var lowest = 0
  for column, height in @skyline {
    if F64(height) / outline[column] < F64(@skyline[lowest]) / outline[lowest] { lowest = column }
  }

  lowest
}

fn Plan.build_waterfront(edit self, edit rng: Rng) {
  var left = 0
  while left < columns {
    width = if columns - left < 22 { columns - left } else { 7 + rng.below(9) }
    @build(left, width, 5 + rng.below(10), edit rng)
    left += width + 1
  }
}

// Tries a few sites that cover the column, and takes the most level. The top floors clear every
// roof in front, so the block's windows are all in one piece.
fn Plan.build_behind(edit self, column: Int, edit rng: Rng) {
  width = 6 + rng.below(12)
  sites = List.filled_by(5, _ => (column - rng.below(width)).clamp(0, columns - width))
  left = sites.min_by(site => @highest_roof(site, width)) else panic("there are five sites")
  @build(
    left,
    width,
    max(@highest_roof(left, width) + 3, @skyline[column] + 9 + rng.below(10)),
    edit rng,
  )
}

fn Plan.highest_roof(self, left: Int, width: Int) -> Int {
  @skyline[left..left + width].max() else panic("a block has some width")
}

// The last block stops short, as soon as the city has all of its homes.
fn Plan.build(edit self, left: Int, width: Int, planned_top: Int, edit rng: Rng) {
  base = @skyline[left..left + width].min() else panic("a block has some width")
  var top = base
  while top < planned_top and @addresses.size < home_count {
    @build_floor(left, width, top)
    top += 1
  }

  roof = Roof.all[rng.below(Roof.all.size)]
  @blocks.push(Block { left, width, base, top, roof, style: u16(rng.below(10_000)) })

  // A block's side walls hide one more column on each side.
  for column in max(left - 1, 0)..min(left + width + 1, columns) {
    @skyline[column] = max(@skyline[column], top + roof_rows)
  }
}

fn Plan.build_floor(edit self, left: Int, width: Int, row: Int) {
  for column in left..left + width {
    if row >= @skyline[column] and @addresses.size < home_count {
      @addresses.push(Address { column: u16(column), row: u16(row), block: u16(@blocks.size) })
    }
  }
}
