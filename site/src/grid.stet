// Finds a home by where its window is.
import ./architecture { Plan, columns }
import ./network { Home }

// `cells` says whose window is in each cell, row by row.
pub type Grid { cells: List<Home?> }

pub fn Grid.new(plan: Plan) -> Grid {
  height = plan.skyline.max() else panic("a city has columns")
  var cells: List<Home?> = List.filled(columns * height, none)
  for home, address in plan.addresses { cells[Int(address.row) * columns + address.column] = home }
  Grid { cells }
}

pub fn Grid.height(self) -> Int { @cells.size / columns }

pub fn Grid.home_at(self, column: Int, row: Int) -> Home? {
  if 0 <= column < columns and 0 <= row < @height() { @cells[row * columns + column] } else { none }
}

pub fn Grid.first_below(self, column: Int, row: Int) -> Home? {
  for lower in reverse 0..row {
    if @home_at(column, lower) is some(home) { return home }
  }

  none
}
