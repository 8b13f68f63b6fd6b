// The page is painted as a grid of square cells, which are numbered row by row.
import ../drawing/line { page_height, page_width }

// Lines are laid over the grid in whole numbers of these fine units, so nothing is left to
// rounding.
pub const fine_per_unit = 1000

// The side of a cell, in fine units.
pub type CellSize = Int where 500 <= it <= 50_000

// These are the finest grid's.
pub const longest_row = 2400
pub const most_cells = longest_row * 1600

pub data Grid { cell_size: CellSize }

// The page paints on these two.
pub const draft_grid = Grid { cell_size: 3200 }
pub const finished_grid = Grid { cell_size: 1000 }

pub fn Grid.columns(self) -> Int { @cells_in(page_width * fine_per_unit) }
pub fn Grid.rows(self) -> Int { @cells_in(page_height * fine_per_unit) }

// A cell counts only if its center is on the page. Otherwise paint could go through it, round the
// end of a line that stops at the page's edge.
fn Grid.cells_in(self, length: Int) -> Int {
  require 100_000 <= length <= page_width * fine_per_unit
  claim 2 <= result <= longest_row
  claim every count in 0..result { 0 < @center_at(count) < length }
  claim @center_at(-1) < 0 and @center_at(result) >= length

  (length - @cell_size / 2).ceil_div(@cell_size)
}

// A point in fine units. No curve swings nearly as far as this from its knots.
pub const farthest = 10_000 * fine_per_unit
pub type Fine = Int where -farthest <= it <= farthest
pub data Point { x: Fine, y: Fine }

// Where a cell is in the grid.
pub data Square { column: Int, row: Int }

pub fn Grid.has(self, square: Square) -> Bool {
  0 <= square.column < @columns() and 0 <= square.row < @rows()
}

pub fn Grid.cell_count(self) -> Size {
  claim result <= most_cells

  @columns() * @rows()
}

pub fn Grid.index_of(self, square: Square) -> Size {
  require @has(square)
  claim result < @cell_count() and @square_at(result) == square

  square.row * @columns() + square.column
}

pub spec fn Grid.square_at(self, index: Size) -> Square {
  claim if index < @cell_count() {
    @has(result) and result.row * @columns() + result.column == index
  }

  Square { column: index % @columns(), row: index / @columns() }
}

// The squares just beyond the page's edge have centers too, though they aren't painted.
pub fn Grid.center(self, square: Square) -> Point {
  require -1 <= square.column <= @columns(), -1 <= square.row <= @rows()

  Point { x: @center_at(square.column), y: @center_at(square.row) }
}

// How far the centers of a column are from the left edge, or those of a row from the top.
pub fn Grid.center_at(self, count: Int) -> Int {
  require -1 <= count <= longest_row

  count * @cell_size + @cell_size / 2
}

pub type Direction = up | left | right | down

// The way from the center of one cell to the center of the next. A cell at the page's edge has a
// link that leads off the page, by which it sees a line that lies along that edge.
pub data Link { from: Square, direction: Direction }

pub fn Link.is_level(self) -> Bool { @direction is :left | :right }
pub fn Link.is_forward(self) -> Bool { @direction is :right | :down }
