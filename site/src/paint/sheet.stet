// A sheet is the grid with the lines laid over it. It says where the walls are, and which bank
// each cell beside a line takes its paint from.
import ../drawing/line { Line }
import ./color { Color, rgb }
import ./crossings { Crossing, all_crossings, precision }
import ./grid { CellSize, Grid }
import ./pigment { Paint }

pub type Wall = open | soft | hard

// Distances within a cell are measured in these parts of its side.
pub const cell_parts = 128

// The bank that's nearest to a cell's center.
pub data Shore { paint: Paint, softness: u8, distance: u8 }

pub data Cell {
  right: Wall = :open,
  below: Wall = :open,
  shore: Shore? = none,
  // How firmly the banks hold this cell to their paint, where a neighbor's pull is `cell_parts`.
  pull: u16 = 0,
}

// `beyond` has the color on the far side of each cell's shore. It's kept out of the cells, which
// are all that the spreading sees, and is only for smoothing edges.
pub data Sheet { columns: Size, cell_size: CellSize, cells: List<Cell>, beyond: List<Color> }
  where beyond.size == cells.size

pub fn Sheet.of(lines: [Line], grid: Grid) -> Sheet { Sheet.cut(all_crossings(lines, grid), grid) }

fn Sheet.cut(crossings: [Crossing], grid: Grid) -> Sheet {
  columns = grid.columns()
  var cells = List.filled(columns * grid.rows(), Cell {})
  var beyond = List.filled(cells.size, rgb(0))

  // The last cell of a row is numbered next to the first of the following row, so wall them apart.
  for row in 1..=grid.rows() { cells[row * columns - 1].right = :hard }

  for on_link in crossings.chunks_by(crossing => (crossing.near_cell, crossing.far_cell)) {
    (first, last) = (on_link[0], on_link[on_link.size - 1])
    (near, far) = (first.near_cell, first.far_cell)
    wall = if on_link.any(crossing => crossing.softness == 0) { Wall.hard } else { :soft }
    if far == near + 1 { cells[near].right = wall } else { cells[near].below = wall }

    // Of several lines that cross one link, each cell sees only the one that's nearest to it.
    (to_first, to_last) = (parts_along(first, grid), cell_parts - parts_along(last, grid))
    if cells[near].touch(shore_of(first.near_paint, first.softness, to_first)) {
      beyond[near] = first.far_paint.color()
    }

    if cells[far].touch(shore_of(last.far_paint, last.softness, to_last)) {
      beyond[far] = last.near_paint.color()
    }
  }

  Sheet { columns, cell_size: grid.cell_size, cells, beyond }
}

fn parts_along(crossing: Crossing, grid: Grid) -> Int {
  crossing.offset * cell_parts / (precision * grid.cell_size)
}

fn shore_of(paint: Paint, softness: Int, distance: Int) -> Shore {
  Shore { paint, softness: u8(softness), distance: u8(distance) }
}

// A bank pulls harder the closer it is, up to a limit that keeps the arithmetic well behaved.
// Returns whether this is now the cell's shore.
fn Cell.touch(edit self, shore: Shore) -> Bool {
  @pull += u16(cell_parts * cell_parts / max(Int(shore.distance), cell_parts / 16))
  is_nearest = shore.distance < (@shore?.distance else 255)
  if is_nearest { @shore = shore }
  is_nearest
}

// Whether a hard line passes within half a cell of the center, and so through the cell's pixel.
pub fn Cell.is_on_edge(self) -> Bool {
  @shore is some(shore) and shore.softness == 0 and shore.distance < cell_parts / 2
}

// Whether paint can get from a cell to the one on its right. Only a hard line stops it altogether.
pub fn Sheet.is_open_right(self, index: Size) -> Bool {
  index + 1 < @cells.size and @cells[index].right != :hard
}

pub fn Sheet.is_open_below(self, index: Size) -> Bool {
  index + @columns < @cells.size and @cells[index].below != :hard
}
