// A sheet is the grid with the lines laid over it. It says where the walls are, and which bank
// each cell beside a line takes its paint from.
import ../drawing/line { Line }
import ./grid { CellSize, Grid, Square, longest_row, most_cells }
import ./outlook { Outlook, Shore, Sight, Surroundings, cell_parts, survey }
import ./pieces { all_pieces }
import ./tint { Tint, clear }

pub type Wall = open | soft | hard

pub data Cell {
  right: Wall = :open,
  below: Wall = :open,
  // The bank that's nearest to the center.
  shore: Shore? = none,
  // How firmly the banks hold this cell to their paint, where a neighbor's pull is `cell_parts`.
  pull: u16 = 0,
}

// `beyond` has the color on the far side of each cell's shore. It's kept out of the cells, which
// are all that the spreading sees, and is only for smoothing edges.
pub data Sheet { columns: Size, cell_size: CellSize, cells: List<Cell>, beyond: List<Tint> }
  where beyond.size == cells.size
    and 0 < columns <= longest_row
    and cells.size <= min(columns * longest_row, most_cells)

pub fn Sheet.of(lines: [Line], grid: Grid) -> Sheet {
  Sheet.cut(survey(all_pieces(lines), grid), grid)
}

pub fn Sheet.cut(seen: Map<Square, Surroundings>, grid: Grid) -> Sheet {
  proved require every square, _ in seen { grid.has(square) }
  claim is_cut_from(result, seen, grid)

  columns = grid.columns()
  var cells = List.filled(grid.cell_count(), Cell {})
  var beyond = List.filled(cells.size, clear)

  // The last cell of a row is numbered next to the first of the following row, so wall them apart.
  for row in 0..grid.rows() {
    invariant every index, cell in cells {
      cell == Cell {
        right: if grid.square_at(index).column == columns - 1 and grid.square_at(index).row < row {
          :hard
        } else {
          :open
        },
      }
    }

    cells[grid.index_of(Square { column: columns - 1, row })].right = :hard
  }

  for square, around in seen {
    invariant every index, cell in cells {
      is_amid(
        cell,
        beyond[index],
        if _rest.has(grid.square_at(index)) {
          Surroundings {}
        } else {
          surroundings_at(seen, index, grid)
        },
        grid.square_at(index).column == columns - 1,
      )
    }

    index = grid.index_of(square)
    cells[index] = Cell.amid(around, is_last_in_row: square.column == columns - 1)
    if nearest_of(around) is some(sight) { beyond[index] = sight.beyond }
  }

  Sheet { columns, cell_size: grid.cell_size, cells, beyond }
}

pub spec fn is_cut_from(sheet: Sheet, seen: Map<Square, Surroundings>, grid: Grid) -> Bool {
  sheet.columns == grid.columns()
    and sheet.cell_size == grid.cell_size
    and sheet.cells.size == grid.cell_count()
    and every index, cell in sheet.cells {
      is_amid(
        cell,
        sheet.beyond[index],
        surroundings_at(seen, index, grid),
        grid.square_at(index).column == grid.columns() - 1,
      )
    }
}

pub spec fn surroundings_at(
  seen: Map<Square, Surroundings>,
  index: Size,
  grid: Grid,
) -> Surroundings {
  seen.get(grid.square_at(index)) else Surroundings {}
}

spec fn is_amid(cell: Cell, beyond: Tint, around: Surroundings, is_last_in_row: Bool) -> Bool {
  cell == Cell.amid(around, is_last_in_row)
    and if nearest_of(around) is some(sight) { beyond == sight.beyond }
}

fn Cell.amid(around: Surroundings, is_last_in_row: Bool) -> Cell {
  Cell {
    right: if is_last_in_row { :hard } else { wall_of(around.right) },
    below: wall_of(around.down),
    shore: nearest_of(around)?.shore,
    pull: pull_of(around.up) + pull_of(around.left) + pull_of(around.right) + pull_of(around.down),
  }
}

fn nearest_of(around: Surroundings) -> Sight? {
  nearer(
    nearer(around.up?.nearest, around.left?.nearest),
    nearer(around.right?.nearest, around.down?.nearest),
  )
}

fn nearer(a: Sight?, b: Sight?) -> Sight? {
  (first, second) = (a else return b, b else return a)
  if second.shore.distance < first.shore.distance { second } else { first }
}

fn wall_of(outlook: Outlook?) -> Wall {
  if (outlook else return :open).is_blocked { :hard } else { :soft }
}

// A bank pulls harder the closer it is, up to a limit that keeps the arithmetic well behaved.
fn pull_of(outlook: Outlook?) -> u16 {
  distance = outlook?.nearest.shore.distance else return 0
  u16(cell_parts * cell_parts / max(Int(distance), cell_parts / 16))
}

// Whether a hard line passes within half a cell of the center, and so through the cell's pixel.
pub fn Cell.is_on_edge(self) -> Bool {
  @shore is some(shore) and shore.softness == 0 and shore.distance < cell_parts / 2
}

// Whether paint can get from a cell to the one on its right. Only a hard line stops it altogether.
pub fn Sheet.is_open_right(self, index: Size) -> Bool {
  index + 1 < @cells.size and @cells[index].right != :hard
}

pub fn Sheet.is_open_below(self, index: Size) -> Bool {
  index + @columns < @cells.size and @cells[index].below != :hard
}
