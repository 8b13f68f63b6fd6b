// Finds where lines pass between cells. Paint travels only along the links that join the center of
// one cell to the next, so a line holds it back by crossing those links.
//
// A line could also run exactly through a center, and slip between two links. To rule that out,
// each center counts as being a hair to the right of where it is, and a far finer hair lower.
import ../drawing/curve { Curve }
import ../drawing/line { Line, Softness }
import ../drawing/vector { Vector }
import ./grid { Grid, fine_per_unit }
import ./pigment { Paint }

// A link leads from a cell to the one on its right, or to the one below it.
type Way = across | down

// Offsets and slopes are multiplied by this, which is enough to tell any two different ones apart.
pub const precision = 1 << 30

// Sorting crossings puts those of each link together, in the order that paint would meet them.
pub data Crossing {
  near_cell: Int,
  far_cell: Int,
  offset: Int,  // From the near cell's center, in fine units.
  slope: Int,
  near_paint: Paint,
  far_paint: Paint,
  softness: Softness,
}

pub Crossing is Ordered

pub fn all_crossings(lines: [Line], grid: Grid) -> List<Crossing> {
  lines.flat_map(line => crossings_of(line, grid)).sorted()
}

fn crossings_of(line: Line, grid: Grid) -> List<Crossing> {
  curve = Curve.of(line)
  var found = List<Crossing>()
  for index in 1..curve.samples.size {
    along = curve.place_in_piece(index, 0.5).along
    piece = Piece {
      start: Point.nearest(curve.samples[index - 1].point),
      end: Point.nearest(curve.samples[index].point),
      left: line.left.paint_at(along, line.is_loop),
      right: line.right.paint_at(along, line.is_loop),
      softness: line.softness,
    }

    add_crossings(edit found, piece, grid, :across)
    add_crossings(edit found, piece.transposed(), grid, :down)
  }

  found
}

// A point in fine units.
data Point { x: Int, y: Int }

fn Point.nearest(point: Vector) -> Point {
  fine = point * F64(fine_per_unit)
  Point { x: fine.x.round().to_int_clamped(), y: fine.y.round().to_int_clamped() }
}

data Piece { start: Point, end: Point, left: Paint, right: Paint, softness: Softness }

fn Piece.reversed(self) -> Piece {
  Piece { ..self, start: @end, end: @start, left: @right, right: @left }
}

// Swapping x and y is a reflection, so it swaps the banks too.
fn Piece.transposed(self) -> Piece {
  (start, end) = (Point { x: @start.y, y: @start.x }, Point { x: @end.y, y: @end.x })
  Piece { ..self, start, end, left: @right, right: @left }
}

// This is written for the links that lead across. For those that lead down, the piece comes
// transposed, so that a "row" here is a column of the grid.
fn add_crossings(edit found: List<Crossing>, given: Piece, grid: Grid, way: Way) {
  piece = if given.start.y <= given.end.y { given } else { given.reversed() }
  (dx, dy) = (piece.end.x - piece.start.x, piece.end.y - piece.start.y)
  (size, half) = (grid.cell_size, grid.cell_size / 2)
  (columns, rows) = if way == :across {
    (grid.columns(), grid.rows())
  } else {
    (grid.rows(), grid.columns())
  }

  // A piece that runs exactly through a center passes just before it, or else just after it.
  nudge = if way == :across or dx <= 0 { 1 } else { 0 }
  first_row = max((piece.start.y - half).ceil_div(size), 0)
  for row in first_row..min((piece.end.y - half).ceil_div(size), rows) {
    // This is where the piece meets the row, from the row's first center, multiplied by dy.
    reach = (piece.start.x - half) * dy + (row * size + half - piece.start.y) * dx
    column = (reach - nudge).floor_div(size * dy)
    if not (0 <= column < columns - 1) { continue }
    near_cell = if way == :across { row * columns + column } else { column * rows + row }
    found.push(Crossing {
      near_cell,
      far_cell: near_cell + (if way == :across { 1 } else { rows }),
      offset: (reach - column * size * dy) * precision / dy,
      slope: (dx * precision).floor_div(dy),
      near_paint: piece.right,
      far_paint: piece.left,
      softness: piece.softness,
    })
  }
}
