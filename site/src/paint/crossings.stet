// Finds where lines pass between cells. Paint travels only along the links that join the center of
// one cell to the next, so a line holds it back by crossing those links.
//
// A line could also run exactly through a center, and slip between two links. To rule that out,
// each center counts as being a hair to the right of where it is, and a far finer hair lower.
import ./grid { Grid, Link, Point, Square }
import ./pieces { Piece }

type Way = across | down

// Each link is listed from both of its ends.
pub fn links_crossed(piece: Piece, grid: Grid) -> List<Link> {
  var found = List<Link>()
  add_crossings(edit found, piece.start, piece.end, grid, :across)
  add_crossings(edit found, transposed(piece.start), transposed(piece.end), grid, :down)
  found
}

fn transposed(point: Point) -> Point { Point { x: point.y, y: point.x } }

// This is written for the links that lead across. For those that lead down, the piece comes
// transposed, so that a "row" here is a column of the grid.
fn add_crossings(edit found: List<Link>, a: Point, b: Point, grid: Grid, way: Way) {
  (start, end) = if a.y <= b.y { (a, b) } else { (b, a) }
  (dx, dy) = (end.x - start.x, end.y - start.y)
  (size, half) = (grid.cell_size, grid.cell_size / 2)
  (columns, rows) = if way == :across {
    (grid.columns(), grid.rows())
  } else {
    (grid.rows(), grid.columns())
  }

  // A piece that runs exactly through a center passes just before it, or else just after it.
  nudge = if way == :across or dx <= 0 { 1 } else { 0 }
  first_row = max((start.y - half).ceil_div(size), 0)
  for row in first_row..min((end.y - half).ceil_div(size), rows) {
    // This is where the piece meets the row, from the row's first center, multiplied by dy.
    reach = (start.x - half) * dy + (row * size + half - start.y) * dx
    column = (reach - nudge).floor_div(size * dy)
    if not (0 <= column < columns - 1) { continue }
    if way == :across {
      found.push(Link { from: Square { column, row }, direction: :right })
      found.push(Link { from: Square { column: column + 1, row }, direction: :left })
    } else {
      found.push(Link { from: Square { column: row, row: column }, direction: :down })
      found.push(Link { from: Square { column: row, row: column + 1 }, direction: :up })
    }
  }
}
