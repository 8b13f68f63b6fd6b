// The tests' own geometry. It checks the program's and the claims', so it's kept apart from both.
import ../drawing/line { Line }
import ../drawing/vector { Vector }
import ../paint/grid { Grid }

// This is positive if the way from a to b and on to c turns right.
pub fn turn(a: (Int, Int), b: (Int, Int), c: (Int, Int)) -> Int {
  (b.0 - a.0) * (c.1 - a.1) - (b.1 - a.1) * (c.0 - a.0)
}

// How far a point is to the right of the nearest of a convex shape's sides, or of a straight line.
pub fn clearance(point: Vector, it: Line) -> F64 {
  var least = 1e9
  for at in 0..it.knots.size - (if it.is_loop { 0 } else { 1 }) {
    (start, end) = (it.knots[at].point(), it.knots[(at + 1) % it.knots.size].point())
    least = min(least, (start - point).dot((end - start).unit().turned_left()))
  }

  least
}

pub fn center_of(column: Int, row: Int, grid: Grid) -> Vector {
  Vector { x: F64(column) + 0.5, y: F64(row) + 0.5 } * width_of_cell(grid)
}

pub fn width_of_cell(grid: Grid) -> F64 { F64(grid.cell_size) / 1000.0 }
