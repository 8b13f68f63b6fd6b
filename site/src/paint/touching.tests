// Shapes whose sides lie exactly on other lines.
import ../drawing/figures { through }
import ../drawing/line { Line }
import ../drawing/vector { Vector }
import ../visitor { blue, red, white, yellow }
import ./color { Color, rgb }
import ./grid { Grid, draft_grid, finished_grid }
import ./picture { picture_of, pixel }

// The corners go clockwise.
fn shape(corners: [(Int, Int)], inside: Color, outside: Color = blue) -> Line {
  Line { ..through(corners, left: outside, right: inside), is_loop: true }
}

fn box(west: Int, north: Int, east: Int, south: Int) -> List<(Int, Int)> {
  [(west, north), (east, north), (east, south), (west, south)]
}

// The same line, drawn from its other end.
fn turned_round(it: Line) -> Line {
  Line { ..it, knots: it.knots.reversed(), left: it.right, right: it.left }
}

// How far a point is to the right of the nearest of a convex shape's sides, or of a straight line.
fn clearance(point: Vector, it: Line) -> F64 {
  var least = 1e9
  for at in 0..it.knots.size - (if it.is_loop { 0 } else { 1 }) {
    (start, end) = (it.knots[at].point(), it.knots[(at + 1) % it.knots.size].point())
    least = min(least, (start - point).dot((end - start).unit().turned_left()))
  }

  least
}

// Each pixel has to have the right bank's color of the first of `layers` that it's on the right of,
// or else `rest`. This leaves out the pixels that one of them runs through.
fn expect_fills(lines: List<Line>, grid: Grid, layers: [Line], rest: Color) {
  picture = picture_of(lines, grid)
  width = F64(grid.cell_size) / 1000.0
  for index in 0..picture.width * picture.height {
    (column, row) = (index % picture.width, index / picture.width)
    center = Vector { x: F64(column) + 0.5, y: F64(row) + 0.5 } * width
    if layers.any(it => clearance(center, it).abs() < 0.5 * width - 1e-9) { continue }
    wanted = layers.first_where(it => clearance(center, it) > 0.0)?.right.stops[0].color else rest
    expect (column, row, pixel(picture.bytes, index)) == (column, row, wanted)
  }
}

// Tries two lines in either order and drawn either way round, on both of the page's grids.
fn expect_fills_however_drawn(first: Line, second: Line, rest: Color) {
  var lines = [first, second].map(it => if each(false, true) { turned_round(it) } else { it })
  expect_fills(lines, finished_grid, [first, second], rest)
  lines.reverse()
  expect_fills(lines, draft_grid, [first, second], rest)
}

const yellow_square = shape(box(300, 300, 500, 500), yellow)

test "two squares that share a side keep their own colors" {
  set_time_limit(120s)
  outside = each(blue, white, rgb(0x000000))
  expect_fills_however_drawn(
    shape(box(300, 300, 500, 500), yellow, outside: outside),
    shape(box(500, 300, 700, 500), red, outside: outside),
    outside,
  )
}

test "two triangles that share a slanting side keep their own colors" {
  set_time_limit(120s)
  expect_fills_however_drawn(
    shape([(300, 200), (700, 500), (300, 500)], yellow),
    shape([(300, 200), (700, 200), (700, 500)], red),
    blue,
  )
}

test "a square that stands on a horizon keeps its color, and so does the ground" {
  set_time_limit(120s)
  horizon = through([(0, 500), (1200, 500)], left: blue, right: red)
  expect_fills_however_drawn(yellow_square, horizon, blue)
}

test "a square against the inside of a box keeps its color, and so does all that's round it" {
  set_time_limit(120s)
  around = shape(box(300, 200, 800, 600), blue, outside: white)
  expect_fills_however_drawn(yellow_square, around, white)
}
