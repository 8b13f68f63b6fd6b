// Shapes whose sides lie exactly on other lines.
import ../drawing/bank { Bank }
import ../drawing/line { Knot, Line, Softness }
import ../testing/colors { blue, red, white, yellow }
import ../testing/figures { box, horizon, polygon, reversed }
import ../testing/measures { center_of, clearance, width_of_cell }
import ../testing/pictures { color_in, picture_of }
import ./color { Color, rgb }
import ./grid { Grid, draft_grid, finished_grid }

// Each pixel has to have the right bank's color of the first of `layers` that it's on the right of,
// or else `rest`, if that's given. This leaves out the pixels that one of them runs through.
fn expect_fills(lines: List<Line>, grid: Grid, layers: [Line], rest: Color?) {
  picture = picture_of(lines, grid)
  width = width_of_cell(grid)
  for index in 0..picture.width * picture.height {
    (column, row) = (index % picture.width, index / picture.width)
    center = center_of(column, row, grid)
    if layers.any(it => clearance(center, it).abs() < 0.5 * width - 1e-9) { continue }
    layer = layers.first_where(it => clearance(center, it) > 0.0)
    wanted = layer?.right.stops[0].color else rest else continue
    expect (column, row, color_in(picture, column, row)) == (column, row, wanted)
  }
}

// Tries two lines in either order and drawn either way round, on both of the page's grids.
fn expect_fills_however_drawn(first: Line, second: Line, rest: Color) {
  var lines = [first, second].map(it => if each(false, true) { reversed(it) } else { it })
  expect_fills(lines, finished_grid, [first, second], rest)
  lines.reverse()
  expect_fills(lines, draft_grid, [first, second], rest)
}

const yellow_square = box(300, 300, 500, 500, yellow, outside: blue)

test "two squares that share a side keep their own colors" {
  set_time_limit(120s)
  outside = each(blue, white, rgb(0x000000))
  expect_fills_however_drawn(
    box(300, 300, 500, 500, yellow, outside: outside),
    box(500, 300, 700, 500, red, outside: outside),
    outside,
  )
}

test "two triangles that share a slanting side keep their own colors" {
  set_time_limit(120s)
  expect_fills_however_drawn(
    polygon([(300, 200), (700, 500), (300, 500)], yellow),
    polygon([(300, 200), (700, 200), (700, 500)], red),
    blue,
  )
}

test "a square that stands on a horizon keeps its color, and so does the ground" {
  set_time_limit(120s)
  expect_fills_however_drawn(yellow_square, horizon, blue)
}

test "a square against the inside of a box keeps its color, and so does all that's round it" {
  set_time_limit(120s)
  around = box(300, 200, 800, 600, blue, outside: white)
  expect_fills_however_drawn(yellow_square, around, white)
}

test "a hard loop beats a soft line that lies on it, from outside too" {
  soft = Line { ..box(300, 300, 500, 500, red, outside: white), softness: 40 }
  lines = [yellow_square, Line { ..soft, is_loop: each(false, true) }]
  expect_fills(lines, draft_grid, [yellow_square], blue)
}

test "between loops of the same area, the colors on each side settle it" {
  lines = [yellow_square, box(300, 300, 500, 500, red, outside: white)]
  expect_fills(lines, draft_grid, [lines[1]], blue)
}

type Lean = Int where -60 <= it <= 60
type Stride = Int where 15 <= it <= 60

// A skewed lattice, on which shapes can share all or part of a side at any slant.
data Lattice { origin: (Lean, Lean), length: Stride, rise: Lean, skew: Lean, quarter_turns: u8 }

fn Lattice.points(self, steps: [(Int, Int)]) -> List<(Int, Int)> {
  steps.map(((a, b)) => {
    var x = a * @length + b * (@skew / 5 - @rise), y = a * @rise + b * @length
    for _ in 0..@quarter_turns % 4 { (x, y) = (-y, x) }
    (600 + @origin.0 + x, 400 + @origin.1 + y)
  })
}

// How a line looks, and which way round it's drawn.
data Style { inside: Color, outside: Color, is_turned: Bool }

fn Style.drawn(self, it: Line) -> Line {
  colored = Line { ..it, left: Bank.of(@outside), right: Bank.of(@inside) }
  if @is_turned { reversed(colored) } else { colored }
}

// Its centers are at 10, 30 and so on, so lines often run exactly through them.
const coarse = Grid { cell_size: 20_000 }

// None of these crosses itself. Each has a side from (0, 0) to (4, 0), and holds `heart`.
const hosts: List<List<(Int, Int)>> = [
  [(0, 0), (4, 0), (0, 4)],
  [(2, 1), (0, 4), (0, 0), (4, 0), (4, 2)],                  // A notch.
  [(0, 0), (4, 0), (2, 2), (1, 1), (2, 2), (0, 4)],          // A slit.
  [(0, 0), (4, 0), (2, 2), (3, 3), (2, 3), (2, 2), (0, 4)],  // A second part, on one corner.
]

const heart = [(0, 0), (4, 0), (2, 1)]

// Each of these lies along that side, from outside. The Bool says whether it's a loop.
const neighbors: List<(Bool, List<(Int, Int)>)> = [
  (false, [(-1, 0), (2, 0), (5, 0)]),
  (false, [(1, 0), (3, 0)]),
  (true, [(1, 0), (3, 0), (2, -1)]),
  (true, [(-1, 0), (6, 0), (2, -5)]),
  (true, [(0, 0), (7, 0), (0, 7)]),                        // It goes all round the host.
  (true, [(1, 0), (3, 0), (0, -3), (4, -3)]),              // A figure of eight.
  (true, [(1, 0), (3, 0), (1, -2), (3, -2)]),              // One whose halves are equal.
  (true, [(3, 0), (-1, 0), (-2, -1), (-1, -1), (-1, 0)]),  // A spike with no width.
]

test "a loop keeps out the colors of any line that lies along it from outside" (
  lattice: Lattice,
  styles: (Style, Style),
  softness: Softness?,
  choices: (u8, u8),
  is_smooth: Bool,
) {
  host = styles.0.drawn(polygon(lattice.points(hosts[choices.0 % hosts.size]), yellow))
  (is_loop, steps) = neighbors[choices.1 % neighbors.size]
  knots = lattice.points(steps).map(((x, y)) => Knot { x, y, is_corner: is_loop or not is_smooth })
  neighbor = styles.1.drawn(Line { ..host, knots, is_loop, softness: softness else 0 })
  expect_fills([host, neighbor], coarse, [polygon(lattice.points(heart), styles.0.inside)], none)
}

test "a loop's outer color doesn't get past a larger loop that it lies along" (
  lattice: Lattice,
  inner: Style,
  outer: Style,
) {
  small = polygon(lattice.points([(1, 0), (3, 0), (1, 2)]), inner.inside)
  large = polygon(lattice.points([(0, 0), (5, 0), (0, 5)]), outer.inside)
  lines = [Style { ..inner, outside: outer.inside }.drawn(small), outer.drawn(large)]
  expect_fills(lines, coarse, [small, large], outer.outside)
}

test "a loop keeps out the colors of a line that shares a curved side" (
  given: Lattice,
  styles: (Style, Style),
) {
  lattice = Lattice { ..given, skew: 0 }
  var host = polygon(lattice.points([(0, 0), (2, -1), (4, 0), (0, 4)]), yellow)
  host.knots[1].is_corner = false
  neighbor = Line { ..host, knots: host.knots[..3].list(), is_loop: false }
  lines = [styles.0.drawn(host), styles.1.drawn(neighbor)]
  expect_fills(lines, coarse, [polygon(lattice.points(heart), styles.0.inside)], none)
}
