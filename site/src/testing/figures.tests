// Lines for tests to draw with.
import ../drawing/bank { Bank }
import ../drawing/drawing { Drawing, Layer }
import ../drawing/line { Knot, Line }
import ../paint/color { Color }
import ../paint/tint { clear }
import ./colors { blue, red, yellow }

// A line of straight pieces.
pub fn through(points: [(Int, Int)], left: Color = red, right: Color = blue) -> Line {
  Line {
    knots: points.map(((x, y)) => Knot { x, y, is_corner: true }),
    left: Bank.of(left),
    right: Bank.of(right),
  }
}

// The corners go clockwise.
pub fn polygon(corners: [(Int, Int)], inside: Color, outside: Color = blue) -> Line {
  Line { ..through(corners, left: outside, right: inside), is_loop: true }
}

// It's Clear outside, unless it's given a color there.
pub fn box(
  west: Int,
  north: Int,
  east: Int,
  south: Int,
  inside: Color,
  outside: Color? = none,
) -> Line {
  shape = polygon([(west, north), (east, north), (east, south), (west, south)], inside)
  Line { ..shape, left: outside.map(Bank.of) else clear_bank }
}

// It runs clockwise, so its right bank is the inner one.
pub fn circle(x: Int, y: Int, radius: Int, inside: Color = blue, outside: Color = red) -> Line {
  Line {
    knots: [
      Knot { x, y: y - radius },
      Knot { x: x + radius, y },
      Knot { x, y: y + radius },
      Knot { x: x - radius, y },
    ],
    is_loop: true,
    left: Bank.of(outside),
    right: Bank.of(inside),
  }
}

pub const clear_bank = Bank.of_tint(clear)

// The line with Clear on its left, which is the outside of a clockwise loop.
pub fn cleared(it: Line) -> Line { Line { ..it, left: clear_bank } }

// The same line, drawn from its other end.
pub fn reversed(it: Line) -> Line {
  Line { ..it, knots: it.knots.reversed(), left: it.right, right: it.left }
}

// The layers are numbered from the back.
pub fn layered(layers: [List<Line>]) -> Drawing {
  Drawing { layers: List.filled_by(layers.size, at => Layer { number: at + 1, lines: layers[at] }) }
}

// A layer that's one color all over.
pub fn plain(color: Color) -> List<Line> { [through([(100, 100), (200, 150)], color, color)] }

pub const horizon = through([(0, 500), (1200, 500)], left: blue, right: red)
pub const square = box(300, 400, 500, 600, yellow)

// Two halves of a horizon, which join if the second starts within 12 units of the first's end.
pub const west_half = through([(0, 400), (594, 400)], blue, red)
pub fn east_from(x: Int) -> Line { through([(x, 400), (1200, 400)], blue, red) }

// The lines are 8 units apart.
pub fn hatching(count: Int) -> List<Line> {
  List.filled_by(count, at => through([(400 + 8 * at, 300), (480 + 8 * at, 500)], blue, yellow))
}

// A stroke of a clockwise outline, which is blue outside and yellow inside.
pub fn stroke(points: [(Int, Int)]) -> Line { through(points, blue, yellow) }

// Its sides cross at (800, 400), and end 10 units apart.
pub fn spire(overshoot: Int) -> List<Line> {
  flare = 5 * 800 / overshoot
  [
    stroke([(0, 400 - flare), (800 + overshoot, 405)]),
    stroke([(800 + overshoot, 395), (0, 400 + flare)]),
  ]
}

// Four strokes go clockwise round a square, and each runs this far past both its corners.
pub fn square_of_strokes(past: Int) -> List<Line> {
  sides = [
    [(400 - past, 200), (800 + past, 200)],
    [(800, 200 - past), (800, 600 + past)],
    [(800 + past, 600), (400 - past, 600)],
    [(400, 600 + past), (400, 200 - past)],
  ]

  sides.map(ends => cleared(through(ends, right: yellow)))
}
