// Cuts lines into the short straight pieces that are laid over the grid.
import ../drawing/bank { Bank }
import ../drawing/curve { Curve, Sample, straight_ends }
import ../drawing/line { Coordinate, Knot, Line, Side, Softness }
import ../drawing/vector { Vector }
import ./geometry { turn }
import ./grid { Fine, Point, farthest, fine_per_unit }
import ./inset { Inset, inset_of }
import ./joins/joins { joined_pieces }
import ./pigment { Paint }

pub data Piece {
  start: Point,
  end: Point,
  left: Paint,
  right: Paint,
  softness: Softness,
  inset: Inset,
  origin: Origin,
}

// Which of its line's drawn pieces a piece comes from, and which banks give it its left and right.
pub data Origin { index: Size, left: Side = :left, right: Side = :right }

pub fn Origin.bank(self, side: Side) -> Side {
  if side == :left { @left } else { @right }
}

pub fn Piece.paint(self, side: Side) -> Paint {
  if side == :left { @left } else { @right }
}

// The order that the lines were drawn in is forgotten here, so nothing after this can depend on it.
pub fn in_painting_order(lines: [Line]) -> List<Line> { lines.sorted() }

pub fn all_pieces(lines: [Line]) -> List<Piece> {
  // Every line is there, and nothing else is.
  claim result == joined_pieces(in_painting_order(lines)).flatten()

  // That includes each loop and soft line, just as it's drawn.
  claim every line in lines {
    if line.is_loop or line.softness > 0 {
      every piece in pieces_of(line) { result.has(piece) }
    }
  }

  joined = joined_pieces(in_painting_order(lines))
  pieces = joined.flatten()
  prove every each_line in joined {
    every piece in each_line { pieces.has(piece) }
  }

  pieces
}

// A line's pieces, as it's drawn.
pub fn pieces_of(line: Line) -> List<Piece> {
  // The pieces go from the line's first knot to its last, with no break.
  claim result.size > 0 and every at in 1..result.size { result[at - 1].end == result[at].start }
  claim is_at(result[0].start, line.knots[0])
    and is_at(result[result.size - 1].end, line.last_knot())
  claim every piece in result {
    piece.softness == line.softness
      and keeps_one_color(line.left, piece.left)
      and keeps_one_color(line.right, piece.right)
  }

  claim every index, piece in result { piece.origin == Origin { index } }

  // Only a bank with some Clear on it gives any to a piece.
  claim every piece in result {
    adds_no_clear(line.left, piece.left) and adds_no_clear(line.right, piece.right)
  }

  // An open line stays where it's drawn, and so does a soft one.
  claim every piece in result { piece.inset == 0 or (line.is_loop and line.softness == 0) }

  // Rounding doesn't move either end.
  proof whole_units_are_exact(line.knots[0].x)
  proof whole_units_are_exact(line.knots[0].y)
  proof whole_units_are_exact(line.last_knot().x)
  proof whole_units_are_exact(line.last_knot().y)
  curve = Curve.of(line)
  points = curve.samples.map(sample => point_of(sample, line))
  prove is_at(points[0], line.knots[0])
  prove is_at(nearest_point(curve.samples[points.size - 1].point), line.last_knot())
  prove is_at(points[points.size - 1], line.last_knot())
  inset = if line.is_loop and line.softness == 0 { inset_of(points) } else { 0 }
  List.filled_by(points.size - 1, index => {
    along = curve.place_in_piece(index + 1, 0.5).along
    Piece {
      start: points[index],
      end: points[index + 1],
      left: line.left.paint_at(along, line.is_loop),
      right: line.right.paint_at(along, line.is_loop),
      softness: line.softness,
      inset,
      origin: Origin { index },
    }
  })
}

pub spec fn is_at(point: Point, knot: Knot) -> Bool {
  point.x == knot.x * fine_per_unit and point.y == knot.y * fine_per_unit
}

pub spec fn keeps_one_color(bank: Bank, paint: Paint) -> Bool {
  if bank.stops.all(stop => stop.tint() == bank.stops[0].tint()) { paint == bank.stops[0].paint() }
}

spec fn adds_no_clear(bank: Bank, paint: Paint) -> Bool {
  if bank.stops.all(stop => stop.clearness == 0) { paint.clearness == 0 }
}

// Rounding mustn't take a point off a straight side. Two lines that share that side would then
// weave through each other, and each would show on both sides.
fn point_of(sample: Sample, line: Line) -> Point {
  claim if straight_ends(line, sample.span) is some((from, to)) {
    turn(point_at(from), point_at(to), result) == 0
  }

  // The knots at the ends of the span stay where they are.
  claim every at in [sample.span, sample.span + 1] {
    if is_at(nearest_point(sample.point), line.knots[at.floor_mod(line.knots.size)]) {
      result == nearest_point(sample.point)
    }
  }

  point = nearest_point(sample.point)
  (from, to) = straight_ends(line, sample.span) else return point
  (start, dx, dy) = (point_at(from), to.x - from.x, to.y - from.y)
  (x, y) = (point.x - start.x, point.y - start.y)
  if x * dy == y * dx { return point }

  // Each step of dx and dy fine units is exactly on the side. It takes `fine_per_unit` of them to
  // reach its end, and a smooth line that doubles back overshoots by less than as many again.
  nearest = F64(x * dx + y * dy) / F64(dx * dx + dy * dy)
  steps = nearest.round().to_int_clamped(-fine_per_unit, 2 * fine_per_unit)
  Point { x: start.x + steps * dx, y: start.y + steps * dy }
}

pub fn point_at(knot: Knot) -> Point {
  Point { x: knot.x * fine_per_unit, y: knot.y * fine_per_unit }
}

pub fn position_of(point: Point) -> Vector {
  Vector { x: F64(point.x), y: F64(point.y) } / F64(fine_per_unit)
}

fn nearest_point(point: Vector) -> Point {
  Point { x: nearest_fine(point.x), y: nearest_fine(point.y) }
}

fn nearest_fine(units: F64) -> Fine {
  (units * F64(fine_per_unit)).round().to_int_clamped(-farthest, farthest)
}

proof fn whole_units_are_exact(units: Coordinate) {
  claim nearest_fine(F64(units)) == units * fine_per_unit

  prove ((F64(units) * 1000.0) - F64(units * 1000)).abs() <= 0.001
}
