// Changes to a line's shape.
import ../drawing/curve { Place }
import ../drawing/line {
  Knot, Line, greatest_coordinate, least_coordinate, page_height, page_width,
}

// Moves a line as far as it can go without leaving the page altogether.
pub fn move_by(edit line: Line, dx: Int, dy: Int) {
  // Moving never bends a line, and changes nothing else about it.
  claim line == Line { ..old line, knots: line.knots } and line.knots.size == old line.knots.size
  claim every at, knot in line.knots {
    knot.x - (old line.knots)[at].x == line.knots[0].x - (old line.knots)[0].x
      and knot.y - (old line.knots)[at].y == line.knots[0].y - (old line.knots)[0].y
      and knot.is_corner == (old line.knots)[at].is_corner
  }

  // It goes the whole way if that leaves it on the page.
  claim if every knot in old line.knots {
    0 <= knot.x + dx <= page_width and 0 <= knot.y + dy <= page_height
  } {
    line.knots[0].x == (old line.knots)[0].x + dx and line.knots[0].y == (old line.knots)[0].y + dy
  }

  across = allowed_shift(line.knots.map(knot => Int(knot.x)), dx, page_width)
  down = allowed_shift(line.knots.map(knot => Int(knot.y)), dy, page_height)
  line.knots = line.knots.map(knot => Knot { ..knot, x: knot.x + across, y: knot.y + down })
}

fn allowed_shift(coordinates: [Int], wanted: Int, page_size: Int) -> Int {
  (low, high) = (coordinates.min() else 0, coordinates.max() else 0)
  most_back = max(min(-high, 0), least_coordinate - low)
  most_forward = min(max(page_size - low, 0), greatest_coordinate - high)
  wanted.clamp(most_back, most_forward)
}

// Returns the new knot's index.
pub fn add_knot(edit line: Line, place: Place) -> Size {
  line.knots.insert(place.span + 1, Knot.at(place.point))
  place.span + 1
}
