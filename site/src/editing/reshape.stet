// Changes to a line's shape.
import ../drawing/curve { Place }
import ../drawing/line {
  Knot, Line, greatest_coordinate, least_coordinate, page_height, page_width,
}

// Moves a line as far as it can go without leaving the page altogether.
pub fn move_by(edit line: Line, dx: Int, dy: Int) {
  claim is_only_moved(old line, line)

  // It goes the whole way if that leaves it on the page.
  claim if every knot in old line.knots {
    0 <= knot.x + dx <= page_width and 0 <= knot.y + dy <= page_height
  } {
    line.knots[0].x == (old line.knots)[0].x + dx and line.knots[0].y == (old line.knots)[0].y + dy
  }

  across = allowed_shift(line.knots.map(knot => Int(knot.x)), dx, page_width)
  down = allowed_shift(line.knots.map(knot => Int(knot.y)), dy, page_height)
  line.knots = line.knots.map(knot => Knot { ..knot, x: knot.x + across, y: knot.y + down })
}

// Moving never bends a line, and changes nothing else about it.
spec fn is_only_moved(before: Line, after: Line) -> Bool {
  after == Line { ..before, knots: after.knots }
    and after.knots.size == before.knots.size
    and every at, knot in after.knots {
      knot.x - before.knots[at].x == after.knots[0].x - before.knots[0].x
        and knot.y - before.knots[at].y == after.knots[0].y - before.knots[0].y
        and knot.is_corner == before.knots[at].is_corner
    }
}

// No hand drags quite straight, so an edge holds on to a line's end until it's pulled this far in.
const edge_hold = 40

// Moves a line with the pointer. While an edge holds one of its ends, it only slides along that.
pub fn drag_by(edit line: Line, dx: Int, dy: Int) {
  claim is_only_moved(old line, line)

  // With no end on an edge, it goes the whole way if that leaves it on the page.
  claim if (line.is_loop or every end in [old line.knots[0], old line.last_knot()] {
    end.x != 0 and end.x != page_width and end.y != 0 and end.y != page_height
  })
      and every knot in old line.knots {
        0 <= knot.x + dx <= page_width and 0 <= knot.y + dy <= page_height
      } {
    line.knots[0].x == (old line.knots)[0].x + dx and line.knots[0].y == (old line.knots)[0].y + dy
  }

  // A drag never opens a narrow gap between an edge and an end that was on it.
  claim line.is_loop or every at in [0, line.knots.size - 1] {
    opens_no_narrow_gap((old line.knots)[at], line.knots[at])
  }

  var free = copy line
  move_by(edit free, dx, dy)
  var across = free.knots[0].x - line.knots[0].x, down = free.knots[0].y - line.knots[0].y
  for end in [line.knots[0], line.knots[line.knots.size - 1]] {
    if line.is_loop or not is_on_page(end) { continue }
    if is_held(end.x, across, page_width) { across = 0 }
    if is_held(end.y, down, page_height) { down = 0 }
  }

  move_by(edit line, across, down)
}

fn is_on_page(knot: Knot) -> Bool { 0 <= knot.x <= page_width and 0 <= knot.y <= page_height }

fn is_held(coordinate: Int, shift: Int, page_size: Int) -> Bool {
  (coordinate == 0 and 0 < shift < edge_hold)
    or (coordinate == page_size and -edge_hold < shift < 0)
}

spec fn opens_no_narrow_gap(before: Knot, after: Knot) -> Bool {
  if 0 <= before.x <= page_width and 0 <= before.y <= page_height {
    every (gap_before, gap) in [
      (before.x, after.x),
      (before.y, after.y),
      (page_width - before.x, page_width - after.x),
      (page_height - before.y, page_height - after.y),
    ] {
      if gap_before == 0 { gap <= 0 or gap >= 40 }
    }
  }
}

fn allowed_shift(coordinates: [Int], wanted: Int, page_size: Int) -> Int {
  (low, high) = (coordinates.min() else 0, coordinates.max() else 0)
  most_back = max(min(-high, 0), least_coordinate - low)
  most_forward = min(max(page_size - low, 0), greatest_coordinate - high)
  wanted.clamp(most_back, most_forward)
}

// Returns the new knot's index.
pub fn add_knot(edit line: Line, place: Place) -> Size {
  line.knots.insert(place.span + 1, Knot.at(place.point))
  place.span + 1
}
