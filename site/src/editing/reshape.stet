// Changes to a line's shape.
import ../drawing/curve { Place }
import ../drawing/line {
  Knot, Line, greatest_coordinate, least_coordinate, page_height, page_width,
}

// Moves a line as far as it can go without leaving the page altogether.
pub fn move_by(edit line: Line, dx: Int, dy: Int) {
  claim is_only_moved(old line, line)
  claim if stays_on_page(old line, dx, dy) { is_moved_by(old line, line, dx, dy) }

  var alone: List<Line> = [line]
  move_all_by(edit alone, dx, dy)
  line = copy alone[0]
}

// Moves lines together, as far as every one of them may go.
pub fn move_all_by(edit lines: List<Line>, dx: Int, dy: Int) {
  claim are_moved_together(old lines, lines)
  claim every at, before in old lines { was_free_to_move(before, lines[at]) }
  claim if every it in old lines { may_move(it, dx, dy) } {
    every at, it in lines { is_moved_by((old lines)[at], it, dx, dy) }
  }

  (across, down) = shared_step(lines, dx, dy)
  lines = lines.map(it => shifted(it, across, down))
}

fn shifted(take line: Line, dx: Int, dy: Int) -> Line {
  Line { ..line, knots: line.knots.map(knot => Knot { ..knot, x: knot.x + dx, y: knot.y + dy }) }
}

// Moving never bends a line, and changes nothing else about it.
spec fn is_only_moved(before: Line, after: Line) -> Bool {
  after == Line { ..before, knots: after.knots }
    and after.knots.size == before.knots.size
    and every at, knot in after.knots {
      knot.x - before.knots[at].x == after.knots[0].x - before.knots[0].x
        and knot.y - before.knots[at].y == after.knots[0].y - before.knots[0].y
        and knot.is_corner == before.knots[at].is_corner
    }
}

spec fn is_moved_by(before: Line, after: Line, dx: Int, dy: Int) -> Bool {
  is_only_moved(before, after)
    and after.knots[0].x == before.knots[0].x + dx
    and after.knots[0].y == before.knots[0].y + dy
}

spec fn are_moved_together(before: [Line], after: [Line]) -> Bool {
  after.size == before.size and every at, it in after {
    is_moved_by(
      before[at],
      it,
      after[0].knots[0].x - before[0].knots[0].x,
      after[0].knots[0].y - before[0].knots[0].y,
    )
  }
}

// A line may go toward an edge so long as some knot isn't beyond it, and none is out of range.
spec fn may_move(line: Line, dx: Int, dy: Int) -> Bool {
  every knot in line.knots {
    least_coordinate <= knot.x + dx <= greatest_coordinate
      and least_coordinate <= knot.y + dy <= greatest_coordinate
  }
    and (dx <= 0 or any knot in line.knots { knot.x + dx <= page_width })
    and (dx >= 0 or any knot in line.knots { knot.x + dx >= 0 })
    and (dy <= 0 or any knot in line.knots { knot.y + dy <= page_height })
    and (dy >= 0 or any knot in line.knots { knot.y + dy >= 0 })
}

spec fn was_free_to_move(before: Line, after: Line) -> Bool {
  may_move(before, after.knots[0].x - before.knots[0].x, after.knots[0].y - before.knots[0].y)
}

spec fn stays_on_page(line: Line, dx: Int, dy: Int) -> Bool {
  every knot in line.knots {
    0 <= knot.x + dx <= page_width and 0 <= knot.y + dy <= page_height
  }
}

// Whether a shift is part of the way that was wanted, or all of it.
spec fn is_part_of(shift: Int, wanted: Int) -> Bool { min(wanted, 0) <= shift <= max(wanted, 0) }

// No hand drags quite straight, so an edge holds on to a line's end until it's pulled this far in.
const edge_hold = 40

// Moves a line with the pointer. While an edge holds one of its ends, it only slides along that.
pub fn drag_by(edit line: Line, dx: Int, dy: Int) {
  claim is_only_moved(old line, line)
  claim if stays_on_page(old line, dx, dy) and leaves_no_gap(old line, dx, dy) {
    is_moved_by(old line, line, dx, dy)
  }

  claim left_no_gap(old line, line)

  var alone: List<Line> = [line]
  drag_all_by(edit alone, dx, dy)
  line = copy alone[0]
}

// Moves lines together with the pointer. An edge that holds an end of one holds them all.
pub fn drag_all_by(edit lines: List<Line>, dx: Int, dy: Int) {
  claim are_moved_together(old lines, lines)
  claim every at, before in old lines { was_free_to_move(before, lines[at]) }
  claim if every it in old lines { may_move(it, dx, dy) and leaves_no_gap(it, dx, dy) } {
    every at, it in lines { is_moved_by((old lines)[at], it, dx, dy) }
  }

  claim every at, before in old lines { left_no_gap(before, lines[at]) }

  (free_x, free_y) = shared_step(lines, dx, dy)
  (across, down) = held_step(lines.flat_map(ends_of), free_x, free_y)
  lines = lines.map(it => shifted(it, across, down))
}

fn ends_of(line: Line) -> List<Knot> {
  if line.is_loop { [] } else { [line.knots[0], line.knots[line.knots.size - 1]] }
}

// Stopping one end on an edge can leave another just inside it, so this goes on until none is.
fn held_step(ends: [Knot], dx: Int, dy: Int) -> (Int, Int) {
  claim is_part_of(result.0, dx) and is_part_of(result.1, dy)
  claim every end in ends { opens_no_narrow_gap(end, end.x + result.0, end.y + result.1) }
  claim if every end in ends { opens_no_narrow_gap(end, end.x + dx, end.y + dy) } {
    result == (dx, dy)
  }

  var across = dx, down = dy
  loop {
    decreases across.abs() + down.abs()

    var next_across = across, next_down = down
    for done, end in ends {
      invariant is_part_of(next_across, across) and is_part_of(next_down, down)
      invariant (next_across == across and next_down == down) == every other in ends[..done] {
        opens_no_narrow_gap(other, other.x + across, other.y + down)
      }

      if not is_on_page(end.x, end.y) and not is_on_page(end.x + across, end.y + down) { continue }
      next_across = shorter(next_across, stopped_at_edge(end.x, across, page_width))
      next_down = shorter(next_down, stopped_at_edge(end.y, down, page_height))
    }

    if (next_across, next_down) == (across, down) { return (across, down) }
    (across, down) = (next_across, next_down)
  }
}

fn is_on_page(x: Int, y: Int) -> Bool { 0 <= x <= page_width and 0 <= y <= page_height }

fn shorter(a: Int, b: Int) -> Int {
  if a.abs() <= b.abs() { a } else { b }
}

fn stopped_at_edge(coordinate: Int, shift: Int, page_size: Int) -> Int {
  landing = coordinate + shift
  if coordinate <= 0 and 0 < landing < edge_hold { return -coordinate }
  is_just_inside = page_size - edge_hold < landing < page_size
  if coordinate >= page_size and is_just_inside { page_size - coordinate } else { shift }
}

// A drag never opens a narrow gap between an edge and an end that was on it or beyond it.
spec fn leaves_no_gap(line: Line, dx: Int, dy: Int) -> Bool {
  line.is_loop or every end in [line.knots[0], line.last_knot()] {
    opens_no_narrow_gap(end, end.x + dx, end.y + dy)
  }
}

spec fn left_no_gap(before: Line, after: Line) -> Bool {
  leaves_no_gap(before, after.knots[0].x - before.knots[0].x, after.knots[0].y - before.knots[0].y)
}

spec fn opens_no_narrow_gap(end: Knot, x: Int, y: Int) -> Bool {
  if (0 <= end.x <= page_width and 0 <= end.y <= page_height)
      or (0 <= x <= page_width and 0 <= y <= page_height) {
    every (gap_before, gap) in [
      (Int(end.x), x),
      (Int(end.y), y),
      (page_width - end.x, page_width - x),
      (page_height - end.y, page_height - y),
    ] {
      if gap_before <= 0 { gap <= 0 or gap >= 40 }
    }
  }
}

// Each line can only shorten the step, and a shorter one still suits the lines before it.
fn shared_step(lines: [Line], dx: Int, dy: Int) -> (Int, Int) {
  claim every line in lines { may_move(line, result.0, result.1) }
  claim if every line in lines { may_move(line, dx, dy) } { result == (dx, dy) }

  var across = dx, down = dy
  for line in lines { (across, down) = allowed_step(line, across, down) }
  (across, down)
}

fn allowed_step(line: Line, dx: Int, dy: Int) -> (Int, Int) {
  claim may_move(line, result.0, result.1) and is_part_of(result.0, dx) and is_part_of(result.1, dy)
  claim if may_move(line, dx, dy) { result == (dx, dy) }

  across = allowed_shift(line.knots.map(knot => Int(knot.x)), dx, page_width)
  down = allowed_shift(line.knots.map(knot => Int(knot.y)), dy, page_height)
  (across, down)
}

fn allowed_shift(coordinates: [Int], wanted: Int, page_size: Int) -> Int {
  (low, high) = (coordinates.min() else 0, coordinates.max() else 0)
  most_back = max(min(-high, 0), least_coordinate - low)
  most_forward = min(max(page_size - low, 0), greatest_coordinate - high)
  wanted.clamp(most_back, most_forward)
}

// Returns the new knot's index.
pub fn add_knot(edit line: Line, place: Place) -> Size {
  line.knots.insert(place.span + 1, Knot.at(place.point))
  place.span + 1
}
