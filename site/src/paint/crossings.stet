// Finds where lines pass between cells. Paint travels only along the links that join the center of
// one cell to the next, so a line holds it back by crossing those links.
//
// A line could also run exactly through a center, and slip between two links. To rule that out,
// each center counts as being a hair to the right of where it is, and a far finer hair lower.
import ./geometry { crosses, is_on_page, passes_a_center }
import ./grid { Fine, Grid, Link, Point, Square, longest_row }
import ./pieces { Piece }

type Way = across | down

// A link between two cells is listed from both of its ends.
pub fn links_crossed(piece: Piece, grid: Grid) -> List<Link> {
  claim every link: Link {
    result.has(link) == crosses(piece.start, piece.end, link, grid)
  }

  // No line on the page goes unseen, even at its very edge, unless it's too short to pass a center.
  claim if is_on_page(piece) and passes_a_center(piece, grid) { result.size > 0 }

  var found = List<Link>()
  add_crossings(edit found, piece, grid, :across)
  add_crossings(edit found, piece, grid, :down)
  found
}

// A lane is a row of the grid for the links that lead across, and a column for those that lead
// down.
fn add_crossings(edit found: List<Link>, piece: Piece, grid: Grid, way: Way) {
  claim every link: Link {
    found.has(link)
      == ((old found).has(link)
        or (way_of(link) == way and crosses(piece.start, piece.end, link, grid)))
  }

  claim found.size >= old found.size
  claim if is_on_page(piece) and passes_a_lane(piece, grid, way) { found.size > old found.size }

  (a, b) = (facing(piece.start, way), facing(piece.end, way))
  (start, end) = if a.y <= b.y { (a, b) } else { (b, a) }
  (length, lanes) = if way == :across {
    (grid.columns(), grid.rows())
  } else {
    (grid.rows(), grid.columns())
  }

  // A piece that runs exactly through a center passes just before it, or else just after it.
  nudge = if way == :across or end.x <= start.x { 1 } else { 0 }
  first_lane = max(first_center_from(start.y, grid), 0)
  for lane in first_lane..min(first_center_from(end.y, grid), lanes) {
    invariant if is_on_page(piece) and lane > first_lane { found.size > old found.size }

    invariant every link: Link {
      found.has(link)
        == ((old found).has(link)
          or (way_of(link) == way
            and lane_of(link) < lane
            and crosses(piece.start, piece.end, link, grid)))
    }

    step = last_center_before(start, end, lane, nudge, grid)
    prove every link: Link {
      if way_of(link) == way and lane_of(link) == lane and grid.has(link.from) {
        crosses(piece.start, piece.end, link, grid) == (step_of(link) == step)
      }
    } by {
      crosses_between_centers(piece, start, end, link, grid, nudge)
    }

    // A piece on the page meets the lane between the two centers that are just off its ends.
    proof meets_between_its_ends(start, end, lane, -1, grid)
    proof meets_between_its_ends(start, end, lane, length, grid)
    if 0 <= step < length { found.push(link_at(way, lane, step, is_forward: true)) }
    if 0 <= step + 1 < length { found.push(link_at(way, lane, step + 1, is_forward: false)) }
  }
}

// A link from a lane's nth cell.
fn link_at(way: Way, lane: Int, n: Int, is_forward: Bool) -> Link {
  if way == :across {
    Link {
      from: Square { column: n, row: lane },
      direction: if is_forward { :right } else { :left },
    }
  } else {
    Link { from: Square { column: lane, row: n }, direction: if is_forward { :down } else { :up } }
  }
}

// Swaps x and y if need be, so that the lanes run along x.
fn facing(point: Point, way: Way) -> Point {
  if way == :across { point } else { Point { x: point.y, y: point.x } }
}

fn first_center_from(position: Fine, grid: Grid) -> Int {
  claim every n in 0..=longest_row { (n >= result) == (grid.center_at(n) >= position) }

  (position - grid.cell_size / 2).ceil_div(grid.cell_size)
}

fn last_center_before(start: Point, end: Point, lane: Int, nudge: Int, grid: Grid) -> Int {
  require start.y < end.y, 0 <= lane <= longest_row, 0 <= nudge <= 1
  claim every n in -1..=longest_row { (n <= result) == (lead(start, end, lane, n, grid) >= nudge) }

  (dx, dy) = (end.x - start.x, end.y - start.y)

  // This is where the piece meets the lane, from the lane's first center, multiplied by dy.
  reach = (start.x - grid.center_at(0)) * dy + (grid.center_at(lane) - start.y) * dx
  (reach - nudge).floor_div(grid.cell_size * dy)
}

spec fn passes_a_lane(piece: Piece, grid: Grid, way: Way) -> Bool {
  any lane in 0..(if way == :across { grid.rows() } else { grid.columns() }) {
    (facing(piece.start, way).y <= grid.center_at(lane))
      != (facing(piece.end, way).y <= grid.center_at(lane))
  }
}

spec fn way_of(link: Link) -> Way {
  if link.is_level() { :across } else { :down }
}

spec fn lane_of(link: Link) -> Int {
  if link.is_level() { link.from.row } else { link.from.column }
}

// How far along its lane a link begins, whichever end it's seen from.
spec fn step_of(link: Link) -> Int {
  (if link.is_level() { link.from.column } else { link.from.row })
    - (if link.is_forward() { 0 } else { 1 })
}

// This is positive if the piece meets a lane beyond that lane's nth center.
spec fn lead(start: Point, end: Point, lane: Int, n: Int, grid: Grid) -> Int {
  require 0 <= lane <= longest_row, -1 <= n <= longest_row

  (end.x - start.x) * (grid.center_at(lane) - start.y)
    - (end.y - start.y) * (grid.center_at(n) - start.x)
}

proof fn meets_between_its_ends(start: Point, end: Point, lane: Int, n: Int, grid: Grid) {
  require 0 <= lane <= longest_row, -1 <= n <= longest_row, start.y <= grid.center_at(lane) < end.y

  claim if grid.center_at(n) < min(start.x, end.x) { lead(start, end, lane, n, grid) > 0 }
  claim if grid.center_at(n) >= max(start.x, end.x) {
    lead(start, end, lane, n, grid) < if end.x <= start.x { 1 } else { 0 }
  }
}

proof fn crosses_between_centers(
  piece: Piece,
  start: Point,
  end: Point,
  link: Link,
  grid: Grid,
  nudge: Int,
) {
  require grid.has(link.from)
  require [start, end] == [facing(piece.start, way_of(link)), facing(piece.end, way_of(link))]
    or [end, start] == [facing(piece.start, way_of(link)), facing(piece.end, way_of(link))]
  require start.y <= grid.center_at(lane_of(link)) < end.y
  require nudge == if link.is_level() or end.x <= start.x { 1 } else { 0 }

  claim crosses(piece.start, piece.end, link, grid)
    == ((lead(start, end, lane_of(link), step_of(link), grid) >= nudge)
      != (lead(start, end, lane_of(link), step_of(link) + 1, grid) >= nudge))
}
