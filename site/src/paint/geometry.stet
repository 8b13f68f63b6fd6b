// What it means for a piece to cross a link, in plain geometry. This is only for claims, and shares
// nothing with the code that finds the crossings.
import ../drawing/line { page_height, page_width }
import ./grid { Direction, Grid, Link, Point, Square, fine_per_unit }
import ./pieces { Piece }
import ./pigment { Paint }

// This is negative for a point on the left of the way from `start` to `end`, and grows with the
// distance from it.
pub spec fn turn(start: Point, end: Point, point: Point) -> Int {
  (end.x - start.x) * (point.y - start.y) - (end.y - start.y) * (point.x - start.x)
}

// A point that's exactly on the way counts as a hair to the right, and a far finer hair lower.
pub spec fn is_on_left(start: Point, end: Point, point: Point) -> Bool {
  if turn(start, end, point) != 0 { return turn(start, end, point) < 0 }
  if start.y != end.y { start.y < end.y } else { end.x < start.x }
}

pub spec fn neighbor(link: Link) -> Square {
  require 0 <= link.from.column < 1 << 32, 0 <= link.from.row < 1 << 32

  match link.direction {
    :up => Square { ..link.from, row: link.from.row - 1 }
    :left => Square { ..link.from, column: link.from.column - 1 }
    :right => Square { ..link.from, column: link.from.column + 1 }
    :down => Square { ..link.from, row: link.from.row + 1 }
  }
}

pub spec fn is_in_grid(link: Link, grid: Grid) -> Bool {
  grid.has(link.from) and grid.has(neighbor(link))
}

// Two segments cross if each has its ends on opposite sides of the other.
pub spec fn crosses(start: Point, end: Point, link: Link, grid: Grid) -> Bool {
  if not grid.has(link.from) { return false }
  (here, there) = (grid.center(link.from), grid.center(neighbor(link)))
  is_straddled = if here.y == there.y {
    (start.y <= here.y) != (end.y <= here.y)
  } else {
    (start.x <= here.x) != (end.x <= here.x)
  }

  is_straddled and is_on_left(start, end, here) != is_on_left(start, end, there)
}

// The page's own edges count as on it.
pub spec fn is_on_page(piece: Piece) -> Bool {
  every point in [piece.start, piece.end] {
    0 <= point.x <= page_width * fine_per_unit and 0 <= point.y <= page_height * fine_per_unit
  }
}

// Whether a piece's ends are on opposite sides of some row's centers, or of some column's.
pub spec fn passes_a_center(piece: Piece, grid: Grid) -> Bool {
  any row in 0..grid.rows() {
    (piece.start.y <= grid.center_at(row)) != (piece.end.y <= grid.center_at(row))
  }
    or any column in 0..grid.columns() {
      (piece.start.x <= grid.center_at(column)) != (piece.end.x <= grid.center_at(column))
    }
}

pub spec fn is_blocked(link: Link, pieces: [Piece], grid: Grid) -> Bool {
  any piece in pieces {
    piece.softness == 0 and crosses(piece.start, piece.end, link, grid)
  }
}

// The bank that faces a cell is the one on whose side its center is.
pub spec fn paint_facing(piece: Piece, square: Square, grid: Grid) -> Paint {
  require -1 <= square.column <= grid.columns(), -1 <= square.row <= grid.rows()

  if is_on_left(piece.start, piece.end, grid.center(square)) { piece.left } else { piece.right }
}

// Whether a piece crosses the half of a link that's within its first cell's pixel.
pub spec fn runs_through(piece: Piece, link: Link, grid: Grid) -> Bool {
  crosses(piece.start, piece.end, link, grid)
    and turn(piece.start, piece.end, grid.center(link.from)).abs()
      < turn(piece.start, piece.end, grid.center(neighbor(link))).abs()
}

// Whether paint that goes along a link would meet `first` and only later `second`. If they meet it
// at one point, what counts is which comes first a hair lower, or a hair to the right. If they lie
// exactly on each other, a hard one comes before a soft one, and then the one that's less set back.
pub spec fn hides(first: Piece, second: Piece, link: Link, grid: Grid) -> Bool {
  if not crosses(first.start, first.end, link, grid) { return false }
  if not crosses(second.start, second.end, link, grid) { return false }
  if depth(first, link, grid) != depth(second, link, grid) {
    return depth(first, link, grid) < depth(second, link, grid)
  }

  if lean(first, link) != lean(second, link) { return lean(first, link) < lean(second, link) }
  first.softness == 0
    and (second.softness > 0 or setback(first, link.from, grid) < setback(second, link.from, grid))
}

// How many hairs further from a cell a piece counts as lying than where it's drawn.
pub spec fn setback(piece: Piece, square: Square, grid: Grid) -> Int {
  require grid.has(square)

  if is_on_left(piece.start, piece.end, grid.center(square)) { piece.inset } else { -piece.inset }
}

// Whether both ends of a piece are exactly in line with another piece.
pub spec fn lies_along(piece: Piece, other: Piece) -> Bool {
  turn(other.start, other.end, piece.start) == 0 and turn(other.start, other.end, piece.end) == 0
}

// How far along a link a piece crosses it, to a billionth of a fine unit.
pub spec fn depth(piece: Piece, link: Link, grid: Grid) -> Int {
  require grid.has(link.from), run(piece, link) != 0

  turn(piece.start, piece.end, grid.center(link.from)).abs() * (1 << 30) / run(piece, link).abs()
}

pub spec fn lean(piece: Piece, link: Link) -> Int {
  require run(piece, link) != 0

  rise(piece, link) * (1 << 30) / run(piece, link)
}

// How far a piece goes in a link's direction.
pub spec fn rise(piece: Piece, link: Link) -> Int {
  (dx, dy) = (piece.end.x - piece.start.x, piece.end.y - piece.start.y)
  match link.direction {
    :up => -dy
    :left => -dx
    :right => dx
    :down => dy
  }
}

// How far a piece goes at right angles to a link.
pub spec fn run(piece: Piece, link: Link) -> Int {
  if link.is_level() { piece.end.y - piece.start.y } else { piece.end.x - piece.start.x }
}

// A piece is in view along a link if it crosses it, and no hard piece is in the way.
pub spec fn is_in_view(piece: Piece, pieces: [Piece], link: Link, grid: Grid) -> Bool {
  crosses(piece.start, piece.end, link, grid)
    and every other in pieces { other.softness > 0 or not hides(other, piece, link, grid) }
}

pub spec fn link_from(cell: Size, direction: Direction, grid: Grid) -> Link {
  Link { from: grid.square_at(cell), direction }
}

pub spec fn is_on_a_hard_line(cell: Size, pieces: [Piece], grid: Grid) -> Bool {
  any direction: Direction {
    any piece in pieces {
      piece.softness == 0 and runs_through(piece, link_from(cell, direction, grid), grid)
    }
  }
}
