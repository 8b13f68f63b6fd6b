// What it means for a piece to cross a link, in plain geometry. This is only for claims, and shares
// nothing with the code that finds the crossings.
import ./grid { Grid, Link, Point, Square }

// This is negative for a point on the left of the way from `start` to `end`, and grows with the
// distance from it.
pub spec fn turn(start: Point, end: Point, point: Point) -> Int {
  (end.x - start.x) * (point.y - start.y) - (end.y - start.y) * (point.x - start.x)
}

// A point that's exactly on the way counts as a hair to the right, and a far finer hair lower.
pub spec fn is_on_left(start: Point, end: Point, point: Point) -> Bool {
  if turn(start, end, point) != 0 { return turn(start, end, point) < 0 }
  if start.y != end.y { start.y < end.y } else { end.x < start.x }
}

pub spec fn neighbor(link: Link) -> Square {
  require 0 <= link.from.column < 1 << 32, 0 <= link.from.row < 1 << 32

  match link.direction {
    :up => Square { ..link.from, row: link.from.row - 1 }
    :left => Square { ..link.from, column: link.from.column - 1 }
    :right => Square { ..link.from, column: link.from.column + 1 }
    :down => Square { ..link.from, row: link.from.row + 1 }
  }
}

pub spec fn is_in_grid(link: Link, grid: Grid) -> Bool {
  grid.has(link.from) and grid.has(neighbor(link))
}

// Two segments cross if each has its ends on opposite sides of the other.
pub spec fn crosses(start: Point, end: Point, link: Link, grid: Grid) -> Bool {
  if not is_in_grid(link, grid) { return false }
  (here, there) = (grid.center(link.from), grid.center(neighbor(link)))
  is_straddled = if here.y == there.y {
    (start.y <= here.y) != (end.y <= here.y)
  } else {
    (start.x <= here.x) != (end.x <= here.x)
  }

  is_straddled and is_on_left(start, end, here) != is_on_left(start, end, there)
}
