// Two drawings that look the same from inside an area give it the same cells.
import ../areas { is_area }
import ../flood { is_open_between, is_sealed }
import ../geometry { crosses, hides, is_blocked, is_in_view, link_from, paint_facing }
import ../grid { Direction, Grid, Link }
import ../outlook { Sight }
import ../pieces { Piece }
import ../sheet { Sheet }
import ./banks { nearest_is_in_view }
import ./walls { Laying, open_unless_blocked, link_between, only_neighbors_are_open }

// This asks nothing of the pieces that are out of view, or of the banks that face away.
pub spec fn look_alike_from(area: [Size], a: [Piece], b: [Piece], grid: Grid) -> Bool {
  every cell in area {
    every direction: Direction { look_alike(a, b, link_from(cell, direction, grid), grid) }
  }
}

pub spec fn look_alike(a: [Piece], b: [Piece], link: Link, grid: Grid) -> Bool {
  has_twins(a, b, link, grid) and has_twins(b, a, link, grid)
}

spec fn has_twins(pieces: [Piece], others: [Piece], link: Link, grid: Grid) -> Bool {
  every piece in pieces {
    if is_in_view(piece, pieces, link, grid) {
      any twin in others {
        is_in_view(twin, others, link, grid)
          and twin.start == piece.start
          and twin.end == piece.end
          and twin.softness == piece.softness
          and paint_facing(twin, link.from, grid) == paint_facing(piece, link.from, grid)
      }
    }
  }
}

// Of the hard pieces that cross a link, one comes first.
proof fn a_wall_is_in_view(pieces: [Piece], link: Link, grid: Grid) {
  claim if is_blocked(link, pieces, grid) {
    any piece in pieces {
      piece.softness == 0 and is_in_view(piece, pieces, link, grid)
    }
  }

  if pieces.size > 0 { a_wall_is_in_view(pieces[..pieces.size - 1], link, grid) }
}

proof fn blocked_alike(a: [Piece], b: [Piece], link: Link, grid: Grid) {
  require look_alike(a, b, link, grid)

  claim is_blocked(link, a, grid) == is_blocked(link, b, grid)

  a_wall_is_in_view(a, link, grid)
  a_wall_is_in_view(b, link, grid)
}

// Orders sights by all but the color on their far side, and their setback, which only decides
// what's in view.
spec fn is_before(a: Sight, b: Sight) -> Bool {
  Sight { ..a, setback: b.setback, beyond: b.beyond } < b
}

proof fn sees_no_farther(a: Laying, b: Laying, link: Link) {
  require a.is_sound(), b.is_sound(), a.grid == b.grid, has_twins(a.pieces, b.pieces, link, a.grid)

  claim if a.outlook(link) is some(first) {
    b.outlook(link) is some(second) and not is_before(first.nearest, second.nearest)
  }

  nearest_is_in_view(a, link)
  nearest_is_in_view(b, link)
}

proof fn outlooks_alike(a: Laying, b: Laying, link: Link) {
  require a.is_sound(), b.is_sound(), a.grid == b.grid, look_alike(a.pieces, b.pieces, link, a.grid)

  claim a.outlook(link)?.nearest.shore == b.outlook(link)?.nearest.shore
  claim a.outlook(link)?.is_blocked == b.outlook(link)?.is_blocked

  sees_no_farther(a, b, link)
  sees_no_farther(b, a, link)
  nearest_is_in_view(a, link)
  nearest_is_in_view(b, link)
  blocked_alike(a.pieces, b.pieces, link, a.grid)
}

pub proof fn cells_alike(a: Laying, b: Laying, cell: Size) {
  require a.is_sound(), b.is_sound(), a.grid == b.grid, cell < a.sheet.cells.size
  require every direction: Direction {
    look_alike(a.pieces, b.pieces, link_from(cell, direction, a.grid), a.grid)
  }

  claim a.sheet.cells[cell] == b.sheet.cells[cell]

  outlooks_alike(a, b, link_from(cell, :up, a.grid))
  outlooks_alike(a, b, link_from(cell, :left, a.grid))
  outlooks_alike(a, b, link_from(cell, :right, a.grid))
  outlooks_alike(a, b, link_from(cell, :down, a.grid))
}

proof fn stays_open(a: Laying, b: Laying, cell: Size, other: Size) {
  require a.is_sound(), b.is_sound(), a.grid == b.grid, is_open_between(a.sheet, cell, other)
  require look_alike(a.pieces, b.pieces, link_between(cell, other, a.grid), a.grid)

  claim is_open_between(b.sheet, cell, other)

  link = link_between(cell, other, a.grid)
  only_neighbors_are_open(a, cell, other)
  blocked_alike(a.pieces, b.pieces, link, a.grid)
  open_unless_blocked(b, link)
}

pub proof fn areas_alike(a: Laying, b: Laying, area: [Size]) {
  require a.is_sound(), b.is_sound(), a.grid == b.grid, is_area(a.sheet, area)
  require look_alike_from(area, a.pieces, b.pieces, a.grid)

  claim is_area(b.sheet, area)

  prove every cell in area {
    every other in 0..a.sheet.cells.size {
      is_open_between(a.sheet, cell, other) == is_open_between(b.sheet, cell, other)
    }
  } by {
    link = link_between(cell, other, a.grid)
    prove link == link_from(cell, link.direction, a.grid)
    if is_open_between(a.sheet, cell, other) { stays_open(a, b, cell, other) }

    // The same goes the other way round.
    if is_open_between(b.sheet, cell, other) { stays_open(b, a, cell, other) }
  }

  same_walls_same_area(a.sheet, b.sheet, area)
}

proof fn same_walls_same_area(a: Sheet, b: Sheet, area: [Size]) {
  require is_area(a, area), a.cells.size == b.cells.size
  require every cell in area {
    every other in 0..a.cells.size {
      is_open_between(a, cell, other) == is_open_between(b, cell, other)
    }
  }

  claim is_area(b, area)

  prove every inside: List<Bool> {
    if is_sealed(b, inside) {
      every cell in area { inside[cell] == inside[area[0]] }
    }
  } by {
    within = List.filled_by(a.cells.size, index => area.has(index) and inside[index])
    prove is_sealed(a, within)
  }
}
