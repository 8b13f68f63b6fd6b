// A cell gets its paint from the banks that are in view of it, and from nothing else.
import ../geometry {
  crosses, hides, is_blocked, is_in_view, is_on_a_hard_line, link_from, paint_facing,
}
import ../grid { Direction, Grid, Link }
import ../outlook { Sight, sums_up }
import ../pieces { Piece }
import ../pigment { Paint, clear_paint }
import ./walls { Laying }

// Whether some line passes a cell, and every bank that's in view of the area has this paint.
pub spec fn sees_only(paint: Paint, area: [Size], pieces: [Piece], grid: Grid) -> Bool {
  any cell in area { is_beside_a_line(cell, pieces, grid) } and every cell in area {
    every direction: Direction {
      shows_only(paint, pieces, link_from(cell, direction, grid), grid)
    }
  }
}

pub spec fn sees_no_color(area: [Size], pieces: [Piece], grid: Grid) -> Bool {
  every cell in area {
    every direction: Direction {
      shows_only(clear_paint, pieces, link_from(cell, direction, grid), grid)
    }
  }
}

// Whether some line passes a cell, and no bank that's in view of the area has any Clear in it.
pub spec fn sees_no_clear(area: [Size], pieces: [Piece], grid: Grid) -> Bool {
  any cell in area { is_beside_a_line(cell, pieces, grid) } and every cell in area {
    every direction: Direction {
      shows_no_clear(pieces, link_from(cell, direction, grid), grid)
    }
  }
}

pub spec fn shows_no_clear(pieces: [Piece], link: Link, grid: Grid) -> Bool {
  every piece in pieces {
    if is_in_view(piece, pieces, link, grid) { paint_facing(piece, link.from, grid).clearness == 0 }
  }
}

pub spec fn is_beside_a_line(cell: Size, pieces: [Piece], grid: Grid) -> Bool {
  any direction: Direction {
    any piece in pieces {
      crosses(piece.start, piece.end, link_from(cell, direction, grid), grid)
    }
  }
}

pub spec fn shows_only(paint: Paint, pieces: [Piece], link: Link, grid: Grid) -> Bool {
  every piece in pieces {
    if is_in_view(piece, pieces, link, grid) { paint_facing(piece, link.from, grid) == paint }
  }
}

// Whether a sight is that of a piece that's in view.
pub spec fn is_true_sight(sight: Sight, pieces: [Piece], link: Link, grid: Grid) -> Bool {
  any piece in pieces {
    is_in_view(piece, pieces, link, grid) and Sight.of(piece, link, grid) == sight
  }
}

pub proof fn nearest_is_in_view(laid: Laying, link: Link) {
  require laid.is_sound()

  claim sums_up(laid.outlook(link), laid.pieces, link, laid.grid)
  claim if laid.outlook(link) is some(found) {
    is_true_sight(found.nearest, laid.pieces, link, laid.grid)
  }
}

proof fn looks_all_round(laid: Laying, cell: Size) {
  require laid.is_sound(), cell < laid.sheet.cells.size

  claim if laid.sheet.cells[cell].shore is some(shore) {
    any direction: Direction {
      laid.outlook(link_from(cell, direction, laid.grid))?.nearest.shore == shore
    }
  } else {
    every direction: Direction { laid.outlook(link_from(cell, direction, laid.grid)) is none }
  }
}

pub proof fn shore_is_a_bank_in_view(laid: Laying, cell: Size, paint: Paint) {
  require laid.is_sound(), cell < laid.sheet.cells.size
  require every direction: Direction {
    shows_only(paint, laid.pieces, link_from(cell, direction, laid.grid), laid.grid)
  }

  claim if laid.sheet.cells[cell].shore is some(shore) {
    shore.paint == paint
  } else {
    not is_beside_a_line(cell, laid.pieces, laid.grid)
  }

  prove every direction: Direction {
    if laid.outlook(link_from(cell, direction, laid.grid)) is some(found) {
      found.nearest.shore.paint == paint
    } else {
      every piece in laid.pieces {
        not crosses(piece.start, piece.end, link_from(cell, direction, laid.grid), laid.grid)
      }
    }
  } by {
    nearest_is_in_view(laid, link_from(cell, direction, laid.grid))
  }
}

pub proof fn shore_has_no_clear(laid: Laying, cell: Size) {
  require laid.is_sound(), cell < laid.sheet.cells.size
  require every direction: Direction {
    shows_no_clear(laid.pieces, link_from(cell, direction, laid.grid), laid.grid)
  }

  claim if laid.sheet.cells[cell].shore is some(shore) {
    shore.paint.clearness == 0
  } else {
    not is_beside_a_line(cell, laid.pieces, laid.grid)
  }

  prove every direction: Direction {
    if laid.outlook(link_from(cell, direction, laid.grid)) is some(found) {
      found.nearest.shore.paint.clearness == 0
    } else {
      every piece in laid.pieces {
        not crosses(piece.start, piece.end, link_from(cell, direction, laid.grid), laid.grid)
      }
    }
  } by {
    nearest_is_in_view(laid, link_from(cell, direction, laid.grid))
  }
}

pub proof fn edges_are_on_hard_lines(laid: Laying, cell: Size) {
  require laid.is_sound(), cell < laid.sheet.cells.size

  claim if laid.sheet.cells[cell].is_on_edge() { is_on_a_hard_line(cell, laid.pieces, laid.grid) }

  looks_all_round(laid, cell)
}
