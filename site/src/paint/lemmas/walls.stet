// A sheet's walls are just where the hard lines are.
import ../flood { is_open_between, is_sealed }
import ../geometry { is_blocked, is_in_grid, neighbor }
import ../grid { Grid, Link, Square }
import ../outlook { Outlook, Surroundings, is_survey_of, outlook_along }
import ../pieces { Piece }
import ../sheet { Sheet, is_cut_from }
import ./fences { Fence, open_link_stays_on_one_side }

// A sheet, with all that it was made from.
pub data Laying { pieces: List<Piece>, grid: Grid, seen: Map<Square, Surroundings>, sheet: Sheet }

pub spec fn Laying.is_sound(self) -> Bool {
  is_survey_of(@seen, @pieces, @grid) and is_cut_from(@sheet, @seen, @grid)
}

pub spec fn Laying.outlook(self, link: Link) -> Outlook? { outlook_along(@seen, link) }

pub proof fn open_unless_blocked(laid: Laying, link: Link) {
  require laid.is_sound(), is_in_grid(link, laid.grid)

  claim is_open_between(
    laid.sheet,
    laid.grid.index_of(link.from),
    laid.grid.index_of(neighbor(link)),
  ) == not is_blocked(link, laid.pieces, laid.grid)

  // A wall is kept by the cell above it or on its left, so the other cell has to look back.
  if not link.is_forward() {
    back = Link { from: neighbor(link), direction: if link.is_level() { :right } else { :down } }
    prove neighbor(back) == link.from
    prove is_blocked(back, laid.pieces, laid.grid) == is_blocked(link, laid.pieces, laid.grid)
  }
}

// The link from one cell to another, supposing that they're neighbors.
pub spec fn link_between(a: Size, b: Size, grid: Grid) -> Link {
  Link {
    from: grid.square_at(a),
    direction: if b == a + 1 {
      :right
    } else if a == b + 1 {
      :left
    } else if a < b {
      :down
    } else {
      :up
    },
  }
}

pub proof fn only_neighbors_are_open(laid: Laying, a: Size, b: Size) {
  require laid.is_sound(), is_open_between(laid.sheet, a, b)

  claim is_in_grid(link_between(a, b, laid.grid), laid.grid)
  claim neighbor(link_between(a, b, laid.grid)) == laid.grid.square_at(b)
  claim not is_blocked(link_between(a, b, laid.grid), laid.pieces, laid.grid)

  link = link_between(a, b, laid.grid)
  open_unless_blocked(laid, link)
}

pub spec fn is_inside(fence: Fence, cell: Size, grid: Grid) -> Bool {
  cell < grid.cell_count() and fence.encloses(grid.center(grid.square_at(cell)))
}

pub proof fn fence_seals(laid: Laying, fence: Fence) {
  require laid.is_sound(), fence.is_made_of(laid.pieces)

  claim is_sealed(
    laid.sheet,
    List.filled_by(laid.sheet.cells.size, cell => is_inside(fence, cell, laid.grid)),
  )

  prove every a in 0..laid.sheet.cells.size {
    every b in 0..laid.sheet.cells.size {
      if is_open_between(laid.sheet, a, b) {
        is_inside(fence, a, laid.grid) == is_inside(fence, b, laid.grid)
      }
    }
  } by {
    only_neighbors_are_open(laid, a, b)
    open_link_stays_on_one_side(fence, laid.pieces, link_between(a, b, laid.grid), laid.grid)
  }
}
