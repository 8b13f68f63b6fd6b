// Settles which way the colors of joined lines face. That's as they were drawn, except in a twist
// or on a bridge that runs backward.
import ../../drawing/line { Side }
import ../grid { Point }
import ../pieces { Origin, Piece }
import ./ends { Join }
import ./track { Leg, bridge_at, bridges_backward }
import ./tracks { Tracks }
import ./twists { twist_at }

// The banks whose colors a piece shows on its left and its right.
pub data Facing { left: Side = :left, right: Side = :right }

// The same, to someone who's walking the other way.
pub fn Facing.reversed(self) -> Facing { Facing { left: @right.other(), right: @left.other() } }

pub fn faced(piece: Piece, facing: Facing) -> Piece {
  Piece {
    ..piece,
    left: piece.paint(facing.left),
    right: piece.paint(facing.right),
    origin: Origin { ..piece.origin, left: facing.left, right: facing.right },
  }
}

// How a leg faces at its start, and from each place where a twist cuts it, in order.
pub data LegFacing { first: Facing = Facing {}, cuts: List<Cut> = [] }
pub data Cut { point: Point, facing: Facing }

// A leg that isn't listed faces as it was drawn.
pub type Facings = Map<Leg, LegFacing>

// A bridge that runs back along its own line has that line's left on its right.
const backward = LegFacing { first: Facing { left: :right, right: :left } }

// The joins have to be closed already. `drawn` has each line's pieces.
pub fn facings_of(joins: [Join], tracks: Tracks, drawn: [List<Piece>]) -> Facings {
  proved require drawn.size == tracks.all.size, every pieces in drawn { pieces.size > 0 }
  proved require every join in joins { join.first.line < join.second.line < drawn.size }

  var facings: Facings = Map()
  for join in joins {
    (first, second) = (tracks.inward(join.first), tracks.inward(join.second))
    for step in twist_at(join, first, second, drawn) {
      if edit facings.get(step.leg) is some(begun) {
        begun.cuts.push(Cut { point: step.start, facing: step.facing })
      } else {
        facings[step.leg] = LegFacing { first: step.facing }
      }
    }

    // A bridge that's part of a twist has been settled with the rest of it.
    if bridges_backward(first) {
      _ = facings.get_or_insert(bridge_at(join.first, first), backward)
    }

    if bridges_backward(second) {
      _ = facings.get_or_insert(bridge_at(join.second, second), backward)
    }
  }

  facings
}
